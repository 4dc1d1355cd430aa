import ./samples { shifts_from, shifts_with }

test "the standard shifts are those that the hub has always had" {
  expect Agent.all
      .map(agent => standard_shifts.hours_of(agent))
      .map(it => (it.from / hour, it.to / hour))
    == [(6, 14), (6, 14), (8, 16), (11, 19), (14, 22), (15, 23), (6, 15), (14, 23)]
  expect DayKind.all.all(kind => standard_shifts.gap(kind) is none)
}

test "a shift has to end by midnight" {
  expect Agent.mateo.latest_start() == 16 and Agent.lucia.latest_start() == 15
}

test "shifts that meet leave no gap, and an hour between them is one" {
  expect shifts_with([(:tomas, 5)]).gap(:weekend) is none
  expect shifts_with([(:tomas, 4)]).gap(:weekend) == Span { from: 13 * hour, to: 14 * hour }
  expect shifts_with([(:tomas, 4)]).gap(:weekdays) is none
  expect shifts_with([(:tomas, 4), (:lucia, 13)]).gap(:weekend) is none
  expect Shifts { starts: [16, 0, 0, 0, 0, 0, 6, 14] }.gap(:weekdays)
    == Span { from: 8 * hour, to: 16 * hour }
}

test "night hours are those from 22:00 to 07:00, on each day that an agent works" {
  expect standard_shifts.night_hours() == 19
  expect shifts_with([(:haruka, 4)]).night_hours() == 29
  expect shifts_with([(:tomas, 4), (:lucia, 13)]).night_hours() == 21
  expect shifts_with([(:haruka, 0), (:mateo, 16)]).night_hours() == 54
  expect shifts_with(Agent.all.map(agent => (agent, 9))).night_hours() == 0
}

test "gaps and night hours agree with looking at every hour of the week" (picks: [u8; 8]) {
  shifts = shifts_from(picks)
  heads = List.filled_by(
    7 * 24,
    at => Agent.all.count(agent => shifts.hours_of(agent).includes(at * hour)),
  )
  var night_hours = 0
  for at, count in heads {
    if at % 24 is not 7..=21 { night_hours += count }

    midnight = at / 24 * 24
    is_between = heads[midnight..at].sum() > 0 and heads[at..midnight + 24].sum() > 0
    gap = shifts.gap(if at < 5 * 24 { :weekdays } else { :weekend })
    expect (gap is some(span) and span.from <= at % 24 * hour < span.to)
      == (count == 0 and is_between)
  }

  expect shifts.night_hours() == night_hours
}
