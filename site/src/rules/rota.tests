import ./hours { hour }
import ./samples { rota_from, rota_with, round_the_clock, shifts_with }

test "a plan with a gap on either kind of day is no rota" {
  expect Rota.of(shifts_with([(:tomas, 4)])) is none
  expect Rota.of(Shifts { starts: [0, 0, 0, 9, 9, 9, 6, 14] }) is none
  expect Rota.of(Shifts { starts: [0, 0, 0, 8, 8, 8, 6, 15] }) is not none
}

test "weekdays and the weekend each have their own open hours" {
  rota = rota_with([(:tomas, 4), (:lucia, 13)])
  expect rota.opens_at(3 * day + 23 * hour) == 4 * day + 6 * hour
  expect rota.opens_at(4 * day + 23 * hour) == 5 * day + 4 * hour
  expect rota.closes_at(4 * day + 23 * hour) == 5 * day + 22 * hour
  expect rota.opens_at(6 * day + 22 * hour) == 7 * day + 6 * hour
  expect rota.open_minutes(0, 7 * day) == (5 * 17 + 2 * 18) * hour
}

test "the hub doesn't close at a midnight when one shift ends and the next begins" {
  expect round_the_clock().closes_at(0) == 5 * day
  expect rota_with([(:mateo, 16)]).closes_at(0) == day

  // It runs on from Friday into Saturday, or from Sunday into Monday.
  expect rota_with([(:mateo, 16), (:tomas, 0), (:lucia, 9)]).closes_at(4 * day)
    == 5 * day + 18 * hour
  expect rota_with([(:haruka, 0), (:lucia, 15)]).closes_at(6 * day) == 7 * day + 23 * hour
  expect rota_with([(:haruka, 0), (:mateo, 16), (:lucia, 15)]).closes_at(6 * day) == 12 * day
}

test "the open hours agree with seeing who's in, minute by minute" (picks: [u8; 8], start: u16) {
  rota = rota_from(picks)
  var moment = Int(start)
  while not is_anyone_in(rota, moment) { moment += 1 }
  opening = moment
  while is_anyone_in(rota, moment) { moment += 1 }

  expect rota.is_open(start) == (opening == start)
  expect (rota.opens_at(start), rota.closes_at(start)) == (opening, moment)
  expect rota.open_minutes(start, moment + 1) == moment - opening
}

fn is_anyone_in(rota: Rota, now: Int) -> Bool {
  Agent.all.any(agent => rota.shifts.hours_of(agent).includes(now))
}

fn who_may_answer(language: Language, now: Int) -> List<Agent> {
  Agent.all.filter(agent => standard_rota.may_answer(agent, language, now))
}

test "Japanese waits for Haruka during her shift, and is translated after it" {
  expect who_may_answer(:japanese, 14 * hour - 1) == [:haruka]
  expect who_may_answer(:japanese, 14 * hour) == [:jonas, :duarte, :ines]
  expect who_may_answer(:japanese, 5 * day + 10 * hour) == [:tomas]
  expect who_may_answer(:japanese, 23 * hour).is_empty()
}

test "the next shift change is the next minute with different people in" (start: u16) {
  on_shift = Agent.all.map(agent => standard_rota.is_on_shift(agent, start))
  var moment = Int(start)
  while Agent.all.map(agent => standard_rota.is_on_shift(agent, moment)) == on_shift { moment += 1 }
  expect standard_rota.next_shift_change(start) == moment
}
