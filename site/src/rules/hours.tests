const tokyo = Hours { offset: 9 * hour, from: 9 * hour, to: 17 * hour, days: :monday_to_friday }
const cairo = Hours { offset: 2 * hour, from: 9 * hour, to: 17 * hour, days: :sunday_to_thursday }
const pacific = Hours { offset: -8 * hour, from: 9 * hour, to: 17 * hour, days: :monday_to_friday }

test "Tokyo works from midnight to eight, Lisbon time" {
  expect not tokyo.includes(-1) and tokyo.includes(0)
  expect tokyo.includes(8 * hour - 1) and not tokyo.includes(8 * hour)
  expect tokyo.minutes_between(7 * hour, day + 30) == 90
  expect tokyo.next_end(3 * hour) == 8 * hour
  expect tokyo.next_end(8 * hour) == day + 8 * hour
}

test "a span is cut down to the hours within it" {
  expect tokyo.within(Span { from: 7 * hour, to: day + 30 })
    == [Span { from: 7 * hour, to: 8 * hour }, Span { from: day, to: day + 30 }]
  expect tokyo.within(Span { from: 8 * hour, to: day }).is_empty()
}

test "Cairo rests on Friday and works on Sunday" {
  expect not cairo.includes(4 * day + 10 * hour)
  expect cairo.includes(6 * day + 10 * hour)
  expect cairo.after(3 * day + 14 * hour, 90) == 6 * day + 7 * hour + 30
}

test "Friday in San Francisco runs into Lisbon's Saturday, and Monday starts late" {
  expect pacific.includes(5 * day + 30)
  expect not pacific.includes(30)
  expect pacific.minutes_between(0, 8 * day) == 5 * 8 * hour + 7 * hour
}

test "sums agree with counting minute by minute" (
  offset: i8,
  from: u8,
  length: u8,
  days: Days,
  start: i16,
  span: u16,
) {
  opens = Int(from) * 2
  hours = Hours { offset: Int(offset) * 6, from: opens, to: opens + 1 + Int(length) * 3, days }
  end = Int(start) + span / 4
  var counted = 0
  for moment in Int(start)..end {
    if hours.includes(moment) { counted += 1 }
  }

  expect hours.minutes_between(start, end) == counted
  if hours.includes(end) { expect hours.after(start, counted) == end }
}
