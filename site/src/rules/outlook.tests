import ./cities { City }
import ./hours { day, hour }
import ./samples { request }

test "the chance of hearing from Tokyo runs out as its bedtime nears" {
  sam = request(:tokyo, :tax, 0).customer
  expect outlook(sam, 10, 9 * hour) == :likely(100, 13 * hour)
  expect outlook(sam, 10, 11 * hour + 50) == :likely(50, 13 * hour)
  expect outlook(sam, 10, 12 * hour + 19) == :likely(2, 13 * hour)
  expect outlook(sam, 10, 12 * hour + 20) == :too_late
  expect outlook(sam, 10, 13 * hour) == :asleep(22 * hour)
}

test "San Francisco's day ends when the hub closes" {
  sam = request(:san_francisco, :tax, 0).customer
  expect outlook(sam, 10, 16 * hour) == :likely(100, 23 * hour)
  expect outlook(sam, 10, 22 * hour + 30) == :too_late
  expect outlook(sam, 10, day + hour) == :too_late
}

test "before the hub opens, Tokyo still has its afternoon ahead" {
  expect outlook(request(:tokyo, :tax, 0).customer, 10, 4 * hour) == :likely(100, 13 * hour)
}

test "the chance is the share of possible replies that come before the day ends" (
  start: u16,
  city: City,
  writing: u8,
) {
  sam = request(city, :tax, 0).customer
  now = hub_hours.after(start, 0)
  if not sam.waking.includes(now) { return }

  // The day is over at the first minute that either side has gone.
  var end = now
  while sam.waking.includes(end) and hub_hours.includes(end) { end += 1 }

  var in_time = 0
  for minutes in 30..=90 {
    in_time += Int(sam.waking.after(now + writing, minutes) < end)
  }

  expected: Outlook = if in_time == 0 {
    :too_late
  } else {
    :likely((100 * in_time).ceil_div(61), end)
  }

  expect outlook(sam, writing, now) == expected
}
