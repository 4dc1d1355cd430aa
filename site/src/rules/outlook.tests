import ./hours { day, hour }
import ./samples { request }

test "the chance of hearing from Tokyo runs out as its bedtime nears" {
  sam = request(:tokyo, :tax, 0).customer
  expect outlook(sam, 10, 9 * hour) == :likely(100, 13 * hour)
  expect outlook(sam, 10, 11 * hour + 50) == :likely(50, 13 * hour)
  expect outlook(sam, 10, 12 * hour + 19) == :likely(2, 13 * hour)
  expect outlook(sam, 10, 12 * hour + 20) == :too_late
  expect outlook(sam, 10, 13 * hour) == :asleep(22 * hour)
}

test "San Francisco's day ends when the hub closes" {
  sam = request(:san_francisco, :tax, 0).customer
  expect outlook(sam, 10, 16 * hour) == :likely(100, 23 * hour)
  expect outlook(sam, 10, 22 * hour + 30) == :too_late
  expect outlook(sam, 10, day + hour) == :too_late
}
