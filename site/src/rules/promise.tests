import ./hours { day, hour }

const office = Hours { from: 9 * hour, to: 17 * hour, days: :monday_to_friday }

test "the clock skips the night, and stops while the customer owes a reply" {
  var promise = Promise(office, 4 * hour)
  promise.start_waiting(16 * hour)
  expect promise.used(23 * hour) == 60
  expect promise.deadline() == day + 12 * hour

  promise.stop_waiting(day + 9 * hour + 30)
  expect promise.used(day + 15 * hour) == 90 and promise.deadline() is none

  promise.start_waiting(day + 15 * hour)
  expect promise.used(day + 16 * hour) == 150
  expect promise.deadline() == 2 * day + 9 * hour + 30
}

test "the last minute keeps the promise, and the next breaks it for good" {
  var promise = Promise(office, hour)
  promise.start_waiting(10 * hour)
  expect not promise.is_broken(11 * hour) and promise.is_broken(11 * hour + 1)

  promise.stop_waiting(11 * hour + 1)
  promise.start_waiting(12 * hour)
  expect promise.is_broken(12 * hour) and promise.deadline() is none
}

test "a promise that runs out at five on Friday holds until Monday morning" {
  var promise = Promise(office, hour)
  promise.start_waiting(4 * day + 16 * hour)
  expect promise.deadline() == 7 * day + 9 * hour
}

test "the clock agrees with a stopwatch" (gaps: List<u8>) {
  var promise = Promise(office, hour), now = 0, stopwatch = 0
  for gap in gaps {
    for _ in 0..Int(gap) * 3 {
      is_working = now / day % 7 < 5 and 9 <= now / hour % 24 < 17
      if promise.is_waiting and is_working { stopwatch += 1 }
      now += 1
    }

    expect promise.used(now) == stopwatch
    if promise.is_waiting { promise.stop_waiting(now) } else { promise.start_waiting(now) }
  }
}
