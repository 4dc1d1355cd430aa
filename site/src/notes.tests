import ./rules/hours { Hours, day, hour }
import ./rules/rota { standard_rota }

test "an outlook says whose day ends first" {
  expect on_outlook(:likely(80, 13 * hour), standard_rota, 12 * hour).detail == "bedtime in 1h"
  expect on_outlook(:likely(80, 23 * hour), standard_rota, 21 * hour).detail == "we close in 2h"
  expect on_outlook(:too_late, standard_rota, 22 * hour).detail == "too late for a reply"
  expect on_outlook(:too_late, standard_rota, day).detail == "the hub is closed"
}

test "a clock is said to run just when it's counting" {
  var promise = Promise(Hours { from: 9 * hour, to: 17 * hour }, hour)
  expect on_clock(promise, 10 * hour) == "stopped"

  promise.start_waiting(16 * hour + 30)
  expect on_clock(promise, 16 * hour + 30) == "running, due Tue 09:30"
  expect on_clock(promise, 17 * hour) == "stopped, due Tue 09:30"
  expect on_clock(promise, day + 10 * hour) == "running, broken"
}
