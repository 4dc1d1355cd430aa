import ./rules/hours { Hours, day, hour }
import ./rules/rota { standard_rota }
import ./rules/samples { round_the_clock }

test "an outlook says whose day ends first" {
  expect on_outlook(:likely(80, 13 * hour), standard_rota, 12 * hour).detail == "bedtime in 1h"
  expect on_outlook(:likely(80, 23 * hour), standard_rota, 21 * hour).detail == "we close in 2h"
  expect on_outlook(:too_late, standard_rota, 22 * hour).detail == "too late for a reply"
  expect on_outlook(:too_late, standard_rota, day).detail == "the hub is closed"
}

test "midnight only ends the day if the hub closes then" {
  rota = round_the_clock()
  expect on_outlook(:likely(100, 2 * day + 11 * hour), rota, 2 * day - 30).detail
    == "bedtime in 11h 30m"
  expect on_outlook(:likely(100, 2 * day), rota, 2 * day - hour).detail == "bedtime in 1h"
  expect on_outlook(:likely(50, 5 * day), rota, 5 * day - hour).detail == "we close in 1h"
  expect on_outlook(:too_late, rota, 5 * day - 30)
    == Note { headline: "Not today", detail: "too late for a reply" }
}

test "a clock is said to run just when it's counting" {
  var promise = Promise(Hours { from: 9 * hour, to: 17 * hour }, hour)
  expect on_clock(promise, 10 * hour) == "stopped"

  promise.start_waiting(16 * hour + 30)
  expect on_clock(promise, 16 * hour + 30) == "running, due Tue 09:30"
  expect on_clock(promise, 17 * hour) == "stopped, due Tue 09:30"
  expect on_clock(promise, day + 10 * hour) == "running, broken"
}

test "a sheet only speaks of time to spare when that's its reason" (reason: Reason) {
  expect on_reason(reason).contains("to spare") == (reason == :in_band(:in_time))
}
