import ./cities { City }
import ./hours { day, hour }
import ./rota { standard_rota }
import ./samples { opened, request, round_the_clock }

test "the chance of hearing from Tokyo runs out as its bedtime nears" {
  sam = request(:tokyo, :tax, 0).customer
  expect outlook(sam, 10, standard_rota, 9 * hour) == :likely(100, 13 * hour)
  expect outlook(sam, 10, standard_rota, 11 * hour + 50) == :likely(50, 13 * hour)
  expect outlook(sam, 10, standard_rota, 12 * hour + 19) == :likely(2, 13 * hour)
  expect outlook(sam, 10, standard_rota, 12 * hour + 20) == :too_late
  expect outlook(sam, 10, standard_rota, 13 * hour) == :asleep(22 * hour)
}

test "San Francisco's day ends when the hub closes" {
  sam = request(:san_francisco, :tax, 0).customer
  expect outlook(sam, 10, standard_rota, 16 * hour) == :likely(100, 23 * hour)
  expect outlook(sam, 10, standard_rota, 22 * hour + 30) == :too_late
  expect outlook(sam, 10, standard_rota, day + hour) == :too_late
}

test "before the hub opens, Tokyo still has its afternoon ahead" {
  expect outlook(request(:tokyo, :tax, 0).customer, 10, standard_rota, 4 * hour)
    == :likely(100, 13 * hour)
}

test "a reply that could just miss bedtime isn't called certain" {
  // This customer takes from one hour to three, and goes to bed at 13:00.
  var sam = request(:tokyo, :tax, 0).customer
  sam.pace = 2 * hour
  expect outlook(sam, 10, standard_rota, 9 * hour + 49) == :likely(100, 13 * hour)
  expect outlook(sam, 10, standard_rota, 9 * hour + 50) == :likely(99, 13 * hour)
}

test "the chance is the share of possible replies that come before the day ends" (
  start: u16,
  city: City,
  writing: u8,
  half_pace: u8,
) {
  var sam = request(city, :tax, 0).customer
  half = 1 + Int(half_pace)
  sam.pace = 2 * half
  now = Int(start)
  if not sam.waking.includes(now) { return }

  // The day is over at the first minute that either side has gone, once the hub has opened.
  var opens_at = now, end = now
  while not standard_rota.is_open(opens_at) { opens_at += 1 }
  while sam.waking.includes(end) and (end < opens_at or standard_rota.is_open(end)) { end += 1 }

  var in_time = 0, late = 0
  for minutes in half..=3 * half {
    if sam.waking.after(opens_at + writing, minutes) < end { in_time += 1 } else { late += 1 }
  }

  percent = (100 * in_time).ceil_div(in_time + late)
  expected: Outlook = if in_time == 0 {
    :too_late
  } else {
    :likely(if late > 0 { min(percent, 99) } else { percent }, end)
  }

  expect outlook(sam, writing, standard_rota, now) == expected
}

test "the time to translate counts against the chance of another exchange today" {
  // Jakarta's bedtime is at 15:00, and a reply takes 30 to 90 minutes. Translating takes 32.
  ticket = opened(request(:jakarta, :emails, 13 * hour))
  expect outlook_of(ticket, standard_rota, 13 * hour + 28) == :likely(50, 15 * hour)
  expect outlook_of(ticket, standard_rota, 13 * hour + 57) == :likely(2, 15 * hour)
  expect outlook_of(ticket, standard_rota, 13 * hour + 58) == :too_late
}

test "a reply isn't called certain when the only fluent agent is about to go home" {
  // Inês leaves at 22:00, and Mateo then takes 32 minutes to translate it. That leaves 28 before
  // the hub closes, and this customer takes from 10 to 30.
  var asked = request(:sao_paulo, :emails, 21 * hour + 58)
  asked.customer.pace = 20
  expect outlook_of(opened(asked), standard_rota, 21 * hour + 58) == :likely(86, 23 * hour)
}

test "a reply isn't called certain when the draft may go back to the queue" {
  // Inês would have to leave it to Mateo, who may be busy.
  var quick = request(:san_francisco, :emails, 21 * hour)
  quick.customer.pace = 20
  expect outlook_of(opened(quick), standard_rota, 21 * hour + 44) == :likely(100, 23 * hour)
  expect outlook_of(opened(quick), standard_rota, 21 * hour + 45) == :likely(99, 23 * hour)
}

test "another exchange today can come after midnight, unless the hub closes then" {
  rota = round_the_clock()
  (tuesday, friday) = (2 * day - 30, 5 * day - 30)
  expect outlook_of(opened(request(:sydney, :invoice, tuesday)), rota, tuesday)
    == :likely(100, tuesday + 11 * hour + 30)
  expect outlook_of(opened(request(:sydney, :invoice, friday)), rota, friday) == :too_late
}
