import ./cities { City }
import ./hours { day, hour }
import ./hub { Hub }
import ./priorities { Preset }
import ./rota { standard_rota }
import ./samples { opened, request, rota_from, rota_with }
import ./topics { Topic }

test "overnight, a ticket only needs translation if nobody on the morning shift is fluent" {
  expect not needs_translation(opened(request(:sydney, :tax, hour)), standard_rota, 2 * hour)
  expect not needs_translation(opened(request(:tokyo, :tax, hour)), standard_rota, 2 * hour)
  expect needs_translation(opened(request(:jakarta, :tax, hour)), standard_rota, 2 * hour)
}

test "translation goes by who'll be in when the rota opens the hub" {
  rota = rota_with([(:samira, 4)])
  expect needs_translation(opened(request(:tokyo, :tax, hour)), rota, 2 * hour)
  expect not needs_translation(opened(request(:cairo, :tax, hour)), rota, 2 * hour)
}

// The ticket comes in the last hour of each shift, on a weekday and at the weekend.
test "an answer that has the hub to itself takes just as long as the lead is told" (
  city: City,
  topic: Topic,
  early_by: u8,
  picks: [u8; 8],
) {
  rota = each(standard_rota, rota_from(picks))
  for agent in Agent.all {
    now = rota.shifts.hours_of(agent).next_end(day) - 1 - early_by % 60
    ticket = opened(request(city, topic, now))
    var hub = Hub([ticket.request], Preset.oldest.priorities, rota: rota)
    hub.run_until(now)
    while hub.tickets[0].answers_sent == 0 { hub.run_until(hub.now + 1) }
    expect hub.rota.open_minutes(now, hub.now) == time_to_write(ticket, hub.rota, now)
  }
}
