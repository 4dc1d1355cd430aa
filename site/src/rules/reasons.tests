import ./hours { hour }
import ./rota { standard_rota }
import ./samples { opened, request }

test "a clock has room while it has as many minutes left as the warning counts for writing" {
  // It isn't due until tomorrow. Its answers take 32 minutes by translation, and then 22 and 14.
  ticket = opened(request(:jakarta, :emails, 6 * hour + 30, plan: :priority))
  expect band_of(ticket, 240, standard_rota, 9 * hour + 23) == :in_time
  expect reason_for(ticket, 240, standard_rota, 9 * hour + 22) == :in_band(:in_time)
  expect reason_for(ticket, 240, standard_rota, 9 * hour + 23) == :short_of_time(67, 68)
}
