// What a ticket's sheet tells the lead of why it stands where it does in the queue.
import ./ranking { Band, band_of }
import ./rota { Rota }
import ./ticket { Ticket }
import ./writing { time_to_write, work_left }

// A ticket's band is reason enough, unless it's in time and yet its clock has fewer minutes `left`
// than its answers take. So the band `in_time`, given as a reason, means time to spare.
pub type Reason = in_band(Band) | short_of_time(left: Int, writing: Int)

pub fn reason_for(ticket: Ticket, warning: Int, rota: Rota, now: Int) -> Reason {
  require now >= ticket.promise.since

  spec its_band = band_of(ticket, warning, rota, now)
  spec on_clock =
    ticket.promise.allowed - range_list(0, now).count(moment => ticket.promise.counts(moment))
  spec to_write = time_to_write(ticket, rota, now) + ticket.later_work()

  // The lead leaves a ticket alone if it has time to spare, so its clock must have room for all of
  // its answers.
  claim (result is :in_band(:in_time)) == (its_band == :in_time and on_clock >= to_write)
  claim (result is :short_of_time(..)) == (its_band == :in_time and on_clock < to_write)
  claim if result is :short_of_time(left, writing) { left == on_clock and writing == to_write }
  claim if result is :in_band(given) { given == its_band }

  band = band_of(ticket, warning, rota, now)
  left = ticket.promise.allowed - ticket.promise.used(now)
  writing = work_left(ticket, rota, now)
  if band == :in_time and left < writing { :short_of_time(left, writing) } else { :in_band(band) }
}
