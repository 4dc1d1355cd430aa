// What a ticket's sheet tells the lead of why it stands where it does in the queue.
import ./ranking { Band }
import ./rota { Rota }
import ./ticket { Ticket }
import ./writing { time_to_write }

pub type Reason =
  | about_to_break
  | pinned
  | broken
  | time_to_spare
  | short_of_time(left: Int, writing: Int)
  | put_off

pub fn reason_for(band: Band, ticket: Ticket, rota: Rota, now: Int) -> Reason {
  require now >= ticket.promise.since

  spec on_clock =
    ticket.promise.allowed - range_list(0, now).count(moment => ticket.promise.counts(moment))
  spec to_write = time_to_write(ticket, rota, now) + ticket.later_work()

  // The lead leaves such a ticket alone, so its clock must have room for all of its answers.
  claim (result is :time_to_spare) == (band == :in_time and on_clock >= to_write)
  claim (result is :short_of_time(..)) == (band == :in_time and on_clock < to_write)
  claim if result is :short_of_time(left, writing) { left == on_clock and writing == to_write }

  match band {
    :about_to_break => :about_to_break
    :pinned => :pinned
    :broken => :broken
    :in_time => {
      left = ticket.promise.allowed - ticket.promise.used(now)
      writing = time_to_write(ticket, rota, now) + ticket.later_work()
      if left < writing { :short_of_time(left, writing) } else { :time_to_spare }
    }
    :put_off => :put_off
  }
}
