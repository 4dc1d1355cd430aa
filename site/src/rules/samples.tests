// Requests for tests, whose times are easy to work out by hand.
import ./cities { City }
import ./hours { Hours, hour }
import ./requests { Customer, Plan, Request }
import ./ticket { Ticket }
import ./topics { Topic }

// The customer works from 9 to 17, is up from 7 to 22, and always replies in an hour.
pub fn request(city: City, topic: Topic, opens_at: Int, plan: Plan = :standard) -> Request {
  customer = Customer {
    name: "Sam",
    city,
    working: Hours { offset: city.offset, from: 9 * hour, to: 17 * hour, days: city.workdays },
    waking: Hours { offset: city.offset, from: 7 * hour, to: 22 * hour },
    pace: hour,
  }

  Request { customer, topic, plan, opens_at, reply_times: topic.script().map(_ => hour) }
}

pub fn opened(request: Request) -> Ticket {
  var ticket = Ticket(request)
  ticket.deliver(request.opens_at)
  ticket
}
