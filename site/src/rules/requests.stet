// A week of customers and their questions. Everything that chance decides is drawn here, before the
// week starts, so any two ways of running the hub meet exactly the same people.
import random
import ./cities { City }
import ./hours { Hours, Minutes, day, hour }
import ./names { name_in }
import ./topics { Topic }

// `allowed` is the promise, in the customer's working minutes.
pub table Plan | label: Str | allowed: Int {
  priority     | "Priority" | 4 * hour
  standard     | "Standard" | 8 * hour
  basic        | "Basic"    | 16 * hour
}

pub table Demand | label: Str | tickets: Int {
  quiet          | "Quiet"    | 190
  busy           | "Busy"     | 235
  swamped        | "Swamped"  | 260
}

// `pace` is how many waking minutes the customer usually takes to write back. Any one reply takes
// from half of that to one and a half times it.
pub data Customer { name: Text, city: City, working: Hours, waking: Hours, pace: Minutes }

// `reply_times` has the waking minutes that each reply will really take, which the console doesn't
// look at when it ranks.
pub data Request {
  customer: Customer,
  topic: Topic,
  plan: Plan,
  opens_at: Int,
  reply_times: List<Minutes>,
} where opens_at >= 0

// The tickets that are opened from Monday to Friday, Lisbon time, in order.
pub fn draw_week(seed: Int, demand: Demand) -> List<Request> {
  var rng = random.new(seed)
  var requests = List<Request>()
  for _ in 0..demand.tickets {
    city = pick(edit rng, City.all)
    neighbors = requests.count(request => request.customer.city == city)
    requests.push(draw_request(edit rng, city, name_in(city, seed + neighbors)))
  }

  requests.sort_by(request => request.opens_at)
  requests
}

fn draw_request(edit rng: random.Rng, city: City, name: Str) -> Request {
  customer = draw_customer(edit rng, city, name)
  topic = pick(edit rng, Topic.all)
  plan = pick(edit rng, [Plan.priority, :standard, :standard, :standard, :basic])

  // Most people write while they're at work, and the rest at any time that they're up.
  hours = if rng.chance(0.8) { customer.working } else { customer.waking }
  opens_at = hours.after(0, rng.below(hours.minutes_between(0, 5 * day)))

  var reply_times = List<Minutes>()
  for _ in topic.script() {
    reply_times.push(customer.pace / 2 + rng.below(customer.pace + 1))
  }

  Request { customer, topic, plan, opens_at, reply_times }
}

fn draw_customer(edit rng: random.Rng, city: City, name: Str) -> Customer {
  starts = 8 * hour + 30 * rng.below(4)
  bedtime = 21 * hour + 30 * rng.below(5)
  Customer {
    name,
    city,
    working: Hours {
      offset: city.offset,
      from: starts,
      to: starts + 8 * hour,
      days: city.workdays,
    },
    waking: Hours { offset: city.offset, from: starts - 90, to: bedtime },
    pace: pick(edit rng, [20, 30, 40, 60, 90, 120]),
  }
}

// The hours of a typical customer in a city. Any one of them may differ by up to an hour.
pub fn usual_working(city: City) -> Hours {
  Hours { offset: city.offset, from: 9 * hour, to: 17 * hour, days: city.workdays }
}

pub fn usual_waking(city: City) -> Hours {
  Hours { offset: city.offset, from: 7 * hour + 30, to: 22 * hour }
}

fn pick<T: Copy>(edit rng: random.Rng, items: [T]) -> T { items[rng.below(items.size)] }
