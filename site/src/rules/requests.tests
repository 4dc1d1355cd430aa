test "a seed always gives the same week, and another seed a different one" {
  expect draw_week(1, :busy) == draw_week(1, :busy)
  expect draw_week(1, :busy) != draw_week(2, :busy)
}

test "people write while awake, from Monday to Friday, and reply at about their pace" (
  seed: u16,
  demand: Demand,
) {
  requests = draw_week(seed, demand)
  expect requests.size == demand.tickets
  for request in requests {
    pace = request.customer.pace
    expect 0 <= request.opens_at < 5 * day
    expect request.customer.waking.includes(request.opens_at)
    expect request.reply_times.size == request.topic.script().size
    expect request.reply_times.all(minutes => pace <= 2 * minutes <= 3 * pace)
  }
}

test "a promise is 4, 8 or 16 working hours" {
  expect Plan.all.map(plan => plan.allowed) == [240, 480, 960]
}

test "customers keep their own city's time and week, and are awake while they work" (seed: u16) {
  for request in draw_week(seed, :quiet) {
    Customer { city, working, waking, .. } = request.customer
    expect working.offset == city.offset and working.days == city.workdays
    expect waking.offset == city.offset and waking.days == :every_day
    expect waking.from < working.from and working.to == working.from + 8 * hour < waking.to
  }
}
