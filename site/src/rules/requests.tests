test "a seed always gives the same week, and another seed a different one" {
  expect draw_week(1, :busy) == draw_week(1, :busy)
  expect draw_week(1, :busy) != draw_week(2, :busy)
}

test "people write while awake, from Monday to Friday, and reply at about their pace" (
  seed: u16,
  demand: Demand,
) {
  requests = draw_week(seed, demand)
  expect requests.size == demand.tickets
  for request in requests {
    pace = request.customer.pace
    expect 0 <= request.opens_at < 5 * day
    expect request.customer.waking.includes(request.opens_at)
    expect request.reply_times.size == request.topic.script().size
    expect request.reply_times.all(minutes => pace <= 2 * minutes <= 3 * pace)
  }
}
