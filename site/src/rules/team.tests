import ./hours { day }

fn who_may_answer(language: Language, now: Int) -> List<Agent> {
  Agent.all.filter(agent => agent.may_answer(language, now))
}

test "Japanese waits for Haruka during her shift, and is translated after it" {
  expect who_may_answer(:japanese, 14 * hour - 1) == [:haruka]
  expect who_may_answer(:japanese, 14 * hour) == [:jonas, :duarte, :ines]
  expect who_may_answer(:japanese, 5 * day + 10 * hour) == [:tomas]
  expect who_may_answer(:japanese, 23 * hour).is_empty()
}

test "the next shift change is the next minute with different people in" (start: u16) {
  on_shift = Agent.all.map(agent => agent.is_on_shift(start))
  var moment = Int(start)
  while Agent.all.map(agent => agent.is_on_shift(moment)) == on_shift { moment += 1 }
  expect next_shift_change(start) == moment
}
