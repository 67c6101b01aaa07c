fn arrival(inverter: Str, seconds: Int) -> Arrival {
  Arrival { inverter, at: Moment.from_seconds(seconds), ticks: u32(100 * seconds), summary: "" }
}

test "only an inverter's own traps push out its oldest" {
  var state = State {}
  quotas = Quotas { traps_per_inverter: 2 }
  expect state.record(arrival("a", 0), quotas)
  for seconds in 1..=3 { expect state.record(arrival("b", seconds), quotas) }

  expect state.traps.all().keys() == [("a", 0), ("b", 1), ("b", 2)]
}

test "known inverters are still heard when there's no room for new ones" {
  var state = State {}
  quotas = Quotas { inverters: 1 }
  expect state.record(arrival("a", 0), quotas)
  expect not state.record(arrival("b", 1), quotas)
  expect state.record(arrival("a", 2), quotas)
  expect state.traps.all().keys() == [("a", 0), ("a", 1)]
}
