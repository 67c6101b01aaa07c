const last_tick: u32 = 4_294_967_295

fn trap(arrived: Duration, ticks: u32) -> Sighting {
  Sighting { arrived: Moment.epoch() + arrived, ticks }
}

test "a delayed trap lags, and one that was overtaken doesn't advance" {
  counter = trap(0s, 100_000).counter()
  expect counter.lag(trap(60s, 106_000)) == 0s
  expect counter.lag(trap(65s, 106_000)) == 5s and counter.advance(trap(65s, 106_000)) == 60s
  expect counter.lag(trap(55s, 106_000)) == -5s
  expect counter.advance(trap(1s, 99_700)) == -3s
}

test "the tolerance grows with the silence" {
  counter = trap(0s, 100_000).counter()
  expect counter.fits(trap(30s, 100_000), max_delay)
  expect not counter.fits(trap(31s, 100_000), max_delay)

  // A day's drift is about 86 s.
  a_day_later: u32 = 100_000 + 8_640_000
  expect counter.fits(trap(24h + each(-116s, 116s), a_day_later), max_delay)
  expect not counter.fits(trap(24h + each(-117s, 117s), a_day_later), max_delay)
}

test "a rollover keeps to the same counter, in either direction" {
  before = trap(0s, last_tick)
  after = trap(10ms, 0)
  expect before.counter().lag(after) == 0s and before.counter().rolls_over_before(after)
  expect not trap(-10ms, last_tick - 1).counter().rolls_over_before(before)

  overtaken = trap(1s, last_tick)
  expect after.counter().advance(overtaken) == -10ms
  expect not after.counter().rolls_over_before(overtaken)
}

test "a rollover is noticed after a silence of whole turns" {
  counter = trap(0s, 500).counter()
  later = trap(counter_period * each(1, 2) + 1s, 600)
  expect counter.lag(later) == 0s and counter.rolls_over_before(later)
}
