fn arrival(inverter: Str, seconds: Int) -> Arrival {
  at = Moment.from_seconds(seconds)
  Arrival { inverter, at, ticks: u32(100 * seconds), start: none, summary: "" }
}

test "only an inverter's own traps push out its oldest" {
  var state = State {}
  quotas = Quotas { traps_per_inverter: 2 }
  expect state.record(arrival("a", 0), quotas)
  for seconds in 1..=3 { expect state.record(arrival("b", seconds), quotas) }

  expect state.traps.all().keys() == [("a", 0), ("b", 1), ("b", 2)]
}

test "known inverters are still heard when there's no room for new ones" {
  var state = State {}
  quotas = Quotas { inverters: 1 }
  expect state.record(arrival("a", 0), quotas)
  expect not state.record(arrival("b", 1), quotas)
  expect state.record(arrival("a", 2), quotas)
  expect state.traps.all().keys() == [("a", 0), ("a", 1)]
}

fn copy_flags(state: State, trap: Arrival) -> (Bool, Bool) {
  sighting = state.sighting_of(trap)
  (sighting.is_copy, sighting.is_old_copy)
}

test "a copy has the same inverter and contents, and comes within an hour" {
  var state = State {}
  original = arrival("a", 5)
  expect state.record(original)
  expect copy_flags(state, Arrival { ..original, at: original.at + 1h }) == (true, false)
  expect copy_flags(state, Arrival { ..original, at: original.at + 1h + 1s }) == (false, true)
  expect copy_flags(state, Arrival { ..original, inverter: "b" }) == (false, false)
  expect copy_flags(state, Arrival { ..original, ticks: 501 }) == (false, false)
  expect copy_flags(state, Arrival { ..original, summary: "other" }) == (false, false)
}

test "copies that come hours apart don't bear each other out" {
  var state = State {}
  for hours in [0, 2, 4] {
    for original in [arrival("a", 1), arrival("a", 60)] {
      expect state.record(Arrival { ..original, at: original.at + 1h * hours })
    }
  }

  expect state.record(arrival("a", 5 * 3_600))
  expect state.history.all().values().map(it => it.event)
    == [:already_running, :withdrawn, :withdrawn]
}

// Returns whether the rules allow this edit, to a history that has one entry at time 0.
fn is_allowed(make_edit: fn(edit State)) -> Bool {
  var before = State {}
  expect before.record(arrival("a", 5))
  var after = copy before, tx = saved_state.fake_tx("", Moment.epoch())
  make_edit(edit after)
  saved_state.run_rules(before, after, edit tx)
  tx.broken_rule is none
}

fn entry_at(seconds: Int) -> Entry { Entry { at: Moment.from_seconds(seconds), event: :rollover } }

test "history can't be removed, redated or put out of order" {
  expect is_allowed(state => state.history.put(("a", 1), entry_at(0)))
  expect not is_allowed(state => state.history.put(("a", 1), entry_at(-1)))
  expect not is_allowed(state => state.history.put(("a", 0), entry_at(1)))
  expect not is_allowed(state => state.history.remove(("a", 0)))
}

test "an announcement after a withdrawal goes to the run that was restored" {
  var state = State {}
  for trap in [
    arrival("a", 0),
    arrival("b", 0),
    arrival("a", 60),
    Arrival { ..arrival("a", 300), ticks: 0 },
    arrival("a", 400),
    Arrival { ..arrival("a", 410), start: :warm },
  ] {
    expect state.record(trap)
  }

  expect state.history.all().values().map(it => it.event)
    == [:restart(:warm), :withdrawn, :already_running]
  expect state.inverters.all().values().map(it => it.restarts) == [1, 0]
}

test "after catching up, a doubt is still confirmed and a false restart still withdrawn" {
  var state = State {}
  for trap in [
    arrival("a", 3_600),
    Arrival { ..arrival("a", 3_601), ticks: 30_000 },
    arrival("b", 1),
    Arrival { ..arrival("b", 3_601), ticks: 0 },
  ] {
    expect state.record(trap)
  }

  state.set_pending_correction(2h)
  state.catch_up(Moment.from_seconds(3_610) + 2h)
  for trap in [Arrival { ..arrival("a", 3_661), ticks: 36_000 }, arrival("b", 3_661)] {
    expect state.record(Arrival { ..trap, at: trap.at + 2h })
  }

  expect state.pending_correction == 0s
  expect state.history.all().values().map(it => it.event)
    == [:already_running, :restart(none), :already_running, :withdrawn]
}

// Few values, so that traps repeat and fit each other. A correction comes before the trap.
data Moves { pause: Pause, correction: Correction?, timestamp: Timestamp, start: Start? }

table Pause | length: Duration {
  second    | 1s
  brief     | 10s
  minute    | 1m
  hour      | 59m
}

table Correction | size: Duration {
  minute         | 1m
  hour           | 1h
  year           | 365 * 24h
}

table Timestamp | ticks: u32 {
  zero          | 0
  one           | 100
  eleven        | 1_100
  minute        | 6_100
  day           | 8_640_000
}

test "correcting the date makes no difference to what any trap is taken for" (moves: List<Moves>) {
  var steady = State {}, corrected = State {}
  var now = Moment.from_seconds(1_800_000_000), ahead = 0s
  for Moves { pause, correction, timestamp, start } in moves {
    if correction is some(it) {
      ahead += it.size
      corrected.set_pending_correction(it.size)
      corrected.catch_up(now + ahead)
    }

    now += pause.length
    summary = start?.name else "status"
    trap = Arrival { inverter: "a", at: now, ticks: timestamp.ticks, start, summary }
    expect steady.record(trap) and corrected.record(Arrival { ..trap, at: now + ahead })
  }

  expect corrected.traps.all().values().map(it => it.verdict)
    == steady.traps.all().values().map(it => it.verdict)
  expect corrected.history.all().values().map(it => it.event)
    == steady.history.all().values().map(it => it.event)
}

test "catching up doesn't make a doubt seem to have lasted" {
  var state = State {}
  expect state.record(arrival("a", 3_600))
  expect state.record(Arrival { ..arrival("a", 3_601), ticks: 30_000 })
  state.set_pending_correction(1m)
  state.catch_up(Moment.from_seconds(3_665))
  expect state.record(Arrival { ..arrival("a", 3_671), ticks: 31_000 })
  expect state.inverters.get("a")?.restarts == 0
}

test "catching up stops at the date, if that has since been set back" {
  var state = State {}
  expect state.record(arrival("a", 60))
  state.set_pending_correction(2h)
  date = Moment.from_seconds(each(0, 60, 600))
  state.catch_up(date)
  expect state.last_arrival() == max(date, Moment.from_seconds(60))
}

test "a timestamp is stuck if the inverter's own last trap had 0 too, whatever it was taken for" {
  var state = State {}
  zero = Arrival { ..arrival("a", 600), ticks: 0 }
  expect state.record(arrival("b", 0))
  expect not state.sighting_of(zero).is_stuck

  expect state.record(arrival("a", 0)) and state.record(arrival("b", 1))
  expect state.sighting_of(zero).is_stuck
  expect not state.sighting_of(Arrival { ..zero, start: :warm }).is_stuck
  expect not state.sighting_of(Arrival { ..zero, ticks: 1 }).is_stuck

  expect state.record(arrival("a", 1))
  expect not state.sighting_of(zero).is_stuck

  // This one is only a duplicate.
  expect state.record(Arrival { ..arrival("a", 2), ticks: 0 })
  expect state.sighting_of(zero).is_stuck
}

test "copies stay counted if their run was only known by a stuck trap, and so is dated by a copy" {
  var state = State {}
  for (seconds, timestamp) in [(0, 0), (400, 0), (401, 399), (900, 0), (1_000, 600), (1_100, 0)] {
    expect state.record(Arrival { ..arrival("a", seconds), ticks: u32(100 * timestamp) })
  }

  // This timestamp has run since 400, where no start is known, so it may only have jumped.
  expect state.record(Arrival { ..arrival("a", 1_200), ticks: 80_000 })
  expect state.inverters.get("a")?.restarts == 2
  expect state.inverters.get("a")?.tracker.open_doubt()?.event == :doubt(:off_pace)
}
