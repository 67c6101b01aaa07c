// What it means for the saved tables to be in step with the trackers, and why they stay so.
part of state

// An inverter's history, as a list.
spec fn log(history: History, address: Str, size: Int) -> [Entry] {
  opaque

  claim result.size == max(size, 0)
  claim every number in 0..size { result[number] == entry_or_filler(history, address, number) }

  range_list(0, size).map(number => entry_or_filler(history, address, number))
}

spec fn entry_or_filler(history: History, address: Str, number: Int) -> Entry {
  history.row((address, number)) else Entry { at: Moment.epoch(), event: :rollover }
}

spec fn is_start(entry: Entry) -> Bool { entry.event is :restart(_) | :already_running }

// Only the latest starts change, one for each item from the last back, and they keep their times.
spec fn revised(entries: [Entry], events: [Event?]) -> [Entry] {
  claim result.size == entries.size
  claim every number in 0..entries.size { result[number].at == entries[number].at }

  if entries.is_empty() or events.is_empty() { return entries }
  (rest, last) = (entries[..entries.size - 1], entries[entries.size - 1])
  if not is_start(last) { return revised(rest, events) + [last] }
  revised(rest, events[1..]) + [Entry { at: last.at, event: events[0] else last.event }]
}

spec fn applied(entries: [Entry], outcome: Outcome) -> [Entry] {
  revised(entries, outcome.revised) + outcome.added
}

spec fn others_are_alone(before: History, after: History, address: Str) -> Bool {
  every key: RowKey { key.0 == address or after.row(key) == before.row(key) }
}

spec fn keeps_dates(before: History, after: History) -> Bool {
  every key: RowKey {
    if before.row(key) is some(was) { after.row(key) is some(now) and now.at == was.at }
  }
}

spec fn counts(inverter: Inverter) -> (Int, Int, Int, Int) {
  (inverter.traps, inverter.entries, inverter.restarts, inverter.doubts)
}

// The rows are numbered from 0 with no gaps, and the inverter's counts are counts of them.
spec fn counts_match(history: History, address: Str, inverter: Inverter) -> Bool {
  entries = log(history, address, inverter.entries)
  inverter.restarts == entries.count(it => it.event is :restart(_))
    and inverter.doubts == entries.count(it => it.event is :doubt(_))
    and every number: Int {
      (history.row((address, number)) is not none) == (0 <= number < inverter.entries)
    }
}

// The history is in order, and has a start for each run that the tracker may go back to.
spec fn follows(follower: Tracker, entries: [Entry]) -> Bool {
  entries.count(it => is_start(it)) > follower.earlier.size
    and (every entry in entries { entry.at <= follower.latest })
    and every i in 1..entries.size {
      entries[i - 1].at <= entries[i].at and entries[i].event is not :already_running
    }
}

spec fn State.is_in_step(self, address: Str) -> Bool {
  inverter = @inverters.row(address) else return every number: Int {
    @history.row((address, number)) is none and @traps.row((address, number)) is none
  }

  counts_match(@history, address, inverter)
    and follows(inverter.tracker, log(@history, address, inverter.entries))
    and every number: Int {
      number < inverter.traps or @traps.row((address, number)) is none
    }
}

spec fn State.is_valid(self) -> Bool {
  every address: Text { @is_in_step(address) }
}

// The inverter's tracker has seen the trap, and its history has had the outcome applied to it.
spec fn has_recorded(before: State, after: State, arrival: Arrival, seen: Sighting) -> Bool {
  Arrival { inverter: address, at, ticks, start, .. } = arrival
  was = before.inverters.row(address)
  now = after.inverters.row(address) else return false
  (observed, outcome) = observe(was, seen)
  (seen.arrived, seen.ticks, seen.start) == (at, ticks, start)
    and now.tracker == observed.tracker
    and log(after.history, address, now.entries)
      == applied(log(before.history, address, was?.entries else 0), outcome)
}

pub proof fn a_new_state_is_valid() { claim State.new().is_valid() }

// What the saved history needs of one trap's outcome. `before` is none for an inverter's first.
spec fn is_step(before: Tracker?, after: Tracker, outcome: Outcome) -> Bool {
  added = outcome.added
  was = before
    else return outcome.revised.is_empty()
      and after.earlier.is_empty()
      and 1 <= added.size <= 2
      and is_start(added[0])
      and added[0].at <= added[added.size - 1].at == after.latest
      and (added.size == 1 or added[1].event is :doubt(_))

  was.latest <= after.latest
    and added.size <= 4
    and (every entry in added {
      was.latest <= entry.at <= after.latest and entry.event is not :already_running
    })
    and (every i in 1..added.size { added[i - 1].at <= added[i].at })
    and (every event in outcome.revised { event is none | some(:withdrawn) | some(:restart(_)) })
    and outcome.revised.size <= max(was.earlier.size, 1)
    and after.earlier.size + outcome.revised.count(event => event is some(:withdrawn))
      <= was.earlier.size + added.count(it => it.event is :restart(_))
}

proof fn still_follows(before: Tracker, after: Tracker, outcome: Outcome, entries: [Entry]) {
  require follows(before, entries) and is_step(before, after, outcome)
  claim follows(after, applied(entries, outcome))

  only_withdrawn_starts_go(entries, outcome.revised)
}

proof fn only_withdrawn_starts_go(entries: [Entry], events: [Event?]) {
  require every event in events { event is none | some(:withdrawn) | some(:restart(_)) }
  claim revised(entries, events).count(it => is_start(it))
    >= entries.count(it => is_start(it)) - events.count(event => event is some(:withdrawn))
  claim every number in 0..entries.size {
    revised(entries, events)[number].event is not :already_running
      or entries[number].event is :already_running
  }

  if entries.is_empty() or events.is_empty() { return }
  (rest, last) = (entries[..entries.size - 1], entries[entries.size - 1])
  only_withdrawn_starts_go(rest, if is_start(last) { events[1..] } else { events })
}

proof fn other_stays_in_step(before: State, after: State, address: Str) {
  require before.is_in_step(address)
  require after.inverters.row(address) == before.inverters.row(address)
  require every number: Int {
    after.history.row((address, number)) == before.history.row((address, number))
  }

  require every number: Int {
    after.traps.row((address, number)) == before.traps.row((address, number))
  }

  claim after.is_in_step(address)

  if before.inverters.row(address) is some(inverter) {
    prove log(after.history, address, inverter.entries)
      == log(before.history, address, inverter.entries)
  }
}

// Nothing calls this. It shows that `record` reaches none of its panics, and that no count goes out
// of range before an inverter has sent 2^50 traps or had as many entries.
pub fn recording_never_panics(edit state: State, arrival: Arrival, quotas: Quotas) {
  proved require state.is_valid()
  proved require if state.inverters.row(arrival.inverter) is some(inverter) {
    inverter.traps < 1 << 50 and inverter.entries < 1 << 50
  }

  // These are the store's checks on its own structures, and on rows that it reads from the disk.
  claim never panics except [
    store.panic_row_was_not_removed,
    store.panic_missing_row,
    store.panic_key_has_wrong_type,
    store.stop_on_bad_row,
    store.panic_too_many_rows,
    store.panic_index_is_not_built,
    store.RawIndexes.check_has_all_entries,
    store.panic_no_open_store,
    bytes.slipped,
    snap.check_all_applied,
    snap.Leaf.check_counts,
  ]

  prove state.is_in_step(arrival.inverter)
  _ = state.record(arrival, quotas)
}
