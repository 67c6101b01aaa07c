// The stored data, and the rules that every change to it has to follow.
part in_step

import sha256
import server/saved_state
import server/store
import ./history { Entry, Event }
import ./timing { Sighting, Start, copy_window }
import ./tracker { Outcome, Tracker, Verdict }

// These quotas limit what a flood of forged traps can add, though not to the history.
pub data Quotas { inverters: Size = 10_000, traps_per_inverter: Size = 1_000 }

// A decoded trap, and the address of the inverter that it's from.
pub data Arrival { inverter: Text, at: Moment, ticks: u32, start: Start?, summary: Text }

// `traps` and `entries` count the rows that have ever been added to the other two tables.
pub data Inverter {
  tracker: Tracker,
  heard: Moment,
  traps: Size = 0,
  entries: Size = 0,
  restarts: Size = 0,
  doubts: Size = 0,
}

inline fn Inverter.tally(edit self, event: Event, change: Int) {
  match event {
    :restart(_) => @restarts += change
    :doubt(_) => @doubts += change
    :already_running | :withdrawn | :rollover | :counter_jump => {}
  }
}

pub data StoredTrap {
  arrived: Moment,
  ticks: u32,
  summary: Text,
  verdict: Verdict,
  corrected_before: Duration = 0s,  // the state's total_correction when it arrived
}

pub StoredTrap is store.Row { corrected_before as "gained" }

// An inverter's address, and a number that counts from 0.
pub type RowKey = (Text, Int)

type History = store.Table<RowKey, Entry, store.OnDisk>

pub data TrapIndexes { contents: store.Index<(Text, [u8; 32])> }

pub TrapIndexes is store.Indexes<RowKey, StoredTrap> {
  fn add_keys(edit self, key: RowKey, trap: StoredTrap) {
    @contents.add((key.0, digest(trap.ticks, trap.summary)))
  }
}

fn digest(ticks: u32, summary: Str) -> [u8; 32] { sha256.sha256("{ticks} {summary}") }

pub type State {
  pub readonly inverters: store.Table<Text, Inverter> = store.Table(),
  pub readonly history: store.Table<RowKey, Entry, store.OnDisk> = store.Table(),
  pub readonly traps: store.Table<RowKey, StoredTrap, store.OnDisk, TrapIndexes> = store.Table(),
  // arrival_clock.stet explains corrections of the date.
  pub readonly pending_correction: Duration = 0s,  // the one that the next start will take up
  pub readonly total_correction: Duration = 0s,    // the sum of all that have been taken up
}

pub State is store.Tables {
  pending_correction as "clock_lag", total_correction as "gained"
}

pub const database = saved_state.Database<State>.new()

pub fn State.new() -> State { State {} }

pub State is saved_state.Stored {
  // This runs after every change, and nothing is saved if a rule is broken.
  fn rules(before: State, after: State, edit tx: saved_state.Tx) {
    is_in_order = after.history.all_changes(before.history, (key, was, now) => {
      entry = now else return false
      if was is some(earlier) { return entry.at == earlier.at }
      key.1 == 0 or (after.history.get((key.0, key.1 - 1)) is some(last) and last.at <= entry.at)
    })

    tx.guard_rule("history is never removed, redated or put out of order", is_in_order)

    // Every change that the program can make keeps the tables in step, and so passes that check.
    if not tx.skips_proof {
      proved require if before.is_valid() { after.is_valid() }
      proved require if before.is_valid() { is_in_order }
    }
  }
}

pub fn State.last_arrival(self) -> Moment? { @inverters.all().map(row => row.value().heard).max() }

pub fn State.set_pending_correction(edit self, correction: Duration) {
  @pending_correction = correction
}

// Takes up the pending correction, as arrival times are about to go on from this date. If the date
// has since been set back, it only takes up as much as there's room for.
pub fn State.catch_up(edit self, date: Moment) {
  claim if (old self).is_valid() { @is_valid() }
  claim identical(@history, old @history)

  correction = (date - (@last_arrival() else date)).clamp(0s, max(@pending_correction, 0s))
  @pending_correction = 0s
  @total_correction += correction
  for address in @inverters.all().keys() {
    was = @inverters.get(address) else panic("its key is in the table")
    moved = Inverter {
      ..was,
      tracker: was.tracker.later_by(correction),
      heard: was.heard + correction,
    }

    @inverters.put(address, moved)
  }
}

// Returns false if the inverter is new, and there's no room for another. This and its helpers are
// `inline` so that `recording_never_panics` can carry what it knows into them.
pub inline fn State.record(edit self, arrival: Arrival, quotas: Quotas = Quotas {}) -> Bool {
  claim if (old self).is_valid() { @is_valid() }

  // No trap is refused while there's room, and one that's refused changes nothing.
  claim result
    == ((old @inverters).row(arrival.inverter) is not none
      or (old @inverters).count_in(:all) < quotas.inverters)
  claim if not result { identical(self, old self) }

  // The history gets just what the tracker decided, and no other inverter's is touched.
  claim if result and (old self).is_valid() {
    any seen: Sighting { has_recorded(old self, self, arrival, seen) }
  }

  claim others_are_alone(old @history, @history, arrival.inverter)
  claim keeps_dates(old @history, @history)

  Arrival { inverter: address, at, ticks, summary, .. } = arrival
  if not @inverters.has(address) and @inverters.size() >= quotas.inverters { return false }

  sighting = @sighting_of(arrival)
  (observed, outcome) = observe(@inverters.get(address), sighting)
  var inverter = observed
  write(edit @history, address, edit inverter, outcome)

  trap = StoredTrap {
    arrived: at,
    ticks,
    summary,
    verdict: outcome.verdict,
    corrected_before: @total_correction,
  }

  @traps.insert((address, inverter.traps), trap)
  if inverter.traps >= quotas.traps_per_inverter {
    @traps.remove((address, inverter.traps - quotas.traps_per_inverter))
  }

  inverter.traps += 1
  spec follower = inverter.tracker
  @inverters.put(address, inverter)

  // This inverter is in step, and so is every other.
  prove if (old self).is_valid() { @is_in_step(address) } by {
    if (old @inverters).row(address) is some(was) {
      still_follows(was.tracker, follower, outcome, log(old @history, address, was.entries))
    }
  }

  prove every other: Text {
    if (old self).is_valid() and other != address { @is_in_step(other) }
  } by {
    other_stays_in_step(old self, self, other)
  }

  true
}

// Compares a trap with the ones that are kept from its inverter.
fn State.sighting_of(self, arrival: Arrival) -> Sighting {
  Arrival { inverter: address, at, ticks, start, summary } = arrival
  key = (address, digest(ticks, summary))
  latest = @traps.all_with_key(it => it.contents, key).reversed().limit(1).values()
  is_copy = latest.any(trap => @age_of(trap, at) <= copy_window)
  is_old_copy = not is_copy and not latest.is_empty()
  is_stuck = start is none and ticks == 0 and @last_ticks(address) == 0
  Sighting { arrived: at, ticks, start, is_copy, is_old_copy, is_stuck }
}

fn State.age_of(self, trap: StoredTrap, now: Moment) -> Duration {
  timing.time_passed(trap.arrived, now, corrected_since: @total_correction - trap.corrected_before)
}

// The timestamp of the inverter's latest trap, whatever that was taken for.
fn State.last_ticks(self, address: Str) -> u32? {
  inverter = try @inverters.get(address)
  @traps.get((address, inverter.traps - 1))?.ticks
}

fn observe(take known: Inverter?, sighting: Sighting) -> (Inverter, Outcome) {
  claim is_step(known?.tracker, result.0.tracker, result.1)
  claim counts(result.0) == if known is some(was) { counts(was) } else { (0, 0, 0, 0) }

  var inverter = known else {
    (first, outcome) = tracker.begin(sighting)
    return (Inverter { tracker: first, heard: sighting.arrived }, outcome)
  }

  inverter.heard = sighting.arrived
  outcome = inverter.tracker.observe(sighting)
  (inverter, outcome)
}

// Brings an inverter's rows and counts up to date with what its tracker made of a trap.
inline fn write(edit history: History, address: Str, edit inverter: Inverter, outcome: Outcome) {
  claim if old counts_match(history, address, inverter) {
    counts_match(history, address, inverter)
      and log(history, address, inverter.entries)
        == applied(old log(history, address, inverter.entries), outcome)
  }

  claim others_are_alone(old history, history, address)
  claim keeps_dates(old history, history)

  revise_starts(edit history, address, edit inverter, outcome.revised)
  append(edit history, address, edit inverter, outcome.added)
}

// Goes back through the inverter's starts, one for each item, and replaces those that get an event.
inline fn revise_starts(
  edit history: History,
  address: Str,
  edit inverter: Inverter,
  events: [Event?],
) {
  spec before = old log(history, address, inverter.entries)
  spec was_counted = old counts_match(history, address, inverter)
  claim if was_counted {
    counts_match(history, address, inverter)
      and log(history, address, inverter.entries) == revised(before, events)
  }

  claim others_are_alone(old history, history, address)
  claim keeps_dates(old history, history)

  var number = inverter.entries, done = 0
  while done < events.size {
    invariant 0 <= number <= inverter.entries == before.size and 0 <= done <= events.size
    invariant others_are_alone(old history, history, address)
    invariant keeps_dates(old history, history)
    invariant if was_counted { counts_match(history, address, inverter) }
    invariant log(history, address, inverter.entries)[..number] == before[..number]
    invariant revised(before, events)
      == revised(before[..number], events[done..])
        + log(history, address, inverter.entries)[number..]
    invariant if before.count(it => is_start(it)) >= events.size {
      before[..number].count(it => is_start(it)) >= events.size - done
    }

    spec so_far = log(history, address, inverter.entries)
    if number == 0 { panic("every run's start is in the history") }
    number -= 1
    entry = history.get((address, number)) else panic("history is never removed")
    prove entry == so_far[number] == before[number]
    prove before[..number + 1] == before[..number] + [entry]
    prove so_far[number..] == [entry] + so_far[number + 1..]
    if entry.event is not :restart(_) | :already_running { continue }

    if events[done] is some(event) {
      inverter.tally(entry.event, -1)
      inverter.tally(event, 1)
      history.put((address, number), Entry { ..entry, event })
      prove log(history, address, inverter.entries)
        == so_far.with_item_at(number, Entry { ..entry, event })
    }

    done += 1
  }
}

inline fn append(edit history: History, address: Str, edit inverter: Inverter, entries: [Entry]) {
  spec before = old log(history, address, inverter.entries)
  spec was_counted = old counts_match(history, address, inverter)
  claim if was_counted {
    counts_match(history, address, inverter)
      and log(history, address, inverter.entries) == before + entries
  }

  claim others_are_alone(old history, history, address)
  claim keeps_dates(old history, history)

  for done, entry in entries {
    invariant keeps_dates(old history, history)
    invariant if was_counted {
      counts_match(history, address, inverter)
        and log(history, address, inverter.entries) == before + entries[..done]
    }

    spec so_far = log(history, address, inverter.entries)
    history.insert((address, inverter.entries), entry)
    inverter.entries += 1
    inverter.tally(entry.event, 1)
    prove log(history, address, inverter.entries) == so_far + [entry]
  }
}
