// The stored data, and the rules that every change to it has to follow.
import sha256
import server/saved_state
import server/store
import ./history { Entry, Event }
import ./timing { Sighting, Start }
import ./tracker { Outcome, Tracker, Verdict }

// An inverter may send the very same bytes each time it starts, so a trap only counts as a copy of
// one that arrived this recently.
const copy_window = 1h

// These quotas keep a flood of forged traps within bounds.
pub data Quotas { inverters: Size = 10_000, traps_per_inverter: Size = 1_000 }

// A decoded trap, and the address of the inverter that it's from.
pub data Arrival { inverter: Text, at: Moment, ticks: u32, start: Start?, summary: Text }

// `traps` and `entries` count the rows that have ever been added to the other two tables.
pub data Inverter {
  tracker: Tracker,
  heard: Moment,
  traps: Size = 0,
  entries: Size = 0,
  restarts: Size = 0,
  doubts: Size = 0,
}

fn Inverter.tally(edit self, event: Event, change: Int) {
  match event {
    :restart(_) => @restarts += change
    :doubt(_) => @doubts += change
    :already_running | :withdrawn | :rollover | :counter_jump => {}
  }
}

pub data StoredTrap { arrived: Moment, ticks: u32, summary: Text, verdict: Verdict }

// An inverter's address, and a number that counts from 0.
pub type RowKey = (Text, Int)

pub data TrapIndexes { contents: store.Index<(Text, [u8; 32])> }

pub TrapIndexes is store.Indexes<RowKey, StoredTrap> {
  fn add_keys(edit self, key: RowKey, trap: StoredTrap) {
    @contents.add((key.0, digest(trap.ticks, trap.summary)))
  }
}

fn digest(ticks: u32, summary: Str) -> [u8; 32] { sha256.sha256("{ticks} {summary}") }

pub type State {
  pub readonly inverters: store.Table<Text, Inverter> = store.Table(),
  pub readonly history: store.Table<RowKey, Entry, store.OnDisk> = store.Table(),
  pub readonly traps: store.Table<RowKey, StoredTrap, store.OnDisk, TrapIndexes> = store.Table(),
}

pub State is store.Tables

pub const database = saved_state.Database<State>.new()

pub fn State.new() -> State { State {} }

pub State is saved_state.Stored {
  // This runs after every change, and nothing is saved if a rule is broken.
  fn rules(before: State, after: State, edit tx: saved_state.Tx) {
    is_in_order = after.history.all_changes(before.history, (key, was, now) => {
      entry = now else return false
      if was is some(earlier) { return entry.at == earlier.at }
      key.1 == 0 or (after.history.get((key.0, key.1 - 1)) is some(last) and last.at <= entry.at)
    })

    tx.guard_rule("history is never removed, redated or put out of order", is_in_order)
  }
}

pub fn State.last_arrival(self) -> Moment? { @inverters.all().map(row => row.value().heard).max() }

// Returns false if the inverter is new, and there's no room for another.
pub fn State.record(edit self, arrival: Arrival, quotas: Quotas = Quotas {}) -> Bool {
  Arrival { inverter: address, at, ticks, start, summary } = arrival
  if not @inverters.has(address) and @inverters.size() >= quotas.inverters { return false }

  sighting = Sighting { arrived: at, ticks, start, is_copy: @has_original_of(arrival) }
  (observed, outcome) = observe(@inverters.get(address), sighting)
  var inverter = observed
  if outcome.revised is some(event) { @revise_start(address, edit inverter, event) }
  for entry in outcome.added {
    @history.insert((address, inverter.entries), entry)
    inverter.entries += 1
    inverter.tally(entry.event, 1)
  }

  trap = StoredTrap { arrived: at, ticks, summary, verdict: outcome.verdict }
  @traps.insert((address, inverter.traps), trap)
  if inverter.traps >= quotas.traps_per_inverter {
    @traps.remove((address, inverter.traps - quotas.traps_per_inverter))
  }

  inverter.traps += 1
  @inverters.put(address, inverter)
  true
}

fn State.has_original_of(self, arrival: Arrival) -> Bool {
  key = (arrival.inverter, digest(arrival.ticks, arrival.summary))
  latest = @traps.all_with_key(it => it.contents, key).reversed().limit(1).values()
  latest.any(trap => arrival.at - trap.arrived <= copy_window)
}

fn observe(take known: Inverter?, sighting: Sighting) -> (Inverter, Outcome) {
  var inverter = known else {
    (first, outcome) = tracker.begin(sighting)
    return (Inverter { tracker: first, heard: sighting.arrived }, outcome)
  }

  inverter.heard = sighting.arrived
  outcome = inverter.tracker.observe(sighting)
  (inverter, outcome)
}

// Replaces the event that began the inverter's current run.
fn State.revise_start(edit self, address: Str, edit inverter: Inverter, event: Event) {
  for number in reverse 0..inverter.entries {
    entry = @history.get((address, number)) else panic("history is never removed")
    if entry.event is not :restart(_) | :already_running { continue }
    inverter.tally(entry.event, -1)
    inverter.tally(event, 1)
    return @history.put((address, number), Entry { ..entry, event })
  }

  panic("every run's start is in the history")
}
