// The stored data, and the rules that every change to it has to follow.
import server/saved_state
import server/store

// These quotas keep a flood of forged traps within bounds.
pub data Quotas { inverters: Size = 10_000, traps_per_inverter: Size = 1_000 }

// A decoded trap, and the address of the inverter that it's from.
pub data Arrival { inverter: Text, at: Moment, ticks: u32, summary: Text }

pub data Inverter { traps: Size, heard: Moment }

pub data StoredTrap { arrived: Moment, ticks: u32, summary: Text }

// Each key begins with an inverter's address. Its traps are numbered from 0, as they arrive.
pub type State {
  pub readonly inverters: store.Table<Text, Inverter> = store.Table(),
  pub readonly traps: store.Table<(Text, Int), StoredTrap, store.OnDisk> = store.Table(),
}

pub State is store.Tables

pub const database = saved_state.Database<State>.new()

pub State is saved_state.Stored {
  fn rules(_before: State, _after: State, edit _tx: saved_state.Tx) {}
}

// Returns false if the inverter is new, and there's no room for another.
pub fn State.record(edit self, arrival: Arrival, quotas: Quotas = Quotas {}) -> Bool {
  Arrival { inverter: address, at, ticks, summary } = arrival
  if not @inverters.has(address) and @inverters.size() >= quotas.inverters { return false }
  number = @inverters.get(address)?.traps else 0
  @inverters.put(address, Inverter { traps: number + 1, heard: at })
  @traps.insert((address, number), StoredTrap { arrived: at, ticks, summary })
  if number >= quotas.traps_per_inverter {
    @traps.remove((address, number - quotas.traps_per_inverter))
  }

  true
}
