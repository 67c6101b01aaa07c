// The stored data, and the rules that every change to it has to follow.
import server/saved_state
import server/store

const max_inverters = 10_000

pub data Inverter { traps: Size, heard: Moment }

// An inverter's key is its IP address.
pub type State {
  pub readonly inverters: store.Table<Text, Inverter> = store.Table(max_rows: max_inverters),
}

pub State is store.Tables

pub const database = saved_state.Database<State>.new()

pub State is saved_state.Stored {
  fn rules(_before: State, _after: State, edit _tx: saved_state.Tx) {}
}

// Returns false if the inverter is new, and there's no room for another.
pub fn State.record(edit self, address: Str, arrived: Moment) -> Bool {
  if not @inverters.has(address) and @inverters.size() >= max_inverters { return false }
  traps = (@inverters.get(address)?.traps else 0) + 1
  @inverters.put(address, Inverter { traps, heard: arrived })
  true
}
