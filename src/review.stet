// The review port. A client sends one request as a line, and gets lines of text back. The last of
// them is "end", or else begins with "error: ".
import addr
import cores
import error
import net
import tasks
import server/listener
import server/saved_state
import server/store
import ./history { Entry }
import ./intake { Discards }
import ./option_words { ListingOptions }
import ./period { Period }
import ./report { Activity, Report }
import ./show
import ./site_zone { SiteZone }
import ./state { State, database }

const max_line_size = 256

// A trap's line can take a few hundred KB, so few are read at a time.
const traps_per_read = 8
const entries_per_read = 100

pub const options: listener.Options = listener.Options { shutdown_timeout: 4s }

table Refusal      | message: Str {
  unknown_request  | "unknown request"
  unknown_inverter | "no trap has come from that address"
}

pub fn handle_connection(edit connection: listener.Connection) {
  connection.mark_idle()
  request = connection.read_line(max_line_size).utf8_lossy()
  respond(edit connection, request) catch e {
    match e {
      Refusal(refusal) => return connection.send("error: {refusal.message}\n")
      error.Error(failure) => {
        Log.line("can't read the saved data: {failure}")
        return connection.send("error: the saved data can't be read\n")
      }
      listener.EndReason(reason) => fail reason
    }
  }

  connection.send("end\n")
}

// A client can tell that a reply was cut short by its last line, so nothing more is sent.
pub fn send_goodbye(_socket: net.Conn, _reason: listener.EndReason) {}

fn respond(edit connection: listener.Connection, request: Str) {
  snapshot = database.state()
  words = request.words().list()
  match words {
    ["inverters", ..] => list_inverters(edit connection, snapshot, read_zone(words[1..]))
    ["history", address, ..] => {
      zone = read_zone(words[2..])
      list_history(edit connection, snapshot, known_inverter(snapshot, address), zone)
    }
    ["traps", address, ..] => {
      zone = read_zone(words[2..])
      list_traps(edit connection, snapshot, known_inverter(snapshot, address), zone)
    }
    ["report", ..] => {
      asked = period.from_words(words[1..]) else fail Refusal.unknown_request
      send_report(edit connection, snapshot, asked)
    }
    ["discarded"] => for line in Discards.lines() { connection.send("{line}\n") }
    else => fail Refusal.unknown_request
  }
}

fn read_zone(words: [Str]) -> SiteZone? {
  (option_words.parse<ListingOptions>(words) else fail Refusal.unknown_request).zone
}

// Returns the address as it's spelled in the tables.
fn known_inverter(snapshot: State, address: Str) -> Text {
  key = "{(addr.parse(address) else fail Refusal.unknown_inverter).unmapped()}"
  if not snapshot.inverters.has(key) { fail Refusal.unknown_inverter }
  key
}

// Numeric order, with IPv4 first.
fn in_order(addresses: [Text]) -> List<Text> {
  var parsed =
    addresses.map(text => (addr.parse(text) else panic("a key is an address"), copy text))
  parsed.sort_with((a, b) => a.0.is_before(b.0))
  parsed.map(pair => pair.1)
}

expect in_order(["fe80::10", "10.0.1.1", "::1", "fe80::f", "10.0.0.10", "200.0.0.1", "10.0.0.9"])
  == ["10.0.0.9", "10.0.0.10", "10.0.1.1", "200.0.0.1", "::1", "fe80::f", "fe80::10"]

fn list_inverters(edit connection: listener.Connection, snapshot: State, zone: SiteZone?) {
  for address in in_order(snapshot.inverters.all().keys()) {
    inverter = snapshot.inverters.get(address) else panic("its key is in the snapshot")
    connection.send("{show.inverter_line(address, inverter, zone)}\n")
  }
}

// Passes on an inverter's history, oldest first. That's its saved entries, a page at a time, and
// then any open doubt, for which the Bool is true.
fn read_history<E>(snapshot: Frozen<State>, address: Str, on_page: fn([Entry], Bool) fails E) {
  inverter = snapshot.inverters.get(address) else panic("the inverter is known")
  for start in 0..inverter.entries by entries_per_read {
    page = store.read_state(copy snapshot, state => {
      state.history.all().under(address).from((address, start)).limit(entries_per_read).values()
    })

    on_page(page, false)
  }

  if inverter.tracker.open_doubt() is some(doubt) { on_page([doubt], true) }
}

fn list_history(
  edit connection: listener.Connection,
  snapshot: Frozen<State>,
  address: Str,
  zone: SiteZone?,
) {
  var restarts = 0
  read_history(snapshot, address, (entries, is_open) => {
    for entry in entries {
      if entry.event is :restart(_) { restarts += 1 }
      connection.send("{show.entry_line(entry, restarts, is_open, zone)}\n")
    }
  })
}

fn list_traps(
  edit connection: listener.Connection,
  snapshot: Frozen<State>,
  address: Str,
  zone: SiteZone?,
) {
  var next = 0
  loop {
    start = next
    rows = store.read_state(copy snapshot, state => {
      state.traps.all().under(address).from((address, start)).limit(traps_per_read).to_list()
    })

    for ((_, number), trap) in rows {
      connection.send("{show.trap_line(trap, zone)}\n")
      next = number + 1
    }

    if rows.size < traps_per_read { return }
  }
}

// Traps are timed as they're received, on this same core. So the reading gives way to them often,
// and the sorting is done elsewhere. Either is only cut short by a shutdown.
fn send_report(edit connection: listener.Connection, snapshot: Frozen<State>, period: Period) {
  // It saves nothing, and reads only the snapshot that it's given.
  claim never uses saved_state.Store

  site = in_order(snapshot.inverters.all().keys()).map(it => read_activity(snapshot, it, period))
  lines = cores.compute(() => show.report_lines(site, Report(site, period), period.zone))
    else fail listener.EndReason.aborted
  for line in lines { connection.send("{line}\n") }
}

fn read_activity(snapshot: Frozen<State>, address: Str, period: Period) -> Activity {
  inverter = snapshot.inverters.get(address) else panic("its key is in the snapshot")
  var activity = Activity { address, heard: inverter.heard }
  read_history(snapshot, address, (entries, _) => {
    activity.take_in(entries, period)
    if not tasks.yield_now() { fail listener.EndReason.aborted }
  })

  activity
}
