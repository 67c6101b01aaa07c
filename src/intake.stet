// Receives traps and saves them. Those are two tasks with a queue between them, so that a slow
// disk doesn't make a trap seem to have arrived later than it did.
import addr
import net
import queue
import tasks
import server/rules
import ./arrival_clock { ArrivalClock }
import ./ber
import ./state { Arrival, database }
import ./timing { Start }
import ./trap

const max_datagram_size = 65_535  // UDP can't carry more.
const inbox_size = 4_096
const inbox_bytes = 2 << 20
const batch_size = 128

// The machine's date is checked this often when no traps come.
const date_check_period = 10s

pub data Datagram { sender: addr.Addr, arrived: Moment, bytes: List<u8> }

pub shared port Inbox = queue.Queue<Datagram> { handle }

pub fn new_inbox() -> queue.Queue<Datagram> { queue.Queue<Datagram>.new(inbox_size) }

fn inbox(take request: queue.Request<Datagram>) -> queue.Response<Datagram> {
  Inbox.handle(request)
}

// The bytes that have been received and not yet saved. Without a limit on those, a flood of the
// largest datagrams could use up a small machine's memory.
pub shared port Backlog = Budget { reserve, release }

pub data Budget { free: Int = inbox_bytes }

fn Budget.reserve(edit self, bytes: Size) -> Bool {
  if bytes > @free { return false }
  @free -= bytes
  true
}

fn Budget.release(edit self, bytes: Size) { @free += bytes }

// Discarded datagrams are counted and not logged, since anyone can send a flood of them.
pub shared port Discards = Tally { add, lines }

pub data Tally { counts: Map<Text, Int> = Map() }

fn Tally.add(edit self, reason: Str, count: Size) { @counts.get_or_insert(reason, 0) += count }

fn Tally.lines(self) -> List<Text> { @counts.map((reason, count) => "{count}  {reason}") }

// Runs until it's canceled.
pub fn receive(socket: net.Socket, started_clock: ArrivalClock) {
  var clock = copy started_clock
  var buffer = List<u8>()
  buffer.reserve(max_datagram_size + 1)
  while not tasks.is_canceled() {
    buffer.clear()
    match Udp.receive(socket, edit buffer, max_datagram_size) {
      :ok(_, peer) => {
        sender = (peer.endpoint() else panic("a UDP sender has an address")).address.unmapped()
        datagram = Datagram { sender, arrived: clock.now(), bytes: copy buffer[..] }
        if not enqueue(datagram) { Discards.add("it came faster than we can save", 1) }
      }
      :refused | :timed_out | :canceled => {}
      :closed | :malformed => {
        Log.line("the trap socket failed")
        tasks.quit(1)
      }
    }
  }
}

fn enqueue(take datagram: Datagram) -> Bool {
  size = datagram.bytes.size
  if not Backlog.reserve(size) { return false }
  is_queued = queue.try_put(inbox, datagram)
  if not is_queued { Backlog.release(size) }
  is_queued
}

// Makes `save` return, once it has saved what's in the inbox.
pub fn finish() { queue.close(inbox) }

pub fn save(clock: ArrivalClock) {
  loop {
    next = tasks.limit_waits(date_check_period, () => queue.pop_many(inbox, batch_size))
    clock.save_pending_correction()
    if next is :ok(datagrams) {
      arrivals = datagrams.filter_map(datagram => decode(datagram))
      if not arrivals.is_empty() { save_batch(arrivals) }
      Backlog.release(datagrams.sum(datagram => datagram.bytes.size))
    }

    if next is :done or tasks.is_canceled() { return }
  }
}

fn decode(datagram: Datagram) -> Arrival? {
  decoded = trap.decode(datagram.bytes) catch e {
    match e {
      ber.Malformed(reason) => Discards.add(reason.message, 1)
      trap.NotATrap(reason) => Discards.add(reason.message, 1)
    }

    return none
  }

  // A trap names its own device, which matters when a gateway forwards it. A device that doesn't
  // know its address puts 0.0.0.0 there.
  address = if decoded.agent == :v4(0) { datagram.sender } else { decoded.agent }
  Arrival {
    inverter: "{address}",
    at: datagram.arrived,
    ticks: decoded.ticks,
    start: start_of(decoded.kind),
    summary: decoded.summary(),
  }
}

table start_of(kind: trap.Kind) -> Start? {
  :cold_start => :cold
  :warm_start => :warm
  else        => none
}

// A batch that can't be saved is dropped, just as the network might have dropped it. The store
// stops a task whose rows can't be read, so each batch is isolated.
fn save_batch(arrivals: [Arrival]) {
  decreases arrivals.size

  refused = tasks.isolated(() => record_all(arrivals)) catch e {
    // A stop inside the change saved nothing, and may be down to just one of the traps.
    if e is tasks.StopReport(stop) and stop.in_change and arrivals.size > 1 {
      for single in arrivals.chunks(1) { save_batch(single) }

      return
    }

    Log.line("{arrivals.size} traps may not have been saved: {e}")
    return Discards.add("saving it failed, as the log explains", arrivals.size)
  }

  if refused > 0 {
    Discards.add("there's no room for another inverter", refused)
  }
}

// Returns how many were refused.
fn record_all(arrivals: [Arrival]) -> Size {
  database.change(rules.no_caller(), (state, _) => {
    var refused = 0
    for arrival in arrivals {
      if not state.record(arrival) { refused += 1 }
    }

    refused
  })
}
