// Receives datagrams and saves them. Those are two tasks with a queue between them, so that a slow
// disk doesn't make a datagram seem to have arrived later than it did.
import addr
import net
import queue
import tasks
import server/rules
import ./state { database }

const max_datagram_size = 65_535  // UDP can't carry more.
const inbox_size = 4_096
const batch_size = 256

pub data Datagram { sender: addr.Addr, arrived: Moment, bytes: List<u8> }

pub shared port Inbox = queue.Queue<Datagram> { handle }

pub fn new_inbox() -> queue.Queue<Datagram> { queue.Queue<Datagram>.new(inbox_size) }

fn inbox(take request: queue.Request<Datagram>) -> queue.Response<Datagram> {
  Inbox.handle(request)
}

// Runs until it's canceled.
pub fn receive(socket: net.Socket) {
  var buffer = List<u8>()
  buffer.reserve(max_datagram_size + 1)
  while not tasks.is_canceled() {
    buffer.clear()
    match Udp.receive(socket, edit buffer, max_datagram_size) {
      :ok(_, peer) => {
        sender = (peer.endpoint() else panic("a UDP sender has an address")).address.unmapped()
        _ = queue.try_put(inbox, Datagram { sender, arrived: Clock.now(), bytes: copy buffer[..] })
      }
      :refused | :timed_out | :canceled => {}
      :closed | :malformed => {
        Log.line("the trap socket failed")
        tasks.quit(1)
      }
    }
  }
}

// Makes `save` return, once it has saved what's in the inbox.
pub fn finish() { queue.close(inbox) }

pub fn save() {
  while queue.pop_many(inbox, batch_size) is :ok(datagrams) {
    database.change(rules.no_caller(), (state, _) => {
      for datagram in datagrams { _ = state.record("{datagram.sender}", datagram.arrived) }
    }) catch e {
      Log.line("{datagrams.size} traps may not have been saved: {e}")
    }
  }
}
