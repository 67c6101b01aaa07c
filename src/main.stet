// Collects SNMPv1 traps from solar inverters, and works out when each one restarted.
import cli
import net
import system
import tasks
import server/listener
import server/saved_state
import server/saved_state_disk
import ./intake { Discards, Inbox }
import ./review
import ./state { database }

data Options is cli.Cli {
  listen: net.Address,      // the UDP address that inverters send their traps to
  data: cli.File,           // the folder that holds the history
  port: net.Port = 16_200,  // the TCP port for reviewing the history, on this machine
}

fn serve(options: Options) {
  socket = net.listen_udp(options.listen.host, options.listen.port)
  with Inbox = intake.new_inbox(), Discards = intake.Tally {} {
    _ = tasks.all(() => listen(socket, options.port), intake.save)
  }
}

// Takes traps and review requests until the program is told to stop.
fn listen(socket: net.Socket, review_port: net.Port) {
  has_listened = listener.serve(
    "127.0.0.1",
    review_port,
    review.options,
    port => Console.line("ready, with the review port at {port}"),
    connection => review.handle_connection(edit connection),
    review.send_goodbye,
    background: () => intake.receive(socket),
  )
  if not has_listened { tasks.quit(1) }
  intake.finish()
}

// The exit code is 2 for a bad option, 3 if the data is in use, 4 if it's damaged, and 1 for any
// other failure.
fn main() {
  system.private_file_modes()  // so that this machine's other users can't read what it saves
  options = cli.read<Options>("collector")
  with saved_state.Store = saved_state_disk.open_in(database, options.data.path()) {
    database.upkeep().run(() => serve(options))
  }
}
