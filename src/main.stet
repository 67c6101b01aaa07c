// Reads the command line, and either runs the collector or asks one that's running.
import addr
import cli
import net
import system
import tasks
import server/listener
import server/saved_state
import server/saved_state_disk
import ./arrival_clock { ArrivalClock }
import ./ask
import ./intake { Backlog, Discards, Inbox }
import ./option_words { ListingOptions, with_zone }
import ./period { PeriodOptions }
import ./review
import ./state { database }

// Collects SNMPv1 traps from solar inverters, and shows when each one restarted.
data Options {
  command: Command,
  port: net.Port = 16_200,  // the collector's TCP port for reviews, on this machine
}

Options is cli.Cli { command as "COMMAND" }

type Command =
  | serve(ServeOptions)        // collect traps
  | inverters(ListingOptions)  // list the inverters, with how often each has restarted
  // list an inverter's restarts, and the doubtful cases
  | history(address: addr.Addr, ListingOptions)
  | traps(address: addr.Addr, ListingOptions)  // list an inverter's latest traps
  | report(PeriodOptions)  // sum up the whole site's restarts and doubts for a period
  | discarded  // count the datagrams that weren't kept, since the collector started

data ServeOptions {
  listen: net.Address,  // the UDP address that inverters send their traps to
  data: cli.File,       // the folder that holds the history
}

fn serve(options: ServeOptions, review_port: net.Port) {
  system.private_file_modes()  // so that this machine's other users can't read what it saves
  with saved_state.Store = saved_state_disk.open_in(database, options.data.path()) {
    socket = net.listen_udp(options.listen.host, options.listen.port)
    with Inbox = intake.new_inbox(), Backlog = intake.Budget {}, Discards = intake.Tally {} {
      database.upkeep().run(() => {
        clock = arrival_clock.start()
        _ = tasks.all(() => listen(socket, review_port, clock), () => intake.save(clock))
      })
    }
  }
}

// Takes traps and review requests until the program is told to stop.
fn listen(socket: net.Socket, review_port: net.Port, clock: ArrivalClock) {
  has_listened = listener.serve(
    "127.0.0.1",
    review_port,
    review.options,
    port => Console.line("ready, with the review port at {port}"),
    connection => review.handle_connection(edit connection),
    review.send_goodbye,
    background: () => intake.receive(socket, clock),
  )
  if not has_listened { tasks.quit(1) }
  intake.finish()
}

// The exit code is 2 for a bad option, 3 if the data is in use, 4 if it's damaged, and 1 for any
// other failure.
fn main() -> u8 {
  Options { command, port } = cli.read<Options>("collector") catch e { return cli.report(e) }
  match command {
    :serve(options) => {
      serve(options, port)
      0
    }
    :inverters(options) => ask.run(port, with_zone("inverters", options.zone))
    :history(address, options) => ask.run(port, with_zone("history {address}", options.zone))
    :traps(address, options) => ask.run(port, with_zone("traps {address}", options.zone))
    :report(options) => {
      // A bad period is a bad option, whether or not there's a collector to ask.
      _ = options.period() catch e { return cli.report(cli.invalid("collector", e.message)) }
      ask.run_whole(port, "report {options.words()}")
    }
    :discarded => ask.run(port, "discarded")
  }
}
