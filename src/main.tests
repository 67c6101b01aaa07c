// These tests run the real main on a simulated network, disk and clock.
import sim
import tasks
import time
import server/scenarios {
  checkpoint, close, kill, move_clock, power_loss, run_command, send_sigterm, set_disk_fault, start,
  udp_connect_to, wait, write_bytes,
}
import ./packets { Packet, cold_start, element, link_up, status, warm_start }

with scenarios

pub fn with_collector(scene: fn()) {
  settings: List<Str> = ["serve", "--listen", "127.0.0.1:1162", "--data", "data", "--port", "8090"]
  scenarios.run(main, settings: settings, scene)
}

// Takes 100 ms, and checks that the collector doesn't reply.
pub fn send_bytes(datagram: [u8], from: Str = "network") {
  udp_connect_to(from, 1162)
  expect write_bytes(from, datagram, 100ms).bytes().is_empty()
}

pub fn send(packet: Packet) { send_bytes(packet.bytes()) }

// Asks the review port directly.
pub fn request(line: Str) -> Text {
  reply = write_bytes("technician", "{line}\n", 5s).bytes().utf8_lossy()
  close("technician")
  reply
}

// Runs a command, and leaves off the last newline of what it prints.
pub fn printed(command: Str) -> Text {
  run = run_command("{command} --port 8090")
  expect run.exit_code == 0 and run.stderr == ""
  run.stdout.strip_suffix("\n") else panic("it prints a line")
}

pub fn report(options: Str) -> Text { printed("report {options}") }

// ## Traps that arrive at given times

// A trap, and the machine's date when it arrives.
pub data Sent { at: Moment, packet: Packet }

// Sends each trap just after its time, whatever order they're given in.
pub fn play(traps: [Sent]) {
  for trap in traps.sorted_by(it => it.at) {
    wait(max(trap.at + 200ms - Clock.now(), 0s), jumps: 2)
    send(trap.packet)
  }
}

// A time of day is on 2027-03-01.
fn moment(text: Str) -> Moment {
  time.parse(if text.has('T') { "{text}" } else { "2027-03-01T{text}Z" }) else panic("it's a time")
}

// The trap arrives this long after 09:00, when a scene begins.
pub fn at(elapsed: Duration, packet: Packet) -> Sent {
  Sent { at: moment("09:00:00") + elapsed, packet }
}

pub fn at_each(times: [Duration], packet: Packet) -> List<Sent> { times.map(it => at(it, packet)) }

pub fn sent(address: Str, arrival: Str, packet: Packet) -> Sent {
  Sent { at: moment(arrival), packet: packet.from(address) }
}

// Each is shown by one coldStart, which arrives a second after it. They all have the same bytes.
pub fn restarts(address: Str, times: [Str]) -> List<Sent> {
  times.map(it => Sent { at: moment(it) + 1s, packet: cold_start(1s).from(address) })
}

// A new collector, which began on 2027-02-27 and has had these traps.
pub fn with_site(traps: [Sent], scene: fn()) {
  with_site_since("2027-02-27T09:00:00Z", traps, scene)
}

pub fn with_site_since(began: Str, traps: [Sent], scene: fn()) {
  with_collector(() => {
    send_sigterm()
    move_clock(moment(began) - moment("09:00:00"))
    start([])
    play(traps)
    scene()
  })
}

// ## Collecting

test "traps are kept under their agent's address, or else their sender's" {
  with_collector(() => {
    send(link_up(2500ms).from("10.0.0.10"))
    send(status(0s).from("0.0.0.0"))
    send(Packet { ..status(1h), specific: 17 }.with_value(element(4, "hot")))
    expect request("inverters") == """
      10.0.0.7         up since 2027-03-01T08:00:00Z  last heard 2027-03-01T09:00:00Z  restarts 0  doubts 0  traps 1
      10.0.0.10        up since 2027-03-01T08:59:57Z  last heard 2027-03-01T09:00:00Z  restarts 0  doubts 0  traps 1
      127.0.0.1        up since 2027-03-01T09:00:00Z  last heard 2027-03-01T09:00:00Z  restarts 0  doubts 0  traps 1
      end

      """
    expect request("traps 10.0.0.7") == """
      2027-03-01T09:00:00Z    0d 01:00:00.00  first         enterpriseSpecific(17) 1.3.6.1.4.1.32473 1.3.1="hot"
      end

      """
    expect scenarios.count_writes_containing("hot") > 0
    expect scenarios.count_writes_containing("hunter2") == 0  // That's the community.
  })
}

test "inverters are listed in the numeric order of their addresses" {
  with_collector(() => {
    for agent in ["10.0.1.1", "10.0.0.10", "9.100.100.100", "10.0.0.2"] {
      send(status(0s).from(agent))
    }

    expect request("inverters").lines().map(line => line.cut(' ').0)
      == ["9.100.100.100", "10.0.0.2", "10.0.0.10", "10.0.1.1", "end"]
  })
}

test "setting the machine's clock doesn't make a restart, or hide one" {
  with_collector(() => {
    since = checkpoint()
    send(cold_start(0s))
    move_clock(each(-24h, 24h))
    wait(1m)
    send(status(1m))
    wait(1m)
    send(status(1s))
    expect request("history 10.0.0.7") == """
      2027-03-01T09:00:00Z  restart 1: cold start
      2027-03-01T09:01:59Z  restart 2: its timestamp reset, and no announcement came
      end

      """
    expect since.was_logged("this machine's clock says")
  })
}

test "a start isn't counted again when the collector takes up a date that was corrected" {
  with_collector(() => {
    send(cold_start(0s))
    move_clock(3h)
    send_sigterm()
    start([])
    wait(1m)
    send(status(1m))
    expect request("history 10.0.0.7") == "2027-03-01T09:00:00Z  restart 1: cold start\nend\n"
  })
}

test "a duplicate isn't counted, however far the date was set forward before it" {
  (change, is_crash) = (each(59m, 1h, 365 * 24h), each(false, true))
  with_collector(() => {
    move_clock(change)
    play([at(change + 1s, cold_start(1s))])
    wait(3s)
    if is_crash { kill() } else { send_sigterm() }
    start([])
    play([
      at(change + 11s, cold_start(1s)),
      at(change + 111s, status(111s)),
      at(change + 211s, status(211s)),
    ])

    expect request("history 10.0.0.7") == "2027-03-01T09:00:00Z  restart 1: cold start\nend\n"
    expect request("traps 10.0.0.7").lines().first_items(4).map(line => line[40..52].trim())
      == ["first", "doubtful", "in order", "in order"]
  })
}

type Ending = keeps_running | is_stopped | crashes
type News = nothing | report | announced_restart | silent_restart
type Minutes = Int where 0 <= it <= 600

// The clock is set, then the collector may be started again, and then the inverter may be heard.
data Round { minutes: Minutes, ending: Ending, news: News }

type Rounds = List<Round> where it.size <= 4

test "however the clock is set while the collector runs, no restart is invented" (rounds: Rounds) {
  directions = each([1, 1], [1, -1], [-1, 1])
  with_collector(() => {
    var began = checkpoint().since, restarts = 1
    send(cold_start(0s))
    for index, round in rounds {
      move_clock(1m * round.minutes * directions[index % 2])
      wait(70s, jumps: 2)
      if round.ending is not :keeps_running {
        if round.ending is :is_stopped { send_sigterm() } else { kill() }
        start([])
      }

      if round.news is :announced_restart | :silent_restart {
        began = checkpoint().since
        restarts += 1
      }

      // Its timestamp has to move, or it would look stuck.
      if round.news is :silent_restart { wait(1s) }

      uptime = 1ms * (checkpoint().since - began)
      if round.news is not :nothing {
        send(if round.news is :announced_restart { cold_start(uptime) } else { status(uptime) })
      }
    }

    history = request("history 10.0.0.7").trim_suffix("end\n")
    shown = history.count("Z  restart ")

    // Time that's lost by setting the clock back can hide a restart, or look like a jump.
    if directions.has(-1) {
      expect shown <= restarts
    } else {
      expect shown == restarts and history.lines().size == restarts
    }
  })
}

test "history doesn't go back if the collector starts with an earlier date" {
  with_collector(() => {
    send(cold_start(0s))
    send_sigterm()
    move_clock(-24h)
    start([])
    wait(5m)
    send(cold_start(0s))
    expect request("history 10.0.0.7") == """
      2027-03-01T09:00:00Z  restart 1: cold start
      2027-03-01T09:05:00Z  restart 2: cold start
      end

      """
  })
}

test "a slow disk doesn't make a trap seem late" {
  with_collector(() => {
    send(cold_start(0s))
    set_disk_fault(:slow(1m))
    send(status(0s).from("10.0.0.8"))
    wait(1s)
    send(status(1200ms))
    set_disk_fault(:ok)
    wait(5m)
    expect request("inverters").contains("restarts 1  doubts 0  traps 2\n")
  })
}

test "a long history is whole" {
  with_collector(() => {
    for _ in 0..101 {
      send(cold_start(0s))
      wait(31s, jumps: 1)
    }

    lines = request("history 10.0.0.7").lines().map(line => copy line)
    expect lines.size == 102
    for number in 1..=101 {
      expect lines[number - 1].ends_with("restart {number}: cold start")
    }

    expect report("2027-03-01").ends_with("total  restarts 101  doubts 0  inverters 1 of 1")
  })
}

test "a long list of traps is whole and in order, even after a crash" {
  with_collector(() => {
    for specific in 0..20 { send(Packet { specific }) }

    kill()
    start([])
    lines = request("traps 10.0.0.7").lines().map(line => copy line)
    expect lines.size == 21
    for number in 0..20 { expect lines[number].contains("({number})") }
  })
}

test "bad datagrams are counted, and don't get in the way of a good one" {
  with_collector(() => {
    send_bytes([0x30, 0x84, 0xff, 0xff, 0xff, 0xff])
    send_bytes([0x30])
    send(Packet { version: 1 })
    send(status(0s))
    expect request("discarded") == """
      2  a value runs past the end of what contains it
      1  it isn't SNMP version 1
      end

      """
    expect request("inverters").contains("traps 1\n")
  })
}

test "an odd value is kept in hex, and only a broken binding loses its trap" {
  odd: List<(List<u8>, Str)> = [
    ([0x5f, 0x21, 1, 7], "tag5f21:07"),
    ([0x40, 0], "tag40:"),
    ([6, 0], "tag06:"),
    ([0x41, 5, 1, 0, 0, 0, 0], "tag41:0100000000"),
  ]
  broken: List<List<u8>> = [[0x5f, 0x81], [4, 5, 0x41], [0x30, 0]]
  with_collector(() => {
    for agent, (value, shown) in odd {
      send(cold_start(1s).from("10.0.0.{agent}").with_value(value))
      expect request("history 10.0.0.{agent}").ends_with("Z  restart 1: cold start\nend\n")
      expect request("traps 10.0.0.{agent}").ends_with(" 1.3.1={shown}\nend\n")
    }

    for agent, value in broken {
      send(cold_start(1s).from("10.0.0.{4 + agent}").with_value(value))
    }

    expect request("inverters").count("restarts") == 4
    expect request("discarded") == """
      2  a value has the wrong type
      1  a value runs past the end of what contains it
      end

      """
  })
}

test "a bad request gets an error" {
  with_collector(() => {
    expect request("reboot") == "error: unknown request\n"
    expect request("traps 10.0.0.7") == "error: no trap has come from that address\n"
    expect request("traps roof") == "error: no trap has come from that address\n"
  })
}

test "a shutdown is prompt" {
  with_collector(() => {
    since = checkpoint()
    send_sigterm()
    expect since.exit_codes() == [0] and checkpoint().at - since.at < 1000
  })
}

test "the commands print what the collector says, and fail if it refuses or isn't there" {
  with_collector(() => {
    send(cold_start(0s))
    found = run_command("history 10.0.0.7 --port 8090")
    expect found.exit_code == 0 and found.stdout == "2027-03-01T09:00:00Z  restart 1: cold start\n"

    missing = run_command("traps 10.0.0.8 --port 8090")
    expect missing.exit_code == 1 and missing.stderr.contains("no trap has come from that address")
    expect run_command("history roof --port 8090").exit_code == 2

    send_sigterm()
    expect run_command("inverters --port 8090").exit_code == 1
  })
}

test "whatever fails, what was shown stays, and a restart is counted once" {
  // When the disk keeps failing a read, the store stops that batch's task, which a test takes for a
  // panic. That can happen to the two traps below together and then to each, and the collector has
  // to carry on.
  sim.allow_panics(3)
  with_collector(() => {
    send(cold_start(0s))
    shown = request("history 10.0.0.7").trim_suffix("end\n")
    expect shown.contains("restart 1")
    wait(5m)
    restarted = checkpoint().at
    simulate(() => {
      send(cold_start(0s))
      send(cold_start(0s))
    })

    // The announcement may have been lost in the failure, but this shows the restart too.
    wait(1m)
    send(status(1ms * (checkpoint().at - restarted)))
    wait(1s)
    power_loss()
    start([])
    history = request("history 10.0.0.7")
    expect history.starts_with(shown)

    // If the network holds up the copy, it can't be told from a quick restart, and leaves a doubt.
    lines = history.lines().filter(line => not line.contains("either a trap was delayed"))
    expect lines.size == 3 and lines[1].contains("restart 2")
  })
}

test "a full disk loses traps but not the history, and collecting goes on afterward" {
  with_collector(() => {
    send(cold_start(0s))
    wait(5m)
    set_disk_fault(:full)
    send(cold_start(0s))
    expect request("discarded") == "1  saving it failed, as the log explains\nend\n"
    expect request("inverters").contains("restarts 1")

    set_disk_fault(:ok)
    wait(1m)
    send(status(1m))
    expect request("inverters").contains("restarts 2")
  })
}

test "a shutdown saves the traps that are waiting" {
  with_collector(() => {
    set_disk_fault(:slow(500ms))
    for timestamp in [0s, 100ms, 200ms] { send(status(timestamp)) }

    send_sigterm()
    set_disk_fault(:ok)
    start([])
    expect request("inverters").contains("traps 3\n")
  })
}

test "large datagrams can only take so much memory while they wait for the disk" {
  with_collector(() => {
    garbage = List.filled(60_000, u8(0))
    set_disk_fault(:slow(10s))
    send(cold_start(0s))
    for _ in 0..40 { send_bytes(garbage) }

    set_disk_fault(:ok)
    wait(1m)
    send_bytes(garbage)  // There's room again.
    expect request("discarded") == """
      6  it came faster than we can save
      35  a value has the wrong type
      end

      """
  })
}
