// A scene runs the real main on a simulated network, disk and clock. This file has the helpers that
// all scenes share, and the scenes about taking traps in and listing them. The rest are in scenes/.
import time
import server/scenarios {
  close, kill, move_clock, run_command, send_sigterm, start, udp_connect_to, wait, write_bytes,
}
import ./packets { Packet, cold_start, element, link_up, status }

with scenarios

// ## Talking to the collector

pub fn with_collector(scene: fn()) {
  settings: List<Str> = ["serve", "--listen", "127.0.0.1:1162", "--data", "data", "--port", "8090"]
  scenarios.run(main, settings: settings, scene)
}

// Takes 100 ms, and checks that the collector doesn't reply.
pub fn send_bytes(datagram: [u8], from: Str = "network") {
  udp_connect_to(from, 1162)
  expect write_bytes(from, datagram, 100ms).bytes().is_empty()
}

pub fn send(packet: Packet) { send_bytes(packet.bytes()) }

// Asks the review port directly.
pub fn request(line: Str) -> Text {
  reply = write_bytes("technician", "{line}\n", 5s).bytes().utf8_lossy()
  close("technician")
  reply
}

// Runs a command, and leaves off the last newline of what it prints.
pub fn printed(command: Str) -> Text {
  run = run_command("{command} --port 8090")
  expect run.exit_code == 0 and run.stderr == ""
  run.stdout.strip_suffix("\n") else panic("it prints a line")
}

pub fn report(options: Str) -> Text { printed("report {options}") }

// What `traps` says that each trap from 10.0.0.7 was taken for.
pub fn verdicts() -> List<Text> {
  printed("traps 10.0.0.7").lines().map(line => copy line[40..52].trim())
}

// ## Traps that arrive at given times

// A trap, and the machine's date when it arrives.
pub data Sent { at: Moment, packet: Packet }

// Sends each trap just after its time, whatever order they're given in.
pub fn play(traps: [Sent]) {
  for trap in traps.sorted_by(it => it.at) {
    wait(max(trap.at + 200ms - Clock.now(), 0s), jumps: 2)
    send(trap.packet)
  }
}

// A time of day is on 2027-03-01.
fn moment(text: Str) -> Moment {
  time.parse(if text.has('T') { "{text}" } else { "2027-03-01T{text}Z" }) else panic("it's a time")
}

// The trap arrives this long after 09:00, when a scene begins.
pub fn at(elapsed: Duration, packet: Packet) -> Sent {
  Sent { at: moment("09:00:00") + elapsed, packet }
}

pub fn at_each(times: [Duration], packet: Packet) -> List<Sent> { times.map(it => at(it, packet)) }

pub fn sent(address: Str, arrival: Str, packet: Packet) -> Sent {
  Sent { at: moment(arrival), packet: packet.from(address) }
}

// Each is shown by one coldStart, which arrives a second after it. They all have the same bytes.
pub fn restarts(address: Str, times: [Str]) -> List<Sent> {
  times.map(it => Sent { at: moment(it) + 1s, packet: cold_start(1s).from(address) })
}

// A new collector, which began on 2027-02-27 and has had these traps.
pub fn with_site(traps: [Sent], scene: fn()) {
  with_site_since("2027-02-27T09:00:00Z", traps, scene)
}

pub fn with_site_since(began: Str, traps: [Sent], scene: fn()) {
  with_collector(() => {
    send_sigterm()
    move_clock(moment(began) - moment("09:00:00"))
    start([])
    play(traps)
    scene()
  })
}

// ## Taking traps in

test "traps are kept under their agent's address, or else their sender's" {
  with_collector(() => {
    send(link_up(2500ms).from("10.0.0.10"))
    send(status(0s).from("0.0.0.0"))
    send(Packet { ..status(1h), specific: 17 }.with_value(element(4, "hot")))
    expect request("inverters") == """
      10.0.0.7         up since 2027-03-01T08:00:00Z  last heard 2027-03-01T09:00:00Z  restarts 0  doubts 0  traps 1
      10.0.0.10        up since 2027-03-01T08:59:57Z  last heard 2027-03-01T09:00:00Z  restarts 0  doubts 0  traps 1
      127.0.0.1        up since 2027-03-01T09:00:00Z  last heard 2027-03-01T09:00:00Z  restarts 0  doubts 0  traps 1
      end

      """
    expect request("traps 10.0.0.7") == """
      2027-03-01T09:00:00Z    0d 01:00:00.00  first         enterpriseSpecific(17) 1.3.6.1.4.1.32473 1.3.1="hot"
      end

      """
    expect scenarios.count_writes_containing("hot") > 0
    expect scenarios.count_writes_containing("hunter2") == 0  // That's the community.
  })
}

test "bad datagrams are counted, and don't get in the way of a good one" {
  with_collector(() => {
    send_bytes([0x30, 0x84, 0xff, 0xff, 0xff, 0xff])
    send_bytes([0x30])
    send(Packet { version: 1 })
    send(status(0s))
    expect request("discarded") == """
      2  a value runs past the end of what contains it
      1  it isn't SNMP version 1
      end

      """
    expect request("inverters").contains("traps 1\n")
  })
}

test "an odd value is kept in hex, and only a broken binding loses its trap" {
  odd: List<(List<u8>, Str)> = [
    ([0x5f, 0x21, 1, 7], "tag5f21:07"),
    ([0x40, 0], "tag40:"),
    ([6, 0], "tag06:"),
    ([0x41, 5, 1, 0, 0, 0, 0], "tag41:0100000000"),
  ]
  broken: List<List<u8>> = [[0x5f, 0x81], [4, 5, 0x41], [0x30, 0]]
  with_collector(() => {
    for agent, (value, shown) in odd {
      send(cold_start(1s).from("10.0.0.{agent}").with_value(value))
      expect request("history 10.0.0.{agent}").ends_with("Z  restart 1: cold start\nend\n")
      expect request("traps 10.0.0.{agent}").ends_with(" 1.3.1={shown}\nend\n")
    }

    for agent, value in broken {
      send(cold_start(1s).from("10.0.0.{4 + agent}").with_value(value))
    }

    expect request("inverters").count("restarts") == 4
    expect request("discarded") == """
      2  a value has the wrong type
      1  a value runs past the end of what contains it
      end

      """
  })
}

test "an agent address of the wrong size loses its trap, and a null of the wrong size doesn't" {
  with_collector(() => {
    send(Packet { agent: [10, 0, 0] })
    send(cold_start(1s).with_value([5, 1, 0]))
    expect printed("inverters").contains("restarts 1  ")
    expect printed("traps 10.0.0.7").ends_with(" 1.3.1=tag05:00")
    expect printed("discarded") == "1  an address or a null has the wrong size"
  })
}

// ## Listings and commands

test "inverters are listed in the numeric order of their addresses" {
  with_collector(() => {
    for agent in ["10.0.1.1", "10.0.0.10", "9.100.100.100", "10.0.0.2"] {
      send(status(0s).from(agent))
    }

    expect request("inverters").lines().map(line => line.cut(' ').0)
      == ["9.100.100.100", "10.0.0.2", "10.0.0.10", "10.0.1.1", "end"]
  })
}

test "a long history is whole" {
  with_collector(() => {
    for _ in 0..101 {
      send(cold_start(0s))
      wait(31s, jumps: 1)
    }

    lines = request("history 10.0.0.7").lines().map(line => copy line)
    expect lines.size == 102
    for number in 1..=101 {
      expect lines[number - 1].ends_with("restart {number}: cold start")
    }

    expect report("2027-03-01").ends_with("total  restarts 101  doubts 0  inverters 1 of 1")
  })
}

test "a long list of traps is whole and in order, even after a crash" {
  with_collector(() => {
    for specific in 0..20 { send(Packet { specific }) }

    kill()
    start([])
    lines = request("traps 10.0.0.7").lines().map(line => copy line)
    expect lines.size == 21
    for number in 0..20 { expect lines[number].contains("({number})") }
  })
}

test "a bad request gets an error" {
  with_collector(() => {
    expect request("reboot") == "error: unknown request\n"
    expect request("traps 10.0.0.7") == "error: no trap has come from that address\n"
    expect request("traps roof") == "error: no trap has come from that address\n"
  })
}

test "the commands print what the collector says, and fail if it refuses or isn't there" {
  with_collector(() => {
    send(cold_start(0s))
    found = run_command("history 10.0.0.7 --port 8090")
    expect found.exit_code == 0 and found.stdout == "2027-03-01T09:00:00Z  restart 1: cold start\n"

    missing = run_command("traps 10.0.0.8 --port 8090")
    expect missing.exit_code == 1 and missing.stderr.contains("no trap has come from that address")
    expect run_command("history roof --port 8090").exit_code == 2

    send_sigterm()
    expect run_command("inverters --port 8090").exit_code == 1
  })
}
