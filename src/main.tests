// These tests run the real main on a simulated network, disk and clock.
import server/scenarios {
  checkpoint, close, kill, send_sigterm, start, udp_connect_to, write_bytes,
}
import ./packets { Packet, binding, element }

with scenarios

fn with_collector(scene: fn()) {
  settings: List<Str> = ["--listen", "127.0.0.1:1162", "--data", "data", "--port", "8090"]
  scenarios.run(main, settings: settings, scene)
}

// Takes 100 ms, and checks that the collector doesn't reply.
fn send(datagram: [u8], from: Str = "network") {
  udp_connect_to(from, 1162)
  expect write_bytes(from, datagram, 100ms).bytes().is_empty()
}

fn ask(request: Str) -> Text {
  reply = write_bytes("technician", "{request}\n", 5s).bytes().utf8_lossy()
  close("technician")
  reply
}

test "traps are kept under their agent's address, or else their sender's" {
  with_collector(() => {
    send(Packet { agent: [10, 0, 0, 10], generic: 3, ticks: 250 }.bytes())
    send(Packet { agent: [0, 0, 0, 0] }.bytes())
    send(Packet { specific: 17, ticks: 360_000, bindings: binding(element(4, "hot")) }.bytes())
    expect ask("inverters") == """
      10.0.0.7         traps 1  last heard 2027-03-01T09:00:00Z
      10.0.0.10        traps 1  last heard 2027-03-01T09:00:00Z
      127.0.0.1        traps 1  last heard 2027-03-01T09:00:00Z
      end

      """
    expect ask("traps 10.0.0.7") == """
      2027-03-01T09:00:00Z    0d 01:00:00.00  enterpriseSpecific(17) 1.3.6.1.4.1.32473 1.3.1="hot"
      end

      """
    expect scenarios.count_writes_containing("hot") > 0
    expect scenarios.count_writes_containing("hunter2") == 0  // That's the community.
  })
}

test "a long list of traps is whole and in order, even after a crash" {
  with_collector(() => {
    for specific in 0..20 { send(Packet { specific }.bytes()) }

    kill()
    start([])
    lines = ask("traps 10.0.0.7").lines().map(line => copy line)
    expect lines.size == 21
    for number in 0..20 { expect lines[number].contains("({number})") }
  })
}

test "bad datagrams are counted, and don't get in the way of a good one" {
  with_collector(() => {
    send([0x30, 0x84, 0xff, 0xff, 0xff, 0xff])
    send([0x30])
    send(Packet { version: 1 }.bytes())
    send(Packet {}.bytes())
    expect ask("discarded") == """
      2  a value runs past the end of what contains it
      1  it isn't SNMP version 1
      end

      """
    expect ask("inverters").contains("traps 1 ")
  })
}

test "a bad request gets an error" {
  with_collector(() => {
    expect ask("reboot") == "error: unknown request\n"
    expect ask("traps 10.0.0.7") == "error: no trap has come from that address\n"
    expect ask("traps roof") == "error: no trap has come from that address\n"
  })
}

test "a shutdown is prompt" {
  with_collector(() => {
    since = checkpoint()
    send_sigterm()
    expect since.exit_codes() == [0] and checkpoint().at - since.at < 1000
  })
}
