// These tests run the real main on a simulated network, disk and clock.
import server/scenarios {
  checkpoint, close, kill, send_sigterm, start, udp_connect_to, write_bytes,
}

with scenarios

fn with_collector(scene: fn()) {
  settings: List<Str> = ["--listen", "127.0.0.1:1162", "--data", "data", "--port", "8090"]
  scenarios.run(main, settings: settings, scene)
}

// Takes 100 ms, and checks that the collector doesn't reply.
fn send(datagram: [u8], from: Str = "network") {
  udp_connect_to(from, 1162)
  expect write_bytes(from, datagram, 100ms).bytes().is_empty()
}

fn ask(request: Str) -> Text {
  reply = write_bytes("technician", "{request}\n", 5s).bytes().utf8_lossy()
  close("technician")
  reply
}

test "a sender is listed, even after a crash" {
  with_collector(() => {
    send("one")
    send("two")
    kill()
    start([])
    expect ask("inverters").starts_with("127.0.0.1 2 2027-03-01T09:00")
    expect ask("reboot") == "error: unknown request\n"
  })
}

test "a shutdown is prompt" {
  with_collector(() => {
    since = checkpoint()
    send_sigterm()
    expect since.exit_codes() == [0] and checkpoint().at - since.at < 1000
  })
}
