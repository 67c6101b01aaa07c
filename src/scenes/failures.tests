// What the real main keeps when it's stopped, crashes or has trouble with its disk.
import sim
import server/scenarios {
  checkpoint, power_loss, run_command, send_sigterm, set_disk_fault, start, wait,
}
import ../main { printed, request, send, send_bytes, with_collector }
import ../packets { cold_start, status }

with scenarios

// ## Starts, stops and crashes

test "a second collector is refused the same data, and the first carries on" {
  with_collector(() => {
    send(cold_start(0s))
    listed = printed("inverters")
    second = run_command("serve --listen 127.0.0.1:1163 --data data --port 8091")
    expect second.exit_code == 3 and second.stdout == "" and second.stderr != ""
    expect printed("inverters") == listed

    send(status(1s))
    expect printed("inverters").ends_with("traps 2")
  })
}

test "a shutdown is prompt" {
  with_collector(() => {
    since = checkpoint()
    send_sigterm()
    expect since.exit_codes() == [0] and checkpoint().at - since.at < 1000
  })
}

test "a shutdown saves the traps that are waiting" {
  with_collector(() => {
    set_disk_fault(:slow(500ms))
    for timestamp in [0s, 100ms, 200ms] { send(status(timestamp)) }

    send_sigterm()
    set_disk_fault(:ok)
    start([])
    expect request("inverters").contains("traps 3\n")
  })
}

test "whatever fails, what was shown stays, and a restart is counted once" {
  // When the disk keeps failing a read, the store stops that batch's task, which a test takes for a
  // panic. That can happen to the two traps below together and then to each, and the collector has
  // to carry on.
  sim.allow_panics(3)
  with_collector(() => {
    send(cold_start(0s))
    shown = request("history 10.0.0.7").trim_suffix("end\n")
    expect shown.contains("restart 1")
    wait(5m)
    restarted = checkpoint().at
    simulate(() => {
      send(cold_start(0s))
      send(cold_start(0s))
    })

    // The announcement may have been lost in the failure, but this shows the restart too.
    wait(1m)
    send(status(1ms * (checkpoint().at - restarted)))
    wait(1s)
    power_loss()
    start([])
    history = request("history 10.0.0.7")
    expect history.starts_with(shown)

    // If the network holds up the copy, it can't be told from a quick restart, and leaves a doubt.
    lines = history.lines().filter(line => not line.contains("either a trap was delayed"))
    expect lines.size == 3 and lines[1].contains("restart 2")
  })
}

// ## A slow or full disk

test "a slow disk doesn't make a trap seem late" {
  with_collector(() => {
    send(cold_start(0s))
    set_disk_fault(:slow(1m))
    send(status(0s).from("10.0.0.8"))
    wait(1s)
    send(status(1200ms))
    set_disk_fault(:ok)
    wait(5m)
    expect request("inverters").contains("restarts 1  doubts 0  traps 2\n")
  })
}

test "large datagrams can only take so much memory while they wait for the disk" {
  with_collector(() => {
    garbage = List.filled(60_000, u8(0))
    set_disk_fault(:slow(10s))
    send(cold_start(0s))
    for _ in 0..40 { send_bytes(garbage) }

    set_disk_fault(:ok)
    wait(1m)
    send_bytes(garbage)  // There's room again.
    expect request("discarded") == """
      6  it came faster than we can save
      35  a value has the wrong type
      end

      """
  })
}

test "a full disk loses traps but not the history, and collecting goes on afterward" {
  with_collector(() => {
    send(cold_start(0s))
    wait(5m)
    set_disk_fault(:full)
    send(cold_start(0s))
    expect request("discarded") == "1  saving it failed, as the log explains\nend\n"
    expect request("inverters").contains("restarts 1")

    set_disk_fault(:ok)
    wait(1m)
    send(status(1m))
    expect request("inverters").contains("restarts 2")
  })
}
