// What the real main makes of one inverter's traps.
import tasks
import server/scenarios { kill, power_loss, send_sigterm, start, wait }
import ../main { at, at_each, play, printed, request, send, send_bytes, verdicts, with_collector }
import ../packets { cold_start, link_up, status, warm_start }

with scenarios

// ## Restarts and doubts

test "each restart is in the history once, though the collector crashed in between" {
  with_collector(() => {
    send(status(1h))
    wait(5m)
    send(cold_start(0s))
    kill()
    start([])
    send(cold_start(0s))  // a duplicate
    send(status(3890s))   // a late one, from before the restart
    wait(5m)
    send(status(1m))  // The announcement of this restart is lost.
    wait(5m)
    send(status(3s))
    send(warm_start(1s))  // This one's announcement is overtaken by 2 s.
    expect request("history 10.0.0.7") == """
      2027-03-01T08:00:00Z  started, before its first trap (not counted)
      2027-03-01T09:05:00Z  restart 1: cold start
      2027-03-01T09:09:00Z  restart 2: its timestamp reset, and no announcement came
      2027-03-01T09:14:57Z  restart 3: warm start
      2027-03-01T09:15:00Z  doubtful: either a trap was delayed, or it restarted again within seconds (not counted); later traps may settle this
      end

      """
    expect request("inverters").contains("restarts 3  doubts 1  traps 7\n")
    traps = request("traps 10.0.0.7")
    expect traps.lines()[2].contains("duplicate") and traps.lines()[3].contains("late")
  })
}

test "a doubt is shown until a later trap settles it" {
  with_collector(() => {
    send(cold_start(0s))
    wait(10s)
    send(cold_start(0s))
    expect request("inverters").contains("restarts 1  doubts 1")
    expect request("history 10.0.0.7") == """
      2027-03-01T09:00:00Z  restart 1: cold start
      2027-03-01T09:00:10Z  doubtful: either a trap was delayed, or it restarted again within seconds (not counted); later traps may settle this
      end

      """

    wait(50s)
    send(status(1m))
    expect request("inverters").contains("restarts 1  doubts 0")
    expect request("history 10.0.0.7") == "2027-03-01T09:00:00Z  restart 1: cold start\nend\n"
  })
}

test "a doubt becomes a restart if no delay explains it, and otherwise stays" {
  with_collector(() => {
    send(cold_start(0s))
    wait(10s)
    send(cold_start(0s))
    wait(10m)
    send(status(10m))
    send(status(5m))
    expect request("inverters").contains("restarts 1  doubts 2")

    // The second doubt is still open, and a power failure doesn't lose it.
    shown = request("history 10.0.0.7")
    power_loss()
    start([])
    expect request("history 10.0.0.7") == shown

    wait(1m)
    send(status(6m))
    expect request("inverters").contains("restarts 2  doubts 1")
    expect request("history 10.0.0.7") == """
      2027-03-01T09:00:00Z  restart 1: cold start
      2027-03-01T09:00:10Z  doubtful: either a trap was delayed, or it restarted again within seconds (not counted)
      2027-03-01T09:05:10Z  restart 2: its timestamp reset, and no announcement came
      end

      """
  })
}

test "the listings say what each trap was taken for, however the address is spelled" {
  with_collector(() => {
    play([
      at(0s, status(3600s)),
      at(60s, status(3660s)),
      at(61s, status(3660s)),
      at(62s, status(3650s)),
      at(100s, status(2s)),
      at(101s, cold_start(2s)),
      at(140s, status(1000s)),
      at(180s, status(1040s)),
    ])

    expect verdicts().join(", ")
      == "first, in order, duplicate, late, restart, announcement, doubtful, confirmation"
    for address in ["10.0.0.7", "::ffff:10.0.0.7"] {
      expect printed("history {address}") == """
        2027-03-01T08:00:00Z  started, before its first trap (not counted)
        2027-03-01T09:01:38Z  restart 1: cold start
        2027-03-01T09:03:00Z  its timestamp jumped or paused, and ran on from there (not counted)
        """
    }
  })
}

test "traps that race each other count one restart, while a technician reads" {
  with_collector(() => {
    send(status(1h))
    wait(1m)
    racers = [cold_start(100ms), cold_start(100ms), status(200ms), status(3659s)]
    _ = simulate(
      only: [],
      () => tasks.all(
        () => tasks.map_index(racers.size, i => send_bytes(racers[i].bytes(), from: "route-{i}")),
        () => { expect request("history 10.0.0.7").ends_with("end\n") },
      ),
    )

    // Nothing tells a sender that its trap has been saved, and the simulation holds tasks up.
    wait(1s)
    expect request("inverters").contains("restarts 1  doubts 0  traps 5\n")
    expect request("history 10.0.0.7").ends_with("restart 1: cold start\nend\n")
  })
}

// ## Withdrawing false restarts

const withdrawn = "a stale trap looked like a restart, but the old timestamp ran on (not counted)"

test "a replayed announcement stops counting at the next real trap" {
  with_collector(() => {
    send(cold_start(0s))
    wait(5m)
    send(cold_start(0s))
    expect request("inverters").contains("restarts 2")

    wait(5m)
    send(status(10m))
    expect request("inverters").contains("up since 2027-03-01T09:00:00Z")
    expect request("inverters").contains("restarts 1  doubts 0")
    expect request("history 10.0.0.7").contains("2027-03-01T09:05:00Z  a stale trap looked like")
  })
}

test "copies of a start trap count until the timestamp shows that it ran through them" {
  with_collector(() => {
    play(at_each([1s, 36s, 71s], cold_start(1s)))
    expect request("inverters").contains("restarts 3  doubts 0")
    for elapsed in [120s, 180s] {
      play([at(elapsed, status(elapsed))])
      expect request("history 10.0.0.7") == """
        2027-03-01T09:00:00Z  restart 1: cold start
        2027-03-01T09:00:35Z  {withdrawn}
        2027-03-01T09:01:10Z  {withdrawn}
        end

        """
      expect request("inverters").contains("up since 2027-03-01T09:00:00Z")
      expect request("inverters").contains("restarts 1  doubts 0")
    }
  })
}

test "a real boot loop stays counted, though its start traps are the same" {
  with_collector(() => {
    play(at_each([1s, 36s, 71s], cold_start(1s)))
    play([at(120s, status(50s)), at(180s, status(110s))])
    expect request("history 10.0.0.7") == """
      2027-03-01T09:00:00Z  restart 1: cold start
      2027-03-01T09:00:35Z  restart 2: cold start
      2027-03-01T09:01:10Z  restart 3: cold start
      end

      """
  })
}

test "the run that kept going needn't be the first, and later restarts are numbered on from it" {
  with_collector(() => {
    play(at_each([1s, 101s, 201s, 301s], cold_start(1s)))
    play([at(400s, status(300s)), at(602s, cold_start(2s))])
    expect request("history 10.0.0.7") == """
      2027-03-01T09:00:00Z  restart 1: cold start
      2027-03-01T09:01:40Z  restart 2: cold start
      2027-03-01T09:03:20Z  {withdrawn}
      2027-03-01T09:05:00Z  {withdrawn}
      2027-03-01T09:10:00Z  restart 3: cold start
      end

      """
  })
}

test "copies of an ordinary trap are withdrawn too, after a crash or a stop" {
  is_crash = each(true, false)
  with_collector(() => {
    play([at(1s, cold_start(1s))])
    play(at_each([2s, 62s, 122s], link_up(2s)))
    wait(28s)
    if is_crash { kill() } else { send_sigterm() }
    start([])
    play([at(200s, status(200s))])
    expect request("history 10.0.0.7") == """
      2027-03-01T09:00:00Z  restart 1: cold start
      2027-03-01T09:01:00Z  {withdrawn}
      2027-03-01T09:02:00Z  {withdrawn}
      end

      """
  })
}

test "ten copies in a row are all withdrawn" {
  with_collector(() => {
    for minutes in 0..=10 { play([at(1m * minutes + 1s, cold_start(1s))]) }

    play([at(900s, status(900s))])
    var expected = "2027-03-01T09:00:00Z  restart 1: cold start\n"
    for minutes in 1..=10 {
      expected.add("2027-03-01T09:{minutes.zero_pad(2)}:00Z  {withdrawn}\n")
    }

    expect request("history 10.0.0.7") == "{expected}end\n"
    expect request("inverters").contains("restarts 1  doubts 0")
  })
}

test "a gateway's repeat of a lost trap doesn't keep the copies before it counted" {
  has_every_repeat = each(false, true)
  with_collector(() => {
    play(at_each([1s, 36s, 71s], cold_start(1s)))
    if has_every_repeat {
      play([
        at(135s, status(100s)),
        at(170s, status(100s)),
        at(200s, status(200s)),
        at(235s, status(200s)),
        at(270s, status(200s)),
        at(300s, status(300s)),
      ])
    } else {
      play([at(135s, status(100s)), at(200s, status(200s)), at(300s, status(300s))])
    }

    expect request("history 10.0.0.7") == """
      2027-03-01T09:00:00Z  restart 1: cold start
      2027-03-01T09:00:35Z  {withdrawn}
      2027-03-01T09:01:10Z  {withdrawn}
      end

      """
    expect request("inverters").contains("up since 2027-03-01T09:00:00Z")
    expect request("inverters").contains("restarts 1  doubts 0")
  })
}

test "late traps between two copies don't keep them counted, and a real boot loop still is" {
  (has_second, is_real) = (each(false, true), each(false, true))
  with_collector(() => {
    play(at_each([1s, 61s], cold_start(1s)))
    play([at(100s, status(40s))])
    if has_second { play([at(110s, status(50s))]) }
    play([at(121s, cold_start(1s))])
    began = if is_real { 120s } else { 0s }
    play([at(200s, status(200s - began)), at(300s, status(300s - began))])

    expect request("history 10.0.0.7") == """
      2027-03-01T09:00:00Z  restart 1: cold start
      2027-03-01T09:01:00Z  {if is_real { "restart 2: cold start" } else { withdrawn }}
      2027-03-01T09:02:00Z  {if is_real { "restart 3: cold start" } else { withdrawn }}
      end

      """
  })
}

test "a stray trap doesn't withdraw a restart that many traps bore out, or the one after it" {
  with_collector(() => {
    play(at_each([1s, 101s], cold_start(1s)))
    for step in 2..=21 { play([at(100s * step, status(100s * (step - 1)))]) }

    play([
      at(2201s, cold_start(1s)),
      at(2300s, status(2300s)),
      at(2400s, status(200s)),
      at(2500s, status(300s)),
    ])
    expect request("history 10.0.0.7") == """
      2027-03-01T09:00:00Z  restart 1: cold start
      2027-03-01T09:01:40Z  restart 2: cold start
      2027-03-01T09:36:40Z  restart 3: cold start
      end

      """
  })
}

test "a trap from before a restart doesn't withdraw it, though later ones may" {
  is_real = each(true, false)
  with_collector(() => {
    play(at_each([6s, 101s], cold_start(1s)))
    play([at(132s, status(98s))])
    began = if is_real { 100s } else { 5s }
    play([at(220s, status(220s - began)), at(260s, status(260s - began))])
    expect request("history 10.0.0.7") == """
      2027-03-01T09:00:05Z  restart 1: cold start
      2027-03-01T09:01:40Z  {if is_real { "restart 2: cold start" } else { withdrawn }}
      end

      """
    up_since = if is_real { "09:01:40" } else { "09:00:05" }
    expect request("inverters").contains("up since 2027-03-01T{up_since}Z")
  })
}

test "a withdrawn restart counts again when its timestamp runs on, even after a crash" {
  with_collector(() => {
    play(at_each([1s, 101s, 161s], cold_start(1s)) + [at(196s, status(96s))])
    before = """
      2027-03-01T09:00:00Z  restart 1: cold start
      2027-03-01T09:01:40Z  restart 2: cold start
      2027-03-01T09:02:40Z  {withdrawn}
      """
    expect printed("history 10.0.0.7") == before

    kill()
    start([])
    play([at(260s, status(100s)), at(300s, status(140s))])
    expect printed("inverters").contains("up since 2027-03-01T09:02:40Z")
    expect printed("inverters").contains("restarts 3  doubts 0")
    expect printed("history 10.0.0.7") == "{before}\n2027-03-01T09:02:40Z  restart 3: cold start"
  })
}

test "it takes two traps to withdraw a restart that's been borne out, with a crash between or not" {
  is_crash = each(true, false)
  with_collector(() => {
    play(at_each([1s, 36s], cold_start(1s)))
    play([at(85s, status(50s)), at(105s, status(70s)), at(125s, status(90s))])
    play([at(160s, status(160s))])
    expect printed("inverters").contains("restarts 2  doubts 1")

    if is_crash {
      kill()
      start([])
    }

    play([at(200s, status(200s))])
    expect verdicts().last() == "correction"
    expect printed("inverters").contains("restarts 1  doubts 1")
    expect printed("history 10.0.0.7") == """
      2027-03-01T09:00:00Z  restart 1: cold start
      2027-03-01T09:00:35Z  {withdrawn}
      2027-03-01T09:02:40Z  doubtful: its timestamp doesn't match the time that has passed (not counted)
      """
  })
}

// ## A timestamp of 0

const stuck = "doubtful: its timestamp is stuck at 0, so a restart can't be seen (not counted)"

test "a timestamp that's stuck at 0 leaves one doubt, even across a crash" {
  with_collector(() => {
    play([at(0s, cold_start(0s))])
    for elapsed in [60s, 120s, 180s] {
      kill()
      start([])
      play([at(elapsed, status(0s))])
    }

    expect request("inverters").contains("up since 2027-03-01T09:00:00Z")
    expect request("inverters").contains("restarts 1  doubts 1")
  })
}

test "start traps still count when the timestamp is stuck" {
  with_collector(() => {
    play([at(0s, cold_start(0s))])
    play(at_each([900s, 1800s, 2700s], status(0s)))
    play([at(3600s, cold_start(0s))])
    expect request("history 10.0.0.7") == """
      2027-03-01T09:00:00Z  restart 1: cold start
      2027-03-01T09:15:00Z  {stuck}
      2027-03-01T10:00:00Z  restart 2: cold start
      end

      """
  })
}

test "a timestamp that seemed stuck shows a restart once it moves" {
  with_collector(() => {
    play([at(0s, cold_start(0s)), at(600s, status(0s))])
    expect request("inverters").contains("restarts 1  doubts 1")

    play([at(660s, status(60s)), at(720s, status(120s))])
    expect request("history 10.0.0.7") == """
      2027-03-01T09:00:00Z  restart 1: cold start
      2027-03-01T09:10:00Z  {stuck}
      2027-03-01T09:10:00Z  restart 2: its timestamp reset, and no announcement came
      end

      """
  })
}

test "a timestamp that falls to 0 is a restart" {
  with_collector(() => {
    play([at(0s, status(3600s)), at(60s, status(0s))])
    expect request("history 10.0.0.7") == """
      2027-03-01T08:00:00Z  started, before its first trap (not counted)
      2027-03-01T09:01:00Z  restart 1: its timestamp reset, and no announcement came
      end

      """
  })
}
