// What the real main does when the machine's date is set.
import server/scenarios { checkpoint, kill, move_clock, send_sigterm, start, wait }
import ../main { at, play, printed, request, send, verdicts, with_collector }
import ../packets { cold_start, status }

with scenarios

test "setting the machine's clock doesn't make a restart, or hide one" {
  with_collector(() => {
    since = checkpoint()
    send(cold_start(0s))
    move_clock(each(-24h, 24h))
    wait(1m)
    send(status(1m))
    wait(1m)
    send(status(1s))
    expect request("history 10.0.0.7") == """
      2027-03-01T09:00:00Z  restart 1: cold start
      2027-03-01T09:01:59Z  restart 2: its timestamp reset, and no announcement came
      end

      """
    expect since.was_logged("this machine's clock says")
  })
}

test "a start isn't counted again when the collector takes up a date that was corrected" {
  with_collector(() => {
    send(cold_start(0s))
    move_clock(3h)
    send_sigterm()
    start([])
    wait(1m)
    send(status(1m))
    expect request("history 10.0.0.7") == "2027-03-01T09:00:00Z  restart 1: cold start\nend\n"
  })
}

test "each corrected date moves the inverter's own times, but not its history or its traps" {
  with_collector(() => {
    play([at(1s, cold_start(1s))])
    for change in [3h, 2h] {
      move_clock(change)
      send_sigterm()
      start([])
    }

    expect printed("history 10.0.0.7") == "2027-03-01T09:00:00Z  restart 1: cold start"
    expect printed("traps 10.0.0.7").starts_with("2027-03-01T09:00:01Z  ")
    expect printed("inverters")
      == "10.0.0.7         up since 2027-03-01T14:00:00Z  last heard 2027-03-01T14:00:01Z  restarts 1  doubts 0  traps 1"
  })
}

test "a duplicate isn't counted, however far the date was set forward before it" {
  (change, is_crash) = (each(59m, 1h, 365 * 24h), each(false, true))
  with_collector(() => {
    move_clock(change)
    play([at(change + 1s, cold_start(1s))])
    wait(3s)
    if is_crash { kill() } else { send_sigterm() }
    start([])
    play([
      at(change + 11s, cold_start(1s)),
      at(change + 111s, status(111s)),
      at(change + 211s, status(211s)),
    ])

    expect request("history 10.0.0.7") == "2027-03-01T09:00:00Z  restart 1: cold start\nend\n"
    expect verdicts() == ["first", "doubtful", "in order", "in order"]
  })
}

type Ending = keeps_running | is_stopped | crashes
type News = nothing | report | announced_restart | silent_restart
type Minutes = Int where 0 <= it <= 600

// The clock is set, then the collector may be started again, and then the inverter may be heard.
data Round { minutes: Minutes, ending: Ending, news: News }

type Rounds = List<Round> where it.size <= 4

test "however the clock is set while the collector runs, no restart is invented" (rounds: Rounds) {
  directions = each([1, 1], [1, -1], [-1, 1])
  with_collector(() => {
    var began = checkpoint().since, restarts = 1
    send(cold_start(0s))
    for index, round in rounds {
      move_clock(1m * round.minutes * directions[index % 2])
      wait(70s, jumps: 2)
      if round.ending is not :keeps_running {
        if round.ending is :is_stopped { send_sigterm() } else { kill() }
        start([])
      }

      if round.news is :announced_restart | :silent_restart {
        began = checkpoint().since
        restarts += 1
      }

      // Its timestamp has to move, or it would look stuck.
      if round.news is :silent_restart { wait(1s) }

      uptime = 1ms * (checkpoint().since - began)
      if round.news is not :nothing {
        send(if round.news is :announced_restart { cold_start(uptime) } else { status(uptime) })
      }
    }

    history = request("history 10.0.0.7").trim_suffix("end\n")
    shown = history.count("Z  restart ")

    // Time that's lost by setting the clock back can hide a restart, or look like a jump.
    if directions.has(-1) {
      expect shown <= restarts
    } else {
      expect shown == restarts and history.lines().size == restarts
    }
  })
}

test "history doesn't go back if the collector starts with an earlier date" {
  with_collector(() => {
    send(cold_start(0s))
    send_sigterm()
    move_clock(-24h)
    start([])
    wait(5m)
    send(cold_start(0s))
    expect request("history 10.0.0.7") == """
      2027-03-01T09:00:00Z  restart 1: cold start
      2027-03-01T09:05:00Z  restart 2: cold start
      end

      """
  })
}
