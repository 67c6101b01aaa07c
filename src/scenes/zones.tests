// The real main's listings and reports, by the site's own clock.
import server/scenarios { run_command }
import ../main {
  Sent, printed, report, request, restarts, sent, with_collector, with_site, with_site_since,
}
import ../packets { status }
import ./site_report { site_with_groups }

with scenarios

fn march_and_july() -> List<Sent> { restarts("10.0.0.1", ["10:00:00", "2027-07-01T10:00:00Z"]) }

// ## Listings

test "the listings show times by the zone's clock, only for the command that's given it" {
  with_site(march_and_july(), () => {
    writes = scenarios.count_writes_containing("")
    expect printed("history 10.0.0.1 --zone Europe/Berlin") == """
      2027-03-01T11:00:00  restart 1: cold start
      2027-07-01T12:00:00  restart 2: cold start
      """
    expect printed("history 10.0.0.1 --zone UTC") == """
      2027-03-01T10:00:00  restart 1: cold start
      2027-07-01T10:00:00  restart 2: cold start
      """
    expect printed("history 10.0.0.1") == """
      2027-03-01T10:00:00Z  restart 1: cold start
      2027-07-01T10:00:00Z  restart 2: cold start
      """
    expect printed("inverters --zone Asia/Kolkata")
      == "10.0.0.1         up since 2027-07-01T15:30:00  last heard 2027-07-01T15:30:01  restarts 2  doubts 0  traps 2"

    rest = printed("traps 10.0.0.1").lines().map(line => copy line[20..])
    expect printed("traps 10.0.0.1 --zone America/Los_Angeles")
      == "2027-03-01T02:00:01{rest[0]}\n2027-07-01T03:00:01{rest[1]}"
    expect scenarios.count_writes_containing("") == writes
  })
}

test "an unknown or empty zone is a bad option" {
  with_collector(() => {
    for command in ["inverters", "history 10.0.0.7", "traps 10.0.0.7", "report 2027-03-01"] {
      for name in ["Europe/Nowhere", `""`, "localtime", `"UTC "`] {
        run = run_command("{command} --zone {name} --port 8090")
        expect run.exit_code == 2 and run.stdout == "" and run.stderr.contains("IANA time zone")
      }

      expect request("{command} --zone Europe/Nowhere") == "error: unknown request\n"
    }
  })
}

// ## Reports

test "a report's hours go by the site's clock on the day of each restart" {
  with_site(march_and_july(), () => {
    expect report("2027-03-01 --hours 11:30-12:30 --zone Europe/Berlin") == """
      10.0.0.1         restarts 1  alone 1  doubts 0
      total  restarts 1  doubts 0  inverters 1 of 1
      """
  })
}

test "a report shows its groups by the site's clock" {
  with_site(site_with_groups().filter(trap => trap.packet.agent != [10, 0, 1, 1]), () => {
    expect report("2027-03-01 2027-03-02 --hours 11:00-15:00 --zone Europe/Berlin") == """
      10.0.0.10        restarts 4  alone 3  doubts 0
      10.0.0.1         restarts 1  alone 0  doubts 0
      10.0.0.2         restarts 1  alone 0  doubts 0
      2027-03-01T11:00:00  together: 3 inverters until 2027-03-01T11:01:30: 10.0.0.1 10.0.0.2 10.0.0.10
      2027-03-01T14:00:00  loop: 3 restarts until 2027-03-01T14:03:00: 10.0.0.10
      total  restarts 6  doubts 0  inverters 3 of 3
      """
  })
}

test "a report's dates are local days, and a time with a Z is still UTC" {
  traps = restarts("10.0.0.1", ["2027-02-28T13:59:58Z"])
    + restarts("10.0.0.2", ["2027-02-28T14:00:00Z", "2027-02-28T20:00:00Z", "14:00:00"])
  with_site(traps, () => {
    for period in ["2027-03-01 2027-03-02", "2027-02-28T14:00:00Z 2027-03-02T00:00:00"] {
      expect report("{period} --zone Australia/Brisbane") == """
        10.0.0.2         restarts 2  alone 2  doubts 0
        10.0.0.1         silent since 2027-02-28T23:59:59
        total  restarts 2  doubts 0  inverters 1 of 2
        """
    }
  })
}

// ## The hour that repeats

// Berlin's clocks go back from 03:00 to 02:00 at 01:00:00Z. The inverter restarts before that hour
// and in both of its passes, and then the `later` traps come.
fn with_autumn_night(later: [Sent], scene: fn()) {
  times: List<Str> = ["00:10", "00:59", "01:00", "01:01", "01:10"]
  night = times.flat_map(time => restarts("10.0.0.1", ["2026-10-25T{time}:00Z"]))
  traps = restarts("10.0.0.1", ["2026-10-24T23:59:59Z"]) + night + later
  with_site_since("2026-10-24T23:00:00Z", traps, scene)
}

fn restart_after_the_hour() -> List<Sent> { restarts("10.0.0.1", ["2026-10-25T02:00:00Z"]) }

test "a history keeps every entry in its place when the site's clock goes back" {
  with_autumn_night([sent("10.0.0.1", "2026-10-25T01:59:00Z", status(5h))], () => {
    expect printed("history 10.0.0.1 --zone Europe/Berlin") == """
      2026-10-25T01:59:59  restart 1: cold start
      2026-10-25T02:10:00+02:00  restart 2: cold start
      2026-10-25T02:59:00+02:00  restart 3: cold start
      2026-10-25T02:00:00+01:00  restart 4: cold start
      2026-10-25T02:01:00+01:00  restart 5: cold start
      2026-10-25T02:10:00+01:00  restart 6: cold start
      2026-10-25T02:59:00+01:00  doubtful: its timestamp doesn't match the time that has passed (not counted); later traps may settle this
      """
  })
}

test "a time that the site's clock shows twice has its offset, and no other does" {
  with_autumn_night(
    restart_after_the_hour() + restarts("10.0.0.2", ["2026-11-01T05:59:59Z"]),
    () => {
      expect printed("history 10.0.0.1 --zone Europe/Berlin") == """
        2026-10-25T01:59:59  restart 1: cold start
        2026-10-25T02:10:00+02:00  restart 2: cold start
        2026-10-25T02:59:00+02:00  restart 3: cold start
        2026-10-25T02:00:00+01:00  restart 4: cold start
        2026-10-25T02:01:00+01:00  restart 5: cold start
        2026-10-25T02:10:00+01:00  restart 6: cold start
        2026-10-25T03:00:00  restart 7: cold start
        """
      expect printed("traps 10.0.0.1 --zone Europe/Berlin")
        .starts_with("2026-10-25T02:00:00+02:00  ")
      expect printed("inverters --zone America/New_York").lines()[1]
        == "10.0.0.2         up since 2026-11-01T01:59:59-04:00  last heard 2026-11-01T01:00:00-05:00  restarts 1  doubts 0  traps 1"
    },
  )
}

test "a report takes a time with the zone's offset, and shows one in a repeated hour" {
  with_autumn_night(restart_after_the_hour(), () => {
    for from in ["2026-10-25T02:30:00+02:00", "2026-10-25T02:30:00"] {
      expect report("{from} 2026-10-25T02:05:00+01:00 --zone Europe/Berlin") == """
        10.0.0.1         restarts 3  alone 3  doubts 0
        2026-10-25T02:59:00+02:00  loop: 3 restarts until 2026-10-25T02:01:00+01:00: 10.0.0.1
        total  restarts 3  doubts 0  inverters 1 of 1
        """
    }
  })
}
