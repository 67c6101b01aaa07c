// The report of the whole site, as the real main prints it.
import tasks
import server/scenarios { kill, run_command, send_sigterm, start, wait, write_bytes }
import ../main { Sent, play, report, request, restarts, sent, with_collector, with_site }
import ../packets { cold_start, status }

with scenarios

fn small_site(times_of_10: [Str]) -> List<Sent> {
  restarts("10.0.0.1", ["06:00:00", "10:00:00"])
    + restarts("10.0.0.2", ["06:10:00", "10:00:30"])
    + restarts("10.0.0.10", times_of_10)
    + [sent("10.0.1.1", "2027-02-27T17:00:00Z", status(1h))]
}

pub fn site_with_groups() -> List<Sent> {
  small_site(["10:01:30", "13:00:00", "13:01:00", "13:03:00"])
}

// ## Its lines and groups

test "a report has its inverters, its groups, the silent ones and the total" {
  with_site(site_with_groups(), () => {
    expect request("inverters").lines().map(line => line.cut(' ').0)
      == ["10.0.0.1", "10.0.0.2", "10.0.0.10", "10.0.1.1", "end"]
    expect report("2027-03-01 2027-03-02 --hours 09:00-16:00") == """
      10.0.0.10        restarts 4  alone 3  doubts 0
      10.0.0.1         restarts 1  alone 0  doubts 0
      10.0.0.2         restarts 1  alone 0  doubts 0
      2027-03-01T10:00:00Z  together: 3 inverters until 2027-03-01T10:01:30Z: 10.0.0.1 10.0.0.2 10.0.0.10
      2027-03-01T13:00:00Z  loop: 3 restarts until 2027-03-01T13:03:00Z: 10.0.0.10
      10.0.1.1         silent since 2027-02-27T17:00:00Z
      total  restarts 6  doubts 0  inverters 3 of 4
      """
  })
}

test "two inverters aren't together, however often they restart" {
  times: List<Str> = ["10:00:00", "10:01:00", "10:02:00"]
  with_site(restarts("10.0.1.1", times) + restarts("10.0.0.10", times), () => {
    expect report("2027-03-01") == """
      10.0.0.10        restarts 3  alone 3  doubts 0
      10.0.1.1         restarts 3  alone 3  doubts 0
      2027-03-01T10:00:00Z  loop: 3 restarts until 2027-03-01T10:02:00Z: 10.0.0.10
      2027-03-01T10:00:00Z  loop: 3 restarts until 2027-03-01T10:02:00Z: 10.0.1.1
      total  restarts 6  doubts 0  inverters 2 of 2
      """
  })
}

test "a restart can be in both kinds of group, and on a tie the loop comes second" {
  traps = restarts("10.0.0.1", ["10:00:00", "10:01:00", "10:03:00"])
    + restarts("10.0.0.2", ["10:00:00.5"])
    + restarts("10.0.0.3", ["10:00:30"])
  with_site(traps, () => {
    expect report("2027-03-01") == """
      10.0.0.1         restarts 3  alone 1  doubts 0
      10.0.0.2         restarts 1  alone 0  doubts 0
      10.0.0.3         restarts 1  alone 0  doubts 0
      2027-03-01T10:00:00Z  together: 3 inverters until 2027-03-01T10:01:00Z: 10.0.0.1 10.0.0.2 10.0.0.3
      2027-03-01T10:00:00Z  loop: 3 restarts until 2027-03-01T10:03:00Z: 10.0.0.1
      total  restarts 5  doubts 0  inverters 3 of 3
      """
  })
}

test "inverters that restart one after another are together, and ten of them are named" {
  (size, more) = each((10, ""), (11, " and 1 more"), (12, " and 2 more"))
  var traps = List<Sent>(), tallies = ""
  for number in 1..=size {
    address = "10.0.0.{number}"
    traps += restarts(address, ["10:{(number - 1).zero_pad(2)}:00"])
    tallies.add("{address.pad_end(15)}  restarts 1  alone 0  doubts 0\n")
  }

  with_site(traps, () => {
    expect report("2027-03-01") == """
      {tallies}2027-03-01T10:00:00Z  together: {size} inverters until 2027-03-01T10:{(size - 1).zero_pad(2)}:00Z: 10.0.0.1 10.0.0.2 10.0.0.3 10.0.0.4 10.0.0.5 10.0.0.6 10.0.0.7 10.0.0.8 10.0.0.9 10.0.0.10{more}
      total  restarts {size}  doubts 0  inverters {size} of {size}
      """
  })
}

test "the gap between restarts is measured to the second, as the histories show them" {
  traps = restarts("10.0.0.3", ["10:00:00"])
    + restarts("10.0.0.2", ["10:01:00.6"])
    + restarts("10.0.0.1", ["10:01:30"])
  with_site(traps, () => {
    expect report("2027-03-01").lines()[3]
      == "2027-03-01T10:00:00Z  together: 3 inverters until 2027-03-01T10:01:30Z: 10.0.0.1 10.0.0.2 10.0.0.3"
  })
}

test "a report has no group if the restarts are a second too far apart" {
  with_site(small_site(["10:01:31", "13:00:00", "13:01:00", "13:03:01"]), () => {
    expect report("2027-03-01") == """
      10.0.0.10        restarts 4  alone 4  doubts 0
      10.0.0.1         restarts 2  alone 2  doubts 0
      10.0.0.2         restarts 2  alone 2  doubts 0
      10.0.1.1         silent since 2027-02-27T17:00:00Z
      total  restarts 8  doubts 0  inverters 3 of 4
      """
  })
}

// ## What it takes in

test "restarts that are withdrawn leave the report, and stay out of it after a crash" {
  with_site(restarts("10.0.0.1", ["10:00:00", "10:00:35", "10:01:10"]), () => {
    expect report("2027-03-01") == """
      10.0.0.1         restarts 3  alone 3  doubts 0
      2027-03-01T10:00:00Z  loop: 3 restarts until 2027-03-01T10:01:10Z: 10.0.0.1
      total  restarts 3  doubts 0  inverters 1 of 1
      """

    play([sent("10.0.0.1", "10:02:00", status(120s))])
    shown = report("2027-03-01")
    expect shown == """
      10.0.0.1         restarts 1  alone 1  doubts 0
      total  restarts 1  doubts 0  inverters 1 of 1
      """

    kill()
    start([])
    expect report("2027-03-01") == shown
  })
}

test "a report counts saved and open doubts, but not the start before a first trap" {
  times: List<Str> = ["10:00:00", "10:00:20", "10:00:40", "10:01:00", "10:01:20", "10:01:40"]
  with_site(restarts("10.0.0.1", times) + [sent("10.0.0.2", "10:00:00", status(1h))], () => {
    expect request("history 10.0.0.1").ends_with("later traps may settle this\nend\n")
    expect report("2027-03-01") == """
      10.0.0.1         restarts 3  alone 3  doubts 3
      2027-03-01T10:00:00Z  loop: 3 restarts until 2027-03-01T10:01:20Z: 10.0.0.1
      total  restarts 3  doubts 3  inverters 1 of 2
      """
  })
}

test "what a report's period or hours leave out plays no part in it" {
  with_site(site_with_groups(), () => {
    expect report("2027-03-01T10:00:30Z 2027-03-01T13:03:00Z") == """
      10.0.0.10        restarts 3  alone 3  doubts 0
      10.0.0.2         restarts 1  alone 1  doubts 0
      10.0.0.1         silent since 2027-03-01T10:00:01Z
      10.0.1.1         silent since 2027-02-27T17:00:00Z
      total  restarts 4  doubts 0  inverters 2 of 4
      """
    expect report("2027-02-27 --hours 13:01-06:10") == """
      10.0.0.10        restarts 2  alone 2  doubts 0
      10.0.0.1         restarts 1  alone 1  doubts 0
      total  restarts 3  doubts 0  inverters 2 of 4
      """
  })
}

test "a report lists an inverter that has only an open doubt, if that's in the period" {
  traps = [sent("10.0.0.1", "10:00:00", status(1h)), sent("10.0.0.1", "10:01:00", status(5h))]
  with_site(traps, () => {
    expect request("history 10.0.0.1").ends_with("later traps may settle this\nend\n")
    expect report("2027-03-01T10:01:00Z") == """
      10.0.0.1         restarts 0  alone 0  doubts 1
      total  restarts 0  doubts 1  inverters 1 of 1
      """
    expect report("2027-03-01 2027-03-01T10:01:00Z")
      == "total  restarts 0  doubts 0  inverters 0 of 1"
  })
}

// ## Bad options, races and failures

test "a report of an empty site has just its total, and none comes without a collector" {
  with_collector(() => {
    expect report("2027-03-01") == "total  restarts 0  doubts 0  inverters 0 of 0"
    expect request("report soon") == "error: unknown request\n"

    send_sigterm()
    run = run_command("report 2027-03-01 --port 8090")
    expect run.exit_code == 1 and run.stdout == ""
  })
}

test "a bad option gets a message and no report" {
  options = each(
    "",
    "2027-02-30",
    "2027-03-01 2027-03-01",
    "2027-03-01 --hours 09:00-09:00",
    "2027-03-01 --hours 09:00-25:00",
    "2027-03-01T11:00:00",
    "2027-03-01T10:00:00Z 2027-03-01T11:00:00 --zone Europe/Berlin",
    "2027-03-28T02:30:00 --zone Europe/Berlin",
    "2026-10-25T02:30:00+02:00",
    "2026-10-25T03:30:00+02:00 --zone Europe/Berlin",
    "2026-10-25T02:05:00+01:00 2026-10-25T02:30:00+02:00 --zone Europe/Berlin",
  )
  with_collector(() => {
    run = run_command("report {options} --port 8090")
    expect run.exit_code == 2 and run.stdout == "" and run.stderr != ""
  })
}

test "a report writes nothing" {
  with_site(site_with_groups(), () => {
    writes = scenarios.count_writes_containing("")
    expect report("2027-03-01").contains("total  restarts 8")
    expect writes > 0 and scenarios.count_writes_containing("") == writes
  })
}

test "reports that race with traps each show one moment, and every trap is collected" {
  // The first inverter to be read is the first to change, so a report that mixed two moments would
  // have the last one's restart without the first one's withdrawal.
  moments: List<Str> = [
    """
      10.0.0.1         restarts 2  alone 2  doubts 0
      total  restarts 2  doubts 0  inverters 1 of 2
      """,
    """
      10.0.0.1         restarts 1  alone 1  doubts 0
      total  restarts 1  doubts 0  inverters 1 of 2
      """,
    """
      10.0.0.1         restarts 1  alone 1  doubts 0
      10.0.0.2         restarts 1  alone 1  doubts 0
      total  restarts 2  doubts 0  inverters 2 of 2
      """,
  ]
  traps =
    restarts("10.0.0.1", ["10:00:00", "10:01:00"]) + [sent("10.0.0.2", "10:00:00", status(1h))]
  with_site(traps, () => {
    wait(1m)
    racers = [
      sent("10.0.0.1", "10:02:01", status(121s)),
      sent("10.0.0.2", "10:02:01", cold_start(1s)),
    ]
    _ = simulate(
      only: [],
      () => tasks.all(
        () => for racer in racers { _ = write_bytes("network", racer.packet.bytes(), 0s) },
        () => tasks.map_index(2, _ => { expect moments.has(report("2027-03-01")) }),
      ),
    )

    wait(1s)
    expect report("2027-03-01") == moments[2]
  })
}

test "whatever fails, a report is whole, or else prints nothing and exits with 1" {
  with_site(site_with_groups(), () => {
    whole = "{report("2027-03-01")}\n"
    simulate(() => {
      run = run_command("report 2027-03-01 --port 8090")
      if run.exit_code == 0 {
        expect run.stdout == whole
      } else {
        // A simulated crash kills the command along with the collector, before it can say anything.
        expect run.stdout == "" and run.exit_code == if run.stderr == "" { 137 } else { 1 }
      }
    })
  })
}
