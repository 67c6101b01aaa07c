// Saves a year of daily restarts for 1,000 inverters, and times the built collector's report of it.
// Traps are dated as they arrive, so the past has to be written straight to the store.
//
// The test runner sets PROGRAM and PORT, and starts this in an empty folder.
import exec
import settings
import time
import server/rules
import server/saved_state
import server/saved_state_disk
import /src/state { Arrival, database }

const inverters = 1_000
const days = 365

fn address(number: Int) -> Text { "10.0.{number / 250}.{number % 250}" }

// They wake a second apart each dawn, but for the last, which wakes alone at noon.
fn save_the_year() {
  new_year = time.parse("2026-01-01T00:00:00Z") else panic("it's a time")
  with saved_state.Store = saved_state_disk.open_in(database, "data") {
    database.upkeep().run(() => {
      for day in 0..days {
        database.change(rules.no_caller(), (state, _) => {
          for number in 0..inverters {
            woke = new_year
              + 24h * day
              + if number == inverters - 1 { 12h } else { 6h + 1s * number }
            trap = Arrival {
              inverter: address(number),
              at: woke + 1s,
              ticks: 100,
              start: :cold,
              summary: "",
            }

            if not state.record(trap) { panic("there's room") }
          }
        })
      }
    })
  }
}

// `dawn` writes a time in the hour when they wake, given its minutes and seconds.
fn expected_report(dawn: fn(time.Date, Str) -> Text) -> Text {
  var lines = "{address(inverters - 1).pad_end(15)}  restarts {days}  alone {days}  doubts 0\n"
  for number in 0..inverters - 1 {
    lines.add("{address(number).pad_end(15)}  restarts {days}  alone 0  doubts 0\n")
  }

  names = List.filled_by(10, address).join(" ")
  for day in 0..days {
    date = time.Date { year: 2026, month: 1, day: 1 }.plus_days(day) else panic("it's a date")
    (first, last) = (dawn(date, "00:00"), dawn(date, "16:38"))
    lines.add("{first}  together: 999 inverters until {last}: {names} and 989 more\n")
  }

  "{lines}total  restarts 365000  doubts 0  inverters 1000 of 1000\n"
}

fn dawn_in_berlin(date: time.Date, rest: Str) -> Text {
  is_summer = "{date}" >= "2026-03-29" and "{date}" < "2026-10-25"
  "{date}T{if is_summer { "08" } else { "07" }}:{rest}"
}

fn check_report(program: Str, options: Str, expected: Str) {
  command = "report 2026-01-01 2027-01-01 {options}"
  began = Clock.monotonic()
  shown = exec.output(exec.any_program(program, command.words().map(word => copy word)))
  took = Clock.monotonic() - began
  Console.print("{command} took {took}")
  if shown != expected { panic("the report is wrong") }
  if took > 10s { panic("the report is too slow") }
}

fn main() {
  program = Env.get("PROGRAM") else panic("PROGRAM isn't set")
  port = settings.port("PORT") else panic("PORT isn't set")
  save_the_year()

  serve = exec.any_program(program, [
    "serve",
    "--listen",
    "127.0.0.1:{port}",
    "--data",
    "data",
    "--port",
    "{port}",
  ])
  :started(server) = exec.start(serve, exec.Start { output: :pipe, error: :inherit })
    else panic("the collector didn't start")
  if Exec.stream(server, :output)?.next() is none { panic("the collector didn't start") }

  check_report(program, "--port {port}", expected_report((date, rest) => "{date}T06:{rest}Z"))
  local = "--hours 07:00-14:01 --zone Europe/Berlin --port {port}"
  check_report(program, local, expected_report(dawn_in_berlin))
  if exec.stop(server, :term, 30s) is not :exited(0) { panic("the collector didn't stop cleanly") }
}
