// Compares the report's lines with those of a slow model, which follows the rules in README.md and
// NOTES.md, and shares no code with the real one.
import random
import time
import ./history { Event }
import ./period { Boundary, Hours }
import ./show
import ./site_zone { SiteZone }

const site_size = 4

// A zone, with how many minutes it's ahead of UTC before some time and from then on. That's a
// midnight, or else when its clock changes.
table SiteClock | zone: Str?       | turn: Str              | before: Int | after: Int {
  utc           | none             | "2027-03-02T00:00:00Z" | 0           | 0
  steady        | "Asia/Kolkata"   | "2027-03-01T18:30:00Z" | 330         | 330
  forward       | "Europe/Berlin"  | "2027-03-28T01:00:00Z" | 60          | 120
  back          | "Europe/Berlin"  | "2027-10-31T01:00:00Z" | 120         | 60
  no_midnight   | "America/Havana" | "2025-03-09T05:00:00Z" | -300        | -240
}

fn SiteClock.turns_at(self) -> Int { (time.parse(@turn) else panic("it's a time")).seconds() }

fn SiteClock.reading(self, second: Int) -> Int {
  second + 60 * if second < @turns_at() { @before } else { @after }
}

// The entries begin five minutes before that time, and their gaps are mostly near the limits.
fn SiteClock.origin(self) -> Int { @turns_at() - 300 }

const gaps: [Int; 10] = [0, 0, 400, 20_000, 30_000, 59_600, 60_000, 61_000, 120_000, 121_000]

const events: [Event; 12] = [
  :restart(none),
  :restart(none),
  :restart(:cold),
  :restart(:cold),
  :restart(:cold),
  :restart(:warm),
  :restart(:warm),
  :doubt(:off_pace),
  :withdrawn,
  :rollover,
  :counter_jump,
  :already_running,
]

// An entry of one inverter's history.
data Row { inverter: Int, ms: Int, event: Event }

fn Row.second(self) -> Int { @ms / 1000 }

fn draw_rows(edit rng: random.Rng, origin: Int) -> List<Row> {
  var rows = List<Row>(), ms = 1000 * origin
  for _ in 0..rng.below(40) {
    ms += gaps[rng.below(gaps.size)]
    rows.push(Row { inverter: rng.below(site_size), ms, event: events[rng.below(events.size)] })
  }

  rows
}

fn draw_minute(edit rng: random.Rng, clock: SiteClock) -> Int {
  clock.reading(clock.origin() + 60 * rng.below(20)) / 60 % 1_440
}

// Its ends fall on entries, or a second after them.
fn draw_period(edit rng: random.Rng, rows: [Row], clock: SiteClock) -> Period {
  seconds = [clock.origin()] + rows.map(row => row.second())
  from = seconds[rng.below(seconds.size / 2 + 1)] + rng.below(2)
  to = seconds[rng.below(seconds.size)] + rng.below(2)
  (first, last) = (draw_minute(edit rng, clock), draw_minute(edit rng, clock))
  Period {
    from: Boundary { second: from },
    to: if from < to { Boundary { second: to } } else { none },
    hours: if first != last and rng.below(3) == 0 { Hours { from: first, to: last } } else { none },
    zone: clock.zone.map(it => SiteZone.read(it) else panic("it's a zone")),
  }
}

fn last_heard(rows: [Row], inverter: Int, origin: Int) -> Int {
  rows.last_where(row => row.inverter == inverter)?.ms else (1000 * origin)
}

fn name(inverter: Int) -> Text { "10.0.0.{inverter}" }

fn real_lines(rows: [Row], period: Period, clock: SiteClock) -> List<Text> {
  site = List.filled_by(site_size, inverter => {
    heard = Moment.from_ms(last_heard(rows, inverter, clock.origin()))
    var activity = Activity { address: name(inverter), heard }
    for part in rows.filter(row => row.inverter == inverter).chunks(3) {
      activity.take_in(
        part.map(row => Entry { at: Moment.from_ms(row.ms), event: row.event }),
        period,
      )
    }

    activity
  })

  show.report_lines(site, Report(site, period), period.zone)
}

// ## The model

fn stamp(second: Int, clock: SiteClock) -> Text {
  ahead = (clock.reading(second) - second) / 3_600
  is_shown_twice = [-3_600, 3_600].any(gap => clock.reading(second + gap) == clock.reading(second))
  suffix = if clock.zone is none { "Z" } else if is_shown_twice { "+0{ahead}:00" } else { "" }
  "{time.format(Moment.from_seconds(clock.reading(second)))[..19]}{suffix}"
}

fn is_kept(second: Int, period: Period, clock: SiteClock) -> Bool {
  if second < period.from.second or (period.to is some(to) and second >= to.second) { return false }
  hours = period.hours else return true

  // Going round the clock from the first time, this one comes before the second.
  minute = clock.reading(second) / 60
  (minute - hours.from).floor_mod(1_440) < (hours.to - hours.from).floor_mod(1_440)
}

// All the rows that can be reached from this one, by steps of at most the gap.
fn piece_around(row: Row, rows: [Row], gap: Int) -> List<Row> {
  var low = row.second(), high = row.second()
  loop {
    near = rows.filter(it => low - gap <= it.second() <= high + gap)
    reach = (near[0].second(), near[near.size - 1].second())
    if reach == (low, high) { return near }
    (low, high) = reach
  }
}

fn names_in(rows: [Row]) -> List<Text> {
  List.filled_by(site_size, it => it).filter(it => rows.any(row => row.inverter == it)).map(name)
}

fn model_groups(restarts: [Row], clock: SiteClock) -> List<Text> {
  var found = List<(Int, Int, Text)>()
  for row in restarts {
    piece = piece_around(row, restarts, 60)
    (first, last, names) = (piece[0].second(), piece[piece.size - 1].second(), names_in(piece))
    if names.size >= 3 {
      what = "together: {names.size} inverters until {stamp(last, clock)}: {names.join(" ")}"
      found.push_unique((first, -1, what))
    }

    own = piece_around(row, restarts.filter(it => it.inverter == row.inverter), 120)
    if own.size >= 3 {
      until = stamp(own[own.size - 1].second(), clock)
      what = "loop: {own.size} restarts until {until}: {name(row.inverter)}"
      found.push_unique((own[0].second(), row.inverter, what))
    }
  }

  found.sorted().map(((first, _, what)) => "{stamp(first, clock)}  {what}")
}

fn model_lines(rows: [Row], period: Period, clock: SiteClock) -> List<Text> {
  kept = rows.filter(row => is_kept(row.second(), period, clock))
  restarts = kept.filter(row => row.event is :restart(_))
  doubts = kept.filter(row => row.event is :doubt(_))
  lone = restarts.filter(row => names_in(piece_around(row, restarts, 60)).size < 3)

  var listed = List<(Int, Int, Text)>(), silent = List<Text>()
  for inverter in 0..site_size {
    all = restarts.count(row => row.inverter == inverter)
    alone = lone.count(row => row.inverter == inverter)
    doubted = doubts.count(row => row.inverter == inverter)
    if all + doubted > 0 {
      line = "{name(inverter)}         restarts {all}  alone {alone}  doubts {doubted}"
      listed.push((-alone, -all, line))
    }

    heard = last_heard(rows, inverter, clock.origin()) / 1000
    if heard < period.from.second {
      silent.push("{name(inverter)}         silent since {stamp(heard, clock)}")
    }
  }

  total = "total  restarts {restarts.size}  doubts {doubts.size}  inverters {listed.size} of 4"
  listed.sorted().map(it => it.2) + model_groups(restarts, clock) + silent + [total]
}

test "a report is what the model makes of the same histories" (seed: u64) {
  var rng = random.new(seed)
  for clock in SiteClock.all {
    rows = draw_rows(edit rng, clock.origin())
    drawn = draw_period(edit rng, rows, clock)
    whole = Period { from: Boundary { second: 0 }, to: none, hours: none, zone: drawn.zone }
    for period in [whole, drawn] {
      expect real_lines(rows, period, clock) == model_lines(rows, period, clock)
    }
  }
}
