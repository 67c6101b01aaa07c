// Compares the report's lines with those of a slow model, which is written from the ticket's words
// and shares no code with it.
import random
import time
import ./history { Event }
import ./period { Boundary, Hours }
import ./show

const site_size = 4

// The entries begin five minutes before a midnight, and their gaps are mostly near the limits.
const origin = 1_803_945_300
const gaps: [Int; 10] = [0, 0, 400, 20_000, 30_000, 59_600, 60_000, 61_000, 120_000, 121_000]

const events: [Event; 12] = [
  :restart(none),
  :restart(none),
  :restart(:cold),
  :restart(:cold),
  :restart(:cold),
  :restart(:warm),
  :restart(:warm),
  :doubt(:off_pace),
  :withdrawn,
  :rollover,
  :counter_jump,
  :already_running,
]

// An entry of one inverter's history.
data Row { inverter: Int, ms: Int, event: Event }

fn Row.second(self) -> Int { @ms / 1000 }

fn draw_rows(edit rng: random.Rng) -> List<Row> {
  var rows = List<Row>(), ms = 1000 * origin
  for _ in 0..rng.below(40) {
    ms += gaps[rng.below(gaps.size)]
    rows.push(Row { inverter: rng.below(site_size), ms, event: events[rng.below(events.size)] })
  }

  rows
}

// Its ends fall on entries, or a second after them.
fn draw_period(edit rng: random.Rng, rows: [Row]) -> Period {
  seconds = [origin] + rows.map(row => row.second())
  from = seconds[rng.below(seconds.size / 2 + 1)] + rng.below(2)
  to = seconds[rng.below(seconds.size)] + rng.below(2)
  (first, last) = ((1_435 + rng.below(20)) % 1_440, (1_435 + rng.below(20)) % 1_440)
  Period {
    from: Boundary { second: from },
    to: if from < to { Boundary { second: to } } else { none },
    hours: if first != last and rng.below(3) == 0 { Hours { from: first, to: last } } else { none },
  }
}

fn last_heard(rows: [Row], inverter: Int) -> Int {
  rows.last_where(row => row.inverter == inverter)?.ms else (1000 * origin)
}

fn name(inverter: Int) -> Text { "10.0.0.{inverter}" }

fn real_lines(rows: [Row], period: Period) -> List<Text> {
  site = List.filled_by(site_size, inverter => {
    heard = Moment.from_ms(last_heard(rows, inverter))
    var activity = Activity { address: name(inverter), heard }
    for part in rows.filter(row => row.inverter == inverter).chunks(3) {
      activity.take_in(
        part.map(row => Entry { at: Moment.from_ms(row.ms), event: row.event }),
        period,
      )
    }

    activity
  })

  show.report_lines(site, Report(site, period), period.zone)
}

// ## The model

fn stamp(second: Int) -> Text { "{time.format(Moment.from_seconds(second))[..19]}Z" }

fn is_kept(second: Int, period: Period) -> Bool {
  if second < period.from.second or (period.to is some(to) and second >= to.second) { return false }
  hours = period.hours else return true

  // Going round the clock from the first time, this one comes before the second.
  (second / 60 - hours.from).floor_mod(1_440) < (hours.to - hours.from).floor_mod(1_440)
}

// All the rows that can be reached from this one, by steps of at most the gap.
fn piece_around(row: Row, rows: [Row], gap: Int) -> List<Row> {
  var low = row.second(), high = row.second()
  loop {
    near = rows.filter(it => low - gap <= it.second() <= high + gap)
    reach = (near[0].second(), near[near.size - 1].second())
    if reach == (low, high) { return near }
    (low, high) = reach
  }
}

fn names_in(rows: [Row]) -> List<Text> {
  List.filled_by(site_size, it => it).filter(it => rows.any(row => row.inverter == it)).map(name)
}

fn model_groups(restarts: [Row]) -> List<Text> {
  var found = List<(Int, Int, Text)>()
  for row in restarts {
    piece = piece_around(row, restarts, 60)
    (first, last, names) = (piece[0].second(), piece[piece.size - 1].second(), names_in(piece))
    if names.size >= 3 {
      what = "together: {names.size} inverters until {stamp(last)}: {names.join(" ")}"
      found.push_unique((first, -1, what))
    }

    own = piece_around(row, restarts.filter(it => it.inverter == row.inverter), 120)
    if own.size >= 3 {
      until = stamp(own[own.size - 1].second())
      what = "loop: {own.size} restarts until {until}: {name(row.inverter)}"
      found.push_unique((own[0].second(), row.inverter, what))
    }
  }

  found.sorted().map(((first, _, what)) => "{stamp(first)}  {what}")
}

fn model_lines(rows: [Row], period: Period) -> List<Text> {
  kept = rows.filter(row => is_kept(row.second(), period))
  restarts = kept.filter(row => row.event is :restart(_))
  doubts = kept.filter(row => row.event is :doubt(_))
  lone = restarts.filter(row => names_in(piece_around(row, restarts, 60)).size < 3)

  var listed = List<(Int, Int, Text)>(), silent = List<Text>()
  for inverter in 0..site_size {
    all = restarts.count(row => row.inverter == inverter)
    alone = lone.count(row => row.inverter == inverter)
    doubted = doubts.count(row => row.inverter == inverter)
    if all + doubted > 0 {
      line = "{name(inverter)}         restarts {all}  alone {alone}  doubts {doubted}"
      listed.push((-alone, -all, line))
    }

    heard = last_heard(rows, inverter) / 1000
    if heard < period.from.second {
      silent.push("{name(inverter)}         silent since {stamp(heard)}")
    }
  }

  total = "total  restarts {restarts.size}  doubts {doubts.size}  inverters {listed.size} of 4"
  listed.sorted().map(it => it.2) + model_groups(restarts) + silent + [total]
}

test "a report is what the model makes of the same histories" (seed: u64) {
  var rng = random.new(seed)
  rows = draw_rows(edit rng)
  whole = Period { from: Boundary { second: 0 }, to: none, hours: none }
  for period in [whole, draw_period(edit rng, rows)] {
    expect real_lines(rows, period) == model_lines(rows, period)
  }
}
