// The times that a report takes in, and how a technician writes them.
import cli
import time

pub data Period {
  from: Boundary,  // in UTC, as 2027-03-01T09:00:00Z, or 2027-03-01 for that day's first second
  to: Boundary?,   // the first second that's left out. Without it, there's no end
  hours: Hours?,   // keep only these times of day, in UTC. They may run past midnight
} where to is not some(end) or from.second < end.second, "TO has to be after FROM"

pub Period is cli.Cli { from as "FROM", to as "TO", hours as "--hours HH:MM-HH:MM" }

// Times are compared as the history shows them, to the second.
pub fn Period.has(self, moment: Moment) -> Bool {
  second = moment.seconds()
  @from.second <= second
    and (@to is not some(to) or second < to.second)
    and (@hours is not some(hours) or hours.has(second))
}

// The two are the whole, cut in two at some second.
pub spec fn adjoin(first: Period, second: Period, whole: Period) -> Bool {
  first.from == whole.from
    and first.to == second.from
    and second.to == whole.to
    and first.hours == whole.hours
    and second.hours == whole.hours
}

pub fn Period.begins_after(self, moment: Moment) -> Bool { moment.seconds() < @from.second }

// The review port takes a period in the same words as the command line.
pub fn Period.words(self) -> Text {
  var words = "{@from}"
  if @to is some(to) { words.add(" {to}") }
  if @hours is some(hours) { words.add(" --hours {hours}") }
  words
}

pub fn from_words(words: [Str]) -> Period? {
  cli.parse<Period>("report", words) catch _ { none }
}

// A whole second, counted from the start of 1970.
pub data Boundary { second: Int }

pub Boundary is Shown {
  fn text(self) -> Text { "{time.Timestamp.of(Moment.from_seconds(@second))}" }
}

pub Boundary is FromText {
  misfit = "must be a real time, written as 2027-03-01T09:00:00Z or 2027-03-01"

  fn read(text: Str) -> Boundary? {
    whole = if text.has('T') { "{text}" } else { "{text}T00:00:00Z" }
    boundary = Boundary { second: (try time.parse(whole)).seconds() }

    // RFC 3339 also has offsets, fractions and leap seconds, which a history never shows.
    if "{boundary}" == whole { boundary } else { none }
  }
}

type MinuteOfDay = Int where 0 <= it < 24 * 60

pub data Hours { from: MinuteOfDay, to: MinuteOfDay } where from != to

fn Hours.has(self, second: Int) -> Bool {
  minute = second.floor_mod(86_400) / 60
  if @from < @to { @from <= minute < @to } else { minute >= @from or minute < @to }
}

pub Hours is Shown {
  fn text(self) -> Text { "{write_minute(@from)}-{write_minute(@to)}" }
}

pub Hours is FromText {
  misfit = "must be two different times of day, written as 09:00-16:00"

  fn read(text: Str) -> Hours? {
    (first, second) = text.cut('-')
    (from, to) = (try read_minute(first), try read_minute(try second))
    if from == to { none } else { Hours { from, to } }
  }
}

fn write_minute(minute: MinuteOfDay) -> Text {
  "{(minute / 60).zero_pad(2)}:{(minute % 60).zero_pad(2)}"
}

fn read_minute(text: Str) -> MinuteOfDay? {
  clock = try time.TimeOfDay.parse(text)
  minute = 60 * clock.hour + clock.minute
  if write_minute(minute) == text { minute } else { none }
}
