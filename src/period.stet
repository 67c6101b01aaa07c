// The times that a report takes in, and how a technician writes them.
import cli
import time
import ./option_words { with_zone, zone_option }
import ./site_zone { SiteTime, SiteZone }

// The hours go by the zone's clock, or by UTC if there's no zone.
pub data Period { from: Boundary, to: Boundary?, hours: Hours?, zone: SiteZone? = none }
  where to is not some(end) or from.second < end.second

// A whole second, counted from the start of 1970.
pub data Boundary { second: Int }

// Times are compared as the history shows them, to the second.
pub fn Period.has(self, moment: Moment) -> Bool {
  second = moment.seconds()
  @from.second <= second
    and (@to is not some(to) or second < to.second)
    and (@hours is not some(hours) or hours.has(@time_of_day(moment)))
}

fn Period.time_of_day(self, moment: Moment) -> time.TimeOfDay {
  if @zone is some(zone) { zone.time_of_day(moment) } else { time.time_of_day(moment) }
}

// The two are the whole, cut in two at some second.
pub spec fn adjoin(first: Period, second: Period, whole: Period) -> Bool {
  first.from == whole.from
    and first.to == second.from
    and second.to == whole.to
    and first.hours == whole.hours
    and second.hours == whole.hours
    and first.zone == whole.zone
    and second.zone == whole.zone
}

pub fn Period.begins_after(self, moment: Moment) -> Bool { moment.seconds() < @from.second }

// A period as it's written.
pub data PeriodOptions {
  from: WrittenTime,  // as 2027-03-01T09:00:00Z, or 2027-03-01 for that day's first second
  to: WrittenTime?,   // the first second that's left out. Without it, there's no end
  hours: Hours?,      // keep only these times of day. They may run past midnight
  zone: SiteZone?,    // show times, and read those with no Z, by this zone's clock and not in UTC
}

pub PeriodOptions is cli.Cli {
  from as "FROM", to as "TO", hours as "--hours HH:MM-HH:MM", zone as zone_option
}

pub table BadPeriod | message: LogLine {
  no_zone           | "a time of day in FROM or TO needs a Z, or else --zone"
  skipped           | "FROM or TO doesn't exist in that zone, whose clock skips it"
  wrong_offset      | "FROM or TO has an offset that isn't the zone's at that time"
  out_of_order      | "TO has to be after FROM"
}

pub fn PeriodOptions.period(self) -> Period {
  from = @from.boundary(@zone)
  to: Boundary? = if @to is some(written) { written.boundary(@zone) } else { none }
  if to is some(end) and end.second <= from.second { fail BadPeriod.out_of_order }
  Period { from, to, hours: @hours, zone: @zone }
}

pub fn PeriodOptions.words(self) -> Text {
  var words = "{@from}"
  if @to is some(to) { words.add(" {to}") }
  if @hours is some(hours) { words.add(" --hours {hours}") }
  with_zone(words, @zone)
}

pub fn from_words(words: [Str]) -> Period? {
  (try option_words.parse<PeriodOptions>(words)).period() catch _ { none }
}

pub type WrittenTime = day(time.Date) | local(SiteTime) | utc(time.UnixSeconds)

// It's the same for FROM as for TO, so a period that begins where another ends adjoins it.
fn WrittenTime.boundary(self, zone: SiteZone?) -> Boundary {
  moment = match (self, zone) {
    (:utc(second), _) => second.moment()
    (:day(date), none) => date.start_of_day()
    (:day(date), some(site)) => site.start_of_day(date) else fail BadPeriod.skipped
    (:local(_), none) => fail BadPeriod.no_zone
    (:local(SiteTime { shown, offset: none }), some(site)) =>
      site.first_showing(shown) else fail BadPeriod.skipped
    (:local(SiteTime { shown, offset: some(offset) }), some(site)) =>
      site.showing_with(shown, offset) else fail BadPeriod.wrong_offset
  }

  Boundary { second: moment.seconds() }
}

pub WrittenTime is Shown {
  fn text(self) -> Text {
    match self {
      :day(date) => "{date}"
      :local(local) => "{local}"
      :utc(second) => site_zone.write_utc(second.moment())
    }
  }
}

pub WrittenTime is FromText {
  misfit = "must be a real time, written as 2027-03-01T09:00:00Z or 2027-03-01. With --zone, the Z may be left out, or be the zone's offset, as in +01:00"

  fn read(text: Str) -> WrittenTime? {
    written: WrittenTime = if not text.has('T') {
      :day(try time.Date.parse(text))
    } else if text.ends_with("Z") {
      :utc(time.UnixSeconds.of(try time.parse(text)))
    } else {
      :local(try site_zone.parse_time(text))
    }

    // The parsers also take fractions, leap seconds and spellings that a history never shows.
    if "{written}" == text { written } else { none }
  }
}

type MinuteOfDay = Int where 0 <= it < 24 * 60

pub data Hours { from: MinuteOfDay, to: MinuteOfDay } where from != to

fn Hours.has(self, clock: time.TimeOfDay) -> Bool {
  minute = 60 * clock.hour + clock.minute
  if @from < @to { @from <= minute < @to } else { minute >= @from or minute < @to }
}

pub Hours is Shown {
  fn text(self) -> Text { "{write_minute(@from)}-{write_minute(@to)}" }
}

pub Hours is FromText {
  misfit = "must be two different times of day, written as 09:00-16:00"

  fn read(text: Str) -> Hours? {
    (first, second) = text.cut('-')
    (from, to) = (try read_minute(first), try read_minute(try second))
    if from == to { none } else { Hours { from, to } }
  }
}

fn write_minute(minute: MinuteOfDay) -> Text {
  "{(minute / 60).zero_pad(2)}:{(minute % 60).zero_pad(2)}"
}

fn read_minute(text: Str) -> MinuteOfDay? {
  clock = try time.TimeOfDay.parse(text)
  minute = 60 * clock.hour + clock.minute
  if write_minute(minute) == text { minute } else { none }
}
