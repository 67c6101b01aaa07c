// The site's time zone, as --zone names it. The rules are built into the program, so nothing
// depends on the machine's own zone or its files.
import time
import tzdata
import zone { LocalTime, Zone }

pub type SiteZone { name: Text, rules: Zone }

pub SiteZone is Shown {
  fn text(self) -> Text { @name }
}

pub SiteZone is FromText {
  misfit = "must be an IANA time zone, such as Europe/Berlin or UTC"

  fn read(text: Str) -> SiteZone? { SiteZone { name: text, rules: try tzdata.load(text) } }
}

// As in 2027-03-01T09:00:00Z. That's how a time is written without a zone.
pub fn write_utc(moment: Moment) -> Text { "{time.format(moment.round_down(1s)).cut('.').0}Z" }

// A time by the site's clock, and perhaps how many seconds that clock is then ahead of UTC.
pub data SiteTime { shown: LocalTime, offset: zone.OffsetSeconds? }

pub SiteTime is Shown {
  fn text(self) -> Text {
    clock = zone.format("%FT%T", @shown.date.at(@shown.time))
    if @offset is some(offset) { clock + write_offset(offset) } else { clock }
  }
}

// As in +02:00. Some offsets from before 1972 have seconds too, which %:z would leave out.
fn write_offset(offset: zone.OffsetSeconds) -> Text {
  size = offset.abs()
  parts = [size / 3600, size / 60 % 60, size % 60].map(it => it.zero_pad(2))
  (if offset < 0 { "-" } else { "+" }) + parts[..if size % 60 == 0 { 2 } else { 3 }].join(":")
}

// Reads a SiteTime's text, and some other spellings of it.
pub fn parse_time(text: Str) -> SiteTime? {
  (clock, rest) = (text.first_bytes(19), text.trim_prefix(text.first_bytes(19)))
  shown = (try zone.parse("%FT%T", clock)).local_time()
  if rest.is_empty() { return SiteTime { shown, offset: none } }

  size = try time.TimeOfDay.parse(try (rest.strip_prefix("+") else rest.strip_prefix("-")))
  seconds = 3600 * size.hour + 60 * size.minute + size.second
  SiteTime { shown, offset: if rest.starts_with("-") { -seconds } else { seconds } }
}

// What the site's clock showed, to the second. It has the offset if the clock shows that twice.
pub fn SiteZone.time_at(self, moment: Moment) -> SiteTime {
  second = moment.round_down(1s)
  shown = @rules.to_local(second)
  is_repeated = @rules.to_moment(shown) is :ambiguous(_, _)
  SiteTime { shown, offset: if is_repeated { @rules.offset_at(second).seconds } else { none } }
}

// Two seconds are never shown as the same time. That's from the year 2 to the year 9997.
pub proof fn a_time_stands_for_one_second(site: SiteZone, a: Moment, b: Moment) {
  require -62_104_060_800 <= a.seconds() <= b.seconds() < 253_339_228_800
  claim if site.time_at(a) == site.time_at(b) { a.seconds() == b.seconds() }
}

// When the clock shows this time with this offset, or none if it never does.
pub fn SiteZone.showing_with(self, shown: LocalTime, offset: zone.OffsetSeconds) -> Moment? {
  claim every moment: Moment {
    (result == moment)
      == (@rules.shows(moment, shown) and @rules.offset_at(moment).seconds == offset)
  }

  moment = shown.date.at(shown.time) - 1s * offset
  if @rules.offset_at(moment).seconds == offset { moment } else { none }
}

pub fn SiteZone.time_of_day(self, moment: Moment) -> time.TimeOfDay { @rules.to_local(moment).time }

// When the clock first shows this time, or none if it skips it.
pub fn SiteZone.first_showing(self, shown: LocalTime) -> Moment? {
  // The library promises nothing for the calendar's first and last years.
  claim if 0 < shown.date.year < 9999 and result is some(first) { @rules.shows(first, shown) }
  claim every moment: Moment {
    if 0 < shown.date.year < 9999 and @rules.shows(moment, shown) {
      result is some(first) and first <= moment
    }
  }

  match @rules.to_moment(shown) {
    :unique(first) | :ambiguous(first, _) => first
    :skipped(_, _) => none
  }
}

// That's midnight, unless the clock skips it. It's none if the clock skips the whole day.
pub fn SiteZone.start_of_day(self, date: time.Date) -> Moment? {
  start = @rules.start_of_day(date)
  if @rules.to_local(start).date == date { start } else { none }
}
