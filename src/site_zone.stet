// The site's time zone, as --zone names it. The rules are built into the program, so nothing
// depends on the machine's own zone or its files.
import cli
import time
import tzdata
import zone { LocalTime, Zone }

pub type SiteZone { name: Text, rules: Zone }

pub SiteZone is Shown {
  fn text(self) -> Text { @name }
}

pub SiteZone is FromText {
  misfit = "must be an IANA time zone, such as Europe/Berlin or UTC"

  fn read(text: Str) -> SiteZone? { SiteZone { name: text, rules: try tzdata.load(text) } }
}

// What the site's clock showed, to the second.
pub fn SiteZone.write(self, moment: Moment) -> Text { @rules.format("%FT%T", moment) }

pub fn SiteZone.time_of_day(self, moment: Moment) -> time.TimeOfDay { @rules.to_local(moment).time }

// When the clock first shows this time, or none if it skips it.
pub fn SiteZone.first_showing(self, shown: LocalTime) -> Moment? {
  // The library promises nothing for the calendar's first and last years.
  claim if 0 < shown.date.year < 9999 and result is some(first) { @rules.shows(first, shown) }
  claim every moment: Moment {
    if 0 < shown.date.year < 9999 and @rules.shows(moment, shown) {
      result is some(first) and first <= moment
    }
  }

  match @rules.to_moment(shown) {
    :unique(first) | :ambiguous(first, _) => first
    :skipped(_, _) => none
  }
}

// That's midnight, unless the clock skips it. It's none if the clock skips the whole day.
pub fn SiteZone.start_of_day(self, date: time.Date) -> Moment? {
  start = @rules.start_of_day(date)
  if @rules.to_local(start).date == date { start } else { none }
}

pub data ZoneOption {
  zone: SiteZone?,  // show times by this zone's clock, such as Europe/Berlin, and not in UTC
}

pub ZoneOption is cli.Cli { zone as "--zone NAME" }

// The review port takes the option in the same words as the command line.
pub fn ZoneOption.added_to(self, request: Str) -> Text {
  if @zone is some(zone) { "{request} --zone {zone}" } else { request }
}

pub fn from_words(words: [Str]) -> ZoneOption? {
  cli.parse<ZoneOption>("collector", words) catch _ { none }
}
