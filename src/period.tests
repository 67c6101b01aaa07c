import tzdata
import zone

fn parsed(words: Str) -> Period? { from_words(words.words().list()) }

fn takes_in(words: Str, moment: Str) -> Bool {
  (parsed(words) else panic("it's a period")).has(time.parse(moment) else panic("it's a time"))
}

test takes_in {
  "2027-03-01", "2027-02-28T23:59:59.999Z"                              => false
  "2027-03-01", "2027-03-01T00:00:00Z"                                  => true
  "2027-03-01", "9999-12-31T23:59:59Z"                                  => true
  "2027-03-01 2027-03-01T09:00:01Z", "2027-03-01T09:00:00.999Z"         => true
  "2027-03-01 2027-03-01T09:00:01Z", "2027-03-01T09:00:01Z"             => false
  "2027-03-01 --hours 09:00-16:00", "2027-03-05T08:59:59.999Z"          => false
  "2027-03-01 --hours 09:00-16:00", "2027-03-05T09:00:00Z"              => true
  "2027-03-01 --hours 09:00-16:00", "2027-03-05T15:59:59.999Z"          => true
  "2027-03-01 --hours 09:00-16:00", "2027-03-05T16:00:00Z"              => false
  "2027-03-01 --hours 13:01-06:10", "2027-03-01T13:00:59Z"              => false
  "2027-03-01 --hours 13:01-06:10", "2027-03-01T13:01:00Z"              => true
  "2027-03-01 --hours 13:01-06:10", "2027-03-01T06:09:59Z"              => true
  "2027-03-01 --hours 13:01-06:10", "2027-03-01T06:10:00Z"              => false
  "2027-03-01 --hours 13:01-06:10", "2027-02-28T14:00:00Z"              => false
  "2027-03-01 --hours 09:00-00:00", "2027-03-01T23:59:59Z"              => true
  "2027-03-01 --hours 09:00-00:00", "2027-03-02T00:00:00Z"              => false
  "1969-01-01 1970-01-01 --hours 23:00-00:00", "1969-12-31T23:59:59.5Z" => true
  "1969-01-01 --hours 23:00-00:00", "1969-12-31T22:59:59.5Z"            => false
}

test "a time has to exist, and be written as a history shows it" {
  bad = each(
    "2027-02-29",
    "2027-13-01",
    "2027-3-1",
    "20270301",
    "2027-03-01T",
    "2027-03-01T09:00Z",
    "2027-03-01T09:00:00",
    "2027-03-01T24:00:00Z",
    "2027-06-30T23:59:60Z",
    "2027-03-01t09:00:00z",
    "2027-03-01T09:00:00.5Z",
    "2027-03-01T09:00:00+00:00",
    "today",
  )
  expect parsed(bad) is none and parsed("2000-01-01 {bad}") is none
  expect parsed("2028-02-29") is not none
}

test "hours have to be two different times of day" {
  bad = each("09:00-09:00", "09:00-24:00", "09:60-11:00", "9:00-16:00", "09:00:00-16:00", "09:00")
  expect parsed("2027-03-01 --hours {bad}") is none
}

test "TO has to be after FROM" {
  expect parsed("2027-03-01 2027-03-01T00:00:00Z") is none
  expect parsed("2027-03-01 2027-02-28T23:59:59Z") is none
  expect parsed("2027-03-01 2027-03-01T00:00:01Z") is not none
}

test "a period reads back from its words" (
  a: time.UnixSeconds,
  b: time.UnixSeconds,
  hours: Hours?,
  has_zone: Bool,
) {
  (from, to) = (Boundary { second: Int(a) }, Boundary { second: Int(b) })
  zone = if has_zone { SiteZone.read("Europe/Berlin") } else { none }
  options = PeriodOptions { from: :utc(a), to: if a < b { :utc(b) } else { none }, hours, zone }
  period = parsed(options.words()) else panic("it's a period")
  expect period.from == from and period.to == if a < b { to } else { none }
  expect period.hours == hours and period.zone.map(it => "{it}") == zone.map(it => "{it}")
}

// ## Time zones

// The second that this names as FROM, which has to be the one that it names as TO.
fn meant_by(written: Str, zone: Str) -> Text? {
  from = parsed("{written} --zone {zone}")?.from
  expect parsed("1900-01-01 {written} --zone {zone}")?.to == from
  "{time.Timestamp.of(Moment.from_seconds((try from).second))}"
}

// Berlin's clocks change at 02:00 and 03:00, and Havana's skip or repeat midnight. Santiago's go
// back from midnight to 23:00. Samoa skipped a whole day.
test meant_by {
  "2027-03-28T01:59:59", "Europe/Berlin"  => "2027-03-28T00:59:59Z"
  "2027-03-28T02:00:00", "Europe/Berlin"  => none
  "2027-03-28T02:59:59", "Europe/Berlin"  => none
  "2027-03-28T03:00:00", "Europe/Berlin"  => "2027-03-28T01:00:00Z"
  "2027-03-28T02:30:00Z", "Europe/Berlin" => "2027-03-28T02:30:00Z"
  "2027-10-31", "Europe/Berlin"           => "2027-10-30T22:00:00Z"
  "2027-10-31T02:00:00", "Europe/Berlin"  => "2027-10-31T00:00:00Z"
  "2027-10-31T02:59:59", "Europe/Berlin"  => "2027-10-31T00:59:59Z"
  "2027-10-31T03:00:00", "Europe/Berlin"  => "2027-10-31T02:00:00Z"
  "2027-11-01", "Europe/Berlin"           => "2027-10-31T23:00:00Z"
  "2025-03-09", "America/Havana"          => "2025-03-09T05:00:00Z"
  "2025-03-09T00:00:00", "America/Havana" => none
  "2025-11-02", "America/Havana"          => "2025-11-02T04:00:00Z"
  "2025-04-06", "America/Santiago"        => "2025-04-06T04:00:00Z"
  "2011-12-30", "Pacific/Apia"            => none
  "2011-12-31", "Pacific/Apia"            => "2011-12-30T10:00:00Z"
}

// Each change of the zone's clock from 1800 to 2040, and how far it goes back.
fn changes(rules: zone.Zone) -> List<(Moment, Duration)> {
  var found = List<(Moment, Duration)>(), at = Moment.from_seconds(-170 * 365 * 86_400)
  while rules.next_change(at) is some(next) and next.seconds() < 70 * 365 * 86_400 {
    found.push((next, 1s * (rules.offset_at(at).seconds - rules.offset_at(next).seconds)))
    at = next
  }

  found
}

test "in every zone, a time that's shown reads back as its own second" {
  set_time_limit(120s)
  for name in tzdata.names() {
    site = SiteZone.read(name) else panic("it's a zone")
    for (change, back) in changes(tzdata.load(name) else panic("it's a zone")) {
      for from_change in [-back.abs() - 1ms, -back.abs(), -1ms, 0s, back.abs() - 1ms, back.abs()] {
        moment = change + from_change
        shown = "{site.time_at(moment)}"
        written = WrittenTime.read(shown) else panic("{shown} can't be read in {name}")
        expect (name, written.boundary(site).second) == (name, moment.seconds())

        has_offset = shown.size > "2027-10-31T02:00:00".size
        expect (name, shown, has_offset) == (name, shown, -back <= from_change < back)
      }
    }
  }
}

test "hours take in both passes of a repeated hour, and nothing for a skipped one" {
  words = "2027-01-01 --hours 02:15-02:45 --zone Europe/Berlin"
  expect takes_in(words, "2027-10-31T00:15:00Z") and takes_in(words, "2027-10-31T01:44:59.9Z")
  expect not takes_in(words, "2027-10-31T00:45:00Z") and not takes_in(words, "2027-10-31T01:14:59Z")
  expect not takes_in(words, "2027-03-28T00:30:00Z") and not takes_in(words, "2027-03-28T01:30:00Z")
}

test "TO has to be after FROM in time, however the two are written" {
  expect parsed("2027-03-01T11:00:00 2027-03-01T10:00:01Z --zone Europe/Berlin") is not none
  expect parsed("2027-03-01T10:00:00Z 2027-03-01T10:30:00 --zone Europe/Berlin") is none
}

test "the first and last local times can be asked for, though in UTC they're outside the calendar" {
  zone = each("Asia/Tokyo", "America/Los_Angeles")
  expect takes_in("0000-01-01 9999-12-31T23:59:59 --zone {zone}", "2027-03-01T00:00:00Z")
  expect takes_in("0000-01-01T00:00:00 9999-12-31 --zone {zone}", "2027-03-01T00:00:00Z")
}

test "a local time has to be written as a history shows it" {
  bad = each(
    "2027-02-29T09:00:00",
    "2027-3-1T9:00:00",
    "2027-03-01T09:00",
    "2027-03-01T24:00:00",
    "2027-06-30T23:59:60",
    "2027-03-01T09:00:00.5",
    "2027-03-01T09:00:00z",
    "2027-03-01T09:00:00+0100",
    "2027-03-01T09:00:00+01",
    "2027-03-01T09:00:00+1:00",
    "2027-03-01T09:00:00+01:00:00",
    "2027-03-01T09:00:00+01:00Z",
    "2027-03-01T09:00:00.5+01:00",
    "2027-03-01T09:00:0é+01:00",
    "2027-03-01+01:00",
  )
  expect meant_by(bad, "Europe/Berlin") is none
}

test "an offset has to be the zone's at that moment, whether or not the time is repeated" {
  expect meant_by("2027-03-01T09:00:00+01:00", "Europe/Berlin") == "2027-03-01T08:00:00Z"
  expect meant_by("2027-10-31T02:00:00+02:00", "Europe/Berlin") == "2027-10-31T00:00:00Z"
  expect meant_by("2027-10-31T02:00:00+01:00", "Europe/Berlin") == "2027-10-31T01:00:00Z"
  expect meant_by("2027-10-31T01:30:00+00:00", "Europe/London") == "2027-10-31T01:30:00Z"
  expect meant_by("2027-11-07T01:30:00-03:30", "America/St_Johns") == "2027-11-07T05:00:00Z"

  expect meant_by("2027-03-01T09:00:00{each("+02:00", "-01:00", "+00:00")}", "Europe/Berlin")
    is none
  expect meant_by("2027-03-28T02:30:00{each("+01:00", "+02:00")}", "Europe/Berlin") is none
  expect meant_by("2027-10-31T01:30:00-00:00", "Europe/London") is none
}
