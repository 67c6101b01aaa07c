fn parsed(words: Str) -> Period? { from_words(words.words().list()) }

fn takes_in(words: Str, moment: Str) -> Bool {
  (parsed(words) else panic("it's a period")).has(time.parse(moment) else panic("it's a time"))
}

test takes_in {
  "2027-03-01", "2027-02-28T23:59:59.999Z"                              => false
  "2027-03-01", "2027-03-01T00:00:00Z"                                  => true
  "2027-03-01", "9999-12-31T23:59:59Z"                                  => true
  "2027-03-01 2027-03-01T09:00:01Z", "2027-03-01T09:00:00.999Z"         => true
  "2027-03-01 2027-03-01T09:00:01Z", "2027-03-01T09:00:01Z"             => false
  "2027-03-01 --hours 09:00-16:00", "2027-03-05T08:59:59.999Z"          => false
  "2027-03-01 --hours 09:00-16:00", "2027-03-05T09:00:00Z"              => true
  "2027-03-01 --hours 09:00-16:00", "2027-03-05T15:59:59.999Z"          => true
  "2027-03-01 --hours 09:00-16:00", "2027-03-05T16:00:00Z"              => false
  "2027-03-01 --hours 13:01-06:10", "2027-03-01T13:00:59Z"              => false
  "2027-03-01 --hours 13:01-06:10", "2027-03-01T13:01:00Z"              => true
  "2027-03-01 --hours 13:01-06:10", "2027-03-01T06:09:59Z"              => true
  "2027-03-01 --hours 13:01-06:10", "2027-03-01T06:10:00Z"              => false
  "2027-03-01 --hours 13:01-06:10", "2027-02-28T14:00:00Z"              => false
  "2027-03-01 --hours 09:00-00:00", "2027-03-01T23:59:59Z"              => true
  "2027-03-01 --hours 09:00-00:00", "2027-03-02T00:00:00Z"              => false
  "1969-01-01 1970-01-01 --hours 23:00-00:00", "1969-12-31T23:59:59.5Z" => true
  "1969-01-01 --hours 23:00-00:00", "1969-12-31T22:59:59.5Z"            => false
}

test "a time has to exist, and be written as a history shows it" {
  bad = each(
    "2027-02-29",
    "2027-13-01",
    "2027-3-1",
    "20270301",
    "2027-03-01T",
    "2027-03-01T09:00Z",
    "2027-03-01T09:00:00",
    "2027-03-01T24:00:00Z",
    "2027-06-30T23:59:60Z",
    "2027-03-01t09:00:00z",
    "2027-03-01T09:00:00.5Z",
    "2027-03-01T09:00:00+00:00",
    "today",
  )
  expect parsed(bad) is none and parsed("2000-01-01 {bad}") is none
  expect parsed("2028-02-29") is not none
}

test "hours have to be two different times of day" {
  bad = each("09:00-09:00", "09:00-24:00", "09:60-11:00", "9:00-16:00", "09:00:00-16:00", "09:00")
  expect parsed("2027-03-01 --hours {bad}") is none
}

test "TO has to be after FROM" {
  expect parsed("2027-03-01 2027-03-01T00:00:00Z") is none
  expect parsed("2027-03-01 2027-02-28T23:59:59Z") is none
  expect parsed("2027-03-01 2027-03-01T00:00:01Z") is not none
}

test "a period reads back from its words" (
  a: time.UnixSeconds,
  b: time.UnixSeconds,
  hours: Hours?,
  has_zone: Bool,
) {
  (from, to) = (Boundary { second: Int(a) }, Boundary { second: Int(b) })
  zone = if has_zone { SiteZone.read("Europe/Berlin") } else { none }
  options = PeriodOptions { from: :utc(a), to: if a < b { :utc(b) } else { none }, hours, zone }
  period = parsed(options.words()) else panic("it's a period")
  expect period.from == from and period.to == if a < b { to } else { none }
  expect period.hours == hours and period.zone.map(it => "{it}") == zone.map(it => "{it}")
}
