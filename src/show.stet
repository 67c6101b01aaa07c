// The text of the listings.
import ./history { Entry }
import ./report { Activity, Group, Report, inverters_of }
import ./site_zone { SiteZone }
import ./state { Inverter, StoredTrap }
import ./tracker { Verdict }

// Times are only good to about a second, so they're shown without a fraction.
fn date(moment: Moment, zone: SiteZone?) -> Text {
  if zone is some(local) { "{local.time_at(moment)}" } else { site_zone.write_utc(moment) }
}

// As in "3d 04:05:06.78".
fn uptime(duration: Duration) -> Text {
  seconds = duration.seconds()
  clock = [seconds / 3600 % 24, seconds / 60 % 60, seconds % 60].map(it => it.zero_pad(2)).join(":")
  "{seconds / 86_400}d {clock}.{(duration.ms() / 10 % 100).zero_pad(2)}"
}

expect uptime(0s) == "0d 00:00:00.00"
expect uptime(10ms * 4_294_967_295) == "497d 02:27:52.95"

fn about(address: Str, text: Str) -> Text { "{address.pad_end(15)}  {text}" }

pub fn inverter_line(address: Str, inverter: Inverter, zone: SiteZone?) -> Text {
  doubts = inverter.doubts + (if inverter.tracker.open_doubt() is none { 0 } else { 1 })
  counts = "restarts {inverter.restarts}  doubts {doubts}  traps {inverter.traps}"
  started = date(inverter.tracker.run.started, zone)
  about(address, "up since {started}  last heard {date(inverter.heard, zone)}  {counts}")
}

// `restarts` counts the restarts up to this entry, and including it. `is_open` is for a doubt that
// isn't in the saved history yet.
pub fn entry_line(entry: Entry, restarts: Int, is_open: Bool, zone: SiteZone?) -> Text {
  what = match entry.event {
    :already_running => "started, before its first trap (not counted)"
    :restart(some(start)) => "restart {restarts}: {start.name} start"
    :restart(none) => "restart {restarts}: its timestamp reset, and no announcement came"
    :withdrawn => "a stale trap looked like a restart, but the old timestamp ran on (not counted)"
    :rollover => "its timestamp rolled over (not counted)"
    :counter_jump => "its timestamp jumped or paused, and ran on from there (not counted)"
    :doubt(doubt) => "doubtful: {doubt.message} (not counted)"
  }

  note = if is_open { "; later traps may settle this" } else { "" }
  "{date(entry.at, zone)}  {what}{note}"
}

table label(verdict: Verdict) -> Str {
  :first                              => "first"
  :in_order                           => "in order"
  :duplicate                          => "duplicate"
  :late                               => "late"
  :restart                            => "restart"
  :announcement                       => "announcement"
  :doubtful(_)                        => "doubtful"
  :confirms_restart or :confirms_jump => "confirmation"
  :withdraws_restart                  => "correction"
}

pub fn trap_line(trap: StoredTrap, zone: SiteZone?) -> Text {
  timestamp = uptime(10ms * trap.ticks).pad_start(16)
  "{date(trap.arrived, zone)}  {timestamp}  {label(trap.verdict).pad_end(12)}  {trap.summary}"
}

pub fn report_lines(site: [Activity], report: Report, zone: SiteZone?) -> List<Text> {
  var lines = List<Text>()
  for tally in report.tallies {
    counts = "restarts {tally.restarts}  alone {tally.alone}  doubts {tally.doubts}"
    lines.push(about(site[tally.inverter].address, counts))
  }

  for group in report.groups { lines.push(group_line(site, group, zone)) }

  for inverter in report.silent {
    lines.push(about(site[inverter].address, "silent since {date(site[inverter].heard, zone)}"))
  }

  (restarts, doubts) = (report.tallies.sum(it => it.restarts), report.tallies.sum(it => it.doubts))
  listed = "{report.tallies.size} of {site.size}"
  lines.push("total  restarts {restarts}  doubts {doubts}  inverters {listed}")
  lines
}

const max_names = 10

fn group_line(site: [Activity], group: Group, zone: SiteZone?) -> Text {
  inverters = inverters_of(group.restarts)
  var names = inverters.first_items(max_names).map(inverter => site[inverter].address).join(" ")
  if inverters.size > max_names { names.add(" and {inverters.size - max_names} more") }

  what = match group.kind {
    :together => "together: {inverters.size} inverters"
    :boot_loop => "loop: {group.restarts.size} restarts"
  }

  (first, last) = (group.restarts[0], group.restarts[group.restarts.size - 1])
  "{date(first.at, zone)}  {what} until {date(last.at, zone)}: {names}"
}
