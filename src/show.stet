// The text of the listings.
import time
import ./state { Inverter, StoredTrap }

// Times are only good to about a second, so they're shown without a fraction.
fn date(moment: Moment) -> Text { "{time.format(moment.round_down(1s)).cut('.').0}Z" }

// As in "3d 04:05:06.78".
fn uptime(duration: Duration) -> Text {
  seconds = duration.seconds()
  clock = [seconds / 3600 % 24, seconds / 60 % 60, seconds % 60].map(it => it.zero_pad(2)).join(":")
  "{seconds / 86_400}d {clock}.{(duration.ms() / 10 % 100).zero_pad(2)}"
}

expect uptime(0s) == "0d 00:00:00.00"
expect uptime(10ms * 4_294_967_295) == "497d 02:27:52.95"

pub fn inverter_line(address: Str, inverter: Inverter) -> Text {
  "{address.pad_end(15)}  traps {inverter.traps}  last heard {date(inverter.heard)}"
}

pub fn trap_line(trap: StoredTrap) -> Text {
  "{date(trap.arrived)}  {uptime(10ms * trap.ticks).pad_start(16)}  {trap.summary}"
}
