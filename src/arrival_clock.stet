// The clock that arrival times come from. It takes the date once, and then runs steadily. If it
// followed the machine's clock, setting that forward would look like a restart of every inverter
// that had been up for a shorter time, and setting it back would run the history backward.
import ./timing

pub type ArrivalClock { origin: Moment, started: MonotonicTime, has_warned: Bool = false }

// `last_arrival` is the latest one that was saved, if there is one.
pub fn ArrivalClock.new(last_arrival: Moment?) -> ArrivalClock {
  date = Clock.now()
  ArrivalClock { origin: max(date, last_arrival else date), started: Clock.monotonic() }
}

fn ArrivalClock.reading(self) -> Moment { @origin + (Clock.monotonic() - @started) }

// How far it's behind the machine's clock, if that has been set forward.
pub fn ArrivalClock.lag(self) -> Duration { max(Clock.now() - @reading(), 0s) }

pub fn ArrivalClock.now(edit self) -> Moment {
  now = @reading()
  date = Clock.now()
  if not @has_warned and (date - now).abs() > timing.max_delay {
    Log.line("this machine's clock says {date}, but the history goes on from {now}")
    @has_warned = true
  }

  now
}
