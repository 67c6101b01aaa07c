// The clock that arrival times come from. It takes the date once, and then runs steadily. If it
// followed the machine's clock, setting that forward would look like a restart of every inverter
// that had been up for a shorter time, and setting it back would run the history backward.
//
// So when the date is set forward while the collector runs, this clock falls behind it. That
// difference is a *correction*, and it's taken up in three steps:
// 1. `save_pending_correction` keeps it in the state, where it outlasts a stop or a crash.
// 2. The next `start` begins from the new date. First it has `State.catch_up` move each inverter's
//    own times forward by the correction, or time would seem to have passed that no inverter had
//    counted.
// 3. The dates in the history, of an open doubt and of the kept traps stay as they were shown. To
//    get the age of one of those, `timing.time_passed` leaves out the corrections since then.
import server/rules
import ./state { database }
import ./timing

// The pending correction is only saved again once it has changed by more than this.
const correction_precision = 1s

pub type ArrivalClock { origin: Moment, started: MonotonicTime, has_warned: Bool = false }

// It starts from the machine's date, or from the latest arrival that was saved if that's later.
pub fn start() -> ArrivalClock {
  if database.state().pending_correction > 0s {
    database.change(rules.no_caller(), (state, tx) => state.catch_up(tx.now))
  }

  last_arrival = database.state().last_arrival()
  date = Clock.now()
  ArrivalClock { origin: max(date, last_arrival else date), started: Clock.monotonic() }
}

fn ArrivalClock.reading(self) -> Moment { @origin + (Clock.monotonic() - @started) }

pub fn ArrivalClock.now(edit self) -> Moment {
  now = @reading()
  date = Clock.now()
  if not @has_warned and (date - now).abs() > timing.max_delay {
    Log.line("this machine's clock says {date}, but the history goes on from {now}")
    @has_warned = true
  }

  now
}

// If this fails, the next call tries again.
pub fn ArrivalClock.save_pending_correction(self) {
  correction = max(Clock.now() - @reading(), 0s)
  if (correction - database.state().pending_correction).abs() <= correction_precision { return }
  database.change(
    rules.no_caller(),
    (state, _) => state.set_pending_correction(correction),
  ) catch e {
    Log.line("the change to this machine's clock may not have been saved: {e}")
  }
}
