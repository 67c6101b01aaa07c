// Compares a trap's timestamp with the time that it arrived. All of the tolerances that a trap is
// judged by are here.
must not panic

// The longest that the network is expected to hold a trap.
pub const max_delay = 30s

// How much the delay varies when the network is working well.
pub const jitter = 2s

// A start trap that's sent later than this after the counter's zero doesn't announce that start.
const announcement_window = 10m

// An inverter may send the very same bytes each time it starts, so a trap only counts as a copy of
// one that arrived this recently.
pub const copy_window = 1h

// The counter has 32 bits, so it rolls over after about 497 days.
const counter_period: Duration = 10ms * (1 << 32)

// How far an inverter's clock may stray from ours in this time. One that's 0.1% slow loses a tick
// for each 999 that it counts. The constant part covers rounding, and drift during a delay.
pub fn drift(elapsed: Duration) -> Duration { elapsed.abs() / 999 + 100ms }

// The time that has really passed since a date that's shown, such as a kept trap's. Such a date
// stays as it is when arrival times are moved forward, as arrival_clock.stet explains.
pub fn time_passed(since: Moment, now: Moment, corrected_since: Duration) -> Duration {
  now - since - corrected_since
}

pub type Start = cold | warm

// What matters about a trap for telling whether its inverter restarted.
pub data Sighting {
  arrived: Moment,
  ticks: u32,
  start: Start? = none,
  is_copy: Bool = false,      // whether the very same bytes arrived a short while ago
  is_old_copy: Bool = false,  // whether they arrived before, but longer ago than that
  // whether it's an ordinary trap whose timestamp is 0, like the last one's
  is_stuck: Bool = false,
} where not is_stuck or (start is none and ticks == 0)

pub fn Sighting.uptime(self) -> Duration { 10ms * @ticks }

// When the counter was at zero, if the trap came straight here. A delay makes this too late.
pub fn Sighting.zero(self) -> Moment { @arrived - @uptime() }

pub fn Sighting.is_announcement(self) -> Bool {
  @start is not none and @uptime() <= announcement_window
}

// Some devices leave the counter running through a warm start, so such a trap says nothing of how
// its run began. A cold start always resets it, however long the trap takes to be sent.
pub fn Sighting.is_warm_without_reset(self) -> Bool {
  @start is some(:warm) and @uptime() > announcement_window + drift(announcement_window)
}

// Whether the counter was at zero after this moment, even if the trap was delayed.
pub fn Sighting.surely_began_after(self, moment: Moment) -> Bool {
  @zero() - moment > max_delay + drift(@uptime())
}

// Whether it was at zero before this moment, even if that was worked out from a delayed trap.
pub fn Sighting.surely_began_before(self, moment: Moment) -> Bool {
  moment - @zero() > max_delay + drift(@uptime())
}

// Whether the counter could have been at zero after a trap was sent, given when that one arrived.
pub fn Sighting.may_have_begun_after(self, heard: Moment, tolerance: Duration) -> Bool {
  heard - @zero() <= tolerance + drift(@uptime())
}

// Whether a counter that started at this moment could have rolled over by the time the trap came.
pub fn Sighting.may_follow_a_rollover(self, started: Moment) -> Bool {
  @arrived - started >= counter_period - drift(counter_period) - max_delay
}

// A running counter, which is known from the newest trap that showed it.
pub data Counter { heard: Moment, ticks: u32 }

pub fn Sighting.counter(self) -> Counter { Counter { heard: @arrived, ticks: @ticks } }

pub fn Counter.later_by(self, correction: Duration) -> Counter {
  Counter { ..self, heard: @heard + correction }
}

// How far a trap's timestamp is behind what the counter should read by now. It's negative if the
// timestamp is ahead. Whole turns of the counter are left out, so a rollover makes no difference.
pub fn Counter.lag(self, trap: Sighting) -> Duration {
  behind = 10ms * @ticks + (trap.arrived - @heard) - trap.uptime()
  behind - (behind + counter_period / 2).round_down(counter_period)
}

// Whether a trap could be from this counter, if delays vary by no more than the tolerance.
pub fn Counter.fits(self, trap: Sighting, tolerance: Duration) -> Bool {
  @lag(trap).abs() <= tolerance + drift(trap.arrived - @heard)
}

// How long after the counter's newest trap this one was sent, supposing that it fits. It's negative
// for a trap that was overtaken.
pub fn Counter.advance(self, trap: Sighting) -> Duration { (trap.arrived - @heard) - @lag(trap) }

// Whether a trap that fits was sent after this moment, even if the counter's newest was delayed.
pub fn Counter.surely_sent_after(self, trap: Sighting, moment: Moment) -> Bool {
  @heard + @advance(trap) - moment > max_delay + drift(trap.arrived - @heard)
}

pub fn Counter.rolls_over_before(self, trap: Sighting) -> Bool {
  10ms * @ticks + @advance(trap) >= counter_period
}
