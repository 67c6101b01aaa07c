// Follows one inverter from trap to trap, and decides when it restarted.
must not panic

import server/store
import ./history { Doubt, Entry, Event }
import ./timing { Counter, Sighting, jitter, max_delay }

// What a trap turned out to be.
pub type Verdict =
  | first
  | in_order
  | duplicate
  | late
  | restart
  | announcement  // of a start that's already in the history
  | doubtful(Doubt)

// The time from one start to the next.
pub data Run { started: Moment, is_announced: Bool, counter: Counter }

pub type Tracker {
  pub readonly run: Run,
  pub readonly latest: Moment,  // the time of the newest entry in the history
}

pub Tracker is store.Row

// What a trap does to the history. `revised` replaces the event that began the run, and keeps its
// time. Then the entries in `added` go at the end.
pub data Outcome { verdict: Verdict, revised: Event? = none, added: List<Entry> = [] }

// Begins with an inverter's first trap. There's no earlier timestamp to see a reset against, so its
// start only counts as a restart if it's announced.
pub fn begin(trap: Sighting) -> (Tracker, Outcome) {
  event: Event = if trap.start is none { :already_running } else { :restart(trap.start) }
  tracker = Tracker { run: run_of(trap), latest: trap.zero() }
  (tracker, Outcome { verdict: :first, added: [Entry { at: trap.zero(), event }] })
}

fn run_of(trap: Sighting) -> Run {
  Run { started: trap.zero(), is_announced: trap.start is not none, counter: trap.counter() }
}

// ## Judging a trap

pub fn Tracker.judge(self, trap: Sighting) -> Verdict {
  if @run.is_reset_by(trap) or @run.is_ended_by_announcement(trap) { return :restart }
  if @run.counter.fits(trap, max_delay) { @run.judge_fitting(trap) } else { @judge_stray(trap) }
}

// Neither a delay nor a rollover explains the timestamp, and there was time for a restart.
fn Run.is_reset_by(self, trap: Sighting) -> Bool {
  trap.surely_began_after(@started)
    and not @counter.fits(trap, max_delay)
    and trap.may_have_begun_after(@counter.heard, max_delay)
}

// An announcement settles two cases that timing can't: a restart just as the counter was due to
// roll over, and one within seconds of a start that has already been announced.
fn Run.is_ended_by_announcement(self, trap: Sighting) -> Bool {
  if not trap.is_announcement() or trap.is_copy { return false }
  trap.surely_began_after(@started)
    or (@is_announced and @may_be_cut_short_by(trap) and @counter.advance(trap) <= 0s)
}

// A trap with an unusual lag may be from a restart that came within seconds of this run's start.
fn Run.may_be_cut_short_by(self, trap: Sighting) -> Bool {
  @counter.lag(trap) > 0s
    and not @counter.fits(trap, jitter)
    and trap.may_have_begun_after(@counter.heard, jitter)
}

fn Run.judge_fitting(self, trap: Sighting) -> Verdict {
  is_newest = @counter.advance(trap) > 0s
  if trap.is_announcement() and not @is_announced { return :announcement }

  // If an ordinary trap's timestamp went up, a lag alone is no reason to suspect a restart.
  if @may_be_cut_short_by(trap) and (trap.start is not none or not is_newest) {
    return :doubtful(:late_or_restart)
  }

  if trap.is_copy and not is_newest { return :duplicate }
  if trap.start is not none { return :doubtful(:start_without_reset) }
  if @counter.advance(trap) < 0s { :late } else { :in_order }
}

// Judges a trap that neither fits the run nor shows a restart.
fn Tracker.judge_stray(self, trap: Sighting) -> Verdict {
  if trap.is_copy { return :duplicate }
  if trap.surely_began_after(@run.started) {
    return :doubtful(if trap.ticks < @run.counter.ticks { :fell_back } else { :off_pace })
  }

  if @run.may_have_overtaken(trap) { :late } else { :doubtful(:off_pace) }
}

// Whether a trap that was sent before this run began could still have been on its way.
fn Run.may_have_overtaken(self, trap: Sighting) -> Bool {
  trap.arrived - @started <= max_delay + timing.drift(max_delay)
}

// ## Acting on it

pub fn Tracker.observe(edit self, trap: Sighting) -> Outcome {
  var outcome = Outcome { verdict: @judge(trap) }
  match outcome.verdict {
    :restart => @restart(run_of(trap), :restart(trap.start), edit outcome)
    :announcement => {
      @run.is_announced = true
      outcome.revised = :restart(trap.start)
      @follow(trap, edit outcome)
    }
    :in_order => @follow(trap, edit outcome)
    :doubtful(:start_without_reset) => {
      @follow(trap, edit outcome)
      @add(trap.arrived, :doubt(:start_without_reset), edit outcome)
    }
    :doubtful(doubt) => @add(trap.arrived, :doubt(doubt), edit outcome)
    :first | :duplicate | :late => {}
  }

  outcome
}

fn Tracker.restart(edit self, run: Run, event: Event, edit outcome: Outcome) {
  @add(run.started, event, edit outcome)
  @run = run
}

// Later traps are measured against the newest one, so that drift doesn't build up.
fn Tracker.follow(edit self, trap: Sighting, edit outcome: Outcome) {
  if @run.counter.advance(trap) <= 0s { return }
  if @run.counter.rolls_over_before(trap) { @add(trap.arrived, :rollover, edit outcome) }
  @run.counter = trap.counter()
}

// A start's time is an estimate, so it can come out a little before the entry that it follows.
fn Tracker.add(edit self, at: Moment, event: Event, edit outcome: Outcome) {
  @latest = max(@latest, at)
  outcome.added.push(Entry { at: @latest, event })
}
