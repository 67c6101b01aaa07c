// Follows one inverter from trap to trap, and decides when it restarted.
must not panic

part withdrawal

import server/store
import ./history { Doubt, Entry, Event }
import ./timing { Counter, Sighting, Start, jitter, max_delay }

// What a trap turned out to be.
pub type Verdict =
  | first
  | in_order
  | duplicate
  | late
  | restart
  | announcement  // of a start that's already in the history
  | doubtful(Doubt)
  | confirms_restart  // that an earlier trap had left in doubt
  | confirms_jump
  | withdraws_restart

// The time from one start to the next.
pub data Run {
  started: Moment,
  announcement: Start?,
  counter: Counter,
  follows_a_missed_run: Bool = false,  // The history has a doubt that says so.
  has_stuck: Bool = false,             // The history has a doubt that says so.
  // These two are how its `standing` is saved, which withdrawal.stet explains.
  may_be_stale: Bool = false,
  credit: u8 = 0,
}

pub Run is store.Row { credit as "backers" }

// The run that a doubtful trap would be from, if it's taken at its word. Later traps show whether
// that run's counter or the current one's is really running.
pub data Rival {
  run: Run,
  doubt: Doubt,
  since: Moment,
  replaced: Unsettled?,            // the first doubt, if other rivals came before this one
  corrected_since: Duration = 0s,  // the corrections of the date that were taken up after `since`
}

pub Rival is store.Row { corrected_since as "gained" }

pub data Unsettled { since: Moment, doubt: Doubt }

pub type Tracker {
  pub readonly run: Run,
  pub readonly latest: Moment,  // the time of the newest entry in the history
  pub readonly rival: Rival? = none,
  // withdrawal.stet says what goes in these two, and for how long.
  pub readonly earlier: List<Run> = [],  // the runs that may turn out to be going on, latest first
  pub readonly withdrawn: Run? = none,   // a withdrawn run that may yet count again
}

pub Tracker is store.Row {
  version = 2

  fn upgrade(take old: TrackerV1) -> Tracker {
    earlier: List<Run> = if old.previous is some(previous) { [previous] } else { [] }
    Tracker { run: old.run, latest: old.latest, rival: old.rival, earlier }
  }
}

// This is how earlier builds saved a tracker.
data TrackerV1 { run: Run, latest: Moment, rival: Rival? = none, previous: Run? = none }

pub TrackerV1 is store.Row

// The run that began this many starts before the current one.
pub fn Tracker.run_at(self, back: Size) -> Run {
  require back <= @earlier.size

  if back == 0 { @run } else { @earlier[back - 1] }
}

fn Rival.first_doubt(self) -> Unsettled {
  @replaced else Unsettled { since: @since, doubt: @doubt }
}

fn Rival.may_be_a_delay(self) -> Bool { @doubt is :late_or_restart }

// A doubt that later traps may yet settle. It's shown after the history.
pub fn Tracker.open_doubt(self) -> Entry? {
  claim (result is none) == (@rival is none)
  claim if result is some(entry) { entry.event is :doubt(_) and @latest <= entry.at }

  first = (try @rival).first_doubt()
  Entry { at: max(@latest, first.since), event: :doubt(first.doubt) }
}

// What a trap does to the history. `revised` has an item for each of the latest starts that stand,
// from the current run's back. That's an event to replace it with, which keeps its time, or none to
// leave it alone. Then the entries in `added` go at the end.
pub data Outcome { verdict: Verdict, revised: List<Event?> = [], added: List<Entry> = [] }

pub spec fn Outcome.withdraws(self, back: Int) -> Bool {
  0 <= back < @revised.size and @revised[back] is some(:withdrawn)
}

// A new warm start whose timestamp is well over 10 minutes leaves a doubt, and announces nothing.
// The only announced restart that it can add is one that it confirms.
spec fn doubts_a_warm_start(trap: Sighting, outcome: Outcome, had_rival: Bool) -> Bool {
  if trap.start is some(:warm) and not trap.is_copy and trap.ticks > 60_100 {
    outcome.added.any(entry => entry.event is :doubt(:start_without_reset))
      and not outcome.revised.any(event => event is some(:restart(_)))
      and (had_rival or not outcome.added.any(entry => entry.event is :restart(some(_))))
  }
}

// Begins with an inverter's first trap. There's no earlier timestamp to see a reset against, so its
// start only counts as a restart if it's announced.
pub fn begin(trap: Sighting) -> (Tracker, Outcome) {
  claim result.1.added.last()?.at == result.0.latest
  claim doubts_a_warm_start(trap, result.1, had_rival: false)

  run = run_of(trap)
  event: Event = if run.announcement is none {
    :already_running
  } else {
    :restart(run.announcement)
  }

  var tracker = Tracker { run, latest: run.started }, outcome = Outcome { verdict: :first }
  tracker.add(run.started, event, edit outcome)
  tracker.doubt_start_without_reset(trap, edit outcome)
  (tracker, outcome)
}

fn run_of(trap: Sighting) -> Run {
  announcement = if trap.is_warm_without_reset() { none } else { trap.start }
  Run { started: trap.zero(), announcement, counter: trap.counter(), may_be_stale: true }
}

// Moves its runs forward by a correction of the date. What the history shows keeps its dates.
pub fn Tracker.later_by(self, correction: Duration) -> Tracker {
  claim result.latest == @latest and result.open_doubt() == @open_doubt()
  claim result.earlier.size == @earlier.size

  Tracker {
    ..self,
    run: @run.later_by(correction),
    rival: @rival.map(rival => rival.later_by(correction)),
    earlier: @earlier.map(run => run.later_by(correction)),
    withdrawn: @withdrawn.map(run => run.later_by(correction)),
  }
}

fn Rival.later_by(self, correction: Duration) -> Rival {
  Rival { ..self, run: @run.later_by(correction), corrected_since: @corrected_since + correction }
}

fn Run.later_by(self, correction: Duration) -> Run {
  Run { ..self, started: @started + correction, counter: @counter.later_by(correction) }
}

// ## Judging a trap

pub fn Tracker.judge(self, trap: Sighting) -> Verdict {
  verdict = @judge_by_timing(trap)

  // Once a run has stuck, a zero doesn't show a rollover either.
  if trap.is_stuck and (verdict is :restart | :confirms_restart or @run.has_stuck) {
    return :doubtful(:stuck_at_zero)
  }

  verdict
}

fn Tracker.judge_by_timing(self, trap: Sighting) -> Verdict {
  if @run.is_reset_by(trap) or @run.is_ended_by_announcement(trap) { return :restart }
  if @shows_a_false_restart(trap) { return :withdraws_restart }
  if @run.is_announced_by(trap) {
    return if @may_be_from_an_earlier_run(trap) { :late } else { :announcement }
  }

  if @judge_by_rival(trap) is some(verdict) { return verdict }
  if @run.counter.fits(trap, max_delay) { @run.judge_fitting(trap) } else { @judge_stray(trap) }
}

// Neither a delay nor a rollover explains the timestamp, and there was time for a restart.
fn Run.is_reset_by(self, trap: Sighting) -> Bool {
  @is_older_than(trap) and trap.may_have_begun_after(@counter.heard, max_delay)
}

// Whether the trap's own run began after this one, whatever the delays were.
fn Run.is_older_than(self, trap: Sighting) -> Bool {
  trap.surely_began_after(@started) and not @counter.fits(trap, max_delay)
}

// An announcement settles two cases that timing can't: a restart just as the counter was due to
// roll over, and one within seconds of a start that has already been announced.
fn Run.is_ended_by_announcement(self, trap: Sighting) -> Bool {
  if not trap.is_announcement() or trap.is_copy { return false }
  trap.surely_began_after(@started)
    or (@announcement is not none and @may_be_cut_short_by(trap) and @counter.advance(trap) <= 0s)
}

// A trap with an unusual lag may be from a restart that came within seconds of this run's start.
fn Run.may_be_cut_short_by(self, trap: Sighting) -> Bool {
  @may_hide_a_reset_in(trap)
    or (@counter.lag(trap) > 0s
      and not @counter.fits(trap, jitter)
      and trap.may_have_begun_after(@counter.heard, jitter))
}

// If the run's newest trap was delayed, a trap can fit its counter and yet be too late for its
// start.
fn Run.may_hide_a_reset_in(self, trap: Sighting) -> Bool {
  trap.surely_began_after(@started)
    and trap.may_have_begun_after(@counter.heard, max_delay)
    and not trap.may_follow_a_rollover(@started)
}

fn Run.is_announced_by(self, trap: Sighting) -> Bool {
  trap.is_announcement() and @announcement is none and @counter.fits(trap, max_delay)
}

// If this run took an earlier one's announcement, its own would then count as another restart.
fn Tracker.may_be_from_an_earlier_run(self, trap: Sighting) -> Bool {
  @earlier.first() is some(previous)
    and not trap.surely_began_after(previous.started)
    and @run.may_have_overtaken(trap)
}

fn Run.suits_better(self, trap: Sighting, than: Run) -> Bool {
  (@counter.fits(trap, jitter) and not than.counter.fits(trap, jitter))
    or (@counter.fits(trap, max_delay) and not than.counter.fits(trap, max_delay))
}

// A narrow win isn't enough. The trap has to miss the current run by twice the usual margin, or by
// more than any delay. A doubt about a delay only concerns traps that a delay could explain.
fn Rival.is_backed_by(self, trap: Sighting, against: Run) -> Bool {
  if @may_be_a_delay() and not against.counter.fits(trap, max_delay) { return false }
  margin = 2 * jitter + timing.drift(trap.arrived - against.counter.heard)
  @run.suits_better(trap, than: against) and not against.counter.fits(trap, min(margin, max_delay))
}

// Returns none if there's no rival, or the trap does nothing for it.
fn Tracker.judge_by_rival(self, trap: Sighting) -> Verdict? {
  rival = try @rival
  if not rival.is_backed_by(trap, against: @run) { return none }

  // Traps that were held up together agree with each other too. So a rival has to keep running for
  // longer than a delay can last.
  age = timing.time_passed(rival.since, trap.arrived, rival.corrected_since)
  has_lasted = age > max_delay and rival.run.counter.advance(trap) > 0s
  if not has_lasted { return :doubtful(rival.doubt) }
  if rival.doubt is :off_pace { return :confirms_jump }

  // However long it lasts, a lag that the network could have caused doesn't show a restart.
  if @run.is_older_than(trap) { :confirms_restart } else { none }
}

fn Run.judge_fitting(self, trap: Sighting) -> Verdict {
  // A lag alone is no reason to suspect a restart. The trap also has to say so, or show a timestamp
  // that fell back, or repeat an earlier trap as a second start would.
  advance = @counter.advance(trap)
  is_repeat = trap.is_copy and advance <= 0s
  if @may_be_cut_short_by(trap) and (trap.start is not none or advance < 0s or is_repeat) {
    return :doubtful(:late_or_restart)
  }

  if is_repeat { return :duplicate }
  if trap.start is not none { return :doubtful(:start_without_reset) }
  if advance < 0s { :late } else { :in_order }
}

// Judges a trap that neither fits the run nor shows a restart.
fn Tracker.judge_stray(self, trap: Sighting) -> Verdict {
  if trap.start is not none and @run.may_be_cut_short_by(trap) {
    return :doubtful(:late_or_restart)
  }

  if @shows_a_missed_run(trap) { return :doubtful(:missed_run) }
  if trap.is_copy { return :duplicate }
  if trap.surely_began_after(@run.started) {
    fell_back = trap.ticks < @run.counter.ticks or @resumed_run(trap) is not none
    return :doubtful(if fell_back { :fell_back } else { :off_pace })
  }

  if @run.may_have_overtaken(trap) { :late } else { :doubtful(:off_pace) }
}

// If this run's first trap hadn't overtaken it, the trap would have been a restart. It's too late
// to put that in its place in the history.
fn Tracker.shows_a_missed_run(self, trap: Sighting) -> Bool {
  @earlier.first() is some(previous)
    and previous.is_reset_by(trap)
    and trap.zero() < @run.started
    and @run.may_have_overtaken(trap)
    and not @run.follows_a_missed_run
}

// Whether a trap that was sent before this run began could still have been on its way.
fn Run.may_have_overtaken(self, trap: Sighting) -> Bool {
  trap.arrived - @started <= max_delay + timing.drift(max_delay)
}

// ## Acting on it

pub fn Tracker.observe(edit self, trap: Sighting) -> Outcome {
  claim result.verdict == (old self).judge(trap)

  // A restart is added once, and nothing else adds one.
  claim result.added.count(entry => entry.event is :restart(_))
    == if result.verdict is :restart | :confirms_restart { 1 } else { 0 }
  claim if result.revised.any(event => event is some(:restart(_))) {
    result.revised.size == 1 and trap.start is not none and old @run.announcement is none
  }

  // Only one verdict withdraws restarts, and it takes just the ones that the trap shows to be
  // false.
  claim every back: Size {
    result.withdraws(back)
      == (result.verdict is :withdraws_restart
        and back < old @earlier.size
        and (old self).is_false_restart(back, trap))
  }

  // A run keeps its start until it's ended or withdrawn.
  claim if result.verdict is not :restart | :confirms_restart | :withdraws_restart {
    @run.started == old @run.started and @earlier.first() == (old @earlier).first()
  }

  // What's saved relies on these.
  claim result.added.size <= 4
  claim every event in result.revised { event is none | some(:withdrawn) | some(:restart(_)) }
  claim result.revised.size <= max(old @earlier.size, 1)
  claim @earlier.size + result.revised.count(event => event is some(:withdrawn))
    <= old @earlier.size + result.added.count(entry => entry.event is :restart(_))
  claim every entry in result.added { entry.event is not :already_running }

  // A doubtful trap always leaves a doubt for the technician to see.
  claim if result.verdict is :doubtful(_) {
    @open_doubt() is not none
      or result.added.any(entry => entry.event is :doubt(_))
      or (trap.is_stuck and old @run.has_stuck)
  }

  // A stuck timestamp is never a restart. A run gets one doubt about it, which later traps share.
  claim if trap.is_stuck { not result.added.any(entry => entry.event is :restart(_)) }
  claim if result.verdict is :doubtful(:stuck_at_zero) {
    @run.has_stuck
      and result.added.any(entry => entry.event is :doubt(:stuck_at_zero)) == not old @run.has_stuck
  }

  claim doubts_a_warm_start(trap, result, had_rival: old @rival is not none)

  // History never runs backward, for any timestamp and any arrival time.
  claim old @latest <= @latest
  claim every entry in result.added { old @latest <= entry.at <= @latest }
  claim every i in 1..result.added.size { result.added[i - 1].at <= result.added[i].at }

  // A trap bears first on the restarts that are already counted, and then on the current run.
  var outcome = Outcome { verdict: @judge(trap) }
  @reconsider_restarts(trap, edit outcome)
  match outcome.verdict {
    :restart if not @rival_fits(trap) => @restart(run_of(trap), edit outcome)
    :restart | :confirms_restart => {
      run = @end_doubt(trap, edit outcome)
      @restart(run, edit outcome)
    }
    :confirms_jump => {
      _ = @end_doubt(trap, edit outcome)
      @advance_to(trap)
      @add(trap.arrived, :counter_jump, edit outcome)
    }
    :announcement => {
      @run.announcement = trap.start
      outcome.revised.push(:restart(trap.start))

      // If it's this late, the run's own announcement may have been lost, and this be the next's.
      if @run.may_be_cut_short_by(trap) {
        @suspect(trap, :late_or_restart, edit outcome)
      } else {
        @follow(trap, edit outcome)
      }
    }
    :in_order => @follow(trap, edit outcome)
    :doubtful(:start_without_reset) => {
      @follow(trap, edit outcome)
      @leave_in_doubt(trap.arrived, edit outcome)
    }
    :doubtful(:missed_run) => {
      @run.follows_a_missed_run = true
      @add(@run.started, :doubt(:missed_run), edit outcome)
    }
    :doubtful(:stuck_at_zero) => if not @run.has_stuck {
      @run.has_stuck = true
      @leave_in_doubt(trap.arrived, edit outcome)
      @add(trap.arrived, :doubt(:stuck_at_zero), edit outcome)
    }
    :doubtful(doubt) => @suspect(trap, doubt, edit outcome)
    :first | :duplicate | :late | :withdraws_restart => {}
  }

  @doubt_start_without_reset(trap, edit outcome)
  outcome
}

// A new warm start of that kind leaves this doubt whatever else its timestamp shows.
fn Tracker.doubt_start_without_reset(edit self, trap: Sighting, edit outcome: Outcome) {
  if outcome.verdict is :doubtful(:start_without_reset)
      or (trap.is_warm_without_reset() and not trap.is_copy) {
    @add(trap.arrived, :doubt(:start_without_reset), edit outcome)
  }
}

fn Tracker.restart(edit self, run: Run, edit outcome: Outcome) {
  @leave_in_doubt(run.started, edit outcome)
  @add(run.started, :restart(run.announcement), edit outcome)
  @switch_to(run)
}

// Later traps are measured against the newest one, so that drift doesn't build up.
fn Tracker.follow(edit self, trap: Sighting, edit outcome: Outcome) {
  if @run.counter.advance(trap) <= 0s { return }

  // If the trap suits both runs, later ones won't tell them apart any better. If it suits this one,
  // there was no restart, unless it could have been sent just before one.
  if @rival is some(rival) {
    if not @run.suits_better(trap, than: rival.run) {
      @leave_in_doubt(trap.arrived, edit outcome)
    } else if not rival.run.may_have_overtaken(trap) {
      @rival = none
    }
  }

  if @run.counter.rolls_over_before(trap) { @add(trap.arrived, :rollover, edit outcome) }
  @advance_to(trap)
}

fn Tracker.advance_to(edit self, trap: Sighting) {
  @run.counter = trap.counter()
  @support_run(trap)
}

// Returns the run as it is once this trap of its own has arrived.
fn Run.after(self, trap: Sighting) -> Run {
  Run {
    ..self,
    announcement: if trap.is_announcement() {
      @announcement else trap.start
    } else {
      @announcement
    },
    counter: if @counter.advance(trap) > 0s { trap.counter() } else { @counter },
  }
}

fn Tracker.suspect(edit self, trap: Sighting, doubt: Doubt, edit outcome: Outcome) {
  if @rival is some(rival) {
    if rival.is_backed_by(trap, against: @run) {
      @rival = Rival { ..rival, run: rival.run.after(trap) }
      return
    }

    // Each start of a boot loop gets a doubt of its own. A backlog of stray traps shares one.
    if rival.may_be_a_delay() or doubt is :late_or_restart {
      @leave_in_doubt(trap.arrived, edit outcome)
    }
  }

  run = if doubt is :fell_back and @resumed_run(trap) is some(it) { it } else { run_of(trap) }
  @rival = Rival { run, doubt, since: trap.arrived, replaced: @rival?.first_doubt() }
}

// Whether a restart is the one that's in doubt. A trap that may only have been delayed mustn't lend
// its time or its announcement to a real restart that comes just after it.
fn Tracker.rival_fits(self, trap: Sighting) -> Bool {
  @rival is some(rival) and not rival.may_be_a_delay() and rival.run.counter.fits(trap, jitter)
}

// Ends the doubt about the rival's run, which this trap has shown to be real, and returns that run.
fn Tracker.end_doubt(edit self, trap: Sighting, edit outcome: Outcome) -> Run {
  proved require @rival is not none

  rival = @rival.take() else panic("there is a rival")
  if rival.replaced is some(first) {
    @add(min(first.since, rival.run.started), :doubt(first.doubt), edit outcome)
  }

  rival.run.after(trap)
}

// Gives up on an open doubt, which then stays in the history, no later than `before`.
fn Tracker.leave_in_doubt(edit self, before: Moment, edit outcome: Outcome) {
  first = @rival.take()?.first_doubt() else return
  @add(min(first.since, before), :doubt(first.doubt), edit outcome)
}

// A start's time is an estimate, so it can come out a little before the entry that it follows.
fn Tracker.add(edit self, at: Moment, event: Event, edit outcome: Outcome) {
  @latest = max(@latest, at)
  outcome.added.push(Entry { at: @latest, event })
}
