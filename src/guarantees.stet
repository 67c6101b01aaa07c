// What the tracker's verdicts mean in the real world. These proofs describe an inverter and a
// network from scratch, with their own numbers. They run the tracker by `begin`, `judge` and
// `observe`, and read it by its fields, `run_at`, `open_doubt` and `Outcome.withdraws`. Two of them
// also name `Counter.lag`, but only in a step and not in what they claim. All times are in
// microseconds.
import ./timing { Sighting }
import ./tracker { Outcome, Run, Tracker }

const second = 1_000_000
const tick = 10_000
const turn = tick * (1 << 32)

// What really happened to a trap: when it was sent, and the time that its counter had run up by
// then, before rounding and rollover.
pub spec data Truth { sent: Int, counted: Int }

// When a run really began, and what happened to one of its traps.
pub spec data Boot { began: Int, truth: Truth }

// The trap shows that count, and was sent and arrived some time between 1970 and 3000.
spec fn came_at_last(truth: Truth, arrived: Moment, ticks: u32) -> Bool {
  0 <= truth.sent <= arrived.micros() <= 32_500_000_030 * second
    and truth.counted >= 0
    and ticks == truth.counted / tick % (1 << 32)
}

// It also took no more than 30 s.
spec fn was_delivered(truth: Truth, arrived: Moment, ticks: u32) -> Bool {
  came_at_last(truth, arrived, ticks) and arrived.micros() - truth.sent <= 30 * second
}

// The inverter's clock is right to within 0.1%.
spec fn keeps_time(elapsed: Int, counted: Int) -> Bool {
  1_000 * (counted - elapsed).abs() <= elapsed.abs()
}

// A trap that's from the same run as the newest one isn't a restart, whether it was sent before or
// after that one, is a copy of it, or follows any number of rollovers. A new start trap may be one.
pub proof fn the_same_run_is_no_restart(
  tracker: Tracker,
  newest: Truth,
  trap: Sighting,
  truth: Truth,
) {
  require was_delivered(newest, tracker.run.counter.heard, tracker.run.counter.ticks)
  require was_delivered(truth, trap.arrived, trap.ticks)
  require keeps_time(truth.sent - newest.sent, truth.counted - newest.counted)
  require trap.start is none or trap.is_copy

  claim tracker.judge(trap) is not :restart | :confirms_restart

  spec counter = tracker.run.counter
  spec silence = trap.arrived.micros() - counter.heard.micros()
  spec true_lag = silence - tick * (truth.counted / tick - newest.counted / tick)
  spec turns = truth.counted / turn - newest.counted / turn
  prove tick * counter.ticks + silence - tick * trap.ticks == true_lag + turns * turn
  prove true_lag.abs() <= 30 * second + silence.abs() / 999 + 100_000
  prove counter.lag(trap).micros().abs() <= true_lag.abs()
}

// Nor is a trap from a run that began no later than the current one is thought to have. That
// covers late traps from earlier runs, and the current run's own announcement.
pub proof fn a_known_start_is_no_restart(
  tracker: Tracker,
  began: Int,
  trap: Sighting,
  truth: Truth,
) {
  require was_delivered(truth, trap.arrived, trap.ticks)
  require 0 <= began <= truth.sent and began <= tracker.run.started.micros()
  require keeps_time(truth.sent - began, truth.counted) and truth.counted < turn
  require trap.start is none or trap.is_copy or tracker.run.announcement is none

  claim tracker.judge(trap) is not :restart | :confirms_restart
}

// Any trap from a new run is a restart, with or without an announcement. The restart only has to
// be clear of the last start, and of the times when the old counter was or would be at zero. It
// needs a minute for delays, and a little over 0.2% of the silence for drift. If the trap's
// timestamp looks stuck, it's doubtful instead.
pub proof fn a_reset_is_a_restart(
  tracker: Tracker,
  newest: Truth,
  began: Int,
  trap: Sighting,
  truth: Truth,
) {
  require was_delivered(newest, tracker.run.counter.heard, tracker.run.counter.ticks)
  require was_delivered(truth, trap.arrived, trap.ticks)
  require newest.sent <= began <= truth.sent
  require keeps_time(truth.sent - began, truth.counted) and truth.counted < turn

  spec margin = 61 * second + (truth.sent - newest.sent) / 490
  spec old_reading = newest.counted % turn + (began - newest.sent)

  require began - tracker.run.started.micros() >= margin
  require margin <= old_reading % turn <= turn - margin

  claim tracker.judge(trap) == if trap.is_stuck { :doubtful(:stuck_at_zero) } else { :restart }

  spec counter = tracker.run.counter
  spec silence = trap.arrived.micros() - counter.heard.micros()
  spec behind = tick * counter.ticks + silence - tick * trap.ticks
  spec tolerance = 30 * second + silence.abs() / 999 + 100_000
  prove (behind - old_reading).abs() + tolerance < margin
  prove counter.lag(trap).micros().abs() > tolerance
}

// The run is under a year old, its counter isn't days ahead of that, it was last heard of no more
// than 30 s after `began`, and no doubt is open.
spec fn is_settled_before(follower: Tracker, began: Int, sent: Int) -> Bool {
  run = follower.run
  0 <= run.started.micros() <= run.counter.heard.micros() <= began + 30 * second
    and sent <= run.started.micros() + 365 * 86_400 * second
    and tick * run.counter.ticks
      <= run.counter.heard.micros() - run.started.micros() + 86_400 * second
    and follower.rival is none
    and if follower.earlier.first() is some(previous) { previous.started <= run.started }
}

// Sooner than that, a reset still isn't passed over. If the new run began 31 s after the last, its
// trap gives a restart or a doubt, if it's a start trap or its timestamp fell back. It may be a
// copy, and it and the last run's newest trap may each have had any delay up to 30 s. If its
// timestamp looks stuck, it may share the doubt that the last run has about that.
pub fn a_visible_reset_is_shown(
  edit follower: Tracker,
  trap: Sighting,
  boot: ProofOnly<Boot>,
) -> Outcome {
  proved require is_settled_before(follower, boot.began, boot.truth.sent)
  proved require was_delivered(boot.truth, trap.arrived, trap.ticks)
  proved require boot.began <= boot.truth.sent
    and keeps_time(boot.truth.sent - boot.began, boot.truth.counted)
  proved require boot.began - follower.run.started.micros()
    >= 31 * second + (boot.truth.sent - boot.began) / 490
  proved require trap.start is not none or trap.ticks < follower.run.counter.ticks

  claim restarts_and_doubts(result) + open_doubts(follower) > 0
    or (trap.is_stuck and old follower.run.has_stuck)

  follower.observe(trap)
}

// The run really began at `opening.began`, and the collector dated it by the trap `first`, which
// came in time and before a rollover.
spec fn is_dated_by(run: Run, first: Sighting, opening: Boot) -> Bool {
  was_delivered(opening.truth, first.arrived, first.ticks)
    and 0 <= opening.began <= opening.truth.sent
    and opening.truth.counted < turn
    and keeps_time(opening.truth.sent - opening.began, opening.truth.counted)
    and run.started.micros() == first.arrived.micros() - tick * first.ticks
}

// A real restart is never withdrawn, however many starts `back` it is. Any trap may follow the one
// that it was dated by: an earlier run's, if it takes no more than 30 s, or this run's or a later
// one's, however long it takes.
pub fn a_real_restart_is_never_withdrawn(
  edit follower: Tracker,
  back: Size,
  first: Sighting,
  opening: ProofOnly<Boot>,
  trap: Sighting,
  truth: ProofOnly<Truth>,
) -> Outcome {
  proved require back <= follower.earlier.size
  proved require is_dated_by(follower.run_at(back), first, opening)
  proved require came_at_last(truth, trap.arrived, trap.ticks) and first.arrived <= trap.arrived

  // This run's counter is at most 0.1% fast, and a later run's has counted even less.
  proved require (truth.sent <= opening.began and was_delivered(truth, trap.arrived, trap.ticks))
    or 1_000 * (truth.counted - opening.truth.counted)
      <= 1_001 * max(truth.sent - opening.truth.sent, 0)

  claim not result.withdraws(back)

  follower.observe(trap)
}

// The run is under a year old, its counter isn't days ahead of that, and its newest trap came in
// time.
spec fn was_followed(run: Run, newest: Truth, now: Moment) -> Bool {
  was_delivered(newest, run.counter.heard, run.counter.ticks)
    and newest.counted < turn
    and run.counter.heard <= now
    and now.micros() <= run.started.micros() + 365 * 86_400 * second
    and tick * run.counter.ticks
      <= run.counter.heard.micros() - run.started.micros() + 86_400 * second
}

// Nor does a trap from the run before it withdraw a real restart, however late it is. `newest` has
// the truth about the newest trap of each earlier run.
pub fn a_late_trap_withdraws_no_restart(
  edit follower: Tracker,
  back: Size,
  first: Sighting,
  opening: ProofOnly<Boot>,
  newest: ProofOnly<List<Truth>>,
  trap: Sighting,
  truth: ProofOnly<Truth>,
) -> Outcome {
  proved require back <= follower.earlier.size == newest.size
  proved require is_dated_by(follower.run_at(back), first, opening)
  proved require came_at_last(truth, trap.arrived, trap.ticks) and first.arrived <= trap.arrived
  proved require truth.sent <= opening.began

  // The counter of the trap's own run is at most 0.1% fast, and it's behind those of older runs.
  proved require every i in back..newest.size {
    was_followed(follower.earlier[i], newest[i], trap.arrived)
      and newest[i].sent <= opening.began
      and 1_000 * (truth.counted - newest[i].counted) <= 1_001 * max(truth.sent - newest[i].sent, 0)
  }

  claim not result.withdraws(back)

  follower.observe(trap)
}

// The run hasn't been borne out, or is known from nothing but the trap that it was dated by.
spec fn rests_on_stale_traps(run: Run) -> Bool {
  run.may_be_stale
    or (run.credit == 0
      and run.started.micros() == run.counter.heard.micros() - tick * run.counter.ticks)
}

// A false one is, wherever it comes in a series. Stale traps passed for a restart, `back` starts
// ago. The run that's `real` starts ago began at `newest.began`, and is still going, for up to a
// year. Its next ordinary trap withdraws that restart, if the false start is clear of the real one,
// and that trap was sent well after it.
pub fn a_false_restart_is_withdrawn(
  edit follower: Tracker,
  back: Size,
  real: Size,
  newest: ProofOnly<Boot>,
  trap: Sighting,
  truth: ProofOnly<Truth>,
) -> Outcome {
  proved require back < real <= follower.earlier.size

  spec counter = old follower.run_at(real).counter
  spec false_run = old follower.run_at(back)
  spec drift = (truth.sent - newest.began) / 490

  proved require was_delivered(newest.truth, counter.heard, counter.ticks)
  proved require was_delivered(truth, trap.arrived, trap.ticks) and trap.start is none
  proved require 0 <= newest.began <= newest.truth.sent <= truth.sent
    and truth.sent <= newest.began + 365 * 86_400 * second
  proved require keeps_time(truth.sent - newest.began, truth.counted)
  proved require keeps_time(truth.sent - newest.truth.sent, truth.counted - newest.truth.counted)

  proved require rests_on_stale_traps(false_run) and false_run.counter.heard <= trap.arrived
  proved require false_run.started <= follower.run.started
  proved require false_run.started.micros() - newest.began >= 61 * second + drift
  proved require truth.sent - false_run.started.micros() >= 31 * second + drift

  claim result.withdraws(back)

  follower.observe(trap)
}

// ## A boot loop

// The start trap was sent within 10 minutes, and took no more than 2 s. It may be a copy.
spec fn announces(trap: Sighting, boot: Boot) -> Bool {
  trap.start is not none
    and was_delivered(boot.truth, trap.arrived, trap.ticks)
    and trap.arrived.micros() - boot.truth.sent <= 2 * second
    and 0 <= boot.truth.sent - boot.began <= 600 * second
    and keeps_time(boot.truth.sent - boot.began, boot.truth.counted)
}

// An inverter sends nothing but start traps, for up to a year, and starts again at least 6 s after
// each. Then its history has exactly one restart or doubt for each start.
pub fn every_start_of_a_boot_loop_is_shown(traps: [Sighting], boots: ProofOnly<List<Boot>>) -> Int {
  proved require 0 < traps.size == boots.size
  proved require every i in 0..traps.size {
    announces(traps[i], boots[i]) and traps[i].arrived - traps[0].arrived <= 365 * 24h
  }

  proved require every i in 1..traps.size { boots[i].began - boots[i - 1].truth.sent >= 6 * second }

  claim result == traps.size

  (first, opening) = tracker.begin(traps[0])
  var follower = copy first, shown = restarts_and_doubts(opening)
  for i in 1..traps.size {
    // The tracker knows of nothing but start traps, and has shown each of them.
    invariant is_looping(follower, traps[0].arrived, traps[i - 1].arrived)
    invariant shown + open_doubts(follower) == i

    outcome = boot_again(edit follower, traps[i], traps[0].arrived, traps[i - 1].arrived)
    shown += restarts_and_doubts(outcome)
  }

  shown + open_doubts(follower)
}

fn restarts_and_doubts(outcome: Outcome) -> Size {
  outcome.added.count(entry => entry.event is :restart(_) | :doubt(_))
}

fn open_doubts(follower: Tracker) -> Size {
  if follower.open_doubt() is none { 0 } else { 1 }
}

// The run is known from its start trap alone, which arrived between these two times.
spec fn is_only_announced(run: Run, from: Moment, to: Moment) -> Bool {
  run.announcement is not none
    and from <= run.counter.heard <= to
    and tick * run.counter.ticks <= 601 * second
    and run.started.micros() == run.counter.heard.micros() - tick * run.counter.ticks
}

spec fn is_looping(follower: Tracker, from: Moment, to: Moment) -> Bool {
  is_only_announced(follower.run, from, to)
    and if follower.rival is some(rival) {
      rival.doubt is :late_or_restart and is_only_announced(rival.run, from, to)
    }
}

// The loop began at `from`, and its last trap arrived at `last`.
fn boot_again(edit follower: Tracker, trap: Sighting, from: Moment, last: Moment) -> Outcome {
  proved require is_looping(follower, from, last)
  proved require trap.start is not none and tick * trap.ticks <= 600_600_000
  proved require 0 <= from.micros()
    and trap.arrived.micros() - from.micros() <= 365 * 86_400 * second
  proved require trap.arrived.micros() - tick * trap.ticks - last.micros() >= 3 * second

  claim is_looping(follower, from, trap.arrived)
  claim restarts_and_doubts(result) + open_doubts(follower) == open_doubts(old follower) + 1

  prove follower.judge(trap) is :restart | :doubtful(:late_or_restart)
  follower.observe(trap)
}
