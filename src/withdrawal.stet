// Finds the restarts that stale traps only passed for, and withdraws them.
//
// A trap that's held up for longer than max_delay looks like a restart, and is counted as one. So a
// run that ends is kept in `earlier`, in case a later trap shows that its counter ran on. Such a
// trap *contradicts* the restarts since then. A new trap that only the current run can explain is a
// *backer* of that run's restart, and enough of them *bear it out*.
//
// The contradicting trap may itself be a late one, from a still older run. There are two defenses:
// - A restart that's been borne out is only challenged by the first, and withdrawn by the second.
// - If the current run is withdrawn, it's kept in `withdrawn` and can count again. That lasts until
//   a later trap moves the restored run's counter on, starts a run or withdraws one.
part of tracker

// How many runs before the current one are remembered, and so how many restarts in a row can be
// withdrawn. Without a bound, a boot loop would make each of its traps slower to save than the
// last.
pub const max_earlier_runs = 32

// How many new traps it takes to bear out a run. A late trap whose original was lost looks new too,
// so fewer than this never keep a false restart counted.
const backers_needed = 3

// ## A run's standing

// How sure it is that a run's start was real.
type Standing =
  | tentative  // It has never been borne out, so it may rest only on stale traps.
  | borne_out
  | challenged  // It was borne out, but then a trap contradicted it.

// Everything else goes by this, and not by the two fields that it's saved in. A run's `credit` goes
// up by one for each backer and down by one for a challenge. It `may_be_stale` until that first
// gets to backers_needed. Builds that counted no backers saved a borne-out run with no credit, so
// it's read as challenged.
fn Run.standing(self) -> Standing {
  if @may_be_stale { return :tentative }
  if @credit < backers_needed { :challenged } else { :borne_out }
}

fn Run.add_backer(edit self) {
  if @credit < backers_needed { @credit += 1 }
  if @credit == backers_needed { @may_be_stale = false }
}

// One more backer bears it out again.
fn Run.challenge(edit self) { @credit = backers_needed - 1 }

// ## Finding a false restart

fn Tracker.shows_a_false_restart(self, trap: Sighting) -> Bool {
  claim result == any back in 0..@earlier.size { @is_false_restart(back, trap) }

  for back in 0..@earlier.size {
    if @is_false_restart(back, trap) { return true }
  }

  false
}

fn Tracker.is_false_restart(self, back: Size, trap: Sighting) -> Bool {
  require back < @earlier.size

  @is_contradicted(back, trap) and @run_at(back).standing() is not :borne_out
}

// The trap is from an earlier counter, and shows that it ran on well after it should have stopped.
// Fitting that counter isn't enough, since days of drift let it fit a late trap of this run's too.
fn Tracker.is_contradicted(self, back: Size, trap: Sighting) -> Bool {
  require back < @earlier.size

  run = @run_at(back)
  trap.surely_began_before(min(run.started, @run.started))
    and not run.may_have_overtaken(trap)
    and (run.standing() is :tentative or not run.counter.fits(trap, max_delay))
    and @earlier[back..].any(older => older.ran_past(run.started, trap))
}

// Whether the trap could be from this run, and was then surely sent after that moment.
fn Run.ran_past(self, moment: Moment, trap: Sighting) -> Bool {
  @may_have_sent(trap) and @counter.surely_sent_after(trap, moment)
}

// If the run's newest trap was a late one, a prompt trap is too early for its counter, but still
// fits its start.
fn Run.may_have_sent(self, trap: Sighting) -> Bool {
  @counter.fits(trap, max_delay)
    or (@counter.lag(trap) < 0s and Counter { heard: @started, ticks: 0 }.fits(trap, max_delay))
}

// ## Withdrawing it

// Withdraws the restarts that the trap contradicts, or challenges the current run's if that's been
// borne out. A challenge has no verdict of its own, as the trap may also be a duplicate or
// doubtful.
fn Tracker.reconsider_restarts(edit self, trap: Sighting, edit outcome: Outcome) {
  if @earlier.is_empty() { return }
  if outcome.verdict is :withdraws_restart {
    @withdraw(trap, edit outcome)
  } else if @run.standing() is :borne_out and @is_contradicted(0, trap) {
    @run.challenge()
  }
}

fn Tracker.withdraw(edit self, trap: Sighting, edit outcome: Outcome) {
  require not @earlier.is_empty()

  ousted: Run? = if @is_false_restart(0, trap) { @run } else { none }
  outcome.revised = @remove_false_runs(trap)
  if @run.may_have_sent(trap) { @follow(trap, edit outcome) }

  // Following a trap clears `withdrawn`. This trap mustn't, since it's the one that may be late.
  @withdrawn = ousted
  @forget_ended_runs(keeping: 0)
}

// Returns what becomes of each start that could be withdrawn. The current one may stand though some
// before it don't, since a real restart can overtake the trap.
fn Tracker.remove_false_runs(edit self, trap: Sighting) -> List<Event?> {
  claim result.size == old @earlier.size and @latest == old @latest and @rival == old @rival
  claim every back in 0..result.size {
    result[back] == if (old self).is_false_restart(back, trap) { some(:withdrawn) } else { none }
  }

  claim @earlier.size + result.count(event => event is some(:withdrawn)) == old @earlier.size

  var revised = List<Event?>(), kept = List<Run>()
  for back in 0..@earlier.size {
    invariant kept.size + revised.count(event => event is some(:withdrawn)) == back

    if @is_false_restart(back, trap) {
      revised.push(:withdrawn)
    } else {
      revised.push(none)
      kept.push(@run_at(back))
    }
  }

  kept.push(@run_at(@earlier.size))
  @run = kept.remove(0)
  @earlier = kept
  revised
}

// The withdrawn run, if the trap goes on from it. It then becomes a rival, and can count again.
fn Tracker.resumed_run(self, trap: Sighting) -> Run? {
  run = try @withdrawn
  if run.counter.fits(trap, max_delay) { run.after(trap) } else { none }
}

// ## Bearing a restart out

// The trap has moved the current run's counter on, which speaks for that run.
fn Tracker.support_run(edit self, trap: Sighting) {
  @withdrawn = none
  if @run.standing() is not :borne_out and @is_run_backed_by(trap) { @run.add_backer() }

  @forget_ended_runs(keeping: 1)
}

// The trap is new, and no earlier counter explains it. It also comes too long after the start to
// have been held up along with it, or for a trap from before the start to be still on its way.
fn Tracker.is_run_backed_by(self, trap: Sighting) -> Bool {
  not trap.is_copy
    and not trap.is_old_copy
    and not @run.may_have_overtaken(trap)
    and not @earlier.any(run => run.may_have_sent(trap))
}

// ## Remembering earlier runs

// Makes a new run the current one.
fn Tracker.switch_to(edit self, run: Run) {
  @forget_ended_runs(keeping: 0)
  @earlier.insert(0, @run)
  @earlier.truncate(max_earlier_runs)
  @run = run
  @withdrawn = none
}

// A run that has ever been borne out really did end the ones before it. The one just before is kept
// for two traps to go back to, but only until the next restart or withdrawal.
fn Tracker.forget_ended_runs(edit self, keeping: Size) {
  if @run.standing() is not :tentative { @earlier.truncate(keeping) }
}
