// Finds the restarts that stale traps only passed for, and withdraws them.
part of tracker

// How many runs before the current one are remembered, and so how many restarts in a row can be
// withdrawn. Without a bound, a boot loop would make each of its traps slower to save than the
// last.
pub const max_earlier_runs = 32

// How many new traps it takes to bear out a run. A late trap whose original was lost looks new too,
// so fewer than this never keep a false restart counted.
const backers_needed = 3

type Lacking = u8 where 1 <= it <= backers_needed

// How sure it is that a run's start was real. A case's number is how many backers it still lacks.
pub type Standing =
  | tentative(Lacking)  // It has never been borne out, so it may rest only on stale traps.
  | borne_out
  | challenged(Lacking)  // It was borne out, but then a trap contradicted it.

table Standing.backed(self) -> Standing {
  :tentative(1) or :challenged(1) or :borne_out => :borne_out
  :tentative(lacking)                           => :tentative(lacking - 1)
  :challenged(lacking)                          => :challenged(lacking - 1)
}

// ## Finding a false restart

fn Tracker.shows_a_false_restart(self, trap: Sighting) -> Bool {
  claim result == any back in 0..@earlier.size { @is_false_restart(back, trap) }

  for back in 0..@earlier.size {
    if @is_false_restart(back, trap) { return true }
  }

  false
}

// A very late trap from a still older run can speak against a real restart. So one that's been
// borne out is only challenged by the first trap that does, and is withdrawn by the second.
fn Tracker.is_false_restart(self, back: Size, trap: Sighting) -> Bool {
  require back < @earlier.size

  @is_contradicted(back, trap) and @run_at(back).standing is not :borne_out
}

// A trap that's held up for longer than max_delay can pass for a restart. It's found out when a
// trap from an earlier counter shows that it ran on, well after it should have stopped.
// Fitting that counter isn't enough, since days of drift let it fit a late trap of this run's too.
fn Tracker.is_contradicted(self, back: Size, trap: Sighting) -> Bool {
  require back < @earlier.size

  run = @run_at(back)
  trap.surely_began_before(min(run.started, @run.started))
    and not run.may_have_overtaken(trap)
    and (run.standing is :tentative(_) or not run.counter.fits(trap, max_delay))
    and @earlier[back..].any(older => older.ran_past(run.started, trap))
}

// Whether the trap could be from this run, and was then surely sent after that moment.
fn Run.ran_past(self, moment: Moment, trap: Sighting) -> Bool {
  @may_have_sent(trap) and @counter.surely_sent_after(trap, moment)
}

// If the run's newest trap was a late one, a prompt trap is too early for its counter, but still
// fits its start.
fn Run.may_have_sent(self, trap: Sighting) -> Bool {
  @counter.fits(trap, max_delay)
    or (@counter.lag(trap) < 0s and Counter { heard: @started, ticks: 0 }.fits(trap, max_delay))
}

// ## Withdrawing it

// Challenges a run that's borne out, so that the next such trap can withdraw it.
fn Tracker.weigh_against_run(edit self, trap: Sighting) {
  if @run.standing is :borne_out and not @earlier.is_empty() and @is_contradicted(0, trap) {
    @run.standing = :challenged(1)
  }
}

// Returns what becomes of each start that could be withdrawn. The current one may stand though some
// before it don't, since a real restart can overtake the trap.
fn Tracker.withdraw_false_restarts(edit self, trap: Sighting) -> List<Event?> {
  claim result.size == old @earlier.size and @latest == old @latest and @rival == old @rival
  claim every back in 0..result.size {
    result[back] == if (old self).is_false_restart(back, trap) { some(:withdrawn) } else { none }
  }

  claim @earlier.size + result.count(event => event is some(:withdrawn)) == old @earlier.size

  var revised = List<Event?>(), standing = List<Run>()
  for back in 0..@earlier.size {
    invariant standing.size + revised.count(event => event is some(:withdrawn)) == back

    if @is_false_restart(back, trap) {
      revised.push(:withdrawn)
    } else {
      revised.push(none)
      standing.push(@run_at(back))
    }
  }

  standing.push(@run_at(@earlier.size))
  @run = standing.remove(0)
  @earlier = standing
  revised
}

// The run that was just withdrawn, if the trap goes on from it. As a rival it can count again,
// since the trap that withdrew it may only have been a late one.
fn Tracker.resumed_run(self, trap: Sighting) -> Run? {
  run = try @withdrawn
  if run.counter.fits(trap, max_delay) { run.after(trap) } else { none }
}

// ## Bearing a restart out

// The trap is new, and no earlier counter explains it. It also comes too long after the start to
// have been held up along with it, or for a trap from before the start to be still on its way.
fn Tracker.is_run_backed_by(self, trap: Sighting) -> Bool {
  not trap.is_copy
    and not trap.is_old_copy
    and not @run.may_have_overtaken(trap)
    and not @earlier.any(run => run.may_have_sent(trap))
}

// A run that has been borne out really did end the ones before it.
fn Tracker.forget_ended_runs(edit self) {
  if @run.standing is not :tentative(_) { @earlier.clear() }
}
