// Reads the trackers that earlier builds saved.
part of tracker

pub Tracker is store.Row {
  version = 2

  fn upgrade(take old: TrackerV1) -> Tracker {
    earlier: List<Run> = if old.previous is some(previous) { [previous] } else { [] }
    Tracker { run: old.run, latest: old.latest, rival: old.rival, earlier }
  }
}

// This is how earlier builds saved a tracker.
data TrackerV1 { run: Run, latest: Moment, rival: Rival? = none, previous: Run? = none }

pub TrackerV1 is store.Row

pub Run is store.Row {
  version = 2

  fn upgrade(take old: RunV1) -> Run {
    Run {
      started: old.started,
      announcement: old.announcement,
      counter: old.counter,
      follows_a_missed_run: old.follows_a_missed_run,
      has_stuck: old.has_stuck,
      standing: saved_standing(old.may_be_stale, old.backers),
    }
  }
}

// This is how earlier builds saved a run.
data RunV1 {
  started: Moment,
  announcement: Start?,
  counter: Counter,
  follows_a_missed_run: Bool = false,
  has_stuck: Bool = false,
  may_be_stale: Bool = false,
  backers: u8 = 0,
}

pub RunV1 is store.Row

// Those builds cleared `may_be_stale` for good at a run's third backer, and took one backer away
// for a challenge. Still earlier ones cleared it sooner and counted no backers, so what they took
// as borne out lacks all three.
fn saved_standing(may_be_stale: Bool, backers: u8) -> Standing {
  if backers >= backers_needed { return :borne_out }
  lacking = backers_needed - backers
  if may_be_stale { :tentative(lacking) } else { :challenged(lacking) }
}
