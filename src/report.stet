// Sums up the whole site for a period, with no input or output.
import ./history { Entry }
import ./period { Period, adjoin }

// Restarts are together if they're this close, and are of at least this many inverters.
const together_gap = 60s
const together_size = 3

// One inverter's restarts are a loop if they're this close, and there are at least this many.
const loop_gap = 120s
const loop_size = 3

// What a period takes in of one inverter's history. The restarts are oldest first, and to the
// second.
pub data Activity { address: Text, heard: Moment, restarts: List<Moment> = [], doubts: Size = 0 }

// A long history can be given in parts, oldest first.
pub fn Activity.take_in(edit self, entries: [Entry], period: Period) {
  claim @restarts.size == old @restarts.size + restarts_in(entries, period)
  claim @doubts == old @doubts + doubts_in(entries, period)

  for entry in entries {
    if not period.has(entry.at) { continue }
    match entry.event {
      :restart(_) => @restarts.push(entry.at.round_down(1s))
      :doubt(_) => @doubts += 1
      :already_running | :withdrawn | :rollover | :counter_jump => {}
    }
  }
}

spec fn restarts_in(entries: [Entry], period: Period) -> Int {
  entries.count(entry => entry.event is :restart(_) and period.has(entry.at))
}

spec fn doubts_in(entries: [Entry], period: Period) -> Int {
  entries.count(entry => entry.event is :doubt(_) and period.has(entry.at))
}

pub proof fn adjoining_periods_add_up(entries: [Entry], a: Period, b: Period, whole: Period) {
  require adjoin(a, b, whole)
  claim restarts_in(entries, a) + restarts_in(entries, b) == restarts_in(entries, whole)
  claim doubts_in(entries, a) + doubts_in(entries, b) == doubts_in(entries, whole)
}

// However a zone's clock jumps, it adds no restart or doubt between two seconds, and drops none.
pub proof fn a_zone_only_matters_to_hours(entries: [Entry], a: Period, b: Period) {
  require a.from == b.from and a.to == b.to and a.hours is none and b.hours is none
  claim restarts_in(entries, a) == restarts_in(entries, b)
  claim doubts_in(entries, a) == doubts_in(entries, b)
}

// An inverter's position in the site, which is a list in the order of the addresses.
pub type Position = Size

pub data Tally { inverter: Position, restarts: Size, alone: Size, doubts: Size }

pub data Restart { at: Moment, inverter: Position }

pub type Kind = together | boot_loop

// Its restarts are in time order.
pub data Group { kind: Kind, restarts: List<Restart> }

pub data Report { tallies: List<Tally>, groups: List<Group>, silent: List<Position> }

pub fn Report.new(site: [Activity], period: Period) -> Report {
  // Each restart is counted once, as alone or in one "together" group.
  claim every tally in result.tallies {
    tally.inverter < site.size
      and tally.restarts == site[tally.inverter].restarts.size
      and tally.doubts == site[tally.inverter].doubts
      and tally.alone + times_together(result.groups, tally.inverter) == tally.restarts
  }

  // An inverter is listed once if it has anything to show, and the totals leave nothing out.
  claim every inverter in 0..site.size {
    result.tallies.count(it => it.inverter == inverter) == lines_for(site[inverter])
  }

  claim result.tallies.sum(it => it.restarts) == site.sum(it => it.restarts.size)
  claim result.tallies.sum(it => it.doubts) == site.sum(it => it.doubts)

  (together, alone) = find_together(timeline(site), site.size)

  // The sort is stable, so on a tie "together" comes first, and then the loops by address.
  groups = (together + find_loops(site)).sorted_by(group => group.restarts[0].at)

  var silent = List<Position>()
  for inverter, activity in site {
    if period.begins_after(activity.heard) { silent.push(inverter) }
  }

  Report { tallies: rank(site, alone), groups, silent }
}

spec fn times_in(restarts: [Restart], inverter: Int) -> Int {
  restarts.count(restart => restart.inverter == inverter)
}

spec fn times_together(groups: [Group], inverter: Int) -> Int {
  groups.sum(group => if group.kind is :together { times_in(group.restarts, inverter) } else { 0 })
}

spec fn lines_for(activity: Activity) -> Int { min(activity.restarts.size + activity.doubts, 1) }

fn restarts_of(site: [Activity], inverter: Position) -> List<Restart> {
  claim every other: Int {
    times_in(result, other) == if other == inverter { site[inverter].restarts.size } else { 0 }
  }

  site[inverter].restarts.map(at => Restart { at, inverter })
}

// The whole site's restarts, in time order.
fn timeline(site: [Activity]) -> List<Restart> {
  claim every inverter in 0..site.size {
    times_in(result, inverter) == site[inverter].restarts.size
  }

  var restarts = List<Restart>()
  for next in 0..site.size {
    invariant every inverter in 0..site.size {
      times_in(restarts, inverter) == if inverter < next { site[inverter].restarts.size } else { 0 }
    }

    restarts.append(restarts_of(site, next))
  }

  restarts.sort_by_int(restart => restart.at.seconds())
  restarts
}

// Returns the groups, and how many of each inverter's restarts are in none of them.
fn find_together(restarts: [Restart], site_size: Size) -> (List<Group>, List<Size>) {
  claim result.1.size == site_size
  claim every inverter in 0..site_size {
    result.1[inverter] + times_together(result.0, inverter) == times_in(restarts, inverter)
  }

  var groups = List<Group>(), alone = List.filled(site_size, Size(0))
  pieces = cut(restarts, together_gap)
  for done, piece in pieces {
    invariant every inverter in 0..site_size {
      alone[inverter] + times_together(groups, inverter)
        == pieces[..done].sum(it => times_in(it, inverter))
    }

    if inverters_of(piece).size >= together_size {
      groups.push(Group { kind: :together, restarts: piece })
    } else {
      spec before = alone
      for counted, restart in piece {
        invariant every inverter in 0..site_size {
          alone[inverter] == before[inverter] + times_in(piece[..counted], inverter)
        }

        alone[restart.inverter] += 1
      }
    }
  }

  (groups, alone)
}

fn find_loops(site: [Activity]) -> List<Group> {
  claim every group in result { group.kind is :boot_loop }

  var loops = List<Group>()
  for inverter in 0..site.size {
    for piece in cut(restarts_of(site, inverter), loop_gap) {
      if piece.size >= loop_size { loops.push(Group { kind: :boot_loop, restarts: piece }) }
    }
  }

  loops
}

// Cuts wherever two neighbors are further apart than the gap.
fn cut(restarts: [Restart], gap: Duration) -> List<List<Restart>> {
  claim every inverter: Int {
    result.sum(piece => times_in(piece, inverter)) == times_in(restarts, inverter)
  }

  var pieces = List<List<Restart>>(), start = 0
  for last in 0..restarts.size {
    invariant start <= last and (last < restarts.size or start == last)
    invariant every inverter: Int {
      pieces.sum(piece => times_in(piece, inverter)) == times_in(restarts[..start], inverter)
    }

    end = last + 1
    if end == restarts.size or restarts[end].at - restarts[last].at > gap {
      pieces.push(copy restarts[start..end])
      start = end
    }
  }

  pieces
}

// Each is there once, in the order of the addresses.
pub fn inverters_of(restarts: [Restart]) -> List<Position> {
  var inverters = restarts.map(restart => restart.inverter)
  inverters.sort()
  inverters.dedup()
  inverters
}

// The inverters that have anything to show, with the most suspect first.
fn rank(site: [Activity], alone: [Size]) -> List<Tally> {
  require alone.size == site.size
  claim every inverter in 0..site.size {
    result.count(it => it.inverter == inverter) == lines_for(site[inverter])
  }

  claim every tally in result {
    tally.inverter < site.size
      and tally.restarts == site[tally.inverter].restarts.size
      and tally.doubts == site[tally.inverter].doubts
      and tally.alone == alone[tally.inverter]
  }

  claim result.sum(it => it.restarts) == site.sum(it => it.restarts.size)
  claim result.sum(it => it.doubts) == site.sum(it => it.doubts)

  var tallies = List<Tally>()
  for inverter, activity in site {
    invariant every other in 0..site.size {
      tallies.count(it => it.inverter == other)
        == if other < inverter { lines_for(site[other]) } else { 0 }
    }

    (restarts, doubts) = (activity.restarts.size, activity.doubts)
    if restarts > 0 or doubts > 0 {
      tallies.push(Tally { inverter, restarts, alone: alone[inverter], doubts })
    }
  }

  tallies.sort_by(tally => (-tally.alone, -tally.restarts, tally.inverter))
  tallies
}
