// Sums up the whole site for a period, with no input or output.
import ./history { Entry }
import ./period { Period }

// Restarts are together if they're this close, and are of at least this many inverters.
const together_gap = 60s
const together_size = 3

// One inverter's restarts are a loop if they're this close, and there are at least this many.
const loop_gap = 120s
const loop_size = 3

// What a period takes in of one inverter's history. The restarts are oldest first, and to the
// second.
pub data Activity { address: Text, heard: Moment, restarts: List<Moment> = [], doubts: Size = 0 }

// A long history can be given in parts, oldest first.
pub fn Activity.take_in(edit self, entries: [Entry], period: Period) {
  for entry in entries {
    if not period.has(entry.at) { continue }
    match entry.event {
      :restart(_) => @restarts.push(entry.at.round_down(1s))
      :doubt(_) => @doubts += 1
      :already_running | :withdrawn | :rollover | :counter_jump => {}
    }
  }
}

// An inverter's position in the site, which is a list in the order of the addresses.
pub type Position = Size

pub data Tally { inverter: Position, restarts: Size, alone: Size, doubts: Size }

pub data Restart { at: Moment, inverter: Position }

pub type Kind = together | boot_loop

// Its restarts are in time order.
pub data Group { kind: Kind, restarts: List<Restart> }

pub data Report { tallies: List<Tally>, groups: List<Group>, silent: List<Position> }

pub fn Report.new(site: [Activity], period: Period) -> Report {
  (together, alone) = find_together(timeline(site), site.size)

  // The sort is stable, so on a tie "together" comes first, and then the loops by address.
  groups = (together + find_loops(site)).sorted_by(group => group.restarts[0].at)

  var silent = List<Position>()
  for inverter, activity in site {
    if period.begins_after(activity.heard) { silent.push(inverter) }
  }

  Report { tallies: rank(site, alone), groups, silent }
}

fn restarts_of(site: [Activity], inverter: Position) -> List<Restart> {
  site[inverter].restarts.map(at => Restart { at, inverter })
}

// The whole site's restarts, in time order.
fn timeline(site: [Activity]) -> List<Restart> {
  var restarts = List<Restart>()
  for inverter in 0..site.size { restarts.append(restarts_of(site, inverter)) }

  restarts.sort_by_int(restart => restart.at.seconds())
  restarts
}

// Returns the groups, and how many of each inverter's restarts are in none of them.
fn find_together(restarts: [Restart], site_size: Size) -> (List<Group>, List<Size>) {
  var groups = List<Group>(), alone = List.filled(site_size, Size(0))
  for piece in cut(restarts, together_gap) {
    if inverters_of(piece).size >= together_size {
      groups.push(Group { kind: :together, restarts: piece })
    } else {
      for restart in piece { alone[restart.inverter] += 1 }
    }
  }

  (groups, alone)
}

fn find_loops(site: [Activity]) -> List<Group> {
  var loops = List<Group>()
  for inverter in 0..site.size {
    for piece in cut(restarts_of(site, inverter), loop_gap) {
      if piece.size >= loop_size { loops.push(Group { kind: :boot_loop, restarts: piece }) }
    }
  }

  loops
}

// Cuts wherever two neighbors are further apart than the gap.
fn cut(restarts: [Restart], gap: Duration) -> List<List<Restart>> {
  var pieces = List<List<Restart>>(), start = 0
  for last in 0..restarts.size {
    end = last + 1
    if end == restarts.size or restarts[end].at - restarts[last].at > gap {
      pieces.push(copy restarts[start..end])
      start = end
    }
  }

  pieces
}

// Each is there once, in the order of the addresses.
pub fn inverters_of(restarts: [Restart]) -> List<Position> {
  var inverters = restarts.map(restart => restart.inverter)
  inverters.sort()
  inverters.dedup()
  inverters
}

// The inverters that have anything to show, with the most suspect first.
fn rank(site: [Activity], alone: [Size]) -> List<Tally> {
  var tallies = List<Tally>()
  for inverter, activity in site {
    (restarts, doubts) = (activity.restarts.size, activity.doubts)
    if restarts > 0 or doubts > 0 {
      tallies.push(Tally { inverter, restarts, alone: alone[inverter], doubts })
    }
  }

  tallies.sort_by(tally => (-tally.alone, -tally.restarts, tally.inverter))
  tallies
}
