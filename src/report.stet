// Sums up the whole site for a period, with no input or output.
import ./history { Entry }
import ./period { Period }

// What a period takes in of one inverter's history. The restarts are oldest first, and to the
// second.
pub data Activity { address: Text, heard: Moment, restarts: List<Moment> = [], doubts: Size = 0 }

// A long history can be given in parts, oldest first.
pub fn Activity.take_in(edit self, entries: [Entry], period: Period) {
  for entry in entries {
    if not period.has(entry.at) { continue }
    match entry.event {
      :restart(_) => @restarts.push(entry.at.round_down(1s))
      :doubt(_) => @doubts += 1
      :already_running | :withdrawn | :rollover | :counter_jump => {}
    }
  }
}

// An inverter's position in the site, which is a list in the order of the addresses.
pub type Position = Size

pub data Tally { inverter: Position, restarts: Size, alone: Size, doubts: Size }

pub data Report { tallies: List<Tally>, silent: List<Position> }

pub fn Report.new(site: [Activity], period: Period) -> Report {
  var silent = List<Position>()
  for inverter, activity in site {
    if period.begins_after(activity.heard) { silent.push(inverter) }
  }

  Report { tallies: rank(site), silent }
}

// The inverters that have anything to show, with the most suspect first.
fn rank(site: [Activity]) -> List<Tally> {
  var tallies = List<Tally>()
  for inverter, activity in site {
    (restarts, doubts) = (activity.restarts.size, activity.doubts)
    if restarts > 0 or doubts > 0 {
      tallies.push(Tally { inverter, restarts, alone: restarts, doubts })
    }
  }

  tallies.sort_by(tally => (-tally.alone, -tally.restarts, tally.inverter))
  tallies
}
