// What an inverter's history is made of.
import ./timing { Start }

// Why it isn't clear whether an inverter restarted.
pub table Doubt       | message: Str {
  late_or_restart     | "either a trap was delayed, or it restarted again within seconds"
  fell_back           | "its timestamp fell back, to a start from before it was last heard"
  off_pace            | "its timestamp doesn't match the time that has passed"
  start_without_reset | "it sent a start trap, but its timestamp didn't reset"
  missed_run          | "a late trap shows that it also started before the restart above"
  stuck_at_zero       | "its timestamp is stuck at 0, so a restart can't be seen"
}

pub type Event =
  | already_running  // the start that came before the inverter's first trap
  | restart(Start?)  // This holds none until the restart's announcement arrives.
  | withdrawn        // It looked like a restart, but the counter from before it kept running.
  | rollover
  | counter_jump  // The timestamp skipped ahead or stood still, and then ran on from there.
  | doubt(Doubt)

pub data Entry { at: Moment, event: Event }
