// Plays out an inverter's life, with a drifting clock and a bad network, and compares the saved
// history with what really happened. The world here uses none of the collector's timing code.
import ./state { Arrival, State }
import ./timing { Start }

const turn: Duration = 10ms * (1 << 32)

type Delay = Int where 0 <= it <= 30_000      // in milliseconds
type Drift = Int where -1_000 <= it <= 1_000  // in parts per million
type Count = Int where 0 <= it <= 60
type Fate = lost | delivered(Delay) | duplicated(Delay, Delay)

type Step =
  | wait_seconds(Count)
  | wait_hours(Count)
  | report(Fate)
  | restart(start: Start, seconds_to_boot: Count, fate: Fate)

// Which traps the network holds for more than 2 s: those with a timestamp of up to 25 s, those with
// one over a minute, or any.
type Trouble = early | later | any_trap

data Delivery { arrival: Arrival, run: Int }

type World {
  drift: Drift,
  trouble: Trouble,
  now: Moment,
  starts: List<Moment>,
  deliveries: List<Delivery> = [],
}

fn World.uptime(self) -> Duration {
  elapsed = @now - @starts[@starts.size - 1]
  elapsed + elapsed / 1_000_000 * @drift
}

fn World.send(edit self, start: Start?, fate: Fate) {
  delays: List<Int> = match fate {
    :lost => []
    :delivered(delay) => [delay]
    :duplicated(first, second) => [first, second]
  }

  ticks = u32.wrap(@uptime() / 10ms)
  is_troubled = match @trouble {
    :early => 10ms * ticks <= 25s
    :later => 10ms * ticks > 1m
    :any_trap => true
  }

  for delay in delays {
    at = @now + 1ms * (if is_troubled { delay } else { delay % 2_000 })
    arrival = Arrival { inverter: "a", at, ticks, start, summary: "{start is none}" }
    @deliveries.push(Delivery { arrival, run: @starts.size - 1 })
  }
}

// Timing can't show a restart that comes just when an earlier counter starts or rolls over. The
// tracker's own tests have those cases. If the announcement is lost, months of silence may follow,
// whose drift would hide a run of a few hours.
fn World.is_near_a_zero(self, announcement: Fate) -> Bool {
  shortest_run = if announcement is :lost { 12h } else { 90s }
  (@now - @starts[@starts.size - 1]) < shortest_run or (@starts[0] + turn - @now).abs() < 24h
}

fn World.take_step(edit self, step: Step) {
  match step {
    :wait_seconds(count) => @now += 1s * count
    :wait_hours(count) => @now += 1h * count
    :report(fate) => @send(none, fate)
    :restart(start, seconds_to_boot, fate) => {
      while @is_near_a_zero(fate) { @now += 30s }
      @starts.push(@now)
      @now += 1s * seconds_to_boot
      @send(start, fate)
    }
  }
}

type Steps = List<Step> where it.size <= 60

test "each restart that's heard from is counted once, at the right time" (
  steps: Steps,
  drift: Drift,
  trouble: Trouble,
  hours_to_rollover: Count,
) {
  now = Moment.from_seconds(1_800_000_000)
  var world = World { drift, trouble, now, starts: [now - turn + 1h * hours_to_rollover] }
  world.send(none, :delivered(0))
  for step in steps { world.take_step(step) }

  var state = State(), heard_runs: List<Int> = [0]
  for delivery in world.deliveries.sorted_by(it => it.arrival.at) {
    expect state.record(delivery.arrival)
    if delivery.run > heard_runs[heard_runs.size - 1] { heard_runs.push(delivery.run) }
  }

  entries = state.history.all().values()
  expect entries.map(it => it.at).is_sorted()

  restarts = entries.filter(it => it.event is :restart(_))
  expect state.inverters.get("a")?.restarts == restarts.size
  expect restarts.size == heard_runs.size - 1
  for index, restart in restarts {
    run = heard_runs[index + 1]
    first_heard = world.deliveries.filter(it => it.run == run).map(it => it.arrival.at).min()
    silence = (first_heard else panic("the run was heard from")) - world.starts[run]
    expect (restart.at - world.starts[run]).abs() <= 30s + silence / 1_000 + 20ms
  }
}
