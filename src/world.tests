// Plays out an inverter's life, with a drifting clock and a bad network, and compares the saved
// history with what really happened. The world here uses none of the collector's timing code.
import ./history { Entry }
import ./state { Arrival, State }
import ./timing { Start }

const turn: Duration = 10ms * (1 << 32)

type Delay = Int where 0 <= it <= 30_000      // in milliseconds
type Drift = Int where -1_000 <= it <= 1_000  // in parts per million
type Count = Int where 0 <= it <= 60
type Fate = lost | delivered(Delay) | duplicated(Delay, Delay)

type Step =
  | wait_seconds(Count)
  | wait_hours(Count)
  | report(Fate)
  | restart(start: Start, seconds_to_boot: Count, fate: Fate)

type Steps = List<Step> where it.size <= 60

// Which traps the network holds for more than 2 s: none, those with a timestamp of up to 25 s,
// those with one over a minute, or any.
type Trouble = calm | early | later | any_trap

fn trap_at(at: Moment, ticks: u32, start: Start?) -> Arrival {
  Arrival { inverter: "a", at, ticks, start, summary: start?.name else "status" }
}

// An ordinary trap with 0 looks stuck if the one that arrived before it had 0 too.
fn looks_stuck(trap: Arrival, previous: read Arrival?) -> Bool {
  trap.start is none and trap.ticks == 0 and previous?.ticks == 0
}

data Delivery { arrival: Arrival, run: Int, delay: Duration }

fn Delivery.sent(self) -> Moment { @arrival.at - @delay }

// `announcement` is none if it was lost.
data Run { began: Moment, announcement: Start? }

type World {
  drift: Drift,
  trouble: Trouble,
  shortest_run: Duration,
  now: Moment,
  runs: List<Run>,
  deliveries: List<Delivery> = [],
}

fn live(
  steps: [Step],
  drift: Drift,
  trouble: Trouble,
  hours_to_rollover: Count,
  shortest_run: Duration,
) -> World {
  now = Moment.from_seconds(1_800_000_000)
  first = Run { began: now - turn + 1h * hours_to_rollover, announcement: none }
  var world = World { drift, trouble, shortest_run, now, runs: [first] }
  world.send(none, :delivered(0))
  for step in steps { world.take_step(step) }

  world
}

fn World.began(self) -> Moment { @runs[@runs.size - 1].began }

fn World.uptime(self, run: Int, at: Moment) -> Duration {
  elapsed = at - @runs[run].began
  elapsed + elapsed / 1_000_000 * @drift
}

fn World.send(edit self, start: Start?, fate: Fate) {
  delays: List<Int> = match fate {
    :lost => []
    :delivered(delay) => [delay]
    :duplicated(first, second) => [first, second]
  }

  run = @runs.size - 1
  ticks = u32.wrap(@uptime(run, @now) / 10ms)
  is_troubled = match @trouble {
    :calm => false
    :early => 10ms * ticks <= 25s
    :later => 10ms * ticks > 1m
    :any_trap => true
  }

  for drawn in delays {
    delay = 1ms * (if is_troubled { drawn } else { drawn % 2_000 })
    @deliveries.push(Delivery { arrival: trap_at(@now + delay, ticks, start), run, delay })
  }
}

// An ordinary trap arrives now, which that run sent at an earlier time.
fn World.deliver_late(edit self, run: Int, sent: Moment) {
  arrival = trap_at(@now, u32(@uptime(run, sent) / 10ms), none)
  @deliveries.push(Delivery { arrival, run, delay: @now - sent })
}

// A copy of that trap arrives now.
fn World.deliver_again(edit self, original: Delivery) {
  arrival = Arrival { ..original.arrival, at: @now }
  @deliveries.push(Delivery { arrival, run: original.run, delay: @now - original.sent() })
}

// The deliveries in the order that they arrive, each with whether it then looks stuck.
fn World.arrivals(self) -> List<(Delivery, Bool)> {
  ordered = @deliveries.sorted_by(it => it.arrival.at)
  List.filled_by(ordered.size, i => {
    (copy ordered[i], looks_stuck(ordered[i].arrival, ordered.get(i - 1)?.arrival))
  })
}

// What's saved once every trap has arrived.
fn World.recorded(self) -> State {
  var state = State()
  for (delivery, _) in @arrivals() { expect state.record(delivery.arrival) }

  state
}

// The last trap to be sent that doesn't look stuck when it arrives.
fn World.last_heard(self) -> Delivery {
  var last = @deliveries[0]
  for (delivery, is_stuck) in @arrivals() {
    if delivery.sent() >= last.sent() and delivery.run >= last.run and not is_stuck {
      last = delivery
    }
  }

  last
}

// In a long enough silence, drift would hide a short run. So a run that hasn't been heard from gets
// a trap through just before then: after 4 hours if the run before it took 90 s. A timestamp
// that looks stuck doesn't count as hearing from it.
fn World.wait(edit self, time: Duration) {
  end = @now + time
  last = @last_heard()
  if last.run < @runs.size - 1 {
    gap = @began() - @runs[last.run].began
    deadline = max(last.sent() + (gap * 99 / 100 - 61s) * 490, @now)
    if deadline < end and gap >= 90s {
      @now = deadline
      @send(none, :delivered(30_000))
    }
  }

  @now = end
}

// Timing can't show a restart that comes just when an earlier counter starts or rolls over. The
// tracker's own tests have the rollovers.
fn World.is_near_a_zero(self) -> Bool {
  @now - @began() < @shortest_run or (@runs[0].began + turn - @now).abs() < 24h
}

fn World.take_step(edit self, step: Step) {
  match step {
    :wait_seconds(count) => @wait(1s * count)
    :wait_hours(count) => @wait(1h * count)
    :report(fate) => @send(none, fate)
    :restart(start, seconds_to_boot, fate) => {
      while @is_near_a_zero() { @now += 30s }
      @runs.push(Run { began: @now, announcement: if fate is :lost { none } else { start } })
      @now += 1s * seconds_to_boot
      @send(start, fate)
    }
  }
}

// Returns the history as a technician sees it, once it has been checked against the counts.
fn shown(state: State) -> List<Entry> {
  inverter = state.inverters.get("a") else panic("the inverter has been heard")
  var entries = state.history.all().values()
  expect inverter.restarts == entries.count(it => it.event is :restart(_))
  expect inverter.doubts == entries.count(it => it.event is :doubt(_))

  if inverter.tracker.open_doubt() is some(doubt) { entries.push(doubt) }
  expect entries.map(it => it.at).is_sorted()
  entries
}

fn restart_times(state: State) -> List<Moment> {
  shown(state).filter(it => it.event is :restart(_)).map(it => it.at)
}

// ## Traps that come in time

test "each restart that's heard from is counted once, at the right time and as what it was" (
  steps: Steps,
  drift: Drift,
  trouble: Trouble,
  hours_to_rollover: Count,
) {
  world = live(steps, drift, trouble, hours_to_rollover, shortest_run: 90s)

  // A run's opening is the first of its traps to arrive, unless a later run's has overtaken it.
  // A trap that looks stuck opens nothing, and leaves one doubt until the next opening.
  var state = State(), openings = List<Delivery>(), has_rolled_over = false
  var heard_runs = Set<Int>(), stuck_after = Map<Int, Moment>()
  first_turn = world.uptime(0, world.deliveries[0].arrival.at) / turn
  for (delivery, is_stuck) in world.arrivals() {
    expect state.record(delivery.arrival)
    if not is_stuck { heard_runs.add(delivery.run) }
    if delivery.run > (openings.last()?.run else 0) {
      if not is_stuck {
        openings.push(delivery)
      } else if not stuck_after.has(openings.size) {
        stuck_after[openings.size] = delivery.arrival.at
      }
    }

    turns = world.uptime(0, delivery.sent()) / turn
    if openings.is_empty() and turns > first_turn { has_rolled_over = true }
    expect state.inverters.get("a")?.restarts == openings.size
  }

  entries = shown(state)
  for index, restart in entries.filter(it => it.event is :restart(_)) {
    run = world.runs[openings[index].run]
    silence = openings[index].arrival.at - run.began

    // History can't go back to before that doubt.
    date = max(run.began, stuck_after.get(index) else run.began)
    expect (restart.at - date).abs() <= 30s + silence / 1_000 + 20ms
    expect restart.event == :restart(run.announcement)
  }

  // Only a delayed trap with a timestamp near zero could be from a quick restart.
  doubts = entries.count(it => it.event is :doubt(:late_or_restart))
  expect doubts <= world.deliveries.count(it => it.delay > 2s and 10ms * it.arrival.ticks < 33s)

  // Runs that were heard from too late to be counted leave a doubt, at the restart that overtook
  // them.
  var overtakers = 0, before = 0
  for opening in openings {
    if heard_runs.any(run => before < run < opening.run) { overtakers += 1 }
    before = opening.run
  }

  expect entries.count(it => it.event is :doubt(:missed_run)) == overtakers
  expect entries.count(it => it.event is :doubt(:stuck_at_zero)) == stuck_after.size

  rollovers = entries.count(it => it.event is :rollover)
  expect rollovers == if has_rolled_over { 1 } else { 0 }
  expect entries[0].event is :already_running
  expect entries.size == 1 + openings.size + doubts + overtakers + stuck_after.size + rollovers
}

test "however short the runs are, no restart is invented or withdrawn" (
  steps: Steps,
  drift: Drift,
  trouble: Trouble,
  hours_to_rollover: Count,
) {
  world = live(steps, drift, trouble, hours_to_rollover, shortest_run: 0s)
  var state = State(), heard_runs = Set.of([0]), announced_runs = Set<Int>(), fooled = 0
  for (delivery, _) in world.arrivals() {
    before = state.inverters.get("a")?.restarts else 0
    expect state.record(delivery.arrival)
    restarts = state.inverters.get("a")?.restarts else 0

    // The one exception is a new start trap that a later run's start trap has overtaken.
    if delivery.arrival.start is not none and not announced_runs.has(delivery.run) {
      if announced_runs.any(run => run > delivery.run) and restarts > before { fooled += 1 }
      announced_runs.add(delivery.run)
    }

    heard_runs.add(delivery.run)
    expect restarts - fooled < heard_runs.size
  }

  expect not shown(state).any(it => it.event is :withdrawn)
}

// Gets each announcement through, and has the inverter run for 6 s after it.
fn announced(step: Step) -> List<Step> {
  :restart(start, seconds_to_boot, fate) = step else return [step]
  [
    :restart(start, seconds_to_boot, if fate is :lost { :delivered(0) } else { fate }),
    :wait_seconds(6),
  ]
}

test "on a calm network, every start that's announced is counted or doubted" (
  steps: Steps,
  drift: Drift,
  hours_to_rollover: Count,
) {
  world = live(steps.flat_map(announced), drift, :calm, hours_to_rollover, shortest_run: 0s)
  state = world.recorded()

  // The traps of two short runs can also get mixed up, and raise a doubt of their own. So each
  // start is looked for by its time.
  entries = shown(state).filter(it => it.event is :restart(_) | :doubt(_))
  for run in 1..world.runs.size {
    announcement = world.deliveries.first_where(it => it.run == run) else panic("it was announced")
    sent = announcement.sent()
    expect entries.any(it => world.runs[run].began - 100ms <= it.at <= sent + 2100ms)
  }
}

// ## Copies that come too late

type Pause = seconds(Count) | minutes(Count) | two_hours

// After a pause, a gateway sends one of the current run's traps again.
data Repeat { pause: Pause, choice: Count }

// README.md gives this bound.
type Repeats = List<Repeat> where it.size <= 32
type FewSteps = List<Step> where it.size <= 8

// The inverter goes about its business, then copies come, and then it sends a new trap.
data Spell { steps: FewSteps, repeats: Repeats, delay: Delay }

type Spells = List<Spell> where it.size <= 4

fn Pause.length(self) -> Duration {
  match self {
    :seconds(count) => 1s * count
    :minutes(count) => 1m * count
    :two_hours => 2h
  }
}

// Returns the trap that shows that the run has kept going.
fn World.live_through(edit self, spell: Spell) -> Arrival {
  for step in spell.steps { @take_step(step) }

  // The run has to be heard in time, and a timestamp of 0 may only look stuck.
  @send(none, :delivered(0))
  if @now == @began() {
    @now += 1s
    @send(none, :delivered(0))
  }

  originals = @deliveries.filter(it => it.run == @runs.size - 1)

  // A copy that came any sooner could be from a restart, for all that a later timestamp can show.
  pauses = spell.repeats.sum(it => it.pause.length().seconds())
  age = min(@uptime(@runs.size - 1, @now), 30 * 24h)
  @now += 100s + (age + 1s * pauses) / 490
  for repeat in spell.repeats {
    @now += repeat.pause.length()
    @deliver_again(originals[repeat.choice % originals.size])
  }

  @now += 5m
  @send(none, :delivered(spell.delay))
  @deliveries[@deliveries.size - 1].arrival
}

test "once a timestamp has run through copies, just the real restarts are counted" (
  spells: Spells,
  drift: Drift,
  trouble: Trouble,
) {
  opening: Step = :restart(:cold, 1, :delivered(0))
  var world = live([opening], drift, trouble, hours_to_rollover: 60, shortest_run: 90s)
  var witnesses = List<Arrival>()
  for spell in spells { witnesses.push(world.live_through(spell)) }

  // A real restart is in the history from when its run is first heard, by a trap that doesn't look
  // stuck.
  var state = State(), real_restarts = List<Moment>(), before = List<Entry>()
  var newest = 0, up_since = Moment.epoch()
  for (delivery, is_stuck) in world.arrivals() {
    expect state.record(delivery.arrival)
    if delivery.run > newest and not is_stuck {
      newest = delivery.run
      up_since = delivery.arrival.at - 10ms * delivery.arrival.ticks
      real_restarts.push(restart_times(state).last() else panic("a restart was missed"))
    }

    if not witnesses.has(delivery.arrival) { continue }
    expect restart_times(state) == real_restarts
    expect state.inverters.get("a")?.tracker.run.started == up_since

    // Every entry is still in its place.
    saved = state.history.all().values()
    expect saved[..before.size].map(it => it.at) == before.map(it => it.at)
    before = saved
  }
}

// ## Late traps whose originals were lost

// It comes `pause` seconds after the trap that's ahead of it in the row, and `lateness` seconds
// later than the gateway's quickest repeat would.
data Straggler { place: Count, pause: Count, lateness: Count }

// README.md gives these bounds. A late trap that passes for a restart is one of the 32.
type Stragglers = List<Straggler> where it.size <= 2
type Row = List<Count> where it.size <= 30

// Any sooner, and delay and drift could explain a false start for as long as these rows last.
const quickest_repeat = 36s

test "wherever late traps come in a row of copies, they keep no restart counted" (
  pauses: Row,
  stragglers: Stragglers,
  first_delay: Delay,
  next_delay: Delay,
  drift: Drift,
) {
  opening: Step = :restart(:cold, 1, :delivered(first_delay))
  var world = live([opening], drift, :any_trap, hours_to_rollover: 60, shortest_run: 90s)
  original = world.deliveries[1]
  world.now += quickest_repeat
  for place in 0..=pauses.size {
    for straggler in stragglers.filter(it => it.place % (pauses.size + 1) == place) {
      world.now += 1s * straggler.pause
      sent = world.now - quickest_repeat - 1s * straggler.lateness
      world.deliver_late(original.run, max(sent, world.began()))
    }

    if pauses.get(place) is some(pause) {
      world.now += 1s * pause
      world.deliver_again(original)
    }
  }

  // A trap with the longest delay could be from a false run too, so the last has none.
  for delay in [next_delay, 0] {
    world.now += 1m
    world.send(none, :delivered(delay))
  }

  state = world.recorded()
  began = original.arrival.at - 10ms * original.arrival.ticks
  expect restart_times(state) == [began]
  expect state.inverters.get("a")?.tracker.run.started == began
}

// ## One trap from before a restart

// When it's sent, in seconds from the first of three starts, which are 600 s and 90 s apart.
type Sending = Int where 2 <= it < 690
type Prompt = List<Delay> where it.size <= 5

test "however late one trap is, the restarts that came after it was sent end up counted" (
  sending: Sending,
  delays: (Delay, Delay, Delay),
  backers: Prompt,
  pause: Count,
  drift: Drift,
) {
  var world = live([], drift, :any_trap, hours_to_rollover: 60, shortest_run: 90s)
  for (delay, length) in [(delays.0, 599s), (delays.1, 89s), (delays.2, 0s)] {
    world.take_step(:restart(:cold, 1, :delivered(delay)))
    world.now += length
  }

  starts = world.deliveries[1..].map(it => it.arrival.at - 10ms * it.arrival.ticks)
  for delay in backers {
    world.now += 1m + 1s
    world.send(none, :delivered(delay))
  }

  world.now += 31s + 1s * pause
  sent = world.runs[1].began + 1s * sending
  run = if sent < world.runs[2].began { 1 } else { 2 }
  world.deliver_late(run, sent)

  // It takes two new traps, and one of these may have the same bytes as the late one.
  for _ in 0..3 {
    world.now += 1m
    world.send(none, :delivered(0))
  }

  state = world.recorded()
  expect restart_times(state) == starts

  // Until the last restart is borne out, a trap of the first run's can look just like the second
  // run going on. README.md gives that limit.
  if run == 2 or backers.size >= 3 {
    expect not shown(state).any(it => it.event is :withdrawn and starts.has(it.at))
  }
}

// ## A timestamp that doesn't move

data Beat { pause: Pause, start: Start? }

test "an inverter that's stuck at 0 gets a restart for each start trap, and one doubt after it" (
  beats: List<Beat>,
) {
  var state = State(), now = Moment.from_seconds(1_800_000_000)
  var restarts: List<Moment> = [now], doubts = List<Moment>(), was_start = true
  expect state.record(trap_at(now, 0, :cold))
  for beat in beats {
    now += 31s + beat.pause.length()
    expect state.record(trap_at(now, 0, beat.start))
    if beat.start is not none { restarts.push(now) } else if was_start { doubts.push(now) }
    was_start = beat.start is not none
  }

  expect restart_times(state) == restarts
  expect shown(state).filter(it => it.event is :doubt(:stuck_at_zero)).map(it => it.at) == doubts
  expect shown(state).size == restarts.size + doubts.size
}

test "whatever came before, an ordinary trap with 0 after another 0 adds no restart" (
  traps: List<(Beat, u32?)>,
) {
  var state = State(), now = Moment.from_seconds(1_800_000_000), previous: Arrival? = none
  var restarts = List<Moment>(), dates = List<Moment>()
  for (beat, timestamp) in traps {
    now += beat.pause.length()
    trap = trap_at(now, timestamp else 0, beat.start)
    expect state.record(trap)
    if looks_stuck(trap, previous) {
      expect restart_times(state) == restarts
      expect shown(state).map(it => it.at).first_items(dates.size) == dates
    }

    previous = trap
    restarts = restart_times(state)
    dates = shown(state).map(it => it.at)
  }
}
