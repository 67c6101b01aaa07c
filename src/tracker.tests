import ./timing { Start }

const turn: Duration = 10ms * (1 << 32)

fn at(time: Duration) -> Moment { Moment.from_seconds(1_800_000_000) + time }

// An ordinary trap that arrives at this time, from an inverter that had been up this long.
fn trap(arrived: Duration, uptime: Duration) -> Sighting {
  Sighting { arrived: at(arrived), ticks: u32.wrap(uptime / 10ms) }
}

fn cold(arrived: Duration, uptime: Duration) -> Sighting {
  Sighting { ..trap(arrived, uptime), start: :cold }
}

fn warm(arrived: Duration, uptime: Duration) -> Sighting {
  Sighting { ..trap(arrived, uptime), start: :warm }
}

fn again(original: Sighting) -> Sighting { Sighting { ..original, is_copy: true } }

fn entry(time: Duration, event: Event) -> Entry { Entry { at: at(time), event } }

fn is_start(it: Entry) -> Bool { it.event is :restart(_) | :already_running }

// The verdicts leave out the first trap's.
data Story { verdicts: List<Verdict> = [], history: List<Entry> }

fn play(traps: [Sighting]) -> Story {
  (first, opening) = begin(traps[0])
  var tracker = copy first, story = Story { history: opening.added }
  for sighting in traps[1..] {
    outcome = tracker.observe(sighting)
    story.verdicts.push(outcome.verdict)
    var start = story.history.size
    for revision in outcome.revised {
      start = story.history[..start].find_last_where(is_start) else panic("a run has a start")
      if revision is some(event) { story.history[start].event = event }
    }

    story.history.extend(outcome.added)
  }

  if tracker.open_doubt() is some(doubt) { story.history.push(doubt) }
  story
}

test "an announced restart is dated by its timestamp" {
  story = play([trap(0s, 5h), warm(1h, 4s), trap(2h, 1h + 4s)])
  expect story.verdicts == [:restart, :in_order]
  expect story.history == [entry(-5h, :already_running), entry(1h - 4s, :restart(:warm))]
}

test "a restart whose announcement is lost is counted, even if the timestamp went up" {
  uptime = each(1s, 10h)
  story = play([cold(1s, 1s), trap(1h, 1h), trap(24h, uptime)])
  expect story.history == [entry(0s, :restart(:cold)), entry(24h - uptime, :restart(none))]
}

test "an announcement that's overtaken doesn't count again" {
  traps = [trap(0s, 5h), trap(1h + 3s, 3s), cold(1h + 20s, 1s), trap(1h + 1m, 1m)]
  story = play(traps)
  expect story.verdicts == [:restart, :announcement, :in_order]
  expect story.history[1..] == [entry(1h, :restart(:cold))]

  // Until the last trap, it could also have been from a second restart.
  expect play(traps[..3]).history[1..]
    == story.history[1..] + [entry(1h + 20s, :doubt(:late_or_restart))]
}

test "an announcement counts though it has the same delay as a doubtful trap" {
  story = play([trap(0s, 5h), trap(1h, 0s), again(trap(1h + 5s, 0s)), cold(1h + 6s, 0s)])
  expect story.history[1..]
    == [entry(1h, :restart(:cold)), entry(1h + 5s, :doubt(:late_or_restart))]
}

test "a run doesn't take the announcement of the one before it, and then count its own" {
  story = play([cold(31s, 31s), trap(32s, 1s), again(cold(33s, 31s)), warm(33s, 1s)])
  expect story.history == [entry(0s, :restart(:cold)), entry(31s, :restart(:warm))]
}

test "an inverter's first start counts once it's announced" {
  expect play([trap(3s, 3s), cold(3s, 1s)]).history == [entry(0s, :restart(:cold))]
  expect play([trap(3s, 3s), cold(5s, 1s), trap(1m, 1m)]).history == [entry(0s, :restart(:cold))]
}

test "duplicates and late traps aren't counted" {
  story = play([
    cold(1s, 1s),
    again(cold(2s, 1s)),
    trap(20s, 20s),
    again(trap(25s, 20s)),
    trap(26s, 10s),
    trap(1h, 1h),
    again(trap(1h + 10m, 1h)),
  ])
  expect story.verdicts == [:duplicate, :in_order, :duplicate, :late, :in_order, :duplicate]
  expect story.history == [entry(0s, :restart(:cold))]
}

test "a late trap from before a restart doesn't make the next one look like another" {
  story = play([trap(0s, 5h), cold(11s, 1s), trap(20s, 5h + 5s), trap(30s, 20s)])
  expect story.verdicts == [:restart, :late, :in_order]
}

test "a run whose traps are all overtaken by the next run's leaves one doubt" {
  late = [cold(1h + 5s, 50s), trap(1h + 6s, 52s)]
  story = play([trap(0s, 5h), warm(1h + 1s, 1s)] + late + [trap(1h + 1m, 1m)])
  expect story.history[1..] == [entry(1h, :restart(:warm)), entry(1h, :doubt(:missed_run))]
}

test "the same announcement counts again when it's too late to be a duplicate" {
  story = play([cold(0s, 0s), again(cold(31s, 0s)), cold(24h, 0s)])
  expect story.history.map(it => it.at) == [at(0s), at(31s), at(24h)]
}

test "a second announcement shows a restart within seconds" {
  story = play([cold(1s, 1s), trap(4s, 4s), warm(6s, 1s)])
  expect story.history == [entry(0s, :restart(:cold)), entry(5s, :restart(:warm))]
}

test "a rollover isn't counted, and nor is a late trap from before it" {
  story =
    play([trap(0s, turn - 1m), trap(65s, turn + 5s), trap(70s, turn - 5s), trap(2m, turn + 1m)])
  expect story.verdicts == [:in_order, :late, :in_order]
  expect story.history[1..] == [entry(65s, :rollover)]
}

test "a restart near a rollover is counted" {
  expect play([trap(0s, turn - 1h), trap(30m, 5s)]).verdicts == [:restart]
  expect play([trap(0s, turn - 1h), trap(2h, 5s)]).verdicts == [:restart]

  // Only the announcement tells this one from the rollover.
  story = play([trap(0s, turn - 1h), cold(1h + 5s, 5s), again(cold(1h + 6s, 5s))])
  expect story.verdicts == [:restart, :duplicate]
}

test "a start trap without a reset is doubtful" {
  story = play([cold(0s, 0s), warm(1h, 1h), again(warm(1h + 1s, 1h))])
  expect story.history[1..] == [entry(1h, :doubt(:start_without_reset))]
}

test "a warm start that leaves the timestamp running is doubtful, even as a run's first trap" {
  doubt: Event = :doubt(:start_without_reset)
  expect play([warm(0s, 200 * 24h)]).history
    == [entry(-200 * 24h, :already_running), entry(0s, doubt)]
  expect play([cold(0s, 0s), warm(24h, 5h)]).history[1..]
    == [entry(19h, :restart(none)), entry(24h, doubt)]
}

test "a cold start that's slow to be announced still counts" {
  expect play([cold(15m, 15m), cold(24h + 15m, 15m)]).history
    == [entry(0s, :restart(:cold)), entry(24h, :restart(:cold))]
}

test "a trap that nothing explains is doubtful" {
  expect play([cold(0s, 0s), again(cold(10s, 0s))]).verdicts == [:doubtful(:late_or_restart)]
  expect play([trap(0s, 5h), trap(1s, 1h)]).verdicts == [:doubtful(:fell_back)]
  expect play([trap(0s, 5h), trap(1s, 6h)]).verdicts == [:doubtful(:off_pace)]
}

test "a steady delay isn't taken for a restart" {
  story = play([cold(0s, 0s), trap(1m + 5s, 1m), trap(2m + 5s, 2m)])
  expect story.verdicts == [:in_order, :in_order]

  // Here the first trap to be delayed was sent in the same tick as the announcement.
  expect play([cold(0s, 0s), trap(2103ms, 0s), trap(32_133ms, 30s)]).history.size == 1
}

test "a doubt is dropped when the old counter turns out to be running" {
  stray = each(again(cold(10s, 0s)), trap(40s, 6h))
  expect play([cold(0s, 0s), stray]).history.size == 2
  expect play([cold(0s, 0s), stray, trap(1m, 1m)]).history == [entry(0s, :restart(:cold))]
}

test "a trap from just before a quick restart doesn't clear the doubt about it" {
  story = play([cold(0s, 0s), again(cold(10s, 0s)), trap(11s, 9900ms), trap(70s, 1m)])
  expect story.history[1..] == [entry(10s, :doubt(:late_or_restart))]
}

test "a backlog of very late traps leaves one doubt, and then none" {
  backlog = [trap(0s, 5h), trap(1s, 1h), trap(1s, 1h + 1s), trap(1s, 2h), trap(2s, 3h)]
  expect play(backlog).history[1..] == [entry(1s, :doubt(:fell_back))]
  expect play(backlog[..] + [trap(1m, 5h + 1m)]).history.size == 1
}

test "a quick restart stays in doubt, since a steady delay looks the same" {
  story = play([cold(0s, 0s), again(cold(10s, 0s)), trap(15s, 5s), trap(70s, 1m), trap(130s, 2m)])
  doubtful: Verdict = :doubtful(:late_or_restart)
  expect story.verdicts == [doubtful, doubtful, :in_order, :in_order]
  expect story.history == [entry(0s, :restart(:cold)), entry(10s, :doubt(:late_or_restart))]
}

test "a duplicate isn't counted when a later trap has the same delay" {
  traps = [cold(0s, 0s), again(cold(8s, 0s)), trap(908s, 900s), trap(30m, 30m), trap(45m, 45m)]
  story = play(traps[..each(2..=5)])
  expect story.history == [entry(0s, :restart(:cold)), entry(8s, :doubt(:late_or_restart))]
}

test "a duplicate isn't taken for the announcement of a restart that comes just after it" {
  story = play([cold(0s, 0s), again(cold(30s, 0s)), trap(32s, 1s), warm(41s, 0s), trap(91s, 1m)])
  expect story.history[1..] == [entry(30s, :doubt(:late_or_restart)), entry(31s, :restart(:warm))]
}

test "a trap that only just suits a quick restart better doesn't confirm it" {
  story = play([trap(0s, 0s), again(trap(2103ms, 0s)), trap(1h + 5710ms, 1h)])
  expect story.history[1..] == [entry(2103ms, :doubt(:late_or_restart))]
}

test "a reset is counted even if the trap before it was far too late" {
  story = play([trap(0s, 5h), trap(1s, 5m), trap(61s, 6m)])
  expect story.verdicts == [:doubtful(:fell_back), :confirms_restart]
  expect story.history[1..] == [entry(1s - 5m, :restart(none))]
}

test "an announcement settles a doubt at once" {
  story = play([trap(0s, 5h), trap(1s, 5m), cold(2s, 5m + 1s)])
  expect story.history[1..] == [entry(1s - 5m, :restart(:cold))]
}

test "a counter that jumped or paused is followed, and isn't counted" {
  uptime = each(5h + 30m, 9h)
  story = play([trap(0s, 5h), trap(1h, uptime), trap(2h, uptime + 1h), trap(3h, uptime + 2h)])
  expect story.verdicts == [:doubtful(:off_pace), :confirms_jump, :in_order]
  expect story.history[1..] == [entry(2h, :counter_jump)]
}

test "a doubt that can't be settled stays in the history" {
  opening = [cold(0s, 0s), again(cold(10s, 0s))]
  doubt = entry(10s, :doubt(:late_or_restart))

  // A day's drift hides a difference of ten seconds.
  expect play(opening[..] + [trap(24h, 24h), trap(25h, 25h)]).history[1..] == [doubt]
  expect play(opening[..] + [cold(24h, 0s)]).history[1..] == [doubt, entry(24h, :restart(:cold))]

  // Neither of these two quick restarts can be confirmed.
  story = play(opening[..] + [again(cold(20s, 0s)), trap(80s, 1m)])
  expect story.history[1..] == [doubt, entry(20s, :doubt(:late_or_restart))]
}

test "a doubt that another took the place of stays when that one is confirmed" {
  story = play([trap(0s, 5h), trap(1s, 1h), trap(2s, 5m), trap(62s, 6m)])
  expect story.history[1..] == [entry(2s - 5m, :doubt(:fell_back)), entry(2s - 5m, :restart(none))]
}

test "each start of a fast boot loop is counted or doubted" {
  story = play([cold(0s, 0s), again(cold(20s, 0s)), again(cold(40s, 0s))])
  expect story.history[1..] == [entry(20s, :doubt(:late_or_restart)), entry(40s, :restart(:cold))]

  gap = 1s * each(3..=40)
  starts = List.filled_by(30, i => Sighting { ..cold(gap * i, 0s), is_copy: i > 0 })
  history = play(starts).history
  expect history.map(it => it.at) == starts.map(it => it.arrived)
  expect history.all(it => it.event is :restart(some(:cold)) | :doubt(:late_or_restart))
}

test "a start isn't missed after a late trap from a short run has passed for the next one's" {
  story = play([cold(0s, 0s), warm(20s, 0s), trap(21s, 19s), again(cold(35s, 0s))])
  expect story.history[1..] == [entry(20s, :restart(:warm)), entry(35s, :doubt(:late_or_restart))]
}

test "a delayed trap doesn't hide a restart that comes 45 s after the last" {
  opening = [cold(10s, 10s), trap(50s, 30s)]
  story = play(opening[..] + [each(again(cold(55s, 10s)), trap(55s, 10s)), trap(2m, 75s)])
  expect story.history == [entry(0s, :restart(:cold)), entry(55s, :doubt(:late_or_restart))]
}

test "a late trap just after a rollover raises no doubt, though its run began long before" {
  story = play([trap(0s, turn - 1m), trap(90s, turn + 30s), trap(95s, turn + 15s)])
  expect story.verdicts == [:in_order, :late]
}

test "a stray trap and a possible quick restart don't share a doubt" {
  quick = entry(10s, :doubt(:late_or_restart))
  expect play([cold(0s, 0s), again(cold(10s, 0s)), trap(40s, 6h)]).history[1..]
    == [quick, entry(40s, :doubt(:off_pace))]
  expect play([cold(0s, 0s), trap(31s, 6h), cold(32s, 22s)]).history[1..]
    == [entry(31s, :doubt(:off_pace)), entry(32s, :doubt(:late_or_restart))]
}

test "a restart is withdrawn if the counter from before it keeps running" {
  story = play([cold(0s, 0s), trap(1m, 1m), again(cold(5m, 0s)), trap(10m, 10m), trap(11m, 11m)])
  expect story.verdicts == [:in_order, :restart, :withdraws_restart, :in_order]
  expect story.history == [entry(0s, :restart(:cold)), entry(5m, :withdrawn)]
}

test "a false restart is withdrawn though the old counter's traps have different delays" {
  (before, after) = each((5s, 0s), (0s, 5s))
  story = play([
    cold(0s, 0s),
    trap(1m + before, 1m),
    again(cold(5m, 0s)),
    trap(10m + after, 10m),
    trap(11m + after, 11m),
  ])
  expect story.history == [entry(0s, :restart(:cold)), entry(5m, :withdrawn)]
}

test "a late trap from before a real restart doesn't withdraw it" {
  story = play([trap(0s, 5h), cold(10s, 0s), trap(each(10s, 39s, 5m), 5h + 9s), trap(610s, 10m)])
  expect story.history[1..] == [entry(10s, :restart(:cold))]

  // After this silence, the allowance for drift lets it fit the old counter.
  expect play([trap(0s, 5h), cold(10h, 0s), trap(10h + 44s, 15h - 1s)]).history[1]
    == entry(10h, :restart(:cold))
}

test "a trap that was sent just before a restart leaves it counted, whenever it arrives" {
  late = trap(101s + 1s * each(0..=90), 99_990ms)
  story = play([cold(each(1s, 6s, 31s), 1s), cold(101s, 1s), late, trap(220s, 120s)])
  expect story.history[1] == entry(100s, :restart(:cold))
}

// It starts at 0, 1000 and 1100. A trap of the first run's that takes 1000 s fits the second's.
fn three_starts() -> List<Sighting> { [cold(1s, 1s), cold(1001s, 1s), cold(1101s, 1s)] }

test "a late trap from an older run doesn't withdraw a restart that's been borne out" {
  backers = [trap(1200s, 100s), trap(1300s, 200s), trap(1400s, 300s)]
  story = play(three_starts() + backers + [trap(1550s, 550s), trap(1600s, 500s)])
  expect story.history[2..] == [entry(1100s, :restart(:cold))]
}

test "a second trap does withdraw it, though a gateway repeats the first" {
  backers = [trap(135s, 100s), trap(235s, 200s), trap(335s, 300s)]
  traps = [cold(1s, 1s), again(cold(36s, 1s))][..] + backers + [trap(400s, 400s)]
  expect play(traps).history[1..] == [entry(35s, :restart(:cold)), entry(400s, :doubt(:off_pace))]
  expect play(traps + [again(trap(435s, 400s)), trap(500s, 500s)]).history[1..]
    == [entry(35s, :withdrawn)]
}

test "a restart that such a trap withdrew sooner counts again when its timestamp runs on" {
  story = play(three_starts() + [trap(1550s, 550s), trap(1700s, 600s), trap(1800s, 700s)])
  expect story.history[2..] == [entry(1100s, :withdrawn), entry(1100s, :restart(:cold))]
}

test "a very late trap doesn't withdraw a restart, though drift has blurred the run before it" {
  opening = [cold(0s, 0s), again(cold(90s, 0s)), trap(48h + 90s, 48h)]
  story = play(opening[..] + [again(trap(48h + 90s + 40s, 48h))])
  expect story.verdicts == [:restart, :in_order, :duplicate]
  expect story.history == [entry(0s, :restart(:cold)), entry(90s, :restart(:cold))]
}

test "a restart that new traps have borne out isn't withdrawn once another has followed it" {
  opening = [trap(0s, 5h), cold(1h, 0s), trap(1h + 1m, 1m), trap(1h + 2m, 2m)]
  rest = [again(cold(1h + 5m, 0s)), trap(1h + 10m, 10m), trap(1h + 11m, 6h + 11m)]
  expect play(opening[..] + rest).verdicts
    == [:restart, :in_order, :in_order, :restart, :withdraws_restart, :doubtful(:off_pace)]
}

test "it takes three new traps to bear out a restart" {
  (late, withdrawn) = each((2, 2), (3, 0))
  lost = List.filled_by(late, i => trap(100s + 10s * i, 40s + 10s * i))
  traps = [cold(0s, 0s), again(cold(1m, 0s))] + lost + [again(cold(3m, 0s)), trap(5m, 5m)]
  expect play(traps).history.count(it => it.event is :withdrawn) == withdrawn
}

test "a late trap that passes for the real run's newest doesn't keep later copies counted" {
  opening = [cold(6s, 1s), again(cold(61s, 1s)), trap(136s, 101s), again(cold(181s, 1s))]
  story = play(opening[..] + [trap(300s, 300s), trap(400s, 400s)])
  expect story.history == [entry(5s, :restart(:cold)), entry(1m, :withdrawn), entry(3m, :withdrawn)]
}

test "up to 32 restarts in a row are withdrawn" {
  (copies, withdrawn) = each((32, 32), (33, 0))
  starts = List.filled_by(1 + copies, i => Sighting { ..cold(1m * i, 0s), is_copy: i > 0 })
  history = play(starts + [trap(1h, 1h)]).history
  expect history[0] == entry(0s, :restart(:cold))
  expect history.count(it => it.event is :withdrawn) == withdrawn
}

test "copies at the end of a long boot loop are withdrawn" {
  starts = List.filled_by(100, i => Sighting { ..cold(1m * i, 0s), is_copy: i > 0 })
  history = play(starts + [trap(100m, 33m)]).history
  expect history
    == List.filled_by(100, i => entry(1m * i, if i <= 67 { :restart(:cold) } else { :withdrawn }))
}

test "copies are withdrawn though their originals never came" {
  copies = [trap(61s, 1s), trap(62s, 2s), again(trap(121s, 1s)), again(trap(122s, 2s))]
  expect play([cold(0s, 0s)] + copies + [trap(200s, 200s)]).history[1..]
    == [entry(1m, :withdrawn), entry(2m, :withdrawn)]
}

test "a trap withdraws the restarts that it ran through, and not one that may have overtaken it" {
  traps = [cold(0s, 0s), again(cold(100s, 0s)), again(cold(200s, 0s)), trap(205s, 199s)]
  opening = [entry(0s, :restart(:cold)), entry(100s, :withdrawn)]
  expect play(traps[..] + [trap(5m, 100s)]).history == opening[..] + [entry(200s, :restart(:cold))]
  expect play(traps[..] + [trap(5m, 5m)]).history == opening[..] + [entry(200s, :withdrawn)]
}

test "a delayed trap that suits a false run too doesn't keep it counted" {
  traps = [cold(1s, 1s), again(cold(36s, 1s)), again(cold(71s, 1s)), trap(130s, 2m), trap(3m, 3m)]
  expect play(traps[..4]).history[1..] == [entry(35s, :restart(:cold)), entry(70s, :withdrawn)]
  expect play(traps).history[1..] == [entry(35s, :withdrawn), entry(70s, :withdrawn)]
}

test "a counter that has jumped doesn't withdraw its own restart when drift blurs the one before" {
  story = play([
    cold(0s, 0s),
    cold(1000s, 0s),
    trap(2000s, 1900s),
    trap(2100s, 2000s),
    trap(2200s, 2100s),
    trap(2300s, 2200s),
    trap(24h, 24h - 100s),
  ])
  expect story.history[1..] == [entry(1000s, :restart(:cold)), entry(2100s, :counter_jump)]
}

test "a run that an earlier build saved needs as many backers as it did there" {
  (may_be_stale, credit, lacking) = each(
    (true, 0, 3),
    (true, 1, 2),
    (true, 2, 1),
    (false, 3, 0),
    (false, 2, 1),
    (false, 1, 2),
    (false, 0, 3),
  )
  var run = Run { ..run_of(cold(0s, 0s)), may_be_stale, credit: u8(credit) }
  for _ in 0..lacking {
    expect run.standing() == if may_be_stale { :tentative } else { :challenged }
    run.add_backer()
  }

  expect run.standing() is :borne_out
}

test "a tracker that an earlier build saved can still withdraw its latest restart" {
  run = Run { started: at(5m), announcement: :cold, counter: cold(5m, 0s).counter() }
  previous = Run { ..run, started: at(0s), counter: cold(0s, 0s).counter() }
  var tracker = Tracker.upgrade(TrackerV1 { run, latest: at(5m), previous })
  expect tracker.observe(trap(10m, 10m)).verdict is :withdraws_restart
  expect tracker.run.started == at(0s)
}

fn stuck(arrived: Duration) -> Sighting { Sighting { ..trap(arrived, 0s), is_stuck: true } }

test "a doubt that's open keeps its time when the timestamp turns out to be stuck" {
  story = play([trap(0s, 0s), again(stuck(20s)), again(stuck(40s)), again(stuck(50s))])
  expect story.history[1..]
    == [entry(20s, :doubt(:late_or_restart)), entry(40s, :doubt(:stuck_at_zero))]
}

test "a timestamp that's stuck doesn't roll over" {
  story = play([cold(0s, 0s), stuck(1h), stuck(turn), stuck(turn + 24h)])
  expect story.history[1..] == [entry(1h, :doubt(:stuck_at_zero))]
}

test "reordering can fool the exception for a new start trap" {
  // It started at 0, and again at 19 s.
  traps = [trap(-1h, 5h), trap(19s, 19s), warm(19s, 0s), cold(32_884ms, 16s)]
  story = play(traps[..] + [again(warm(47s, 0s))])
  expect story.verdicts == [:restart, :announcement, :restart, :restart]
}
