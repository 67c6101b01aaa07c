# Notes

## What must always hold
1. No packet crashes the collector or makes it read past the packet's end, whatever its lengths claim.
2. When an inverter's timestamp resets, I see a restart, even if its announcement was lost.
3. No restart is counted twice, and a duplicate, a late packet or a counter rollover isn't counted at all.
4. An inverter's history never runs backward, even as shown, whatever its timestamps or the collector's clock do. No entry is removed or redated, and the counts always agree with the entries.
5. When a trap leaves it unclear whether an inverter restarted, the collector says so.
6. What I've seen in the history is still there after the collector crashes or is restarted.
7. Once an inverter's timestamp shows that it kept running, that run's duplicates and late traps leave no restart counted, up to 32 in a row, and with up to two late traps whose originals were lost. That's only for a run that was heard of within 30 s.
8. A restart that really happened is never withdrawn because of a trap that's within the tolerances. Nor is it by one that was sent before it, however late that arrives, if the inverter's other traps came in time. Where timing can't tell such a trap from a run that kept going, rule 7 wins, and README.md gives that limit.
9. A report agrees with the histories as they stood at one moment, and counts each restart that it takes in once, either as alone or in one "together" group. So the restarts and doubts of two adjoining periods add up to those of the whole.
10. A listing or a report changes nothing that's saved, and traps are still collected while it runs.
11. Each time that's shown stands for just one moment, in UTC or in the zone that was asked for, whatever the machine's own zone is. A zone adds no restart or doubt to a history, and drops none.

## Other rules
These are the rules that neither SPEC.md nor README.md gives.

### Datagrams
- Every community is accepted, and none is saved or shown. Nothing is ever sent to an inverter.
- A datagram is discarded if it has a bad or indefinite length, a constructed value, a tag that doesn't end within its binding, bytes after its end, or any other fault outside the bindings' values.
- A binding's value is kept in hex, with all of its tag's bytes, if its type is unknown or doesn't allow its contents. An unsigned number may lack its leading zero byte.
- A trap is discarded if it can't be saved, with no second try after a failed write, or if 4,096 datagrams or 2 MiB are already waiting to be. The counts of discards start again with the collector.
- History is kept for good, for up to 10,000 inverters. After that, traps from new addresses are discarded. An inverter that changes its address starts a new history.

### Restarts and doubts
- The start before an inverter's first trap only counts as a restart if it's announced. Its time supposes that the counter hadn't yet rolled over.
- A start trap only announces its run if its timestamp is 10 minutes or less, or it's a cold start and the first that's heard of that run. A warm start with a greater timestamp always leaves a doubt.
- For 30 s after a restart, a start trap that could be from the run before isn't taken for its announcement.
- A trap is a copy if one with the same timestamp and contents came from that inverter in the last hour. That goes by the time that really passed, however far the date was set forward while the collector ran. One that matches an older kept trap isn't a copy, but doesn't bear out a restart either.
- A late trap whose original never came can't be told from a copy, so its restart is withdrawn in the same way.
- A restart that was saved as borne out, by a build that didn't yet ask for three traps, still is. But one trap can withdraw it until three more have borne it out.
- A timestamp is stuck if the last trap to arrive from that inverter had 0, even if that was a duplicate or late. The doubt has the time of the trap that raised it, and stays if the timestamp later moves.
- Runs that were overtaken by one restart share one doubt, which has that restart's time.
- A restart that would be dated before the previous entry in the history gets that entry's time.

### The machine's date
- The collector reads the machine's date when it starts, and keeps its own time from then on, so the machine mustn't be suspended. It never starts earlier than the last saved trap, and logs it if the two clocks come to differ by over 30 s.
- If the date is set forward while the collector runs, it takes that up at its next start, and counts no restart for it. Each inverter's "up since" and "last heard" move forward too, but its history and its traps keep their dates. The collector notices the change at the next trap, within 10 s, or when it's stopped, and won't start if it can't save the move.
- If the date is set back, the next start loses that time, which can look like a jump of the counter.

### Listings and reports
- `inverters` and `report` put addresses in numeric order, IPv4 first.
- A report's times have to be written just as `history` shows them, or as a date. A fraction, a leap second, 24:00 and an offset such as +0100 or -00:00 are bad options. Hours that end at midnight end with 00:00.
- An offset that isn't whole minutes, as some were before 1972, is written with its seconds.
- A date whose midnight was skipped begins when the clock jumped, and is only a bad option if the whole day was.
- The order of lines, the gaps in a group and whether TO is after FROM go by the time that really passed, in any zone.
- A zone's name is case-sensitive.
