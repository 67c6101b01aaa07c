# Notes

## What must always hold
1. No packet crashes the collector or makes it read past the packet's end, whatever its lengths claim.
2. When an inverter's timestamp resets, I see a restart, even if its announcement was lost.
3. No restart is counted twice, and a duplicate, a late packet or a counter rollover isn't counted at all.
4. An inverter's history never runs backward, even as shown, whatever its timestamps or the collector's clock do. No entry is removed or redated, and the counts always agree with the entries.
5. When a trap leaves it unclear whether an inverter restarted, the collector says so.
6. What I've seen in the history is still there after the collector crashes or is restarted.
7. Once an inverter's timestamp shows that it kept running, that run's duplicates and late traps leave no restart counted, up to 32 in a row, and with up to two late traps whose originals were lost. That's only for a run that was heard of within 30 s.
8. A restart that really happened is never withdrawn because of a trap that's within the tolerances. Nor is it by one that was sent before it, however late that arrives, if the inverter's other traps came in time. Where timing can't tell such a trap from a run that kept going, rule 7 wins, and README.md gives that limit.
9. A report agrees with the histories as they stood at one moment, and counts each restart that it takes in once, either as alone or in one "together" group. So the restarts and doubts of two adjoining periods add up to those of the whole.
10. A listing or a report changes nothing that's saved, and traps are still collected while it runs.
11. Each time that's shown stands for just one moment, in UTC or in the zone that was asked for, whatever the machine's own zone is. A zone adds no restart or doubt to a history, and drops none.

## Other rules
These are the rules that neither SPEC.md nor README.md gives.

### Datagrams
- Every community is accepted, and none is saved or shown. Nothing is ever sent to an inverter.
- A datagram is discarded if it has a bad or indefinite length, a constructed value, a tag that doesn't end within its binding, bytes after its end, or any other fault outside the bindings' values.
- A binding's value is kept in hex, with all of its tag's bytes, if its type is unknown or doesn't allow its contents. An unsigned number may lack its leading zero byte.
- A trap is discarded if it can't be saved, or if 4,096 datagrams or 2 MiB are already waiting to be. A failed write can lose up to 128 traps that were being saved together, and gets no second try. The counts of discards start again with the collector.
- History is kept for good, for up to 10,000 inverters. After that, traps from new addresses are discarded. An inverter that changes its address starts a new history.

### Restarts and doubts
- A later start is a restart if there was time for it since the inverter was last heard, whether or not the timestamp went down. A trap that fits neither that nor the current run is doubtful.
- A new start trap that shows a later start, or whose timestamp hasn't gone up, is a restart even at a rollover or seconds after the last. Reordering by over 2 s can fool that.
- Delays are expected to vary by 2 s on a good day. Beyond that, a trap that could be either late or from a restart within seconds is doubtful, and so is an announcement that's late enough to be another start's. Each such start gets a doubt of its own, and only the latest can still be cleared. If delays vary by as much as the time between two starts, the second can be missed.
- An open doubt is cleared if the old timestamp is still running 30 s after it would have stopped. It's confirmed if the new one keeps running for over 30 s and no delay could explain it, as a restart if the timestamp fell back and otherwise as a jump. Any other doubt stays in the history.
- The time of the start before an inverter's first trap supposes that the counter hadn't yet rolled over.
- A start trap only announces its run if its timestamp is 10 minutes or less, or it's a cold start and the first that's heard of that run. A warm start with a greater timestamp always leaves a doubt.
- For 30 s after a restart, a start trap that could be from the run before isn't taken for its announcement.
- A copy's hour goes by the time that really passed, however far the date was set forward while the collector ran. A trap that matches an older kept one isn't a copy.
- A timestamp is stuck even if the 0 before it was a duplicate or late. The doubt has the time of the trap that raised it, and stays if the timestamp later moves. Start traps count meanwhile, and each run gets such a doubt of its own.
- Runs that were overtaken by one restart share one doubt, which has that restart's time.
- A restart that would be dated before the previous entry in the history gets that entry's time.

### Withdrawals
- It takes a trap whose timestamp ran on for over 30 s after a restart, plus 0.1% of the silence, to withdraw it. The count, the numbers of later restarts and "up since" then follow. Doubts among the withdrawn restarts may stay.
- If more than 32 false restarts come before such a trap, they all stay counted. If the real start was only heard of over 30 s late, its running timestamp is shown as a jump.
- A trap only helps to bear out a restart if it matches no kept trap and fits no earlier run. Once another restart has followed one that's borne out, those before it can't be withdrawn either.
- The first of the two traps that withdraw a restart that's been borne out leaves a doubt.
- A restart that was saved as borne out, by a build that didn't yet ask for three traps, still is. But one trap can withdraw it until three more have borne it out.

### The machine's date
- The collector reads the machine's date when it starts, and keeps its own time from then on, so the machine mustn't be suspended. It never starts earlier than the last saved trap, and logs it if the two clocks come to differ by over 30 s.
- If the date is set forward while the collector runs, it takes that up at its next start, and counts no restart for it. Each inverter's "up since" and "last heard" move forward too, but its history and its traps keep their dates. The collector notices the change at the next trap, within 10 s, or when it's stopped, and won't start if it can't save the move.
- If the date is set back, the next start loses that time, which can look like a jump of the counter.

### Listings and reports
- `inverters` and `report` put addresses in numeric order, IPv4 first.
- A command gives up if the collector says nothing for 30 s. A report that fails prints a message, and none of its lines.
- A report takes in open doubts too, and compares times to the second. What it leaves out plays no part in its groups, but an inverter is silent whatever TO and the hours are.
- Inverters that are alone equally often go by most restarts, and then by address. Groups go by their first restarts. On a tie "together" comes first, and loops go by address. A restart can be in both kinds, and a group names its first ten inverters.
- `--hours` keep what's at or after the first time of day and before the second, and run past midnight if the second is earlier. They take in both passes of a repeated hour.
- A time that doesn't exist, a TO that isn't after FROM, two equal hours and an unknown zone are bad options.
- A report's times have to be written just as `history` shows them, or as a date. A fraction, a leap second, 24:00 and an offset such as +0100 or -00:00 are bad options. Hours that end at midnight end with 00:00.
- With a zone, a time that has a Z is still UTC. One in a repeated hour means its first pass unless it has an offset, and one in a skipped hour doesn't exist. An offset is a bad option without `--zone`, or if it isn't the zone's at that moment.
- Only a repeated time is shown with an offset. One that isn't whole minutes, as some were before 1972, is written with its seconds. A zone changes nothing in a trap's own timestamp and contents.
- A date whose midnight was skipped begins when the clock jumped, and is only a bad option if the whole day was.
- The order of lines, the gaps in a group and whether TO is after FROM go by the time that really passed, in any zone.
- A zone's name is case-sensitive.
