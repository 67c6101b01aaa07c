# Reviews

## 2027-01-06, at ec9dcbf
"T:S" is a trap that arrives at T with timestamp S, both in seconds. It's an ordinary trap unless it's marked cold or warm. Traps of one kind with the same timestamp are the same bytes. Each case is a new inverter.

### Bugs, worst first
All three were seen in the built program, over UDP and in real time. In each, the inverter starts just once, at 0.

1. **One lost datagram behind a gateway that repeats traps leaves a false restart for good.**
   - Input: cold 1:1, cold 36:1, cold 71:1, then 135:100, 200:200 and 300:300. That is, 100:100 was lost, and the gateway's repeat of it came.
   - Right answer: one restart, "up since" 0, withdrawn restarts at 35 and 70, and no jump. The start was heard of in time, and 200:200 shows that the timestamp kept running (NOTES.md, rule 7). README.md's limit on a restart that's "borne out" needs another restart to follow, and none stands after the one at 35 or comes after 135:100. Without cold 71:1, or with 100:100, the program does count one.
   - The program: 2 restarts, 0 doubts and "up since" 35. It keeps "restart 2: cold start" at 35, withdraws the one at 70, and shows a jump at 300. With the gateway's other repeats too (170:100, 235:200 and 270:200), it still counts two.
2. **One late trap between two copies keeps both counted.**
   - Input: cold 1:1, cold 61:1, 100:40, cold 121:1, 200:200 and 300:300. This gateway repeats after 60 s, and 40:40 was lost.
   - Right answer: one restart, "up since" 0 and no jump, by rule 7. NOTES.md also says that a late trap whose original never came is withdrawn just as a copy is. README.md's "borne out" limit describes what happens here, but rule 7 has no such exception.
   - The program: cold starts at 0, 60 and 120, a jump at 300, 0 doubts and "up since" 120.
3. **A duplicate within the 30 s is counted as a restart after a storm of traps.**
   - Input: cold 1:1, 1,000 ordinary traps 10 ms apart (2:2, 2.01:2.01 and so on), and cold 21:1.
   - Right answer: one restart, and at most a doubt, as with 999 traps between. A duplicate isn't counted (rule 3), and NOTES.md calls a trap a copy if the same one came in the last hour.
   - The program: "restart 2: cold start" at 20, and no doubt.

### Gaps for the owner to decide
README.md, NOTES.md or a claim allows each of the first six. They give a wrong count **with no doubt shown**, though rule 5 says that the collector speaks up when it can't tell. Should they leave one?
- **Copies stay counted if the next new trap is hours later.** Cold 1:1, 36:1 and 71:1, then 7200:7200 and 7300:7300, give two restarts for one. An inverter that seldom reports could get that each dawn.
- **A copy stays counted if the run's last new trap comes within 30 s of the false start.** Cold 1:1, cold 46:1, 60:60, cold 201:1 and 300:100 give three restarts for two.
- **Two different start traps from one start count twice, without changing places.** Cold 1:1 and warm 4:1 give two restarts.
- **An unannounced restart is missed before a long silence, or near a rollover.** Cold 1:1 and 86400:86300 miss the restart at 100. 0:42949600 and 200:110 show only a rollover for a restart at 90.
- **A delayed start trap hides the next start.** Cold 30:1 and cold 32:1, from starts at 0 and 31, give one restart.
- **A first start isn't counted if its announcement is over 30 s late.** 2:2, cold 36:1 and 100:100 give no restart.
- **A journal that's cut short after a crash passes for a torn write.** With half of state.1 cut off after a kill, the collector started with 18 of its 52 inverters, and logged only that it had removed 3 bytes. After a clean stop, it refuses such a file.
- **`discarded` leaves out what the system drops.** Of 10,000 traps sent at once, 5,153 were kept and 3,558 were counted as discarded. Spread over a second, all were kept.

Two limits that the owner has already accepted are as described: 33 copies in a row stay counted, and so do copies of a start that was only heard of late.

### Also tried, with no bug found
- 18,000 drawn histories with delays, losses, duplicates, rollovers and repeating gateways, saved through `State.record` and listed by the built collector. The shortest wrong ones of each kind were read, and led to the cases above. Within the tolerances, no restart was invented.
- `history --zone` through 2027 in every zone, against Python's zoneinfo, and 5,766 reports of single local days, most of them around clock changes. Thirteen names, in Morocco, Western Sahara, Canada and Cuba, differ from that older copy of the rules, and couldn't be checked offline. The rest agree.
- Odd zone names, skipped and repeated times, a skipped day, and the years 0 and 9999.
- 30,000 damaged packets, and a trap that holds control characters and the review port's "end".
- 10,000 inverters with 35 restarts each: taking up a corrected date, and bursts of traps during a report.
- A second collector on the same data or ports, data behind a link, each data file cut short or removed, and the folder replaced while in use.
