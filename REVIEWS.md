# Reviews

## 2027-01-06, at ec9dcbf
"T:S" is a trap that arrives at T with timestamp S, both in seconds. It's an ordinary trap unless it's marked cold or warm. Traps of one kind with the same timestamp are the same bytes. Each case is a new inverter.

### Bugs, worst first
All three were seen in the built program, over UDP and in real time. In each, the inverter starts just once, at 0.

1. **One lost datagram behind a gateway that repeats traps leaves a false restart for good.**
   - Input: cold 1:1, cold 36:1, cold 71:1, then 135:100, 200:200 and 300:300. That is, 100:100 was lost, and the gateway's repeat of it came.
   - Right answer: one restart, "up since" 0, withdrawn restarts at 35 and 70, and no jump. The start was heard of in time, and 200:200 shows that the timestamp kept running (NOTES.md, rule 7). README.md's limit on a restart that's "borne out" needs another restart to follow, and none stands after the one at 35 or comes after 135:100. Without cold 71:1, or with 100:100, the program does count one.
   - The program: 2 restarts, 0 doubts and "up since" 35. It keeps "restart 2: cold start" at 35, withdraws the one at 70, and shows a jump at 300. With the gateway's other repeats too (170:100, 235:200 and 270:200), it still counts two.
2. **One late trap between two copies keeps both counted.**
   - Input: cold 1:1, cold 61:1, 100:40, cold 121:1, 200:200 and 300:300. This gateway repeats after 60 s, and 40:40 was lost.
   - Right answer: one restart, "up since" 0 and no jump, by rule 7. NOTES.md also says that a late trap whose original never came is withdrawn just as a copy is. README.md's "borne out" limit describes what happens here, but rule 7 has no such exception.
   - The program: cold starts at 0, 60 and 120, a jump at 300, 0 doubts and "up since" 120.
3. **A duplicate within the 30 s is counted as a restart after a storm of traps.**
   - Input: cold 1:1, 1,000 ordinary traps 10 ms apart (2:2, 2.01:2.01 and so on), and cold 21:1.
   - Right answer: one restart, and at most a doubt, as with 999 traps between. A duplicate isn't counted (rule 3), and NOTES.md calls a trap a copy if the same one came in the last hour.
   - The program: "restart 2: cold start" at 20, and no doubt.

### Gaps for the owner to decide
README.md, NOTES.md or a claim allows each of the first six. They give a wrong count **with no doubt shown**, though rule 5 says that the collector speaks up when it can't tell. Should they leave one?
- **Copies stay counted if the next new trap is hours later.** Cold 1:1, 36:1 and 71:1, then 7200:7200 and 7300:7300, give two restarts for one. An inverter that seldom reports could get that each dawn.
- **A copy stays counted if the run's last new trap comes within 30 s of the false start.** Cold 1:1, cold 46:1, 60:60, cold 201:1 and 300:100 give three restarts for two.
- **Two different start traps from one start count twice, without changing places.** Cold 1:1 and warm 4:1 give two restarts.
- **An unannounced restart is missed before a long silence, or near a rollover.** Cold 1:1 and 86400:86300 miss the restart at 100. 0:42949600 and 200:110 show only a rollover for a restart at 90.
- **A delayed start trap hides the next start.** Cold 30:1 and cold 32:1, from starts at 0 and 31, give one restart.
- **A first start isn't counted if its announcement is over 30 s late.** 2:2, cold 36:1 and 100:100 give no restart.
- **A journal that's cut short after a crash passes for a torn write.** With half of state.1 cut off after a kill, the collector started with 18 of its 52 inverters, and logged only that it had removed 3 bytes. After a clean stop, it refuses such a file.
- **`discarded` leaves out what the system drops.** Of 10,000 traps sent at once, 5,153 were kept and 3,558 were counted as discarded. Spread over a second, all were kept.

Two limits that the owner has already accepted are as described: 33 copies in a row stay counted, and so do copies of a start that was only heard of late.

### Also tried, with no bug found
- 18,000 drawn histories with delays, losses, duplicates, rollovers and repeating gateways, saved through `State.record` and listed by the built collector. The shortest wrong ones of each kind were read, and led to the cases above. Within the tolerances, no restart was invented.
- `history --zone` through 2027 in every zone, against Python's zoneinfo, and 5,766 reports of single local days, most of them around clock changes. Thirteen names, in Morocco, Western Sahara, Canada and Cuba, differ from that older copy of the rules, and couldn't be checked offline. The rest agree.
- Odd zone names, skipped and repeated times, a skipped day, and the years 0 and 9999.
- 30,000 damaged packets, and a trap that holds control characters and the review port's "end".
- 10,000 inverters with 35 restarts each: taking up a corrected date, and bursts of traps during a report.
- A second collector on the same data or ports, data behind a link, each data file cut short or removed, and the folder replaced while in use.

## 2027-01-07, at 98e50e8
This looks where the review above didn't, and uses its notation. The code hasn't changed since then.

### Bugs, worst first
The first was seen in the real `main` on a simulated clock, as in src/main.tests, since it needs the machine's date to be set. The others were seen in the built program, over UDP and in real time.

1. **A duplicate is counted as a restart when the collector takes up a corrected date.**
   - Input: while the collector runs, set the date forward an hour. Then cold 1:1 arrives, the collector is stopped or killed at 4 and started again, and cold 11:1, 111:111 and 211:211 arrive.
   - Right answer: one restart. The duplicate is only 10 s late (rule 3), and NOTES.md says that no restart is counted for a date that's set forward while the collector runs. With 59 minutes, or if it isn't stopped, the program does count one.
   - The program: "restart 2: cold start", dated an hour and 10 s after the first, and no doubt. The later traps don't withdraw it.
2. **A new inverter's announced start is dropped without a doubt if the next start overtakes it.**
   - Input: its first traps are cold 101:1, cold 105:90 and 200:100. It started at 0 and at 100, and the first announcement took 15 s.
   - Right answer: one restart and a doubt, or two restarts. A first start counts if it's announced (NOTES.md), and README.md says that an overtaken run of over a minute is doubtful. An inverter that's already known does get that doubt.
   - The program: 1 restart and 0 doubts. `traps` calls the second coldStart "late".
3. **An inverter that's stuck at 0 gets several doubts for one start, if it repeats a trap within 30 s.**
   - Input: cold 1:0, and then the same ordinary trap every 5 s, from 6:0 to 61:0.
   - Right answer: one restart and one doubt. README.md says of a stuck inverter that "its other traps share one doubt until its next restart". With 40 s between the traps, they do.
   - The program: 1 restart and 6 doubts. Five of them say that it may have restarted within seconds.
4. **A trap is discarded if one of its values has an unknown type with a tag of several bytes.** SNMPv1 defines no such type, so this should be rare.
   - Input: a coldStart with one binding, whose value is `5f 21 01 07`.
   - Right answer: a restart, with the value in hex. NOTES.md says that a value of an unknown type is kept, and its list of what's discarded doesn't have this.
   - The program: the trap is lost, and `discarded` says "a value has the wrong type".

### Gaps for the owner to decide
- **One damaged byte can stop collection for the whole site,** where README.md only warns of losing that inverter's traps. With a byte changed in one saved trap, the collector kept about 83,000 more traps of 4 KB. Then it kept none from any inverter, even after a restart. Its log warns of that, and asks for a backup. With the byte in the lowest address's first trap, it wouldn't start at all.
- **A backup that's copied while the collector runs may be useless.** It refused 2 of 10 copies that `cp -a` made under heavy load, for a missing file. README.md says to keep a backup of the folder, but not to stop the collector first.
- **One trap that's 34 s late can erase a real, announced restart, with no doubt shown.** An inverter starts at 0 and at 100. Cold 6:1, cold 101:1, 132:98, 220:120 and 260:160 give one restart, one withdrawal and a jump. With 127:98, both stay. Rule 8 only covers traps within the 30 s.
- **A warm start that leaves the timestamp running can pass for a lost announcement.** 1:5000, 20:10, warm 130:120 and 200:190 give "restart 1: warm start" at 10, and no doubt about a start at 130. NOTES.md allows that for a run's first 10 minutes.
- **Duplicates of an ordinary trap leave doubts for good if it was sent just after a start.** 1:1, 5:1, 9:1, 13:1, 100:100 and 200:200 leave two, though the timestamp ran on. README.md only says that the latest doubt can be cleared.
- **One odd value loses the whole trap, even a coldStart,** and NOTES.md doesn't list these: an integer over 64 bits, a counter or an identifier's arc over 32 bits, and an empty address or identifier. `discarded` does count them.

### Also tried, with no bug found
- Drawn histories with short runs, stuck timestamps, warm starts that don't reset, jumps and very late traps, through a throwaway copy of the tracker in Python. The shortest wrong ones of each kind were read, and the cases above were then run in the program itself.
- Data that the builds at 8e19b6a and 8562b13 saved, with open doubts and a restart still to be withdrawn. It's listed the same, and later traps settle it.
- 5,000 valid traps from another encoder, with every common type and lengths of up to 126 bytes. A datagram from source port 0, and one over IPv6.
- 4,000 traps a second for a minute, 40 kills under load, a stop just after a burst, and writes that fail and then work again.
- Reports of five years for 1,000 inverters, up to eight at once, while traps came. No trap was lost. With too little memory, the report fails with exit code 1 and the collector carries on.
- A listing that's read slowly while its traps are replaced, which stays whole. With a reader that stalled for 200 s, `inverters` for 10,000 was cut off, with a message and exit code 1.
- Closed standard streams, a full output device, and a data folder that holds someone's other files.
