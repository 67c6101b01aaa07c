# Notes

## Open questions
- **Does a warm start that leaves the timestamp running count as a restart?** The spec says that the timestamp counts from the last initialization, but some devices don't reset it on a warm start. For now it's shown as doubtful, and isn't counted.
- **Should traps be checked against a community?** The spec doesn't name one, so every community is accepted.

## What must always hold
1. No packet crashes the collector or makes it read past the packet's end, whatever its lengths claim.
2. When an inverter's timestamp resets, I see a restart, even if its announcement was lost.
3. No restart is counted twice, and a duplicate, a late packet or a counter rollover isn't counted at all.
4. An inverter's history never runs backward, whatever its timestamps or the collector's clock do.
5. When the collector can't tell whether an inverter restarted, it says so.
6. What I've seen in the history is still there after the collector crashes or is restarted.
