# Notes

## Open questions
- **Which protocol?** SPEC.md describes a CAN bus without naming one. The package takes its frames, error signals and fault limits from CAN 2.0A: 11-bit identifiers and up to 8 bytes. It has no remote frames, and not the 29-bit identifiers that NMEA 2000 instruments use.
- **How many nodes?** SPEC.md has all nodes evaluated together with word operations, so a bus has up to 64, one for each bit of a word.
- **What if two nodes send the same identifier?** They would tie in arbitration and then spoil each other's data, which breaks rule 1. So an identifier belongs to the first node that sends it, and is refused to the others.
- **Does a silenced node come back?** Only if the caller restarts it, since a corroded sensor that came back by itself would disturb the bus again.
- **When does a wait end?** The longer reading is taken: it runs from the call that queues a frame to that frame's last bit.

## Rules that must always hold
1. Among frames that start together, the lowest identifier wins, and arrives undamaged.
2. Losing arbitration never counts as a fault.
3. A node past its fault limit drives no bits.
4. On an error-free bus, no message waits longer than its computed bound.
5. A queued frame is never dropped: its node keeps it until it has been sent and acknowledged.
