# Notes

## Open questions
tests/open_questions.tests shows the first.
- **Who pays when a frame's only receiver is corroded?** The sender, as in CAN. With two nodes on the wire, a receiver that misreads one bit in 300 can get a healthy sender silenced, and stay active itself. Both nodes read the same bits as if the sender's own contact were bad, so no rule can tell which is at fault. It isn't enough to charge the receiver 8 for a wrong checksum, or to make a passive sender's missing acknowledgment always free.
- **Which protocol?** SPEC.md describes a CAN bus without naming one. The package takes its frames, error signals and fault limits from CAN 2.0A: 11-bit identifiers and up to 8 bytes. It has no remote frames, and not the 29-bit identifiers that NMEA 2000 instruments use.
- **Should it match CAN where CAN punishes the wrong node?** It doesn't. Under CAN's rules, a corroded node could hold the wire forever, or get a healthy sender silenced (tests/corrosion.tests). The rules marked "unlike CAN" below stop the cases in those tests, so fault counts can differ from a real controller's. Besides the cases above, a sender can still be silenced by noise that's aimed at its frames, or rarely by a neighbor that misreads at a steady beat.
- **Should a node that only listens be silenced?** It only turns passive, since a shorted wire would otherwise silence every node on the boat.
- **How many nodes?** SPEC.md has all nodes evaluated together with word operations, so a bus has up to 64, one for each bit of a word.
- **What if two nodes send the same identifier?** They would tie in arbitration and then spoil each other's data, which breaks rule 1. So an identifier belongs to the first node that sends it, and is refused to the others.
- **Does a silenced node come back?** Only if the caller restarts it, since a corroded sensor that came back by itself would disturb the bus again.
- **When is a bus error-free again?** Once `is_settled` is true (README.md). By rule 5, a silenced node keeps every frame that's queued on it, so after a restart its stale readings can hold up less urgent ones for millions of bits. Dropping them at the restart would end that, but would need an exception to rule 5.
- **When does a wait end?** The longer reading is taken: it runs from the call that queues a frame to that frame's last bit.

## Rules that must always hold
1. Among frames that start together, the lowest identifier wins, and arrives undamaged.
2. Losing arbitration never counts as a fault, even when the loss was false or the winner's frame then fails.
3. A node past its fault limit drives no bits.
4. On an error-free bus, no message waits longer than its computed bound. After errors, that holds again as soon as the bus has settled.
5. A queued frame is never dropped: its node keeps it until it has been sent and acknowledged.
6. No noise, and no order of valid calls, makes the package panic or loop forever.
7. Every error costs the node that reports it, and one in its own frame takes it nearer to being silenced. The only exceptions are a passive sender's missing acknowledgment, and a count that's already over 255.
8. One node that keeps losing to a zero that nobody sent can't hold the bus: on a bus with two healthy nodes or more, their frames get their turn.
9. A node that keeps sending without errors becomes active again, whichever count made it passive.

## Other rules
- A node sends its lowest identifier first, and chooses again before each attempt. Frames with one identifier keep their order.
- A sender doesn't receive its own frame.
- An error in a frame's last two bits makes its sender repeat it, so a receiver can get it twice. So can an earlier one that only a passive sender notices.
- A passive node that misreads a frame misses it, and the frame isn't repeated if another node acknowledged it.
- An error costs a receiver 1 fault, and 8 more if its flag ends in zeros, and before the others'. Each frame that it acknowledges takes 1 away.
- A node pays 8 for misreading its own flag, and for every 8 zeros in a row after it.
- A count stops rising once it's over 255.
- A passive sender pays nothing for a missing acknowledgment that nobody flags, so a node that's alone retries forever.
- A passive sender waits 8 more bits after each attempt, so a less urgent frame can start before its next one.
- Unlike CAN, a node that loses an arbitration, and then meets a stuffing error in that frame, pauses after its error signal and the three-bit gap. The pause is 8 bits plus the place in the identifier at which it lost (1 to 11, not counting stuff bits), and costs no fault.
- More errors before that pause don't cancel it. If another node starts first, the pause is over, and the node receives that frame.
- Unlike CAN, when the six equal bits that end a passive node's flag are ones, they also count as the first six of the eight ones that end its error signal. So a zero just after them is an error between frames, as it is anywhere among those eight.
- Unlike CAN, a sender pays 1 when a stuff bit in its identifier is overridden. That's an error and not a lost arbitration, since those still competing have the same stuff bits.
- Unlike CAN, a zero just after a frame or an error signal is an error. There are no overload flags.
- Unlike CAN, an error between frames costs the latest sender only 1, as a receiver.
- Unlike CAN, each frame that's sent takes 1 from its node's count as a sender or, if that's already 0, from its count as a receiver. No count goes below 0.
- Unlike CAN, one good frame doesn't make a passive receiver active again. It has to count its way down.
