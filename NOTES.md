# Notes

## Open questions
These follow from the rules on giving way and on passive flags, and are the limits of rule 8. tests/open_questions.tests shows each. The rates are from 30,000 trials on three nodes with random identifiers, in which one node misreads the same bit after each of its starts.
- **Should a false winner give way too?** A node that misreads another's zero as its own one keeps sending, and overrides the true winner. If the true winner then meets a stuffing error, it gives way, and its pause can outlast the false winner's. If every node is passive, nobody flags the frame and the missing acknowledgment is free, so the false winner holds the bus for good (35 trials). One bad contact is enough, since its false losses turn every node passive.
- **Should a loser give way after any error in its frame?** If a healthy node is still sending the misread bit, a false loser meets a wrong checksum, and doesn't pause. While it's active and the others are passive, its flag costs it 1 and the sender 8, so a healthy sender can be silenced (111 trials). That's taken as noise that's aimed at the sender's frames, which is an accepted limit. Giving way after any error left none silenced, but would make true losers pause more often.
- **Should the more urgent of two true losers go first?** The first to withdraw has the shortest pause, and is the least urgent. So behind a false loser, a node can wait for as long as a less urgent one has frames.

## Rules that must always hold
1. Among frames that start together, the lowest identifier wins, and arrives undamaged.
2. Losing arbitration never counts as a fault, even when the loss was false or the winner's frame then fails.
3. A node past its fault limit drives no bits.
4. On an error-free bus, no message waits longer than its computed bound. After errors, that holds again as soon as the bus has settled.
5. A queued frame is never dropped: its node keeps it until it has been sent and acknowledged.
6. No noise, and no order of valid calls, makes the package panic or loop forever.
7. Every error costs the node that reports it, and one in its own frame takes it nearer to being silenced. The only exceptions are a passive sender's missing acknowledgment, and a count that's already over 255.
8. One node that keeps losing to a zero that nobody sent can't hold the bus: on a bus with two healthy nodes or more, their frames get their turn.
9. A node that keeps sending without errors becomes active again, whichever count made it passive.

## Other rules
- An identifier belongs to the first node that sends it.
- A node that only listens can turn passive, but is never silenced.
- A node sends its lowest identifier first, and chooses again before each attempt. Frames with one identifier keep their order.
- A sender doesn't receive its own frame.
- An error in a frame's last two bits makes its sender repeat it, so a receiver can get it twice. So can an earlier one that only a passive sender notices.
- A passive node that misreads a frame misses it, and the frame isn't repeated if another node acknowledged it.
- An error costs a receiver 1 fault, and 8 more if its flag ends in zeros, and before the others'. Each frame that it acknowledges takes 1 away.
- A node pays 8 for misreading its own flag, and for every 8 zeros in a row after it.
- A count stops rising once it's over 255.
- A passive sender pays nothing for a missing acknowledgment that nobody flags, so a node that's alone retries forever.
- A passive sender waits 8 more bits after each attempt, so a less urgent frame can start before its next one.
- Unlike CAN, a node that loses an arbitration, and then meets a stuffing error in that frame, pauses after its error signal and the three-bit gap. The pause is 8 bits plus the place in the identifier at which it lost (1 to 11, not counting stuff bits), and costs no fault.
- More errors before that pause don't cancel it. If another node starts first, the pause is over, and the node receives that frame.
- Unlike CAN, when the six equal bits that end a passive node's flag are ones, they also count as the first six of the eight ones that end its error signal. So a zero just after them is an error between frames, as it is anywhere among those eight.
- Unlike CAN, a sender pays 1 when a stuff bit in its identifier is overridden. That's an error and not a lost arbitration, since those still competing have the same stuff bits.
- Unlike CAN, a zero just after a frame or an error signal is an error. There are no overload flags.
- Unlike CAN, an error between frames costs the latest sender only 1, as a receiver.
- Unlike CAN, each frame that's sent takes 1 from its node's count as a sender or, if that's already 0, from its count as a receiver. No count goes below 0.
- Unlike CAN, one good frame doesn't make a passive receiver active again. It has to count its way down.
