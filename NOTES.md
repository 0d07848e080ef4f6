# Notes

## Rules that must always hold
1. Among frames that start together, the lowest identifier wins, and arrives undamaged.
2. Losing arbitration never counts as a fault, even when the loss was false or the winner's frame then fails.
3. A node past its fault limit drives no bits.
4. On an error-free bus, no message waits longer than its computed bound. After errors, that holds again as soon as the bus has settled.
5. A frame leaves its node only once, and that's always reported: an ordinary frame only as sent and acknowledged, and a reading as sent, replaced or expired.
6. No noise, and no order of valid calls, makes the package panic or loop forever.
7. Every error costs the node that reports it, and one in its own frame takes it nearer to being silenced. The only exceptions are a passive sender's missing acknowledgment, and a count that's already over 255.
8. One node that keeps losing to a zero that nobody sent can't hold the bus: on a bus with two healthy nodes or more, their frames get their turn.
9. A node that keeps sending without errors becomes active again, whichever count made it passive.
10. A reading never starts an attempt once its lifetime is over, or once a newer one with its identifier has been posted.
11. Dropping a reading never damages a frame on the wire, costs a fault, or makes any frame outwait its bound.
12. An identifier has at most one owner, and only its owner can queue, post or repeat it.
13. Handing over a repeat never skips, doubles or moves a beat.
14. A frame that's reported as sent has been received, unless noise deceived its sender or got past the checksum.
15. Once a node's frame is sent, its count as a sender doesn't rise until it starts again.
16. A display that only listens, and misreads at random, doesn't get a healthy sensor silenced while a healthy node receives its frames, however busy the bus is. That doesn't cover a bus on which other noise has left every healthy node passive.

## Other rules
- An identifier belongs to the first node that sends, posts or repeats it, until it's handed over. It only ever carries that kind of frame: ordinary frames or readings.
- An ordinary frame is never dropped, so a hand-over is refused while the old node holds one with that identifier, even if that node is silenced.
- A reading that a hand-over leaves on the old node is reported there, and counts in that node's backlog.
- A call that's wrong in several ways is refused for the first of these: another node's identifier, the wrong kind, an identifier that's repeating.
- As a bit begins, its beats are posted, and then readings expire, each in the order of their identifiers. So a reading whose lifetime ends on a beat is replaced, and so is one whose lifetime ends just as a caller posts the next.
- A reading whose attempt fails is dropped as replaced if a newer one was posted meanwhile, even if that one has since expired.
- A repeat with no delay first posts as the next bit begins, and not during the call. Its first beat replaces a reading that was posted by hand.
- A node that only listens can turn passive, but is never silenced.
- A node sends its lowest identifier first, and chooses again before each attempt. Frames with one identifier keep their order.
- A sender doesn't receive its own frame.
- An error in a frame's last two bits makes its sender repeat it, so a receiver can get it again, with no limit on how often. So can an earlier one that only a passive sender notices. For the same reason, a reading that's reported as dropped may have been received.
- A passive node that misreads a frame before its acknowledgment bit misses it, and the frame isn't repeated if another node acknowledged it.
- Unlike CAN, a node that acknowledges a frame, and is passive when it meets an error in that bit or a later one, receives the frame all the same, unless it already has. That's reported in the same bit, just before the error. If the sender tries again, the node receives it again.
- An error costs a receiver 1 fault, and 32 more if its flag ends in zeros, and before the others'. Each frame that it acknowledges takes 1 away.
- A node pays 8 for misreading its own flag, and for every 8 zeros in a row after it.
- A count stops rising once it's over 255.
- A passive sender pays nothing for a missing acknowledgment that nobody flags, so a node that's alone retries forever.
- A passive sender waits 8 more bits after each attempt, so a less urgent frame can start before its next one.
- Unlike CAN, a node that loses an arbitration, and then meets any error in that frame, up to its last bit, pauses after its error signal and the three-bit gap. The pause is 8 bits plus the place in the identifier at which it lost (1 to 11, not counting stuff bits), and costs no fault.
- Unlike CAN, a sender that's already passive when it misses its acknowledgment pauses 21 bits in place of 8, which is longer than any loser.
- More errors before either of those pauses don't cancel it. If another node starts first, the pause is over, and the node receives that frame. It takes any zero during the pause for such a start.
- Unlike CAN, when the six equal bits that end a passive node's flag are ones, they also count as the first six of the eight ones that end its error signal. So a zero just after them is an error between frames, as it is anywhere among those eight.
- Unlike CAN, a sender pays 1 when a stuff bit in its identifier is overridden. That's an error and not a lost arbitration, since those still competing have the same stuff bits.
- Unlike CAN, a zero just after a frame or an error signal is an error. There are no overload flags.
- Unlike CAN, an error between frames costs a sender whose attempt has just failed only 1, as a receiver.
- Unlike CAN, from a frame's being reported as sent until its node starts again, that node pays for everything as a receiver. It still pauses as a sender.
- Unlike CAN, each frame that's sent takes 1 from its node's count as a sender or, if that's already 0, from its count as a receiver. No count goes below 0.
- Unlike CAN, one good frame doesn't make a passive receiver active again. It has to count its way down.
