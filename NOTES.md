# Notes

## Rules that must always hold
1. Among frames that start together, the lowest identifier wins, and arrives undamaged.
2. Losing arbitration never counts as a fault, even when the loss was false or the winner's frame then fails.
3. A node past its fault limit drives no bits.
4. On an error-free bus, no message waits longer than its computed bound. After errors, that holds again as soon as the bus has settled.
5. A frame leaves its node only once, and that's always reported: an ordinary frame only as sent and acknowledged, and a reading as sent, replaced or expired.
6. No noise, and no order of valid calls, makes the package panic or loop forever.
7. Every error costs the node that reports it, and one in its own frame takes it nearer to being silenced. The only exceptions are a passive sender's missing acknowledgment, and a count that's already over 255.
8. One node that keeps losing to a zero that nobody sent can't hold the bus: on a bus with two healthy nodes or more, their frames get their turn.
9. A node that keeps sending without errors becomes active again, whichever count made it passive.
10. A reading never starts an attempt once its lifetime is over, or once a newer one with its identifier has been posted.
11. Dropping a reading never damages a frame on the wire, costs a fault, or makes any frame outwait its bound.
12. An identifier has at most one owner, and only its owner can queue, post or repeat it.
13. Handing over a repeat never skips, doubles or moves a beat.
14. A frame that's reported as sent has been received, unless noise deceived its sender or got past the checksum.
15. Once a node's frame is sent, its count as a sender doesn't rise until it starts again.
16. A display that only listens, and misreads at random, doesn't get a healthy sensor silenced while a healthy node receives its frames, however busy the bus is. That doesn't cover a bus on which other noise has left every healthy node passive.

## Other rules
### Sending and receiving
- A node sends its lowest identifier first, and chooses again before each attempt. Frames with one identifier keep their order.
- A sender doesn't receive its own frame.
- Unlike CAN, a node that acknowledges a frame, and is passive when it meets an error in that bit or a later one, receives the frame all the same, unless it already has. That's reported in the same bit, just before the error. If the sender tries again, the node receives it again.
- A call that's wrong in several ways is refused for the first of these: another node's identifier, the wrong kind, an identifier that's repeating.

### Readings and hand-overs
- A reading that's posted at time t expires as bit t + `lifetime` begins, even on a silenced node.
- As a bit begins, its beats are posted, and then readings expire, each in the order of their identifiers. So a reading whose lifetime ends on a beat is replaced, and so is one whose lifetime ends just as a caller posts the next.
- A waiting reading is dropped as soon as it's replaced or expires, but an attempt that has started runs on. If that loses or meets an error, the reading is dropped in that bit. It counts as replaced if a newer one was posted meanwhile, even one that has since expired.
- A repeat with no delay first posts as the next bit begins, and not during the call. Its first beat replaces a reading that was posted by hand.
- Either node of a hand-over may be active, passive, silenced or restarting. A reading that's left on the old node is reported there, and counts in that node's backlog.

### Error signals
- Unlike CAN, a zero just after a frame or an error signal is an error between frames, as is one among the eight ones that end an error signal. There are no overload flags.
- Unlike CAN, when the six equal bits that end a passive node's flag are ones, they also count as the first six of those eight.

### Costs
A node pays as a sender from its start until it loses or, unlike CAN, until its frame is sent. Otherwise it pays as a receiver, so a node that only listens is never silenced. A count stops rising once it's over 255.

| For | A sender pays | A receiver pays |
|-|-|-|
| An error that no other row covers | 8 | 1 |
| A stuff bit that's overridden in the identifier. That isn't a lost arbitration, since those still competing have the same stuff bits. | 1, unlike CAN | 1 |
| An error between frames | 1 as a receiver, unlike CAN | 1 |
| A missing acknowledgment, if it's already passive | 8 if another node flags the frame, and otherwise nothing | |
| Misreading its own flag, and every 8 zeros in a row after that flag | 8 | 8 |
| A flag that ends in zeros, and before the others' | Nothing more | 32 more |

Each frame that a node acknowledges takes 1 from its count as a receiver so, unlike CAN, a passive receiver has to count its way down. Each frame that it sends takes 1 from its count as a sender or, unlike CAN, from the other count if that one is 0. No count goes below 0.

### Pauses
A pause follows any error signal and the three-bit gap between frames, and costs no fault. More errors before it don't cancel it. Any zero during it counts as another node's start: the pause is over, and the node receives that frame.

| Who pauses | For how many bits |
|-|-|
| A passive node, after each attempt, whether that failed or its frame was sent | 8 |
| Unlike CAN, a node that loses an arbitration and then meets any error in that frame, up to its last bit | 8, plus the place in the identifier at which it lost (1 to 11, not counting stuff bits) |
| Unlike CAN, a sender that's already passive when it misses its acknowledgment | 21, which is longer than any loser |
