# Reviews

## 2027-01-08, at 1839936 (hand-overs)
**No bug found.**

### What I tried
All through callers that aren't committed:
- 20,000 random voyages on 2 to 64 nodes, with frames, readings, repeats, hand-overs, restarts and noise, some near the end of the clock. `run` matched `step` event for event. In 4 million frames, none left its node twice, and no node received older data after newer.
- 50,000 schedules of repeats that kept changing hands, most with lifetimes just equal to their bounds. None of 22 million frames was late, and no repeat lost a reading that README.md says it keeps.
- 500,000 trials with one node that misreads the same bit of each attempt, at a steady beat or at random, and a false winner for every pair of identifiers. See 3 and 4 below.
- A million hand-overs among 2,048 repeats (0.07 s), a million queued frames (0.9 s), and all 2,048 bounds at about full load (0.1 s).
- The ticket's cases, the demo and the benchmark. From another project: README.md's three examples, a release, `claim never panics` and `must not panic`.

### Gaps for the owner to decide
Each is deliberate or a known limit, but could hurt. They're on three nodes unless they say otherwise.
1. **A spare can't take over ordinary frames from a sounder that died sending one.** Node 0 queues 0x120 with the byte 1, and misreads every bit until it's silenced. `hand_over(0, 0x120, 1)` fails with `StillQueued`, and node 1's `send` with `IdTaken`. Twenty restarts change nothing while node 0 still misreads, and no call frees the identifier. This is the failure that the ticket is for, and is the open question in NOTES.md.
2. **Handing over from a passive sounder can leave the bus unsettled for good.** Node 0 repeats 0x120 every 2,500 bits, misreads the first 47 bits (160 faults), and hands it to node 1. In the next 10 million clean bits the spare sends 3,999 readings, but `is_settled()` is never true, so the bounds aren't promised again. Node 0 has nothing left to send, so it stays at 159 faults, and `restart(0)` returns false. A caller has to give it other frames to send.
3. **A false winner can get the true one silenced first.** Nodes 0 and 1 queue 0x33e and 0x32e with no data, and node 0 misreads the seventh bit after each of its starts. Neither withdraws, and both pay for each collision. Healthy node 1 is silenced in bit 1,716, and node 0 in bit 1,727. That happens for 243 of the 2,096,128 pairs of identifiers, with no data and a misread of the first bit that differs. The ticket accepts what a false winner can still do, but README.md didn't name this.
4. **A false winner can still hold the bus.** On five nodes with no data, node 0 queues 0x21c and misreads as in 3. At time 7,604, nodes 1 to 4 queue 0x209, 0x7f5, 0x52b and 0x0b4. A million bits on, 0x209 is still unsent, and node 0 has no faults as a sender.
5. **A false loser turns priority upside down, and is never silenced.** Node 0 queues 0x120, and misreads the third bit after each of its starts. Node 1's 0x200 waits 77,309 bits, behind all 1,000 of node 2's 0x700s.
6. **A sender that can't hear its acknowledgment repeats itself forever.** Node 0 queues 0x120 with the byte 1, and misreads the 47th bit after each start. It stays passive at 128 faults, and the others receive that one frame 1,237 times in 100,000 bits. NOTES.md only warns of getting a frame twice.
7. **The old sounder can still speak after a hand-over.** Node 0 posts 0x120 with a lifetime of 100,000, is silenced, and at time 1,000 hands it over and is restarted. If the spare hasn't posted by then, the displays receive node 0's reading in bit 2,462.
8. **A corroded display silences the only sensor.** On two nodes, with the receiver misreading one bit in 300 for a million bits, a sender of back-to-back 8-byte frames was silenced in 20 runs of 20. At one frame every 2,500 bits, it never was.
9. **A rejoined node's old frames crowd out readings.** Node 0 rejoins with 1,000 ordinary 0x080s. A repeat of 0x120 with a bound of 117, and a lifetime and period of 2,500, loses 20 readings.
10. **Noise can get a wrong frame past the checksum.** That happened once in the 4 million frames above, and never in 20 million 4-byte frames with one misread bit each.

### What's called proved
"Beats never drift" says more than its claims do. In a scratch copy, I had `run` skip a beat without posting it, and `restart` stop a repeat. All 406 claims were still proved. The committed code does neither, but only tests would catch that.

## 2027-01-08, at 339867e (a second look)
**One bug found.**

### The bug: on a busy bus, a corroded display gets a healthy sensor silenced
Nodes 0 and 1 are healthy sensors, and node 2 is a healthy display. Node 3 only listens, and misreads one bit in 500 at random. Without that noise the bus is 66% busy, and the longest bound is 1,932.

```stet
var bus = Bus(4), rng = random.new(1)
bus.repeat(0, Frame(0x120, "12345678"), lifetime: 2_500, period: 2_500)
for k in 0..24 { bus.repeat(1, Frame(0x080 + k, "12"), lifetime: 2_500, period: 2_500) }
for _ in 0..15_000_000 {  // A minute at 250 kbit/s.
  bus.step(if rng.below(500) == 0 { Noise { misread_by: NodeSet.of([3]) } } else { Noise {} })
}
```

**The right answer:** node 0 stays on the wire. In SPEC.md it's the instrument that causes the errors that leaves, and tests/corrosion.tests says that "a receiver that misreads at random doesn't get a healthy sender silenced". None of README.md's limits applies: the frame has two healthy receivers, the noise is neither aimed nor steady, and node 3 never competes.

**What it did:** node 0, which never misread a bit, is silenced in bit 7,881,801, and sends only 3,152 of its 6,000 readings. Node 3 is active at that moment, with 125 faults as a receiver.
- Node 0 is silenced for each of the seeds 1 to 20, at one bit in 400, 500, 600 and 700. At one in 300 or 1,000, it's one seed of the 20.
- At one in 500, it's 18 seeds if node 3 also sends a reading every 25,000 bits. It's 13 with 20 repeats on node 1 (56% busy), and none with 10 (30% busy).
- README.md says that a neighbor that misreads at a steady beat only "rarely" does this. Of the 901 beats from 100 to 1,000 bits, 446 silence node 0 within the minute, and every 833rd bit does so in bit 109,126. With 10 repeats on node 1, 159 beats still do, and with 3, none.
- It depends on the traffic. Among 2,486 random schedules of 2 to 15 sensors, mostly lighter, random misreads silenced a sensor in only 4.

### What else I tried
All through callers that aren't committed:
- A million storms on 2 to 5 nodes, most after a short that left nodes passive. Where two nodes were left, the errors always ended within 228 bits of the noise.
- A million busy buses on which a passive node misread one bit. No node missed more than two frames.
- 400,000 false losers, after a short and a storm. None held the bus, but 50 got a healthy node silenced, as in gap 2.
- Shorts and breaks in the wire, and a misread of each bit of a frame by receivers that are all passive.
- All 2,048 bounds of overloaded schedules, and with the largest jitter (at most 3.7 s). A hand-over beside a million queued frames (under 2 ms).

### More gaps for the owner to decide
Each follows from a rule or a limit that's written down, but could hurt.
1. **An ordinary frame can be reported as sent when nobody received it.** On two nodes, short the wire for the first 250 bits. At time 1,000 node 0 queues 0x120 with the byte 1, and node 1 misreads bit 1,050, after it has acknowledged. The frame is reported as sent in bit 1,055, and is never received or repeated. NOTES.md only warns of this "if another node acknowledged it".
2. **A false loser can get a healthy sensor silenced on a quiet bus.** On three nodes with no data, node 0 repeats 0x414 (lifetime 2,500, period 25,000), node 1 repeats 0x6dd (both 25,000) and node 2 repeats 0x700 (both 250). Node 0 misreads the first bit after each of its starts. Node 1 is silenced in bit 900,038, while node 0 is active with 1 fault. The tests allow this, but README.md only says that a false loser can turn the others passive.
3. **A break of just over a millisecond can silence every sensor.** Four nodes each repeat a reading from time 0, and the wire is forced to one for 500 bits. All four are silenced in bit 316, until a caller restarts them.
4. **A short can silence a node that has nothing left to send.** On three nodes, node 0 sends 0x120 with the byte 1 in bit 55, and the wire is shorted for 300 bits from bit 56. It's silenced in bit 318. NOTES.md's "an error between frames costs the latest sender only 1, as a receiver" doesn't extend to the zeros that follow.
5. **A spare sends the dead sounder's last depth as a fresh reading.** Silence node 0 as in the ticket's case 3, and hand 0x120 over five minutes later, without `change_repeat`. The display receives the old depth 6,000 times in the next minute. The ticket asks for the data to be kept, and README.md's example changes it, but nothing warns that a caller has to.
6. **A sensor that's left alone fills the memory in one long `run`.** On two nodes with one silenced, the other repeats a reading every 2,500 bits. An hour, `run(900_000_000)`, takes 14 s and 1.2 GB, for 23 million events.
7. **A full bus takes over a minute to refuse at the largest horizon.** With 20 messages of 8 bytes, each every 2,700 bits, `wait_bound` of the last takes 75 s at a horizon of 2^40, and 1 ms at the default.
