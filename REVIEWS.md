# Reviews

## 2027-01-08, at 1839936 (hand-overs)
**No bug found.**

### What I tried
All through callers that aren't committed:
- 20,000 random voyages on 2 to 64 nodes, with frames, readings, repeats, hand-overs, restarts and noise, some near the end of the clock. `run` matched `step` event for event. In 4 million frames, none left its node twice, and no node received older data after newer.
- 50,000 schedules of repeats that kept changing hands, most with lifetimes just equal to their bounds. None of 22 million frames was late, and no repeat lost a reading that README.md says it keeps.
- 500,000 trials with one node that misreads the same bit of each attempt, at a steady beat or at random, and a false winner for every pair of identifiers. See 3 and 4 below.
- A million hand-overs among 2,048 repeats (0.07 s), a million queued frames (0.9 s), and all 2,048 bounds at about full load (0.1 s).
- The ticket's cases, the demo and the benchmark. From another project: README.md's three examples, a release, `claim never panics` and `must not panic`.

### Gaps for the owner to decide
Each is deliberate or a known limit, but could hurt. They're on three nodes unless they say otherwise.
1. **A spare can't take over ordinary frames from a sounder that died sending one.** Node 0 queues 0x120 with the byte 1, and misreads every bit until it's silenced. `hand_over(0, 0x120, 1)` fails with `StillQueued`, and node 1's `send` with `IdTaken`. Twenty restarts change nothing while node 0 still misreads, and no call frees the identifier. This is the failure that the ticket is for, and is the open question in NOTES.md.
2. **Handing over from a passive sounder can leave the bus unsettled for good.** Node 0 repeats 0x120 every 2,500 bits, misreads the first 47 bits (160 faults), and hands it to node 1. In the next 10 million clean bits the spare sends 3,999 readings, but `is_settled()` is never true, so the bounds aren't promised again. Node 0 has nothing left to send, so it stays at 159 faults, and `restart(0)` returns false. A caller has to give it other frames to send.
3. **A false winner can get the true one silenced first.** Nodes 0 and 1 queue 0x33e and 0x32e with no data, and node 0 misreads the seventh bit after each of its starts. Neither withdraws, and both pay for each collision. Healthy node 1 is silenced in bit 1,716, and node 0 in bit 1,727. That happens for 243 of the 2,096,128 pairs of identifiers, with no data and a misread of the first bit that differs. The ticket accepts what a false winner can still do, but README.md didn't name this.
4. **A false winner can still hold the bus.** On five nodes with no data, node 0 queues 0x21c and misreads as in 3. At time 7,604, nodes 1 to 4 queue 0x209, 0x7f5, 0x52b and 0x0b4. A million bits on, 0x209 is still unsent, and node 0 has no faults as a sender.
5. **A false loser turns priority upside down, and is never silenced.** Node 0 queues 0x120, and misreads the third bit after each of its starts. Node 1's 0x200 waits 77,309 bits, behind all 1,000 of node 2's 0x700s.
6. **A sender that can't hear its acknowledgment repeats itself forever.** Node 0 queues 0x120 with the byte 1, and misreads the 47th bit after each start. It stays passive at 128 faults, and the others receive that one frame 1,237 times in 100,000 bits. NOTES.md only warns of getting a frame twice.
7. **The old sounder can still speak after a hand-over.** Node 0 posts 0x120 with a lifetime of 100,000, is silenced, and at time 1,000 hands it over and is restarted. If the spare hasn't posted by then, the displays receive node 0's reading in bit 2,462.
8. **A corroded display silences the only sensor.** On two nodes, with the receiver misreading one bit in 300 for a million bits, a sender of back-to-back 8-byte frames was silenced in 20 runs of 20. At one frame every 2,500 bits, it never was.
9. **A rejoined node's old frames crowd out readings.** Node 0 rejoins with 1,000 ordinary 0x080s. A repeat of 0x120 with a bound of 117, and a lifetime and period of 2,500, loses 20 readings.
10. **Noise can get a wrong frame past the checksum.** That happened once in the 4 million frames above, and never in 20 million 4-byte frames with one misread bit each.

### What's called proved
"Beats never drift" says more than its claims do. In a scratch copy, I had `run` skip a beat without posting it, and `restart` stop a repeat. All 406 claims were still proved. The committed code does neither, but only tests would catch that.
