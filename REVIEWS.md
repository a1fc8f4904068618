# Reviews

## 2027-01-08, at 9f3e276
No bug found.

### For the owner to decide
Each of these follows the rules in NOTES.md, but could hurt a user. The worst is first.

1. **With turns on, a slightly slower feeder can be shut out.** An open trunk is 6,000 long, at speed 600. Three feeders, packed with items of length 600, join it at 600, where turns are on. At speeds 600, 601 and 601, they deliver 1, 1,795 and 1,795 items in 3,600 ticks, though the first is as fast as the trunk. At 1,000 each, or at 590, 600 and 600, they deliver 1,197 each. The ticket gives the turn to the next feeder "that has an item at its exit", and the first has one waiting. This is the open question in NOTES.md, but it takes a far smaller difference in speed than the example there.
2. **So can a feeder at the same speed, whose items fit the gaps.** Every speed is 1. An open trunk is 5,010 long, with items of length 1 starting at 5i and 5i + 2 for each i below 1,000, so its gaps are 1 and 2 by turns. B, C and D are packed with items of length 2, 2 and 1, and join it at 5,000, where turns are on. In 3,600 ticks B delivers 718, C none and D 718, though B and C are alike. C's turn always comes at a short gap, where D goes instead, which gives B the next long one. A feeder that's passed over loses its place. Should it keep it? That wouldn't hold the joint, so rule 12 could stay.
3. **A lane with many gates and many blocked joints is slow, even when nothing moves.** A closed lane is packed with n items of length 10. Each has a gate across it, and a joint where a feeder waits. A tick takes 0.14 ms for n = 100, about 15 ms for 1,000 and 0.45 s for 5,000. Rule 18 allows this.
4. **Loading a very long lane from the entrance toward the exit takes quadratic time.** `insert(3 * i, 2, i)` with i rising takes 0.17 s for a million items, and 11 s for ten million. With i falling, ten million take 0.1 s. README.md gives the cost of adding a chunk, but doesn't say which order to load in.

### What was tried
- 264,000 random networks, with 12 million crossings, against a newly written model that runs every round. They had up to 24 lanes, lanes of many chunks, lengths over 255, loops, shared and neighboring joints, gates, edits, and turns switched between advances. Positions, departures and `jam` always agreed.
- 210,000 random merges that mix lengths of 1 to 4 with lengths up to 10^12. One tick at three times the speed always equaled three ticks, and none took over 3 ms.
- Times at 10,000, 100,000 and 1,000,000 items, for a queue that creeps over a joint, a full loop, a merge into a backed-up lane, items picked out of a standing queue, a gate that moves each tick, and many gates placed and lifted. Also a chain of a million lanes. None took over 5 s.
- A new program that imports the package, with the README's three examples, the extremes of Int as positions, and values that are optional, empty, NaN or lanes themselves. Also values of 16 KB, the demo, bench/network.stet and slow/importer.sh. All did as README.md says, except that a plain release lists 47 places where the package "can panic". With `must not panic`, a program that advances a network is proved not to.
