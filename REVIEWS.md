# Reviews

## 2027-01-08, at 9f3e276
No bug found.

### For the owner to decide
Each of these follows the rules in NOTES.md, but could hurt a user. The worst is first.

1. **With turns on, a slightly slower feeder can be shut out.** An open trunk is 6,000 long, at speed 600. Three feeders, packed with items of length 600, join it at 600, where turns are on. At speeds 600, 601 and 601, they deliver 1, 1,795 and 1,795 items in 3,600 ticks, though the first is as fast as the trunk. At 1,000 each, or at 590, 600 and 600, they deliver 1,197 each. The ticket gives the turn to the next feeder "that has an item at its exit", and the first has one waiting. This is the open question in NOTES.md, but it takes a far smaller difference in speed than the example there.
2. **So can a feeder at the same speed, whose items fit the gaps.** Every speed is 1. An open trunk is 5,010 long, with items of length 1 starting at 5i and 5i + 2 for each i below 1,000, so its gaps are 1 and 2 by turns. B, C and D are packed with items of length 2, 2 and 1, and join it at 5,000, where turns are on. In 3,600 ticks B delivers 718, C none and D 718, though B and C are alike. C's turn always comes at a short gap, where D goes instead, which gives B the next long one. A feeder that's passed over loses its place. Should it keep it? That wouldn't hold the joint, so rule 12 could stay.
3. **A lane with many gates and many blocked joints is slow, even when nothing moves.** A closed lane is packed with n items of length 10. Each has a gate across it, and a joint where a feeder waits. A tick takes 0.14 ms for n = 100, about 15 ms for 1,000 and 0.45 s for 5,000. Rule 18 allows this.
4. **Loading a very long lane from the entrance toward the exit takes quadratic time.** `insert(3 * i, 2, i)` with i rising takes 0.17 s for a million items, and 11 s for ten million. With i falling, ten million take 0.1 s. README.md gives the cost of adding a chunk, but doesn't say which order to load in.

### What was tried
- 264,000 random networks, with 12 million crossings, against a newly written model that runs every round. They had up to 24 lanes, lanes of many chunks, lengths over 255, loops, shared and neighboring joints, gates, edits, and turns switched between advances. Positions, departures and `jam` always agreed.
- 210,000 random merges that mix lengths of 1 to 4 with lengths up to 10^12. One tick at three times the speed always equaled three ticks, and none took over 3 ms.
- Times at 10,000, 100,000 and 1,000,000 items, for a queue that creeps over a joint, a full loop, a merge into a backed-up lane, items picked out of a standing queue, a gate that moves each tick, and many gates placed and lifted. Also a chain of a million lanes. None took over 5 s.
- A new program that imports the package, with the README's three examples, the extremes of Int as positions, and values that are optional, empty, NaN or lanes themselves. Also values of 16 KB, the demo, bench/network.stet and slow/importer.sh. All did as README.md says, except that a plain release lists 47 places where the package "can panic". With `must not panic`, a program that advances a network is proved not to.

## 2027-01-08, at 271a746
Two bugs. In each, a correct program that imports the package builds and runs, but can't be released. No wrong answer was found.

### Bugs
1. **Editing values through a network's `get` can stop a program's release.** In a new tool that has added the package, take the README's example under "Networks", and put these two lines before `plant.set_exit(trunk, :open)`:
   ```stet
   if edit plant.get(south, 8) is some(name) { name = "bag" }
   if edit plant.get(trunk, 1) is some(name) { name = "tin" }
   ```
   - It should be released. README.md says that a network's `get` works as on a lone lane, where you can change the value in place, and the program has no claim or `must` line of its own.
   - `stet build` passes, and the program prints the right answer. `stet release` searches for about 90 s, and ends with `FAILED: the claim at deps/local.lane/core/advance.stet:12 isn't proved`.
   - So does one such edit inside `for id in [north, south, trunk]`, in a loop that calls `advance(1)`. Another program, with one edit among 20 or so calls, failed at deps/local.lane/network.stet:26. With `must not panic`, a single edit in a short program was enough: an earlier `join` then couldn't be proved to have valid ids.
   - These were released: the example with only the first line, with reads in place of the edits, or with the edit in a function of its own, and the lone lane's example with three edits.
2. **A program can't be released if its items can hold a lane of their own type.**
   ```stet
   import local/lane { Lane }

   type Vehicle = car | ferry(Lane<Vehicle>)

   fn main() {
     var road = Lane<Vehicle>.new(20)
     road.insert(0, 3, :car)
     Console.print("{road.advance(30, :open).size}")
   }
   ```
   - It should be released, since README.md puts no limit on what an item holds, and says that the code never looks at a value.
   - `stet build` passes, and the program prints 1. `stet release` searches for about 70 s, and ends with `FAILED: 11 claims aren't proved`, all in deps/local.lane/core/.
   - So it does with `Box<Lane<Vehicle>>`, and with a record `Cart` that has a `List<Lane<Cart>>`. With `ferry(List<Vehicle>)` or `ferry(Lane<Int>)`, it's released.

### For the owner to decide
Both cost more than README.md says, but only a very large lane would notice.

1. **Queues that just ride along slow a lane that has busy gates on both sides of them.** An open road advances by 1, and gets an item of length 1 every third tick. A gate at 5,000 is down for 500 ticks in each 1,000, so the traffic rides on in platoons. Two more, 100 from each end, are down for 2 ticks in each 4. A tick takes 0.13 µs with 10,000 items, 0.5 µs with a million and 3.1 µs with ten million. Without the first gate, it takes about 0.05 µs at every size, and without either of the others, at most 0.4 µs. README.md counts only "each queue that stands".
2. **An item with a length or a gap over 255 takes more memory than is stated.** Ten million Ints, fed at the entrance 1,000 apart, take 34 bytes each, where README.md gives 8 + 19. At 3 apart they take under 12, about as it says.

### What was tried
- Releasing importers, with about 20 types of item, and with nearly every call of a lane and a network. Only the bugs above failed. The README's three examples are released even with `must not panic`, and so is the package itself.
- A million random networks, with 189 million crossings, against a new model that jumps from event to event, and so is exact for any numbers. Lengths and speeds were near multiples of 128, 255, 2^32 and 10^12, up to the largest Int. They had Text values, gates, loops, turns and edits, and went on from copies whose originals were then changed. Positions, departures and `jam` always agreed. 4% were cut short, when an advance had over 4,000 events. 3,000 were also run as JavaScript and as Wasm, and agreed too.
- Times at up to ten million items, for traffic lights, stations, an exit that opens and closes, random items taken from a standing queue, and emptying a lane from either end.
- Memory over 20 million ticks of a busy network with Text values, which stayed at 14 MB. Values of 1 MB cross a joint as fast as small ones.
- Four tasks that feed and advance one shared network, a lane put inside itself, a network's lane added to it again, and inserting a value that's borrowed from the same lane.
