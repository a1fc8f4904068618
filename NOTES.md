# Notes

## Open questions about the spec
None.

## Rules that must always hold
1. Items never overlap or overtake, and none is lost or repeated.
2. Lengths plus gaps always equal the lane's length.
3. Advancing in two steps equals advancing once by their sum, while the gates and the exit stay the same.
4. An insertion succeeds exactly where the whole item fits, and moves nothing else.
5. No item's front passes a gate or a closed exit.
6. Every item moves the whole distance, unless something blocks it.
7. Advancing doesn't keep visiting the items that just ride along or stand in a queue, even while a gate lets that queue go one item at a time. Three limits are accepted:
   - Up to 184 of a queue's items may be read again after it's parted or released.
   - A lane that's nearly as long as an Int allows, and is advanced that far each time, takes time for each chunk of items.
   - For each 92 items that leave, every gate and queue is visited. A queue that rides along is soon left out, and then takes time for each chunk of items when it next stops.
8. An item leaves, whole, as soon as its front would pass an open exit. One that only touches the exit is still on the lane.
9. A gate that's placed across an item lets that item go, and stops the next.
10. No item fits across a gate.

In a network:

11. Every lane keeps the rules above. A joined exit holds items as a closed one does.
12. No item is lost, repeated or changed at a joint, and none waits there in a round in which it can cross.
13. Advancing in two steps equals advancing once by their sum, if nothing is changed in between. Only the count of ticks starts again.
14. A tick ends as if it were made of rounds, where a lane of speed s runs in the first s. In each round items cross, and then each running lane advances by 1.
15. An item can cross if its lane is running, its front touches the joined exit, no gate stands at that exit, and it could be inserted with its front at the joint. Where turns are on, its lane needn't be running: it's enough that its speed isn't 0, and that any of that joint's feeders is running, even an empty or gated one. It crosses whole, and uses no distance. An item on a lane that's joined to itself can be in its own way. While any can cross, one does: of the items that are next at their joints, the one on the earliest added lane.
16. A joint is strictly between its lane's ends.
17. The items that leave are returned in order of tick, then round, then the lane added earlier.
18. An advance may take time for each tick on each lane, and for each item that crosses, leaves, or passes a joint where another waits. It takes none for each unit of distance, even while an item waits. A crossing, or a look at a blocked joint, may take time for each gate and queue on its lanes.
19. The next at a joint is one of the items that can cross there. With turns off, it's the one on the earliest added lane. With turns on, it's the one whose lane crossed there longest ago. Those that haven't crossed there since turns were switched on come before the rest, the earliest added first. A joint is never held for a feeder.
20. Each joint has its own order, and while turns stay on there, only a crossing at that joint changes it.
21. A network in which no joint takes turns doesn't pay for them in time.

For a program that imports the package:

22. A user who edits values in place needs to write no proof to be released. README.md gives the limits.

## Other rules
- A gate can be anywhere from 0 to the lane's length. One at the length holds items even when the exit is open. One at 0 stops nothing, and doesn't close the entrance to insertions.
- Placing a gate where there's one already changes nothing, so one removal opens it.
- An item whose front is exactly at a gate is held by it. An inserted item may touch a gate on either side.
- If an insertion has several faults, it reports the first of `:off_lane`, `:occupied` and `:across_gate`.
- A stretch that's empty, backward or off the lane holds no items, and asking about one isn't an error.
- Asking why an item waits only looks at the joint. A gate at its exit, a speed of 0, or whose turn it is doesn't change the answer.
- Turns are off at first. The setting belongs to a lane and a position, whichever lanes are joined there now or later. Switching it either way is refused as `:off_lane` unless that's strictly between the lane's ends, and asking about such a position gives no.
- A lane's id is its number in the order of adding, from 0. Passing one that the network doesn't have is a bug, which panics.
