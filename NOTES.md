# Notes

## Open questions about the spec
None.

## Rules that must always hold
On every lane, alone or in a network:

1. Items never overlap or overtake, and none is lost, repeated or changed, even at a joint.
2. Lengths plus gaps always equal the lane's length.
3. Advancing a lane or a network in two steps equals advancing it once by their sum, if nothing is changed in between. Only overshoots and ticks are counted for each advance.
4. An insertion succeeds exactly where the whole item fits, which is never across a gate, and it moves nothing else.
5. No item's front passes a gate, or an exit that's closed or joined. A gate that's placed across an item lets that item go, and stops the next.
6. Every item moves the whole distance, unless something blocks it.
7. An item leaves, whole, as soon as its front would pass an open exit. One that only touches the exit is still on the lane.
8. Advancing doesn't keep visiting the items that just ride along or stand in a queue, even while a gate lets that queue go one item at a time. Three limits are accepted:
   - Up to 184 of a queue's items may be read again after it's parted or released.
   - A lane that's nearly as long as an Int allows, and is advanced that far each time, takes time for each chunk of items.
   - For each 92 items that leave, every gate and queue is visited. A queue that rides along is soon left out, and then takes time for each chunk of items when it next stops.

In a network:

9. A joint is strictly between its lane's ends.
10. A tick ends as if it were made of rounds, where a lane of speed s runs in the first s. In each round items cross, and then each running lane advances by 1. The items that leave are returned in order of tick, then round, then the lane added earlier.
11. An item can cross if its lane is running, its front touches the joined exit, no gate stands at that exit, and it could be inserted with its front at the joint. Where turns are on, its lane needn't be running: it's enough that its speed isn't 0, and that any of that joint's feeders is running, even an empty or gated one. It crosses whole, and uses no distance.
12. While any item can cross, one does, so a joint is never held for a feeder. Of the items that are next at their joints, it's the one on the earliest added lane.
13. The next at a joint is one of the items that can cross there. With turns off, it's the one on the earliest added lane. With turns on, it's the one whose lane crossed there longest ago. Those that haven't crossed there since turns were switched on come before the rest, the earliest added first. While turns stay on, only a crossing at that joint changes its order.
14. An advance may take time for each tick on each lane, and for each item that crosses, leaves, or passes a joint where another waits. A crossing, or a look at a blocked joint, may take time for each gate and queue on its lanes. An advance takes none for each unit of distance, even while an item waits.

For a program that imports the package:

15. A user who edits values in place needs to write no proof to be released. README.md gives the limits.

## Other rules
- A gate can be anywhere from 0 to the lane's length. One at the length holds items even when the exit is open. One at 0 stops nothing, and doesn't close the entrance to insertions.
- Placing a gate where there's one already changes nothing, so one removal opens it.
- An item whose front is exactly at a gate is held by it. An inserted item may touch a gate on either side.
- A stretch that's empty, backward or off the lane holds no items, and asking about one isn't an error.
- An item on a lane that's joined to itself can be in its own way.
- Asking why an item waits only looks at the joint. A gate at its exit, a speed of 0, or whose turn it is doesn't change the answer.
- Asking whether turns are on at a position where there can't be a joint gives no.
- A lane's id is its number in the order of adding, from 0.
