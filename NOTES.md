# Notes

## Open questions about the spec
- **When has an item left?** Here it leaves, whole, as soon as its front would pass an open exit. One that only touches the exit is still on the lane. If an item stayed until its rear was out, lengths plus gaps would exceed the lane's length meanwhile.
- **What if a gate is placed across an item?** Here the gate is placed, that item carries on, and the next one is stopped, as at a traffic light. Refusing would make it nearly impossible to stop a stream that has no gaps.
- **Does an item fit across a gate?** Here it doesn't, since inserting it would put its front past the gate.
- **Are three limits on speed acceptable?** The alternatives add work to every advance, or change how all items are numbered.
  - A queue of up to 184 items may be read again after it's parted or released, which takes under 1 µs. That's an exception to rule 7.
  - So is a lane that's nearly as long as an Int allows, and is advanced that far each time. With a million items standing, an advance takes 80 µs.
  - For each 92 items that leave, every gate and queue is visited. One advance that lets 900,000 go, ahead of 100,000 gates, takes 2 s.

## Rules that must always hold
1. Items never overlap or overtake, and none is lost or repeated.
2. Lengths plus gaps always equal the lane's length.
3. Advancing in two steps equals advancing once by their sum, while the gates and the exit stay the same.
4. An insertion succeeds exactly where the whole item fits, and moves nothing else.
5. No item's front passes a gate or a closed exit.
6. Every item moves the whole distance, unless something blocks it.
7. Advancing doesn't keep visiting the items that just ride along or stand in a queue, even while a gate lets that queue go one item at a time.

## Other rules
- A gate can be anywhere from 0 to the lane's length. One at the length holds items even when the exit is open. One at 0 stops nothing, and doesn't close the entrance to insertions.
- Placing a gate where there's one already changes nothing, so one removal opens it.
- An item whose front is exactly at a gate is held by it. An inserted item may touch a gate on either side.
- If an insertion has several faults, it reports the first of `:off_lane`, `:occupied` and `:across_gate`.
- A stretch that's empty, backward or off the lane holds no items, and asking about one isn't an error.
