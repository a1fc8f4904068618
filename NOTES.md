# Notes

## Open questions about the spec
- **When has an item left?** Here it leaves, whole, as soon as its front would pass an open exit. One that only touches the exit is still on the lane. If an item stayed until its rear was out, lengths plus gaps would exceed the lane's length meanwhile.
- **What if a gate is placed across an item?** Here the gate is placed, that item carries on, and the next one is stopped, as at a traffic light. Refusing would make it nearly impossible to stop a stream that has no gaps.
- **Does an item fit across a gate?** Here it doesn't, since inserting it would put its front past the gate.

## Rules that must always hold
1. Items never overlap or overtake, and none is lost or repeated.
2. Lengths plus gaps always equal the lane's length.
3. Advancing in two steps equals advancing once by their sum, while the gates and the exit stay the same.
4. An insertion succeeds exactly where the whole item fits, and moves nothing else.
5. No item's front passes a gate or a closed exit.
6. Every item moves the whole distance, unless something blocks it.
7. Advancing does no work for items that just ride along or stand in a queue.
