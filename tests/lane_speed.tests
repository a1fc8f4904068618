// A lane's calls don't visit the items that they needn't. These lanes are so large that the tests
// would run out of time otherwise.
import lane { Lane, Removed, row_of }
import ../core/row { is_consistent }
import ./helpers { packed_lane, tick_and_feed }

// If each advance visited the riding or the queued items, this would run far past its time limit.
test "advancing does no work for items that ride along or stand in a queue" {
  count = 200_000
  var lane = Lane<Int>.new(6 * count)
  for id in reverse 0..count { lane.insert(2 * id, 1, id) }
  lane.place_gate(4 * count)
  for _ in 0..4 * count { _ = lane.advance(1, :open) }
  expect lane.room_at_entrance() == 3 * count

  lane.remove_gate(4 * count)
  var left = 0
  for tick in 0..4 * count {
    left += lane.advance(1, if tick % 2 == 0 { :open } else { :closed }).size
  }

  expect left == count and lane.gaps() == [6 * count]
}

// If the queue were read again for each item that goes, this would run far past its time limit.
test "a gate lets a queue go one item at a time, without visiting the rest" {
  count = 100_000
  var lane = packed_lane(count), left = 0
  for tick in 0..200_000 {
    if tick % 10 == 9 { lane.remove_gate(5 * count) } else { lane.place_gate(5 * count) }
    left += tick_and_feed(edit lane)
  }

  expect left == 19_990 and is_consistent(row_of(lane))
}

test "several gates let one queue go without visiting it, whether or not they're lifted together" {
  count = 60_000
  stagger = each(0, 3)
  var lane = packed_lane(count), left = 0
  for tick in 0..50_000 {
    for number in 1..=3 {
      gate = 5 * count * number / 3
      is_lifted = (tick + stagger * number) % 10 == 9
      if is_lifted { lane.remove_gate(gate) } else { lane.place_gate(gate) }
    }

    left += tick_and_feed(edit lane)
  }

  expect left == 4990
  expect is_consistent(row_of(lane))
}

test "a queue isn't read again when items are picked out of it, or put in at its head" {
  count = 100_000
  gate = 5 * count
  depth = each(1, 6, gate / 2)
  var lane = packed_lane(count)
  lane.place_gate(gate)
  for _ in 0..10_000 {
    item = lane.remove(gate - depth) else panic("the queue has closed up")
    if depth == 1 { lane.insert(item.start, 5, item.value) }
    for _ in 0..5 { expect tick_and_feed(edit lane) == 0 }
  }

  expect lane.size() == count and is_consistent(row_of(lane))
}

// If each new queue shifted all those behind it, this would run far past its time limit.
test "queues form at many gates in one advance, among many that already stand" {
  count = 700_000
  var lane = Lane<Int>.new(4 * count)
  for id in reverse 0..count { lane.insert(4 * id + 2 + id % 2, 1, id) }
  for id in reverse 0..count { lane.place_gate(4 * id + 4) }

  // Every other item is stopped in the first advance, and the rest in the second.
  for _ in 0..2 { expect lane.advance(1, :open).is_empty() }
  expect lane.items().all(item => item.end == 4 * item.value + 4)
}

// If each call added up the gaps from an end, this would run far past its time limit.
test "items are found without visiting the others, whether they ride or stand in a queue" {
  count = 120_000
  var lane = Lane<Int>.new(4 * count)
  for id in reverse 0..count { lane.insert(2 * id, 1, id) }
  gate = 2 * count - 1
  lane.place_gate(gate)
  _ = lane.advance(count / 2, :open)
  for id in 0..count by 3 {
    position = min(2 * id + count / 2, gate - (count - id))
    expect lane.remove(position) == Removed { start: position, end: position + 1, value: id }
  }

  expect is_consistent(row_of(lane))
}
