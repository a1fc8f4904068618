// What a network's advance may take time for, with and without turns.
import lane { Lane, Length }
import network { LaneId, Network }
import ./helpers { lane_with, shown }

// These would run out of time if an advance took time for each unit of distance.
const k = 1_000_000_000_000

test "fine units take no longer" {
  var plant = Network<Char>.new()
  a = plant.add(lane_with(3 * k, [('p', 5, 10), ('q', 0, 5)]), k)
  b = plant.add(lane_with(3 * k), k)
  plant.join(a, b, 5)
  plant.place_gate(b, 9)
  _ = plant.advance(1000)
  expect shown(plant, b) == "p 4..9" and shown(plant, a) == "q {3 * k - 5}..{3 * k}"
  expect plant.jam(a) == :occupied

  plant.remove_gate(b, 9)
  _ = plant.advance(1)
  expect shown(plant, b) == "p {k + 4}..{k + 9}, q {k - 1}..{k + 4}"
}

test "turns in fine units take no longer" {
  var plant = Network<Text>.new()
  trunk = plant.add(Lane(10 * k), 6 * k)
  plant.set_turns(trunk, k, true)
  for name in ["b", "c"] {
    id = plant.add(Lane(3 * k), 6 * k)
    for i in 1..=3 { plant.insert(id, (3 - i) * k, k, "{name}{i}") }
    plant.join(id, trunk, k)
  }

  _ = plant.advance(1)
  items = plant.lane(trunk).items()
  expect items.map(item => "{item.value}").join(" ") == "b1 c1 b2 c2 b3 c3"
  expect items.map(item => item.end) == [7 * k, 6 * k, 5 * k, 4 * k, 3 * k, 2 * k]
}

test "a wait takes no time when a loop is jammed, or a queue stands across a gate" {
  var plant = Network<Char>.new()
  a = plant.add(lane_with(4, [('p', 2, 4), ('q', 1, 2), ('r', 0, 1)]), k)
  b = plant.add(lane_with(3, [('x', 2, 3), ('y', 0, 2)]), k)
  plant.join(a, b, 2)
  plant.join(b, a, 1)
  if each(false, true) { plant.place_gate(a, 3) }
  expect plant.advance(3).is_empty() and plant.jam(a) == :occupied and plant.jam(b) == :occupied
}

// The rest of these would run out of time if an advance took time for `many` times `many` things.
const many = 30_000

// Returns a lane that has `many` items of length 1, packed against its exit.
fn queue_at_exit(length: Length) -> Lane<Int> {
  var lane = Lane<Int>.new(length)
  for id in 0..many { lane.insert(length - 1 - id, 1, id) }
  lane
}

// Adds a lane whose one item waits to cross.
fn add_waiting_feeder(
  edit plant: Network<Int>,
  to: LaneId,
  position: Int,
  length: Length,
  value: Int,
) -> ignorable LaneId {
  id = plant.add(Lane(length), k)
  plant.insert(id, 0, length, value)
  plant.join(id, to, position)
  id
}

test "a crossing doesn't visit the other lanes, even those that wait for the same joint" {
  var plant = Network<Int>.new()
  trunk = plant.add(Lane(100), k)
  plant.set_exit(trunk, :open)
  for id in 0..many { add_waiting_feeder(edit plant, trunk, 10, 5, id) }
  expect plant.advance(1).map(item => item.value) == List.filled_by(many, id => id)
}

test "a wait doesn't visit the items that are in the way, or the queue ahead of them" {
  var plant = Network<Int>.new()
  trunk = plant.add(queue_at_exit(many), each(0, k))
  feeder = add_waiting_feeder(edit plant, trunk, many / 2, many / 2, -1)
  expect plant.advance(10 * many).is_empty() and plant.jam(feeder) == :occupied
}

test "a crossing doesn't visit each joint that the queue behind it blocks" {
  var plant = Network<Int>.new()
  long = 2 * many
  pitch = 10 * long
  trunk = plant.add(queue_at_exit(many * long + many), many * pitch)
  for i in reverse 0..many {
    plant.insert(trunk, i * long, long, -1)
    add_waiting_feeder(edit plant, trunk, (i + 1) * long, 1, -1)
  }

  // The trunk creeps, since only one of its short items fits between each two of these. It stops
  // before a long one can cross, so no item passes a joint on it.
  drain = plant.add(Lane((many + 1) * pitch), k)
  for i in reverse 0..many { plant.insert(drain, i * pitch + 1, pitch - 1, -2) }
  plant.set_exit(drain, :open)
  plant.join(trunk, drain, many * pitch)
  expect plant.advance(1).map(item => item.value)
    == List.filled_by(2 * many, i => if i % 2 == 0 { -2 } else { i / 2 })
}

test "a turn doesn't visit the other feeders, even those that are passed over" {
  var plant = Network<Int>.new()
  trunk = plant.add(Lane(100), k)
  plant.set_exit(trunk, :open)
  plant.set_turns(trunk, 10, true)
  for _ in 0..many { add_waiting_feeder(edit plant, trunk, 10, 11, -1) }
  for id in 0..many {
    plant.set_speed(add_waiting_feeder(edit plant, trunk, 10, 5, id), 1)
  }

  for _ in 0..2 { plant.join(plant.add(queue_at_exit(many), k), trunk, 10) }

  // The slow lanes only run in the first round, but each of them gets its turn.
  expect plant.advance(1).map(item => item.value)
    == List.filled_by(many, id => id) + List.filled_by(2 * many, i => i / 2)
}

test "a crossing doesn't visit the other joints where turns are on" {
  var plant = Network<Int>.new()
  trunk = plant.add(Lane(4 * many + 1), 0)
  is_from_exit = each(false, true)
  for id in 0..many {
    position = 4 * if is_from_exit { many - id } else { id + 1 }
    plant.set_turns(trunk, position, true)
    add_waiting_feeder(edit plant, trunk, position, 3, id)
  }

  expect plant.advance(1).is_empty() and plant.lane(trunk).size() == many
}

test "an advance doesn't visit the places where turns are on and nothing is joined" {
  var plant = Network<Int>.new()
  trunk = plant.add(queue_at_exit(many + 1), 1)
  for position in 1..=many { plant.set_turns(trunk, position, true) }
  plant.set_exit(trunk, :open)
  expect List.filled_by(many + 1, _ => plant.advance(1).size).sum() == many
}
