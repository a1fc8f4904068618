// Builds a lane from each item's name, start and end.
fn lane_of(length: Length, items: [(Char, Int, Int)] = []) -> Lane<Char> {
  var lane = Lane<Char>.new(length)
  for (name, start, end) in items { lane.insert(start, end - start, name) }
  lane
}

fn shown(plant: Network<Char>, id: LaneId) -> Text {
  plant.lane(id).items().map(item => "{item.value} {item.start}..{item.end}").join(", ")
}

test "items leave in order of tick, then round, then lane" {
  var plant = Network<Char>.new()
  a = plant.add(lane_of(10, [('a', 7, 8), ('d', 4, 6)]), 4)
  b = plant.add(lane_of(10, [('b', 9, 10), ('c', 7, 8)]), 4)
  for id in [a, b] { plant.set_exit(id, :open) }
  expect plant.advance(0).is_empty()
  expect shown(plant, a) == "a 7..8, d 4..6" and shown(plant, b) == "b 9..10, c 7..8"

  var longer = copy plant
  expect plant.advance(1) == [
    Departure { value: 'b', length: 1, lane: b, tick: 1 },
    Departure { value: 'a', length: 1, lane: a, tick: 1 },
    Departure { value: 'c', length: 1, lane: b, tick: 1 },
  ]

  expect longer.advance(2)[3] == Departure { value: 'd', length: 2, lane: a, tick: 2 }
}

test "a lane is added with its items and gates, and with its exit closed" {
  var lane = lane_of(10, [('p', 6, 8), ('q', 0, 2)]), plant = Network<Char>.new()
  lane.place_gate(5)
  a = plant.add(lane, 7)
  expect plant.advance(3).is_empty() and shown(plant, a) == "p 8..10, q 3..5"
  expect plant.has(a) and not plant.has(LaneId(each(-1, 1)))
}

test "a lane can be changed between advances" {
  var plant = Network<Char>.new()
  a = plant.add(lane_of(10, [('x', 0, 2)]), 0)
  b = plant.add(lane_of(10), 1)
  plant.insert(b, 0, 2, 'p')
  expect plant.insert(b, 1, 2, 'q') fails :occupied
  expect plant.place_gate(b, 11) fails :off_lane
  plant.place_gate(b, 4)
  _ = plant.advance(5)
  if edit plant.get(b, 3) is some(name) { name = 'r' }
  expect plant.remove_gate(b, 4) and not plant.remove_gate(b, 4)
  plant.set_speed(b, 3)
  _ = plant.advance(1)
  expect plant.speed(b) == 3 and plant.remove(b, 5) == Removed { start: 5, end: 7, value: 'r' }
  expect shown(plant, a) == "x 0..2" and shown(plant, b) == ""
}

test "an item doesn't jump at a joint" {
  var plant = Network<Char>.new()
  a = plant.add(lane_of(10, [('x', 0, 4)]), 3)
  b = plant.add(lane_of(10), 3)
  plant.join(a, b, 4)
  plant.set_exit(b, :open)
  var at_once = copy plant, alone = lane_of(16, [('x', 0, 4)])

  expect plant.advance(2).is_empty() and shown(plant, a) == "x 6..10"
  expect plant.advance(1).is_empty() and shown(plant, a) == "" and shown(plant, b) == "x 3..7"
  expect plant.advance(2) == [Departure { value: 'x', length: 4, lane: b, tick: 2 }]
  expect at_once.advance(5) == [Departure { value: 'x', length: 4, lane: b, tick: 5 }]
  expect alone.advance(4 * 3, :open).is_empty() and alone.advance(3, :open).size == 1
}

test "a full lane backs up the one that feeds it" {
  var plant = Network<Char>.new()
  a = plant.add(lane_of(10, [('p', 7, 10), ('q', 4, 7), ('r', 1, 4)]), 2)
  b = plant.add(lane_of(6), 2)
  plant.join(a, b, 3)
  expect plant.advance(10).is_empty() and plant.jam(a) == :occupied
  expect shown(plant, a) == "r 7..10" and shown(plant, b) == "p 3..6, q 0..3"

  plant.set_exit(b, :open)
  expect plant.advance(2).map(item => (item.value, item.tick)) == [('p', 1), ('q', 2)]
  expect shown(plant, b) == "r 1..4"
}

test "a stopped lane takes items, and gives none" {
  var plant = Network<Char>.new()
  a = plant.add(lane_of(6, [('p', 4, 6), ('q', 2, 4), ('r', 0, 2)]), 1)
  b = plant.add(lane_of(30), 3)
  plant.join(a, b, 2)
  _ = plant.advance(4)
  expect shown(plant, a) == "r 4..6" and shown(plant, b) == "p 12..14, q 6..8"

  plant.set_speed(a, 0)
  _ = plant.advance(1)
  expect shown(plant, a) == "r 4..6" and shown(plant, b) == "p 15..17, q 9..11"
  expect plant.jam(a) is none

  plant.set_speed(a, 1)
  plant.set_speed(b, 0)
  _ = plant.advance(1)
  expect shown(plant, a) == "" and shown(plant, b) == "p 15..17, q 9..11, r 0..2"
}

test "at a merge, the lane that was added earlier goes first" {
  var plant = Network<Char>.new()
  a = plant.add(lane_of(30, [('m', 7, 10), ('n', 1, 4)]), 1)
  b = plant.add(lane_of(5, [('b', 3, 5)]), 1)
  c = plant.add(lane_of(5, [('c', 3, 5)]), 1)
  for id in [c, b] { plant.join(id, a, 10) }
  var fast = copy plant

  _ = plant.advance(8)
  expect shown(plant, a) == "m 15..18, b 13..15, n 9..12" and plant.jam(c) == :occupied
  _ = plant.advance(2)
  expect shown(plant, a) == "m 17..20, b 15..17, n 11..14, c 9..11"

  for id in [a, b, c] { fast.set_speed(id, 10) }
  _ = fast.advance(1)
  expect [a, b, c].all(id => shown(fast, id) == shown(plant, id))
}

test "a full loop keeps turning" {
  var plant = Network<Char>.new()
  a = plant.add(lane_of(12, [('p', 9, 12), ('q', 6, 9), ('r', 3, 6)]), 1)
  plant.join(a, a, 3)
  expect plant.advance(4).is_empty() and shown(plant, a) == "r 7..10, p 4..7, q 1..4"
  expect plant.advance(5).is_empty() and shown(plant, a) == "p 9..12, q 6..9, r 3..6"
}

test "an item waits for whatever would refuse its insertion, and for a gate at its exit" {
  var plant = Network<Char>.new()
  a = plant.add(lane_of(10, [('x', 6, 10)]), 1)
  b = plant.add(lane_of(10), 1)
  plant.join(a, b, 3)
  _ = plant.advance(1)
  expect shown(plant, a) == "x 6..10" and plant.jam(a) == :off_lane
  expect plant.join(a, b, each(Int.min_value(), 0, 10, Int.max_value())) fails :off_lane
  expect plant.belts[0].joint == Joint { lane: 1, position: 3 }

  plant.join(a, b, 5)
  plant.place_gate(b, 3)
  _ = plant.advance(1)
  expect shown(plant, a) == "x 6..10" and plant.jam(a) == :across_gate

  plant.remove_gate(b, 3)
  plant.place_gate(b, 5)
  plant.place_gate(a, 10)
  _ = plant.advance(1)
  expect shown(plant, a) == "x 6..10" and plant.jam(a) is none

  plant.remove_gate(a, 10)
  _ = plant.advance(3)
  expect shown(plant, b) == "x 1..5" and plant.jam(a) is none
}

test "an exit is open, closed or joined, whichever it was made last" {
  var plant = Network<Char>.new()
  a = plant.add(lane_of(3, [('p', 2, 3), ('q', 1, 2), ('r', 0, 1)]), 1)
  b = plant.add(lane_of(9), 1)
  plant.set_exit(a, :open)
  plant.join(a, b, 1)
  expect plant.advance(1).is_empty() and shown(plant, b) == "p 1..2"
  plant.set_exit(a, :closed)
  expect plant.advance(1).is_empty() and shown(plant, a) == "q 2..3, r 1..2"
  plant.join(a, b, 3)
  expect plant.jam(a) == :occupied
  plant.set_exit(a, :open)
  expect plant.jam(a) is none and plant.advance(2).map(item => item.value) == ['q', 'r']
}

test "an item that covers its own joint is in its own way" {
  var plant = Network<Char>.new()
  a = plant.add(lane_of(10, [('x', 6, 10)]), 1)
  plant.join(a, a, 7)
  _ = plant.advance(3)
  expect shown(plant, a) == "x 6..10" and plant.jam(a) == :occupied
}

test "a crossing makes room for an earlier lane's item before a later one's" {
  var plant = Network<Char>.new()
  a = plant.add(lane_of(2, [('a', 0, 2)]), 1)
  b = plant.add(lane_of(4, [('b', 0, 4)]), 1)
  c = plant.add(lane_of(2, [('c', 0, 2)]), 1)
  d = plant.add(lane_of(9), 0)
  for id in [a, c] { plant.join(id, b, 2) }
  plant.join(b, d, 4)
  _ = plant.advance(1)
  expect [a, b, c, d].map(id => shown(plant, id)) == ["", "a 1..3", "c 0..2", "b 0..4"]
}

test "the README's merge backs up, and then drains" {
  var plant = Network<Char>.new()
  trunk = plant.add(lane_of(6), 2)
  north = plant.add(lane_of(10, [('c', 7, 10), ('b', 4, 7)]), 3)
  south = plant.add(lane_of(10, [('s', 7, 10), ('d', 0, 3)]), 1)
  for feeder in [north, south] { plant.join(feeder, trunk, 3) }
  _ = plant.advance(10)
  expect shown(plant, south) == "s 7..10, d 4..7" and plant.jam(south) == :occupied

  plant.set_exit(trunk, :open)
  departures = plant.advance(10).map(item => (item.value, item.tick))
  expect departures == [('c', 1), ('b', 2), ('s', 4), ('d', 7)]
}

unique type Ticket { number: Int }

test "a value that can't be copied crosses a joint" {
  var plant = Network<Ticket>.new()
  a = plant.add(Lane(5), 10)
  b = plant.add(Lane(5), 10)
  plant.join(a, b, 2)
  plant.set_exit(b, :open)
  plant.insert(a, 0, 2, Ticket { number: 7 })
  expect plant.advance(1).map(item => item.value.number) == [7]
}

const k = 1_000_000_000_000

test "fine units take no longer" {
  var plant = Network<Char>.new()
  a = plant.add(lane_of(3 * k, [('p', 5, 10), ('q', 0, 5)]), k)
  b = plant.add(lane_of(3 * k), k)
  plant.join(a, b, 5)
  plant.place_gate(b, 9)
  _ = plant.advance(1000)
  expect shown(plant, b) == "p 4..9" and shown(plant, a) == "q {3 * k - 5}..{3 * k}"
  expect plant.jam(a) == :occupied

  plant.remove_gate(b, 9)
  _ = plant.advance(1)
  expect shown(plant, b) == "p {k + 4}..{k + 9}, q {k - 1}..{k + 4}"
}

test "a wait takes no time when a loop is jammed, or a queue stands across a gate" {
  var plant = Network<Char>.new()
  a = plant.add(lane_of(4, [('p', 2, 4), ('q', 1, 2), ('r', 0, 1)]), k)
  b = plant.add(lane_of(3, [('x', 2, 3), ('y', 0, 2)]), k)
  plant.join(a, b, 2)
  plant.join(b, a, 1)
  if each(false, true) { plant.place_gate(a, 3) }
  expect plant.advance(3).is_empty() and plant.jam(a) == :occupied and plant.jam(b) == :occupied
}

test "lengths and speeds can be as large as an Int" {
  most = Int.max_value()
  var plant = Network<Char>.new()
  a = plant.add(lane_of(most, [('p', 1, most), ('q', 0, 1)]), most)
  b = plant.add(lane_of(most), most)
  c = plant.add(lane_of(most, [('r', 0, most)]), most)
  for id in [a, c] { plant.join(id, b, most - 1) }
  plant.set_exit(b, :open)
  expect plant.advance(2).map(item => (item.value, item.tick)) == [('p', 1), ('q', 2)]
  expect plant.jam(c) == :off_lane and Network<Char>.new().advance(most).is_empty()
}

// The rest of these would run out of time if an advance took time for `many` times `many` things.
const many = 30_000

// Returns a lane that has `many` items of length 1, packed against its exit.
fn packed_lane(length: Length) -> Lane<Int> {
  var lane = Lane<Int>.new(length)
  for id in 0..many { lane.insert(length - 1 - id, 1, id) }
  lane
}

// Adds a lane whose one item waits to cross.
fn add_feeder(
  edit plant: Network<Int>,
  to: LaneId,
  position: Int,
  length: Length,
  value: Int,
) -> ignorable LaneId {
  id = plant.add(Lane(length), k)
  plant.insert(id, 0, length, value)
  plant.join(id, to, position)
  id
}

test "a crossing doesn't visit the other lanes, even those that wait for the same joint" {
  var plant = Network<Int>.new()
  trunk = plant.add(Lane(100), k)
  plant.set_exit(trunk, :open)
  for id in 0..many { add_feeder(edit plant, trunk, 10, 5, id) }
  expect plant.advance(1).map(item => item.value) == List.filled_by(many, id => id)
}

test "a wait doesn't visit the items that are in the way, or the queue ahead of them" {
  var plant = Network<Int>.new()
  trunk = plant.add(packed_lane(many), each(0, k))
  feeder = add_feeder(edit plant, trunk, many / 2, many / 2, -1)
  expect plant.advance(10 * many).is_empty() and plant.jam(feeder) == :occupied
}

test "a crossing doesn't visit each joint that the queue behind it blocks" {
  var plant = Network<Int>.new()
  long = 2 * many
  pitch = 10 * long
  trunk = plant.add(packed_lane(many * long + many), many * pitch)
  for i in reverse 0..many {
    plant.insert(trunk, i * long, long, -1)
    add_feeder(edit plant, trunk, (i + 1) * long, 1, -1)
  }

  // The trunk creeps, since only one of its short items fits between each two of these. It stops
  // before a long one can cross, so no item passes a joint on it.
  drain = plant.add(Lane((many + 1) * pitch), k)
  for i in reverse 0..many { plant.insert(drain, i * pitch + 1, pitch - 1, -2) }
  plant.set_exit(drain, :open)
  plant.join(trunk, drain, many * pitch)
  expect plant.advance(1).map(item => item.value)
    == List.filled_by(2 * many, i => if i % 2 == 0 { -2 } else { i / 2 })
}

test "a turn doesn't visit the other feeders, even those that are passed over" {
  var plant = Network<Int>.new()
  trunk = plant.add(Lane(100), k)
  plant.set_exit(trunk, :open)
  plant.set_turns(trunk, 10, true)
  for _ in 0..many { add_feeder(edit plant, trunk, 10, 11, -1) }
  for id in 0..many { plant.set_speed(add_feeder(edit plant, trunk, 10, 5, id), 1) }
  for _ in 0..2 { plant.join(plant.add(packed_lane(many), k), trunk, 10) }

  // The slow lanes only run in the first round, but each of them gets its turn.
  expect plant.advance(1).map(item => item.value)
    == List.filled_by(many, id => id) + List.filled_by(2 * many, i => i / 2)
}

test "a crossing doesn't visit the other joints where turns are on" {
  var plant = Network<Int>.new()
  trunk = plant.add(Lane(4 * many + 1), 0)
  is_from_exit = each(false, true)
  for id in 0..many {
    position = 4 * if is_from_exit { many - id } else { id + 1 }
    plant.set_turns(trunk, position, true)
    add_feeder(edit plant, trunk, position, 3, id)
  }

  expect plant.advance(1).is_empty() and plant.lane(trunk).size() == many
}

test "an advance doesn't visit the places where turns are on and nothing is joined" {
  var plant = Network<Int>.new()
  trunk = plant.add(packed_lane(many + 1), 1)
  for position in 1..=many { plant.set_turns(trunk, position, true) }
  plant.set_exit(trunk, :open)
  expect List.filled_by(many + 1, _ => plant.advance(1).size).sum() == many
}
