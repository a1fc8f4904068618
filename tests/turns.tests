// Feeders that take turns at a joint.
import lane { Exit, Lane }
import network { LaneId, Network }
import ./helpers { shown }

// The trunk is added first, and the others feed it.
const a = LaneId(0)
const b = LaneId(1)
const c = LaneId(2)
const d = LaneId(3)

// Where the items on a full feeder start.
const full = [4, 2, 0]

// Returns a network of one empty lane, with turns on at 2.
fn trunk_of(length: Int) -> Network<Text> {
  var plant = Network<Text>.new()
  _ = plant.add(Lane(length), 1)
  plant.set_turns(a, 2, true)
  plant
}

// Adds a lane that's 6 long, and joins it to the trunk. Its items are 2 long, and those on the
// first feeder are named b1, b2 and b3.
fn add_feeder(edit plant: Network<Text>, starts: [Int], position: Int = 2) {
  id = plant.add(Lane(6), 1)
  for i, start in starts {
    plant.insert(id, start, 2, "{Char(u8('a' + Int(id)))}{i + 1}")
  }

  plant.join(id, a, position)
}

// Returns an open trunk that's 10 long, with feeders at 2.
fn merge_of(feeders: [List<Int>]) -> Network<Text> {
  var plant = trunk_of(10)
  plant.set_exit(a, :open)
  for starts in feeders { add_feeder(edit plant, starts) }
  plant
}

// Advances, and returns what left. The trunk has to be busy, so that an item leaves in tick `first`
// and at every `step` after it.
fn delivered(edit plant: Network<Text>, ticks: Int, first: Int = 9, step: Int = 2) -> Text {
  departures = plant.advance(ticks)
  for i, item in departures { expect item.tick == first + step * i }
  departures.map(item => item.value).join(" ")
}

test "feeders go round and round" {
  var plant = merge_of([full, full, full])
  expect delivered(edit plant, 25) == "b1 c1 d1 b2 c2 d2 b3 c3 d3"
}

test "turns are off at first, and the earliest added feeder goes first" {
  var plant = Network<Text>.new()
  plant.set_exit(plant.add(Lane(10), 1), :open)
  for _ in 0..3 { add_feeder(edit plant, full) }
  expect not plant.has_turns(a, 2)
  expect delivered(edit plant, 25) == "b1 b2 b3 c1 c2 c3 d1 d2 d3"
}

// Returns a merge of three empty feeders at these speeds.
fn merge_at(speeds: [Int; 3]) -> Network<Text> {
  var plant = merge_of([[], [], []])
  for i, id in [b, c, d] { plant.set_speed(id, speeds[i]) }
  plant
}

// Keeps three feeders full of items of one length for an hour, and counts what each delivers.
fn hour_of_deliveries(take plant: Network<Text>, length: Int = 2) -> List<Int> {
  var names = List<Text>()
  for _ in 0..3600 {
    for (id, name) in [(b, "b"), (c, "c"), (d, "d")] {
      if plant.lane(id).fits(0, length) { plant.insert(id, 0, length, name) }
    }

    for item in plant.advance(1) { names.push(item.value) }
  }

  ["b", "c", "d"].map(name => names.count(each => each == name))
}

test "busy feeders share a joint evenly" {
  expect hour_of_deliveries(merge_at([1, 1, 1])) == [598, 598, 598]
  expect hour_of_deliveries(merge_at([2, 3, 4])) == [599, 598, 599]
}

// The trunk only makes room by the second round of a tick.
test "a feeder gets its turns even if it's never running when there's room" {
  expect hour_of_deliveries(merge_at([1, 2, 3])) == [598, 598, 599]
}

test "a slower feeder takes its turns, unless it's stopped" {
  var plant = merge_of([full, full, full])
  for (id, speed) in [(a, 2), (b, 2), (c, 3), (d, 3)] { plant.set_speed(id, speed) }
  var without_turns = copy plant, stopped = copy plant
  without_turns.set_turns(a, 2, false)
  stopped.set_speed(b, 0)

  expect delivered(edit plant, 13, first: 5, step: 1) == "b1 c1 d1 b2 c2 d2 b3 c3 d3"
  expect delivered(edit without_turns, 13, first: 5, step: 1) == "b1 c1 c2 c3 d1 d2 d3 b2 b3"
  expect delivered(edit stopped, 13, first: 5, step: 1) == "c1 d1 c2 d2 c3 d3"
}

test "feeders at nearly the same speed deliver as many totes in an hour" {
  var plant = Network<Text>.new()
  plant.set_exit(plant.add(Lane(6000), 600), :open)
  plant.set_turns(a, 600, true)
  for (name, speed) in [("b", 600), ("c", 601), ("d", 601)] {
    id = plant.add(Lane(1800), speed)
    for start in [1200, 600, 0] { plant.insert(id, start, 600, name) }
    plant.join(id, a, 600)
  }

  expect hour_of_deliveries(plant, 600) == [1197, 1197, 1197]
}

type Speed = Int where 1 <= it <= 12
type Speeds = List<Speed> where 1 <= it.size <= 6

// This says nothing of rounds, so that it can't share a mistake in their rules.
test "feeders that always have an item waiting go strictly in turn, whatever their speeds" (
  trunk_speed: Speed,
  speeds: Speeds,
) {
  // The trunk has a gap for one item every two ticks, so the slowest feeder has time to close up.
  (count, pitch) = (4 * speeds.size, 2 * trunk_speed)
  joint = count * pitch
  var plant = Network<LaneId>.new()
  plant.set_exit(plant.add(Lane(joint + pitch), trunk_speed), :open)
  plant.set_turns(a, joint, true)
  for i in 0..count { plant.insert(a, i * pitch + 1, pitch - 1, a) }
  for speed in speeds {
    id = plant.add(Lane(count), speed)
    for start in 0..count { plant.insert(id, start, 1, id) }
    plant.join(id, a, joint)
  }

  // This empty feeder is running whenever a gap passes.
  plant.join(plant.add(Lane(1), trunk_speed), a, joint)
  sources = plant.advance(2 * count + 2).map(item => item.value).filter(id => id != a)
  expect sources.first_items(count) == List.filled_by(count, i => LaneId(1 + i % speeds.size))
}

// b reaches its exit in the first round, so it can only cross in this tick if there's a second.
test "a gated feeder's rounds count for the others" {
  var plant = merge_of([[3], [4]])
  plant.set_speed(a, 0)
  plant.set_speed(c, 2)
  plant.place_gate(c, 6)
  var one_round = copy plant
  if each(false, true) { one_round.set_speed(c, 1) } else { one_round.set_turns(a, 2, false) }

  expect plant.advance(1).is_empty() and one_round.advance(1).is_empty()
  expect [a, b, c].map(id => shown(plant, id)) == ["b1 0..2", "", "c1 4..6"]
  expect [a, b, c].map(id => shown(one_round, id)) == ["", "b1 4..6", "c1 4..6"]
}

test "an empty feeder is passed over" {
  var plant = merge_of([full, [], [4]])
  expect delivered(edit plant, 15) == "b1 d1 b2 b3"
}

test "a late arrival goes ahead of those that have crossed" {
  var plant = merge_of([full, [0], full])
  expect delivered(edit plant, 21) == "b1 d1 c1 b2 d2 b3 d3"
}

test "a feeder that's added later goes ahead of those that have crossed" {
  var plant = merge_of([full, full])
  expect plant.advance(6).is_empty()
  add_feeder(edit plant, full)
  expect delivered(edit plant, 19, first: 3) == "b1 c1 b2 d1 c2 b3 d2 c3 d3"
}

test "a feeder that's passed over at a short gap gets the next long one" {
  var plant = Network<LaneId>.new()
  plant.set_exit(plant.add(Lane(5010), 1), :open)
  plant.set_turns(a, 5000, true)
  for i in 0..1000 {
    for start in [5 * i, 5 * i + 2] { plant.insert(a, start, 1, a) }
  }

  for length in [2, 2, 1] {
    id = plant.add(Lane(2000), 1)
    for start in 0..2000 by length { plant.insert(id, start, length, id) }
    plant.join(id, a, 5000)
  }

  left = plant.advance(3600)
  expect [a, b, c, d].map(id => left.count(item => item.value == id)) == [1436, 359, 359, 718]
}

test "a feeder keeps its place while it's gated" {
  var plant = merge_of([full, full, full])
  plant.place_gate(c, 6)
  _ = plant.advance(4)
  plant.remove_gate(c, 6)
  expect delivered(edit plant, 21, first: 5) == "b1 d1 c1 b2 d2 c2 b3 d3 c3"
}

test "a feeder's last crossing still counts when it's joined back" {
  var plant = merge_of([full, full, full])
  _ = plant.advance(2)
  if each(false, true) { plant.join(b, c, 2) } else { plant.set_exit(b, each(Exit.all)) }
  plant.join(b, a, 2)
  expect delivered(edit plant, 23, first: 7) == "b1 c1 d1 b2 c2 d2 b3 c3 d3"
}

test "feeders that take turns back up" {
  var plant = trunk_of(6)
  for _ in 0..3 { add_feeder(edit plant, full) }
  expect plant.advance(20).is_empty() and shown(plant, a) == "b1 4..6, c1 2..4, d1 0..2"
  for (id, name) in [(b, "b2"), (c, "c2"), (d, "d2")] {
    expect plant.lane(id).get(5) == name and plant.jam(id) == :occupied
  }
}

test "two joints on one lane each have their own turn" {
  var plant = trunk_of(30)
  plant.set_turns(a, 20, true)
  for position in [2, 20, 2, 20] { add_feeder(edit plant, [4, 2], position) }
  var only_at_2 = copy plant
  only_at_2.set_turns(a, 20, false)

  rest = "b1 8..10, d1 6..8, b2 4..6, d2 2..4"
  _ = plant.advance(8)
  expect shown(plant, a) == "c1 26..28, e1 24..26, c2 22..24, e2 20..22, {rest}"
  _ = only_at_2.advance(8)
  expect shown(only_at_2, a) == "c1 26..28, c2 24..26, e1 22..24, e2 20..22, {rest}"
}

test "of the items that are next at neighboring joints, the earlier lane's goes first" {
  var plant = merge_of([[4, 0]])
  add_feeder(edit plant, [0], 3)
  add_feeder(edit plant, [0])
  var without_turns = copy plant
  without_turns.set_turns(a, 2, false)

  _ = plant.advance(5)
  expect [a, b, d].map(id => shown(plant, id)) == ["b1 5..7, c1 2..4", "b2 4..6", "d1 4..6"]
  _ = without_turns.advance(5)
  expect shown(without_turns, a) == "b1 5..7, b2 1..3"
}

test "turns can be switched off, and start afresh when they're switched on" {
  var plant = merge_of([full, full, full])
  for position in [Int.min_value(), 0, 10, Int.max_value()] {
    expect plant.set_turns(a, position, each(true, false)) fails :off_lane
    expect not plant.has_turns(a, position)
  }

  expect plant.has_turns(a, 2) and not plant.has_turns(a, 3) and not plant.has_turns(b, 2)
  _ = plant.advance(2)
  expect shown(plant, a) == "b1 2..4"

  plant.set_turns(a, 2, false)
  _ = plant.advance(2)
  expect not plant.has_turns(a, 2) and shown(plant, a) == "b1 4..6, b2 2..4"

  plant.set_turns(a, 2, true)
  _ = plant.advance(4)
  expect shown(plant, a) == "b1 8..10, b2 6..8, b3 4..6, c1 2..4"
}

test "the turn stays when turns are switched on again, or the lanes are joined again" {
  var plant = merge_of([full, full, full])
  _ = plant.advance(4)
  plant.set_turns(a, 2, true)
  for id in [b, c, d] { plant.set_exit(id, :closed) }
  for id in [d, b] { plant.join(id, a, 2) }
  _ = plant.advance(4)
  expect shown(plant, a) == "b1 8..10, c1 6..8, d1 4..6, b2 2..4"
}

test "a copy of a network has its own order" {
  var plant = merge_of([full, full])
  _ = plant.advance(2)
  var afresh = copy plant
  for is_on in [false, true] { afresh.set_turns(a, 2, is_on) }
  expect delivered(edit afresh, 17, first: 7) == "b1 b2 c1 b3 c2 c3"
  expect delivered(edit plant, 17, first: 7) == "b1 c1 b2 c2 b3 c3"
}

test "a feeder whose item can't cross doesn't hold up the others" {
  var plant = merge_of([full, [], full])
  is_too_long = each(false, true)
  if is_too_long {
    plant.insert(c, 3, 3, "c1")
  } else {
    plant.insert(c, 4, 2, "c1")
    if each(false, true) { plant.set_speed(c, 0) } else { plant.place_gate(c, 6) }
  }

  expect delivered(edit plant, 19) == "b1 d1 b2 d2 b3 d3"
  expect plant.jam(c) == if is_too_long { :off_lane } else { none }
}

test "an item becomes next as soon as a crossing takes the room from the one before it" {
  var plant = trunk_of(12)
  plant.set_turns(a, 8, true)
  add_feeder(edit plant, [4], 8)
  _ = plant.advance(1)
  _ = plant.remove(a, 8)

  // It's e1's turn at 8, until c1 lands in its way. Then b2 is next, and its lane is before d1's.
  plant.insert(b, 4, 2, "b2")
  add_feeder(edit plant, [4], 3)
  add_feeder(edit plant, [4], 9)
  add_feeder(edit plant, [], 8)
  plant.insert(LaneId(4), 0, 6, "e1")
  _ = plant.advance(1)
  expect shown(plant, a) == "b2 7..9, c1 2..4"
}

test "the README's feeders take turns" {
  var plant = trunk_of(10)
  plant.set_exit(a, :open)
  for name in ["red", "green", "blue"] {
    feeder = plant.add(Lane(4), 1)
    for start in [0, 2] { plant.insert(feeder, start, 2, name) }
    plant.join(feeder, a, 2)
  }

  expect delivered(edit plant, 20) == "red green blue red green blue"
}
