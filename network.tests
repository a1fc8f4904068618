// A network's rules, as its user sees them. Those for turns are in tests/turns.tests.
import ./tests/helpers { lane_with, shown }

test "items leave in order of tick, then round, then lane" {
  var plant = Network<Char>.new()
  a = plant.add(lane_with(10, [('a', 7, 8), ('d', 4, 6)]), 4)
  b = plant.add(lane_with(10, [('b', 9, 10), ('c', 7, 8)]), 4)
  for id in [a, b] { plant.set_exit(id, :open) }
  expect plant.advance(0).is_empty()
  expect shown(plant, a) == "a 7..8, d 4..6" and shown(plant, b) == "b 9..10, c 7..8"

  var longer = copy plant
  expect plant.advance(1) == [
    Departure { value: 'b', length: 1, lane: b, tick: 1 },
    Departure { value: 'a', length: 1, lane: a, tick: 1 },
    Departure { value: 'c', length: 1, lane: b, tick: 1 },
  ]

  expect longer.advance(2)[3] == Departure { value: 'd', length: 2, lane: a, tick: 2 }
}

test "a lane is added with its items and gates, and with its exit closed" {
  var lane = lane_with(10, [('p', 6, 8), ('q', 0, 2)]), plant = Network<Char>.new()
  lane.place_gate(5)
  a = plant.add(lane, 7)
  expect plant.advance(3).is_empty() and shown(plant, a) == "p 8..10, q 3..5"
  expect plant.has(a) and not plant.has(LaneId(each(-1, 1)))
}

test "a lane can be changed between advances" {
  var plant = Network<Char>.new()
  a = plant.add(lane_with(10, [('x', 0, 2)]), 0)
  b = plant.add(lane_with(10), 1)
  plant.insert(b, 0, 2, 'p')
  expect plant.insert(b, 1, 2, 'q') fails :occupied
  expect plant.place_gate(b, 11) fails :off_lane
  plant.place_gate(b, 4)
  _ = plant.advance(5)
  if edit plant.get(b, 3) is some(name) { name = 'r' }
  expect plant.remove_gate(b, 4) and not plant.remove_gate(b, 4)
  plant.set_speed(b, 3)
  _ = plant.advance(1)
  expect plant.speed(b) == 3 and plant.remove(b, 5) == Removed { start: 5, end: 7, value: 'r' }
  expect shown(plant, a) == "x 0..2" and shown(plant, b) == ""
}

test "an item doesn't jump at a joint" {
  var plant = Network<Char>.new()
  a = plant.add(lane_with(10, [('x', 0, 4)]), 3)
  b = plant.add(lane_with(10), 3)
  plant.join(a, b, 4)
  plant.set_exit(b, :open)
  var at_once = copy plant, alone = lane_with(16, [('x', 0, 4)])

  expect plant.advance(2).is_empty() and shown(plant, a) == "x 6..10"
  expect plant.advance(1).is_empty() and shown(plant, a) == "" and shown(plant, b) == "x 3..7"
  expect plant.advance(2) == [Departure { value: 'x', length: 4, lane: b, tick: 2 }]
  expect at_once.advance(5) == [Departure { value: 'x', length: 4, lane: b, tick: 5 }]
  expect alone.advance(4 * 3, :open).is_empty() and alone.advance(3, :open).size == 1
}

test "a full lane backs up the one that feeds it" {
  var plant = Network<Char>.new()
  a = plant.add(lane_with(10, [('p', 7, 10), ('q', 4, 7), ('r', 1, 4)]), 2)
  b = plant.add(lane_with(6), 2)
  plant.join(a, b, 3)
  expect plant.advance(10).is_empty() and plant.jam(a) == :occupied
  expect shown(plant, a) == "r 7..10" and shown(plant, b) == "p 3..6, q 0..3"

  plant.set_exit(b, :open)
  expect plant.advance(2).map(item => (item.value, item.tick)) == [('p', 1), ('q', 2)]
  expect shown(plant, b) == "r 1..4"
}

test "a stopped lane takes items, and gives none" {
  var plant = Network<Char>.new()
  a = plant.add(lane_with(6, [('p', 4, 6), ('q', 2, 4), ('r', 0, 2)]), 1)
  b = plant.add(lane_with(30), 3)
  plant.join(a, b, 2)
  _ = plant.advance(4)
  expect shown(plant, a) == "r 4..6" and shown(plant, b) == "p 12..14, q 6..8"

  plant.set_speed(a, 0)
  _ = plant.advance(1)
  expect shown(plant, a) == "r 4..6" and shown(plant, b) == "p 15..17, q 9..11"
  expect plant.jam(a) is none

  plant.set_speed(a, 1)
  plant.set_speed(b, 0)
  _ = plant.advance(1)
  expect shown(plant, a) == "" and shown(plant, b) == "p 15..17, q 9..11, r 0..2"
}

test "at a merge, the lane that was added earlier goes first" {
  var plant = Network<Char>.new()
  a = plant.add(lane_with(30, [('m', 7, 10), ('n', 1, 4)]), 1)
  b = plant.add(lane_with(5, [('b', 3, 5)]), 1)
  c = plant.add(lane_with(5, [('c', 3, 5)]), 1)
  for id in [c, b] { plant.join(id, a, 10) }
  var fast = copy plant

  _ = plant.advance(8)
  expect shown(plant, a) == "m 15..18, b 13..15, n 9..12" and plant.jam(c) == :occupied
  _ = plant.advance(2)
  expect shown(plant, a) == "m 17..20, b 15..17, n 11..14, c 9..11"

  for id in [a, b, c] { fast.set_speed(id, 10) }
  _ = fast.advance(1)
  expect [a, b, c].all(id => shown(fast, id) == shown(plant, id))
}

test "a full loop keeps turning" {
  var plant = Network<Char>.new()
  a = plant.add(lane_with(12, [('p', 9, 12), ('q', 6, 9), ('r', 3, 6)]), 1)
  plant.join(a, a, 3)
  expect plant.advance(4).is_empty() and shown(plant, a) == "r 7..10, p 4..7, q 1..4"
  expect plant.advance(5).is_empty() and shown(plant, a) == "p 9..12, q 6..9, r 3..6"
}

test "an item waits for whatever would refuse its insertion, and for a gate at its exit" {
  var plant = Network<Char>.new()
  a = plant.add(lane_with(10, [('x', 6, 10)]), 1)
  b = plant.add(lane_with(10), 1)
  plant.join(a, b, 3)
  _ = plant.advance(1)
  expect shown(plant, a) == "x 6..10" and plant.jam(a) == :off_lane
  expect plant.join(a, b, each(Int.min_value(), 0, 10, Int.max_value())) fails :off_lane
  expect plant.belts[0].joint == Joint { lane: 1, position: 3 }

  plant.join(a, b, 5)
  plant.place_gate(b, 3)
  _ = plant.advance(1)
  expect shown(plant, a) == "x 6..10" and plant.jam(a) == :across_gate

  plant.remove_gate(b, 3)
  plant.place_gate(b, 5)
  plant.place_gate(a, 10)
  _ = plant.advance(1)
  expect shown(plant, a) == "x 6..10" and plant.jam(a) is none

  plant.remove_gate(a, 10)
  _ = plant.advance(3)
  expect shown(plant, b) == "x 1..5" and plant.jam(a) is none
}

test "an exit is open, closed or joined, whichever it was made last" {
  var plant = Network<Char>.new()
  a = plant.add(lane_with(3, [('p', 2, 3), ('q', 1, 2), ('r', 0, 1)]), 1)
  b = plant.add(lane_with(9), 1)
  plant.set_exit(a, :open)
  plant.join(a, b, 1)
  expect plant.advance(1).is_empty() and shown(plant, b) == "p 1..2"
  plant.set_exit(a, :closed)
  expect plant.advance(1).is_empty() and shown(plant, a) == "q 2..3, r 1..2"
  plant.join(a, b, 3)
  expect plant.jam(a) == :occupied
  plant.set_exit(a, :open)
  expect plant.jam(a) is none and plant.advance(2).map(item => item.value) == ['q', 'r']
}

test "an item that covers its own joint is in its own way" {
  var plant = Network<Char>.new()
  a = plant.add(lane_with(10, [('x', 6, 10)]), 1)
  plant.join(a, a, 7)
  _ = plant.advance(3)
  expect shown(plant, a) == "x 6..10" and plant.jam(a) == :occupied
}

test "a crossing makes room for an earlier lane's item before a later one's" {
  var plant = Network<Char>.new()
  a = plant.add(lane_with(2, [('a', 0, 2)]), 1)
  b = plant.add(lane_with(4, [('b', 0, 4)]), 1)
  c = plant.add(lane_with(2, [('c', 0, 2)]), 1)
  d = plant.add(lane_with(9), 0)
  for id in [a, c] { plant.join(id, b, 2) }
  plant.join(b, d, 4)
  _ = plant.advance(1)
  expect [a, b, c, d].map(id => shown(plant, id)) == ["", "a 1..3", "c 0..2", "b 0..4"]
}

test "the README's merge backs up, and then drains" {
  var plant = Network<Char>.new()
  trunk = plant.add(lane_with(6), 2)
  north = plant.add(lane_with(10, [('c', 7, 10), ('b', 4, 7)]), 3)
  south = plant.add(lane_with(10, [('s', 7, 10), ('d', 0, 3)]), 1)
  for feeder in [north, south] { plant.join(feeder, trunk, 3) }
  _ = plant.advance(10)
  expect shown(plant, south) == "s 7..10, d 4..7" and plant.jam(south) == :occupied

  plant.set_exit(trunk, :open)
  departures = plant.advance(10).map(item => (item.value, item.tick))
  expect departures == [('c', 1), ('b', 2), ('s', 4), ('d', 7)]
}

unique type Ticket { number: Int }

test "a value that can't be copied crosses a joint" {
  var plant = Network<Ticket>.new()
  a = plant.add(Lane(5), 10)
  b = plant.add(Lane(5), 10)
  plant.join(a, b, 2)
  plant.set_exit(b, :open)
  plant.insert(a, 0, 2, Ticket { number: 7 })
  expect plant.advance(1).map(item => item.value.number) == [7]
}

test "lengths and speeds can be as large as an Int" {
  most = Int.max_value()
  var plant = Network<Char>.new()
  a = plant.add(lane_with(most, [('p', 1, most), ('q', 0, 1)]), most)
  b = plant.add(lane_with(most), most)
  c = plant.add(lane_with(most, [('r', 0, most)]), most)
  for id in [a, c] { plant.join(id, b, most - 1) }
  plant.set_exit(b, :open)
  expect plant.advance(2).map(item => (item.value, item.tick)) == [('p', 1), ('q', 2)]
  expect plant.jam(c) == :off_lane and Network<Char>.new().advance(most).is_empty()
}
