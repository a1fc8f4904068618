// Builds a lane from each item's name, start and end.
fn lane_of(length: Length, items: [(Char, Int, Int)] = []) -> Lane<Char> {
  var lane = Lane<Char>.new(length)
  for (name, start, end) in items { lane.insert(start, end - start, name) }
  lane
}

fn shown(plant: Network<Char>, id: LaneId) -> Text {
  plant.lane(id).items().map(item => "{item.value} {item.start}..{item.end}").join(", ")
}

test "items leave in order of tick, then round, then lane" {
  var plant = Network<Char>.new()
  a = plant.add(lane_of(10, [('a', 7, 8), ('d', 4, 6)]), 4)
  b = plant.add(lane_of(10, [('b', 9, 10), ('c', 7, 8)]), 4)
  for id in [a, b] { plant.set_exit(id, :open) }
  expect plant.advance(0).is_empty()
  expect shown(plant, a) == "a 7..8, d 4..6" and shown(plant, b) == "b 9..10, c 7..8"

  var longer = copy plant
  expect plant.advance(1) == [
    Departure { value: 'b', length: 1, lane: b, tick: 1 },
    Departure { value: 'a', length: 1, lane: a, tick: 1 },
    Departure { value: 'c', length: 1, lane: b, tick: 1 },
  ]

  expect longer.advance(2)[3] == Departure { value: 'd', length: 2, lane: a, tick: 2 }
}

test "a lane is added with its items and gates, and with its exit closed" {
  var lane = lane_of(10, [('p', 6, 8), ('q', 0, 2)]), plant = Network<Char>.new()
  lane.place_gate(5)
  a = plant.add(lane, 7)
  expect plant.advance(3).is_empty() and shown(plant, a) == "p 8..10, q 3..5"
  expect plant.has(a) and not plant.has(LaneId(each(-1, 1)))
}

test "a lane can be changed between advances" {
  var plant = Network<Char>.new()
  a = plant.add(lane_of(10, [('x', 0, 2)]), 0)
  b = plant.add(lane_of(10), 1)
  plant.insert(b, 0, 2, 'p')
  expect plant.insert(b, 1, 2, 'q') fails :occupied
  expect plant.place_gate(b, 11) fails :off_lane
  plant.place_gate(b, 4)
  _ = plant.advance(5)
  if edit plant.get(b, 3) is some(name) { name = 'r' }
  expect plant.remove_gate(b, 4) and not plant.remove_gate(b, 4)
  plant.set_speed(b, 3)
  _ = plant.advance(1)
  expect plant.speed(b) == 3 and plant.remove(b, 5) == Removed { start: 5, end: 7, value: 'r' }
  expect shown(plant, a) == "x 0..2" and shown(plant, b) == ""
}
