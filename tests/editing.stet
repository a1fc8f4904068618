// Code that edits a value in place has to prove the claims of every type that holds the value, even
// in a user's program. These functions do that for any lane or network, and any positions. They're
// only here to be proved, and mustn't be given steps or invariants, since a user writes none.
import lane { Lane }
import network { LaneId, Network }

pub fn edit_a_lane(edit belt: Lane<Int>, positions: [Int]) {
  for position in positions {
    if edit belt.get(position) is some(value) { value = 1 }
    if edit belt.get(position / 2) is some(value) { value /= 2 }
    if edit belt.get(position / 3) is some(value) { value /= 3 }
  }

  _ = belt.advance(1, :open)
}

pub fn edit_a_network(edit plant: Network<Int>, ids: [LaneId; 3], position: Int) {
  if edit plant.get(ids[0], position) is some(value) { value = 1 }
  if edit plant.get(ids[1], position / 2) is some(value) { value /= 2 }
  if edit plant.get(ids[2], position / 3) is some(value) { value /= 3 }
  _ = plant.advance(1)
}

pub fn edit_in_each_tick(edit plant: Network<Int>, stations: [(LaneId, Int)], ticks: Int) {
  for tick in 0..ticks {
    for (id, position) in stations {
      if edit plant.get(id, position) is some(value) { value = tick }
    }

    _ = plant.advance(1)
  }
}
