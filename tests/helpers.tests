// Lanes and views of them that several files of tests use.
import lane { Lane, Length }
import network { LaneId, Network }
import random { Rng }

// Builds a lane from a picture, whose entrance is on the left. A run of one letter is an item.
pub fn pictured_lane(picture: Str) -> Lane<Char> {
  var lane = Lane<Char>.new(picture.size), start = 0
  cells = picture.char_list()
  for run in cells.chunks_by(cell => cell) {
    if run[0] != '.' { lane.insert(start, run.size, run[0]) }
    start += run.size
  }

  lane
}

pub fn picture_of(lane: Lane<Char>) -> Text {
  var cells = List<Text>.filled(lane.length(), ".")
  for item in lane.items() {
    for at in item.start..item.end { cells[at] = "{item.value}" }
  }

  cells.join("")
}

// Builds a lane from each item's name, start and end.
pub fn lane_with(length: Length, items: [(Char, Int, Int)] = []) -> Lane<Char> {
  var lane = Lane<Char>.new(length)
  for (name, start, end) in items { lane.insert(start, end - start, name) }
  lane
}

pub fn shown<T: Owned + Shown>(plant: Network<T>, id: LaneId) -> Text {
  plant.lane(id).items().map(item => "{item.value} {item.start}..{item.end}").join(", ")
}

// Returns a lane whose items of length 5 touch each other, from the entrance to 100 short of the
// exit.
pub fn packed_lane(count: Int) -> Lane<Int> {
  var lane = Lane<Int>.new(5 * count + 100)
  for id in 0..count { lane.insert(5 * (count - 1 - id), 5, id) }
  lane
}

// Advances by 1 with the exit open, and tops up the lane. Returns how many items left.
pub fn tick_and_feed(edit lane: Lane<Int>) -> Int {
  left = lane.advance(1, :open).size
  if lane.room_at_entrance() >= 5 { lane.insert(lane.room_at_entrance() - 5, 5, 0) }
  left
}

// Makes one call at random, on a lane that's large enough to have several chunks.
pub fn disturb(edit lane: Lane<Int>, id: Int, edit rng: Rng) {
  position = rng.below(lane.length())
  gate = lane.length() * rng.below(5) / 4
  match rng.below(12) {
    0 => _ = lane.advance(rng.below(8), :open)
    1 => _ = lane.advance(rng.below(40), :closed)
    2 => _ = lane.remove(position)
    3 if rng.below(5) == 0 => if not lane.remove_gate(gate) { lane.place_gate(gate) }
    else => lane.insert(position, 1 + rng.below(2), id) catch _ {}
  }
}

pub fn busy_lane(seed: u32) -> Lane<Int> {
  var rng = random.new(seed), lane = Lane<Int>.new(1 + rng.below(600))
  for id in 0..rng.below(1000) { disturb(edit lane, id, edit rng) }
  lane
}
