// How a lane stores its items, and that what it remembers of them stays true.
import lane { Lane, row_of }
import random { Rng }
import ../core/row { is_consistent }
import ./helpers { busy_lane, disturb }

test "what a lane remembers is true after every call" (seed: u32) {
  var rng = random.new(seed), lane = busy_lane(seed)
  for id in 0..200 {
    disturb(edit lane, id, edit rng)
    expect is_consistent(row_of(lane))
  }
}

test "the odometer starts again before it overflows, and items are still found" {
  most = Int.max_value()
  var lane = Lane<Int>.new(most)
  for id in 0..400 { lane.insert(most / 2 - 2 * id, 1, id) }
  lane.place_gate(most / 2 - 400)
  for _ in 0..5 {
    _ = lane.advance(most / 3 + each(0, 1), :closed)
    expect is_consistent(row_of(lane))
  }

  expect lane.get(most - 100) == 99 and lane.get(most / 2 - 500) == 300
}

type Order = from_exit | from_entrance | shuffled

fn Order.positions(self, count: Int, edit rng: Rng) -> List<Int> {
  var positions = List.filled_by(count, i => if self == :from_exit { count - 1 - i } else { i })
  if self == :shuffled { rng.shuffle(edit positions) }
  positions
}

test "the chunks stay a quarter full, in whatever order items come and go" (
  filling: Order,
  emptying: Order,
  seed: u32,
) {
  var rng = random.new(seed), lane = Lane<Int>.new(3000)
  for position in filling.positions(lane.length(), edit rng) {
    lane.insert(position, 1, position)
    expect row_of(lane).store.chunk_count() <= 2 + lane.size() / 46
  }

  for position in emptying.positions(lane.length(), edit rng) {
    _ = lane.remove(position)
    expect row_of(lane).store.chunk_count() <= 2 + lane.size() / 23
  }
}
