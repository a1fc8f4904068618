// Times a tick of 200 joined belts of 2,000 items each. Lengths are in millimeters. The argument is
// the number of ticks. The checksums cover what leaves and what stays, so builds can be compared.
import lane { Lane }
import network { LaneId, Network }
import random { Rng }

const belt_count = 200
const item_count = 2000
const longest_item = 600

// An item and its gap take this much.
const pitch = 800
const belt_length = item_count * pitch + longest_item

// Each belt carries 0.1 to 0.4 items past a point in a tick.
fn loaded_belts() -> Network<Int> {
  var rng = random.new(1), plant = Network<Int>.new()
  for _ in 0..belt_count {
    var belt = Lane<Int>.new(belt_length)
    for id in reverse 0..item_count {
      belt.insert(longest_item + id * pitch + rng.below(200), longest_item - rng.below(200), id)
    }

    _ = plant.add(belt, 100 + rng.below(201))
  }

  plant
}

fn mixed(checksum: u64, number: Int) -> u64 { checksum *% 31 +% u64(number) }

fn report(title: Str, edit plant: Network<Int>, ticks: Int) {
  start = Clock.monotonic()
  var checksum: u64 = 0
  for now in 0..ticks {
    for item in plant.advance(1) { checksum = mixed(checksum, item.value + now) }
  }

  nanoseconds = (Clock.monotonic() - start).micros() * 1000 / ticks
  ids = List.filled_by(belt_count, i => LaneId(i))
  for id in ids {
    for item in plant.lane(id).items() { checksum = mixed(checksum, item.value + item.start) }
  }

  waiting = ids.count(id => plant.jam(id) is not none)
  Console.print("{title}: {waiting} waiting, checksum {checksum}")
  Log.line("{title}: {nanoseconds} ns a tick")
}

fn main() {
  ticks = Env.args().first()?.to_int() else 20_000
  var plant = loaded_belts()
  for i in 0..belt_count {
    plant.join(LaneId(i), LaneId((i + 1) % belt_count), longest_item)
  }

  report("One loop", edit plant, ticks)

  plant = loaded_belts()
  plant.set_exit(LaneId(0), :open)
  for i in 1..belt_count { plant.join(LaneId(i), LaneId((i - 1) / 2), longest_item) }
  var with_turns = copy plant
  report("Merging in pairs, down to one belt", edit plant, ticks)

  for i in 0..belt_count { with_turns.set_turns(LaneId(i), longest_item, true) }
  report("The same, taking turns", edit with_turns, ticks)
}
