// The README's network, with one value edited in place, and proved not to panic.
must not panic

import lane { Lane }
import network { Network }

fn main() {
  var plant = Network<Text>.new()
  trunk = plant.add(Lane(6), 2)  // It's 6 long, and moves 2 in a tick.
  north = plant.add(Lane(10), 3)
  south = plant.add(Lane(10), 1)
  for feeder in [north, south] { plant.join(feeder, trunk, 3) }
  plant.insert(north, 7, 3, "crate")
  plant.insert(north, 4, 3, "box")
  plant.insert(south, 7, 3, "sack")
  plant.insert(south, 0, 3, "drum")

  _ = plant.advance(10)  // The trunk's exit is closed, so it fills up.
  for item in plant.lane(south).items() { Console.print("{item.value} waits at {item.end}") }
  if plant.jam(south) is some(reason) { Console.print("because {reason}") }

  if edit plant.get(south, 8) is some(name) { name = "bag" }
  plant.set_exit(trunk, :open)
  for item in plant.advance(10) { Console.print("{item.value} left in tick {item.tick}") }
}
