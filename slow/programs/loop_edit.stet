// The README's network, with values edited in a loop.
import lane { Lane }
import network { Network }

fn main() {
  var plant = Network<Text>.new()
  trunk = plant.add(Lane(6), 2)  // It's 6 long, and moves 2 in a tick.
  north = plant.add(Lane(10), 3)
  south = plant.add(Lane(10), 1)
  for feeder in [north, south] { plant.join(feeder, trunk, 3) }
  plant.insert(north, 7, 3, "crate")
  plant.insert(north, 4, 3, "box")
  plant.insert(south, 7, 3, "sack")
  plant.insert(south, 0, 3, "drum")

  _ = plant.advance(10)  // The trunk's exit is closed, so it fills up.
  for item in plant.lane(south).items() { Console.print("{item.value} waits at {item.end}") }
  if plant.jam(south) is some(reason) { Console.print("because {reason}") }

  plant.set_exit(trunk, :open)
  for _ in 0..10 {
    for id in [north, south, trunk] {
      if edit plant.get(id, 8) is some(name) { name = "seen" }
    }

    for item in plant.advance(1) { Console.print("{item.value} left") }
  }
}
