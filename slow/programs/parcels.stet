// A type of item that can't be copied, with most of the calls of a lane and a network.
import lane { Lane }
import network { Network }

unique type Parcel { name: Text, weight: F64 }

fn main() {
  var belt = Lane<Parcel>.new(20)
  for start in [0, 5, 10, 15] {
    belt.insert(start, 3, Parcel { name: "p{start}", weight: 1.0 })
  }

  for position in [4, 9] { belt.place_gate(position) }
  belt.remove_gate(4)
  _ = belt.remove(10)
  if edit belt.get(1) is some(parcel) { parcel.name = "last" }
  for item in belt.advance(8, :open) { Console.print("{item.value.name} left") }
  for item in belt.items() {
    Console.print("{item.value.name} is on {item.start}..{item.end}")
  }

  Console.print("{belt.gaps()} {belt.gates()} {belt.fits(0, 3)} {belt.has_gate(4)}")

  var plant = Network<Parcel>.new()
  feeder = plant.add(belt, 7)
  trunk = plant.add(Lane(5), 2)
  plant.join(feeder, trunk, 3)
  plant.set_turns(trunk, 3, true)
  Console.print("{plant.has_turns(trunk, 3)}")
  plant.remove_gate(feeder, 9)
  _ = plant.advance(3)
  if plant.jam(feeder) is some(reason) { Console.print("{reason}") }
  plant.set_exit(trunk, :open)
  for item in plant.advance(3) { Console.print("{item.value.name} left in tick {item.tick}") }
}
