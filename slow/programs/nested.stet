// Items that hold a lane of another type, or a list of their own type.
import lane { Lane }

type Vehicle = car | ferry(Lane<Int>) | truck(List<Vehicle>)

fn main() {
  var road = Lane<Vehicle>.new(20)
  road.insert(0, 3, :car)
  if edit road.get(1) is some(vehicle) { vehicle = :ferry(Lane(3)) }
  Console.print("{road.advance(30, :open).size}")
}
