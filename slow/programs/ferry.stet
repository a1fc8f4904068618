// The README's way to give a ferry a deck of vehicles.
import lane { Lane }

type Vehicle = car | ferry(Int)  // A ferry has the number of its deck.

fn main() {
  var road = Lane<Vehicle>.new(20), decks = List<Lane<Vehicle>>()
  road.insert(0, 3, :car)
  Console.print("{road.advance(30, :open).size}")

  decks.push(Lane(8))
  decks[0].insert(0, 3, :car)
  road.insert(0, 10, :ferry(0))
  for item in road.advance(30, :open) {
    if item.value is :ferry(deck) {
      Console.print("a ferry left with {decks[deck].size()} aboard")
    }
  }
}
