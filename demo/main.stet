// A road with a traffic light. Each line shows one tick, with the traffic moving to the right.
import lane { Lane, Length }

const road_length = 48
const light_position = 30
const speed = 3

table Vehicle | length: Length | symbol: Str {
  bike        | 2              | "-"
  car         | 3              | "="
  bus         | 7              | "#"
}

const arrivals: List<Vehicle> = [:car, :bus, :bike, :car, :bike, :car]

fn drawing(road: Lane<Vehicle>) -> Text {
  var cells = List<Str>.filled(road.length(), ".")
  for item in road.items() {
    for at in item.start..item.end { cells[at] = item.value.symbol }
    cells[item.end - 1] = ">"
  }

  cells.insert(light_position, if road.has_gate(light_position) { "|" } else { " " })
  cells.join("")
}

fn main() {
  var road = Lane<Vehicle>.new(road_length), waiting = Deque.of(arrivals)
  for tick in 0..27 {
    if tick == 10 { road.place_gate(light_position) }
    if tick == 15 { road.remove_gate(light_position) }

    departed = road.advance(speed, :open)

    // A driver only joins the road with some room to spare.
    if waiting.first() is some(next) and road.room_at_entrance() > next.length {
      road.insert(0, next.length, next)
      waiting.pop_front()
    }

    Console.print(drawing(road) + departed.map(item => "  a {item.value.name} leaves").join(""))
  }
}
