// More edits in a row than a release could prove, if they weren't made through a function.
import lane { Lane }
import network { LaneId, Network }

fn rename(edit plant: Network<Text>, id: LaneId, position: Int, name: Str) {
  if edit plant.get(id, position) is some(value) { value = name }
}

fn main() {
  var plant = Network<Text>.new()
  belt = plant.add(Lane(10), 10)
  plant.set_exit(belt, :open)
  for start in reverse 0..10 { plant.insert(belt, start, 1, "") }

  rename(edit plant, belt, 9, "a")
  rename(edit plant, belt, 8, "b")
  rename(edit plant, belt, 7, "c")
  rename(edit plant, belt, 6, "d")
  rename(edit plant, belt, 5, "e")
  rename(edit plant, belt, 4, "f")
  rename(edit plant, belt, 3, "g")
  rename(edit plant, belt, 2, "h")
  rename(edit plant, belt, 1, "i")
  rename(edit plant, belt, 0, "j")
  for item in plant.advance(1) { Console.print(item.value) }
}
