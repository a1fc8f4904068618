// Times a road where a traffic light bunches the traffic, and the platoons then ride between two
// busy gates. A tick should take about as long at every size.
import lane { Lane }

const timed_ticks = 1_000_000

fn set_gate(edit road: Lane<Int>, position: Int, is_down: Bool) {
  if is_down { road.place_gate(position) } else { road.remove_gate(position) }
}

// Returns how many items left.
fn run(edit road: Lane<Int>, first_tick: Int, count: Int) -> Int {
  var left = 0
  for tick in first_tick..first_tick + count {
    set_gate(edit road, 5000, tick % 1000 < 500)
    for position in [100, road.length() - 100] { set_gate(edit road, position, tick % 4 < 2) }
    left += road.advance(1, :open).size
    if tick % 3 == 0 and road.fits(0, 1) { road.insert(0, 1, tick) }
  }

  left
}

fn main() {
  for count in [10_000, 1_000_000, 10_000_000] {
    var road = Lane<Int>.new(3 * count)
    _ = run(edit road, 0, 3 * count)
    start = Clock.monotonic()
    left = run(edit road, 3 * count, timed_ticks)
    nanoseconds = (Clock.monotonic() - start).micros() * 1000 / timed_ticks
    Log.line("{count} items: {nanoseconds} ns a tick")
    Console.print("{left} left, and {road.size()} remain")
  }
}
