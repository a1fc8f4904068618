// Times a lane's calls at several sizes. An advance should cost the same at all of them.
import lane { Lane }

// Each item is 2 long and has a gap of 1, and the front half of the lane is empty.
fn loaded_lane(count: Int) -> Lane<Int> {
  var belt = Lane<Int>.new(6 * count)
  for id in reverse 0..count { belt.insert(3 * id, 2, id) }
  belt
}

fn report<E>(title: Str, calls: Int, call: fn(Int) fails E) fails E {
  start = Clock.monotonic()
  for number in 0..calls { call(number) }
  nanoseconds = (Clock.monotonic() - start).micros() * 1000 / calls
  Console.print("  {title.pad_end(44)}{nanoseconds.with_commas().pad_start(12)} ns")
}

fn time_lane(count: Int) {
  Console.print("{count.with_commas()} items")
  var belt = loaded_lane(count)
  report("advance, until all have queued", 4 * count, _ => { _ = belt.advance(1, :closed) })
  report("advance a queue, with the exit now open", 1_000_000, tick => {
    for item in belt.advance(1, if tick % 2 == 0 { :open } else { :closed }) {
      belt.insert(belt.room_at_entrance() - item.length, item.length, item.value)
    }
  })

  belt = Lane<Int>.new(3 * count)
  report("advance a stream, and feed it", count + 1_000_000, id => {
    _ = belt.advance(3, :open)
    belt.insert(0, 2, id)
  })

  middle = 3 * (count / 2)
  report("remove and insert in the middle", 100, id => {
    _ = belt.remove(middle)
    belt.insert(middle, 2, id)
  })

  for gate in 1..=100 { belt.place_gate(gate * belt.length() / 100) }
  report("advance, with 100 gates", 10_000, _ => { _ = belt.advance(1, :open) })
}

fn main() {
  for count in [1000, 10_000, 1_000_000] { time_lane(count) }
}
