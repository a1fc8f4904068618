// Times a lane's calls at several sizes. An advance should cost the same at all of them.
import lane { Lane }

// Each item is 2 long and has a gap of 1, and the front half of the lane is empty.
fn loaded_lane(count: Int) -> Lane<Int> {
  var belt = Lane<Int>.new(6 * count)
  for id in reverse 0..count { belt.insert(3 * id, 2, id) }
  belt
}

fn report<E>(title: Str, calls: Int, call: fn(Int) fails E) fails E {
  start = Clock.monotonic()
  for number in 0..calls { call(number) }
  nanoseconds = (Clock.monotonic() - start).micros() * 1000 / calls
  Console.print("  {title.pad_end(44)}{nanoseconds.with_commas().pad_start(12)} ns")
}

fn time_lane(count: Int) {
  Console.print("{count.with_commas()} items")
  var belt = loaded_lane(count)
  report("advance, until all have queued", 4 * count, _ => { _ = belt.advance(1, :closed) })
  report("advance a queue, with the exit now open", 1_000_000, tick => {
    for item in belt.advance(1, if tick % 2 == 0 { :open } else { :closed }) {
      belt.insert(belt.room_at_entrance() - item.length, item.length, item.value)
    }
  })

  belt = Lane<Int>.new(3 * count)
  report("advance a stream, and feed it", count + 1_000_000, id => {
    _ = belt.advance(3, :open)
    belt.insert(0, 2, id)
  })

  middle = 3 * (count / 2)
  report("remove and insert in the middle", 100, id => {
    _ = belt.remove(middle)
    belt.insert(middle, 2, id)
  })

  for gate in 1..=100 { belt.place_gate(gate * belt.length() / 100) }
  report("advance, with 100 gates", 10_000, _ => { _ = belt.advance(1, :open) })
}

// Times a gate that lets a queue go one item at a time.
fn time_metering(count: Int) {
  gate = 5 * count
  var belt = Lane<Int>.new(gate + 100)
  for id in reverse 0..count { belt.insert(5 * id, 5, id) }
  report("advance, with a gate lifted one tick in ten", 100_000, tick => {
    if tick % 10 == 9 { belt.remove_gate(gate) } else { belt.place_gate(gate) }
    _ = belt.advance(1, :open)
    if belt.room_at_entrance() >= 5 { belt.insert(belt.room_at_entrance() - 5, 5, tick) }
  })
}

// Times lanes that are nothing like those in plant.stet.
fn time_unusual_lanes() {
  Console.print("Unusual lanes")
  var belt = Lane<Int>.new(10)
  report("make a lane, and pass one item through", 100_000, id => {
    belt = Lane<Int>.new(10)
    belt.insert(0, 2, id)
    _ = belt.advance(10, :open)
  })

  report("advance and feed a lane of 3 items", 1_000_000, id => {
    _ = belt.advance(3, :open)
    belt.insert(0, 2, id)
  })

  belt = Lane<Int>.new(30_000_000)
  report("advance and feed 10,000 long items", 1_000_000, id => {
    _ = belt.advance(3000, :open)
    belt.insert(0, 2000, id)
  })

  belt = loaded_lane(10_000)
  _ = belt.advance(belt.length(), :closed)
  head = belt.length() - 2
  report("replace the head of a queue of 10,000", 1000, id => {
    _ = belt.remove(head)
    belt.insert(head, 2, id)
  })

  report("the same, and advance", 1000, id => {
    _ = belt.remove(head)
    belt.insert(head, 2, id)
    _ = belt.advance(1, :closed)
  })

  report("pick its items off at the exit, one by one", 10_000, _ => {
    _ = belt.remove(head)
    _ = belt.advance(2, :closed)
  })

  belt = Lane<Int>.new(3_000_000)
  report("put 1,000,000 items each ahead of the last", 1_000_000, id => belt.insert(3 * id, 2, id))
}

fn main() {
  for count in [1000, 10_000, 1_000_000] {
    time_lane(count)
    time_metering(count)
  }

  time_unusual_lanes()
}
