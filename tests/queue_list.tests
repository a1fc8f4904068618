// Which runs of items a lane lists as queues. A user can't see that, but the speed depends on it.
import lane { Exit, Lane, row_of }
import ../core/row { is_consistent, queue_count, queued_item_count, seal_chunk }
import ./helpers { busy_lane, packed_lane, tick_and_feed }

test "an advance remembers the items that it stops, and forgets none" (
  seed: u32,
  distance: u8,
  exit: Exit,
) {
  var lane = busy_lane(seed)
  known = queued_item_count(row_of(lane))
  ends = lane.items().map(item => item.end)
  left = lane.advance(distance, exit).size
  var stopped = 0
  for i, item in lane.items() {
    if item.end < ends[left + i] + distance { stopped += 1 }
  }

  expect queued_item_count(row_of(lane)) >= max(stopped, known - left)
}

// Merging at once would rewrite half the marks for each removal, and never merging would leave more
// and more queues for each advance to visit.
test "two long queues that touch are merged, but only after a while" {
  count = 5000
  var lane = packed_lane(count)
  lane.place_gate(5 * count)
  _ = lane.advance(1, :open)
  _ = lane.remove(5 * count / 2)
  for _ in 0..10 { _ = lane.advance(1, :open) }
  expect queue_count(row_of(lane)) == 2
  for _ in 0..30 { _ = lane.advance(1, :open) }
  expect queue_count(row_of(lane)) == 1 and is_consistent(row_of(lane))
}

test "a queue of over 184 stays known when it's released or parted, wherever its chunks begin" {
  (ahead, behind) = (185 + each(0..92), 185)
  count = ahead + 1 + behind
  var lane = packed_lane(count)
  lane.place_gate(5 * count)
  _ = lane.advance(1, :open)
  lane.place_gate(5 * (behind + 1))
  _ = lane.remove(5 * behind)
  for gate in lane.gates() { lane.remove_gate(gate) }
  expect queued_item_count(row_of(lane)) == ahead + behind
}

test "the items that a gate lets go aren't each remembered as a queue" {
  var lane = packed_lane(2000)
  for tick in 0..5000 {
    if tick % 10 == 9 { lane.remove_gate(2000) } else { lane.place_gate(2000) }
    _ = tick_and_feed(edit lane)
    expect queue_count(row_of(lane)) <= 1
  }
}

// Each queue is renumbered whenever a chunk of items has left, so thousands make advancing slow.
test "the pairs that a station has worked on aren't each remembered as a queue" {
  var lane = Lane<Int>.new(10_000)
  for id in 0..1000 {
    for start in [1, 0] { lane.insert(start, 1, id) }
    lane.place_gate(2)
    _ = lane.advance(1, :open)
    _ = lane.remove(1)
    lane.insert(1, 1, id)
    lane.remove_gate(2)
    _ = lane.advance(4, :open)
  }

  expect lane.size() == 2000 and is_consistent(row_of(lane))
  expect queue_count(row_of(lane)) <= 50
}

// What a station can do while its gate is down. A number is how far behind the gate it does that.
type Reach = Int where 1 <= it <= 4
type Task = pick(Reach) | put(Reach) | put_back(Reach) | flick_gate(Reach) | wait
type Routine = List<Task> where it.size <= 4
type Batch = Int where 1 <= it <= 6

test "whatever a station does, the queues stay far fewer than the items that ride on" (
  routine: Routine,
  batch: Batch,
) {
  gate = 10
  var lane = Lane<Int>.new(10_000)
  for id in 0..200 {
    for start in reverse 0..batch { lane.insert(start, 1, id) }
    lane.place_gate(gate)
    _ = lane.advance(gate, :open)
    for task in routine {
      match task {
        :pick(reach) => _ = lane.remove(gate - reach)
        :put(reach) => if lane.fits(gate - reach, 1) { lane.insert(gate - reach, 1, id) }
        :put_back(reach) => if lane.remove(gate - reach) is some(item) {
          lane.insert(item.start, 1, item.value)
        }
        :flick_gate(reach) => {
          lane.place_gate(gate - reach)
          _ = lane.advance(1, :open)
          lane.remove_gate(gate - reach)
        }
        :wait => _ = lane.advance(1, :open)
      }
    }

    lane.remove_gate(gate)
    _ = lane.advance(gate, :open)
    expect queue_count(row_of(lane)) <= 3 + lane.size() / 20
  }

  expect is_consistent(row_of(lane))
}

// What makes work on a lane, beside a light that bunches its traffic.
type Bustle = departures | busy_gates | stations
type PlatoonSize = Int where 150 <= it <= 400

// Returns a road that a light has filled with this many platoons.
fn road_of_platoons(count: Int, size: PlatoonSize, bustle: Bustle) -> Lane<Int> {
  pitch = size + 20
  var lane = Lane<Int>.new(count * pitch)
  sites = [2 * pitch, lane.length() / 2, lane.length() - pitch]
  for id in 0..2 * count {
    for start in reverse 0..size { lane.insert(start, 1, id) }
    lane.place_gate(size)
    _ = lane.advance(1, :open)
    lane.remove_gate(size)
    if bustle != :departures {
      for i in 0..12 { stop_one_item(edit lane, sites[i % 3] - 5, bustle) }
    }

    _ = lane.advance(pitch - 1 - lane.room_at_entrance(), :open)
  }

  lane
}

// Stops an item that's put between two platoons, and takes it out again.
fn stop_one_item(edit lane: Lane<Int>, gate: Int, bustle: Bustle) {
  position = gate + lane.room_at_entrance()
  lane.insert(position - 1, 1, -1)
  lane.place_gate(position)
  _ = lane.advance(1, :open)
  if bustle == :busy_gates { lane.remove_gate(position) }
  _ = lane.remove(position - 1)
  lane.remove_gate(position)
}

// Any queue in the list may be shifted or renumbered by work elsewhere on the lane.
test "however many platoons ride along, few are listed as queues" (
  size: PlatoonSize,
  bustle: Bustle,
) {
  set_time_limit(120s)
  expect queue_count(row_of(road_of_platoons(200, size, bustle))) <= 120
}

test "no more than 184 of a platoon's items are read again when it stops" {
  lane = road_of_platoons(200, 400, :busy_gates)
  store = row_of(lane).store
  var place = store.first, read_count = 0
  while place < store.entrance() {
    last = store.skip_sealed(place, store.entrance())
    if last == place { read_count += 1 }
    place = store.next(last)
  }

  expect read_count - queued_item_count(row_of(lane)) <= 184 * (200 - queue_count(row_of(lane)))
}

test "a platoon that stops runs into a queue that begins in one of its sealed chunks" {
  var lane = packed_lane(1000)
  for gate in [5000, 4500] { lane.place_gate(gate) }
  _ = lane.advance(1, :open)
  seal_chunk(edit row_of(edit lane), 1)
  for gate in [5000, 4500] { lane.remove_gate(gate) }
  lane.place_gate(5000)
  _ = lane.advance(1, :open)
  expect is_consistent(row_of(lane)) and lane.items() == packed_lane(1000).items()
}
