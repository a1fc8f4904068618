import random { Rng }
import ./core/row { is_consistent, queue_count, queued_item_count, seal_chunk }

// Builds a lane from a picture, whose entrance is on the left. A run of one letter is an item.
fn lane_of(picture: Str) -> Lane<Char> {
  var lane = Lane<Char>.new(picture.size), start = 0
  cells = picture.char_list()
  for run in cells.chunks_by(cell => cell) {
    if run[0] != '.' { lane.insert(start, run.size, run[0]) }
    start += run.size
  }

  lane
}

fn picture_of(lane: Lane<Char>) -> Text {
  var cells = List<Text>.filled(lane.length(), ".")
  for item in lane.items() {
    for at in item.start..item.end { cells[at] = "{item.value}" }
  }

  cells.join("")
}

fn letters_in(lane: Lane<Char>, start: Int, end: Int) -> Text {
  lane.items_in(start, end).map(item => "{item.value}").join("")
}

test "an item can fill a gap exactly, and nothing else moves" {
  var lane = lane_of(".aa...b..")
  lane.insert(3, 3, 'x')
  lane.insert(0, 1, 'y')
  lane.insert(7, 2, 'z')
  expect picture_of(lane) == "yaaxxxbzz" and lane.size() == 5
}

test "an item that would overlap another is refused" {
  var lane = lane_of(".aa...b..")
  (start, length) = each((0, 2), (1, 1), (2, 2), (3, 4), (5, 3), (0, 9))
  expect not lane.fits(start, length)
  expect lane.insert(start, length, 'x') fails :occupied
  expect picture_of(lane) == ".aa...b.."
}

test "an item that would stick out of the lane is refused" {
  var lane = lane_of("....")
  most = Int.max_value()
  (start, length) = each((-1, 2), (3, 2), (4, 1), (0, 5), (most, most), (Int.min_value(), 1))
  expect lane.insert(start, length, 'x') fails :off_lane
}

test "an insertion with several faults is refused for the first of them" {
  var lane = lane_of("....aaa...")
  for position in [3, 8] { lane.place_gate(position) }
  expect lane.insert(6, 5, 'x') fails :off_lane
  expect lane.insert(2, 3, 'x') fails :occupied
  expect lane.insert(2, 2, 'x') fails :across_gate
  lane.insert(3, 1, 'x')
  expect picture_of(lane) == "...xaaa..."
}

test "a refusal says why" {
  expect "{Refusal.off_lane}" == "that reaches beyond an end of the lane"
  expect "{Refusal.occupied}" == "another item is in the way"
  expect "{Refusal.across_gate}" == "the item would lie across a gate"
}

test "a stretch holds the items that overlap it, and not those that only touch it" {
  lane = lane_of("aa.bbbc..")
  expect letters_in(lane, 1, 4) == "ba"
  expect letters_in(lane, 2, 3) == ""
  expect letters_in(lane, 4, 5) == "b"
  expect letters_in(lane, Int.min_value(), Int.max_value()) == "cba"
}

test "a stretch that's empty, backward or off the lane holds nothing" {
  (start, end) = each((2, 2), (3, 1), (-5, 0), (4, 9))
  expect letters_in(lane_of("aaaa"), start, end) == ""
}

test "an item is removed by any position that it covers, and its space joins the gaps" {
  var lane = lane_of("a.bbb..c.")
  expect lane.gaps() == [1, 2, 1, 0]
  expect lane.remove(each(2..5)) == Removed { start: 2, end: 5, value: 'b' }
  expect picture_of(lane) == "a......c." and lane.gaps() == [1, 6, 0]
  _ = lane.remove(0)
  expect lane.room_at_entrance() == 7
}

test "nothing is found or removed in a gap or off the lane" {
  var lane = lane_of("a.bb")
  position = each(-1, 1, 4, Int.max_value())
  expect lane.get(position) is none and lane.remove(position) is none
  expect picture_of(lane) == "a.bb"
}

test "a value can be changed where it stands" {
  var lane = lane_of("aabb")
  if edit lane.get(2) is some(letter) { letter = 'B' }
  expect picture_of(lane) == "aaBB"
}

test "items ride together, and then queue at a closed exit" {
  var lane = lane_of("a..bb.c..")
  for picture in [".a..bb.c.", "..a..bb.c", "...a..bbc", "....a.bbc", ".....abbc", ".....abbc"] {
    expect lane.advance(1, :closed).is_empty()
    expect picture_of(lane) == picture
  }
}

test "an item leaves when its front passes the exit, and not when it touches it" {
  var lane = lane_of("abbb..")
  expect lane.advance(2, :open).is_empty() and lane.advance(0, :open).is_empty()
  expect lane.advance(1, :open) == [Departed { length: 3, overshoot: 1, value: 'b' }]
  expect picture_of(lane) == "...a.."
}

test "a queue leaves in order, at the lane's speed" {
  var lane = lane_of("a.b..cc.d.")
  _ = lane.advance(10, :closed)
  expect lane.advance(3, :open).map(item => (item.value, item.overshoot)) == [('d', 3), ('c', 2)]
  expect picture_of(lane) == "........ab"
}

// The next lane begins `longest` before this one's exit.
test "items that are handed to a next lane by their overshoot keep their spacing" (seed: u32) {
  longest = 6
  var rng = random.new(seed), belt = Lane<Int>.new(60), next = Lane<Int>.new(200)
  for id in 0..40 {
    (start, length) = (rng.below(60), rng.between(1, longest))
    if belt.fits(start, length) { belt.insert(start, length, id) }
  }

  spans = belt.items().map(item => (Int(item.start), Int(item.end)))
  var shift = longest - belt.length()
  while belt.size() > 0 {
    distance = rng.below(10)
    shift += distance
    _ = next.advance(distance, :open)
    for item in belt.advance(distance, :open) {
      next.insert(longest + item.overshoot - item.length, item.length, item.value)
    }
  }

  expect next.items().map(item => (item.start - shift, item.end - shift)) == spans
}

test "a queue closes up again after a removal" {
  var lane = lane_of("..abbcd")
  _ = lane.advance(1, :closed)
  _ = lane.remove(3)
  _ = lane.advance(1, :closed)
  expect picture_of(lane) == "...a.cd"
}

test "a queue catches up with an item that's inserted ahead of it" {
  var lane = lane_of("abcccc")
  _ = lane.advance(1, :closed)
  _ = lane.remove(5)
  lane.insert(5, 1, 'x')
  _ = lane.advance(9, :closed)
  expect picture_of(lane) == "...abx"
}

test "each gate holds its own queue, while the items past them leave" {
  var lane = lane_of("a.b..c.d..e.")
  lane.place_gate(4)
  lane.place_gate(9)
  expect lane.advance(50, :open).map(item => item.value) == ['e']
  expect picture_of(lane) == "..ab...cd..."
  expect lane.remove_gate(4)
  _ = lane.advance(50, :open)
  expect picture_of(lane) == ".....abcd..."
}

test "a gate that's placed across an item lets it go, and stops the next" {
  var lane = lane_of("abbbb....")
  lane.place_gate(3)
  for picture in [".abbbb...", "..abbbb..", "..a.bbbb."] {
    _ = lane.advance(1, :closed)
    expect picture_of(lane) == picture
  }
}

test "an item that's stuck across a gate blocks the one behind it" {
  var lane = lane_of("a..bbbb")
  lane.place_gate(5)
  _ = lane.advance(9, :closed)
  expect picture_of(lane) == "..abbbb"
}

test "a queue that a gate has parted joins up again without it" {
  var lane = lane_of("..abcd")
  _ = lane.advance(1, :closed)
  lane.place_gate(4)
  _ = lane.advance(1, :open)
  expect picture_of(lane) == "..ab.c"
  lane.remove_gate(4)
  _ = lane.advance(1, :closed)
  expect picture_of(lane) == "...abc"
}

test "an item that moved behind one gate is stopped by the next when the first is removed" {
  var lane = lane_of("a.......")
  lane.place_gate(3)
  lane.place_gate(5)
  _ = lane.advance(2, :open)
  lane.remove_gate(3)
  _ = lane.advance(9, :open)
  expect picture_of(lane) == "....a..."
}

test "an item fits on either side of a gate, but not across it" {
  var lane = lane_of("....")
  lane.place_gate(2)
  expect lane.insert(1, 2, 'x') fails :across_gate
  lane.insert(0, 2, 'a')
  lane.insert(2, 2, 'b')
  expect lane.advance(9, :open).size == 1 and picture_of(lane) == "aa.."
}

test "a position on the lane can have one gate, even at an end" {
  var lane = lane_of("a...")
  for position in [0, 4, 4] { lane.place_gate(position) }
  expect lane.place_gate(each(-1, 5)) fails :off_lane
  expect lane.gates() == [4, 0]
  expect lane.advance(9, :open).is_empty() and picture_of(lane) == "...a"
  expect lane.remove_gate(4)
  expect not lane.remove_gate(4)
  expect lane.advance(1, :open).size == 1
}

test "a gate at the entrance refuses no insertion, and stops nothing" {
  var lane = lane_of("..........")
  lane.place_gate(0)
  lane.insert(0, 3, 'a')
  expect lane.advance(4, each(Exit.all)).is_empty() and picture_of(lane) == "....aaa..."
}

test "the largest lengths and distances don't overflow" {
  most = Int.max_value()
  var lane = Lane<Char>.new(most)
  lane.insert(0, 1, 'a')
  lane.insert(2, most - 3, 'b')
  lane.place_gate(most - 2)
  expect lane.advance(most, :closed).is_empty() and lane.gaps() == [0, 0, 2]
  expect lane.advance(most, :open) == [Departed { length: most - 3, overshoot: most, value: 'b' }]
  expect lane.remove(most - 3)?.value == 'a' and lane.gaps() == [most]
}

// If each advance visited the riding or the queued items, this would run far past its time limit.
test "advancing does no work for items that ride along or stand in a queue" {
  count = 200_000
  var lane = Lane<Int>.new(6 * count)
  for id in reverse 0..count { lane.insert(2 * id, 1, id) }
  lane.place_gate(4 * count)
  for _ in 0..4 * count { _ = lane.advance(1, :open) }
  expect lane.room_at_entrance() == 3 * count

  lane.remove_gate(4 * count)
  var left = 0
  for tick in 0..4 * count {
    left += lane.advance(1, if tick % 2 == 0 { :open } else { :closed }).size
  }

  expect left == count and lane.gaps() == [6 * count]
}

// Returns a lane whose items of length 5 touch each other, from the entrance to 100 short of the
// exit.
fn packed_lane(count: Int) -> Lane<Int> {
  var lane = Lane<Int>.new(5 * count + 100)
  for id in 0..count { lane.insert(5 * (count - 1 - id), 5, id) }
  lane
}

// Advances by 1 with the exit open, and tops up the lane. Returns how many items left.
fn tick_and_feed(edit lane: Lane<Int>) -> Int {
  left = lane.advance(1, :open).size
  if lane.room_at_entrance() >= 5 { lane.insert(lane.room_at_entrance() - 5, 5, 0) }
  left
}

// If the queue were read again for each item that goes, this would run far past its time limit.
test "a gate lets a queue go one item at a time, without visiting the rest" {
  count = 100_000
  var lane = packed_lane(count), left = 0
  for tick in 0..200_000 {
    if tick % 10 == 9 { lane.remove_gate(5 * count) } else { lane.place_gate(5 * count) }
    left += tick_and_feed(edit lane)
  }

  expect left == 19_990 and is_consistent(lane.row)
}

test "so do several gates in one queue, whether or not they're lifted together" {
  count = 60_000
  stagger = each(0, 3)
  var lane = packed_lane(count), left = 0
  for tick in 0..50_000 {
    for number in 1..=3 {
      gate = 5 * count * number / 3
      is_lifted = (tick + stagger * number) % 10 == 9
      if is_lifted { lane.remove_gate(gate) } else { lane.place_gate(gate) }
    }

    left += tick_and_feed(edit lane)
  }

  expect left == 4990 and is_consistent(lane.row)
}

test "a queue isn't read again when items are picked out of it, or put in at its head" {
  count = 100_000
  gate = 5 * count
  depth = each(1, 6, gate / 2)
  var lane = packed_lane(count)
  lane.place_gate(gate)
  for _ in 0..10_000 {
    item = lane.remove(gate - depth) else panic("the queue has closed up")
    if depth == 1 { lane.insert(item.start, 5, item.value) }
    for _ in 0..5 { expect tick_and_feed(edit lane) == 0 }
  }

  expect lane.size() == count and is_consistent(lane.row)
}

// Merging at once would rewrite half the marks for each removal, and never merging would leave more
// and more queues for each advance to visit.
test "two long queues that touch are merged, but only after a while" {
  count = 5000
  var lane = packed_lane(count)
  lane.place_gate(5 * count)
  _ = lane.advance(1, :open)
  _ = lane.remove(5 * count / 2)
  for _ in 0..10 { _ = lane.advance(1, :open) }
  expect queue_count(lane.row) == 2
  for _ in 0..30 { _ = lane.advance(1, :open) }
  expect queue_count(lane.row) == 1 and is_consistent(lane.row)
}

test "a queue of over 184 stays known when it's released or parted, wherever its chunks begin" {
  (ahead, behind) = (185 + each(0..92), 185)
  count = ahead + 1 + behind
  var lane = packed_lane(count)
  lane.place_gate(5 * count)
  _ = lane.advance(1, :open)
  lane.place_gate(5 * (behind + 1))
  _ = lane.remove(5 * behind)
  for gate in lane.gates() { lane.remove_gate(gate) }
  expect queued_item_count(lane.row) == ahead + behind
}

test "the items that a gate lets go aren't each remembered as a queue" {
  var lane = packed_lane(2000)
  for tick in 0..5000 {
    if tick % 10 == 9 { lane.remove_gate(2000) } else { lane.place_gate(2000) }
    _ = tick_and_feed(edit lane)
    expect queue_count(lane.row) <= 1
  }
}

// Each queue is renumbered whenever a chunk of items has left, so thousands make advancing slow.
test "the pairs that a station has worked on aren't each remembered as a queue" {
  var lane = Lane<Int>.new(10_000)
  for id in 0..1000 {
    for start in [1, 0] { lane.insert(start, 1, id) }
    lane.place_gate(2)
    _ = lane.advance(1, :open)
    _ = lane.remove(1)
    lane.insert(1, 1, id)
    lane.remove_gate(2)
    _ = lane.advance(4, :open)
  }

  expect lane.size() == 2000 and is_consistent(lane.row)
  expect queue_count(lane.row) <= 50
}

// What a station can do while its gate is down. A number is how far behind the gate it does that.
type Reach = Int where 1 <= it <= 4
type Task = pick(Reach) | put(Reach) | put_back(Reach) | flick_gate(Reach) | wait
type Routine = List<Task> where it.size <= 4
type Batch = Int where 1 <= it <= 6

test "whatever a station does, the queues stay far fewer than the items that ride on" (
  routine: Routine,
  batch: Batch,
) {
  gate = 10
  var lane = Lane<Int>.new(10_000)
  for id in 0..200 {
    for start in reverse 0..batch { lane.insert(start, 1, id) }
    lane.place_gate(gate)
    _ = lane.advance(gate, :open)
    for task in routine {
      match task {
        :pick(reach) => _ = lane.remove(gate - reach)
        :put(reach) => if lane.fits(gate - reach, 1) { lane.insert(gate - reach, 1, id) }
        :put_back(reach) => if lane.remove(gate - reach) is some(item) {
          lane.insert(item.start, 1, item.value)
        }
        :flick_gate(reach) => {
          lane.place_gate(gate - reach)
          _ = lane.advance(1, :open)
          lane.remove_gate(gate - reach)
        }
        :wait => _ = lane.advance(1, :open)
      }
    }

    lane.remove_gate(gate)
    _ = lane.advance(gate, :open)
    expect queue_count(lane.row) <= 3 + lane.size() / 20
  }

  expect is_consistent(lane.row)
}

// What makes work on a lane, beside a light that bunches its traffic.
type Bustle = departures | busy_gates | stations
type PlatoonSize = Int where 150 <= it <= 400

// Returns a road that a light has filled with this many platoons.
fn road_of_platoons(count: Int, size: PlatoonSize, bustle: Bustle) -> Lane<Int> {
  pitch = size + 20
  var lane = Lane<Int>.new(count * pitch)
  sites = [2 * pitch, lane.length() / 2, lane.length() - pitch]
  for id in 0..2 * count {
    for start in reverse 0..size { lane.insert(start, 1, id) }
    lane.place_gate(size)
    _ = lane.advance(1, :open)
    lane.remove_gate(size)
    if bustle != :departures {
      for i in 0..12 { stop_one_item(edit lane, sites[i % 3] - 5, bustle) }
    }

    _ = lane.advance(pitch - 1 - lane.room_at_entrance(), :open)
  }

  lane
}

// Stops an item that's put between two platoons, and takes it out again.
fn stop_one_item(edit lane: Lane<Int>, gate: Int, bustle: Bustle) {
  position = gate + lane.room_at_entrance()
  lane.insert(position - 1, 1, -1)
  lane.place_gate(position)
  _ = lane.advance(1, :open)
  if bustle == :busy_gates { lane.remove_gate(position) }
  _ = lane.remove(position - 1)
  lane.remove_gate(position)
}

// Any queue in the list may be shifted or renumbered by work elsewhere on the lane.
test "however many platoons ride along, few are listed as queues" (
  size: PlatoonSize,
  bustle: Bustle,
) {
  set_time_limit(120s)
  expect queue_count(road_of_platoons(200, size, bustle).row) <= 120
}

test "no more than 184 of a platoon's items are read again when it stops" {
  lane = road_of_platoons(200, 400, :busy_gates)
  store = lane.row.store
  var place = store.first, read_count = 0
  while place < store.entrance() {
    last = store.skip_sealed(place, store.entrance())
    if last == place { read_count += 1 }
    place = store.next(last)
  }

  expect read_count - queued_item_count(lane.row) <= 184 * (200 - queue_count(lane.row))
}

test "a platoon that stops runs into a queue that begins in one of its sealed chunks" {
  var lane = packed_lane(1000)
  for gate in [5000, 4500] { lane.place_gate(gate) }
  _ = lane.advance(1, :open)
  seal_chunk(edit lane.row, 1)
  for gate in [5000, 4500] { lane.remove_gate(gate) }
  lane.place_gate(5000)
  _ = lane.advance(1, :open)
  expect is_consistent(lane.row) and lane.items() == packed_lane(1000).items()
}

// If each new queue shifted all those behind it, this would run far past its time limit.
test "queues form at many gates in one advance, among many that already stand" {
  count = 700_000
  var lane = Lane<Int>.new(4 * count)
  for id in reverse 0..count { lane.insert(4 * id + 2 + id % 2, 1, id) }
  for id in reverse 0..count { lane.place_gate(4 * id + 4) }

  // Every other item is stopped in the first advance, and the rest in the second.
  for _ in 0..2 { expect lane.advance(1, :open).is_empty() }
  expect lane.items().all(item => item.end == 4 * item.value + 4)
}

// Makes one call at random, on a lane that's large enough to have several chunks.
fn disturb(edit lane: Lane<Int>, id: Int, edit rng: Rng) {
  position = rng.below(lane.length())
  gate = lane.length() * rng.below(5) / 4
  match rng.below(12) {
    0 => _ = lane.advance(rng.below(8), :open)
    1 => _ = lane.advance(rng.below(40), :closed)
    2 => _ = lane.remove(position)
    3 if rng.below(5) == 0 => if not lane.remove_gate(gate) { lane.place_gate(gate) }
    else => lane.insert(position, 1 + rng.below(2), id) catch _ {}
  }
}

fn busy_lane(seed: u32) -> Lane<Int> {
  var rng = random.new(seed), lane = Lane<Int>.new(1 + rng.below(600))
  for id in 0..rng.below(1000) { disturb(edit lane, id, edit rng) }
  lane
}

test "what a lane remembers is true after every call" (seed: u32) {
  var rng = random.new(seed), lane = busy_lane(seed)
  for id in 0..200 {
    disturb(edit lane, id, edit rng)
    expect is_consistent(lane.row)
  }
}

test "an advance remembers the items that it stops, and forgets none" (
  seed: u32,
  distance: u8,
  exit: Exit,
) {
  var lane = busy_lane(seed)
  known = queued_item_count(lane.row)
  ends = lane.items().map(item => item.end)
  left = lane.advance(distance, exit).size
  var stopped = 0
  for i, item in lane.items() {
    if item.end < ends[left + i] + distance { stopped += 1 }
  }

  expect queued_item_count(lane.row) >= max(stopped, known - left)
}

test "items never overlap, and lengths and gaps add up to the lane's length" (seed: u32) {
  lane = busy_lane(seed)
  var limit = lane.length()
  for item in lane.items() {
    expect 0 <= item.start < item.end <= limit
    limit = item.start
  }

  expect lane.items().sum(item => item.end - item.start) + lane.gaps().sum() == lane.length()
}

test "get finds the item that covers a position, and nothing elsewhere" (seed: u32) {
  lane = busy_lane(seed)
  items = lane.items()
  for position in -1..=lane.length() {
    expect lane.get(position) == items.first_where(item => item.start <= position < item.end)?.value
  }
}

test "advancing in two steps equals advancing once" (seed: u32, a: u8, b: u8, exit: Exit) {
  var twice = busy_lane(seed), once = copy twice
  early = twice.advance(a, exit).map(item => Departed { ..item, overshoot: item.overshoot + b })
  expect early + twice.advance(b, exit) == once.advance(Int(a) + b, exit)
  expect twice.items() == once.items() and twice.gates() == once.gates()
}

test "the odometer starts again before it overflows, and items are still found" {
  most = Int.max_value()
  var lane = Lane<Int>.new(most)
  for id in 0..400 { lane.insert(most / 2 - 2 * id, 1, id) }
  lane.place_gate(most / 2 - 400)
  for _ in 0..5 {
    _ = lane.advance(most / 3 + each(0, 1), :closed)
    expect is_consistent(lane.row)
  }

  expect lane.get(most - 100) == 99 and lane.get(most / 2 - 500) == 300
}

// If each call added up the gaps from an end, this would run far past its time limit.
test "items are found without visiting the others, whether they ride or stand in a queue" {
  count = 120_000
  var lane = Lane<Int>.new(4 * count)
  for id in reverse 0..count { lane.insert(2 * id, 1, id) }
  gate = 2 * count - 1
  lane.place_gate(gate)
  _ = lane.advance(count / 2, :open)
  for id in 0..count by 3 {
    position = min(2 * id + count / 2, gate - (count - id))
    expect lane.remove(position) == Removed { start: position, end: position + 1, value: id }
  }

  expect is_consistent(lane.row)
}

type Order = from_exit | from_entrance | shuffled

fn Order.positions(self, count: Int, edit rng: Rng) -> List<Int> {
  var positions = List.filled_by(count, i => if self == :from_exit { count - 1 - i } else { i })
  if self == :shuffled { rng.shuffle(edit positions) }
  positions
}

test "the chunks stay a quarter full, in whatever order items come and go" (
  filling: Order,
  emptying: Order,
  seed: u32,
) {
  var rng = random.new(seed), lane = Lane<Int>.new(3000)
  for position in filling.positions(lane.length(), edit rng) {
    lane.insert(position, 1, position)
    expect lane.row.store.chunk_count() <= 2 + lane.size() / 46
  }

  for position in emptying.positions(lane.length(), edit rng) {
    _ = lane.remove(position)
    expect lane.row.store.chunk_count() <= 2 + lane.size() / 23
  }
}

unique type Ticket { number: Int }

test "a value that can't be copied rides the lane" {
  var lane = Lane<Ticket>.new(10)
  lane.insert(0, 2, Ticket { number: 7 })
  expect lane.advance(9, :open).map(item => item.value.number) == [7]
}

test "the room behind a position ends at an item, a gate or the entrance" {
  var lane = lane_of("..aa......b.")
  lane.place_gate(7)
  expect List.filled_by(11, i => lane.room_behind(i + 1)) == [1, 2, 0, 0, 1, 2, 3, 1, 2, 3, 0]
  expect lane.distance_to_exit() == 1
  lane.place_gate(each(11, 12))
  expect lane.distance_to_exit() is none
}

test "a wait for room lasts until the item in the way can have passed or gone" {
  lane = lane_of("..aa...bbbbb..")
  expect lane.wait_for_room(2, :closed) == :forever
  expect lane.wait_for_room(6, :closed) == :distance(4)
  expect lane.wait_for_room(11, :closed) == :distance(2)
}

test "an item that stands in a queue is waited for until what holds it gives way" {
  var lane = lane_of("aa.bb....cc.dd.ee.")
  lane.place_gate(6)
  _ = lane.advance(9, :closed)
  expect picture_of(lane) == "..aabb......ccddee"
  expect lane.wait_for_room(each(3..=12), each(Exit.all)) == :forever
  expect lane.wait_for_room(14, :closed) == :relief(2)
  expect lane.wait_for_room(14, :open) == :distance(2)
}

test "a queue that stands across gates is held by what's beyond them" {
  var lane = lane_of("...aaabbbccc")
  for position in [7, 8, 10] { lane.place_gate(position) }
  _ = lane.advance(1, :closed)
  expect lane.wait_for_room(4, :closed) == :relief(1)
  lane.place_gate(12)
  _ = lane.advance(1, :closed)
  expect lane.wait_for_room(4, :open) == :forever
}
