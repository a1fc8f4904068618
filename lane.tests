// A lone lane's rules, as its user sees them.
import random
import ./tests/helpers { busy_lane, picture_of, pictured_lane }

fn letters_in(lane: Lane<Char>, start: Int, end: Int) -> Text {
  lane.items_in(start, end).map(item => "{item.value}").join("")
}

test "an item can fill a gap exactly, and nothing else moves" {
  var lane = pictured_lane(".aa...b..")
  lane.insert(3, 3, 'x')
  lane.insert(0, 1, 'y')
  lane.insert(7, 2, 'z')
  expect picture_of(lane) == "yaaxxxbzz" and lane.size() == 5
}

test "an item that would overlap another is refused" {
  var lane = pictured_lane(".aa...b..")
  (start, length) = each((0, 2), (1, 1), (2, 2), (3, 4), (5, 3), (0, 9))
  expect not lane.fits(start, length)
  expect lane.insert(start, length, 'x') fails :occupied
  expect picture_of(lane) == ".aa...b.."
}

test "an item that would stick out of the lane is refused" {
  var lane = pictured_lane("....")
  most = Int.max_value()
  (start, length) = each((-1, 2), (3, 2), (4, 1), (0, 5), (most, most), (Int.min_value(), 1))
  expect lane.insert(start, length, 'x') fails :off_lane
}

test "an insertion with several faults is refused for the first of them" {
  var lane = pictured_lane("....aaa...")
  for position in [3, 8] { lane.place_gate(position) }
  expect lane.insert(6, 5, 'x') fails :off_lane
  expect lane.insert(2, 3, 'x') fails :occupied
  expect lane.insert(2, 2, 'x') fails :across_gate
  lane.insert(3, 1, 'x')
  expect picture_of(lane) == "...xaaa..."
}

test "a refusal says why" {
  expect "{Refusal.off_lane}" == "that reaches beyond an end of the lane"
  expect "{Refusal.occupied}" == "another item is in the way"
  expect "{Refusal.across_gate}" == "the item would lie across a gate"
}

test "a stretch holds the items that overlap it, and not those that only touch it" {
  lane = pictured_lane("aa.bbbc..")
  expect letters_in(lane, 1, 4) == "ba"
  expect letters_in(lane, 2, 3) == ""
  expect letters_in(lane, 4, 5) == "b"
  expect letters_in(lane, Int.min_value(), Int.max_value()) == "cba"
}

test "a stretch that's empty, backward or off the lane holds nothing" {
  (start, end) = each((2, 2), (3, 1), (-5, 0), (4, 9))
  expect letters_in(pictured_lane("aaaa"), start, end) == ""
}

test "an item is removed by any position that it covers, and its space joins the gaps" {
  var lane = pictured_lane("a.bbb..c.")
  expect lane.gaps() == [1, 2, 1, 0]
  expect lane.remove(each(2..5)) == Removed { start: 2, end: 5, value: 'b' }
  expect picture_of(lane) == "a......c." and lane.gaps() == [1, 6, 0]
  _ = lane.remove(0)
  expect lane.room_at_entrance() == 7
}

test "nothing is found or removed in a gap or off the lane" {
  var lane = pictured_lane("a.bb")
  position = each(-1, 1, 4, Int.max_value())
  expect lane.get(position) is none and lane.remove(position) is none
  expect picture_of(lane) == "a.bb"
}

test "a value can be changed where it stands" {
  var lane = pictured_lane("aabb")
  if edit lane.get(2) is some(letter) { letter = 'B' }
  expect picture_of(lane) == "aaBB"
}

test "items ride together, and then queue at a closed exit" {
  var lane = pictured_lane("a..bb.c..")
  for picture in [".a..bb.c.", "..a..bb.c", "...a..bbc", "....a.bbc", ".....abbc", ".....abbc"] {
    expect lane.advance(1, :closed).is_empty()
    expect picture_of(lane) == picture
  }
}

test "an item leaves when its front passes the exit, and not when it touches it" {
  var lane = pictured_lane("abbb..")
  expect lane.advance(2, :open).is_empty() and lane.advance(0, :open).is_empty()
  expect lane.advance(1, :open) == [Departed { length: 3, overshoot: 1, value: 'b' }]
  expect picture_of(lane) == "...a.."
}

test "a queue leaves in order, at the lane's speed" {
  var lane = pictured_lane("a.b..cc.d.")
  _ = lane.advance(10, :closed)
  expect lane.advance(3, :open).map(item => (item.value, item.overshoot)) == [('d', 3), ('c', 2)]
  expect picture_of(lane) == "........ab"
}

// The next lane begins `longest` before this one's exit.
test "items that are handed to a next lane by their overshoot keep their spacing" (seed: u32) {
  longest = 6
  var rng = random.new(seed), belt = Lane<Int>.new(60), next = Lane<Int>.new(200)
  for id in 0..40 {
    (start, length) = (rng.below(60), rng.between(1, longest))
    if belt.fits(start, length) { belt.insert(start, length, id) }
  }

  spans = belt.items().map(item => (Int(item.start), Int(item.end)))
  var shift = longest - belt.length()
  while belt.size() > 0 {
    distance = rng.below(10)
    shift += distance
    _ = next.advance(distance, :open)
    for item in belt.advance(distance, :open) {
      next.insert(longest + item.overshoot - item.length, item.length, item.value)
    }
  }

  expect next.items().map(item => (item.start - shift, item.end - shift)) == spans
}

test "a queue closes up again after a removal" {
  var lane = pictured_lane("..abbcd")
  _ = lane.advance(1, :closed)
  _ = lane.remove(3)
  _ = lane.advance(1, :closed)
  expect picture_of(lane) == "...a.cd"
}

test "a queue catches up with an item that's inserted ahead of it" {
  var lane = pictured_lane("abcccc")
  _ = lane.advance(1, :closed)
  _ = lane.remove(5)
  lane.insert(5, 1, 'x')
  _ = lane.advance(9, :closed)
  expect picture_of(lane) == "...abx"
}

test "each gate holds its own queue, while the items past them leave" {
  var lane = pictured_lane("a.b..c.d..e.")
  lane.place_gate(4)
  lane.place_gate(9)
  expect lane.advance(50, :open).map(item => item.value) == ['e']
  expect picture_of(lane) == "..ab...cd..."
  expect lane.remove_gate(4)
  _ = lane.advance(50, :open)
  expect picture_of(lane) == ".....abcd..."
}

test "a gate that's placed across an item lets it go, and stops the next" {
  var lane = pictured_lane("abbbb....")
  lane.place_gate(3)
  for picture in [".abbbb...", "..abbbb..", "..a.bbbb."] {
    _ = lane.advance(1, :closed)
    expect picture_of(lane) == picture
  }
}

test "an item that's stuck across a gate blocks the one behind it" {
  var lane = pictured_lane("a..bbbb")
  lane.place_gate(5)
  _ = lane.advance(9, :closed)
  expect picture_of(lane) == "..abbbb"
}

test "a queue that a gate has parted joins up again without it" {
  var lane = pictured_lane("..abcd")
  _ = lane.advance(1, :closed)
  lane.place_gate(4)
  _ = lane.advance(1, :open)
  expect picture_of(lane) == "..ab.c"
  lane.remove_gate(4)
  _ = lane.advance(1, :closed)
  expect picture_of(lane) == "...abc"
}

test "an item that moved behind one gate is stopped by the next when the first is removed" {
  var lane = pictured_lane("a.......")
  lane.place_gate(3)
  lane.place_gate(5)
  _ = lane.advance(2, :open)
  lane.remove_gate(3)
  _ = lane.advance(9, :open)
  expect picture_of(lane) == "....a..."
}

test "an item fits on either side of a gate, but not across it" {
  var lane = pictured_lane("....")
  lane.place_gate(2)
  expect lane.insert(1, 2, 'x') fails :across_gate
  lane.insert(0, 2, 'a')
  lane.insert(2, 2, 'b')
  expect lane.advance(9, :open).size == 1 and picture_of(lane) == "aa.."
}

test "a position on the lane can have one gate, even at an end" {
  var lane = pictured_lane("a...")
  for position in [0, 4, 4] { lane.place_gate(position) }
  expect lane.place_gate(each(-1, 5)) fails :off_lane
  expect lane.gates() == [4, 0]
  expect lane.advance(9, :open).is_empty() and picture_of(lane) == "...a"
  expect lane.remove_gate(4)
  expect not lane.remove_gate(4)
  expect lane.advance(1, :open).size == 1
}

test "a gate at the entrance refuses no insertion, and stops nothing" {
  var lane = pictured_lane("..........")
  lane.place_gate(0)
  lane.insert(0, 3, 'a')
  expect lane.advance(4, each(Exit.all)).is_empty() and picture_of(lane) == "....aaa..."
}

test "the largest lengths and distances don't overflow" {
  most = Int.max_value()
  var lane = Lane<Char>.new(most)
  lane.insert(0, 1, 'a')
  lane.insert(2, most - 3, 'b')
  lane.place_gate(most - 2)
  expect lane.advance(most, :closed).is_empty() and lane.gaps() == [0, 0, 2]
  expect lane.advance(most, :open) == [Departed { length: most - 3, overshoot: most, value: 'b' }]
  expect lane.remove(most - 3)?.value == 'a' and lane.gaps() == [most]
}

test "items never overlap, and lengths and gaps add up to the lane's length" (seed: u32) {
  lane = busy_lane(seed)
  var limit = lane.length()
  for item in lane.items() {
    expect 0 <= item.start < item.end <= limit
    limit = item.start
  }

  expect lane.items().sum(item => item.end - item.start) + lane.gaps().sum() == lane.length()
}

test "get finds the item that covers a position, and nothing elsewhere" (seed: u32) {
  lane = busy_lane(seed)
  items = lane.items()
  for position in -1..=lane.length() {
    expect lane.get(position) == items.first_where(item => item.start <= position < item.end)?.value
  }
}

test "advancing in two steps equals advancing once" (seed: u32, a: u8, b: u8, exit: Exit) {
  var twice = busy_lane(seed), once = copy twice
  early = twice.advance(a, exit).map(item => Departed { ..item, overshoot: item.overshoot + b })
  expect early + twice.advance(b, exit) == once.advance(Int(a) + b, exit)
  expect twice.items() == once.items() and twice.gates() == once.gates()
}

unique type Ticket { number: Int }

test "a value that can't be copied rides the lane" {
  var lane = Lane<Ticket>.new(10)
  lane.insert(0, 2, Ticket { number: 7 })
  expect lane.advance(9, :open).map(item => item.value.number) == [7]
}
