// Builds a lane from a picture, whose entrance is on the left. A run of one letter is an item.
fn lane_of(picture: Str) -> Lane<Char> {
  var lane = Lane<Char>.new(picture.size), start = 0
  cells = picture.char_list()
  for run in cells.chunks_by(cell => cell) {
    if run[0] != '.' { lane.insert(start, run.size, run[0]) }
    start += run.size
  }

  lane
}

fn picture_of(lane: Lane<Char>) -> Text {
  var cells = List<Text>.filled(lane.length(), ".")
  for item in lane.items() {
    for at in item.start..item.end { cells[at] = "{item.value}" }
  }

  cells.join("")
}

fn letters_in(lane: Lane<Char>, start: Int, end: Int) -> Text {
  lane.items_in(start, end).map(item => "{item.value}").join("")
}

test "an item can fill a gap exactly, and nothing else moves" {
  var lane = lane_of(".aa...b..")
  lane.insert(3, 3, 'x')
  lane.insert(0, 1, 'y')
  lane.insert(7, 2, 'z')
  expect picture_of(lane) == "yaaxxxbzz" and lane.size() == 5
}

test "an item that would overlap another is refused" {
  var lane = lane_of(".aa...b..")
  (start, length) = each((0, 2), (1, 1), (2, 2), (3, 4), (5, 3), (0, 9))
  expect not lane.fits(start, length)
  expect lane.insert(start, length, 'x') fails :occupied
  expect picture_of(lane) == ".aa...b.."
}

test "an item that would stick out of the lane is refused" {
  var lane = lane_of("....")
  most = Int.max_value()
  (start, length) = each((-1, 2), (3, 2), (4, 1), (0, 5), (most, most), (Int.min_value(), 1))
  expect lane.insert(start, length, 'x') fails :off_lane
}

test "a stretch holds the items that overlap it, and not those that only touch it" {
  lane = lane_of("aa.bbbc..")
  expect letters_in(lane, 1, 4) == "ba"
  expect letters_in(lane, 2, 3) == ""
  expect letters_in(lane, 4, 5) == "b"
  expect letters_in(lane, Int.min_value(), Int.max_value()) == "cba"
}

test "a stretch that's empty, backward or off the lane holds nothing" {
  (start, end) = each((2, 2), (3, 1), (-5, 0), (4, 9))
  expect letters_in(lane_of("aaaa"), start, end) == ""
}

test "an item is removed by any position that it covers, and its space joins the gaps" {
  var lane = lane_of("a.bbb..c.")
  expect lane.gaps() == [1, 2, 1, 0]
  expect lane.remove(each(2..5)) == Removed { start: 2, end: 5, value: 'b' }
  expect picture_of(lane) == "a......c." and lane.gaps() == [1, 6, 0]
  _ = lane.remove(0)
  expect lane.room_at_entrance() == 7
}

test "nothing is found or removed in a gap or off the lane" {
  var lane = lane_of("a.bb")
  position = each(-1, 1, 4, Int.max_value())
  expect lane.get(position) is none and lane.remove(position) is none
  expect picture_of(lane) == "a.bb"
}

test "a value can be changed where it stands" {
  var lane = lane_of("aabb")
  if edit lane.get(2) is some(letter) { letter = 'B' }
  expect picture_of(lane) == "aaBB"
}
