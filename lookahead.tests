// What a network asks of its lanes.
import ./tests/helpers { picture_of, pictured_lane }

test "the room behind a position ends at an item, a gate or the entrance" {
  var lane = pictured_lane("..aa......b.")
  lane.place_gate(7)
  expect List.filled_by(11, i => lane.room_behind(i + 1)) == [1, 2, 0, 0, 1, 2, 3, 1, 2, 3, 0]
  expect lane.distance_to_exit() == 1
  lane.place_gate(each(11, 12))
  expect lane.distance_to_exit() is none
}

test "a wait for room lasts until the item in the way can have passed or gone" {
  lane = pictured_lane("..aa...bbbbb..")
  expect lane.wait_for_room(2, :closed) == :forever
  expect lane.wait_for_room(6, :closed) == :distance(4)
  expect lane.wait_for_room(11, :closed) == :distance(2)
}

test "an item that stands in a queue is waited for until what holds it gives way" {
  var lane = pictured_lane("aa.bb....cc.dd.ee.")
  lane.place_gate(6)
  _ = lane.advance(9, :closed)
  expect picture_of(lane) == "..aabb......ccddee"
  expect lane.wait_for_room(each(3..=12), each(Exit.all)) == :forever
  expect lane.wait_for_room(14, :closed) == :relief(2)
  expect lane.wait_for_room(14, :open) == :distance(2)
}

test "a queue that stands across gates is held by what's beyond them" {
  var lane = pictured_lane("...aaabbbccc")
  for position in [7, 8, 10] { lane.place_gate(position) }
  _ = lane.advance(1, :closed)
  expect lane.wait_for_room(4, :closed) == :relief(1)
  lane.place_gate(12)
  _ = lane.advance(1, :closed)
  expect lane.wait_for_room(4, :open) == :forever
}
