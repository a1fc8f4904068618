// A row's gates. They divide the items into sections: a gate's section is the items that would meet
// it before any other, and the exit's is those that are past every gate. Each gate remembers enough
// that advancing never has to search for its first item.

import ./chunk { Distance }
import ./places { Move, Place, index_of }

pub data Gate {
  position: Distance,

  // The first item whose front hasn't passed the gate, or the entrance if they all have.
  head: Place,

  // Where the head's front is. While the head is behind another gate, only that one keeps track.
  head_front: Distance,
}

// The list begins with the nearest to the exit.
pub data Gates { list: List<Gate> = [] }

// Counts the gates that are beyond a position.
pub inline fn Gates.count_ahead_of(self, position: Int) -> Size {
  @list.partition_point(gate => gate.position > position)
}

pub fn Gates.has(self, position: Int) -> Bool {
  @list.get(@count_ahead_of(position)) is some(gate) and gate.position == position
}

// A gate that's right at either end doesn't count.
pub inline fn Gates.has_between(self, start: Int, end: Int) -> Bool {
  count = @count_ahead_of(start)
  count > 0 and @list[count - 1].position < end
}

// Takes a gate away. If no item is between it and the next one ahead, that one takes over its head.
pub fn Gates.remove(edit self, number: Size) {
  gate = @list.remove(number)
  if number > 0 and @list[number - 1].head == gate.head {
    @list[number - 1].head_front = gate.head_front
  }
}

pub inline fn Gates.follow(edit self, move: Move) {
  for edit gate in @list { gate.head = move.follow(gate.head) }
}

// Takes account of a new item, which has this place and this front.
pub inline fn Gates.note_inserted(edit self, place: Place, front: Distance) {
  count = @count_ahead_of(front - 1)
  if count > 0 and @list[count - 1].head == place { @list[count - 1].head_front = front }

  // The gates that the item is past now have one more item before their own.
  for number in count..@list.size {
    if index_of(@list[number].head) > index_of(place) { break }
    @list[number].head += 1
  }
}

// Takes account of an item's removal, given its front, and the place and front of the next.
pub inline fn Gates.note_removed(
  edit self,
  place: Place,
  front: Distance,
  next: Place,
  next_front: Distance,
) {
  count = @count_ahead_of(front - 1)
  if count > 0 and @list[count - 1].head == place { @list[count - 1].head_front = next_front }
  @follow(:removed(place, next))
}
