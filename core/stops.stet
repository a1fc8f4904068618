// The lines that items queue behind, which are the exit and the gates. They divide the items into
// sections: a stop's section is the items that would meet it before any other. Each remembers
// enough that advancing never has to search for its first item, or look again at gaps that have
// closed.

import ./chunk { Distance, capacity }

// Where an item is stored, as a chunk's index and a slot in one number. Places are in the items'
// order, beginning with the nearest to the exit. The slot after the last item's stands for the
// entrance.
pub type Place = Size

// The next power of two above `capacity`, since a slot can be that when it stands for the entrance.
const stride = 1 << u64(capacity).bit_width()

pub inline fn place_of(index: Size, slot: Size) -> Place { index * stride + slot }
pub inline fn index_of(place: Place) -> Size { place / stride }
pub inline fn slot_of(place: Place) -> Size { place % stride }

// The items at the head of a section that are known to touch each other.
pub data Queue {
  // The first item after them. Apart from the head's, its gap is the first that can still shrink.
  end: Place,

  // How much less the queue has moved than the lane's odometer says.
  lag: Distance = 0,
}

pub data Gate {
  position: Distance,

  // The first item whose front hasn't passed the gate, or the entrance if they all have.
  head: Place,

  // Where the head's front is. While the head is behind another gate, only that one keeps track.
  head_front: Distance,
  queue: Queue,
}

// The gates begin with the nearest to the exit. The exit's queue begins with the first item, and
// is empty if it ends at an item that has left.
pub data Stops { gates: List<Gate> = [], exit: Queue = Queue { end: 0 } }

// Counts the gates that are beyond a position.
pub inline fn Stops.count_ahead_of(self, position: Int) -> Size {
  @gates.partition_point(gate => gate.position > position)
}

pub fn Stops.has_gate(self, position: Int) -> Bool {
  @gates.get(@count_ahead_of(position)) is some(gate) and gate.position == position
}

// A gate that's right at either end doesn't count.
pub inline fn Stops.has_gate_between(self, start: Int, end: Int) -> Bool {
  count = @count_ahead_of(start)
  count > 0 and @gates[count - 1].position < end
}

// Returns the queue of the stop that has this many gates up to and including itself.
pub inline fn Stops.queue(self, number: Size) -> edit Queue {
  if number == 0 { @exit } else { @gates[number - 1].queue }
}

// Returns the queue of the section that has the item just ahead of a chunk.
pub fn Stops.queue_ahead_of(self, index: Size) -> Queue {
  @queue(@gates.partition_point(gate => index_of(gate.head) < index))
}

// Changes every place that the stops remember.
inline fn Stops.renumber(edit self, renumbered: fn(Place) -> Place) {
  @exit.end = renumbered(@exit.end)
  for edit gate in @gates {
    gate.head = renumbered(gate.head)
    gate.queue.end = renumbered(gate.queue.end)
  }
}

// Takes account of a chunk's items, from a slot on, moving to a new chunk behind it.
pub fn Stops.note_split(edit self, index: Size, slot: Size) {
  @renumber(place => {
    if index_of(place) > index { return place + stride }
    if place >= place_of(index, slot) { place + stride - slot } else { place }
  })
}

// Takes account of a chunk with this many items taking in those of the next.
pub fn Stops.note_joined(edit self, index: Size, size: Size) {
  @renumber(place => {
    if index_of(place) <= index { return place }
    if index_of(place) == index + 1 { place - stride + size } else { place - stride }
  })
}

// Takes account of an item's removal, after which the item behind it is at `next`.
pub inline fn Stops.note_removed(edit self, removed: Place, next: Place) {
  chunk_end = place_of(index_of(removed) + 1, 0)
  @renumber(place => {
    if place == removed { next } else { place - Int((place > removed) & (place < chunk_end)) }
  })
}

// Takes account of the first chunk losing this many vacant slots from its start.
pub fn Stops.note_shifted(edit self, count: Size) {
  @renumber(place => if index_of(place) == 0 { max(place - count, 0) } else { place })
}
