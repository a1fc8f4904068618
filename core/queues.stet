// The runs of items that are known to touch each other, so that advancing never looks again at gaps
// that have closed. A queue forms at a gate or at the exit, but it doesn't belong to one. It's
// still known when it rides on, and when another gate stops it.

import ./chunk { Distance }
import ./places { Move, Place, index_of, place_of }

pub data Queue {
  start: Place,

  // The first item after the queue. While the queue stands, its gap is the first that can shrink.
  end: Place,

  // How much less the queue has moved than the lane's odometer says.
  lag: Distance,

  // How many advances have found it touching the queue ahead, and haven't merged the two.
  waits: Size = 0,
}

// Counts the marks that are relative to the queue, which are those of the chunks that begin right
// behind one of its items.
pub inline fn Queue.mark_count(self) -> Size { index_of(@end) - index_of(@start) }

// The list begins with the nearest to the exit. No queue is empty, and no two share an item. They
// may still have the places of items that have left.
pub data Queues { list: List<Queue> = [] }

// Counts the queues that are wholly ahead of a place.
pub inline fn Queues.count_ahead_of(self, place: Place) -> Size {
  @list.partition_point(queue => queue.end <= place)
}

pub inline fn Queues.starts_at(self, number: Size, place: Place) -> Bool {
  number < @list.size and @list[number].start == place
}

pub inline fn Queues.has_at(self, number: Size, place: Place) -> Bool {
  number < @list.size and @list[number].start <= place < @list[number].end
}

// Returns the lag of the queue that has the item just ahead of a chunk, if one has.
pub fn Queues.lag_ahead_of(self, index: Size) -> Distance? {
  queue = try @list.get(@count_ahead_of(place_of(index, 0) - 1))
  if index_of(queue.start) < index { queue.lag } else { none }
}

// Leaves out a queue's first item, given the place of the one behind it.
pub inline fn Queues.drop_head(edit self, number: Size, next: Place) {
  if @list[number].end == next { @list.remove(number) } else { @list[number].start = next }
}

// Leaves out the items that have left, given the place of the first that hasn't.
pub fn Queues.drop_departed(edit self, first: Place) {
  @list.remove_range(0, @count_ahead_of(first))
  if @has_at(0, first) { @list[0].start = first }
}

pub inline fn Queues.follow(edit self, move: Move) {
  index = move.first_index()
  for number in @list.partition_point(queue => index_of(queue.end) < index)..@list.size {
    edit queue = @list[number]
    if move.is_within_a_chunk() and index_of(queue.start) > index { break }
    queue.start = move.follow(queue.start)
    queue.end = move.follow_end(queue.end)
  }
}
