// A line that items queue behind, which is a gate or the exit. It remembers enough about its queue
// that advancing never has to search for the item at its head, or look again at gaps that have
// closed.

import ./row { Distance, Row }

pub type Stop {
  pub readonly position: Distance,

  // The first item whose front hasn't passed the stop, or the row's size if they all have.
  pub readonly head: Size,

  // Where the head's front is. While the head is behind another stop, only that one keeps track.
  head_front: Distance,

  // The items head..queue_end touch each other. So apart from the head's own gap, the first that
  // can still shrink is no earlier than this one.
  queue_end: Size,
}

pub fn Stop.new(row: Row, position: Distance) -> Stop {
  gap = row.gap_at(position)
  Stop { position, head: gap.index, head_front: gap.start, queue_end: gap.index }
}

// Advances the items head..end. Those ahead of them must have been advanced already.
pub fn Stop.advance(edit self, edit row: Row, end: Size, distance: Distance) {
  // A gate that has been placed inside the queue is about to part it.
  @queue_end = min(@queue_end, end)
  if @head == end { return }

  // They all move together, until the head meets the stop or the item ahead.
  var moved = min(distance, min(@position - @head_front, row.gaps[@head]))
  row.slide(@head, end, moved)
  @head_front += moved
  @queue_end = max(@queue_end, @head + 1)

  // The rest of the distance closes the gaps behind the head, one after another.
  while moved < distance and @queue_end < end {
    step = min(distance - moved, row.gaps[@queue_end])
    row.slide(@queue_end, end, step)
    moved += step
    if row.gaps[@queue_end] == 0 { @queue_end += 1 }
  }
}

// Takes over from the stop behind this one, which is being removed.
pub fn Stop.take_over(edit self, removed: Stop) {
  if removed.head == @head { self = Stop { ..removed, position: @position } }
}

// Takes account of a new item, which has this index and this front.
pub fn Stop.note_inserted(edit self, index: Size, front: Distance) {
  if front > @position {
    @head += 1
    @queue_end += 1
  } else if index == @head {
    @head_front = front
    @queue_end = @head
  }
}

// Takes account of the removal of the items first..end, given the front of the one behind them.
pub fn Stop.note_removed(edit self, first: Size, end: Size, next_front: Distance) {
  count = end - first
  if end <= @head {
    @head -= count
    @queue_end -= count
  } else if first <= @head {
    @head = first
    @head_front = next_front
    @queue_end = max(first, @queue_end - count)
  } else {
    @queue_end = min(@queue_end, first)
  }
}
