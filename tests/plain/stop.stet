// A line that items queue behind, which is a gate or the exit. It remembers enough about its queue
// that advancing never has to search for the item at its head, or look again at gaps that have
// closed.

import ./row { Distance, Row, is_in_order }

pub type Stop {
  pub readonly position: Distance,

  // The first item whose front hasn't passed the stop, or the row's size if they all have.
  pub readonly head: Size,

  // Where the head's front is. While the head is behind another stop, only that one keeps track.
  pub readonly head_front: Distance,

  // The items head..queue_end touch each other. So apart from the head's own gap, the first that
  // can still shrink is no earlier than this one.
  pub readonly queue_end: Size,
}
  claim @head <= @queue_end

pub fn Stop.new(row: Row, position: Distance) -> Stop {
  claim result.position == position and result.describes(row, -1)

  gap = row.gap_at(position)
  Stop { position, head: gap.index, head_front: gap.start, queue_end: gap.index }
}

// Advances the items head..end. Those ahead of them must have been advanced already.
pub fn Stop.advance(edit self, edit row: Row, end: Size, distance: Distance) {
  proved require @head <= end <= row.size() and @describes_queue(row)
  proved require @head == end or @head_front == row.front(@head)
  claim @position == old @position and @head == old @head
  claim @describes_queue(row) and @queue_end <= end
  claim @head == end or @head_front == row.front(@head)
  claim only_moved(old row, row, @head, end, distance)
  claim every i in @head..end {
    row.front(i) == (old row).front(i) + distance or row.gaps[i] == 0 or row.front(i) == @position
  }

  // A gate that has been placed inside the queue is about to part it.
  @queue_end = min(@queue_end, end)
  if @head == end { return }

  // They all move together, until the head meets the stop or the item ahead.
  var moved = min(distance, min(@position - @head_front, row.gaps[@head]))
  row.slide(@head, end, moved)
  @head_front += moved
  @queue_end = max(@queue_end, @head + 1)

  // The rest of the distance closes the gaps behind the head, one after another.
  while moved < distance and @queue_end < end {
    invariant @position == old @position and @head == old @head
    invariant 0 <= moved <= distance and @head < @queue_end <= end
    invariant only_moved(old row, row, @head, end, moved)
    invariant @head_front == row.front(@head) and @head_front <= @position
    invariant @head_front == (old row).front(@head) + distance
      or row.gaps[@head] == 0
      or @head_front == @position

    // The queue has closed up, and all that's behind it has moved as one.
    invariant every i in @head + 1..@queue_end { row.gaps[i] == 0 }
    invariant every i in @queue_end..end { row.front(i) == (old row).front(i) + moved }
    decreases (end - @queue_end, distance - moved)

    step = min(distance - moved, row.gaps[@queue_end])
    row.slide(@queue_end, end, step)
    moved += step
    if row.gaps[@queue_end] == 0 { @queue_end += 1 }
  }

  proof is_in_order(row)
}

// Takes over from the stop behind this one, which is being removed.
pub fn Stop.take_over(edit self, removed: Stop) {
  if removed.head == @head { self = Stop { ..removed, position: @position } }
}

// Takes account of a new item, which has this index and this front.
pub fn Stop.note_inserted(edit self, index: Size, front: Distance) {
  claim @position == old @position
  claim every before: Row, after: Row, next: Int {
    if (old self).describes(before, next)
        and after.has_gained(before, index)
        and after.front(index) == front {
      @describes(after, next)
    }
  } by {
    is_in_order(after)
  }

  if front > @position {
    @head += 1
    @queue_end += 1
  } else if index == @head {
    @head_front = front
    @queue_end = @head
  }
}

// Takes account of the removal of the items first..end, given the front of the one behind them.
pub fn Stop.note_removed(edit self, first: Size, end: Size, next_front: Distance) {
  proved require first <= end
  claim @position == old @position
  claim every before: Row, after: Row, next: Int {
    if (old self).describes(before, next)
        and after.has_lost(before, first, end)
        and after.front(first) == next_front {
      @describes(after, next)
    }
  }

  count = end - first
  if end <= @head {
    @head -= count
    @queue_end -= count
  } else if first <= @head {
    @head = first
    @head_front = next_front
    @queue_end = max(first, @queue_end - count)
  } else {
    @queue_end = min(@queue_end, first)
  }
}

// Whether all that the stop remembers is true of a row. `next` is where the stop behind it is.
pub spec fn Stop.describes(self, row: Row, next: Int) -> Bool {
  @describes_queue(row) and (row.front(@head) <= next or @head_front == row.front(@head))
}

pub spec fn Stop.describes_queue(self, row: Row) -> Bool {
  row.parts_at(@head, @position)
    and @head <= @queue_end <= row.size()
    and every i in @head + 1..@queue_end { row.gaps[i] == 0 }
}

// Whether the only change is that some of the items first..end moved forward, by at most `most`.
pub spec fn only_moved(before: Row, after: Row, first: Int, end: Int, most: Int) -> Bool {
  after.length == before.length
    and after.lengths == before.lengths
    and every i in 0..=after.size() {
      0 <= after.front(i) - before.front(i) <= (if first <= i < end { most } else { 0 })
        and (first <= i <= end or after.gaps[i] == before.gaps[i])
    }
}
