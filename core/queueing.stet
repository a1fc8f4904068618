// Reading, parting and merging a row's queues. None of this moves an item. The top of queues.stet
// tells a queue's whole life.

part of row

// What an item touches, by itself or through the items ahead of it.
pub type Obstacle = gate | exit

// Returns what the item behind a gap stands against, if that's known.
pub fn Row.obstacle_of(self, gap: Gap) -> Obstacle? {
  spec rank = @store.layout.rank(gap.place)
  proved require @is_valid() and @store.has_gap(gap) and rank < @store.size
  claim if result == :gate {
    any head in 0..=rank {
      @gates.is_gate(@store.line.front(head)) and @is_solid(head, rank)
    }
  }

  claim if result == :exit { @store.lead == 0 and @is_solid(0, rank) }

  // The items may stand across any number of gates without a front being at one.
  var reached = gap.place
  proof heads_are_in_order(@gates, @store.layout, @store.line)
  for number in reverse 0..@gates.count_ahead_of(gap.start - 1) {
    invariant @store.layout.has_item(reached) and reached <= gap.place
    invariant @is_solid(@store.layout.rank(reached), rank)

    gate = @gates.list[number]
    if gate.head == @end_of_section(number + 1) { continue }
    if not @is_queued_behind(gate.head, reached) { return none }
    prove @is_solid(@store.layout.rank(gate.head), rank) and @gates.is_gate(gate.position)
    prove gate.head_front == @store.line.front(@store.layout.rank(gate.head))
    if gate.head_front == gate.position { return :gate }
    reached = gate.head
  }

  if @store.lead == 0 and @is_queued_behind(@store.first, reached) { :exit } else { none }
}

// Whether the items from `head` to a place are known to touch each other. They are known to if that
// held them back in the last advance. This visits the queues between them, and not the items.
fn Row.is_queued_behind(self, head: Place, place: Place) -> Bool {
  spec first = @store.layout.rank(head)
  proved require @is_valid() and @store.layout.has_item(head) and @store.layout.has_item(place)
  proved require head <= place
  claim if result { @is_solid(first, @store.layout.rank(place)) }

  var reached = head, number = @queues.count_ahead_of(head)
  while reached < place {
    invariant @store.layout.has_item(reached) and head <= reached <= place
    invariant @is_solid(first, @store.layout.rank(reached))
    decreases place - reached

    if not @queues.has_at(number, reached) { return false }
    reached = @queues.at(number).end
    if reached > place { return true }
    if @store.gap_at(reached) > 0 { return false }
    number += 1
  }

  true
}

// Makes sure that no queue has both the item at a place and the one ahead of it.
fn Row.part_queue(edit self, place: Place) {
  proved require @is_valid() and @store.layout.has(place)
  claim @is_valid() and @store.has_same_values(old @store)
  claim every queue in @queues.list { not queue.start < place < queue.end }

  number = @queues.count_ahead_of(place)
  if number == @queues.size() or @queues.at(number).start >= place { return }
  queue = @queues.at(number)
  @queues.replace(number, Queue { ..queue, end: place })
  @queues.add(number + 1, Queue { start: place, end: queue.end, lag: queue.lag })

  // Both halves keep the lag, which is why parting a queue rewrites no marks.
  prove every c in 1..@store.layout.count() { @queues.lag_of(c) == (old @queues).lag_of(c) }
  @forget_if_short(number + 1)
  @forget_if_short(number)
}

// Leaves an item out of any queue, given the place behind it. The mark there may then be wrong. A
// queue that loses its head is still a queue.
inline fn Row.unqueue(edit self, place: Place, behind: Place) {
  proved require @is_valid() and @store.layout.has_item(place)
  proved require @store.layout.is_at(behind, @store.layout.rank(place) + 1)
  proved require is_next(behind, place)
  claim @is_tracked() and @store.has_same_values(old @store)
  claim @has_marks_but(if index_of(behind) > index_of(place) { index_of(behind) } else { 0 })
  claim every queue in @queues.list { not queue.start <= place < queue.end }

  @part_queue(place)
  number = @queues.count_ahead_of(place)
  if not @queues.starts_at(number, place) { return }
  queue = @queues.at(number)
  if queue.end == behind {
    @queues.remove(number)
  } else {
    @queues.replace(number, Queue { ..queue, start: behind })
  }
}

// Makes a queue's marks relative to another lag, or to none.
fn Row.rebase_marks(edit self, queue: Queue, lag: Distance?) {
  proved require @store.layout.has(queue.end) and max(queue.lag, lag else 0) <= @odometer
  proved require @has_tops_in_range(queue)
  claim @store.has_same_values(old @store)
  claim every c in 1..@store.layout.count() {
    was = old @store.marks[c]
    @store.marks[c]
      == if queue.covers(c) { @mark_for(was.number + @odometer - queue.lag, lag) } else { was }
  }

  for index in index_of(queue.start) + 1..index_of(queue.end) + 1 {
    invariant every c in 1..@store.layout.count() {
      was = old @store.marks[c]
      @store.marks[c]
        == if queue.covers(c) and c < index {
          @mark_for(was.number + @odometer - queue.lag, lag)
        } else {
          was
        }
    }

    @set_mark(index, @store.mark(index) + (@odometer - queue.lag), lag)
  }
}

// Merges a queue with the one behind it, which it touches, and returns the number of the queue that
// then has that one's items.
//
// Merging rewrites the marks of the shorter one, and a gate or a removal may soon part them again.
// So it waits until keeping them apart has cost as much.
fn Row.merge_when_due(edit self, number: Size) -> Size {
  proved require number + 1 < @queues.list.size and @has_sound_queues()
  proved require @can_merge(@queues.list[number], @queues.list[number + 1])
  claim @has_sound_queues() and @store.has_same_values(old @store)
  claim every c in 1..@store.layout.count() {
    if (old self).is_flagged(c) { @has_mark(c, (old self).marked_top(c)) }
  }

  claim number <= result <= number + 1
    and @queues.list.size == old @queues.list.size + result - number - 1
  claim @queues.list[result].end == old @queues.list[number + 1].end
  claim every k in result + 1..@queues.list.size {
    @queues.list[k] == old @queues.list[k + number + 1 - result]
  }

  ahead = @queues.at(number)
  behind = @queues.at(number + 1)
  if behind.waits < min(ahead.mark_count(), behind.mark_count()) {
    @queues.replace(number + 1, Queue { ..behind, waits: behind.waits + 1 })
    return number + 1
  }

  is_ahead_shorter = ahead.mark_count() < behind.mark_count()
  lag = if is_ahead_shorter { behind.lag } else { ahead.lag }
  @rebase_marks(if is_ahead_shorter { ahead } else { behind }, lag)
  @queues.remove(number + 1)
  @queues.replace(number, Queue { ..ahead, end: behind.end, lag })
  number
}

// Whether there's no gap between the items that have these two ranks.
pub spec fn Row.is_solid(self, first: Int, last: Int) -> Bool {
  every i in first + 1..=last { @store.line.gap(i) == 0 }
}

spec fn Row.has_tops_in_range(self, queue: Queue) -> Bool {
  every c in 1..@store.layout.count() {
    if queue.covers(c) {
      0 <= @store.marks[c].number + @odometer - queue.lag <= @store.length
    }
  }
}

spec fn Row.can_merge(self, ahead: Queue, behind: Queue) -> Bool {
  ahead.end == behind.start
    and @store.line.gap(@store.layout.rank(behind.start)) == 0
    and @gates.spares(ahead.start, behind.end)
    and @has_tops_in_range(ahead)
    and @has_tops_in_range(behind)
}
