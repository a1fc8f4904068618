// Moving a row's items.

part of row

// An item that left by the exit. By the end of that advance, its front would have been `overshoot`
// past the exit.
pub data Departed<T: Owned> { length: Length, overshoot: Distance, value: T }

// Moves every item by a distance if it's plain that nothing stops or leaves, and says whether it
// did.
pub inline fn Row.ride(edit self, distance: Distance) -> Bool {
  if distance > @store.lead or not @gates.list.is_empty() { return false }
  @odometer = @odometer.checked_add(distance) else return false
  @store.shrink_lead(distance)
  @store.grow_room(distance)
  true
}

// Takes out the items that this distance would carry past an open exit.
pub inline fn Row.depart(edit self, distance: Distance) -> List<Departed<T>> {
  if not @is_first_leaving(distance) { return [] }

  // It's usually just one, and a literal is allocated faster than a list that grows.
  var departed: List<Departed<T>> = [@depart_first(distance)]
  if @is_first_leaving(distance) { @depart_rest(distance, edit departed) }
  departed
}

// This is kept apart so that `depart`, which is inlined into its caller's loop, stays small.
fn Row.depart_rest(edit self, distance: Distance, edit departed: List<Departed<T>>) {
  while @is_first_leaving(distance) { departed.push(@depart_first(distance)) }
}

inline fn Row.is_first_leaving(self, distance: Distance) -> Bool {
  @store.lead < distance and @has_item_past_every_gate()
}

inline fn Row.depart_first(edit self, distance: Distance) -> Departed<T> {
  Departed {
    length: @store.first_length(),
    overshoot: distance - @store.lead,
    value: @take_first(),
  }
}

inline fn Row.has_item_past_every_gate(self) -> Bool {
  proved require @is_valid()
  claim result == @is_past_every_gate(0)

  if @gates.list.first() is some(gate) { gate.head > @store.first } else { @store.size > 0 }
}

// Advances every item, with the exit closed.
pub fn Row.advance(edit self, full_distance: Distance) {
  // No item can go farther than this, and so the odometer is seldom reset.
  distance = min(full_distance, @store.length)
  if distance > Int.max_value() - @odometer { @reset_odometer() }
  @odometer += distance

  // How far the last of the items that have been dealt with went.
  var moved = 0, guess: Size = 0
  end = @end_of_section(0)
  if end > @store.first {
    moved = min(distance, @store.lead)
    @store.shrink_lead(moved)
    if moved < distance {
      moved = @close_up(@store.first, end, moved, distance, edit guess)
    }
  }

  if not @gates.list.is_empty() { moved = @advance_behind_gates(moved, distance) }
  @store.grow_room(moved)
}

// Advances the gates' sections, given how far the item ahead of them went. Returns how far the last
// item went.
fn Row.advance_behind_gates(edit self, moved_ahead: Distance, distance: Distance) -> Distance {
  var moved = moved_ahead, guess: Size = 0
  for number in 1..=@gates.list.size {
    gate_end = @end_of_section(number)
    head = @gates.list[number - 1].head
    if head == gate_end { continue }
    gap = @store.gap_at(head) + moved
    gate = @gates.list[number - 1]
    moved = min(distance, min(gate.position - gate.head_front, gap))
    @gates.set_head_front(number - 1, gate.head_front + moved)
    @store.set_gap(head, gap - moved)
    if moved < distance {
      moved = @close_up(head, gate_end, moved, distance, edit guess)
    }
  }

  moved
}

inline fn Row.end_of_section(self, number: Size) -> Place {
  if number < @gates.list.size { @gates.list[number].head } else { @store.entrance() }
}

// Advances the rest of a section whose head fell short, by closing its gaps one after another.
// Returns how far its last item went. `guess` is the likely number of the next queue to be stopped.
inline fn Row.close_up(
  edit self,
  head: Place,
  end: Place,
  head_moved: Distance,
  distance: Distance,
  edit guess: Size,
) -> Distance {
  var moved = head_moved, number = @hold_back_head(head, distance - moved, guess)
  while @queues.list[number].end < end {
    moved += @store.shrink_gap(@queues.list[number].end, distance - moved)
    if moved == distance { break }
    number = @hold_back_next(number, distance - moved)
  }

  guess = number + 1
  moved
}

// Notes that a section's head fell short, along with its queue, and returns that queue's number.
inline fn Row.hold_back_head(edit self, head: Place, shortfall: Distance, guess: Size) -> Size {
  number = if @queues.has_at(guess, head) { guess } else { @queues.count_ahead_of(head) }
  if @queues.has_at(number, head) {
    @hold_back_queue(number, shortfall)
  } else {
    end = @hold_back_item(head, shortfall, shortfall)
    @queues.add(number, Queue { start: head, end, lag: shortfall })
  }

  number
}

// Does the same for the item behind a queue, which has run into it.
inline fn Row.hold_back_next(edit self, number: Size, shortfall: Distance) -> Size {
  queue = @queues.list[number]
  if @queues.starts_at(number + 1, queue.end) {
    @hold_back_queue(number + 1, shortfall)
    return @merge_when_due(number)
  }

  end = @hold_back_item(queue.end, shortfall, queue.lag)
  @queues.replace(number, Queue { ..queue, end })
  number
}

inline fn Row.hold_back_queue(edit self, number: Size, shortfall: Distance) {
  queue = @queues.list[number]
  @queues.replace(number, Queue { ..queue, lag: queue.lag + shortfall })
}

// Corrects any mark behind an item that fell short, and is joining a queue that has this lag.
// Returns the place behind the item.
inline fn Row.hold_back_item(edit self, place: Place, shortfall: Distance, lag: Distance) -> Place {
  next = @store.next(place)
  index = index_of(next)
  if index > index_of(place) {
    @set_mark(index, @store.mark(index) + (@odometer - shortfall), lag)
  }

  next
}

// Sets the odometer back to 0 before it overflows.
fn Row.reset_odometer(edit self) {
  for index in 1..@store.chunk_count() {
    @store.set_mark(index, @top_of(index), @store.has_queued_mark(index))
  }

  @odometer = 0
  @queues.clear_lags()
}
