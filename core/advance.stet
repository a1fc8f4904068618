// Moving a row's items.

part of row

// An item that left by the exit. By the end of that advance, its front would have been `overshoot`
// past the exit.
pub data Departed<T: Owned> { length: Length, overshoot: Distance, value: T }

// Whether an item leaves is hard to predict. Asking for it early lets its load overlap with the
// processor's recovery from a wrong guess.
pub inline fn Row.prefetch_first_item(self) { @chunk(0).prefetch(@first) }

// Moves every item by a distance if it's plain that nothing stops or leaves, and says whether it
// did.
pub inline fn Row.ride(edit self, distance: Distance) -> Bool {
  if distance > @lead or not @gates.list.is_empty() { return false }
  @odometer = @odometer.checked_add(distance) else return false
  @lead -= distance
  @room += distance
  true
}

// Takes out the items that this distance would carry past an open exit.
pub inline fn Row.depart(edit self, distance: Distance) -> List<Departed<T>> {
  if not @is_first_leaving(distance) { return [] }

  // It's usually just one, and a literal is allocated faster than a list that grows.
  var departed: List<Departed<T>> = [@take_first(distance)]
  if @is_first_leaving(distance) { @depart_rest(distance, edit departed) }
  departed
}

// This is kept apart so that `depart`, which is inlined into its caller's loop, stays small.
fn Row.depart_rest(edit self, distance: Distance, edit departed: List<Departed<T>>) {
  while @is_first_leaving(distance) { departed.push(@take_first(distance)) }
}

inline fn Row.is_first_leaving(self, distance: Distance) -> Bool {
  @lead < distance and @has_item_past_every_gate()
}

inline fn Row.take_first(edit self, distance: Distance) -> Departed<T> {
  slot = @first
  if @queues.starts_at(0, slot) { @queues.drop_head(0, @next(slot)) }
  edit chunk = @chunk(0)
  length = chunk.length(slot)
  item = Departed { length, overshoot: distance - @lead, value: chunk.vacate(slot) }
  @size -= 1
  @first = slot + 1
  if slot + 1 < chunk.end {
    @lead += length + chunk.gap(slot + 1)
    chunk.set_gap(slot + 1, 0)
  } else {
    @pass_empty_first_chunk(@lead + length)
  }

  item
}

inline fn Row.has_item_past_every_gate(self) -> Bool {
  if @gates.list.first() is some(gate) { gate.head > @first } else { @size > 0 }
}

fn Row.pass_empty_first_chunk(edit self, freed: Distance) {
  @drop_vacant_slots()
  if @size == 0 {
    (@lead, @room) = (0, @length)
  } else {
    @join(0)
    @lead = freed + @chunk(0).gap(0)
    @chunk(0).set_gap(0, 0)
  }
}

// Advances every item, with the exit closed.
pub fn Row.advance(edit self, full_distance: Distance) {
  // No item can go farther than this, and so the odometer is seldom reset.
  distance = min(full_distance, @length)
  if distance > Int.max_value() - @odometer { @reset_odometer() }
  @odometer += distance

  // How far the last of the items that have been dealt with went.
  var moved = 0, guess: Size = 0
  end = @end_of_section(0)
  if end > @first {
    moved = min(distance, @lead)
    @lead -= moved
    if moved < distance { moved = @close_up(@first, end, moved, distance, edit guess) }
  }

  if not @gates.list.is_empty() { moved = @advance_behind_gates(moved, distance) }
  @room += moved
}

// Advances the gates' sections, given how far the item ahead of them went. Returns how far the last
// item went.
fn Row.advance_behind_gates(edit self, moved_ahead: Distance, distance: Distance) -> Distance {
  var moved = moved_ahead, guess: Size = 0
  for number in 1..=@gates.list.size {
    gate_end = @end_of_section(number)
    head = @gates.list[number - 1].head
    if head == gate_end { continue }
    gap = @gap_at(head) + moved
    edit gate = @gates.list[number - 1]
    moved = min(distance, min(gate.position - gate.head_front, gap))
    gate.head_front += moved
    @set_gap(head, gap - moved)
    if moved < distance {
      moved = @close_up(head, gate_end, moved, distance, edit guess)
    }
  }

  moved
}

inline fn Row.end_of_section(self, number: Size) -> Place {
  if number < @gates.list.size { @gates.list[number].head } else { @entrance() }
}

// Advances the rest of a section whose head fell short, by closing its gaps one after another.
// Returns how far its last item went. `guess` is the likely number of the next queue to be stopped.
inline fn Row.close_up(
  edit self,
  head: Place,
  end: Place,
  head_moved: Distance,
  distance: Distance,
  edit guess: Size,
) -> Distance {
  var moved = head_moved, number = @hold_back_head(head, distance - moved, guess)
  while @queues.list[number].end < end {
    place = @queues.list[number].end
    gap = @chunk(index_of(place)).gap(slot_of(place))
    step = min(gap, distance - moved)
    @chunk(index_of(place)).set_gap(slot_of(place), gap - step)
    moved += step
    if moved == distance { break }
    number = @hold_back_next(number, distance - moved)
  }

  guess = number + 1
  moved
}

// Notes that a section's head fell short, along with its queue, and returns that queue's number.
inline fn Row.hold_back_head(edit self, head: Place, shortfall: Distance, guess: Size) -> Size {
  number = if @queues.starts_at(guess, head) { guess } else { @queues.count_ahead_of(head) }
  if @queues.starts_at(number, head) {
    @queues.list[number].lag += shortfall
  } else {
    end = @hold_back_item(head, shortfall, shortfall)
    @queues.list.insert(number, Queue { start: head, end, lag: shortfall })
  }

  number
}

// Does the same for the item behind a queue, which has run into it.
inline fn Row.hold_back_next(edit self, number: Size, shortfall: Distance) -> Size {
  queue = @queues.list[number]
  if @queues.starts_at(number + 1, queue.end) {
    @queues.list[number + 1].lag += shortfall
    return @merge_when_due(number)
  }

  @queues.list[number].end = @hold_back_item(queue.end, shortfall, queue.lag)
  number
}

// Corrects any mark behind an item that fell short, and is joining a queue that has this lag.
// Returns the place behind the item.
inline fn Row.hold_back_item(edit self, place: Place, shortfall: Distance, lag: Distance) -> Place {
  next = @next(place)
  index = index_of(next)
  if index > index_of(place) {
    @set_mark(index, @chunks.mark(index) + (@odometer - shortfall), lag)
  }

  next
}

// Sets the odometer back to 0 before it overflows.
fn Row.reset_odometer(edit self) {
  for index in 1..@chunks.size() { @chunks.mark(index) = @top_of(index) }
  @odometer = 0
  for edit queue in @queues.list { queue.lag = 0 }
}
