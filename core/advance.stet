// Moving a row's items.

part of row

// An item that left by the exit. By the end of that advance, its front would have been `overshoot`
// past the exit.
pub data Departed<T: Owned> { length: Length, overshoot: Distance, value: T }

// Whether an item leaves is hard to predict. Asking for it early lets its load overlap with the
// processor's recovery from a wrong guess.
pub inline fn Row.prefetch_first_item(self) { @chunk(0).prefetch(@first) }

// Moves every item by a distance if it's plain that nothing stops or leaves, and says whether it
// did.
pub inline fn Row.ride(edit self, distance: Distance) -> Bool {
  if distance > @lead or not @stops.gates.is_empty() { return false }
  @odometer = @odometer.checked_add(distance) else return false
  @lead -= distance
  @room += distance
  true
}

// Takes out the items that this distance would carry past an open exit.
pub inline fn Row.depart(edit self, distance: Distance) -> List<Departed<T>> {
  if not @is_first_leaving(distance) { return [] }

  // It's usually just one, and a literal is allocated faster than a list that grows.
  var departed: List<Departed<T>> = [@take_first(distance)]
  if @is_first_leaving(distance) { @depart_rest(distance, edit departed) }
  departed
}

// This is kept apart so that `depart`, which is inlined into its caller's loop, stays small.
fn Row.depart_rest(edit self, distance: Distance, edit departed: List<Departed<T>>) {
  while @is_first_leaving(distance) { departed.push(@take_first(distance)) }
}

inline fn Row.is_first_leaving(self, distance: Distance) -> Bool {
  @lead < distance and @has_item_past_every_gate()
}

inline fn Row.take_first(edit self, distance: Distance) -> Departed<T> {
  edit chunk = @chunk(0)
  slot = @first
  length = chunk.length(slot)
  item = Departed { length, overshoot: distance - @lead, value: chunk.vacate(slot) }
  @size -= 1
  @first = slot + 1
  if slot + 1 < chunk.end {
    @lead += length + chunk.gap(slot + 1)
    chunk.set_gap(slot + 1, 0)
  } else {
    @pass_empty_first_chunk(@lead + length)
  }

  item
}

inline fn Row.has_item_past_every_gate(self) -> Bool {
  if @stops.gates.first() is some(gate) { gate.head > @first } else { @size > 0 }
}

fn Row.pass_empty_first_chunk(edit self, freed: Distance) {
  @drop_vacant_slots()
  if @size == 0 {
    (@lead, @room) = (0, @length)
  } else {
    @join(0)
    @lead = freed + @chunk(0).gap(0)
    @chunk(0).set_gap(0, 0)
  }
}

// Advances every item, with the exit closed.
pub fn Row.advance(edit self, full_distance: Distance) {
  // No item can go farther than this, and so the odometer is seldom reset.
  distance = min(full_distance, @length)
  if distance > Int.max_value() - @odometer { @reset_odometer() }
  @odometer += distance

  // How far the last of the items that have been dealt with went.
  var moved = 0
  end = @end_of_section(0)
  if end > @first {
    moved = min(distance, @lead)
    @lead -= moved
    if moved < distance { moved = @close_up(0, @first, end, moved, distance) }
  }

  if not @stops.gates.is_empty() { moved = @advance_behind_gates(moved, distance) }
  @room += moved
}

// Advances the gates' sections, given how far the item ahead of them went. Returns how far the last
// item went.
fn Row.advance_behind_gates(edit self, moved_ahead: Distance, distance: Distance) -> Distance {
  var moved = moved_ahead
  for number in 1..=@stops.gates.size {
    gate_end = @end_of_section(number)
    head = @stops.gates[number - 1].head
    if head == gate_end { continue }
    gap = @gap_at(head) + moved
    edit gate = @stops.gates[number - 1]
    moved = min(distance, min(gate.position - gate.head_front, gap))
    gate.head_front += moved
    @set_gap(head, gap - moved)
    if moved < distance { moved = @close_up(number, head, gate_end, moved, distance) }
  }

  moved
}

inline fn Row.end_of_section(self, number: Size) -> Place {
  if number < @stops.gates.size { @stops.gates[number].head } else { @entrance() }
}

// Advances the rest of a section whose head fell short, by closing its gaps one after another.
// Returns how far its last item went.
inline fn Row.close_up(
  edit self,
  number: Size,
  head: Place,
  end: Place,
  head_moved: Distance,
  distance: Distance,
) -> Distance {
  lag = @stops.queue(number).lag + (distance - head_moved)
  var place = max(@stops.queue(number).end, head), moved = head_moved
  while place < end {
    index = index_of(place)
    if place > head {
      gap = @chunk(index).gap(slot_of(place))
      if gap > distance - moved {
        @chunk(index).set_gap(slot_of(place), gap - (distance - moved))
        moved = distance
        break
      }

      @chunk(index).set_gap(slot_of(place), 0)
      moved += gap
    }

    place = @next(place)
    if index_of(place) > index {
      top = @chunks.mark(index + 1) + (@odometer - (distance - moved))
      @chunks.mark(index + 1) = top - (@odometer - lag)
      @chunk(index + 1).has_queued_mark = true
    }
  }

  @stops.queue(number) = Queue { end: place, lag }
  moved
}

// Sets the odometer back to 0 before it overflows.
fn Row.reset_odometer(edit self) {
  for index in 1..@chunks.size() { @chunks.mark(index) = @top_of(index) }
  @odometer = 0
  for number in 0..=@stops.gates.size { @stops.queue(number).lag = 0 }
}
