// What's always true of a row. Only claims use this, and it works from the lengths and gaps alone.

part of row

// Returns an item by its index, where item 0 is the nearest to the exit.
pub fn Row.item(self, index: Int) -> Item<T> {
  var place = @first, end = @length - @lead
  for _ in 0..index {
    end -= @length_at(place)
    place = @next(place)
    end -= @gap_at(place)
  }

  Item { start: end - @length_at(place), end, value: @value(place) }
}

// Whether the lengths and gaps add up, and all that the marks and the stops remember is true.
pub fn Row.is_consistent(self) -> Bool {
  if not @has_sound_chunks() or not @has_sound_stops() { return false }
  if @size == 0 {
    return @first == 0 and @lead == 0 and @room == @length and @is_described(0, 0)
  }

  var place = @first, rear = @length
  while place != @entrance() {
    if @gap_at(place) > rear - @length_at(place) { return false }
    front = rear - @gap_at(place)
    rear = front - @length_at(place)
    next = @next(place)
    if not @is_described(place, front) { return false }
    if index_of(next) > index_of(place) and not @is_marked(index_of(next), rear) { return false }
    place = next
  }

  @chunk(0).gap(@first) == 0 and rear == @room and @is_described(place, 0)
}

fn Row.has_sound_chunks(self) -> Bool {
  var count = 0
  for index in 0..@chunks.size() {
    chunk = @chunk(index)
    first = @first_slot_of(index)
    if not chunk.is_consistent(first) or (chunk.end == first and @chunks.size() > 1) {
      return false
    }

    count += chunk.end - first
  }

  count == @size
}

// Whether the stops are in order, and each one's queue is within its section.
fn Row.has_sound_stops(self) -> Bool {
  var ceiling = @length
  for number in 0..=@stops.gates.size {
    queue = @stops.queue(number)
    if not @is_place(queue.end) or queue.end > @end_of_section(number) { return false }
    if queue.lag > @odometer { return false }
    if number == 0 { continue }
    gate = @stops.gates[number - 1]
    if gate.position > ceiling or not @is_place(gate.head) or gate.head > queue.end { return false }
    ceiling = gate.position - 1
  }

  true
}

fn Row.is_place(self, place: Place) -> Bool {
  place == @entrance()
    or (index_of(place) < @chunks.size() and slot_of(place) < @chunk(index_of(place)).end)
}

// Whether the stops are right about the item at a place, or the entrance, whose front is here.
fn Row.is_described(self, place: Place, front: Distance) -> Bool {
  for index, gate in @stops.gates {
    if (place >= gate.head) != (front <= gate.position) { return false }
    if gate.head < place < gate.queue.end and @gap_at(place) > 0 { return false }
    if gate.head == place < @end_of_section(index + 1) and gate.head_front != front { return false }
  }

  not (@first < place < @stops.exit.end and @gap_at(place) > 0)
}

// Whether a chunk's mark is right, if this is its top.
fn Row.is_marked(self, index: Size, top: Distance) -> Bool {
  queue = @stops.queue_ahead_of(index)
  is_queued = index <= index_of(queue.end)
  @chunk(index).has_queued_mark == is_queued
    and @chunks.mark(index) == top - (@odometer - if is_queued { queue.lag } else { 0 })
}
