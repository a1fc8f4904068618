// Adding and removing a row's items and gates.

part of row

// Neighboring chunks are joined when they have this few items between them. It's well short of a
// full chunk, so that a few insertions don't split them again.
const join_size = capacity * 3 / 4

// Whether an item would fit behind all the others, on a row that has items and no gates.
pub inline fn Row.can_feed(self, start: Int, length: Length) -> Bool {
  0 <= start <= @room - length and @size > 0 and @stops.gates.is_empty()
}

// Puts an item behind all the others, without a search.
pub inline fn Row.feed(edit self, start: Distance, length: Length, take value: T) {
  require @can_feed(start, length)

  if @chunk(@chunks.size() - 1).end == capacity { @split(@chunks.size() - 1, capacity, @room) }
  @chunk(@chunks.size() - 1).push(@room - start - length, length, value)
  @room = start
  @size += 1
}

// Puts an item inside a gap, which becomes the two gaps around it.
pub fn Row.insert(edit self, gap: Gap, start: Distance, length: Length, take value: T) {
  place = @make_room_at(gap)
  front = start + length
  number = @stops.count_ahead_of(front - 1)
  if number == 0 {
    if place == 0 { @cut_queue(0, place) }
  } else if place == @stops.gates[number - 1].head {
    @cut_queue(number, place)
    @stops.gates[number - 1].head_front = front
  }

  // The gates that the item is past now have one more item before their own.
  for edit gate in @stops.gates[number..] {
    if index_of(gate.head) > index_of(place) { break }
    gate.head += 1
    gate.queue.end += Int(index_of(gate.queue.end) == index_of(place))
  }

  @chunk(index_of(place)).insert(slot_of(place), 0, length, value)
  @set_gap(place, gap.end - front)
  @set_gap(place + 1, start - gap.start)
  @size += 1
}

// Makes the items of a place's chunk begin at slot 0, and returns the place after that.
inline fn Row.prepare_to_edit(edit self, place: Place) -> Place {
  if index_of(place) > 0 or @first == 0 { return place }
  shifted = place - @first
  @drop_vacant_slots()
  shifted
}

fn Row.drop_vacant_slots(edit self) {
  @chunk(0).shift(@first, 0)
  @stops.note_shifted(@first)
  @first = 0
}

// Splits a gap's chunk if it's full, and returns the gap's place after that.
fn Row.make_room_at(edit self, gap: Gap) -> Place {
  place = @prepare_to_edit(gap.place)
  (index, slot) = (index_of(place), slot_of(place))
  if @chunk(index).end < capacity { return place }

  // A lane that's fed at its entrance keeps its chunks full.
  kept = if slot == capacity { capacity } else { capacity / 2 }
  @split(index, kept, @top_of(index) - @chunk(index).span(kept))
  if slot < kept { place } else { place_of(index + 1, slot - kept) }
}

// Moves a chunk's items, from a slot on, to a new chunk. `rear` is that of the last one that stays.
fn Row.split(edit self, index: Size, slot: Size, rear: Distance) {
  var chunk = Chunk<T>.empty()
  chunk.take_from(edit @chunk(index), slot)
  @chunks.insert_behind(index, chunk)
  @stops.note_split(index, slot)
  @set_top(index + 1, rear)
}

// Makes one chunk of this one and the next.
fn Row.join(edit self, index: Size) {
  size: Size = @chunk(index).end
  if size == 0 {
    @chunk(index + 1).has_queued_mark = @chunk(index).has_queued_mark
    @chunks.mark(index + 1) = @chunks.mark(index)
    _ = @chunks.remove(index)
  } else {
    var next = @chunks.remove(index + 1)
    @chunk(index).take_from(edit next.value, 0)
  }

  @stops.note_joined(index, size)
}

// An item that was taken off the lane, and where it stood.
pub data Removed<T: Owned> { start: Distance, end: Distance, value: T }

// Takes out the item behind a gap. Its space and the gaps around it become one gap.
pub fn Row.remove(edit self, gap: Gap) -> Removed<T> {
  // The first item can go as if it had just reached the exit, which shifts no others.
  if gap.place == @first and @has_item_past_every_gate() {
    item = @take_first(@lead)
    return Removed { start: gap.start - item.length, end: gap.start, value: take item.value }
  }

  place = @prepare_to_edit(gap.place)
  index = index_of(place)
  start = gap.start - @length_at(place)
  behind = @next(place)
  next_front = start - @gap_at(behind)

  // A queue that loses its head is still a queue.
  number = @stops.count_ahead_of(gap.start - 1)
  if number > 0 and place == @stops.gates[number - 1].head {
    @stops.gates[number - 1].head_front = next_front
  } else if place > 0 {
    @cut_queue(number, place)
  }

  value = @chunk(index).remove(slot_of(place))
  @size -= 1
  next = if index_of(behind) == index or @chunk(index).end == 0 { place } else { behind }
  @stops.note_removed(place, next)
  if @chunk(index).end == 0 and index_of(behind) > index { @join(index) }
  if next != place { @set_top(index + 1, gap.end) }
  if next == 0 {
    @lead = 0
    if @size > 0 { @chunk(0).set_gap(0, 0) }
  }

  @set_gap(next, gap.end - next_front)
  @join_if_small(index)
  Removed { start, end: gap.start, value }
}

fn Row.join_if_small(edit self, index: Size) {
  size: Size = @chunk(index).end
  if size > join_size { return }
  if index > 0 and (size == 0 or size + @chunk(index - 1).end <= join_size) {
    @join(index - 1)
  } else if index + 1 < @chunks.size() and size + @chunk(index + 1).end <= join_size {
    @join(index)
  }
}

// Forgets that the items from a place on are in a stop's queue.
fn Row.cut_queue(edit self, number: Size, place: Place) {
  end = @stops.queue(number).end
  if end <= place { return }
  for index in index_of(place) + 1..=index_of(end) {
    @chunks.mark(index) = @top_of(index) - @odometer
    @chunk(index).has_queued_mark = false
  }

  @stops.queue(number).end = place
}

pub fn Row.place_gate(edit self, position: Distance) {
  if @stops.has_gate(position) { return }
  gap = @locate(position)
  var head = gap.place, head_front = gap.start
  if head_front > position {
    head = @next(gap.place)
    head_front -= @length_at(gap.place) + @gap_at(head)
  }

  number = @stops.count_ahead_of(position)
  @cut_queue(number, head)
  @stops.gates.insert(number, Gate { position, head, head_front, queue: Queue { end: head } })
}

pub fn Row.remove_gate(edit self, position: Int) -> Bool {
  if not @stops.has_gate(position) { return false }
  index = @stops.count_ahead_of(position)
  gate = @stops.gates[index]

  // If no item is between this gate and the next stop, that one takes over its queue.
  if index == 0 and gate.head == @first {
    @stops.exit = gate.queue
  } else if index > 0 and @stops.gates[index - 1].head == gate.head {
    @stops.gates[index - 1] = Gate { ..gate, position: @stops.gates[index - 1].position }
  } else {
    @cut_queue(index + 1, gate.head)
  }

  @stops.gates.remove(index)
  true
}
