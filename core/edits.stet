// Adding and removing a row's items and gates.

part of row

// Neighboring chunks are joined when they have this few items between them. It's well short of a
// full chunk, so that a few insertions don't split them again.
const join_size = capacity * 3 / 4

// Whether an item would fit behind all the others, on a row that has items and no gates.
pub inline fn Row.can_feed(self, start: Int, length: Length) -> Bool {
  0 <= start <= @room - length and @size > 0 and @gates.list.is_empty()
}

// Puts an item behind all the others, without a search.
pub inline fn Row.feed(edit self, start: Distance, length: Length, take value: T) {
  require @can_feed(start, length)

  if @chunk(@chunks.size() - 1).end == capacity { @split(@chunks.size() - 1, capacity, @room) }
  @chunk(@chunks.size() - 1).push(@room - start - length, length, value)
  @room = start
  @size += 1
}

// Puts an item inside a gap, which becomes the two gaps around it.
pub fn Row.insert(edit self, gap: Gap, start: Distance, length: Length, take value: T) {
  place = @make_room_at(gap)
  front = start + length
  @gates.note_inserted(place, front)
  @queues.follow(:inserted(place))
  @chunk(index_of(place)).insert(slot_of(place), 0, length, value)
  @set_gap(place, gap.end - front)
  @set_gap(place + 1, start - gap.start)
  @size += 1
}

// Makes the items of a place's chunk begin at slot 0, and returns the place after that.
inline fn Row.prepare_to_edit(edit self, place: Place) -> Place {
  if index_of(place) > 0 or @first == 0 { return place }
  shifted = place - @first
  @drop_vacant_slots()
  shifted
}

fn Row.drop_vacant_slots(edit self) {
  @chunk(0).shift(@first, 0)
  @follow(:shifted(@first))
  @first = 0
}

// Splits a gap's chunk if it's full, and returns the gap's place after that.
fn Row.make_room_at(edit self, gap: Gap) -> Place {
  place = @prepare_to_edit(gap.place)
  (index, slot) = (index_of(place), slot_of(place))
  if @chunk(index).end < capacity { return place }

  // A lane that's fed at its entrance keeps its chunks full.
  kept = if slot == capacity { capacity } else { capacity / 2 }
  @split(index, kept, @top_of(index) - @chunk(index).span(kept))
  if slot < kept { place } else { place_of(index + 1, slot - kept) }
}

// Moves a chunk's items, from a slot on, to a new chunk. `rear` is that of the last one that stays.
fn Row.split(edit self, index: Size, slot: Size, rear: Distance) {
  var chunk = Chunk<T>.empty()
  chunk.take_from(edit @chunk(index), slot)
  @chunks.insert_behind(index, chunk)
  @follow(:split(place_of(index, slot)))
  @set_top(index + 1, rear)
}

// Makes one chunk of this one and the next.
fn Row.join(edit self, index: Size) {
  size: Size = @chunk(index).end
  if size == 0 {
    @chunk(index + 1).has_queued_mark = @chunk(index).has_queued_mark
    @chunks.mark(index + 1) = @chunks.mark(index)
    _ = @chunks.remove(index)
  } else {
    var next = @chunks.remove(index + 1)
    @chunk(index).take_from(edit next.value, 0)
  }

  @follow(:joined(place_of(index, size)))
}

inline fn Row.follow(edit self, move: Move) {
  @gates.follow(move)
  @queues.follow(move)
}

// An item that was taken off the lane, and where it stood.
pub data Removed<T: Owned> { start: Distance, end: Distance, value: T }

// Takes out the item behind a gap. Its space and the gaps around it become one gap.
pub fn Row.remove(edit self, gap: Gap) -> Removed<T> {
  // The first item can go as if it had just reached the exit, which shifts no others.
  if gap.place == @first and @has_item_past_every_gate() {
    item = @take_first(@lead)
    return Removed { start: gap.start - item.length, end: gap.start, value: take item.value }
  }

  place = @prepare_to_edit(gap.place)
  index = index_of(place)
  start = gap.start - @length_at(place)
  behind = @next(place)
  next_front = start - @gap_at(behind)

  // A queue that loses its head is still a queue.
  @part_queue(place)
  number = @queues.count_ahead_of(place)
  if @queues.starts_at(number, place) { @queues.drop_head(number, behind) }

  value = @chunk(index).remove(slot_of(place))
  @size -= 1
  next = if index_of(behind) == index or @chunk(index).end == 0 { place } else { behind }
  @gates.note_removed(place, gap.start, next, next_front)
  @queues.follow(:removed(place, next))
  if @chunk(index).end == 0 and index_of(behind) > index { @join(index) }
  if next != place { @set_top(index + 1, gap.end) }
  if next == 0 {
    @lead = 0
    if @size > 0 { @chunk(0).set_gap(0, 0) }
  }

  @set_gap(next, gap.end - next_front)
  @join_if_small(index)
  Removed { start, end: gap.start, value }
}

fn Row.join_if_small(edit self, index: Size) {
  size: Size = @chunk(index).end
  if size > join_size { return }
  if index > 0 and (size == 0 or size + @chunk(index - 1).end <= join_size) {
    @join(index - 1)
  } else if index + 1 < @chunks.size() and size + @chunk(index + 1).end <= join_size {
    @join(index)
  }
}

pub fn Row.place_gate(edit self, position: Distance) {
  if @gates.has(position) { return }
  gap = @locate(position)
  var head = gap.place, head_front = gap.start
  if head_front > position {
    head = @next(gap.place)
    head_front -= @length_at(gap.place) + @gap_at(head)
  }

  @part_queue(head)
  @gates.list.insert(@gates.count_ahead_of(position), Gate { position, head, head_front })
}

pub fn Row.remove_gate(edit self, position: Int) -> Bool {
  if not @gates.has(position) { return false }
  gate_number = @gates.count_ahead_of(position)
  head = @gates.list[gate_number].head
  number = @queues.count_ahead_of(head)
  if @queues.starts_at(number, head) { @forget_if_short(number) }
  @gates.remove(gate_number)
  true
}
