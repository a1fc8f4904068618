// Adding and removing a row's items and gates.

part of row

// Neighboring chunks are joined when they have this few items between them. It's well short of a
// full chunk, so that a few insertions don't split them again.
const join_size = capacity * 3 / 4

// Whether an item would fit behind all the others, on a row that has items and no gates.
pub inline fn Row.can_feed(self, start: Int, length: Length) -> Bool {
  0 <= start <= @store.room - length and @store.size > 0 and @gates.list.is_empty()
}

// Puts an item behind all the others, without a search.
pub inline fn Row.feed(edit self, start: Distance, length: Length, take value: T) {
  require @can_feed(start, length)

  last = @store.chunk_count() - 1
  if @store.end_of(last) == capacity { @split(last, capacity, @store.room) }
  @store.push(start, length, value)
}

// Puts an item inside a gap, which becomes the two gaps around it.
pub fn Row.insert(edit self, gap: Gap, start: Distance, length: Length, take value: T) {
  place = @make_room_at(gap)
  @store.insert(Gap { ..gap, place }, start, length, value)
  @gates.note_inserted(place, start + length)
  @queues.follow(:inserted(place))
}

// Makes the items of a place's chunk begin at slot 0, and returns the place after that.
inline fn Row.prepare_to_edit(edit self, place: Place) -> Place {
  if index_of(place) > 0 or @store.first == 0 { return place }
  shifted = place - @store.first
  @drop_vacant_slots()
  shifted
}

fn Row.drop_vacant_slots(edit self) {
  count = @store.first
  @queues.drop_departed(count)
  @store.drop_vacant_slots()
  @follow(:shifted(count))
}

// Splits a gap's chunk if it's full, and returns the gap's place after that.
fn Row.make_room_at(edit self, gap: Gap) -> Place {
  place = @prepare_to_edit(gap.place)
  (index, slot) = (index_of(place), slot_of(place))
  if @store.end_of(index) < capacity { return place }

  // A lane that's fed at its entrance keeps its chunks full.
  kept = if slot == capacity { capacity } else { capacity / 2 }
  @split(index, kept, @top_of(index) - @store.span(index, kept))
  if slot < kept { place } else { place_of(index + 1, slot - kept) }
}

// Moves a chunk's items, from a slot on, to a new chunk. `rear` is that of the last one that stays.
fn Row.split(edit self, index: Size, slot: Size, rear: Distance) {
  @store.split(index, slot)
  @follow(:split(place_of(index, slot)))
  @set_top(index + 1, rear)
}

// Makes one chunk of this one and the next.
fn Row.join(edit self, index: Size) {
  end = place_of(index, @store.end_of(index))
  @store.join(index)
  @follow(:joined(end))
}

inline fn Row.follow(edit self, move: Move) {
  @gates.follow(move)
  @queues.follow(move)
}

// An item that was taken off the lane, and where it stood.
pub data Removed<T: Owned> { start: Distance, end: Distance, value: T }

// Takes out the item behind a gap. Its space and the gaps around it become one gap.
pub fn Row.remove(edit self, gap: Gap) -> Removed<T> {
  start = gap.start - @store.length_at(gap.place)

  // The first item can go as if it had just reached the exit, which shifts no others.
  is_next_to_leave = gap.place == @store.first and @has_item_past_every_gate()
  value = if is_next_to_leave { @take_first() } else { @take_behind(gap) }
  Removed { start, end: gap.start, value }
}

// Takes out the first item, which has to be past every gate.
inline fn Row.take_first(edit self) -> T {
  place = @store.first
  if place + 1 == @store.end_of(0) {
    return @take_behind(Gap { place, start: @store.length - @store.lead, end: @store.length })
  }

  @store.take_first()
}

fn Row.take_behind(edit self, gap: Gap) -> T {
  place = @prepare_to_edit(gap.place)
  index = index_of(place)
  behind = @store.next(place)
  next_front = gap.start - @store.length_at(place) - @store.gap_at(behind)
  @unqueue(place, behind)
  value = @store.remove(place)
  next = if index_of(behind) == index { place } else { behind }
  @gates.note_removed(place, gap.start, next, next_front)
  @queues.follow(:removed(place, next))
  if next != place { @set_top(index + 1, gap.end) }
  @join_if_small(index)
  value
}

fn Row.join_if_small(edit self, index: Size) {
  size = @store.end_of(index)
  if size > join_size { return }
  if index > 0 and (size == 0 or size + @store.end_of(index - 1) <= join_size) {
    @join(index - 1)
  } else if index + 1 < @store.chunk_count()
      and (size == 0 or size + @store.end_of(index + 1) <= join_size) {
    @join(index)
  }
}

pub fn Row.place_gate(edit self, position: Distance) {
  if @gates.has(position) { return }
  gap = @locate(position)
  var head = gap.place, head_front = gap.start
  if head_front > position {
    head = @store.next(gap.place)
    head_front -= @store.length_at(gap.place) + @store.gap_at(head)
  }

  @part_queue(head)
  @gates.add(Gate { position, head, head_front })
}

pub fn Row.remove_gate(edit self, position: Int) -> Bool {
  if not @gates.has(position) { return false }
  gate_number = @gates.count_ahead_of(position)
  head = @gates.list[gate_number].head
  number = @queues.count_ahead_of(head)
  if @queues.starts_at(number, head) { @forget_if_short(number) }
  @gates.remove(gate_number)
  true
}
