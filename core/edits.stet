// Adding and removing a row's items and gates.

part of row

// Neighboring chunks are joined when they have this few items between them. It's well short of a
// full chunk, so that a few insertions don't split them again.
const join_size = capacity * 3 / 4

// Whether an item would fit behind all the others, on a row that has items and no gates.
pub inline fn Row.can_feed(self, start: Int, length: Length) -> Bool {
  0 <= start <= @store.room - length and @store.size > 0 and @gates.list.is_empty()
}

// Puts an item behind all the others, without a search.
pub inline fn Row.feed(edit self, start: Distance, length: Length, take value: T) {
  require @can_feed(start, length)
  proved require @is_valid()
  claim @is_valid() and @store.has_gained(old @store, old @store.size)
  claim @store.holds(old @store.size, start, start + length, value)
  claim @gates.stands_as(old @gates)

  last = @store.chunk_count() - 1
  if @store.end_of(last) == capacity { @split(last, capacity, @store.room) }
  spec before = self
  spec place = @store.layout.entrance()
  @store.push(start, length, value)
  proof insertion_is_tracked(before, self, place)
}

// Puts an item inside a gap, which becomes the two gaps around it.
pub fn Row.insert(edit self, gap: Gap, start: Distance, length: Length, take value: T) {
  spec rank = (old @store.layout).rank(gap.place)
  proved require @is_valid()
    and @store.has_gap(gap)
    and gap.start <= start
    and start + length <= gap.end
  claim @is_valid() and @store.has_gained(old @store, rank)
  claim @store.holds(rank, start, start + length, value) and @gates.stands_as(old @gates)

  place = @make_room_at(gap)
  spec before = self
  proof heads_are_in_order(@gates, @store.layout, @store.line)
  @store.insert(Gap { ..gap, place }, start, length, value)
  proof queues_can_follow_insertion(before, @store, place)
  @gates.note_inserted(place, start + length)
  @queues.follow(:inserted(place))
  proof insertion_is_tracked(before, self, place)
}

// Makes the items of a place's chunk begin at slot 0, and returns the place after that.
inline fn Row.prepare_to_edit(edit self, place: Place) -> Place {
  spec rank = (old @store.layout).rank(place)
  proved require @is_valid() and @store.layout.has(place) and rank >= 0
  claim @is_valid() and @stands_as(old self)
  claim @store.layout.is_at(result, rank) and @store.can_edit(result)

  if index_of(place) > 0 or @store.first == 0 { return place }
  shifted = place - @store.first
  @drop_vacant_slots()
  shifted
}

fn Row.drop_vacant_slots(edit self) {
  proved require @is_valid() and @store.first > 0
  claim @is_valid() and @stands_as(old self) and @store.layout.has_shifted(old @store.layout)

  count = @store.first
  @queues.drop_departed(count)
  @store.drop_vacant_slots()
  proof shift_keeps_ranks(old @store.layout, @store.layout, count)
  @follow(:shifted(count), proof_only(old @store.layout))
}

// Splits a gap's chunk if it's full, and returns the gap's place after that.
fn Row.make_room_at(edit self, gap: Gap) -> Place {
  proved require @is_valid() and @store.has_gap(gap)
  claim @is_tracked() and @has_marks_but(0) and @stands_as(old self)
  claim @store.layout.is_at(result, (old @store.layout).rank(gap.place))
  claim @store.can_edit(result) and @store.layout.end_of(index_of(result)) < capacity

  place = @prepare_to_edit(gap.place)
  (index, slot) = (index_of(place), slot_of(place))
  if @store.end_of(index) < capacity { return place }

  // A lane that's fed at its entrance keeps its chunks full.
  kept = if slot == capacity { capacity } else { capacity / 2 }
  @split(index, kept, @top_of(index) - @store.span(index, kept))
  if slot < kept { place } else { place_of(index + 1, slot - kept) }
}

// Moves a chunk's items, from a slot on, to a new chunk. `rear` is that of the last one that stays.
fn Row.split(edit self, index: Size, slot: Size, rear: Distance) {
  proved require @is_valid() and @store.layout.can_split(index, slot)
  proved require rear == @store.line.top(@store.layout.base(index) + slot)
  claim @is_tracked() and @has_marks_but(0) and @stands_as(old self)
  claim @store.layout.has_split(old @store.layout, index, slot)
    and @store.layout.is_packed_but(index + 1)

  @store.split(index, slot)
  proof split_keeps_ranks(old @store.layout, @store.layout, index, slot)
  @follow(:split(place_of(index, slot)), proof_only(old @store.layout))
  prove every c in 1..@store.layout.count() {
    c == index + 1 or @has_mark(c, (old self).marked_top(if c <= index { c } else { c - 1 }))
  }

  @set_top(index + 1, rear)
}

// Makes one chunk of this one and the next.
fn Row.join(edit self, index: Size) {
  proved require @is_tracked() and @has_marks_but(0) and @store.layout.can_join(index)
  proved require @store.layout.is_packed_but(index) or @store.layout.is_packed_but(index + 1)
  claim @is_valid() and @stands_as(old self)

  end = @store.end_of(index)
  @store.join(index)
  proof join_keeps_ranks(old @store.layout, @store.layout, index, end)
  @follow(:joined(place_of(index, end)), proof_only(old @store.layout))
  prove every c in 1..@store.layout.count() {
    @has_mark(c, (old self).marked_top(if c <= index { c } else { c + 1 }))
  }
}

// Tells the gates and the queues that the items are stored differently from before.
inline fn Row.follow(edit self, move: Move, before: ProofOnly<Layout>) {
  proved require @store.layout.keeps_ranks(before, move) and @is_tracked_in(before)
  proved require every queue in @queues.list { before.rank(queue.start) >= @store.layout.base(0) }
  claim @is_tracked() and @gates.stands_as(old @gates)
  claim every c in 1..@store.layout.count() {
    every d in 1..before.count() {
      if @store.layout.base(c) == before.base(d) { @queues.lag_of(c) == (old @queues).lag_of(d) }
    }
  }

  @gates.follow(move)
  @queues.follow(move)
}

// An item that was taken off the lane, and where it stood.
pub data Removed<T: Owned> { start: Distance, end: Distance, value: T }

// Takes out the item behind a gap. Its space and the gaps around it become one gap.
pub fn Row.remove(edit self, gap: Gap) -> Removed<T> {
  spec rank = (old @store.layout).rank(gap.place)
  proved require @is_valid() and @store.has_gap(gap) and rank < @store.size
  claim @has_lost(old self, rank, 1)
    and (old @store).holds(rank, result.start, result.end, result.value)

  start = gap.start - @store.length_at(gap.place)

  // The first item can go as if it had just reached the exit, which shifts no others.
  is_next_to_leave = gap.place == @store.first and @has_item_past_every_gate()
  value = if is_next_to_leave { @take_first() } else { @take_behind(gap) }
  Removed { start, end: gap.start, value }
}

inline fn Row.take_first(edit self) -> T {
  proved require @is_valid() and @is_past_every_gate(0)
  claim @has_lost(old self, 0, 1) and identical((old @store).value_of(0), some(result))

  place = @store.first
  if place + 1 == @store.end_of(0) {
    return @take_behind(Gap { place, start: @store.length - @store.lead, end: @store.length })
  }

  value = @store.take_first()
  proof departure_is_tracked(old self, self)
  value
}

fn Row.take_behind(edit self, gap: Gap) -> T {
  spec rank = (old @store.layout).rank(gap.place)
  proved require @is_valid() and @store.has_gap(gap) and rank < @store.size
  claim @has_lost(old self, rank, 1) and identical((old @store).value_of(rank), some(result))

  place = @prepare_to_edit(gap.place)
  value = @take_out(Gap { ..gap, place })
  @join_if_small(index_of(place))
  @sweep_if_due()
  value
}

// Takes out the item behind a gap, which may leave its chunk empty.
inline fn Row.take_out(edit self, gap: Gap) -> T {
  spec rank = (old @store.layout).rank(gap.place)
  proved require @is_valid()
    and @store.has_gap(gap)
    and rank < @store.size
    and @store.can_edit(gap.place)
  claim @is_tracked() and @has_marks_but(0) and @store.layout.is_packed_but(index_of(gap.place))
  claim @store.has_lost(old @store, rank, 1)
    and identical((old @store).value_of(rank), some(result))
  claim @gates.stands_as(old @gates) and index_of(gap.place) < @store.layout.count()

  place = gap.place
  behind = @store.next(place)
  next_front = gap.start - @store.length_at(place) - @store.gap_at(behind)
  @unqueue(place, behind)

  spec before = self
  value = @store.remove(place)
  next = if index_of(behind) == index_of(place) { place } else { behind }
  proof removal_lowers_ranks(before.store.layout, @store.layout, place, behind)
  @gates.note_removed(place, gap.start, next, next_front)
  @queues.follow(:removed(place, next))
  proof removal_is_tracked(before, self, place, behind)
  if next != place { @set_top(index_of(next), gap.end) }
  value
}

fn Row.join_if_small(edit self, index: Size) {
  proved require @is_tracked() and @has_marks_but(0)
  proved require index < @store.layout.count() and @store.layout.is_packed_but(index)
  claim @is_valid() and @stands_as(old self)

  size = @store.end_of(index)
  if size > join_size { return }
  if index > 0 and (size == 0 or size + @store.end_of(index - 1) <= join_size) {
    @join(index - 1)
  } else if index + 1 < @store.chunk_count()
      and (size == 0 or size + @store.end_of(index + 1) <= join_size) {
    @join(index)
  }
}

pub fn Row.place_gate(edit self, position: Distance) {
  proved require @is_valid() and position <= @store.length
  claim @is_valid()
    and identical(@store.line, old @store.line)
    and @store.has_same_values(old @store)
  claim every other: Int {
    @gates.is_gate(other) == (other == position or (old @gates).is_gate(other))
  }

  if @gates.has(position) { return }
  gap = @locate(position)
  var head = gap.place, head_front = gap.start
  if head_front > position {
    head = @store.next(gap.place)
    head_front -= @store.length_at(gap.place) + @store.gap_at(head)
  }

  gate = Gate { position, head, head_front }
  prove gate.describes(@store.layout, @store.line, -1)
  @part_queue(head)
  @gates.add(gate)
}

pub fn Row.remove_gate(edit self, position: Int) -> Bool {
  proved require @is_valid()
  claim @is_valid()
    and identical(@store.line, old @store.line)
    and @store.has_same_values(old @store)
  claim result == (old @gates).is_gate(position)
  claim if result { @has_few_queues() }
  claim every other: Int {
    @gates.is_gate(other) == (other != position and (old @gates).is_gate(other))
  }

  if not @gates.has(position) { return false }
  number = @gates.count_ahead_of(position)
  head = @gates.list[number].head
  @gates.remove(number)
  @release_queue(head)
  @sweep_if_due()
  true
}
