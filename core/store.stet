// A lane's items, stored as their lengths and the gaps between them, in chunks. Any run of items
// can be moved by changing the two gaps at its ends. The store keeps each chunk's mark, but only
// the row knows what that means.

part contents

import ./chunk { Chunk, Distance, Length, Shape, capacity }
import ./chunks { Chunks }
import ./layout { Layout }
import ./line { Line }
import ./places { Place, chunk_of, index_of, is_next, place_of, slot_of }

pub type Store<T: Owned> {
  // The gap ahead of the first item, which is 0 in its chunk. With no items, this is 0 too.
  pub readonly lead: Distance,

  // The gap behind the last item, which reaches back to the entrance.
  pub readonly room: Distance,

  // How many slots at the start of the first chunk are those of items that have left. So it's also
  // the first item's place.
  pub readonly first: Place,
  pub readonly size: Size,
  pub readonly length: Length,
  chunks: Chunks<T>,

  // What the chunks stand for, so that the row's proofs never have to look inside one.
  pub readonly line: ProofOnly<Line>,
  pub readonly layout: ProofOnly<Layout>,
  pub readonly marks: ProofOnly<List<Mark>>,
}
  claim @size == @line.size() and @length == @line.top(0)
  claim @room == @line.gap(@size) and @lead == if @size > 0 { @line.gap(0) } else { 0 }
  claim @size == @layout.size() and @first == -@layout.base(0)
  claim @layout.is_at(@first, 0) or (@layout.base(1) == 0 and @layout.count() > 1)
  claim @chunks.count() == @layout.count() and @marks.size == @layout.count()
  claim has_items(@chunks, @layout, @line)
  claim has_marks(@chunks, @marks)

// The gap ahead of the item at a place, or the one at the entrance. It may be empty.
pub data Gap { place: Place, start: Distance, end: Distance }

// Where an item is stored, and where its front is.
pub data Spot { index: Size, slot: Size, front: Distance }

// An item as it stands on the lane. It borrows its value from the lane.
pub data Item<T: Owned> { start: Distance, end: Distance, value: read T }

pub fn Store.new(length: Length) -> Store<T> {
  claim result.length == length and result.size == 0 and result.layout.count() == 1
  claim result.line.front(0) == 0

  Store {
    lead: 0,
    room: length,
    first: 0,
    size: 0,
    length,
    chunks: Chunks(),
    line: proof_only(Line.empty(length)),
    layout: proof_only(Layout.empty()),
    marks: proof_only([Mark {}]),
  }
}

inline fn Store.chunk(self, index: Size) -> read Chunk<T> {
  proved require index < @chunks.count()

  (@chunks.get(index) else never).value
}

pub inline fn Store.chunk_count(self) -> Size { @chunks.size() }

// Returns the slot after the last item's in a chunk.
pub inline fn Store.end_of(self, index: Size) -> Size {
  proved require index < @layout.count()
  claim result == @layout.end_of(index)

  @chunk(index).end
}

pub inline fn Store.entrance(self) -> Place {
  claim @layout.is_at(result, @size)

  last = @chunks.size() - 1
  place_of(last, @end_of(last))
}

// Returns the place of the item behind this one, or the entrance.
pub inline fn Store.next(self, place: Place) -> Place {
  proved require @layout.has_item(place) and @layout.is_packed()
  claim @layout.is_at(result, @layout.rank(place) + 1)
  claim is_next(result, place)

  index = index_of(place)
  is_last = slot_of(place) + 1 == @end_of(index) and index + 1 < @chunks.size()
  if is_last { place_of(index + 1, 0) } else { place + 1 }
}

pub inline fn Store.value(self, place: Place) -> edit T? {
  edit chunk = try @chunks.get(index_of(place))
  chunk.value.value(slot_of(place))
}

pub inline fn Store.length_at(self, place: Place) -> Length {
  proved require @layout.has_item(place)
  claim result == @line.length_of(@layout.rank(place))

  @chunk(index_of(place)).length(slot_of(place))
}

pub inline fn Store.gap_at(self, place: Place) -> Distance {
  proved require @layout.has(place) and @layout.rank(place) >= 0 and @layout.is_packed()
  claim result == @line.gap(@layout.rank(place))

  if slot_of(place) == @end_of(index_of(place)) { return @room }
  if place == @first { @lead } else { @chunk(index_of(place)).gap(slot_of(place)) }
}

pub inline fn Store.mark(self, index: Size) -> Int {
  proved require 0 < index < @layout.count()
  claim result == @marks[index].number

  @chunks.mark(index)
}

pub inline fn Store.has_queued_mark(self, index: Size) -> Bool {
  proved require 0 < index < @layout.count()
  claim result == @marks[index].is_queued

  @chunk(index).has_queued_mark
}

pub inline fn Store.set_mark(edit self, index: Size, number: Int, is_queued: Bool) {
  proved require 0 < index < @layout.count()
  claim @marks == (old @marks).with_item_at(index, Mark { number, is_queued })
  claim @has_same_values(old self)

  @chunks.set_mark(index, number)
  edit chunk = @chunks.get(index) else never
  chunk.has_queued_mark = is_queued
  @marks = proof_only(@marks.with_item_at(index, Mark { number, is_queued }))
}

// Notes that each of a chunk's items touches the one ahead. Any change to the chunk undoes that.
pub fn Store.seal(edit self, index: Size) {
  proved require 0 < index < @layout.count()
  proved require every i in @layout.base(index)..@layout.base(index + 1) { @line.gap(i) == 0 }
  claim @has_same_values(old self)

  proof chunk_has_items(self, index)
  edit chunk = @chunks.get(index) else never
  chunk.seal()
}

// Returns the place of the last item in a place's chunk if that's sealed, and is wholly ahead of
// `end`. Otherwise it returns the place itself.
pub inline fn Store.skip_sealed(self, place: Place, end: Place) -> Place {
  proved require @layout.has_item(place) and place < end
  claim @layout.has_item(result) and place <= result < end and chunk_of(result) == chunk_of(place)
  claim every i in @layout.rank(place) + 1..=@layout.rank(result) { @line.gap(i) == 0 }

  index = index_of(place)
  proof chunk_has_items(self, index)
  if @chunk(index).is_sealed and index < index_of(end) {
    place_of(index, @end_of(index) - 1)
  } else {
    place
  }
}

// Returns a chunk's index, where the next chunk's mark isn't above a number.
pub inline fn Store.last_mark_above(self, number: Int) -> Size {
  claim result < @marks.size and (result + 1 == @marks.size or @marks[result + 1].number <= number)

  @chunks.last_above(number)
}

// Finds the first item in a chunk whose rear isn't past a position, given the chunk's top.
pub inline fn Store.find(self, index: Size, top: Distance, position: Distance) -> Spot {
  proved require index < @layout.count() and @layout.is_packed() and @size > 0
  proved require top == @top_of(index) and (index == 0 or position < top)
  proved require @line.top(@layout.base(index + 1)) <= position
  claim @has_spot(result) and @is_first_behind(@rank_of(result), position)

  // A position in the lead gap is above the first chunk's top, and finds the first item.
  proof depths_match(self, index, @layout.end_of(index))
  proof chunk_has_items(self, index)
  found = @chunk(index).find(max(top - position, 1))
  proof depths_match(self, index, found.slot)
  Spot { index, slot: found.slot, front: top - found.depth }
}

pub inline fn Store.gap_ahead_of(self, spot: Spot) -> Gap {
  proved require @has_spot(spot) and @layout.is_packed()
  claim @has_gap(result) and @layout.rank(result.place) == @rank_of(spot)

  place = place_of(spot.index, spot.slot)
  gap = if place == @first { @lead } else { @chunk(spot.index).gap(spot.slot) }
  Gap { place, start: spot.front, end: spot.front + gap }
}

// Returns the space that a chunk's items take, with their gaps, up to a slot.
pub fn Store.span(self, index: Size, end: Size) -> Distance {
  proved require index < @layout.count() and end <= @layout.end_of(index)
  proved require @layout.base(index) + end > 0 and @layout.is_packed()
  claim result == @top_of(index) - @line.top(@layout.base(index) + end)

  proof depths_match(self, index, end)
  @chunk(index).span(end)
}

// Lists the items from one on, for as long as their fronts are past a position.
pub inline fn Store.items_from(self, spot: Spot, position: Int) -> List<Item<T>> {
  proved require @has_spot(spot) and @layout.is_packed()

  spec rank = @rank_of(spot)
  claim @lists(result, rank) and every i in rank..rank + result.size { @line.front(i) > position }
  claim rank + result.size == @size or @line.front(rank + result.size) <= position

  var items = List<Item<T>>()
  items.reserve_exact(8)  // A short stretch then takes one allocation.
  var index = spot.index, slot = spot.slot, front: Int = spot.front
  var chunk: read Chunk<T> = @chunk(index)
  while front > position {
    invariant 0 <= index < @layout.count() and identical(chunk, @chunks.chunk(index))
    invariant 0 <= slot < @layout.end_of(index) and @layout.base(index) + slot == rank + items.size
    invariant front == @line.front(rank + items.size)
    invariant @lists(items, rank)
      and every i in rank..rank + items.size { @line.front(i) > position }
    decreases front

    proof slot_has_item(self, index, slot)
    rear = front - chunk.length(slot)
    items.push(Item { start: rear, end: front, value: chunk.value(slot) else never })
    slot += 1
    if slot == chunk.end {
      index += 1
      if index == @chunks.size() { break }
      chunk = @chunk(index)
      slot = 0
    }

    proof slot_has_item(self, index, slot)
    front = rear - chunk.gap(slot)
  }

  items
}

pub fn Store.gaps(self) -> List<Distance> {
  claim result.size == @size + 1 and every i in 0..=@size { result[i] == @line.gap(i) }

  var gaps = List<Distance>()
  gaps.reserve(@size + 1)
  for index in 0..@chunks.size() {
    invariant gaps.size == max(@layout.base(index), 0)
    invariant every i in 1..gaps.size { gaps[i] == @line.gap(i) }

    proof chunk_has_items(self, index)
    chunk = @chunk(index)
    first = if index == 0 { @first } else { 0 }
    for slot in first..chunk.end {
      invariant gaps.size == @layout.base(index) + slot
      invariant every i in 1..gaps.size { gaps[i] == @line.gap(i) }

      gaps.push(chunk.gap(slot))
    }
  }

  if @size > 0 { gaps[0] = @lead }
  gaps.push(@room)
  gaps
}

// Whether an item leaves is hard to predict. Asking for it early lets its load overlap with the
// processor's recovery from a wrong guess.
pub inline fn Store.prefetch_first_item(self) { @chunk(0).prefetch(@first) }

// Each of these changes one gap, and so moves all that's behind it.

pub inline fn Store.shrink_lead(edit self, distance: Distance) {
  proved require distance <= @lead
  claim @line.has_moved(old @line, 0, distance)

  @lead -= distance
  @line = proof_only(@line.moved(0, distance))
}

pub inline fn Store.grow_room(edit self, distance: Distance) {
  proved require distance <= @line.front(@size)
  claim @line.has_moved(old @line, @size, -distance)

  @room += distance
  @line = proof_only(@line.moved(@size, -distance))
}

pub inline fn Store.set_gap(edit self, place: Place, gap: Distance) {
  spec rank = (old @layout).rank(place)
  spec distance = (old @line).gap(rank) - gap
  proved require @layout.has_item(place) and @layout.is_packed()
  proved require distance + @line.front(@size) >= 0
  claim @line.has_moved(old @line, rank, distance) and @has_same_values(old self)

  proof place_has_item(self, place)
  if place == @first { @lead = gap } else { @chunks.set_gap(index_of(place), slot_of(place), gap) }

  @line = proof_only(@line.moved(rank, distance))
}

// Takes up to a distance from the gap ahead of an item that isn't the first, and returns how much.
pub inline fn Store.shrink_gap(edit self, place: Place, most: Distance) -> Distance {
  spec rank = (old @layout).rank(place)
  proved require @layout.has_item(place) and rank > 0
  claim result == min((old @line).gap(rank), most)
  claim @line.has_moved(old @line, rank, result) and @has_same_values(old self)

  proof place_has_item(self, place)
  edit chunk = @chunks.get(index_of(place)) else never
  gap = chunk.gap(slot_of(place))
  taken = min(gap, most)
  chunk.set_gap(slot_of(place), gap - taken)
  @line = proof_only(@line.moved(rank, taken))
  taken
}

// Puts an item behind all the others.
pub inline fn Store.push(edit self, start: Distance, length: Length, take value: T) {
  proved require @size > 0 and @line.front(@size) == 0 and start + length <= @room
  proved require @layout.end_of(@layout.count() - 1) < capacity
  claim @has_gained(old self, old @size) and @holds(old @size, start, start + length, value)
  claim @layout.has_raised(old @layout, @layout.count(), 1)

  last = @chunks.size() - 1
  spec place = @layout.entrance()
  proof place_has_item(self, place)
  edit chunk = @chunks.get(last) else never
  chunk.push(@room - start - length, length, value)
  @line = proof_only(@line.with_item(@size, start, start + length))
  @layout = proof_only(@layout.raised(last + 1, 1))
  proof insertion_keeps_items(old self, @chunks, @layout, @line, place)
  @room = start
  @size += 1
}

// Puts an item inside a gap, which becomes the two gaps around it.
pub fn Store.insert(edit self, gap: Gap, start: Distance, length: Length, take value: T) {
  spec rank = (old @layout).rank(gap.place)
  proved require @has_gap(gap) and gap.start <= start and start + length <= gap.end
  proved require @line.front(@size) == 0 and @can_edit(gap.place)
  proved require @layout.end_of(chunk_of(gap.place)) < capacity
  claim @has_gained(old self, rank) and @holds(rank, start, start + length, value)
  claim @layout.has_raised(old @layout, index_of(gap.place) + 1, 1)

  proof place_has_item(self, gap.place)
  (index, slot) = (index_of(gap.place), slot_of(gap.place))
  ahead = gap.end - start - length
  if slot == @end_of(index) {
    @room = start
  } else {
    @chunks.set_gap(index, slot, start - gap.start)
  }

  if gap.place == 0 { @lead = ahead }
  @chunks.insert_item(index, slot, if gap.place == 0 { 0 } else { ahead }, length, value)
  @size += 1
  @line = proof_only(@line.with_item(rank, start, start + length))
  @layout = proof_only(@layout.raised(index + 1, 1))
  proof insertion_keeps_items(old self, @chunks, @layout, @line, gap.place)
}

// Takes an item out, which may leave its chunk empty. Its space and the gaps around it become one.
pub fn Store.remove(edit self, place: Place) -> T {
  spec rank = (old @layout).rank(place)
  proved require @layout.has_item(place) and @layout.is_packed() and @can_edit(place)
  claim @has_lost(old self, rank, 1) and identical((old self).value_of(rank), some(result))
  claim @layout.has_raised(old @layout, index_of(place) + 1, -1)

  behind = @next(place)
  proof place_has_item(self, place)
  proof place_has_item(self, behind)
  gap = @gap_at(place) + @length_at(place) + @gap_at(behind)
  if behind == @entrance() {
    @room = gap
    if place == 0 { @lead = 0 }
  } else {
    @chunks.set_gap(index_of(behind), slot_of(behind), if place == 0 { 0 } else { gap })
    if place == 0 { @lead = gap }
  }

  @size -= 1
  @line = proof_only(@line.without(rank))
  @layout = proof_only(@layout.raised(index_of(place) + 1, -1))
  value = @chunks.remove_item(index_of(place), slot_of(place))
  proof removal_keeps_items(old self, @chunks, @layout, @line, place, behind)
  value
}

pub inline fn Store.first_length(self) -> Length {
  proved require @size > 0 and @layout.is_packed()
  claim result == @line.length_of(0)

  @chunk(0).length(@first)
}

// Takes the first item out without moving the others.
pub inline fn Store.take_first(edit self) -> T {
  proved require @first + 1 < @layout.end_of(0)
  claim @has_lost(old self, 0, 1) and identical((old self).value_of(0), some(result))
  claim @layout.has_raised(old @layout, 0, -1)

  proof chunk_has_items(self, 0)
  slot = @first
  edit chunk = @chunks.get(0) else never
  @lead += chunk.length(slot) + chunk.gap(slot + 1)
  chunk.set_gap(slot + 1, 0)
  @size -= 1
  @first = slot + 1
  @line = proof_only(@line.without(0))
  @layout = proof_only(@layout.raised(0, -1))
  chunk.vacate(slot)
}

pub fn Store.drop_vacant_slots(edit self) {
  proved require @first > 0
  claim @layout.has_shifted(old @layout) and @has_same_values(old self)

  proof chunk_has_items(self, 0)
  edit chunk = @chunks.get(0) else never
  chunk.shift(@first, 0)
  @first = 0
  @layout = proof_only(@layout.shifted())
}

// Moves a chunk's items, from a slot on, to a new chunk. The caller has to set that one's mark.
pub fn Store.split(edit self, index: Size, slot: Size) {
  proved require @layout.can_split(index, slot)
  claim @layout.has_split(old @layout, index, slot) and @has_same_values(old self)
  claim @marks.without(index + 1) == old @marks

  proof chunk_has_items(self, index)
  var chunk = Chunk<T>.empty()
  edit full = @chunks.get(index) else never
  chunk.take_from(edit full.value, slot)
  @chunks.insert_behind(index, chunk)
  @layout = proof_only(@layout.split(index, slot))
  @marks = proof_only(@marks[..=index] + [mark_in(@chunks, index + 1)] + @marks[index + 1..])
}

// Makes one chunk of this one and the next.
pub fn Store.join(edit self, index: Size) {
  proved require @layout.can_join(index)
  claim @layout.has_joined(old @layout, index) and @has_same_values(old self)
  claim @marks == (old @marks).without(index + 1)

  proof chunk_has_items(self, index)
  proof chunk_has_items(self, index + 1)
  if index == 0 and @chunk(0).end == 0 {
    @chunks.remove_first()
  } else {
    var next = @chunks.remove_behind(index)
    edit chunk = @chunks.get(index) else never
    chunk.take_from(edit next.value, 0)
  }

  @layout = proof_only(@layout.joined(index))
  @marks = proof_only(@marks.without(index + 1))
}
