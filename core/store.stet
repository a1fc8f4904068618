// A lane's items, stored as their lengths and the gaps between them, in chunks. Any run of items
// can be moved by changing the two gaps at its ends. The store keeps each chunk's mark, but only
// the row knows what that means.

import ./chunk { Chunk, Distance, Length, capacity }
import ./chunks { Chunks }
import ./places { Place, index_of, place_of, slot_of }

pub type Store<T: Owned> {
  // The gap ahead of the first item, which is 0 in its chunk. With no items, this is 0 too.
  pub readonly lead: Distance,

  // The gap behind the last item, which reaches back to the entrance.
  pub readonly room: Distance,

  // How many slots at the start of the first chunk are those of items that have left. So it's also
  // the first item's place.
  pub readonly first: Place,
  pub readonly size: Size,
  pub readonly length: Length,
  chunks: Chunks<T>,
}

// The gap ahead of the item at a place, or the one at the entrance. It may be empty.
pub data Gap { place: Place, start: Distance, end: Distance }

// Where an item is stored, and where its front is.
pub data Spot { index: Size, slot: Size, front: Distance }

// An item as it stands on the lane. It borrows its value from the lane.
pub data Item<T: Owned> { start: Distance, end: Distance, value: read T }

pub fn Store.new(length: Length) -> Store<T> {
  Store { lead: 0, room: length, first: 0, size: 0, length, chunks: Chunks() }
}

inline fn Store.chunk(self, index: Size) -> edit Chunk<T> { @chunks.at(index).value }

pub inline fn Store.chunk_count(self) -> Size { @chunks.size() }

// Returns the slot after the last item's in a chunk.
pub inline fn Store.end_of(self, index: Size) -> Size { @chunk(index).end }

pub inline fn Store.entrance(self) -> Place {
  last = @chunks.size() - 1
  place_of(last, @chunk(last).end)
}

// Returns the place of the item behind this one, or the entrance.
pub inline fn Store.next(self, place: Place) -> Place {
  index = index_of(place)
  is_last = slot_of(place) + 1 == @chunk(index).end and index + 1 < @chunks.size()
  if is_last { place_of(index + 1, 0) } else { place + 1 }
}

pub inline fn Store.value(self, place: Place) -> edit T {
  @chunk(index_of(place)).value(slot_of(place))
}

pub inline fn Store.length_at(self, place: Place) -> Length {
  @chunk(index_of(place)).length(slot_of(place))
}

pub inline fn Store.gap_at(self, place: Place) -> Distance {
  if slot_of(place) == @chunk(index_of(place)).end { return @room }
  if place == @first { @lead } else { @chunk(index_of(place)).gap(slot_of(place)) }
}

pub inline fn Store.mark(self, index: Size) -> Int { @chunks.mark(index) }
pub inline fn Store.has_queued_mark(self, index: Size) -> Bool { @chunk(index).has_queued_mark }

pub inline fn Store.set_mark(edit self, index: Size, mark: Int, is_queued: Bool) {
  @chunks.mark(index) = mark
  @chunk(index).has_queued_mark = is_queued
}

// Returns a chunk's index, where the next chunk's mark isn't above a number.
pub inline fn Store.last_mark_above(self, number: Int) -> Size { @chunks.last_above(number) }

// Finds the first item in a chunk whose rear isn't past a position, given the chunk's top.
pub inline fn Store.find(self, index: Size, top: Distance, position: Distance) -> Spot {
  // A position in the lead gap is above the first chunk's top, and finds the first item.
  found = @chunk(index).find(max(top - position, 1))
  Spot { index, slot: found.slot, front: top - found.depth }
}

pub inline fn Store.gap_ahead_of(self, spot: Spot) -> Gap {
  place = place_of(spot.index, spot.slot)
  gap = if place == @first { @lead } else { @chunk(spot.index).gap(spot.slot) }
  Gap { place, start: spot.front, end: spot.front + gap }
}

// Returns the space that a chunk's items take, with their gaps, up to a slot.
pub fn Store.span(self, index: Size, end: Size) -> Distance { @chunk(index).span(end) }

// Lists the items from one on, for as long as their fronts are past a position.
pub inline fn Store.items_from(self, spot: Spot, position: Int) -> List<Item<T>> {
  var items = List<Item<T>>()
  items.reserve_exact(8)  // A short stretch then takes one allocation.
  var index = spot.index, slot = spot.slot, front: Int = spot.front
  var chunk: read Chunk<T> = @chunk(index)
  while front > position {
    rear = front - chunk.length(slot)
    items.push(Item { start: rear, end: front, value: chunk.value(slot) })
    slot += 1
    if slot == chunk.end {
      index += 1
      if index == @chunks.size() { break }
      chunk = @chunk(index)
      slot = 0
    }

    front = rear - chunk.gap(slot)
  }

  items
}

pub fn Store.gaps(self) -> List<Distance> {
  var gaps = List<Distance>()
  gaps.reserve(@size + 1)
  for index in 0..@chunks.size() {
    chunk = @chunk(index)
    for slot in (if index == 0 { @first } else { 0 })..chunk.end { gaps.push(chunk.gap(slot)) }
  }

  if @size > 0 { gaps[0] = @lead }
  gaps.push(@room)
  gaps
}

// Whether an item leaves is hard to predict. Asking for it early lets its load overlap with the
// processor's recovery from a wrong guess.
pub inline fn Store.prefetch_first_item(self) { @chunk(0).prefetch(@first) }

// Each of these changes one gap, and so moves all that's behind it.

pub inline fn Store.shrink_lead(edit self, distance: Distance) { @lead -= distance }
pub inline fn Store.grow_room(edit self, distance: Distance) { @room += distance }

pub inline fn Store.set_gap(edit self, place: Place, gap: Distance) {
  if place == @first { @lead = gap } else { @chunk(index_of(place)).set_gap(slot_of(place), gap) }
}

// Takes up to a distance from the gap ahead of an item that isn't the first, and returns how much.
pub inline fn Store.shrink_gap(edit self, place: Place, most: Distance) -> Distance {
  edit chunk = @chunk(index_of(place))
  gap = chunk.gap(slot_of(place))
  taken = min(gap, most)
  chunk.set_gap(slot_of(place), gap - taken)
  taken
}

// Puts an item behind all the others. There has to be one already, and a slot in the last chunk.
pub inline fn Store.push(edit self, start: Distance, length: Length, take value: T) {
  last = @chunks.size() - 1
  @chunk(last).push(@room - start - length, length, value)
  @room = start
  @size += 1
}

// Puts an item inside a gap, which becomes the two gaps around it. Its chunk has to have a slot.
pub fn Store.insert(edit self, gap: Gap, start: Distance, length: Length, take value: T) {
  slot = slot_of(gap.place)
  ahead = gap.end - start - length
  edit chunk = @chunk(index_of(gap.place))
  if slot == chunk.end { @room = start } else { chunk.set_gap(slot, start - gap.start) }
  if gap.place == 0 { @lead = ahead }
  chunk.insert(slot, if gap.place == 0 { 0 } else { ahead }, length, value)
  @size += 1
}

// Takes an item out, which may leave its chunk empty. Its space and the gaps around it become one.
pub fn Store.remove(edit self, place: Place) -> T {
  behind = @next(place)
  gap = @gap_at(place) + @length_at(place) + @gap_at(behind)
  if behind == @entrance() {
    @room = gap
    if place == 0 { @lead = 0 }
  } else {
    @chunk(index_of(behind)).set_gap(slot_of(behind), if place == 0 { 0 } else { gap })
    if place == 0 { @lead = gap }
  }

  @size -= 1
  @chunk(index_of(place)).remove(slot_of(place))
}

pub inline fn Store.first_length(self) -> Length { @chunk(0).length(@first) }

// Takes the first item out without moving the others. It can't be the last one in its chunk.
pub inline fn Store.take_first(edit self) -> T {
  slot = @first
  edit chunk = @chunk(0)
  @lead += chunk.length(slot) + chunk.gap(slot + 1)
  chunk.set_gap(slot + 1, 0)
  @size -= 1
  @first = slot + 1
  chunk.vacate(slot)
}

pub fn Store.drop_vacant_slots(edit self) {
  @chunk(0).shift(@first, 0)
  @first = 0
}

// Moves a chunk's items, from a slot on, to a new chunk. The caller has to set that one's mark.
pub fn Store.split(edit self, index: Size, slot: Size) {
  var chunk = Chunk<T>.empty()
  chunk.take_from(edit @chunk(index), slot)
  @chunks.insert_behind(index, chunk)
}

// Makes one chunk of this one and the next.
pub fn Store.join(edit self, index: Size) {
  if index == 0 and @chunk(0).end == 0 {
    @chunks.remove_first()
  } else {
    var next = @chunks.remove_behind(index)
    @chunk(index).take_from(edit next.value, 0)
  }
}

// Whether each chunk is sound, none is empty unless it's the only one, and the size is right.
pub fn Store.is_consistent(self) -> Bool {
  var count = 0
  for index in 0..@chunks.size() {
    chunk = @chunk(index)
    first = if index == 0 { @first } else { 0 }
    if not chunk.is_consistent(first) or (chunk.end == first and @chunks.size() > 1) {
      return false
    }

    count += chunk.end - first
  }

  count == @size and (@size == 0 or @chunk(0).gap(@first) == 0)
}
