// A lane's items, stored as their lengths and the gaps between them, in chunks. Any run of items
// can be moved by changing the two gaps at its ends.
//
// To find a position without adding up every gap, each chunk but the first has a mark. That gives
// its top, which is the rear of the item ahead of it. A mark is relative to something that moves as
// that item does, so advancing only rewrites it when the item joins a queue.

part advance, edits, queueing, rules

import ./chunk { Chunk, Distance, Length, capacity }
import ./chunks { Chunks }
import ./gates { Gate, Gates }
import ./places { Move, Place, index_of, place_of, slot_of }
import ./queues { Queue, Queues }

pub type Row<T: Owned> {
  // The gap ahead of the first item, which is 0 in its chunk. With no items, this is 0 too.
  lead: Distance,

  // The gap behind the last item, which reaches back to the entrance.
  pub readonly room: Distance,

  // How far an item would have gone if nothing had ever blocked it.
  odometer: Distance,

  // The first item's place. The slots before it are those of items that have left.
  first: Place,
  pub readonly size: Size,
  pub readonly length: Length,
  pub readonly gates: Gates,
  queues: Queues,

  // None is empty unless it's the only one. A chunk's mark is its top, less the odometer, or less
  // how far its queue has moved if the item is in one.
  chunks: Chunks<T>,
}

// The gap ahead of the item at a place, or the one at the entrance. It may be empty.
pub data Gap { place: Place, start: Distance, end: Distance }

pub fn Row.new(length: Length) -> Row<T> {
  Row {
    lead: 0,
    room: length,
    odometer: 0,
    first: 0,
    size: 0,
    length,
    gates: Gates {},
    queues: Queues {},
    chunks: Chunks(),
  }
}

inline fn Row.chunk(self, index: Size) -> edit Chunk<T> { @chunks.at(index).value }

fn Row.first_slot_of(self, index: Size) -> Size {
  if index == 0 { @first } else { 0 }
}

inline fn Row.entrance(self) -> Place {
  last = @chunks.size() - 1
  place_of(last, @chunk(last).end)
}

// Returns the place of the item behind this one, or the entrance.
inline fn Row.next(self, place: Place) -> Place {
  index = index_of(place)
  is_last = slot_of(place) + 1 == @chunk(index).end and index + 1 < @chunks.size()
  if is_last { place_of(index + 1, 0) } else { place + 1 }
}

pub inline fn Row.value(self, place: Place) -> edit T {
  @chunk(index_of(place)).value(slot_of(place))
}

inline fn Row.length_at(self, place: Place) -> Length {
  @chunk(index_of(place)).length(slot_of(place))
}

inline fn Row.gap_at(self, place: Place) -> Distance {
  if slot_of(place) == @chunk(index_of(place)).end { return @room }
  if place == @first { @lead } else { @chunk(index_of(place)).gap(slot_of(place)) }
}

inline fn Row.set_gap(edit self, place: Place, gap: Distance) {
  if slot_of(place) == @chunk(index_of(place)).end {
    @room = gap
  } else if place == @first {
    @lead = gap
  } else {
    @chunk(index_of(place)).set_gap(slot_of(place), gap)
  }
}

// Returns where the space that a chunk covers ends, on the side of the exit.
inline fn Row.top_of(self, index: Size) -> Distance {
  if index == 0 { return @length - @lead }
  if not @chunk(index).has_queued_mark { return @chunks.mark(index) + @odometer }
  @chunks.mark(index) + (@odometer - (@queues.lag_ahead_of(index) else 0))
}

fn Row.set_top(edit self, index: Size, top: Distance) {
  @set_mark(index, top, @queues.lag_ahead_of(index))
}

// Records a chunk's top, relative to a queue that has this lag, or to none.
inline fn Row.set_mark(edit self, index: Size, top: Distance, lag: Distance?) {
  @chunks.mark(index) = top - (@odometer - (lag else 0))
  @chunk(index).has_queued_mark = lag is not none
}

// Returns the gap ahead of the first item whose rear isn't past a position. So either that item
// covers the position, or the gap does.
pub inline fn Row.locate(self, position: Distance) -> Gap {
  if position < @room or @size == 0 { return Gap { place: @entrance(), start: 0, end: @room } }
  (index, slot, front) = @find(position)
  place = place_of(index, slot)
  Gap {
    place,
    start: front,
    end: front + if place == @first { @lead } else { @chunk(index).gap(slot) },
  }
}

inline fn Row.find(self, position: Distance) -> (Size, Size, Distance) {
  // This takes no account of queues. Their lag makes a mark too high, so it can only go too far.
  var index = @chunks.last_above(position - @odometer), top = @top_of(index)
  if top <= position and index > 0 {
    index = @search_exactly(index, position)
    top = @top_of(index)
  }

  // A position in the lead gap is above the first chunk's top, and finds the first item.
  found = @chunk(index).find(max(top - position, 1))
  (index, found.slot, top - found.depth)
}

// Returns the last chunk before `end` whose top is past a position, or else the first.
fn Row.search_exactly(self, end: Size, position: Distance) -> Size {
  var index = 0, count = end
  while count > 1 {
    half = count / 2
    if @top_of(index + half) > position { index += half }
    count -= half
  }

  index
}

// An item as it stands on the lane. It borrows its value from the lane.
pub data Item<T: Owned> { start: Distance, end: Distance, value: read T }

// Returns the items that cover any part of start..end.
pub inline fn Row.items_in(self, start: Int, end: Int) -> List<Item<T>> {
  var items = List<Item<T>>()
  if start >= end or end <= @room or @size == 0 { return items }
  items.reserve_exact(8)  // A short stretch then takes one allocation.
  (first_index, first_slot, first_front) = @find(end - 1)
  var index = first_index, slot = first_slot, front: Int = first_front
  var chunk: read Chunk<T> = @chunk(index)
  while front > start {
    rear = front - chunk.length(slot)
    items.push(Item { start: rear, end: front, value: chunk.value(slot) })
    slot += 1
    if slot == chunk.end {
      index += 1
      if index == @chunks.size() { break }
      chunk = @chunk(index)
      slot = 0
    }

    front = rear - chunk.gap(slot)
  }

  items
}

pub fn Row.gaps(self) -> List<Distance> {
  var gaps = List<Distance>()
  gaps.reserve(@size + 1)
  for index in 0..@chunks.size() {
    chunk = @chunk(index)
    for slot in @first_slot_of(index)..chunk.end { gaps.push(chunk.gap(slot)) }
  }

  if @size > 0 { gaps[0] = @lead }
  gaps.push(@room)
  gaps
}
