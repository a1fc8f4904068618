// A lane's items, stored as their lengths and the gaps between them, in chunks. Any run of items
// can be moved by changing the two gaps at its ends.
//
// To find a position without adding up every gap, each chunk but the last has a mark, which says
// where its last item's rear is. A mark is relative to something that moves as that item does, so
// advancing only rewrites it when the item joins a queue.

part advance, edits, rules

import ./chunk { Chunk, Distance, Length, capacity }
import ./stops { Gate, Place, Queue, Stops, index_of, place_of, slot_of }

pub type Row<T: Owned> {
  // The gap ahead of the first item, which is 0 in its chunk. With no items, this is 0 too.
  lead: Distance,

  // The gap behind the last item, which reaches back to the entrance.
  pub readonly room: Distance,

  // How far an item would have gone if nothing had ever blocked it.
  odometer: Distance,
  pub readonly size: Size,
  pub readonly length: Length,
  pub readonly stops: Stops,

  // There's always a chunk, and none is empty unless it's the only one.
  entries: Deque<Entry<T>>,
}

type Entry<T: Owned> { mark: Mark, chunk: Box<Chunk<T>> }

// A position, less the odometer or less how far the item's queue has moved.
type Mark = riding(Int) | queued(Int)

// The gap ahead of the item at a place, or the one at the entrance. It may be empty.
pub data Gap { place: Place, start: Distance, end: Distance }

pub fn Row.new(length: Length) -> Row<T> {
  entries = Deque<Entry<T>>.of([Entry { mark: :riding(0), chunk: Box.of(Chunk<T>.new()) }])
  Row { lead: 0, room: length, odometer: 0, size: 0, length, stops: Stops {}, entries }
}

inline fn Row.chunk(self, index: Size) -> edit Chunk<T> { @entries[index].chunk.value }

inline fn Row.entrance(self) -> Place {
  last = @entries.size - 1
  place_of(last, @chunk(last).size())
}

// Returns the place of the item behind this one, or the entrance.
inline fn Row.next(self, place: Place) -> Place {
  index = index_of(place)
  is_last = slot_of(place) + 1 == @chunk(index).size() and index + 1 < @entries.size
  if is_last { place_of(index + 1, 0) } else { place + 1 }
}

pub inline fn Row.value(self, place: Place) -> edit T {
  @chunk(index_of(place)).value(slot_of(place))
}

inline fn Row.length_at(self, place: Place) -> Length {
  @chunk(index_of(place)).length(slot_of(place))
}

inline fn Row.gap_at(self, place: Place) -> Distance {
  if slot_of(place) == @chunk(index_of(place)).size() { return @room }
  if place == 0 { @lead } else { @chunk(index_of(place)).gap(slot_of(place)) }
}

inline fn Row.set_gap(edit self, place: Place, gap: Distance) {
  if slot_of(place) == @chunk(index_of(place)).size() {
    @room = gap
  } else if place == 0 {
    @lead = gap
  } else {
    @chunk(index_of(place)).set_gap(slot_of(place), gap)
  }
}

// Returns where the rear of a chunk's last item is. The last chunk has no mark to say.
inline fn Row.rear_of(self, index: Size) -> Distance {
  match @entries[index].mark {
    :riding(mark) => mark + @odometer
    :queued(mark) => mark + (@odometer - @stops.queue_for_chunk(index).lag)
  }
}

fn Row.set_mark(edit self, index: Size, rear: Distance) {
  queue = @stops.queue_for_chunk(index)
  @entries[index].mark = if index < index_of(queue.end) {
    :queued(rear - (@odometer - queue.lag))
  } else {
    :riding(rear - @odometer)
  }
}

// Returns where the space that a chunk covers ends, on the side of the exit.
inline fn Row.top_of(self, index: Size) -> Distance {
  if index == 0 { @length - @lead } else { @rear_of(index - 1) }
}

// Returns the gap ahead of the first item whose rear isn't past a position. So either that item
// covers the position, or the gap does.
pub inline fn Row.locate(self, position: Distance) -> Gap {
  if position < @room or @size == 0 { return Gap { place: @entrance(), start: 0, end: @room } }
  (index, slot, front) = @find(position)
  place = place_of(index, slot)
  Gap { place, start: front, end: front + if place == 0 { @lead } else { @chunk(index).gap(slot) } }
}

inline fn Row.find(self, position: Distance) -> (Size, Size, Distance) {
  var index = 0, count = @entries.size
  while count > 1 {
    half = count / 2
    index += half * Int(@rear_of(index + half - 1) > position)
    count -= half
  }

  top = @top_of(index)
  found = @chunk(index).find(top - position)
  (index, found.slot, top - found.depth)
}

// An item as it stands on the lane. It borrows its value from the lane.
pub data Item<T: Owned> { start: Distance, end: Distance, value: read T }

// Returns the items that cover any part of start..end.
pub inline fn Row.items_in(self, start: Int, end: Int) -> List<Item<T>> {
  var items = List<Item<T>>()
  if start >= end or end <= @room or @size == 0 { return items }
  (first_index, first_slot, first_front) = @find(end - 1)
  var index = first_index, slot = first_slot, front: Int = first_front
  var chunk: read Chunk<T> = @chunk(index)
  while front > start {
    rear = front - chunk.length(slot)
    items.push(Item { start: rear, end: front, value: chunk.values[slot] })
    slot += 1
    if slot == chunk.size() {
      index += 1
      if index == @entries.size { break }
      chunk = @chunk(index)
      slot = 0
    }

    front = rear - chunk.gap(slot)
  }

  items
}

pub fn Row.gaps(self) -> List<Distance> {
  var gaps = List<Distance>()
  gaps.reserve(@size + 1)
  for entry in @entries {
    for slot in 0..entry.chunk.size() { gaps.push(entry.chunk.gap(slot)) }
  }

  if @size > 0 { gaps[0] = @lead }
  gaps.push(@room)
  gaps
}
