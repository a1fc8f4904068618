// A lane's items, with what's remembered so that no call has to visit them all.
//
// To find a position without adding up every gap, each chunk but the first has a mark. That gives
// its top, which is the rear of the item ahead of it. A mark is relative to something that moves as
// that item does, so advancing only rewrites it when the item joins a queue. Every mark is
// also rewritten each time that the odometer would overflow.
//
// A call that goes by position searches the marks, and then one chunk. An edit shifts the items in
// that chunk, and visits each gate. Now and then a chunk is added or dropped, as when its last item
// leaves, and that renumbers the gates and queues behind it. queues.stet tells a queue's life.

part advance, edits, forgetting, progress, queueing, rules, tracking

import ./chunk { Distance, Length, capacity }
import ./gates { Gate, Gates, heads_are_in_order }
import ./layout {
  Layout, departure_lowers_ranks, insertion_raises_ranks, join_keeps_ranks, removal_lowers_ranks,
  shift_keeps_ranks, split_keeps_ranks,
}
import ./line { Line }
import ./places { Move, Place, index_of, is_next, place_of, slot_of }
import ./queues { Queue, Queues, marks_worth_keeping, same_cover_has_same_lag }
import ./store { Gap, Item, Mark, Spot, Store }

pub type Row<T: Owned> {
  // How far an item would have gone if nothing had ever blocked it.
  odometer: Distance,

  // No chunk is empty unless it's the only one. A chunk's mark is its top, less the odometer, or
  // less how far its queue has moved if the item is in one.
  pub readonly store: Store<T>,
  pub readonly gates: Gates,
  queues: Queues,
}

pub fn Row.new(length: Length) -> Row<T> {
  claim result.is_valid() and result.store.length == length and result.store.size == 0
  claim result.gates.list.is_empty()

  Row { odometer: 0, store: Store(length), gates: Gates(), queues: Queues() }
}

pub inline fn Row.value(self, place: Place) -> edit T? { @store.value(place) }

// Returns where the space that a chunk covers ends, on the side of the exit.
inline fn Row.top_of(self, index: Size) -> Distance {
  proved require index == 0 or @has_mark(index, @store.top_of(index))
  proved require every queue in @queues.list { queue.lag <= @odometer }
  claim result == @store.top_of(index)

  if index == 0 { return @store.length - @store.lead }
  if not @store.has_queued_mark(index) { return @store.mark(index) + @odometer }
  @store.mark(index) + (@odometer - (@queues.lag_ahead_of(index) else 0))
}

fn Row.set_top(edit self, index: Size, top: Distance) {
  proved require 0 < index < @store.layout.count() and top == @store.top_of(index)
  proved require @has_marks_but(index) and every queue in @queues.list { queue.lag <= @odometer }
  claim @has_marks_but(0) and @store.has_same_values(old @store)

  @set_mark(index, top, @queues.lag_ahead_of(index))
}

// Records a chunk's top, relative to a queue that has this lag, or to none.
inline fn Row.set_mark(edit self, index: Size, top: Distance, lag: Distance?) {
  proved require 0 < index < @store.layout.count() and (lag else 0) <= @odometer
  claim @store.marks == (old @store.marks).with_item_at(index, @mark_for(top, lag))
  claim @store.has_same_values(old @store)

  @store.set_mark(index, top - (@odometer - (lag else 0)), lag is not none)
}

// Returns the gap ahead of the first item whose rear isn't past a position. So either that item
// covers the position, or the gap does.
pub inline fn Row.locate(self, position: Distance) -> Gap {
  proved require @is_valid()
  claim @store.has_gap(result)
    and @store.is_first_behind(@store.layout.rank(result.place), position)

  if position < @store.room or @store.size == 0 {
    return Gap { place: @store.entrance(), start: 0, end: @store.room }
  }

  @store.gap_ahead_of(@find(position))
}

inline fn Row.find(self, position: Distance) -> Spot {
  proved require @is_valid() and @store.size > 0 and position >= @store.room
  claim @store.has_spot(result) and @store.is_first_behind(@store.rank_of(result), position)

  // This takes no account of queues. Their lag makes a mark too high, so it can only go too far.
  var index = @store.last_mark_above(position - @odometer), top = @top_of(index)
  if top <= position and index > 0 {
    index = @search_exactly(index, position)
    top = @top_of(index)
  }

  @store.find(index, top, position)
}

// Returns the last chunk before `end` whose top is past a position, or else the first.
fn Row.search_exactly(self, end: Size, position: Distance) -> Size {
  proved require @is_valid() and 0 < end < @store.layout.count() and @store.top_of(end) <= position
  claim result < end and @store.top_of(result + 1) <= position
  claim result == 0 or position < @store.top_of(result)

  var index = 0, count = end
  while count > 1 {
    // The answer is in index..index + count.
    invariant index == 0 or position < @store.top_of(index)
    invariant @store.top_of(index + count) <= position

    half = count / 2
    if @top_of(index + half) > position { index += half }
    count -= half
  }

  index
}

// Returns the items that cover any part of start..end.
pub inline fn Row.items_in(self, start: Int, end: Int) -> List<Item<T>> {
  proved require @is_valid()
  claim any first in 0..=@store.size { @lists_stretch(result, first, start, end) }

  if start >= end or end <= @store.room or @store.size == 0 {
    items = List<Item<T>>()
    prove @lists_stretch(items, 0, start, end)
    return items
  }

  spot = @find(end - 1)
  items = @store.items_from(spot, start)
  prove @lists_stretch(items, @store.rank_of(spot), start, end)
  items
}
