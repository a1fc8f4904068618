// The plain version of the lane, which finds a position by walking through the items. Its claims
// are proved, and tests/compare.tests checks that the package's own lane gives the same answers.

part terms

import ./row { Gap, Row, is_in_order }
import ./stops { Stops }

pub type Distance = row.Distance
pub type Length = row.Length

// There's a value for each of the row's items, in the same order.
pub type Lane<T: Owned> { row: Row, values: Deque<T>, stops: Stops }
  claim @values.size == @row.size()
  claim @stops.describes(@row)

pub type Exit = open | closed

// An item as it stands on the lane. It borrows its value from the lane.
pub data Item<T: Owned> { start: Distance, end: Distance, value: read T }

// An item that was taken off the lane, and where it stood.
pub data Removed<T: Owned> { start: Distance, end: Distance, value: T }

// An item that left by the exit. By the end of that advance, its front would have been `overshoot`
// past the exit.
pub data Departed<T: Owned> { length: Length, overshoot: Distance, value: T }

// Why something can't go where it was asked to.
pub type Refusal = off_lane | occupied | across_gate

Refusal is Shown {
  fn text(self) -> Text {
    match self {
      :off_lane => "that reaches beyond an end of the lane"
      :occupied => "another item is in the way"
      :across_gate => "the item would lie across a gate"
    }
  }
}

pub fn Lane.new(length: Length) -> Lane<T> {
  claim result.length() == length and result.size() == 0
  claim every position: Int { not result.is_gate(position) }

  empty = Row(length)
  Lane { stops: Stops(empty), row: empty, values: Deque() }
}

pub fn Lane.length(self) -> Length { @row.length }

// Returns the number of items.
pub fn Lane.size(self) -> Size { @row.size() }

// Moves each item forward by a distance, or as far as it can go, and returns those that left, in
// the order that they left. An item leaves, whole, as soon as its front would pass an open exit.
pub fn Lane.advance(edit self, distance: Distance, exit: Exit) -> List<Departed<T>> {
  claim never panics
  claim terminates
  claim @has_advanced(old self, distance, exit) and @size() + result.size == (old self).size()
  claim every i, item in result { (old self).departs_as(i, item, distance) }

  departed = if exit == :open { @depart(distance) } else { List<Departed<T>>() }

  // No item that remains can get past the exit, so it no longer matters whether it's open.
  spec remaining = self
  prove every i in 0..@size() { @end_of(i) == (old self).end_of(i + departed.size) }
  @stops.advance(edit @row, distance)
  proof {
    is_in_order(@row)
    is_in_order(old @row)
  }

  prove every i in 0..@size() { @has_carried(i, remaining, i, distance) }
  prove every i in 0..@size() { @has_carried(i, old self, i + departed.size, distance) }
  departed
}

// Takes out the items that this distance would carry past an open exit.
fn Lane.depart(edit self, distance: Distance) -> List<Departed<T>> {
  claim @row.has_lost(old @row, 0, result.size) and @keeps(old self, 0, @size(), result.size)
  claim @has_same_gates(old self)
  claim every i in 0..(old self).size() { (i < result.size) == (old self).would_leave(i, distance) }
  claim every i, item in result { (old self).departs_as(i, item, distance) }

  proof is_in_order(@row)
  var departed = List<Departed<T>>()
  past_every_gate = @stops.count_past_every_gate(@row)
  while departed.size < past_every_gate and @row.gaps[0] < distance {
    invariant @row.has_lost(old @row, 0, departed.size) and @values.size == @row.size()
    invariant every i in 0..@values.size { identical(@values[i], old @values[i + departed.size]) }
    invariant every i, item in departed { (old self).departs_as(i, item, distance) }

    proof is_in_order(@row)
    prove (old self).end_of(departed.size) == @row.length - @row.gaps[0]
    overshoot = distance - @row.gaps[0]
    departed.push(Departed { length: @row.lengths[0], overshoot, value: @values.remove(0) })
    @row.remove(0)
  }

  proof is_in_order(@row)
  prove (old self).end_of(departed.size) == @row.length - @row.gaps[0]
  @stops.note_removed(0, departed.size, @row.length - @row.gaps[0])
  departed
}

// Puts an item on start..start + length. If it doesn't fit there, this fails and changes nothing.
pub fn Lane.insert(edit self, start: Int, length: Length, take value: T) fails Refusal {
  claim never panics
  claim succeeds == (old self).is_free(start, start + length)
  claim if fails { identical(self, old self) }
  claim @length() == (old self).length() and @has_same_gates(old self)
  claim if succeeds {
    any index in 0..@size() {
      @has_gained(old self, index) and @holds(index, start, start + length, old value)
    }
  }

  gap = @gap_for(start, length)
  @row.insert(gap, start, length)
  @values.insert(gap.index, value)
  @stops.note_inserted(gap.index, start + length)
  prove @has_gained(old self, gap.index) and @holds(gap.index, start, start + length, old value)
}

// Says whether `insert` would succeed, so that you can ask before you give up a value.
pub fn Lane.fits(self, start: Int, length: Length) -> Bool {
  claim never panics
  claim result == @is_free(start, start + length)

  _ = @gap_for(start, length) catch _ { return false }
  true
}

fn Lane.gap_for(self, start: Int, length: Length) -> Gap fails Refusal {
  claim succeeds == @is_free(start, start + length)
  claim if succeeds {
    @row.has(result) and result.start <= start and start + length <= result.end
  }

  if start < 0 or start > @length() - length { fail :off_lane }
  gap = @row.gap_at(start)
  proof is_in_order(@row)
  if start + length > gap.end { fail :occupied }
  if @stops.has_gate_between(start, start + length) { fail :across_gate }
  gap
}

// Takes out the item that covers a position, if there is one. The others stay where they are.
pub fn Lane.remove(edit self, position: Int) -> Removed<T>? {
  claim never panics
  claim @length() == (old self).length() and @has_same_gates(old self)
  claim (result is none) == (old self).is_vacant(position, position + 1)
  claim if result is some(item) {
    item.start <= position < item.end and any index in 0..=@size() {
      (old self).has_gained(self, index)
        and (old self).holds(index, item.start, item.end, item.value)
    }
  } else {
    identical(self, old self)
  }

  gap = try @gap_behind_item_at(position)
  index = gap.index - 1
  end = gap.end + @row.lengths[index]
  @row.remove(index)
  @stops.note_removed(index, index + 1, gap.start)
  value = @values.remove(index)
  prove (old self).has_gained(self, index) and (old self).holds(index, gap.end, end, value)
  Removed { start: gap.end, end, value }
}

// Returns the value of the item that covers a position. It's the value itself and not a copy, so
// "if edit lane.get(position) is some(value)" can change it in place.
pub fn Lane.get(self, position: Int) -> edit T? {
  gap = try @gap_behind_item_at(position)
  @values[gap.index - 1]
}

fn Lane.gap_behind_item_at(self, position: Int) -> Gap? {
  claim (result is none) == @is_vacant(position, position + 1)
  claim if result is some(gap) {
    @row.has(gap)
      and gap.index > 0
      and gap.end == @start_of(gap.index - 1)
      and gap.end <= position < @end_of(gap.index - 1)
  }

  proof is_in_order(@row)
  if position < 0 or position >= @length() { return none }
  gap = @row.gap_at(position)
  if gap.end <= position { gap } else { none }
}

// Puts a gate at a position from 0 to the lane's length, unless there's one there already. No
// item's front will pass it. An item whose front has already passed carries on.
pub fn Lane.place_gate(edit self, position: Int) fails Refusal {
  claim never panics
  claim succeeds == (0 <= position <= @length())
  claim @has_same_items(old self)
  claim every other: Int {
    @is_gate(other) == ((old self).is_gate(other) or (succeeds and other == position))
  }

  if position < 0 or position > @length() { fail :off_lane }
  @stops.place_gate(@row, position)
}

// Takes away the gate at a position, and says whether there was one.
pub fn Lane.remove_gate(edit self, position: Int) -> ignorable Bool {
  claim never panics
  claim result == (old self).is_gate(position)
  claim @has_same_items(old self)
  claim every other: Int {
    @is_gate(other) == ((old self).is_gate(other) and other != position)
  }

  @stops.remove_gate(position)
}

pub fn Lane.has_gate(self, position: Int) -> Bool {
  claim never panics
  claim result == @is_gate(position)

  @stops.has_gate(position)
}

// Returns the gates' positions, beginning with the nearest to the exit.
pub fn Lane.gates(self) -> List<Distance> { @stops.gates() }

// Returns every item, beginning with the nearest to the exit.
pub fn Lane.items(self) -> List<Item<T>> {
  claim result.size == @size()
  claim every i, item in result { @holds(i, item.start, item.end, item.value) }

  proof is_in_order(@row)
  prove @size() == 0 or (@overlaps(0, 0, @length()) and @overlaps(@size() - 1, 0, @length()))
  @items_in(0, @length())
}

// Returns the items that cover any part of start..end, beginning with the nearest to the exit. The
// stretch may reach beyond the lane.
pub fn Lane.items_in(self, start: Int, end: Int) -> List<Item<T>> {
  claim never panics
  claim any first in 0..=@size() { @lists_stretch(result, first, start, end) }

  var found = List<Item<T>>()
  prove if start >= end { @lists_stretch(found, 0, start, end) }
  if start >= end { return found }

  proof is_in_order(@row)
  gap = @row.gap_at(max(start, 0))
  var index: Int = gap.index, rear: Int = gap.end
  while index > 0 and rear < end {
    invariant 0 <= index and index + found.size == gap.index and rear == @row.gap_end(index)
    invariant every i in index..gap.index { @overlaps(i, start, end) }
    invariant every i, item in found { @holds(gap.index - 1 - i, item.start, item.end, item.value) }
    decreases index

    index -= 1
    front = rear + @row.lengths[index]
    found.push(Item { start: rear, end: front, value: @values[index] })
    rear = front + @row.gaps[index]
  }

  found.reverse()
  prove @lists_stretch(found, index, start, end)
  found
}

// Returns the free space ahead of each of `items()`, and then the room at the entrance.
pub fn Lane.gaps(self) -> List<Distance> {
  claim never panics
  claim result.size == @size() + 1 and result[@size()] == @room_at_entrance()
  claim every i in 0..@size() { result[i] == @limit_of(i) - @end_of(i) }
  claim range_list(0, @size()).sum(i => @end_of(i) - @start_of(i)) + result.sum() == @length()

  proof is_in_order(@row)
  @row.gaps.map(gap => gap)
}

// Returns the free space between the entrance and the last item, or the exit if there are no items.
pub fn Lane.room_at_entrance(self) -> Distance {
  claim never panics
  claim result == @limit_of(@size())

  @row.gaps[@size()]
}

// Every item is wholly on the lane, and wholly behind those that are listed before it.
pub proof fn items_never_overlap<T: Owned>(lane: Lane<T>) {
  claim every i in 0..lane.size() { 0 <= lane.start_of(i) < lane.end_of(i) <= lane.length() }
  claim every i in 0..lane.size() {
    every ahead in 0..i { lane.end_of(i) <= lane.start_of(ahead) }
  }
}
