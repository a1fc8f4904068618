// Items with lengths on a one-way lane, such as parcels on a conveyor or cars on a road.
//
// Positions run from 0 at the entrance to the lane's length at the exit. An item covers start..end,
// so its rear is at `start` and its front is at `end`.

pub module

import ./core/row { Gap, Row }
import ./core/stops { Stops }

pub type Distance = row.Distance
pub type Length = row.Length

// There's a value for each of the row's items, in the same order.
pub type Lane<T: Owned> { row: Row, values: Deque<T>, stops: Stops }
  claim @values.size == @row.size()
  claim @stops.describes(@row)

pub type Exit = open | closed

// An item as it stands on the lane. It borrows its value from the lane.
pub data Item<T: Owned> { start: Distance, end: Distance, value: read T }

// An item that was taken off the lane, and where it stood.
pub data Removed<T: Owned> { start: Distance, end: Distance, value: T }

// An item that left by the exit. By the end of that advance, its front would have been `overshoot`
// past the exit.
pub data Departed<T: Owned> { length: Length, overshoot: Distance, value: T }

// Why something can't go where it was asked to.
pub type Refusal = off_lane | occupied | across_gate

Refusal is Shown {
  fn text(self) -> Text {
    match self {
      :off_lane => "that reaches beyond an end of the lane"
      :occupied => "another item is in the way"
      :across_gate => "the item would lie across a gate"
    }
  }
}

pub fn Lane.new(length: Length) -> Lane<T> {
  empty = Row(length)
  Lane { stops: Stops(empty), row: empty, values: Deque() }
}

pub fn Lane.length(self) -> Length { @row.length }

// Returns the number of items.
pub fn Lane.size(self) -> Size { @row.size() }

// Moves each item forward by a distance, or as far as it can go, and returns those that left, in
// the order that they left. An item leaves, whole, as soon as its front would pass an open exit.
pub fn Lane.advance(edit self, distance: Distance, exit: Exit) -> List<Departed<T>> {
  departed = if exit == :open { @depart(distance) } else { List<Departed<T>>() }

  // No item that remains can get past the exit, so it no longer matters whether it's open.
  @stops.advance(edit @row, distance)
  departed
}

// Takes out the items that this distance would carry past an open exit.
fn Lane.depart(edit self, distance: Distance) -> List<Departed<T>> {
  var departed = List<Departed<T>>()
  past_every_gate = @stops.count_past_every_gate(@row)
  while departed.size < past_every_gate and @row.gaps[0] < distance {
    invariant @row.has_lost(old @row, 0, departed.size) and @values.size == @row.size()

    overshoot = distance - @row.gaps[0]
    departed.push(Departed { length: @row.lengths[0], overshoot, value: @values.remove(0) })
    @row.remove(0)
  }

  @stops.note_removed(0, departed.size, @row.length - @row.gaps[0])
  departed
}

// Puts an item on start..start + length. If it doesn't fit there, this fails and changes nothing.
pub fn Lane.insert(edit self, start: Int, length: Length, take value: T) fails Refusal {
  gap = @gap_for(start, length)
  @row.insert(gap, start, length)
  @values.insert(gap.index, value)
  @stops.note_inserted(gap.index, start + length)
}

// Says whether `insert` would succeed, so that you can ask before you give up a value.
pub fn Lane.fits(self, start: Int, length: Length) -> Bool {
  _ = @gap_for(start, length) catch _ { return false }
  true
}

fn Lane.gap_for(self, start: Int, length: Length) -> Gap fails Refusal {
  claim if succeeds {
    @row.has(result) and result.start <= start and start + length <= result.end
  }

  if start < 0 or start > @length() - length { fail :off_lane }
  gap = @row.gap_at(start)
  if start + length > gap.end { fail :occupied }
  if @stops.has_gate_between(start, start + length) { fail :across_gate }
  gap
}

// Takes out the item that covers a position, if there is one. The others stay where they are.
pub fn Lane.remove(edit self, position: Int) -> Removed<T>? {
  gap = try @gap_behind_item_at(position)
  index = gap.index - 1
  end = gap.end + @row.lengths[index]
  @row.remove(index)
  @stops.note_removed(index, index + 1, gap.start)
  Removed { start: gap.end, end, value: @values.remove(index) }
}

// Returns the value of the item that covers a position. It's the value itself and not a copy, so
// "if edit lane.get(position) is some(value)" can change it in place.
pub fn Lane.get(self, position: Int) -> edit T? {
  gap = try @gap_behind_item_at(position)
  @values[gap.index - 1]
}

fn Lane.gap_behind_item_at(self, position: Int) -> Gap? {
  if position < 0 or position >= @length() { return none }
  gap = @row.gap_at(position)
  if gap.end <= position { gap } else { none }
}

// Puts a gate at a position from 0 to the lane's length, unless there's one there already. No
// item's front will pass it. An item whose front has already passed carries on.
pub fn Lane.place_gate(edit self, position: Int) fails Refusal {
  if position < 0 or position > @length() { fail :off_lane }
  @stops.place_gate(@row, position)
}

// Takes away the gate at a position, and says whether there was one.
pub fn Lane.remove_gate(edit self, position: Int) -> ignorable Bool { @stops.remove_gate(position) }

pub fn Lane.has_gate(self, position: Int) -> Bool { @stops.has_gate(position) }

// Returns the gates' positions, beginning with the nearest to the exit.
pub fn Lane.gates(self) -> List<Distance> { @stops.gates() }

// Returns every item, beginning with the nearest to the exit.
pub fn Lane.items(self) -> List<Item<T>> { @items_in(0, @length()) }

// Returns the items that cover any part of start..end, beginning with the nearest to the exit. The
// stretch may reach beyond the lane.
pub fn Lane.items_in(self, start: Int, end: Int) -> List<Item<T>> {
  var found = List<Item<T>>()
  if start >= end { return found }

  gap = @row.gap_at(max(start, 0))
  var index: Int = gap.index, rear: Int = gap.end
  while index > 0 and rear < end {
    index -= 1
    front = rear + @row.lengths[index]
    found.push(Item { start: rear, end: front, value: @values[index] })
    rear = front + @row.gaps[index]
  }

  found.reverse()
  found
}

// Returns the free space ahead of each of `items()`, and then the room at the entrance.
pub fn Lane.gaps(self) -> List<Distance> { @row.gaps.map(gap => gap) }

// Returns the free space between the entrance and the last item, or the exit if there are no items.
pub fn Lane.room_at_entrance(self) -> Distance { @row.gaps[@size()] }
