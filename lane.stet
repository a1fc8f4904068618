// Items with lengths on a one-way lane, such as parcels on a conveyor or cars on a road.
//
// Positions run from 0 at the entrance to the lane's length at the exit. An item covers start..end,
// so its rear is at `start` and its front is at `end`.

pub module

// A panic here would be one in the user's program, so every index and sum has to be proved safe.
must not panic

part lookahead, terms

import ./core/chunk
import ./core/row { Row }
import ./core/store { Gap }

pub type Distance = chunk.Distance
pub type Length = chunk.Length

pub type Lane<T: Owned> { row: Row<T> }
  claim @row.is_valid()

pub type Exit = open | closed

// An item as it stands on the lane. It borrows its value from the lane.
pub type Item<T: Owned> = store.Item<T>

// An item that was taken off the lane, and where it stood.
pub type Removed<T: Owned> = row.Removed<T>

// An item that left by the exit. By the end of that advance, its front would have been `overshoot`
// past the exit.
pub type Departed<T: Owned> = row.Departed<T>

// Why something can't go where it was asked to.
pub type Refusal = off_lane | occupied | across_gate

Refusal is Shown {
  fn text(self) -> Text {
    match self {
      :off_lane => "that reaches beyond an end of the lane"
      :occupied => "another item is in the way"
      :across_gate => "the item would lie across a gate"
    }
  }
}

pub fn Lane.new(length: Length) -> Lane<T> {
  claim terminates
  claim result.length() == length and result.size() == 0
  claim every position: Int { not result.is_gate(position) }

  Lane { row: Row(length) }
}

pub fn Lane.length(self) -> Length { @row.store.length }

// Returns the number of items.
pub fn Lane.size(self) -> Size { @row.store.size }

// Moves each item forward by a distance, or as far as it can go, and returns those that left, in
// the order that they left. An item leaves, whole, as soon as its front would pass an open exit.
pub fn Lane.advance(edit self, distance: Distance, exit: Exit) -> List<Departed<T>> {
  claim never panics
  claim terminates
  claim @has_advanced(old self, distance, exit) and @size() + result.size == (old self).size()
  claim every i, item in result { (old self).departs_as(i, item, distance) }

  @row.store.prefetch_first_item()
  if @row.ride(distance) { return [] }
  if exit == :closed {
    @row.advance(distance)
    return []
  }

  // No item that remains can get past the exit, so it no longer matters that it's open.
  departed = @row.depart(distance)
  spec remaining = self
  if not @row.ride(distance) { @row.advance(distance) }
  proof leaving_and_moving_advance(old self, remaining, self, departed, distance)
  departed
}

// Puts an item on start..start + length. If it doesn't fit there, this fails and changes nothing.
pub fn Lane.insert(edit self, start: Int, length: Length, take value: T) fails Refusal {
  claim never panics
  claim terminates
  claim succeeds == (old self).is_free(start, start + length)
  claim if fails reason { (old self).is_refused_as(reason, start, start + length) }
  claim if fails { identical(self, old self) }
  claim @length() == (old self).length() and @has_same_gates(old self)
  claim if succeeds {
    any index in 0..@size() {
      @has_gained(old self, index) and @holds(index, start, start + length, old value)
    }
  }

  if @row.can_feed(start, length) {
    @row.feed(start, length, value)
  } else {
    @insert_anywhere(start, length, value)
  }
}

// This is kept apart so that `insert` stays small for the usual case, which is feeding the lane.
fn Lane.insert_anywhere(edit self, start: Int, length: Length, take value: T) fails Refusal {
  @row.insert(@gap_for(start, length), start, length, value)
}

// Says whether `insert` would succeed, so that you can ask before you give up a value.
pub fn Lane.fits(self, start: Int, length: Length) -> Bool {
  claim never panics
  claim terminates
  claim result == @is_free(start, start + length)

  _ = @gap_for(start, length) catch _ { return false }
  true
}

fn Lane.gap_for(self, start: Int, length: Length) -> Gap fails Refusal {
  claim succeeds == @is_free(start, start + length)
  claim if fails reason { @is_refused_as(reason, start, start + length) }
  claim if succeeds {
    @row.store.has_gap(result) and result.start <= start and start + length <= result.end
  }

  if start < 0 or start > @length() - length { fail :off_lane }
  gap = @row.locate(start)
  if start < gap.start or start + length > gap.end { fail :occupied }
  if @row.gates.has_between(start, start + length) { fail :across_gate }
  gap
}

// Takes out the item that covers a position, if there is one. The others stay where they are.
pub fn Lane.remove(edit self, position: Int) -> Removed<T>? {
  claim never panics
  claim terminates
  claim @length() == (old self).length() and @has_same_gates(old self)
  claim (result is none) == (old self).is_vacant(position, position + 1)
  claim if result is some(item) {
    item.start <= position < item.end and any index in 0..=@size() {
      (old self).has_gained(self, index)
        and (old self).holds(index, item.start, item.end, item.value)
    }
  } else {
    identical(self, old self)
  }

  @row.remove(try @gap_ahead_of_item_at(position))
}

// Returns the value of the item that covers a position. It's the value itself and not a copy, so
// "if edit lane.get(position) is some(value)" can change it in place.
pub fn Lane.get(self, position: Int) -> edit T? {
  gap = try @gap_ahead_of_item_at(position)
  @row.value(gap.place)
}

fn Lane.gap_ahead_of_item_at(self, position: Int) -> Gap? {
  claim (result is none) == @is_vacant(position, position + 1)
  claim if result is some(gap) {
    index = @row.store.layout.rank(gap.place)
    @row.store.has_gap(gap) and index < @size() and @start_of(index) <= position < @end_of(index)
  }

  if position < 0 or position >= @length() { return none }
  gap = @row.locate(position)
  if position < gap.start { gap } else { none }
}

// Puts a gate at a position from 0 to the lane's length, unless there's one there already. No
// item's front will pass it. An item whose front has already passed carries on.
pub fn Lane.place_gate(edit self, position: Int) fails Refusal {
  claim never panics
  claim terminates
  claim succeeds == (0 <= position <= @length())
  claim if fails reason { reason == :off_lane and identical(self, old self) }
  claim @has_same_items(old self)
  claim every other: Int {
    @is_gate(other) == ((old self).is_gate(other) or (succeeds and other == position))
  }

  if position < 0 or position > @length() { fail :off_lane }
  @row.place_gate(position)
}

// Takes away the gate at a position, and says whether there was one.
pub fn Lane.remove_gate(edit self, position: Int) -> ignorable Bool {
  claim never panics
  claim terminates
  claim result == (old self).is_gate(position)
  claim @has_same_items(old self)
  claim every other: Int {
    @is_gate(other) == ((old self).is_gate(other) and other != position)
  }

  @row.remove_gate(position)
}

pub fn Lane.has_gate(self, position: Int) -> Bool {
  claim never panics
  claim terminates
  claim result == @is_gate(position)

  @row.gates.has(position)
}

// Returns the gates' positions, beginning with the nearest to the exit.
pub fn Lane.gates(self) -> List<Distance> {
  claim terminates
  claim every position: Int { result.any(gate => gate == position) == @is_gate(position) }
  claim every i in 0..result.size {
    result[i] <= @length() and every ahead in 0..i { result[i] < result[ahead] }
  }

  @row.gates.list.map(gate => gate.position)
}

// Returns every item, beginning with the nearest to the exit.
pub fn Lane.items(self) -> List<Item<T>> {
  claim terminates
  claim result.size == @size()
  claim every i, item in result { @holds(i, item.start, item.end, item.value) }

  @items_in(0, @length())
}

// Returns the items that cover any part of start..end, beginning with the nearest to the exit. The
// stretch may reach beyond the lane.
pub fn Lane.items_in(self, start: Int, end: Int) -> List<Item<T>> {
  claim never panics
  claim terminates
  claim any first in 0..=@size() { @lists_stretch(result, first, start, end) }

  @row.items_in(start, end)
}

// Returns the free space ahead of each of `items()`, and then the room at the entrance.
pub fn Lane.gaps(self) -> List<Distance> {
  claim never panics
  claim terminates
  claim result.size == @size() + 1 and result[@size()] == @room_at_entrance()
  claim every i in 0..@size() { result[i] == @limit_of(i) - @end_of(i) }
  claim range_list(0, @size()).sum(i => @end_of(i) - @start_of(i)) + result.sum() == @length()

  gaps = @row.store.gaps()
  proof lengths_and_gaps_add_up(self, gaps, @size())
  gaps
}

// Returns the free space between the entrance and the last item, or the exit if there are no items.
pub fn Lane.room_at_entrance(self) -> Distance {
  claim never panics
  claim terminates
  claim result == @limit_of(@size())

  @row.store.room
}

// Every item is wholly on the lane, and wholly behind those that are listed before it.
pub proof fn items_never_overlap<T: Owned>(lane: Lane<T>) {
  claim every i in 0..lane.size() { 0 <= lane.start_of(i) < lane.end_of(i) <= lane.length() }
  claim every i in 0..lane.size() {
    every ahead in 0..i { lane.end_of(i) <= lane.start_of(ahead) }
  }
}

proof fn leaving_and_moving_advance<T: Owned>(
  start: Lane<T>,
  remaining: Lane<T>,
  end: Lane<T>,
  departed: [Departed<T>],
  distance: Int,
) {
  require remaining.row.has_let_go(start.row, departed, distance),
    not remaining.row.would_leave(0, distance)
  require end.row.has_carried(remaining.row, distance)
  claim end.has_advanced(start, distance, :open)

  prove every i in 0..start.size() {
    start.would_leave(i, distance) == start.row.would_leave(i, distance)
  } by {
    prove every gate in start.row.gates.list { start.is_gate(gate.position) }
  }

  prove not start.row.would_leave(departed.size, distance)
  prove every i in 0..start.size() { (i < departed.size) == start.row.would_leave(i, distance) }
  prove every i in 0..end.size() { end.has_carried(i, start, i + departed.size, distance) }
}

// The first few items and the gaps ahead of them reach from the exit to the last one's rear.
proof fn lengths_and_gaps_add_up<T: Owned>(lane: Lane<T>, gaps: [Distance], count: Int) {
  require 0 <= count < gaps.size, every i in 0..count { gaps[i] == lane.row.store.line.gap(i) }
  claim range_list(0, count).sum(i => lane.end_of(i) - lane.start_of(i)) + gaps[..count].sum()
    == lane.length() - lane.limit_of(count)
  decreases count

  if count > 0 { lengths_and_gaps_add_up(lane, gaps, count - 1) }
}
