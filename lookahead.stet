// What a network asks of its lanes.

part of lane

// Returns the length of the item whose front touches the exit, if there is one.
internal fn Lane.length_at_exit(self) -> Length? {
  claim (result is not none) == (@size() > 0 and @end_of(0) == @length())
  claim if result is some(length) { length == @end_of(0) - @start_of(0) }

  if @size() > 0 and @row.store.lead == 0 { @row.store.first_length() } else { none }
}

// Returns the refusal that `insert` would fail with, if it would.
internal fn Lane.refusal(self, start: Int, length: Length) -> Refusal? {
  claim (result is none) == @is_free(start, start + length)
  claim if result is some(reason) { @is_refused_as(reason, start, start + length) }

  _ = @gap_for(start, length) catch reason { return reason }
  none
}

// Returns how far the first item is from the exit, unless there's no item or a gate will hold it.
internal fn Lane.distance_to_exit(self) -> Distance? {
  claim (result is not none) == (@size() > 0 and not @has_gate_in(@end_of(0), @length() + 1))
  claim if result is some(distance) { distance == @length() - @end_of(0) }

  prove every gate in @row.gates.list { @is_gate(gate.position) }
  if @row.has_item_past_every_gate() { @row.store.lead } else { none }
}

// Returns the length of the longest item that would fit with its front at a position.
internal fn Lane.room_behind(self, position: Int) -> Distance {
  require 0 < position < @length()
  claim every length: Length { @is_free(position - length, position) == (length <= result) }
  claim result <= position

  front = @row.locate(position - 1).start
  gate = @row.gates.list.get(@row.gates.count_ahead_of(position - 1))?.position else 0
  if front < position { position - max(front, gate) } else { 0 }
}

// What has to happen, at the least, before there can be more room behind a position.
internal type Wait =
  // The lane has to advance this far.
  | distance(Length)
  // Items of this total length have to be taken from the closed exit.
  | relief(Length)
  // There won't be more while the gates stay as they are.
  | forever

// The room can only grow when the first item whose rear is short of the position has passed it, or
// has gone from the exit.
internal fn Lane.wait_for_room(self, position: Int, exit: Exit) -> Wait {
  require 0 < position < @length()
  claim every i in 0..@size() {
    if @start_of(i) < position <= @limit_of(i) { @is_wait_for(result, i, position, exit) }
  }

  gap = @row.locate(position - 1)
  front = gap.start
  if front == 0 { return :forever }
  to_pass = position - (front - @row.store.length_at(gap.place))
  match @row.obstacle_of(gap) {
    some(:gate) => :forever
    some(:exit) if exit == :closed => :relief(to_pass)
    else => :distance(min(to_pass, max(@length() - front, 1)))
  }
}

// Whether an item can neither pass a position nor go from the exit before a wait is over.
internal spec fn Lane.is_wait_for(self, wait: Wait, index: Int, position: Int, exit: Exit) -> Bool {
  to_pass = position - @start_of(index)
  match wait {
    :distance(distance) => distance <= min(to_pass, max(@length() - @end_of(index), 1))
    :relief(length) =>
      length == to_pass and exit == :closed and @end_of(0) == @length() and @is_solid(0, index)
    :forever => any head in 0..=index { @is_gate(@end_of(head)) and @is_solid(head, index) }
  }
}

// Whether there's no gap between two items.
internal spec fn Lane.is_solid(self, first: Int, last: Int) -> Bool { @row.is_solid(first, last) }
