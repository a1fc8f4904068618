// A row's exit and gates. They divide its items into sections: a stop's section is the items that
// would meet it before any other.

import ./row { Distance, Row, is_in_order }
import ./stop { Stop, only_moved }

// The exit is first, and then the gates, beginning with the nearest to it.
pub type Stops { list: List<Stop> }
  claim @list.size >= 1
  claim every i in 1..@list.size {
    @list[i].position <= @list[0].position
      and every j in 1..i { @list[i].position < @list[j].position }
  }

pub fn Stops.new(row: Row) -> Stops {
  claim result.describes(row)
  claim every position: Int { not result.is_gate(position) }

  Stops { list: [Stop(row, row.length)] }
}

// Advances every item, with the exit closed.
pub fn Stops.advance(edit self, edit row: Row, distance: Distance) {
  proved require @describes(row)
  claim @describes(row) and @stands_as(old self)
  claim only_moved(old row, row, 0, row.size(), distance)
  claim every i in 0..row.size() {
    every position in (old row).front(i)..row.front(i) { not (old self).is_gate(position) }
  }

  claim every i in 0..row.size() { (old self).went_or_is_blocked(old row, row, i, distance) }

  for index in 0..@list.size {
    invariant @stands_as(old self)
    invariant every i in 0..@list.size { @list[i].head == old @list[i].head }
    invariant @describes(row)
    invariant only_moved(old row, row, 0, @start_of_section(index, row), distance)
    invariant every i in 0..index { @list[i].queue_end <= @start_of_section(index, row) }
    invariant every i in 0..@start_of_section(index, row) {
      (old self).went_or_is_blocked(old row, row, i, distance)
    }

    proof heads_are_in_order(self, row)
    end = @end_of_section(index, row)
    @list[index].advance(edit row, end, distance)
  }
}

pub fn Stops.count_past_every_gate(self, row: Row) -> Size {
  proved require @describes(row)
  claim result <= row.size()
  claim every i in 0..row.size() {
    (i >= result) == any position in row.front(i)..row.length + 1 { @is_gate(position) }
  }

  prove @list.size == 1 or @is_gate(@list[1].position)
  @end_of_section(0, row)
}

fn Stops.end_of_section(self, index: Size, row: Row) -> Size {
  if index + 1 < @list.size { @list[index + 1].head } else { row.size() }
}

pub fn Stops.note_inserted(edit self, index: Size, front: Distance) {
  claim @stands_as(old self)
  claim every before: Row, after: Row {
    if (old self).describes(before)
        and after.has_gained(before, index)
        and after.front(index) == front {
      @describes(after)
    }
  }

  for edit stop in @list { stop.note_inserted(index, front) }
}

pub fn Stops.note_removed(edit self, first: Size, end: Size, next_front: Distance) {
  proved require first <= end
  claim @stands_as(old self)
  claim every before: Row, after: Row {
    if (old self).describes(before)
        and after.has_lost(before, first, end)
        and after.front(first) == next_front {
      @describes(after)
    }
  }

  for edit stop in @list { stop.note_removed(first, end, next_front) }
}

pub fn Stops.place_gate(edit self, row: Row, position: Distance) {
  proved require @describes(row) and position <= row.length
  claim @describes(row)
  claim every other: Int {
    @is_gate(other) == (other == position or (old self).is_gate(other))
  }

  if not @has_gate(position) { @list.insert(@count_ahead_of(position), Stop(row, position)) }
}

pub fn Stops.remove_gate(edit self, position: Int) -> Bool {
  claim result == (old self).is_gate(position)
  claim every row: Row {
    if (old self).describes(row) { @describes(row) }
  }

  claim every other: Int {
    @is_gate(other) == (other != position and (old self).is_gate(other))
  }

  if not @has_gate(position) { return false }
  index = @count_ahead_of(position)
  gate = @list.remove(index)
  @list[index - 1].take_over(gate)
  true
}

pub fn Stops.has_gate(self, position: Int) -> Bool {
  claim result == @is_gate(position)

  @list.get(@count_ahead_of(position)) is some(gate) and gate.position == position
}

// A gate that's right at either end doesn't count.
pub fn Stops.has_gate_between(self, start: Int, end: Int) -> Bool {
  claim result == any position in start + 1..end { @is_gate(position) }

  index = @count_ahead_of(start) - 1
  prove index == 0 or @is_gate(@list[index].position)
  index > 0 and @list[index].position < end
}

pub fn Stops.gates(self) -> List<Distance> {
  claim every position: Int { result.any(gate => gate == position) == @is_gate(position) }

  @list[1..].map(gate => gate.position)
}

// Counts the exit, and the gates that are beyond a position.
fn Stops.count_ahead_of(self, position: Int) -> Size {
  claim 1 <= result <= @list.size
  claim every i in 1..@list.size { (i < result) == (@list[i].position > position) }

  1 + @list[1..].partition_point(gate => gate.position > position)
}

pub spec fn Stops.is_gate(self, position: Int) -> Bool {
  any i in 1..@list.size { @list[i].position == position }
}

// Whether all that the stops remember is true of a row.
pub spec fn Stops.describes(self, row: Row) -> Bool {
  @list[0].position == row.length
    and every i in 0..@list.size { @list[i].describes(row, @position_behind(i)) }
}

pub spec fn Stops.stands_as(self, before: Stops) -> Bool {
  @list.size == before.list.size
    and every i in 0..@list.size { @list[i].position == before.list[i].position }
}

// Whether an item went the whole distance, or else touches a gate, the exit or the item ahead.
pub spec fn Stops.went_or_is_blocked(
  self,
  before: Row,
  after: Row,
  index: Int,
  distance: Int,
) -> Bool {
  after.front(index) == before.front(index) + distance
    or after.gaps[index] == 0
    or @is_gate(after.front(index))
}

// Nothing is behind the last stop, so for that one this is off the lane.
spec fn Stops.position_behind(self, index: Int) -> Int {
  if index + 1 < @list.size { @list[index + 1].position } else { -1 }
}

spec fn Stops.start_of_section(self, index: Int, row: Row) -> Int {
  if index < @list.size { @list[index].head } else { row.size() }
}

proof fn heads_are_in_order(stops: Stops, row: Row) {
  require stops.describes(row)
  claim stops.list[0].head == 0
  claim every i in 0..stops.list.size {
    every j in 0..i { stops.list[j].head <= stops.list[i].head }
  }
}
