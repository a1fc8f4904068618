// A row's exit and gates. They divide its items into sections: a stop's section is the items that
// would meet it before any other.

import ./row { Distance, Row }
import ./stop { Stop }

// The exit is first, and then the gates, beginning with the nearest to it.
pub type Stops { list: List<Stop> }

pub fn Stops.new(row: Row) -> Stops { Stops { list: [Stop(row, row.length)] } }

// Advances every item, with the exit closed.
pub fn Stops.advance(edit self, edit row: Row, distance: Distance) {
  for index in 0..@list.size {
    end = @end_of_section(index, row)
    @list[index].advance(edit row, end, distance)
  }
}

pub fn Stops.count_past_every_gate(self, row: Row) -> Size { @end_of_section(0, row) }

fn Stops.end_of_section(self, index: Size, row: Row) -> Size {
  if index + 1 < @list.size { @list[index + 1].head } else { row.size() }
}

pub fn Stops.note_inserted(edit self, index: Size, front: Distance) {
  for edit stop in @list { stop.note_inserted(index, front) }
}

pub fn Stops.note_removed(edit self, first: Size, end: Size, next_front: Distance) {
  for edit stop in @list { stop.note_removed(first, end, next_front) }
}

pub fn Stops.place_gate(edit self, row: Row, position: Distance) {
  if not @has_gate(position) { @list.insert(@count_ahead_of(position), Stop(row, position)) }
}

pub fn Stops.remove_gate(edit self, position: Int) -> Bool {
  if not @has_gate(position) { return false }
  index = @count_ahead_of(position)
  gate = @list.remove(index)
  @list[index - 1].take_over(gate)
  true
}

pub fn Stops.has_gate(self, position: Int) -> Bool {
  @list.get(@count_ahead_of(position)) is some(gate) and gate.position == position
}

// A gate that's right at either end doesn't count.
pub fn Stops.has_gate_between(self, start: Int, end: Int) -> Bool {
  index = @count_ahead_of(start) - 1
  index > 0 and @list[index].position < end
}

pub fn Stops.gates(self) -> List<Distance> { @list[1..].map(gate => gate.position) }

// Counts the exit, and the gates that are beyond a position.
fn Stops.count_ahead_of(self, position: Int) -> Size {
  1 + @list[1..].partition_point(gate => gate.position > position)
}
