// A row's gates. They divide the items into sections: a gate's section is the items that would meet
// it before any other, and the exit's is those that are past every gate. Each gate remembers enough
// that advancing never has to search for its first item.

import ./chunk { Distance }
import ./layout { Layout }
import ./line { Line }
import ./places { Move, Place, index_of, is_place }

pub data Gate {
  position: Distance,

  // The first item whose front hasn't passed the gate, or the entrance if they all have.
  head: Place,

  // Where the head's front is. While the head is behind another gate, only that one keeps track.
  head_front: Distance,
}

// The list begins with the nearest to the exit.
pub type Gates { pub readonly list: List<Gate> }
  claim every n in 0..@list.size {
    every m in 0..n { @list[n].position < @list[m].position }
  }

pub fn Gates.new() -> Gates { Gates { list: [] } }

// Counts the gates that are beyond a position.
pub inline fn Gates.count_ahead_of(self, position: Int) -> Size {
  claim result <= @list.size
  claim every n in 0..@list.size { (n < result) == (@list[n].position > position) }

  @list.partition_point(gate => gate.position > position)
}

pub fn Gates.has(self, position: Int) -> Bool {
  claim result == @is_gate(position)

  @list.get(@count_ahead_of(position)) is some(gate) and gate.position == position
}

// A gate that's right at either end doesn't count.
pub inline fn Gates.has_between(self, start: Int, end: Int) -> Bool {
  claim result == any position in start + 1..end { @is_gate(position) }

  count = @count_ahead_of(start)
  prove count == 0 or @is_gate(@list[count - 1].position)
  count > 0 and @list[count - 1].position < end
}

pub fn Gates.add(edit self, gate: Gate) {
  proved require not @is_gate(gate.position)
  claim every other: Int {
    @is_gate(other) == (other == gate.position or (old self).is_gate(other))
  }

  claim every each in @list { each == gate or (old @list).has(each) }
  claim every layout: Layout, line: Line {
    if (old self).describes(layout, line) and gate.describes(layout, line, -1) {
      @describes(layout, line)
    }
  }

  @list.insert(@count_ahead_of(gate.position), gate)
}

// Takes a gate away. If no item is between it and the next one ahead, that one takes over its head.
pub fn Gates.remove(edit self, number: Size) {
  proved require number < @list.size
  claim every other: Int {
    @is_gate(other) == (other != old @list[number].position and (old self).is_gate(other))
  }

  claim every start: Int, end: Int {
    if (old self).spares(start, end) { @spares(start, end) }
  }

  claim every layout: Layout, line: Line {
    if (old self).describes(layout, line) { @describes(layout, line) }
  }

  gate = @list.remove(number)
  if number > 0 and @list[number - 1].head == gate.head {
    @list[number - 1].head_front = gate.head_front
  }
}

pub inline fn Gates.set_head_front(edit self, number: Size, head_front: Distance) {
  proved require number < @list.size
  claim @list == (old @list).with_item_at(number, Gate { ..old @list[number], head_front })

  @list[number].head_front = head_front
}

pub inline fn Gates.follow(edit self, move: Move) {
  proved require every gate in @list { is_place(move.new_place(gate.head)) }
  claim @stands_as(old self)
  claim every n, gate in @list {
    gate.head == move.new_place(old @list[n].head) and gate.head_front == old @list[n].head_front
  }

  for edit gate in @list { gate.head = move.follow(gate.head) }
}

// Takes account of a new item, which has this place and this front.
pub inline fn Gates.note_inserted(edit self, place: Place, front: Distance) {
  proved require every n, gate in @list {
    is_place(gate.head)
      and (gate.position >= front or gate.head >= place)
      and every m in 0..n { @list[m].head <= gate.head }
  }

  claim @has_noted_insertion(old self, place, front)

  count = @count_ahead_of(front - 1)
  if count > 0 and @list[count - 1].head == place { @list[count - 1].head_front = front }

  // The gates that the item is past now have one more item before their own.
  spec noted = @list
  for number in count..@list.size {
    invariant every n, gate in @list {
      gate.position == noted[n].position
        and gate.head_front == noted[n].head_front
        and gate.head
          == if count <= n < number {
            Move.inserted(place).new_place(noted[n].head)
          } else {
            noted[n].head
          }
    }

    if index_of(@list[number].head) > index_of(place) { break }
    @list[number].head += 1
  }
}

// Takes account of an item's removal, given its front, and the place and front of the next.
pub inline fn Gates.note_removed(
  edit self,
  place: Place,
  front: Distance,
  next: Place,
  next_front: Distance,
) {
  spec move = Move.removed(place, next)
  proved require every gate in @list { is_place(move.new_place(gate.head)) }
  claim @has_noted_removal(old self, place, front, next, next_front)

  count = @count_ahead_of(front - 1)
  if count > 0 and @list[count - 1].head == place { @list[count - 1].head_front = next_front }
  @follow(:removed(place, next))
}

// The terms that the claims are written in.

pub spec fn Gates.is_gate(self, position: Int) -> Bool {
  any n in 0..@list.size { @list[n].position == position }
}

pub spec fn Gates.stands_as(self, before: Gates) -> Bool {
  @list.size == before.list.size
    and every n in 0..@list.size { @list[n].position == before.list[n].position }
}

// Whether all that the gates remember is true.
pub spec fn Gates.describes(self, layout: Layout, line: Line) -> Bool {
  layout.size() == line.size()
    and every n in 0..@list.size { @list[n].describes(layout, line, @position_behind(n)) }
}

// `next` is where the gate behind this one is.
pub spec fn Gate.describes(self, layout: Layout, line: Line, next: Int) -> Bool {
  rank = layout.rank(@head)
  layout.has(@head)
    and rank >= 0
    and line.front(rank) <= @position <= line.top(0)
    and (rank == 0 or @position < line.front(rank - 1))
    and (line.front(rank) <= next or @head_front == line.front(rank))
}

// Nothing is behind the last gate, so for that one this is off the lane.
pub spec fn Gates.position_behind(self, number: Int) -> Int {
  if 0 <= number + 1 < @list.size { @list[number + 1].position } else { -1 }
}

pub spec fn Gates.has_noted_insertion(self, before: Gates, place: Place, front: Int) -> Bool {
  @stands_as(before) and every n, gate in @list {
    was = before.list[n]
    gate.head
        == (if gate.position < front { Move.inserted(place).new_place(was.head) } else { was.head })
      and gate.head_front
        == if before.is_next_stop(n, place, front) { front } else { was.head_front }
  }
}

pub spec fn Gates.has_noted_removal(
  self,
  before: Gates,
  place: Place,
  front: Int,
  next: Place,
  next_front: Int,
) -> Bool {
  @stands_as(before) and every n, gate in @list {
    was = before.list[n]
    gate.head == Move.removed(place, next).new_place(was.head)
      and gate.head_front
        == if before.is_next_stop(n, place, front) { next_front } else { was.head_front }
  }
}

// Whether a gate is the first that an item would meet, and has it as its head.
pub spec fn Gates.is_next_stop(self, number: Int, place: Int, front: Int) -> Bool {
  0 <= number < @list.size
    and @list[number].head == place
    and @position_behind(number) < front <= @list[number].position
}

// Whether no gate parts the items on start..end, which are places.
pub spec fn Gates.spares(self, start: Int, end: Int) -> Bool {
  every n in 0..@list.size { not start < @list[n].head < end }
}

pub proof fn heads_are_in_order(gates: Gates, layout: Layout, line: Line) {
  require gates.describes(layout, line)
  claim every n in 0..gates.list.size {
    every m in 0..n { gates.list[m].head <= gates.list[n].head }
  }
}
