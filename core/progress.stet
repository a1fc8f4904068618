// What an advance does, and how far it has got. None of this is compiled.
//
// An advance goes from the exit backward. The items below the rank `done` are where they'll end up.
// Changing a gap moves all that's behind it, so the rest have all gone as far as the last of those.

part of row

// Whether a distance would take an item's front past an open exit, with no gate on the way.
pub spec fn Row.would_leave(self, rank: Int, distance: Int) -> Bool {
  @is_past_every_gate(rank) and @store.line.front(rank) + distance > @store.length
}

pub spec fn Row.departs_as(self, rank: Int, item: Departed<T>, distance: Int) -> Bool {
  end = @store.length + item.overshoot - distance
  @store.holds(rank, end - item.length, end, item.value)
}

// Whether the only change is that the first few items have left, as they should have.
pub spec fn Row.has_let_go(self, before: Row<T>, departed: [Departed<T>], distance: Int) -> Bool {
  @has_lost(before, 0, departed.size) and every i, item in departed {
    before.would_leave(i, distance) and before.departs_as(i, item, distance)
  }
}

// Whether the row is valid, and the only change is that every item has been advanced.
pub spec fn Row.has_carried(self, before: Row<T>, distance: Int) -> Bool {
  @is_valid()
    and @gates.stands_as(before.gates)
    and @store.has_same_values(before.store)
    and @store.line.has_same_lengths(before.store.line)
    and every i in 0..@store.size { @has_carried_item(before.store.line, i, distance) }
}

// Whether an item passed no gate, and went the whole distance unless it now touches something.
pub spec fn Row.has_carried_item(self, before: Line, rank: Int, distance: Int) -> Bool {
  front = @store.line.front(rank)
  moved = front - before.front(rank)
  0 <= moved <= distance
    and (every gate in @gates.list { not before.front(rank) <= gate.position < front })
    and (moved == distance or @store.line.gap(rank) == 0 or @gates.is_gate(front))
}

spec fn Row.has_carried_to(self, before: Line, done: Int, moved: Int, distance: Int) -> Bool {
  @store.line.has_same_lengths(before)
    and before.front(before.size()) == 0
    and (every i in 0..done { @has_carried_item(before, i, distance) })
    and every i in done..=@store.size { @store.line.front(i) == before.front(i) + moved }
}

// Whether the queues and the marks are right, in the middle of an advance. The odometer has had the
// whole distance added, so the marks behind the items that aren't done are too high.
spec fn Row.is_advancing(self, done: Int, moved: Int, distance: Int) -> Bool {
  @store.layout.is_packed()
    and 0 <= moved <= distance <= @odometer
    and 0 <= done <= @store.size
    and (every gate in @gates.list { @store.layout.has(gate.head) })
    and @has_sound_queues()
    and (every queue in @queues.list {
      @store.layout.rank(queue.end) <= done or queue.lag + distance <= @odometer
    })
    and every c in 1..@store.layout.count() {
      @has_mark(
        c,
        @store.top_of(c) + if @store.layout.base(c) > done { distance - moved } else { 0 },
      )
    }
}

// The rank of a gate's head. After the last gate, that's the entrance.
spec fn Row.start_of_section(self, number: Int) -> Int {
  if 0 <= number < @gates.list.size {
    @store.layout.rank(@gates.list[number].head)
  } else {
    @store.size
  }
}

spec fn Row.rank_behind(self, number: Int) -> Int { @store.layout.rank(@queues.end_of(number)) }

// Whether no queue has both the item at a place and one that's ahead of it on the lane.
spec fn Row.is_boundary(self, place: Int) -> Bool {
  @store.layout.rank(place) == 0
    or every queue in @queues.list { not queue.start < place < queue.end }
}

// Whether head..end are the places of some items that no gate parts, and that share no queue with
// any others.
spec fn Row.is_section(self, head: Int, end: Int) -> Bool {
  @store.layout.has_item(head)
    and @store.layout.has(end)
    and head < end
    and @gates.spares(head, end)
    and (@store.layout.rank(head) == 0 or any gate in @gates.list { gate.head == head })
    and (@store.layout.rank(end) == @store.size or any gate in @gates.list { gate.head == end })
}

// Whether the gates before this number know where their heads have got to, and nothing else about
// the gates has changed.
spec fn Row.has_head_fronts(self, before: Gates, number: Int) -> Bool {
  @gates.stands_as(before) and every n, gate in @gates.list {
    gate.head == before.list[n].head
      and if n < number and @start_of_section(n) < @start_of_section(n + 1) {
        gate.head_front == @store.line.front(@start_of_section(n))
      } else {
        gate.head_front == before.list[n].head_front
      }
  }
}

// Whether the items between the ranks `head` and `done` have gone as far as they can. They had all
// gone `head_moved`, and the rest have now gone `moved`.
spec fn has_closed_up(
  before: Line,
  after: Line,
  head: Int,
  done: Int,
  head_moved: Int,
  moved: Int,
  distance: Int,
) -> Bool {
  after.has_same_lengths(before)
    and head_moved <= moved <= distance
    and every i in 0..=after.size() {
      total = head_moved + after.front(i) - before.front(i)
      if i <= head {
        total == head_moved
      } else if i < done {
        head_moved <= total <= moved and (total == distance or after.gap(i) == 0)
      } else {
        total == moved
      }
    }
}

// Whether a gate's section has gone as far as it can. All of it had gone `moved_ahead`.
spec fn Row.has_run_to_gate(
  self,
  before: Row<T>,
  number: Int,
  done: Int,
  moved_ahead: Int,
  moved: Int,
  distance: Int,
) -> Bool {
  require 0 <= number < before.gates.list.size

  gate = before.gates.list[number]
  head = before.start_of_section(number)
  line = @store.line
  line.has_same_lengths(before.store.line)
    and line.front(head) <= gate.position
    and @gates.list.size == before.gates.list.size
    and (every n, each in @gates.list {
      each.position == before.gates.list[n].position
        and each.head == before.gates.list[n].head
        and each.head_front
          == if n == number { line.front(head) } else { before.gates.list[n].head_front }
    })
    and every i in 0..=line.size() {
      total = moved_ahead + line.front(i) - before.store.line.front(i)
      if i < head {
        total == moved_ahead
      } else if i < done {
        0 <= total <= distance
          and (total == distance or line.gap(i) == 0 or line.front(i) == gate.position)
      } else {
        total == moved
      }
    }
}

// Whether the item at a place is now done, with the rest of its queue, which has this number.
spec fn Row.has_held_back(
  self,
  before: Row<T>,
  number: Int,
  place: Int,
  shortfall: Int,
  distance: Int,
) -> Bool {
  0 <= number < @queues.list.size
    and place < @queues.list[number].end
    and @is_advancing(@rank_behind(number), distance - shortfall, distance)
    and @store.has_same_values(before.store)
}

// Whether `next` is behind the item at a place, and any mark there is now right for this lag.
spec fn Row.has_marked_behind(
  self,
  before: Row<T>,
  place: Place,
  next: Place,
  lag: Distance,
) -> Bool {
  @store.layout.is_at(next, @store.layout.rank(place) + 1)
    and is_next(next, place)
    and @store.marks.size == before.store.marks.size
    and every c in 1..@store.marks.size {
      @store.marks[c]
        == if index_of(place) < c <= index_of(next) {
          @mark_for(@store.top_of(c), lag)
        } else {
          before.store.marks[c]
        }
    }
}

// The first item that isn't done can move, with all that's behind it, if it's in no queue with the
// item ahead.
proof fn head_moves_its_section<T: Owned>(
  before: Row<T>,
  after: Row<T>,
  done: Int,
  earlier: Int,
  moved: Int,
  distance: Int,
) {
  require before.is_advancing(done, earlier, distance), 0 <= moved <= distance
  require after.store.line.has_moved(before.store.line, done, moved - earlier)
  require done == 0 or every queue in before.queues.list {
    not before.store.layout.rank(queue.start) < done < before.store.layout.rank(queue.end)
  }

  require identical(after.store.layout, before.store.layout),
    after.store.marks == before.store.marks
  require identical(after.gates, before.gates), identical(after.queues, before.queues)
  require after.odometer == before.odometer
  claim after.is_advancing(done, moved, distance)
}

// An item is done once it's in a queue, and any mark behind it has been corrected.
proof fn item_is_held_back<T: Owned>(
  before: Row<T>,
  after: Row<T>,
  place: Place,
  next: Place,
  shortfall: Int,
  lag: Distance,
  distance: Int,
) {
  spec rank = before.store.layout.rank(place)

  require before.is_advancing(rank, distance - shortfall, distance),
    before.store.layout.has_item(place)
  require identical(after.store.layout, before.store.layout),
    identical(after.store.line, before.store.line)
  require after.odometer == before.odometer, after.has_marked_behind(before, place, next, lag)
  require every c in 1..after.store.layout.count() {
    after.queues.lag_of(c)
      == if index_of(place) < c <= index_of(next) { some(lag) } else { before.queues.lag_of(c) }
  }

  claim every c in 1..after.store.layout.count() {
    after.has_mark(
      c,
      after.store.top_of(c) + if after.store.layout.base(c) > rank + 1 { shortfall } else { 0 },
    )
  }
}

// `gates` and `line` are as they were before the advance.
proof fn section_is_carried<T: Owned>(
  before: Row<T>,
  after: Row<T>,
  gates: Gates,
  line: Line,
  number: Int,
  moved_ahead: Int,
  moved: Int,
  distance: Int,
) {
  spec head = before.start_of_section(number)
  spec end = before.start_of_section(number + 1)

  require 0 <= number < before.gates.list.size, head < end
  require gates.describes(before.store.layout, line), before.has_head_fronts(gates, number)
  require before.has_carried_to(line, head, moved_ahead, distance)
  require after.has_run_to_gate(before, number, end, moved_ahead, moved, distance)
  require identical(after.store.layout, before.store.layout)

  claim after.has_head_fronts(gates, number + 1)
  claim after.has_carried_to(line, end, moved, distance)

  heads_are_in_order(gates, before.store.layout, line)
  prove every i in 0..head { after.has_carried_item(line, i, distance) } by {
    prove before.has_carried_item(line, i, distance)
  }

  prove every i in head..end {
    gates.position_behind(number) < line.front(i)
      and after.store.line.front(i) <= gates.list[number].position
  }

  prove every i in head..end { after.has_carried_item(line, i, distance) }
}

// Once every item is done, only the entrance has to be moved back.
proof fn advance_is_tracked<T: Owned>(
  before: Row<T>,
  ahead: Row<T>,
  after: Row<T>,
  moved: Int,
  distance: Int,
) {
  spec size = before.store.size

  require before.is_valid(), identical(ahead.store.layout, before.store.layout)
  require ahead.is_advancing(size, moved, distance),
    ahead.has_carried_to(before.store.line, size, moved, distance)
  require ahead.has_head_fronts(before.gates, before.gates.list.size)
  require after.store.line.has_moved(ahead.store.line, size, -moved)
  require identical(after.store.layout, ahead.store.layout), after.store.marks == ahead.store.marks
  require identical(after.gates, ahead.gates), identical(after.queues, ahead.queues)
  require after.odometer == ahead.odometer

  claim after.is_valid() and after.store.line.has_same_lengths(before.store.line)
  claim every i in 0..size { after.has_carried_item(before.store.line, i, distance) }

  heads_are_in_order(before.gates, before.store.layout, before.store.line)
  prove every i in 0..size { after.has_carried_item(before.store.line, i, distance) } by {
    prove ahead.has_carried_item(before.store.line, i, distance)
  }

  prove every n, gate in after.gates.list {
    gate.describes(after.store.layout, after.store.line, after.gates.position_behind(n))
  } by {
    rank = after.start_of_section(n)
    prove rank == size or after.has_carried_item(before.store.line, rank, distance)
    prove rank == 0 or after.has_carried_item(before.store.line, rank - 1, distance)
  }

  prove after.has_sound_queues()
}
