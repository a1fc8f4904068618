// The terms that a lane's claims are written in. None of this is compiled. An index counts items as
// `items()` does, so item 0 is the nearest to the exit.

part of lane

pub spec fn Lane.start_of(self, index: Int) -> Int { @row.store.line.rear(index) }
pub spec fn Lane.end_of(self, index: Int) -> Int { @row.store.line.front(index) }
pub spec fn Lane.is_gate(self, position: Int) -> Bool { @row.gates.is_gate(position) }

pub spec fn Lane.value_of(self, index: Int) -> T {
  require 0 <= index < @size()

  @row.store.value_of(index) else never
}

// Where the free space ahead of an item ends, which is at the item ahead or else at the exit.
pub spec fn Lane.limit_of(self, index: Int) -> Int {
  if index == 0 { @length() } else { @start_of(index - 1) }
}

pub spec fn Lane.holds(self, index: Int, start: Int, end: Int, value: T) -> Bool {
  @start_of(index) == start and @end_of(index) == end and identical(@value_of(index), value)
}

pub spec fn Lane.overlaps(self, index: Int, start: Int, end: Int) -> Bool {
  max(start, @start_of(index)) < min(end, @end_of(index))
}

pub spec fn Lane.is_vacant(self, start: Int, end: Int) -> Bool {
  every i in 0..@size() { not @overlaps(i, start, end) }
}

pub spec fn Lane.has_gate_in(self, start: Int, end: Int) -> Bool {
  any position in start..end { @is_gate(position) }
}

// Whether a whole item would fit on start..end.
pub spec fn Lane.is_free(self, start: Int, end: Int) -> Bool {
  0 <= start and end <= @length() and @is_vacant(start, end) and not @has_gate_in(start + 1, end)
}

// Whether a reason is true of an item on start..end, and no reason that's listed before it is.
pub spec fn Lane.is_refused_as(self, reason: Refusal, start: Int, end: Int) -> Bool {
  is_on_lane = 0 <= start and end <= @length()
  match reason {
    :off_lane => not is_on_lane
    :occupied => is_on_lane and not @is_vacant(start, end)
    :across_gate => is_on_lane and @is_vacant(start, end) and @has_gate_in(start + 1, end)
  }
}

// Whether a list has exactly the items that overlap start..end, in order from item `first`.
pub spec fn Lane.lists_stretch(self, items: [Item<T>], first: Int, start: Int, end: Int) -> Bool {
  first + items.size <= @size()
    and (every i in 0..@size() {
      @overlaps(i, start, end) == (first <= i < first + items.size)
    })
    and every i, item in items { @holds(first + i, item.start, item.end, item.value) }
}

// Whether the items first..end are just as they were before, when their indexes were `offset`
// higher.
pub spec fn Lane.keeps(self, before: Lane<T>, first: Int, end: Int, offset: Int) -> Bool {
  every i in first..end {
    before.holds(i + offset, @start_of(i), @end_of(i), @value_of(i))
  }
}

pub spec fn Lane.has_same_items(self, other: Lane<T>) -> Bool {
  @length() == other.length() and @size() == other.size() and @keeps(other, 0, @size(), 0)
}

pub spec fn Lane.has_same_gates(self, other: Lane<T>) -> Bool {
  every position: Int { @is_gate(position) == other.is_gate(position) }
}

// Whether the items are as they were before, apart from a new one at this index.
pub spec fn Lane.has_gained(self, before: Lane<T>, index: Int) -> Bool {
  @size() == before.size() + 1
    and @keeps(before, 0, index, 0)
    and @keeps(before, index + 1, @size(), -1)
}

// Whether a distance would take an item's front past an open exit, with no gate on the way.
pub spec fn Lane.would_leave(self, index: Int, distance: Int) -> Bool {
  @end_of(index) + distance > @length() and not @has_gate_in(@end_of(index), @length() + 1)
}

pub spec fn Lane.departs_as(self, index: Int, item: Departed<T>, distance: Int) -> Bool {
  end = @length() + item.overshoot - distance
  @holds(index, end - item.length, end, item.value)
}

// The whole meaning of an advance: which items leave, and where each of the others ends up.
pub spec fn Lane.has_advanced(self, before: Lane<T>, distance: Int, exit: Exit) -> Bool {
  left = before.size() - @size()
  left >= 0
    and @length() == before.length()
    and @has_same_gates(before)
    and (every i in 0..before.size() {
      (i < left) == (exit == :open and before.would_leave(i, distance))
    })
    and every i in 0..@size() { @has_carried(i, before, i + left, distance) }
}

// Whether an item is unchanged, passed no gate, and went the whole distance unless it now touches
// something that blocks it.
pub spec fn Lane.has_carried(
  self,
  index: Int,
  before: Lane<T>,
  old_index: Int,
  distance: Int,
) -> Bool {
  old_end = before.end_of(old_index)
  end = @end_of(index)
  moved = end - old_end
  0 <= moved <= distance
    and before.holds(old_index, @start_of(index) - moved, old_end, @value_of(index))
    and not before.has_gate_in(old_end, end)
    and (moved == distance or end == @limit_of(index) or before.is_gate(end))
}
