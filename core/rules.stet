// What's always true of a row. None of this is compiled.

part of row

pub spec fn Row.is_valid(self) -> Bool {
  @store.layout.is_packed() and @is_tracked() and @has_marks_but(0)
}

spec fn Row.is_tracked(self) -> Bool { @is_tracked_in(@store.layout) }

// Whether the lengths and gaps add up, and all that the gates and queues remember is true.
spec fn Row.is_tracked_in(self, layout: Layout) -> Bool {
  @store.line.front(@store.size) == 0
    and @gates.describes(layout, @store.line)
    and @has_sound_queues_in(layout)
}

spec fn Row.has_sound_queues(self) -> Bool { @has_sound_queues_in(@store.layout) }

spec fn Row.has_sound_queues_in(self, layout: Layout) -> Bool {
  every queue in @queues.list {
    queue.describes(layout, @store.line)
      and queue.lag <= @odometer
      and @gates.spares(queue.start, queue.end)
  }
}

// The top that a chunk's mark stands for.
spec fn Row.marked_top(self, index: Int) -> Int {
  require 0 <= index < @store.marks.size

  @store.marks[index].number + @odometer - (@queues.lag_of(index) else 0)
}

// The mark that stands for a top, if it's relative to a queue that has this lag, or to none.
spec fn Row.mark_for(self, top: Int, lag: Distance?) -> Mark {
  Mark { number: top - @odometer + (lag else 0), is_queued: lag is not none }
}

// Whether a chunk's mark says so, if it's relative to a queue.
spec fn Row.is_flagged(self, index: Int) -> Bool {
  require 0 <= index < @store.marks.size

  @store.marks[index].is_queued or @queues.lag_of(index) is none
}

spec fn Row.has_mark(self, index: Int, top: Int) -> Bool {
  0 < index < @store.marks.size and @is_flagged(index) and @marked_top(index) == top
}

// Whether every chunk's mark is right, apart from this one's. The first chunk has none.
spec fn Row.has_marks_but(self, index: Int) -> Bool {
  every c in 1..@store.layout.count() { c == index or @has_mark(c, @store.top_of(c)) }
}

// Whether there's at most one queue for each gate, the exit and each chunk.
pub spec fn Row.has_few_queues(self) -> Bool {
  @queues.list.size <= @gates.list.size + 1 + @store.layout.count()
}

// Whether the items and the gates stand as they did, wherever they're now stored.
pub spec fn Row.stands_as(self, before: Row<T>) -> Bool {
  identical(@store.line, before.store.line)
    and @store.has_same_values(before.store)
    and @gates.stands_as(before.gates)
}

// Whether the row is valid, and the only change is that so many items have gone, from a rank on.
pub spec fn Row.has_lost(self, before: Row<T>, rank: Int, count: Int) -> Bool {
  @is_valid() and @store.has_lost(before.store, rank, count) and @gates.stands_as(before.gates)
}

pub spec fn Row.is_past_every_gate(self, rank: Int) -> Bool {
  rank < @store.size and every gate in @gates.list { gate.position < @store.line.front(rank) }
}

// Whether a list has exactly the items that overlap start..end, in order from the rank `first`.
pub spec fn Row.lists_stretch(self, items: [Item<T>], first: Int, start: Int, end: Int) -> Bool {
  @store.lists(items, first) and every i in 0..@store.size {
    (max(start, @store.line.rear(i)) < min(end, @store.line.front(i)))
      == (first <= i < first + items.size)
  }
}
