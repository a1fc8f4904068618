// Why the gates, the queues and the marks are still right after an item has come or gone.

part of row

// Whether a store has a new item at a place.
spec fn Row.is_before_insertion(self, after: Store<T>, place: Place) -> Bool {
  rank = @store.layout.rank(place)
  @is_tracked()
    and @store.layout.has(place)
    and rank >= 0
    and @store.layout.is_packed_but(index_of(place))
    and (rank > 0 or @store.first == 0)
    and after.line.has_gained(@store.line, rank)
    and after.layout.has_raised(@store.layout, index_of(place) + 1, 1)
}

proof fn queues_can_follow_insertion<T: Owned>(before: Row<T>, after: Store<T>, place: Place) {
  require before.is_before_insertion(after, place)
  claim every queue in before.queues.list { not queue.start < place < queue.end }
  claim before.queues.can_follow(:inserted(place))
}

proof fn insertion_is_tracked<T: Owned>(before: Row<T>, after: Row<T>, place: Place) {
  spec rank = before.store.layout.rank(place)

  require before.is_before_insertion(after.store, place), before.has_marks_but(0)
  require after.odometer == before.odometer, after.store.marks == before.store.marks
  require after.gates.has_noted_insertion(before.gates, place, after.store.line.front(rank))
  require after.queues.has_followed(before.queues, :inserted(place))

  claim after.is_valid()

  insertion_raises_ranks(before.store.layout, after.store.layout, place)
  queues_can_follow_insertion(before, after.store, place)
  prove after.gates.describes(after.store.layout, after.store.line)
  prove every queue in after.queues.list { queue.describes(after.store.layout, after.store.line) }
  prove after.has_sound_queues()
  prove every c in 1..after.store.layout.count() {
    after.queues.lag_of(c) == before.queues.lag_of(c)
  } by {
    same_cover_has_same_lag(before.queues, after.queues, c, c)
  }

  prove every c in 1..after.store.layout.count() { after.store.top_of(c) == before.store.top_of(c) }
}

// Whether a store has lost the item at a place, which no queue had.
spec fn Row.is_before_removal(self, after: Store<T>, place: Place, next: Place) -> Bool {
  @is_tracked()
    and (every queue in @queues.list { not queue.start <= place < queue.end })
    and after.line.has_lost(@store.line, @store.layout.rank(place), 1)
    and after.layout.has_lost(@store.layout, place, next)
}

proof fn removal_is_tracked<T: Owned>(before: Row<T>, after: Row<T>, place: Place, behind: Place) {
  spec rank = before.store.layout.rank(place)
  spec next = if index_of(behind) == index_of(place) { place } else { behind }
  spec unsure = if index_of(behind) > index_of(place) { index_of(behind) } else { 0 }

  require before.is_before_removal(after.store, place, next), before.has_marks_but(unsure)
  require before.store.layout.is_packed(), before.store.layout.is_at(behind, rank + 1)
  require is_next(behind, place)
  require after.store.layout.has_raised(before.store.layout, index_of(place) + 1, -1)
  require after.odometer == before.odometer, after.store.marks == before.store.marks
  require after.gates.has_noted_removal(
    before.gates,
    place,
    before.store.line.front(rank),
    next,
    after.store.line.front(rank),
  )
  require after.queues.has_followed(before.queues, :removed(place, next))

  claim after.is_tracked() and after.has_marks_but(unsure)

  prove after.gates.describes(after.store.layout, after.store.line)
  prove every queue in after.queues.list { queue.describes(after.store.layout, after.store.line) }
  prove after.has_sound_queues()
  prove every c in 1..after.store.layout.count() {
    if c != unsure { after.queues.lag_of(c) == before.queues.lag_of(c) }
  } by {
    same_cover_has_same_lag(before.queues, after.queues, c, c)
  }

  prove every c in 1..after.store.layout.count() {
    c == unsure or after.store.top_of(c) == before.store.top_of(c)
  }
}

// An item that leaves by the exit changes no place, so there's nothing for the others to note.
proof fn departure_is_tracked<T: Owned>(before: Row<T>, after: Row<T>) {
  require before.is_valid(), before.is_past_every_gate(0)
  require after.store.line.has_lost(before.store.line, 0, 1)
  require after.store.layout.has_raised(before.store.layout, 0, -1), after.store.layout.base(1) > 0
  require after.odometer == before.odometer, after.store.marks == before.store.marks
  require identical(after.gates, before.gates), identical(after.queues, before.queues)
  claim after.is_valid()

  departure_lowers_ranks(before.store.layout, after.store.layout)
  prove after.gates.describes(after.store.layout, after.store.line)
}
