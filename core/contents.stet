// What a store's chunks hold, and the other terms that its claims are written in. None of this is
// compiled.

part of store

pub spec data Mark { number: Int = 0, is_queued: Bool = false }

spec fn mark_in<T: Owned>(chunks: Chunks<T>, index: Int) -> Mark {
  Mark { number: chunks.mark_of(index), is_queued: chunks.chunk(index).has_queued_mark }
}

// A user who edits a value has to prove these two again. So they aren't opaque, and read no value.

spec fn has_marks<T: Owned>(chunks: Chunks<T>, marks: [Mark]) -> Bool {
  every c in 1..marks.size { marks[c] == mark_in(chunks, c) }
}

spec fn has_items<T: Owned>(chunks: Chunks<T>, layout: Layout, line: Line) -> Bool {
  every c in 0..layout.count() { is_shape(chunks.chunk(c).shape(), layout, line, c) }
}

// Whether a chunk at this index has the gaps and lengths that it should.
spec fn is_shape(shape: Shape, layout: Layout, line: Line, index: Int) -> Bool {
  opaque

  shape.end == layout.end_of(index)
    and every s in 0..shape.end { has_measures(shape, s, line, layout.base(index) + s) }
}

// Whether a slot has the gap and the length of the item at a rank. The first item's gap isn't kept
// in its slot, and one that has left takes no space.
spec fn has_measures(shape: Shape, slot: Int, line: Line, rank: Int) -> Bool {
  shape.gap_in(slot) == (if rank > 0 { line.gap(rank) } else { 0 })
    and shape.length_in(slot) == (if rank >= 0 { line.length_of(rank) } else { 0 })
}

spec fn has_value<T: Owned>(chunk: Chunk<T>, slot: Int, rank: Int) -> Bool {
  rank < 0 or chunk.value_in(slot) is not none
}

// Whether a chunk holds the items that it should at this index.
spec fn is_part<T: Owned>(chunk: Chunk<T>, layout: Layout, line: Line, index: Int) -> Bool {
  is_shape(chunk.shape(), layout, line, index)
    and every s in 0..chunk.end { has_value(chunk, s, layout.base(index) + s) }
}

spec fn is_item<T: Owned>(chunk: Chunk<T>, slot: Int, line: Line, rank: Int) -> Bool {
  has_measures(chunk.shape(), slot, line, rank) and has_value(chunk, slot, rank)
}

spec fn value_in<T: Owned>(chunks: Chunks<T>, layout: Layout, rank: Int) -> T? {
  opaque

  index = layout.index_for(rank)
  chunks.chunk(index).value_in(rank - layout.base(index))
}

pub spec fn Store.value_of(self, rank: Int) -> T? { value_in(@chunks, @layout, rank) }

pub proof fn items_have_values<T: Owned>(store: Store<T>, rank: Int) {
  about store.value_of(rank)
  claim if 0 <= rank < store.size { store.value_of(rank) is not none }

  if 0 <= rank < store.size {
    index = store.layout.index_for(rank)
    slot_has_item(store, index, rank - store.layout.base(index))
  }
}

pub spec fn Store.holds(self, rank: Int, start: Int, end: Int, value: T) -> Bool {
  @line.rear(rank) == start and @line.front(rank) == end and identical(@value_of(rank), some(value))
}

// Whether a list has the items from a rank on.
pub spec fn Store.lists(self, items: [Item<T>], rank: Int) -> Bool {
  rank + items.size <= @size
    and every i, item in items { @holds(rank + i, item.start, item.end, item.value) }
}

pub spec fn Store.has_same_values(self, before: Store<T>) -> Bool {
  every i in 0..@size { identical(@value_of(i), before.value_of(i)) }
}

pub spec fn Store.has_gained(self, before: Store<T>, rank: Int) -> Bool {
  @line.has_gained(before.line, rank) and every i in 0..@size {
    i == rank or identical(@value_of(i), before.value_of(if i < rank { i } else { i - 1 }))
  }
}

pub spec fn Store.has_lost(self, before: Store<T>, rank: Int, count: Int) -> Bool {
  @line.has_lost(before.line, rank, count) and every i in 0..@size {
    identical(@value_of(i), before.value_of(if i < rank { i } else { i + count }))
  }
}

pub spec fn Store.has_gap(self, gap: Gap) -> Bool {
  rank = @layout.rank(gap.place)
  @layout.has(gap.place)
    and rank >= 0
    and gap.start == @line.front(rank)
    and gap.end == @line.top(rank)
}

pub spec fn Store.rank_of(self, spot: Spot) -> Int { @layout.base(spot.index) + spot.slot }

pub spec fn Store.has_spot(self, spot: Spot) -> Bool {
  spot.index < @layout.count()
    and spot.slot < @layout.end_of(spot.index)
    and @rank_of(spot) >= 0
    and spot.front == @line.front(@rank_of(spot))
}

// Whether an item is the first whose rear isn't past a position. If none is, that's the entrance.
pub spec fn Store.is_first_behind(self, rank: Int, position: Int) -> Bool {
  (rank == 0 or position < @line.top(rank)) and (rank == @size or @line.rear(rank) <= position)
}

// Where the space that a chunk covers ends, on the side of the exit.
pub spec fn Store.top_of(self, index: Int) -> Int {
  if index == 0 { @length - @lead } else { @line.top(@layout.base(index)) }
}

// Whether a place's chunk has no vacant slots at its start, and no other chunk is empty.
pub spec fn Store.can_edit(self, place: Place) -> Bool {
  (chunk_of(place) > 0 or @first == 0) and @layout.is_packed_but(chunk_of(place))
}

proof fn chunk_has_items<T: Owned>(store: Store<T>, index: Int) {
  require 0 <= index < store.layout.count()
  claim is_part(store.chunks.chunk(index), store.layout, store.line, index)
}

proof fn slot_has_item<T: Owned>(store: Store<T>, index: Int, slot: Int) {
  require 0 <= index < store.layout.count()

  spec chunk = store.chunks.chunk(index)
  spec rank = store.layout.base(index) + slot
  claim chunk.end == store.layout.end_of(index)
  claim if 0 <= slot < chunk.end {
    is_item(chunk, slot, store.line, rank)
      and (rank < 0 or identical(store.value_of(rank), chunk.value_in(slot)))
  }

  chunk_has_items(store, index)
}

proof fn place_has_item<T: Owned>(store: Store<T>, place: Place) {
  require store.layout.has(place)

  spec chunk = store.chunks.chunk(index_of(place))
  spec rank = store.layout.rank(place)
  claim chunk.end == store.layout.end_of(index_of(place))
  claim rank == store.layout.base(index_of(place)) + slot_of(place)
  claim slot_of(place) <= chunk.end and (slot_of(place) == chunk.end) == (rank == store.size)
  claim if 0 <= rank < store.size {
    is_item(chunk, slot_of(place), store.line, rank)
      and identical(store.value_of(rank), chunk.value_in(slot_of(place)))
  }
}

// Adding up a chunk's gaps and lengths gives its items' positions.
proof fn depths_match<T: Owned>(store: Store<T>, index: Int, slot: Int) {
  require 0 <= index < store.layout.count(), 0 <= slot <= store.layout.end_of(index)
  require store.layout.is_packed()

  spec rank = store.layout.base(index) + slot
  claim store.chunks.chunk(index).depth_of(slot)
    == if rank > 0 { store.top_of(index) - store.line.top(rank) } else { 0 }

  decreases slot

  if slot > 0 { depths_match(store, index, slot - 1) }
}

// Whether a slot holds the item that was in another. It may have been given a new gap.
spec fn has_kept<T: Owned>(
  chunk: Chunk<T>,
  slot: Int,
  was: Chunk<T>,
  old_slot: Int,
  is_regapped: Bool,
  gap: Int,
) -> Bool {
  chunk.gap_in(slot) == (if is_regapped { gap } else { was.gap_in(old_slot) })
    and chunk.length_in(slot) == was.length_in(old_slot)
    and identical(chunk.value_in(slot), was.value_in(old_slot))
}

// Whether the only chunks that have changed are these two.
spec fn has_only_changed<T: Owned>(
  before: Chunks<T>,
  after: Chunks<T>,
  one: Int,
  other: Int,
) -> Bool {
  every c in 0..before.count() {
    c == one or c == other or identical(after.chunk(c), before.chunk(c))
  }
}

proof fn insertion_keeps_items<T: Owned>(
  before: Store<T>,
  chunks: Chunks<T>,
  layout: Layout,
  line: Line,
  place: Place,
) {
  spec index = index_of(place)
  spec slot = slot_of(place)
  spec rank = before.layout.rank(place)
  spec chunk = chunks.chunk(index)
  spec was = before.chunks.chunk(index)

  require before.layout.has(place), rank >= 0
  require line.has_gained(before.line, rank), layout.has_raised(before.layout, index + 1, 1)
  require has_only_changed(before.chunks, chunks, index, index), chunk.end == was.end + 1
  require is_item(chunk, slot, line, rank), chunk.keeps(was, 0, slot, 0)
  require every s in slot + 1..chunk.end {
    has_kept(chunk, s, was, s - 1, s == slot + 1, line.gap(rank + 1))
  }

  claim has_items(chunks, layout, line)
  claim identical(value_in(chunks, layout, rank), chunk.value_in(slot))
  claim every i in 0..line.size() {
    i == rank
      or identical(value_in(chunks, layout, i), before.value_of(if i < rank { i } else { i - 1 }))
  }

  place_has_item(before, place)
  prove is_part(chunk, layout, line, index) by { chunk_has_items(before, index) }
  prove every c in 0..layout.count() {
    c == index or is_part(chunks.chunk(c), layout, line, c)
  } by {
    chunk_has_items(before, c)
  }
}

proof fn removal_keeps_items<T: Owned>(
  before: Store<T>,
  chunks: Chunks<T>,
  layout: Layout,
  line: Line,
  place: Place,
  behind: Place,
) {
  spec index = index_of(place)
  spec slot = slot_of(place)
  spec rank = before.layout.rank(place)
  spec gap = if rank > 0 { line.gap(rank) } else { 0 }
  spec chunk = chunks.chunk(index)
  spec was = before.chunks.chunk(index)
  spec next = chunks.chunk(index + 1)
  spec next_was = before.chunks.chunk(index + 1)

  require before.layout.has_item(place),
    before.layout.is_at(behind, rank + 1),
    before.layout.is_packed()
  require is_next(behind, place)
  require line.has_lost(before.line, rank, 1), layout.has_raised(before.layout, index + 1, -1)
  require has_only_changed(before.chunks, chunks, index, index_of(behind))
  require chunk.end == was.end - 1, chunk.keeps(was, 0, slot, 0)
  require every s in slot..chunk.end { has_kept(chunk, s, was, s + 1, s == slot, gap) }
  require if index_of(behind) > index {
    next.end == next_was.end
      and every s in 0..next.end { has_kept(next, s, next_was, s, s == 0, gap) }
  }

  claim has_items(chunks, layout, line)
  claim every i in 0..line.size() {
    identical(value_in(chunks, layout, i), before.value_of(if i < rank { i } else { i + 1 }))
  }

  place_has_item(before, place)
  place_has_item(before, behind)
  prove is_part(chunk, layout, line, index) by { chunk_has_items(before, index) }
  prove if index_of(behind) > index { is_part(next, layout, line, index + 1) } by {
    chunk_has_items(before, index + 1)
  }

  prove every c in 0..layout.count() {
    index <= c <= index_of(behind) or is_part(chunks.chunk(c), layout, line, c)
  } by {
    chunk_has_items(before, c)
    prove c <= index_of(behind) or before.layout.base(c) > rank + 1
  }

  prove every i in 0..line.size() {
    identical(value_in(chunks, layout, i), before.value_of(if i < rank { i } else { i + 1 }))
  } by {
    c = layout.index_for(i)
    s = i - layout.base(c)
    slot_has_item(before, c, if c == index and s >= slot { s + 1 } else { s })
    unfold value_in(chunks, layout, i)
  }
}
