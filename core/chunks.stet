// A row's chunks, beginning with the nearest to the exit. There's always at least one, and each of
// the others has a mark to search by.

import ./chunk { Chunk, Distance, Length, capacity }

pub type Chunks<T: Owned> {
  // Items leave from this one, so it's kept a step closer than the rest.
  first: Box<Chunk<T>>,

  // The entry for the chunk at an index is at `unused + index`. Up to index 0 they have no chunk,
  // so that losing the first one doesn't move all the others.
  entries: List<Entry<T>>,
  unused: Size = 0,
}
  claim @unused < @entries.size
  claim every i in @unused + 1..@entries.size { @entries[i].chunk is not none }

type Entry<T: Owned> { mark: Int = 0, chunk: Box<Chunk<T>>? = none }

pub fn Chunks.new() -> Chunks<T> {
  claim result.count() == 1 and result.chunk(0).end == 0

  Chunks { first: Chunk<T>.empty(), entries: [Entry<T> {}] }
}

pub inline fn Chunks.size(self) -> Size { @entries.size - @unused }

pub inline fn Chunks.mark(self, index: Size) -> Int {
  proved require index < @count()

  @entries[@unused + index].mark
}

pub inline fn Chunks.set_mark(edit self, index: Size, mark: Int) {
  proved require index < @count()

  @entries[@unused + index].mark = mark
}

// This can miss, since a guard inside a function that lends a place can't be proved from claims.
pub inline fn Chunks.get(self, index: Size) -> edit Box<Chunk<T>>? {
  if index == 0 { return @first }
  edit entry = try @entries.get(@unused + index)
  entry.chunk
}

pub inline fn Chunks.set_gap(edit self, index: Size, slot: Size, gap: Distance) {
  proved require index < @count() and slot < capacity
  claim @has_only_changed(old self, index)
    and @chunk(index).has_new_gap((old self).chunk(index), slot, gap)

  edit chunk = @get(index) else never
  chunk.set_gap(slot, gap)
}

pub inline fn Chunks.insert_item(
  edit self,
  index: Size,
  slot: Size,
  gap: Distance,
  length: Length,
  take value: T,
) {
  proved require index < @count() and slot <= @chunk(index).end < capacity
  claim @has_only_changed(old self, index)
    and @chunk(index).has_gained((old self).chunk(index), slot)
  claim @chunk(index).holds(slot, gap, length, value)

  edit chunk = @get(index) else never
  chunk.insert(slot, gap, length, value)
}

pub inline fn Chunks.remove_item(edit self, index: Size, slot: Size) -> T {
  proved require index < @count()
    and slot < @chunk(index).end
    and @chunk(index).value_in(slot) is not none
  claim @has_only_changed(old self, index) and @chunk(index).has_lost((old self).chunk(index), slot)
  claim identical((old self).chunk(index).value_in(slot), some(result))

  edit chunk = @get(index) else never
  chunk.remove(slot)
}

// Adds a chunk behind another. The caller has to set its mark.
pub fn Chunks.insert_behind(edit self, index: Size, take chunk: Box<Chunk<T>>) {
  proved require index < @count()
  claim @count() == (old self).count() + 1 and identical(@chunk(index + 1), chunk.value)
  claim @keeps(old self, 0, index + 1, 0) and @keeps(old self, index + 2, @count(), -1)

  @entries.insert(@unused + index + 1, Entry { chunk })
}

pub fn Chunks.remove_behind(edit self, index: Size) -> Box<Chunk<T>> {
  proved require index + 1 < @count()
  claim @count() == (old self).count() - 1 and identical(result.value, (old self).chunk(index + 1))
  claim @keeps(old self, 0, index + 1, 0) and @keeps(old self, index + 1, @count(), 1)

  @entries.remove(@unused + index + 1).chunk else never
}

pub fn Chunks.remove_first(edit self) {
  proved require @count() > 1
  claim @count() == (old self).count() - 1 and @keeps(old self, 0, @count(), 1)

  @unused += 1
  @first = @entries[@unused].chunk.take() else never
  if @unused > (@entries.size - @unused) / 4 {
    @entries.remove_range(0, @unused)
    @unused = 0
  }
}

// Returns an index whose mark is above a number, or is the first, and where the next mark isn't.
//
// It walks in long strides and then in shorter ones. Callers tend to ask about the same positions
// on every tick, so these branches are predicted, where a binary search would wait for each load.
pub inline fn Chunks.last_above(self, number: Int) -> Size {
  claim result < @count() and (result + 1 == @count() or @mark_of(result + 1) <= number)

  entries = @entries[@unused..]
  var index = 0
  if entries.size > 1024 { index = 64 * last_group_above(entries, number) }
  while index + 64 < entries.size and entries[index + 64].mark > number { index += 64 }
  while index + 8 < entries.size and entries[index + 8].mark > number { index += 8 }
  while index + 1 < entries.size and entries[index + 1].mark > number { index += 1 }
  index
}

// Does the same by a binary search, among every 64th mark.
fn last_group_above<T: Owned>(entries: [Entry<T>], number: Int) -> Size {
  claim result == 0 or 64 * result < entries.size

  var group = 0, count = entries.size / 64
  while count > 1 {
    half = count / 2
    if entries[64 * (group + half)].mark > number { group += half }
    count -= half
  }

  group
}

// The terms that the claims are written in.

pub spec fn Chunks.count(self) -> Int { @entries.size - @unused }

pub spec fn Chunks.chunk(self, index: Int) -> Chunk<T> {
  if 0 < index < @count() and @entries[@unused + index].chunk is some(chunk) {
    chunk.value
  } else {
    @first.value
  }
}

pub spec fn Chunks.mark_of(self, index: Int) -> Int {
  if 0 <= index < @count() { @entries[@unused + index].mark } else { 0 }
}

// Whether the chunks first..end and their marks are as they were before, when their indexes were
// `offset` higher.
pub spec fn Chunks.keeps(self, before: Chunks<T>, first: Int, end: Int, offset: Int) -> Bool {
  every c in first..end {
    identical(@chunk(c), before.chunk(c + offset)) and @mark_of(c) == before.mark_of(c + offset)
  }
}

// Whether the marks, and all the chunks but one, are as they were before.
pub spec fn Chunks.has_only_changed(self, before: Chunks<T>, index: Int) -> Bool {
  @count() == before.count() and every c in 0..@count() {
    @mark_of(c) == before.mark_of(c) and (c == index or identical(@chunk(c), before.chunk(c)))
  }
}
