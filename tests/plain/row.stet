// Where the items are, stored as their lengths and the gaps between them. No position is stored, so
// any run of items can be moved by changing the two gaps at its ends.
//
// Positions run from 0 at the entrance to the row's length at the exit. Items are numbered the
// other way, so item 0 is the nearest to the exit.

pub type Distance = Int where it >= 0
pub type Length = Int where it >= 1

pub type Row {
  pub readonly length: Length,
  pub readonly lengths: Deque<Length>,

  // The free space ahead of each item, and then one more gap, which reaches back to the entrance.
  pub readonly gaps: Deque<Distance>,
}
  claim @gaps.size == @lengths.size + 1
  claim @lengths.items().sum() + @gaps.items().sum() == @length

// One of the gaps, which may be empty. Item `index` is just behind it, unless it's the last gap.
pub data Gap { index: Size, start: Distance, end: Distance }

pub fn Row.new(length: Length) -> Row {
  claim result.length == length and result.size() == 0

  Row { length, lengths: Deque(), gaps: Deque<Distance>.of([length]) }
}

pub fn Row.size(self) -> Size { @lengths.size }

// Returns the gap that parts the items whose fronts are past a position from the rest. It walks in
// from both ends at once, since the end that's nearer may have far more items in the way.
pub fn Row.gap_at(self, position: Distance) -> Gap {
  claim @has(result) and @parts_at(result.index, position)

  proof is_in_order(self)
  var first = 0, end: Int = @length
  var last: Int = @size(), start = 0
  loop {
    invariant 0 <= first <= last <= @size()
    invariant end == @gap_end(first) and start == @front(last) and start <= position
    invariant first == 0 or @front(first - 1) > position
    decreases last - first

    first_front = end - @gaps[first]
    if first_front <= position { return Gap { index: first, start: first_front, end } }
    end = first_front - @lengths[first]
    first += 1

    last_front = start + @gaps[last] + @lengths[last - 1]
    if last_front > position { return Gap { index: last, start, end: start + @gaps[last] } }
    start = last_front
    last -= 1
  }
}

// Puts an item inside a gap, which becomes the two gaps around it.
pub fn Row.insert(edit self, gap: Gap, start: Distance, length: Length) {
  proved require @has(gap) and gap.start <= start and start + length <= gap.end
  claim @has_gained(old self, gap.index)
  claim @rear(gap.index) == start and @front(gap.index) == start + length

  @gaps[gap.index] = start - gap.start
  prove @lengths.items().sum() + @gaps.items().sum() + gap.end - start == @length
  @gaps.insert(gap.index, gap.end - start - length)
  @lengths.insert(gap.index, length)
  prove @lengths.items().sum() + @gaps.items().sum() == @length
  proof {
    moves_as_one(old self, self, 0, gap.index, 0)
    moves_as_one(old self, self, gap.index + 1, @size() + 1, -1)
    is_in_order(old self)
    is_in_order(self)
  }
}

// Takes an item out. Its space and the gaps around it become one gap.
pub fn Row.remove(edit self, index: Size) {
  proved require index < @size()
  claim @has_lost(old self, index, index + 1)

  freed = @gaps.remove(index) + @lengths.remove(index)
  prove @lengths.items().sum() + @gaps.items().sum() + freed == @length
  @gaps[index] += freed
  prove @lengths.items().sum() + @gaps.items().sum() == @length
  proof {
    moves_as_one(old self, self, 0, index, 0)
    moves_as_one(old self, self, index, @size() + 1, 1)
    is_in_order(old self)
    is_in_order(self)
  }
}

// Moves the items first..end forward together. The gap ahead of the first must have room for that.
pub fn Row.slide(edit self, first: Size, end: Size, distance: Distance) {
  proved require first < end <= @size() and distance <= @gaps[first]
  claim @length == old @length and @lengths == old @lengths
  claim @gaps[first] == old @gaps[first] - distance
  claim every i in 0..=@size() { i == first or i == end or @gaps[i] == old @gaps[i] }
  claim every i in 0..=@size() {
    @front(i) == (old self).front(i) + if first <= i < end { distance } else { 0 }
  }

  @gaps[first] -= distance
  @gaps[end] += distance
}

// The claims are written in terms of these positions, which the code never stores.

pub spec fn Row.gap_end(self, index: Int) -> Int {
  opaque

  @length - @gaps.items()[..index].sum() - @lengths.items()[..index].sum()
}

// Where an item's front is. One past the last item, that's the entrance.
pub spec fn Row.front(self, index: Int) -> Int { @gap_end(index) - @gaps[index] }

pub spec fn Row.rear(self, index: Int) -> Int { @front(index) - @lengths[index] }

pub spec fn Row.has(self, gap: Gap) -> Bool {
  gap.index <= @size() and gap.start == @front(gap.index) and gap.end == @gap_end(gap.index)
}

// Whether the items before this index are exactly those whose fronts are past a position.
pub spec fn Row.parts_at(self, index: Int, position: Int) -> Bool {
  0 <= index <= @size() and every i in 0..=@size() { (i < index) == (@front(i) > position) }
}

// Whether the items first..end stand as they did before, when their indexes were `offset` higher.
// The range may include the entrance.
pub spec fn Row.keeps(self, before: Row, first: Int, end: Int, offset: Int) -> Bool {
  every i in first..end {
    @front(i) == before.front(i + offset)
      and (i == @size() or @lengths[i] == before.lengths[i + offset])
      and (i == first or @gaps[i] == before.gaps[i + offset])
  }
}

// Whether the only change is a new item at this index.
pub spec fn Row.has_gained(self, before: Row, index: Int) -> Bool {
  @length == before.length
    and @size() == before.size() + 1
    and 0 <= index < @size()
    and before.gaps[index] > 0
    and @keeps(before, 0, index, 0)
    and @keeps(before, index + 1, @size() + 1, -1)
}

// Whether the only change is that the items first..end have gone.
pub spec fn Row.has_lost(self, before: Row, first: Int, end: Int) -> Bool {
  @length == before.length
    and @size() == before.size() - (end - first)
    and 0 <= first <= end <= before.size()
    and @keeps(before, 0, first, 0)
    and @keeps(before, first, @size() + 1, end - first)
}

// Items that have kept their lengths and the gaps between them have all moved by the same distance.
proof fn moves_as_one(before: Row, after: Row, first: Int, end: Int, offset: Int) {
  require 0 <= first <= end <= after.size() + 1,
    0 <= first + offset,
    end + offset <= before.size() + 1
  require every i in first + 1..end {
    after.gaps[i] == before.gaps[i + offset]
      and after.lengths[i - 1] == before.lengths[i - 1 + offset]
  }

  claim every i in first..end {
    after.front(i) - before.front(i + offset) == after.front(first) - before.front(first + offset)
  }

  decreases end

  if end > first + 1 {
    moves_as_one(before, after, first, end - 1, offset)
    prove after.gap_end(end - 1) == after.rear(end - 2)
  }
}

// Every item is on the lane, and wholly behind those before it.
pub proof fn is_in_order(row: Row) {
  claim row.gap_end(0) == row.length and row.front(row.size()) == 0
  claim every i in 1..=row.size() { row.gap_end(i) == row.rear(i - 1) }
  claim every i in 0..=row.size() {
    every j in 0..i { row.gap_end(i) <= row.rear(j) }
  }

  claim every i in 0..=row.size() { 0 <= row.front(i) and row.gap_end(i) <= row.length }
}
