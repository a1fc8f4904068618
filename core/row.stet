// Where the items are, stored as their lengths and the gaps between them. No position is stored, so
// any run of items can be moved by changing the two gaps at its ends.
//
// Positions run from 0 at the entrance to the row's length at the exit. Items are numbered the
// other way, so item 0 is the nearest to the exit.

pub type Distance = Int where it >= 0
pub type Length = Int where it >= 1

pub type Row {
  pub readonly length: Length,
  pub readonly lengths: Deque<Length>,

  // The free space ahead of each item, and then one more gap, which reaches back to the entrance.
  pub readonly gaps: Deque<Distance>,
}

// One of the gaps, which may be empty. Item `index` is just behind it, unless it's the last gap.
pub data Gap { index: Size, start: Distance, end: Distance }

pub fn Row.new(length: Length) -> Row {
  Row { length, lengths: Deque(), gaps: Deque<Distance>.of([length]) }
}

pub fn Row.size(self) -> Size { @lengths.size }

// Returns the gap that parts the items whose fronts are past a position from the rest. It walks in
// from both ends at once, since the end that's nearer may have far more items in the way.
pub fn Row.gap_at(self, position: Distance) -> Gap {
  var first = 0, end: Int = @length
  var last: Int = @size(), start = 0
  loop {
    first_front = end - @gaps[first]
    if first_front <= position { return Gap { index: first, start: first_front, end } }
    end = first_front - @lengths[first]
    first += 1

    last_front = start + @gaps[last] + @lengths[last - 1]
    if last_front > position { return Gap { index: last, start, end: start + @gaps[last] } }
    start = last_front
    last -= 1
  }
}

// Puts an item inside a gap, which becomes the two gaps around it.
pub fn Row.insert(edit self, gap: Gap, start: Distance, length: Length) {
  @gaps[gap.index] = start - gap.start
  @gaps.insert(gap.index, gap.end - start - length)
  @lengths.insert(gap.index, length)
}

// Takes an item out. Its space and the gaps around it become one gap.
pub fn Row.remove(edit self, index: Size) {
  freed = @gaps.remove(index) + @lengths.remove(index)
  @gaps[index] += freed
}

// Moves the items first..end forward together. The gap ahead of the first must have room for that.
pub fn Row.slide(edit self, first: Size, end: Size, distance: Distance) {
  @gaps[first] -= distance
  @gaps[end] += distance
}
