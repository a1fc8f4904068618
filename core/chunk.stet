// A run of neighboring items: each one's value, its length, and the gap ahead of it. Slot 0 is the
// nearest to the exit.

// With 8-byte values, a chunk of this many just fills one of the allocator's block sizes.
pub const capacity = 92

expect capacity % 4 == 0  // A search reads four slots at a time.

const ones: u64 = 0x0001_0001_0001_0001
const low_bytes = 0xff * ones
const high_bits = 0x8000 * ones

pub type Distance = Int where it >= 0
pub type Length = Int where it >= 1

pub type Chunk<T: Owned> {
  // Replaces `narrow`, with the same layout, from when a number doesn't fit in a byte.
  wide: Box<[Int; 2 * capacity]>? = none,

  // The slot after the last item's.
  pub readonly end: u8 = 0,

  // Whether the chunk's mark is relative to a queue. Only the row uses this.
  pub has_queued_mark: Bool = false,

  // Two numbers for each slot, which are its gap and its length.
  narrow: [u8; 2 * capacity] = [0; 2 * capacity],
  values: [T?; capacity],
}

// A slot, and how far its item's front is behind the start of the chunk's first gap.
pub data Found { slot: Size, depth: Distance }

pub fn Chunk.empty() -> Box<Chunk<T>> { Box.of(Chunk<T> { values: [none; capacity] }) }

pub inline fn Chunk.gap(self, slot: Size) -> Distance { @number(2 * slot) }
pub inline fn Chunk.length(self, slot: Size) -> Length { @number(2 * slot + 1) }
pub inline fn Chunk.set_gap(edit self, slot: Size, gap: Distance) { @set_number(2 * slot, gap) }

pub inline fn Chunk.value(self, slot: Size) -> edit T {
  @values[slot] else panic("the slot is vacant")
}

pub inline fn Chunk.prefetch(self, slot: Size) {
  @narrow.prefetch(2 * slot)
  @values.prefetch(slot)
}

inline fn Chunk.number(self, index: Int) -> Int {
  if @wide is some(wide) { wide[index] } else { @narrow[index] }
}

inline fn Chunk.set_number(edit self, index: Int, number: Distance) {
  if @wide is none and u8.of(number) is some(byte) {
    @narrow[index] = byte
  } else {
    @set_wide_number(index, number)
  }
}

fn Chunk.set_wide_number(edit self, index: Int, number: Distance) {
  if @wide is none {
    var wide = Box.of([0; 2 * capacity])
    for at in 0..2 * capacity { wide[at] = @narrow[at] }
    @wide = wide
  }

  if edit @wide is some(wide) { wide[index] = number }
}

// Moves the items from one slot on, so that they begin at another, which has to be vacant.
pub fn Chunk.shift(edit self, from: Size, to: Size) {
  count = @end - from
  if edit @wide is some(wide) {
    wide.copy_items(2 * from, 2 * to, 2 * count)
  } else {
    @narrow.copy_items(2 * from, 2 * to, 2 * count)
  }

  if to < from {
    for i in 0..count { @values[to + i] = @values[from + i].take() }
  } else {
    for i in reverse 0..count { @values[to + i] = @values[from + i].take() }
  }

  @end = u8(to + count)
}

inline fn Chunk.fill(edit self, slot: Size, gap: Distance, length: Length, take value: T) {
  @set_number(2 * slot, gap)
  @set_number(2 * slot + 1, length)
  @values[slot] = value
}

pub inline fn Chunk.push(edit self, gap: Distance, length: Length, take value: T) {
  @fill(@end, gap, length, value)
  @end += 1
}

pub fn Chunk.insert(edit self, slot: Size, gap: Distance, length: Length, take value: T) {
  @shift(slot, slot + 1)
  @fill(slot, gap, length, value)
}

// Takes an item out without moving the others. Its slot is left with a length of 0.
pub inline fn Chunk.vacate(edit self, slot: Size) -> T {
  @set_number(2 * slot + 1, 0)
  @values[slot].take() else panic("the slot is vacant")
}

pub fn Chunk.remove(edit self, slot: Size) -> T {
  value = @vacate(slot)
  @shift(slot + 1, slot)
  value
}

// Moves another chunk's items, from a slot on, to the end of this one.
pub fn Chunk.take_from(edit self, edit other: Chunk<T>, first_slot: Size) {
  for slot in first_slot..other.end {
    @push(other.gap(slot), other.length(slot), other.vacate(slot))
  }

  other.end = u8(first_slot)
}

// Returns the space that the items before a slot take, with their gaps.
pub fn Chunk.span(self, end: Size) -> Distance {
  var total = 0
  for index in 0..2 * end { total += @number(index) }
  total
}

// Finds the first item whose rear is at least this far behind the start of the first gap. There
// has to be one.
pub inline fn Chunk.find(self, depth: Length) -> Found {
  if @wide is none { @find_narrow(depth) } else { @find_wide(depth) }
}

// Reads four items at a time, each in 16 bits of a word. Their sum is far below 1 << 15.
inline fn Chunk.find_narrow(self, depth: Length) -> Found {
  var slot = 0, passed = 0
  loop {
    word = @narrow.load_le64(2 * slot)
    (gaps, lengths) = (word & low_bytes, (word >> 8) & low_bytes)

    // Multiplying gives running totals, and what it carries out of the word isn't wanted.
    rears = (gaps + lengths) *% ones
    total = Int(rears >> 48)
    if passed + total >= depth {
      // An item's high bit survives the subtraction if its rear is deep enough.
      deep_enough = ((rears | high_bits) - u64(depth - passed) * ones) & high_bits
      count = deep_enough.trailing_zeros() / 16
      front = Int(((rears - lengths) >> (16 * count)) & 0xffff)
      return Found { slot: slot + count, depth: passed + front }
    }

    passed += total
    slot += 4
  }
}

fn Chunk.find_wide(self, depth: Length) -> Found {
  var slot = 0, passed = 0
  loop {
    front = passed + @gap(slot)
    passed = front + @number(2 * slot + 1)
    if passed >= depth { return Found { slot, depth: front } }
    slot += 1
  }
}

// Whether the items are in the slots from this one to `end`, and those before it take no space.
pub fn Chunk.is_consistent(self, first: Size) -> Bool {
  if not first <= @end <= capacity { return false }
  for slot, value in @values {
    if (value is not none) != (first <= slot < @end) { return false }
    (gap, length) = (@number(2 * slot), @number(2 * slot + 1))
    if slot < first and (gap, length) != (0, 0) { return false }
    if first <= slot < @end and (gap < 0 or length < 1) { return false }
  }

  true
}
