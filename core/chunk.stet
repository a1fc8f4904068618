// A run of neighboring items: each one's value, its length, and the gap ahead of it. Slot 0 is the
// nearest to the exit.

// With 8-byte values, a chunk of this many just fills one of the allocator's block sizes.
pub const capacity = 92

expect capacity % 4 == 0  // A search reads four slots at a time.

const ones: u64 = 0x0001_0001_0001_0001
const low_bytes = 0xff * ones
const high_bits = 0x8000 * ones

const longest = Int.max_value()

pub type Distance = Int where it >= 0
pub type Length = Int where it >= 1

type Wide = [Distance; 2 * capacity]

pub type Chunk<T: Owned> {
  // Replaces `narrow`, with the same layout, from when a number doesn't fit in a byte.
  wide: Box<Wide>? = none,

  // The slot after the last item's.
  pub readonly end: u8 = 0,

  // Whether the chunk's mark is relative to a queue. Only the row uses this.
  pub has_queued_mark: Bool = false,

  // Whether it's known that no slot has a gap.
  pub readonly is_sealed: Bool = false,

  // Two numbers for each slot, which are its gap and its length.
  narrow: [u8; 2 * capacity] = [0; 2 * capacity],
  values: [T?; capacity],
}
  claim @end <= capacity
  claim if @is_sealed { has_no_gaps(@wide, @narrow, @end) }

  // A slot that has a length has a value.
  claim every s in 0..@end {
    slot_number(@wide, @narrow, s, :length) == 0 or @values[s] is not none
  }

// A slot, and how far its item's front is behind the start of the chunk's first gap.
pub data Found { slot: Size, depth: Distance }

pub fn Chunk.empty() -> Box<Chunk<T>> {
  claim result.end == 0

  Box.of(Chunk<T> { values: [none; capacity] })
}

pub inline fn Chunk.gap(self, slot: Size) -> Distance {
  proved require slot < capacity
  claim result == @gap_in(slot)

  @number(gap_index(slot))
}

pub inline fn Chunk.length(self, slot: Size) -> Length {
  proved require slot < capacity and @length_in(slot) > 0
  claim result == @length_in(slot)

  @number(length_index(slot))
}

pub inline fn Chunk.set_gap(edit self, slot: Size, gap: Distance) {
  proved require slot < capacity
  claim @has_new_gap(old self, slot, gap)

  @set_number(gap_index(slot), gap)
}

pub fn Chunk.seal(edit self) {
  proved require every s in 0..@end { @gap_in(s) == 0 }

  @is_sealed = true
}

pub inline fn Chunk.value(self, slot: Size) -> edit T? {
  if slot < capacity { @values[slot] } else { none }
}

pub inline fn Chunk.prefetch(self, slot: Size) {
  @narrow.prefetch(2 * slot)
  @values.prefetch(slot)
}

// Where a slot's two numbers are, in `narrow` or `wide`.
inline fn gap_index(slot: Size) -> Int { 2 * slot }
inline fn length_index(slot: Size) -> Int { 2 * slot + 1 }

inline fn Chunk.number(self, index: Int) -> Distance {
  proved require 0 <= index < 2 * capacity

  if @wide is some(wide) { wide[index] } else { @narrow[index] }
}

inline fn Chunk.set_number(edit self, index: Int, number: Distance) {
  proved require 0 <= index < 2 * capacity and @can_set(index, number)
  claim every i in 0..2 * capacity {
    @number_at(i) == if i == index { number } else { (old self).number_at(i) }
  }

  @is_sealed = false
  if @wide is none and u8.of(number) is some(byte) {
    @narrow[index] = byte
  } else {
    @set_wide_number(index, number)
  }
}

fn Chunk.set_wide_number(edit self, index: Int, number: Distance) {
  require 0 <= index < 2 * capacity
  proved require @can_set(index, number) and not @is_sealed

  if @wide is none {
    var wide: Box<Wide> = Box.of([0; 2 * capacity])
    for at in 0..2 * capacity { wide[at] = @narrow[at] }

    @wide = wide
  }

  if edit @wide is some(wide) { wide[index] = number }
}

// Moves the items from one slot on, so that they begin at another. They can move down by any number
// of slots, over those that have been vacated. They can only move up by one, which opens the slot
// `from` and leaves it with a length of 0.
pub fn Chunk.shift(edit self, from: Size, to: Size) {
  proved require from <= @end and to + @end - from <= capacity and (to < from or to == from + 1)
  claim @end == old @end + to - from and @has_queued_mark == old @has_queued_mark
  claim @keeps(old self, 0, min(from, to), 0) and @keeps(old self, to, @end, from - to)

  @is_sealed = false
  count = @end - from
  if edit @wide is some(wide) {
    wide.copy_items(2 * from, 2 * to, 2 * count)
    if to > from { wide[length_index(from)] = 0 }
  } else {
    @narrow.copy_items(2 * from, 2 * to, 2 * count)
    if to > from { @narrow[length_index(from)] = 0 }
  }

  if to < from {
    for i in 0..count {
      invariant every s in 0..capacity {
        (to + i <= s < from + i)
          or identical(@values[s], old @values[if to <= s < to + i { s + from - to } else { s }])
      }

      @values[to + i] = @values[from + i].take()
    }
  } else {
    for i in reverse 0..count {
      invariant every s in 0..from + i { identical(@values[s], old @values[s]) }

      // The prover finds this by itself for Ints, but not for every type that a user may have.
      invariant every s in to + i..to + count { identical(@values[s], old @values[s + from - to]) }

      @values[to + i] = @values[from + i].take()
    }
  }

  @end = u8(to + count)
}

inline fn Chunk.fill(edit self, slot: Size, gap: Distance, length: Length, take value: T) {
  proved require slot < capacity

  // The value is set first, since a slot that has a length must have a value after each call.
  @values[slot] = value
  @set_number(gap_index(slot), gap)
  @set_number(length_index(slot), length)
}

pub inline fn Chunk.push(edit self, gap: Distance, length: Length, take value: T) {
  proved require @end < capacity
  claim @has_gained(old self, old @end) and @holds(old @end, gap, length, value)

  @fill(@end, gap, length, value)
  @end += 1
}

pub fn Chunk.insert(edit self, slot: Size, gap: Distance, length: Length, take value: T) {
  proved require slot <= @end < capacity
  claim @has_gained(old self, slot) and @holds(slot, gap, length, value)

  @shift(slot, slot + 1)
  @fill(slot, gap, length, value)
}

// Takes an item out without moving the others. Its slot is left with a length of 0.
pub inline fn Chunk.vacate(edit self, slot: Size) -> T {
  proved require @value_in(slot) is not none
  claim @end == old @end and @has_queued_mark == old @has_queued_mark
  claim @keeps(old self, 0, slot, 0) and @keeps(old self, slot + 1, @end, 0)
  claim @gap_in(slot) == (old self).gap_in(slot) and @length_in(slot) == 0
  claim identical((old self).value_in(slot), some(result))

  @set_number(length_index(slot), 0)
  @values[slot].take() else never
}

pub fn Chunk.remove(edit self, slot: Size) -> T {
  proved require slot < @end and @value_in(slot) is not none
  claim @has_lost(old self, slot) and identical((old self).value_in(slot), some(result))

  value = @vacate(slot)
  @shift(slot + 1, slot)
  value
}

// Moves another chunk's items, from a slot on, to the end of this one.
pub fn Chunk.take_from(edit self, edit other: Chunk<T>, first_slot: Size) {
  proved require first_slot <= other.end and @end + other.end - first_slot <= capacity
  proved require every s in first_slot..other.end {
    other.length_in(s) > 0 and other.value_in(s) is not none
  }

  claim @end == old @end + old other.end - first_slot and other.end == first_slot
  claim @has_queued_mark == old @has_queued_mark
  claim other.has_queued_mark == old other.has_queued_mark
  claim @keeps(old self, 0, old @end, 0) and other.keeps(old other, 0, first_slot, 0)
  claim @keeps(old other, old @end, @end, first_slot - old @end)

  for slot in first_slot..other.end {
    invariant @end == old @end + slot - first_slot
    invariant other.keeps(old other, slot, other.end, 0)

    @push(other.gap(slot), other.length(slot), other.vacate(slot))
  }

  other.end = u8(first_slot)
}

// Returns the space that the items before a slot take, with their gaps.
pub fn Chunk.span(self, end: Size) -> Distance {
  proved require end <= capacity and @depth_of(end) <= longest
  claim result == @depth_of(end)

  var total = 0
  for slot in 0..end {
    invariant total == @depth_of(slot)

    total += @gap(slot) + @number(length_index(slot))
  }

  total
}

// Finds the first item whose rear is at least this far behind the start of the first gap.
pub inline fn Chunk.find(self, depth: Length) -> Found {
  proved require depth <= @depth_of(@end) <= longest
  claim @is_found(result, depth) and result.slot < @end

  found = if @wide is none { @find_narrow(depth) } else { @find_wide(depth) }
  found
}

// Reads four items at a time, each in 16 bits of a word. Their sum is far below 1 << 15.
inline fn Chunk.find_narrow(self, depth: Length) -> Found {
  proved require @wide is none and depth <= @depth_of(@end)
  claim @is_found(result, depth)

  var slot = 0, passed = 0
  loop {
    invariant 0 <= slot <= capacity and slot % 4 == 0 and passed == @depth_of(slot) < depth
    decreases capacity - slot

    word = @narrow.load_le64(2 * slot)
    proof word_has_items(self, slot)
    total = Int(rears_in(word) >> 48)
    if passed + total >= depth {
      found = find_in_word(word, depth - passed)
      prove @is_in_word(word, slot, found.slot) and @is_in_word(word, slot, found.slot + 1)
      return Found { slot: slot + found.slot, depth: passed + found.depth }
    }

    passed += total
    slot += 4
  }
}

// Multiplying gives running totals, and what it carries out of the word isn't wanted.
inline fn rears_in(word: u64) -> u64 {
  claim result & high_bits == 0 and result >> 48 == depth_in(word, 4)
  claim every k in 0..4 { quarter(result, k) == depth_in(word, k + 1) }
  claim result >= lengths_in(word)
  claim every k in 0..4 {
    quarter(result - lengths_in(word), k) == depth_in(word, k) + byte_of(word, 2 * k)
  }

  ((word & low_bytes) + lengths_in(word)) *% ones
}

inline fn lengths_in(word: u64) -> u64 { (word >> 8) & low_bytes }

inline fn find_in_word(word: u64, depth: Length) -> Found {
  proved require depth <= depth_in(word, 4)
  claim result.slot < 4 and depth_in(word, result.slot) < depth <= depth_in(word, result.slot + 1)
  claim result.depth == depth_in(word, result.slot) + byte_of(word, 2 * result.slot)

  rears = rears_in(word)
  slot = count_below(rears, depth)
  Found { slot, depth: Int(((rears - lengths_in(word)) >> (16 * slot)) & 0xffff) }
}

// Counts the quarters of a word that come before the first which is at least `depth`.
inline fn count_below(rears: u64, depth: Length) -> Size {
  proved require rears & high_bits == 0 and depth <= quarter(rears, 3)
  claim result < 4 and depth <= quarter(rears, result)
  claim result == 0 or quarter(rears, result - 1) < depth

  // A quarter's high bit survives the subtraction if it's large enough.
  deep_enough = ((rears | high_bits) - u64(depth) * ones) & high_bits
  prove every k in 0..4 {
    has_bit(deep_enough, 16 * k + 15) == (depth <= quarter(rears, k))
  } by bits

  deep_enough.trailing_zeros() / 16
}

fn Chunk.find_wide(self, depth: Length) -> Found {
  proved require depth <= @depth_of(@end) <= longest
  claim @is_found(result, depth)

  var slot = 0, passed = 0
  loop {
    invariant 0 <= slot < @end and passed == @depth_of(slot) < depth
    decreases capacity - slot

    front = passed + @gap(slot)
    passed = front + @number(length_index(slot))
    if passed >= depth { return Found { slot, depth: front } }
    slot += 1
  }
}

// The terms that a chunk's claims are written in.

spec fn Chunk.number_at(self, index: Int) -> Int { number_in(@wide, @narrow, index) }

spec fn Chunk.can_set(self, index: Int, number: Int) -> Bool {
  index % 2 == 0 or number == 0 or @value_in(index / 2) is not none
}

spec fn number_in(wide: Box<Wide>?, narrow: [u8; 2 * capacity], index: Int) -> Int {
  if not 0 <= index < 2 * capacity { return 0 }
  if wide is some(numbers) { numbers[index] } else { narrow[index] }
}

spec type Measure = gap | length

// This isn't given the whole chunk, so that changing a value plainly leaves its answer alone.
spec fn slot_number(
  wide: Box<Wide>?,
  narrow: [u8; 2 * capacity],
  slot: Int,
  measure: Measure,
) -> Int {
  opaque

  claim result >= 0

  number_in(wide, narrow, if measure == :gap { 2 * slot } else { 2 * slot + 1 })
}

spec fn has_no_gaps(wide: Box<Wide>?, narrow: [u8; 2 * capacity], end: Int) -> Bool {
  opaque

  every s in 0..end { slot_number(wide, narrow, s, :gap) == 0 }
}

// A chunk without its values.
pub spec type Shape { wide: Box<Wide>?, narrow: [u8; 2 * capacity], pub readonly end: u8 }

pub spec fn Chunk.shape(self) -> Shape { Shape { wide: @wide, narrow: @narrow, end: @end } }
pub spec fn Shape.gap_in(self, slot: Int) -> Int { slot_number(@wide, @narrow, slot, :gap) }
pub spec fn Shape.length_in(self, slot: Int) -> Int { slot_number(@wide, @narrow, slot, :length) }

pub spec fn Chunk.gap_in(self, slot: Int) -> Int { @shape().gap_in(slot) }
pub spec fn Chunk.length_in(self, slot: Int) -> Int { @shape().length_in(slot) }

pub spec fn Chunk.value_in(self, slot: Int) -> T? {
  if 0 <= slot < capacity { @values[slot] } else { none }
}

pub spec fn Chunk.holds(self, slot: Int, gap: Int, length: Int, value: T) -> Bool {
  @gap_in(slot) == gap and @length_in(slot) == length and identical(@value_in(slot), some(value))
}

pub spec fn Chunk.has_new_gap(self, before: Chunk<T>, slot: Int, gap: Int) -> Bool {
  @end == before.end and @has_queued_mark == before.has_queued_mark and every s in 0..capacity {
    @gap_in(s) == (if s == slot { gap } else { before.gap_in(s) })
      and @length_in(s) == before.length_in(s)
      and identical(@value_in(s), before.value_in(s))
  }
}

pub spec fn Chunk.has_gained(self, before: Chunk<T>, slot: Int) -> Bool {
  @end == before.end + 1
    and @has_queued_mark == before.has_queued_mark
    and @keeps(before, 0, slot, 0)
    and @keeps(before, slot + 1, @end, -1)
}

pub spec fn Chunk.has_lost(self, before: Chunk<T>, slot: Int) -> Bool {
  @end == before.end - 1
    and @has_queued_mark == before.has_queued_mark
    and @keeps(before, 0, slot, 0)
    and @keeps(before, slot, @end, 1)
}

// Whether the slots first..end hold what another chunk's do, where they're `offset` higher.
pub spec fn Chunk.keeps(self, other: Chunk<T>, first: Int, end: Int, offset: Int) -> Bool {
  every s in first..end {
    @gap_in(s) == other.gap_in(s + offset)
      and @length_in(s) == other.length_in(s + offset)
      and identical(@value_in(s), other.value_in(s + offset))
  }
}

// The space that the items before a slot take, with their gaps.
pub spec fn Chunk.depth_of(self, slot: Int) -> Int {
  claim result >= 0

  if slot <= 0 {
    0
  } else {
    @depth_of(slot - 1) + @gap_in(slot - 1) + @length_in(slot - 1)
  }
}

pub spec fn Chunk.is_found(self, found: Found, depth: Int) -> Bool {
  @depth_of(found.slot) < depth <= @depth_of(found.slot + 1)
    and found.depth == @depth_of(found.slot) + @gap_in(found.slot)
}

spec fn quarter(word: u64, k: Int) -> Int {
  require 0 <= k < 4

  Int((word >> (16 * k)) & 0xffff)
}

// The space that the first few of a word's four items take.
spec fn depth_in(word: u64, count: Int) -> Int {
  (if count > 0 { space_in(word, 0) } else { 0 })
    + (if count > 1 { space_in(word, 2) } else { 0 })
    + (if count > 2 { space_in(word, 4) } else { 0 })
    + if count > 3 { space_in(word, 6) } else { 0 }
}

spec fn space_in(word: u64, at: Int) -> Int {
  require 0 <= at < 7

  Int(byte_of(word, at)) + byte_of(word, at + 1)
}

spec fn Chunk.is_in_word(self, word: u64, slot: Int, count: Int) -> Bool {
  0 <= count <= 4
    and @depth_of(slot + count) == @depth_of(slot) + depth_in(word, count)
    and (count == 4 or @gap_in(slot + count) == byte_of(word, 2 * count))
}

proof fn word_has_items<T: Owned>(chunk: Chunk<T>, slot: Int) {
  require chunk.wide is none, 0 <= slot <= capacity - 4

  spec word = chunk.narrow.load_le64(2 * slot)
  claim chunk.is_in_word(word, slot, 0) and chunk.is_in_word(word, slot, 1)
  claim chunk.is_in_word(word, slot, 2) and chunk.is_in_word(word, slot, 3)
  claim chunk.is_in_word(word, slot, 4)
}
