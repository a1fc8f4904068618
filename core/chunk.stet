// A run of neighboring items: each one's value, its length, and the gap ahead of it. Slot 0 is the
// nearest to the exit.

pub const capacity = 64

pub type Distance = Int where it >= 0
pub type Length = Int where it >= 1

// `find` reads four items at a time, so it may read three past the last.
const padding = 6

pub type Chunk<T: Owned> {
  pub readonly values: Deque<T>,

  // Whether the chunk's mark is relative to a queue. Only the row uses this.
  pub has_queued_mark: Bool = false,

  // Replaces `narrow`, with the same layout, from when a number doesn't fit in a byte.
  wide: Box<[Int; 2 * capacity]>?,

  // How many cells come before slot 0's, which lets an item leave without moving the others.
  first: u8,

  // A cell of two numbers for each item, which are its gap and its length.
  narrow: [u8; 2 * capacity + padding],
}

// A slot, and how far its item's front is behind the start of the chunk's first gap.
pub data Found { slot: Size, depth: Distance }

pub fn Chunk.new() -> Chunk<T> {
  Chunk { values: Deque(), wide: none, first: 0, narrow: [0; 2 * capacity + padding] }
}

pub inline fn Chunk.size(self) -> Size { @values.size }
pub inline fn Chunk.gap(self, slot: Size) -> Distance { @number(2 * (@first + slot)) }
pub inline fn Chunk.length(self, slot: Size) -> Length { @number(2 * (@first + slot) + 1) }
pub inline fn Chunk.value(self, slot: Size) -> edit T { @values[slot] }

pub inline fn Chunk.set_gap(edit self, slot: Size, gap: Distance) {
  @set_number(2 * (@first + slot), gap)
}

inline fn Chunk.number(self, index: Int) -> Int {
  if @wide is some(wide) { wide[index] } else { @narrow[index] }
}

inline fn Chunk.set_number(edit self, index: Int, number: Distance) {
  if @wide is none and u8.of(number) is some(byte) {
    @narrow[index] = byte
  } else {
    @set_wide_number(index, number)
  }
}

fn Chunk.set_wide_number(edit self, index: Int, number: Distance) {
  if @wide is none {
    var wide = Box.of([0; 2 * capacity])
    for at in 0..2 * capacity { wide[at] = @narrow[at] }
    @wide = wide
  }

  if edit @wide is some(wide) { wide[index] = number }
}

fn Chunk.move_cells(edit self, from: Int, to: Int, count: Int) {
  if edit @wide is some(wide) {
    wide.copy_items(2 * from, 2 * to, 2 * count)
  } else {
    @narrow.copy_items(2 * from, 2 * to, 2 * count)
  }
}

// Makes sure that there's a free cell after the last item's.
inline fn Chunk.free_next_cell(edit self) {
  if @first + @size() == capacity {
    @move_cells(@first, 0, @size())
    @first = 0
  }
}

pub inline fn Chunk.push(edit self, gap: Distance, length: Length, take value: T) {
  @free_next_cell()
  index = 2 * (@first + @size())
  @set_number(index, gap)
  @set_number(index + 1, length)
  @values.push_back(value)
}

pub fn Chunk.insert(edit self, slot: Size, gap: Distance, length: Length, take value: T) {
  @free_next_cell()
  cell = @first + slot
  @move_cells(cell, cell + 1, @size() - slot)
  @set_number(2 * cell, gap)
  @set_number(2 * cell + 1, length)
  @values.insert(slot, value)
}

pub inline fn Chunk.remove_first(edit self) -> T {
  @first += 1
  @values.pop_front() else panic("the chunk is empty")
}

pub fn Chunk.remove(edit self, slot: Size) -> T {
  cell = @first + slot
  @move_cells(cell + 1, cell, @size() - slot - 1)
  @values.remove(slot)
}

// Moves another chunk's items, from a slot on, to the end of this one.
pub fn Chunk.take_from(edit self, edit other: Chunk<T>, first_slot: Size) {
  @values.reserve(capacity - @size())
  while other.size() > first_slot {
    @push(other.gap(first_slot), other.length(first_slot), other.remove(first_slot))
  }
}

// Returns the space that the items before a slot take, with their gaps.
pub fn Chunk.span(self, end: Size) -> Distance {
  var total = 0
  for slot in 0..end { total += @gap(slot) + @length(slot) }
  total
}

// Finds the first item whose rear is at least this far behind the start of the first gap. There
// has to be one.
pub inline fn Chunk.find(self, depth: Int) -> Found {
  var slot = 0, passed = 0
  if @wide is none {
    loop {
      word = @narrow.load_le64(2 * (@first + slot))
      pitches = (word & 0x00ff_00ff_00ff_00ff) + ((word >> 8) & 0x00ff_00ff_00ff_00ff)
      total = Int((pitches *% 0x0001_0001_0001_0001) >> 48)
      if passed + total >= depth { break }
      passed += total
      slot += 4
    }
  }

  loop {
    front = passed + @gap(slot)
    passed = front + @length(slot)
    if passed >= depth { return Found { slot, depth: front } }
    slot += 1
  }
}

// Whether every item has a cell, with a gap and a length in it.
pub fn Chunk.is_consistent(self) -> Bool {
  if @first + @size() > capacity { return false }
  for cell in Int(@first)..@first + @size() {
    if @number(2 * cell) < 0 or @number(2 * cell + 1) < 1 { return false }
  }

  true
}
