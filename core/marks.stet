// A number for each of a row's chunks, kept side by side so that they're quick to search. The first
// chunk's means nothing.

// The list begins with `unused` numbers that belonged to chunks which have gone, so that losing a
// chunk near the exit doesn't move all the others.
pub type Marks { list: List<Int>, unused: Size }

pub fn Marks.new() -> Marks { Marks { list: [0], unused: 0 } }
pub inline fn Marks.size(self) -> Int { @list.size - @unused }
pub inline fn Marks.at(self, index: Size) -> edit Int { @list[@unused + index] }

// Adds a mark, which the caller has to set.
pub fn Marks.insert(edit self, index: Size) { @list.insert(@unused + index, 0) }

pub fn Marks.remove(edit self, index: Size) {
  if index > @size() / 2 {
    @list.remove(@unused + index)
    return
  }

  @list.copy_items(@unused, @unused + 1, index)
  @unused += 1
  if @unused > @size() / 4 {
    @list.remove_range(0, @unused)
    @unused = 0
  }
}

// Returns an index whose mark is above a number, or is the first, and where the next mark isn't.
//
// It walks in long strides and then in shorter ones. Callers tend to ask about the same positions
// on every tick, so these branches are predicted, where a binary search would wait for each load.
pub inline fn Marks.last_above(self, number: Int) -> Size {
  marks = @list[@unused..]
  var index = 0
  if marks.size > 1024 { index = 64 * last_group_above(marks, number) }
  while index + 64 < marks.size and marks[index + 64] > number { index += 64 }
  while index + 8 < marks.size and marks[index + 8] > number { index += 8 }
  while index + 1 < marks.size and marks[index + 1] > number { index += 1 }
  index
}

// Does the same by a binary search, among every 64th mark.
fn last_group_above(marks: [Int], number: Int) -> Size {
  var group = 0, count = marks.size / 64
  while count > 1 {
    half = count / 2
    if marks[64 * (group + half)] > number { group += half }
    count -= half
  }

  group
}
