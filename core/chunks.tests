test "a search finds the last mark above a number, however many there are" {
  count = each(1, 2, 9, 64, 65, 1024, 1025, 5000)
  var chunks = Chunks<Int>.new()
  for index in 1..count {
    chunks.insert_behind(index - 1, Chunk<Int>.empty())
    chunks.set_mark(index, -2 * index)
  }

  for depth in 0..2 * count + 2 {
    expect chunks.last_above(-depth) == min(max(depth - 1, 0) / 2, count - 1)
  }
}

test "the list doesn't grow as chunks pass through it" {
  count = each(1, 10)
  var chunks = Chunks<Int>.new()
  for _ in 0..1000 {
    chunks.insert_behind(chunks.size() - 1, Chunk<Int>.empty())
    if chunks.size() > count { chunks.remove_first() }
    expect chunks.entries.size <= 2 * count
  }
}
