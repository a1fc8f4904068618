test "a search finds the last mark above a number, however many there are" {
  count = each(1, 2, 9, 64, 65, 1024, 1025, 5000)
  var marks = Marks()
  for index in 1..count {
    marks.insert(index)
    marks.at(index) = -2 * index
  }

  for depth in 0..2 * count + 2 {
    expect marks.last_above(-depth) == min(max(depth - 1, 0) / 2, count - 1)
  }
}
