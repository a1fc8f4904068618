fn expect_finds_every_item(cells: [(Distance, Length)]) {
  var chunk = Chunk<Int>.empty(), passed = 0
  for slot, (gap, length) in cells { chunk.push(gap, length, slot) }
  for slot, (gap, length) in cells {
    for depth in [passed + 1, passed + gap + 1, passed + gap + length] {
      expect chunk.find(depth) == Found { slot, depth: passed + gap }
    }

    passed += gap + length
  }
}

test "every item of a full chunk is found, on either side of what a byte can hold" {
  cell: (Distance, Length) = (each(0, 1, 255, 256), each(1, 255, 256))
  expect_finds_every_item(List.filled(capacity, cell))
}

test "every item is found, whatever the gaps and lengths" (bytes: List<(u8, u8)>) {
  var cells = List<(Distance, Length)>()
  for (gap, extra_length) in bytes.first_items(capacity) {
    cells.push((gap, Int(extra_length) + 1))
  }

  expect_finds_every_item(cells)
}
