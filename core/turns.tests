test "the numbers start again before they overflow, and the order stays" {
  var turns = Turns { ..Turns(), latest: Int.max_value() - each(0..7) }
  for lane in [3, 0, 4, 1, 0, 3] { turns.note_crossing(lane) }
  expect [0, 1, 2, 3, 4].sorted_by(lane => turns.last_crossing(lane)) == [2, 4, 1, 0, 3]
}
