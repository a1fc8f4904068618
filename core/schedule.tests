const lane_total = 6

type LaneNumber = Int where 0 <= it < lane_total

// Returns the order in which the lanes would go, if they fed one joint and each had an item
// waiting.
fn running_order(take schedule: Schedule) -> List<Size> {
  for lane in 0..lane_total { schedule.set_waiting(lane, 1) }
  var lanes = List<Size>()
  while schedule.first_to_fit(0, 1) is some(next) {
    lanes.push(next.lane)
    schedule.set_waiting(next.lane, none)
  }

  lanes
}

test "a junction has the order of its joint's turns, when it's new and after any crossings" (
  crossings: List<LaneNumber>,
) {
  joint = Joint { lane: 0, position: 1 }
  outlets = List.filled(lane_total, Outlet { joint, speed: 1 })
  lanes = List.filled_by(lane_total, lane => Size(lane))
  var turns = Map.of_pairs([(joint, Turns())])
  var schedule = Schedule(outlets, turns)
  for lane in crossings {
    schedule.send_back(lane, edit turns[joint])
    expected = lanes.sorted_by(each => turns[joint].last_crossing(each))
    expect running_order(schedule) == expected
    expect running_order(Schedule(outlets, turns)) == expected
  }
}
