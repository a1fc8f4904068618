// The items that wait for each joint, in the order that they go.

part of schedule

type Junction {
  // The lanes that feed one joint, in the order that they go, and the length of the item that waits
  // on each. With turns off, that's the order in which they were added.
  feeders: List<Size>,
  waiting: MinTree,

  // The rest is for turns. A lane that's sent to the back moves to the slot at `end`. Nothing waits
  // in the slots from there on, or in those that a lane has left.
  end: Size,
  top_speed: Distance = 0,
}

// An item that waits at a lane's exit.
pub data Waiter { lane: Size, length: Distance }

// Records the length of the item that waits at a lane's exit, or that none does.
pub fn Schedule.set_waiting(edit self, lane: Size, length: Distance?) {
  proved require lane < @lane_count()

  @junctions[@lanes[lane].junction].waiting.set(@lanes[lane].slot, length)
}

pub fn Schedule.is_awaited(self, feeder: Size) -> Bool {
  proved require feeder < @lane_count()

  @junctions[@lanes[feeder].junction].waiting.least() is not none
}

// Returns the first item that waits for a joint, and needs no more than this room.
pub fn Schedule.first_to_fit(self, feeder: Size, room: Distance) -> Waiter? {
  proved require feeder < @lane_count()
  claim if result is some(waiter) { waiter.lane < @lane_count() and waiter.length <= room }

  junction = @junctions[@lanes[feeder].junction]
  slot = try junction.waiting.first_at_most(room)
  Waiter { lane: junction.feeders[slot], length: junction.waiting.get(slot) else never }
}

// The rest is only for joints where turns are on.
//
// Such a joint's order is kept twice. Its `Turns` lasts from one advance to the next, and its
// junction is a copy for one advance, in which the next item is quick to find. The two must agree,
// or two advances wouldn't equal one. So `line_up` makes the copy, and then only `send_back`
// changes either, and it changes both. schedule.tests checks that they agree.

// If turns are on at a junction's joint, puts its feeders in that order and notes the fastest. No
// item may be waiting yet.
fn Schedule.line_up(edit self, number: Size, outlets: [Outlet], turns: Map<Joint, Turns>) {
  proved require number < @junctions.size and outlets.size == @lane_count()

  edit junction = @junctions[number]
  joint = outlets[junction.feeders[0]].joint else return
  order = turns.get(joint) else return

  // Each lane is sorted along with its key. If the sort looked the key up in a list, that index
  // could only be proved from a claim of `sort_by` that std assumes, and doesn't prove.
  var crossings = junction.feeders.map(lane => (lane, order.last_crossing(lane)))
  crossings.sort_by(((_, crossing)) => crossing)
  for slot, (lane, _) in crossings {
    junction.feeders[slot] = lane
    @lanes[lane].slot = slot
    junction.top_speed = max(junction.top_speed, outlets[lane].speed)
  }
}

// Returns the speed of a joint's fastest feeder.
pub fn Schedule.top_speed(self, feeder: Size) -> Distance {
  proved require feeder < @lane_count()

  @junctions[@lanes[feeder].junction].top_speed
}

// Puts a lane after its joint's other feeders, with no item waiting.
pub fn Schedule.send_back(edit self, lane: Size, edit order: Turns) {
  proved require lane < @lane_count()
  claim order.has_sent_back(old order, lane)

  order.note_crossing(lane)
  @set_waiting(lane, none)
  number = @lanes[lane].junction
  if @junctions[number].end == @junctions[number].feeders.size { @close_up(number) }
  edit junction = @junctions[number]
  junction.feeders[junction.end] = lane
  @lanes[lane].slot = junction.end
  junction.end += 1
}

// Moves a junction's feeders to its first slots, and leaves as many free behind them.
fn Schedule.close_up(edit self, number: Size) {
  proved require number < @junctions.size
  claim @junctions[number].end < @junctions[number].feeders.size

  edit junction = @junctions[number]
  var feeders = List<Size>()
  for slot, lane in junction.feeders {
    invariant every each in feeders { each < @lanes.size and @lanes[each].junction == number }

    if @lanes[lane].slot == slot { feeders.push(lane) }
  }

  var waiting = MinTree(max(2 * feeders.size, junction.feeders.size))
  for slot, lane in feeders {
    waiting.set(slot, junction.waiting.get(@lanes[lane].slot))
    @lanes[lane].slot = slot
  }

  junction.end = feeders.size
  feeders.grow_to(waiting.size, junction.feeders[0])
  junction.feeders = feeders
  junction.waiting = waiting
}

spec fn Junction.is_valid(self, number: Int, lanes: [Entry]) -> Bool {
  @waiting.size == @feeders.size >= max(@end, 1)
    and every lane in @feeders { lane < lanes.size and lanes[lane].junction == number }
}
