// What's due in the rest of a network's tick, so that the rounds in between can be skipped. Rounds
// are counted from 0. A lane is known by its number, and a joint by that of any lane that feeds it.

import ./chunk { Distance, Length }
import ./min_tree { MinTree }
import ./turns { Crossing }

// Where a joined exit leads. An item crosses to have its front at the position.
pub data Joint { lane: Size, position: Distance }

pub type Action =
  // Have the lane's first item wait for its turn, now that it's at the exit.
  | arrive
  // See whether any of the items that wait for the lane's joint now fits.
  | review
  // Try to take the lane's first item across.
  | cross

pub data Task { round: Distance, action: Action, lane: Size }

pub type Schedule {
  // The round of each lane's arrival, then of each junction's review, and then of each lane's
  // crossing. So in a round, all that wait for a joint are known before its next is chosen, and
  // every joint's next is known before the earliest lane's crosses.
  rounds: MinTree,

  // Arrivals are only for turns, so a network that has none has no slots for them.
  pub readonly arrival_count: Size,
  junctions: List<Junction>,
  lanes: List<Entry>,
}
  claim @rounds.size == @arrival_count + @junctions.size + @lanes.size
  claim @arrival_count <= @lanes.size
  claim every number, junction in @junctions { junction.is_valid(number, @lanes) }
  claim every entry in @lanes { entry.is_valid(@junctions) }

type Junction {
  // The lanes that feed one joint, in the order that they go, and the length of the item that waits
  // on each. A lane that's sent to the back moves to the slot at `end`. Nothing waits in the slots
  // from there on, or in those that a lane has left.
  feeders: List<Size>,
  waiting: MinTree,
  end: Size,

  // The speed of the fastest. It's only noted in a network that has turns.
  top_speed: Distance = 0,
}

type Entry {
  // The junction that the lane feeds, and its slot among the feeders.
  junction: Size,
  slot: Size,

  // The total length that has crossed from its exit, and the joints that the queue there blocks.
  relief: Distance = 0,
  stalls: Heap<Stall> = Heap(),
}

// A junction that needs no review until a lane's relief has reached this.
data Stall { relief: Distance, junction: Size }

fn ends_sooner(a: Stall, b: Stall) -> Bool { a.relief < b.relief }

// Takes each lane's joint. The lanes that have none share a junction, where nothing ever waits.
pub fn Schedule.new(joints: [Joint?], has_turns: Bool) -> Schedule {
  claim result.lane_count() == joints.size
  claim if has_turns { result.arrival_count == joints.size }

  var numbers = Map<Joint?, Size>(), groups = List<List<Size>>(), lanes = List<Entry>()
  numbers.reserve(joints.size)
  lanes.reserve(joints.size)
  for lane, joint in joints {
    invariant lanes.size == lane and groups.size <= lane
    invariant every _, number in numbers { number < groups.size }
    invariant every number, group in groups {
      group.size > 0
        and every feeder in group { feeder < lane and lanes[feeder].junction == number }
    }

    invariant every entry in lanes {
      entry.junction < groups.size
        and entry.slot < groups[entry.junction].size
        and entry.stalls.size == 0
    }

    junction: Size = numbers.get_or_insert(joint, groups.size)
    if junction == groups.size { groups.push([]) }
    lanes.push(Entry { junction, slot: groups[junction].size })
    groups[junction].push(lane)
  }

  junctions =
    groups.map(feeders => Junction { feeders, waiting: MinTree(feeders.size), end: feeders.size })
  arrival_count = if has_turns { lanes.size } else { 0 }
  rounds = MinTree(arrival_count + junctions.size + lanes.size)
  Schedule { rounds, arrival_count, junctions, lanes }
}

pub fn Schedule.note_speed(edit self, lane: Size, speed: Distance) {
  proved require lane < @lane_count()

  edit junction = @junctions[@lanes[lane].junction]
  junction.top_speed = max(junction.top_speed, speed)
}

// Returns the speed of a joint's fastest feeder.
pub fn Schedule.top_speed(self, feeder: Size) -> Distance {
  proved require feeder < @lane_count()

  @junctions[@lanes[feeder].junction].top_speed
}

// Puts each joint's feeders in the order of their last crossings. No item may be waiting yet.
pub fn Schedule.sort_feeders(edit self, last_crossings: [Crossing]) {
  proved require last_crossings.size == @lane_count()

  for number in 0..@junctions.size { @sort_junction(number, last_crossings) }
}

fn Schedule.sort_junction(edit self, number: Size, last_crossings: [Crossing]) {
  proved require number < @junctions.size and last_crossings.size == @lane_count()

  edit feeders = @junctions[number].feeders
  feeders.sort_by(lane => last_crossings[lane])
  for slot, lane in feeders { @lanes[lane].slot = slot }
}

// Puts a lane after its joint's other feeders, with no item waiting.
pub fn Schedule.send_back(edit self, lane: Size) {
  proved require lane < @lane_count()

  @set_waiting(lane, none)
  number = @lanes[lane].junction
  if @junctions[number].end == @junctions[number].feeders.size { @close_up(number) }
  edit junction = @junctions[number]
  junction.feeders[junction.end] = lane
  @lanes[lane].slot = junction.end
  junction.end += 1
}

// Moves a junction's feeders to its first slots, and leaves as many free behind them.
fn Schedule.close_up(edit self, number: Size) {
  proved require number < @junctions.size
  claim @junctions[number].end < @junctions[number].feeders.size

  edit junction = @junctions[number]
  var feeders = List<Size>()
  for slot, lane in junction.feeders {
    invariant every each in feeders { each < @lanes.size and @lanes[each].junction == number }

    if @lanes[lane].slot == slot { feeders.push(lane) }
  }

  var waiting = MinTree(max(2 * feeders.size, junction.feeders.size))
  for slot, lane in feeders {
    waiting.set(slot, junction.waiting.get(@lanes[lane].slot))
    @lanes[lane].slot = slot
  }

  junction.end = feeders.size
  feeders.grow_to(waiting.size, junction.feeders[0])
  junction.feeders = feeders
  junction.waiting = waiting
}

// Removes and returns the first task.
pub fn Schedule.next(edit self) -> Task? {
  claim if result is some(task) { task.lane < @lane_count() }

  round = try @rounds.least()
  slot = try @rounds.first_at_most(round)
  @rounds.set(slot, none)
  if slot < @arrival_count { return Task { round, action: :arrive, lane: slot } }
  index = slot - @arrival_count
  if index < @junctions.size {
    Task { round, action: :review, lane: @junctions[index].feeders[0] }
  } else {
    Task { round, action: :cross, lane: index - @junctions.size }
  }
}

// A lane or a joint has one task of each kind planned at most, so these replace any other.

pub fn Schedule.plan_arrival(edit self, lane: Size, round: Distance) {
  proved require lane < @arrival_count

  @rounds.set(lane, round)
}

pub fn Schedule.plan_crossing(edit self, lane: Size, round: Distance) {
  proved require lane < @lane_count()

  @rounds.set(@arrival_count + @junctions.size + lane, round)
}

pub fn Schedule.plan_review(edit self, feeder: Size, round: Distance) {
  proved require feeder < @lane_count()

  @rounds.set(@arrival_count + @lanes[feeder].junction, round)
}

// Records the length of the item that waits at a lane's exit, or that none does.
pub fn Schedule.set_waiting(edit self, lane: Size, length: Distance?) {
  proved require lane < @lane_count()

  @junctions[@lanes[lane].junction].waiting.set(@lanes[lane].slot, length)
}

pub fn Schedule.is_awaited(self, feeder: Size) -> Bool {
  proved require feeder < @lane_count()

  @junctions[@lanes[feeder].junction].waiting.least() is not none
}

// Plans a crossing for the earliest lane whose item waits for a joint, and needs no more than this
// room. Says whether there was one.
pub fn Schedule.wake_first(edit self, feeder: Size, room: Distance, round: Distance) -> Bool {
  proved require feeder < @lane_count()

  junction = @junctions[@lanes[feeder].junction]
  slot = junction.waiting.first_at_most(room) else return false
  lane = junction.feeders[slot]
  @set_waiting(lane, none)
  @plan_crossing(lane, round)
  true
}

// Returns the first lane whose item waits for a joint and needs no more than this room, and the
// item's length.
pub fn Schedule.next_in_turn(self, feeder: Size, room: Distance) -> (Size, Distance)? {
  proved require feeder < @lane_count()
  claim if result is some((lane, length)) { lane < @lane_count() and length <= room }

  junction = @junctions[@lanes[feeder].junction]
  slot = try junction.waiting.first_at_most(room)
  (junction.feeders[slot], junction.waiting.get(slot) else never)
}

// Puts off a joint's review until items of this total length have crossed from a lane's exit.
pub fn Schedule.stall(edit self, feeder: Size, lane: Size, length: Length) {
  proved require max(feeder, lane) < @lane_count()

  // A total that has saturated only brings a review forward, which does no harm.
  relief = @lanes[lane].relief.saturating_add(length)
  @lanes[lane].stalls.push(Stall { relief, junction: @lanes[feeder].junction }, ends_sooner)
}

// Notes that an item has crossed from a lane's exit, and plans the reviews that waited for that.
pub fn Schedule.relieve(edit self, lane: Size, length: Length, round: Distance) {
  proved require lane < @lane_count()

  edit entry = @lanes[lane]
  entry.relief = entry.relief.saturating_add(length)
  while entry.stalls.peek() is some(stall) and stall.relief <= entry.relief {
    @rounds.set(@arrival_count + stall.junction, round)
    entry.stalls.pop(ends_sooner)
  }
}

// Forgets what waits at a lane's exit, and what waits for it, so that the next tick starts afresh.
pub fn Schedule.reset(edit self, lane: Size) {
  proved require lane < @lane_count()

  @set_waiting(lane, none)
  @lanes[lane].relief = 0
  @lanes[lane].stalls.clear()
}

// The terms that the claims are written in.

pub spec fn Schedule.lane_count(self) -> Int { @lanes.size }

spec fn Junction.is_valid(self, number: Int, lanes: [Entry]) -> Bool {
  @waiting.size == @feeders.size >= max(@end, 1)
    and every lane in @feeders { lane < lanes.size and lanes[lane].junction == number }
}

spec fn Entry.is_valid(self, junctions: [Junction]) -> Bool {
  @junction < junctions.size
    and @slot < junctions[@junction].feeders.size
    and every stall in @stalls.items() { stall.junction < junctions.size }
}
