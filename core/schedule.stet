// What's due in the rest of a network's tick, so that the rounds in between can be skipped. Rounds
// are counted from 0. A lane is known by its number, and a joint by that of any lane that feeds it.

part junctions

import ./chunk { Distance, Length }
import ./min_tree { MinTree }
import ./turns { Turns }

// Where a joined exit leads. An item crosses to have its front at the position.
pub data Joint { lane: Size, position: Distance }

// What a schedule needs to know of a lane.
pub data Outlet { joint: Joint?, speed: Distance }

pub type Action =
  // Have the lane's first item wait for its turn, now that it's at the exit. This is only
  // planned where turns are on.
  | arrive
  // See whether any of the items that wait for the lane's joint now fits.
  | review
  // Try to take the lane's first item across.
  | cross

pub data Task { round: Distance, action: Action, lane: Size }

pub type Schedule {
  // The round of each lane's arrival, then of each junction's review, and then of each lane's
  // crossing. So in a round, all that wait for a joint are known before its next is chosen, and
  // every joint's next is known before the earliest lane's crosses.
  rounds: MinTree,

  // Arrivals are only for turns, so a network that has none has no slots for them.
  arrival_count: Size,
  junctions: List<Junction>,
  lanes: List<Entry>,
}
  claim @rounds.size == @arrival_count + @junctions.size + @lanes.size
  claim @arrival_count <= @lanes.size
  claim every number, junction in @junctions { junction.is_valid(number, @lanes) }
  claim every entry in @lanes { entry.is_valid(@junctions) }

type Entry {
  // The junction that the lane feeds, and its slot among the feeders.
  junction: Size,
  slot: Size,

  // The total length that has crossed from its exit, and the joints that the queue there blocks.
  relief: Distance = 0,
  stalls: Heap<Stall> = Heap(),
}

// A junction that needs no review until a lane's relief has reached this.
data Stall { relief: Distance, junction: Size }

fn ends_sooner(a: Stall, b: Stall) -> Bool { a.relief < b.relief }

// Takes each lane's outlet, and the order at each joint where turns are on. The lanes that have no
// joint share a junction, where nothing ever waits.
pub fn Schedule.new(outlets: [Outlet], turns: Map<Joint, Turns>) -> Schedule {
  claim result.lane_count() == outlets.size
  claim if turns.size > 0 { result.has_arrivals() }

  var numbers = Map<Joint?, Size>(), groups = List<List<Size>>(), lanes = List<Entry>()
  numbers.reserve(outlets.size)
  lanes.reserve(outlets.size)
  for lane, outlet in outlets {
    invariant lanes.size == lane and groups.size <= lane
    invariant every _, number in numbers { number < groups.size }
    invariant every number, group in groups {
      group.size > 0
        and every feeder in group { feeder < lane and lanes[feeder].junction == number }
    }

    invariant every entry in lanes {
      entry.junction < groups.size
        and entry.slot < groups[entry.junction].size
        and entry.stalls.size == 0
    }

    junction: Size = numbers.get_or_insert(outlet.joint, groups.size)
    if junction == groups.size { groups.push([]) }
    lanes.push(Entry { junction, slot: groups[junction].size })
    groups[junction].push(lane)
  }

  junctions =
    groups.map(feeders => Junction { feeders, waiting: MinTree(feeders.size), end: feeders.size })
  arrival_count = if turns.is_empty() { 0 } else { lanes.size }
  rounds = MinTree(arrival_count + junctions.size + lanes.size)
  var schedule = Schedule { rounds, arrival_count, junctions, lanes }
  if not turns.is_empty() {
    for number in 0..schedule.junctions.size { schedule.line_up(number, outlets, turns) }
  }

  schedule
}

// Removes and returns the first task.
pub fn Schedule.next(edit self) -> Task? {
  claim if result is some(task) { task.lane < @lane_count() }

  round = try @rounds.least()
  slot = try @rounds.first_at_most(round)
  @rounds.set(slot, none)
  (first_review, first_crossing) = (@first_slot(:review), @first_slot(:cross))
  if slot < first_review {
    Task { round, action: :arrive, lane: slot }
  } else if slot < first_crossing {
    Task { round, action: :review, lane: @junctions[slot - first_review].feeders[0] }
  } else {
    Task { round, action: :cross, lane: slot - first_crossing }
  }
}

// Returns where the tasks of one kind begin in `rounds`.
inline fn Schedule.first_slot(self, action: Action) -> Int {
  match action {
    :arrive => 0
    :review => @arrival_count
    :cross => @arrival_count + @junctions.size
  }
}

// A lane or a joint has one task of each kind planned at most, so these replace any other.

pub fn Schedule.plan_arrival(edit self, lane: Size, round: Distance) {
  proved require lane < @lane_count() and @has_arrivals()

  @rounds.set(@first_slot(:arrive) + lane, round)
}

pub fn Schedule.plan_review(edit self, feeder: Size, round: Distance) {
  proved require feeder < @lane_count()

  @rounds.set(@first_slot(:review) + @lanes[feeder].junction, round)
}

pub fn Schedule.plan_crossing(edit self, lane: Size, round: Distance) {
  proved require lane < @lane_count()

  @rounds.set(@first_slot(:cross) + lane, round)
}

// Puts off a joint's review until items of this total length have crossed from a lane's exit.
pub fn Schedule.stall(edit self, feeder: Size, lane: Size, length: Length) {
  proved require max(feeder, lane) < @lane_count()

  // A total that has saturated only brings a review forward, which does no harm.
  relief = @lanes[lane].relief.saturating_add(length)
  @lanes[lane].stalls.push(Stall { relief, junction: @lanes[feeder].junction }, ends_sooner)
}

// Notes that an item has crossed from a lane's exit, and plans the reviews that waited for that.
pub fn Schedule.relieve(edit self, lane: Size, length: Length, round: Distance) {
  proved require lane < @lane_count()

  first_review = @first_slot(:review)
  edit entry = @lanes[lane]
  entry.relief = entry.relief.saturating_add(length)
  while entry.stalls.peek() is some(stall) and stall.relief <= entry.relief {
    @rounds.set(first_review + stall.junction, round)
    entry.stalls.pop(ends_sooner)
  }
}

// Forgets what waits at a lane's exit, and what waits for it, so that the next tick starts afresh.
pub fn Schedule.reset(edit self, lane: Size) {
  proved require lane < @lane_count()

  @set_waiting(lane, none)
  @lanes[lane].relief = 0
  @lanes[lane].stalls.clear()
}

// The terms that the claims are written in.

pub spec fn Schedule.lane_count(self) -> Int { @lanes.size }
pub spec fn Schedule.has_arrivals(self) -> Bool { @arrival_count == @lanes.size }

spec fn Entry.is_valid(self, junctions: [Junction]) -> Bool {
  @junction < junctions.size
    and @slot < junctions[@junction].feeders.size
    and every stall in @stalls.items() { stall.junction < junctions.size }
}
