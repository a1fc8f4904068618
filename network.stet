// Lanes at different speeds that feed one another, merge and run in loops. A lane that's full backs
// up those that feed it.

pub module

must not panic

part by_priority, in_turn, tallies, tick

import ./core/landings { Landings }
import ./core/schedule { Joint, Outlet, Schedule, Task, Waiter }
import ./core/turns { Turns }
import ./lane { Departed, Distance, Exit, Lane, Length, Refusal, Removed }

// Lanes are numbered from 0, in the order that they were added.
pub type LaneId = distinct Int

pub type Ticks = Int where it >= 0

pub type Network<T: Owned> {
  belts: List<Belt<T>>,

  // The lanes' lengths, so that the claim on the joints doesn't have to read one lane for another.
  lengths: ProofOnly<List<Int>> = proof_only([]),

  // The joints where turns are on.
  turns: Map<Joint, Turns> = Map(),
}
  claim @lengths.size == @belts.size
  claim every n, belt in @belts { belt.lane.length() == @lengths[n] }
  claim every belt in @belts {
    if belt.joint is some(joint) { belt.exit == :closed and is_on_a_lane(joint, @lengths) }
  }
  claim every pub method except [set_turns, advance, get] { identical(@turns, old @turns) }

// A joined exit is closed too, since it holds items in the same way.
type Belt<T: Owned> { lane: Lane<T>, speed: Distance, exit: Exit = :closed, joint: Joint? = none }

// An item that left a lane by its open exit. The first tick of each advance is 1.
pub data Departure<T: Owned> { value: T, length: Length, lane: LaneId, tick: Ticks }

pub fn Network.new() -> Network<T> { Network { belts: [] } }

// Adds a lane, with its items and gates, and with its exit closed. A speed is a distance per tick.
pub fn Network.add(edit self, take lane: Lane<T>, speed: Distance) -> LaneId {
  @lengths = proof_only(@lengths + [lane.length()])
  @belts.push(Belt { lane, speed })
  LaneId(@belts.size - 1)
}

pub fn Network.has(self, id: LaneId) -> Bool { 0 <= Int(id) < @belts.size }

// Lends a lane to look at. To change it, use the network's own methods.
pub fn Network.lane(self, id: LaneId) -> read Lane<T> {
  require @has(id)

  @belts[Int(id)].lane
}

pub fn Network.speed(self, id: LaneId) -> Distance {
  require @has(id)

  @belts[Int(id)].speed
}

pub fn Network.set_speed(edit self, id: LaneId, speed: Distance) {
  require @has(id)

  @belts[Int(id)].speed = speed
}

// Opens or closes a lane's exit, which is then no longer joined.
pub fn Network.set_exit(edit self, id: LaneId, exit: Exit) {
  require @has(id)

  @belts[Int(id)].exit = exit
  @belts[Int(id)].joint = none
}

// Leads a lane's exit to a position on any lane, even its own. If that isn't strictly between the
// lane's ends, this fails and changes nothing.
pub fn Network.join(edit self, from: LaneId, to: LaneId, position: Int) fails Refusal {
  require @has(from) and @has(to)
  claim succeeds == (0 < position < @belts[Int(to)].lane.length())
  claim if fails reason { reason == :off_lane and identical(self, old self) }

  joint = @joint_at(to, position) else fail :off_lane
  @belts[Int(from)].exit = :closed
  @belts[Int(from)].joint = joint
}

// Switches turns on or off for the joint at a position, whichever lanes are joined there now or
// later. They start from the earliest added feeder, unless they're on already. If the position
// isn't strictly between the lane's ends, this fails and changes nothing.
pub fn Network.set_turns(edit self, id: LaneId, position: Int, is_on: Bool) fails Refusal {
  require @has(id)
  claim succeeds == (0 < position < @belts[Int(id)].lane.length())
  claim if fails reason { reason == :off_lane and identical(self, old self) }
  claim identical(@belts, old @belts)
  claim every other: Joint {
    is_named = other.lane == Int(id) and other.position == position
    if succeeds and is_named and is_on != (old @turns).has(other) {
      if is_on {
        @turns.get(other) is some(turns) and turns.is_fresh()
      } else {
        not @turns.has(other)
      }
    } else {
      identical(@turns.get(other), (old @turns).get(other))
    }
  }

  joint = @joint_at(id, position) else fail :off_lane
  if not is_on {
    @turns.swap_remove(joint)
  } else if not @turns.has(joint) {
    @turns[joint] = Turns()
  }
}

pub fn Network.has_turns(self, id: LaneId, position: Int) -> Bool {
  require @has(id)
  claim result
    == (0 < position < @belts[Int(id)].lane.length()
      and @turns.has(Joint { lane: Int(id), position }))

  @joint_at(id, position) is some(joint) and @turns.has(joint)
}

fn Network.joint_at(self, id: LaneId, position: Int) -> Joint? {
  require @has(id)

  if 0 < position < @lane(id).length() { Joint { lane: Int(id), position } } else { none }
}

// Says why the item that touches a lane's joined exit doesn't fit at the joint now. Returns none if
// it fits, or if there's no such item.
pub fn Network.jam(self, id: LaneId) -> Refusal? {
  require @has(id)

  spec from = @belts[Int(id)].lane
  claim if @belts[Int(id)].joint is some(to)
      and from.size() > 0
      and from.end_of(0) == from.length() {
    start = to.position - (from.end_of(0) - from.start_of(0))
    match result {
      some(reason) => @belts[to.lane].lane.is_refused_as(reason, start, to.position)
      none => @belts[to.lane].lane.is_free(start, to.position)
    }
  } else {
    result is none
  }

  joint = try @belts[Int(id)].joint
  length = try @lane(id).length_at_exit()
  @belts[joint.lane].lane.refusal(joint.position - length, length)
}

// Runs every lane for a number of ticks. Returns the items that left by open exits, in the order
// that they left. Of those that left together, the one from the earliest added lane is first.
pub fn Network.advance(edit self, ticks: Ticks) -> List<Departure<T>> {
  claim @has_same_layout(old self) and @keeps_turns(old self)
  claim every value: T, length: Int {
    @tally(value, length) + tally_of(result, value, length) == (old self).tally(value, length)
  }

  if ticks == 0 or @belts.is_empty() { return [] }
  var departures = List<Departure<T>>(), tick = Tick(self)
  for done in 0..ticks {
    invariant tick.is_for(self) and tick.leaving.is_empty() and @has_same_layout(old self)

    @run(edit tick)
    tick.report(done + 1, edit departures)
  }

  departures
}

// Each of these does what a lone lane's method of the same name does.

pub fn Network.insert(edit self, id: LaneId, start: Int, length: Length, take value: T)
    fails Refusal {
  require @has(id)

  @belts[Int(id)].lane.insert(start, length, value)
}

pub fn Network.remove(edit self, id: LaneId, position: Int) -> Removed<T>? {
  require @has(id)

  @belts[Int(id)].lane.remove(position)
}

pub fn Network.get(self, id: LaneId, position: Int) -> edit T? {
  require @has(id)

  @belts[Int(id)].lane.get(position)
}

pub fn Network.place_gate(edit self, id: LaneId, position: Int) fails Refusal {
  require @has(id)

  @belts[Int(id)].lane.place_gate(position)
}

pub fn Network.remove_gate(edit self, id: LaneId, position: Int) -> ignorable Bool {
  require @has(id)

  @belts[Int(id)].lane.remove_gate(position)
}

// The terms that the claims are written in.

spec fn is_on_a_lane(joint: Joint, lengths: [Int]) -> Bool {
  joint.lane < lengths.size and 0 < joint.position < lengths[joint.lane]
}

spec fn Network.leads_to(self, number: Int, joint: Joint) -> Bool {
  0 <= number < @belts.size and @belts[number].joint == joint
}

// Whether turns are on at the same joints as before, and at each only its own feeders have lost
// their places.
pub spec fn Network.keeps_turns(self, before: Network<T>) -> Bool {
  @turns.size == before.turns.size and every joint: Joint {
    if before.turns.get(joint) is some(was) {
      @turns.get(joint) is some(turns) and every one: Size, other: Size {
        if was.is_before(one, other) { turns.is_before(one, other) or @leads_to(one, joint) }
      }
    } else {
      not @turns.has(joint)
    }
  }
}

// Whether the lanes, with their lengths, gates, speeds and exits, are as they were before.
pub spec fn Network.has_same_layout(self, before: Network<T>) -> Bool {
  @belts.size == before.belts.size and every n, belt in @belts {
    was = before.belts[n]
    belt.speed == was.speed
      and belt.exit == was.exit
      and belt.joint == was.joint
      and belt.lane.length() == was.lane.length()
      and belt.lane.has_same_gates(was.lane)
  }
}
