// Where the items whose turn it is are about to land. If another item lands in the way of one
// first, the turn passes on, perhaps to an earlier lane, which then has to cross before any other.
// This finds those joints without visiting the rest.

import ./chunk { Distance }
import ./min_tree { MinTree }
import ./schedule { Joint, Outlet }

pub type Landings {
  // The lanes in the order of their joints, by lane and then position, and each one's place there.
  // Those that have no joint come first.
  feeders: List<Feeder>,
  slots: List<Size>,

  // Where the rear of each feeder's item would be, if it's booked.
  rears: MinTree,
}
  claim @feeders.size == @slots.size == @rears.size
  claim every feeder in @feeders { feeder.lane < @slots.size }
  claim every slot in @slots { slot < @slots.size }

data Feeder { lane: Size, joint: Joint? }

// Takes each lane's outlet.
pub fn Landings.new(outlets: [Outlet]) -> Landings {
  claim result.lane_count() == outlets.size

  var feeders = List.filled_by(outlets.size, lane => Feeder { lane, joint: outlets[lane].joint })
  feeders.sort_by(feeder => feeder.joint.map(joint => (joint.lane, joint.position)) else (0, 0))
  var slots = List<Size>.filled(outlets.size, 0)
  for slot, feeder in feeders { slots[feeder.lane] = slot }
  Landings { feeders, slots, rears: MinTree(outlets.size) }
}

// Records where the rear of a lane's item would land, or that none is about to.
pub fn Landings.book(edit self, lane: Size, rear: Distance?) {
  proved require lane < @lane_count()

  @rears.set(@slots[lane], rear)
}

// Now that a lane's item has landed at its joint, cancels a booking that reaches back past there
// from a joint further along, and returns its lane. A joint further back has either lost no room
// or lost it all, and then has no next.
pub fn Landings.take_spoiled(edit self, lane: Size, joint: Joint) -> Size? {
  proved require lane < @lane_count() and joint.position > 0
  claim if result is some(other) { other < @lane_count() }

  slot = try @rears.first_from(@slots[lane], joint.position - 1)
  if @feeders[slot].joint?.lane != joint.lane { return none }
  @rears.set(slot, none)
  @feeders[slot].lane
}

pub spec fn Landings.lane_count(self) -> Int { @slots.size }
