// Lanes at different speeds that feed one another, merge and run in loops. A lane that's full backs
// up those that feed it.

pub module

must not panic

import ./lane { Distance, Exit, Lane, Length, Refusal, Removed }

// Lanes are numbered from 0, in the order that they were added.
pub type LaneId = distinct Int

pub type Ticks = Int where it >= 0

pub type Network<T: Owned> { belts: List<Belt<T>> }

// A joined exit is closed too, since it holds items in the same way.
type Belt<T: Owned> { lane: Lane<T>, speed: Distance, exit: Exit = :closed, joint: Joint? = none }

// Where a joined exit leads. An item crosses to have its front at the position.
data Joint { lane: Size, position: Distance }

// An item that left a lane by its open exit. The first tick of each advance is 1.
pub data Departure<T: Owned> { value: T, length: Length, lane: LaneId, tick: Ticks }

pub fn Network.new() -> Network<T> { Network { belts: [] } }

// Adds a lane, with its items and gates, and with its exit closed. A speed is a distance per tick.
pub fn Network.add(edit self, take lane: Lane<T>, speed: Distance) -> LaneId {
  @belts.push(Belt { lane, speed })
  LaneId(@belts.size - 1)
}

pub fn Network.has(self, id: LaneId) -> Bool { 0 <= Int(id) < @belts.size }

// Lends a lane to look at. To change it, use the network's own methods.
pub fn Network.lane(self, id: LaneId) -> read Lane<T> {
  require @has(id)

  @belts[Int(id)].lane
}

pub fn Network.speed(self, id: LaneId) -> Distance {
  require @has(id)

  @belts[Int(id)].speed
}

pub fn Network.set_speed(edit self, id: LaneId, speed: Distance) {
  require @has(id)

  @belts[Int(id)].speed = speed
}

// Opens or closes a lane's exit, which is then no longer joined.
pub fn Network.set_exit(edit self, id: LaneId, exit: Exit) {
  require @has(id)

  @belts[Int(id)].exit = exit
  @belts[Int(id)].joint = none
}

// Leads a lane's exit to a position on any lane, even its own. If that isn't strictly between the
// lane's ends, this fails and changes nothing.
pub fn Network.join(edit self, from: LaneId, to: LaneId, position: Int) fails Refusal {
  require @has(from) and @has(to)

  if position <= 0 or position >= @lane(to).length() { fail :off_lane }
  @belts[Int(from)].exit = :closed
  @belts[Int(from)].joint = Joint { lane: Int(to), position }
}

// Says why the item that touches a lane's joined exit doesn't fit at the joint now. Returns none if
// it fits, or if there's no such item.
pub fn Network.jam(self, id: LaneId) -> Refusal? {
  require @has(id)

  joint = try @belts[Int(id)].joint
  length = try @lane(id).length_at_exit()
  @belts[joint.lane].lane.refusal(joint.position - length, length)
}

// Runs every lane for a number of ticks. Returns the items that left by open exits, in the order
// that they left. Of those that left together, the one from the earliest added lane is first.
pub fn Network.advance(edit self, ticks: Ticks) -> List<Departure<T>> {
  var departures = List<Departure<T>>()
  for done in 0..ticks {
    for round in 0..(@belts.map(belt => belt.speed).max() else 0) {
      while @cross_first(round) {}
      for number, edit belt in @belts {
        if round >= belt.speed { continue }
        for item in take belt.lane.advance(1, belt.exit) {
          departures.push(Departure {
            length: item.length,
            value: item.value,
            lane: LaneId(number),
            tick: done + 1,
          })
        }
      }
    }
  }

  departures
}

// Lets the item on the earliest added lane cross, of those that can. Says whether any could.
fn Network.cross_first(edit self, round: Distance) -> Bool {
  for number in 0..@belts.size {
    belt = @belts[number]
    if round < belt.speed and not belt.lane.has_gate(belt.lane.length()) and @cross(number) {
      return true
    }
  }

  false
}

// Moves the item that touches a lane's joined exit to the joint if it fits, and says whether it
// did.
fn Network.cross(edit self, number: Size) -> Bool {
  joint = @belts[number].joint else return false
  length = @belts[number].lane.length_at_exit() else return false
  start = joint.position - length
  if not @belts[joint.lane].lane.fits(start, length) { return false }

  edit lane = @belts[number].lane
  item = lane.remove(lane.length() - 1) else never
  @belts[joint.lane].lane.insert(start, length, item.value) catch _ { never }
  true
}

// Each of these does what a lone lane's method of the same name does.

pub fn Network.insert(edit self, id: LaneId, start: Int, length: Length, take value: T)
    fails Refusal {
  require @has(id)

  @belts[Int(id)].lane.insert(start, length, value)
}

pub fn Network.remove(edit self, id: LaneId, position: Int) -> Removed<T>? {
  require @has(id)

  @belts[Int(id)].lane.remove(position)
}

pub fn Network.get(self, id: LaneId, position: Int) -> edit T? {
  require @has(id)

  @belts[Int(id)].lane.get(position)
}

pub fn Network.place_gate(edit self, id: LaneId, position: Int) fails Refusal {
  require @has(id)

  @belts[Int(id)].lane.place_gate(position)
}

pub fn Network.remove_gate(edit self, id: LaneId, position: Int) -> ignorable Bool {
  require @has(id)

  @belts[Int(id)].lane.remove_gate(position)
}
