// Lanes at different speeds that feed one another, merge and run in loops. A lane that's full backs
// up those that feed it.

pub module

must not panic

import ./lane { Distance, Exit, Lane, Length, Refusal, Removed }

// Lanes are numbered from 0, in the order that they were added.
pub type LaneId = distinct Int

pub type Ticks = Int where it >= 0

pub type Network<T: Owned> { belts: List<Belt<T>> }

type Belt<T: Owned> { lane: Lane<T>, speed: Distance, exit: Exit = :closed }

// An item that left a lane by its open exit. The first tick of each advance is 1.
pub data Departure<T: Owned> { value: T, length: Length, lane: LaneId, tick: Ticks }

pub fn Network.new() -> Network<T> { Network { belts: [] } }

// Adds a lane, with its items and gates, and with its exit closed. A speed is a distance per tick.
pub fn Network.add(edit self, take lane: Lane<T>, speed: Distance) -> LaneId {
  @belts.push(Belt { lane, speed })
  LaneId(@belts.size - 1)
}

pub fn Network.has(self, id: LaneId) -> Bool { 0 <= Int(id) < @belts.size }

// Lends a lane to look at. To change it, use the network's own methods.
pub fn Network.lane(self, id: LaneId) -> read Lane<T> {
  require @has(id)

  @belts[Int(id)].lane
}

pub fn Network.speed(self, id: LaneId) -> Distance {
  require @has(id)

  @belts[Int(id)].speed
}

pub fn Network.set_speed(edit self, id: LaneId, speed: Distance) {
  require @has(id)

  @belts[Int(id)].speed = speed
}

pub fn Network.set_exit(edit self, id: LaneId, exit: Exit) {
  require @has(id)

  @belts[Int(id)].exit = exit
}

// Runs every lane for a number of ticks. Returns the items that left by open exits, in the order
// that they left. Of those that left together, the one from the earliest added lane is first.
pub fn Network.advance(edit self, ticks: Ticks) -> List<Departure<T>> {
  var departures = List<Departure<T>>()
  for done in 0..ticks {
    var leaving = List<(Distance, Departure<T>)>()
    for number, edit belt in @belts {
      for item in take belt.lane.advance(belt.speed, belt.exit) {
        round = belt.speed - item.overshoot
        leaving.push(
          (
            round,
            Departure {
              length: item.length,
              value: item.value,
              lane: LaneId(number),
              tick: done + 1,
            },
          )
        )
      }
    }

    leaving.sort_by(((round, item)) => (round, item.lane))
    for (_, item) in take leaving { departures.push(item) }
  }

  departures
}

// Each of these does what a lone lane's method of the same name does.

pub fn Network.insert(edit self, id: LaneId, start: Int, length: Length, take value: T)
    fails Refusal {
  require @has(id)

  @belts[Int(id)].lane.insert(start, length, value)
}

pub fn Network.remove(edit self, id: LaneId, position: Int) -> Removed<T>? {
  require @has(id)

  @belts[Int(id)].lane.remove(position)
}

pub fn Network.get(self, id: LaneId, position: Int) -> edit T? {
  require @has(id)

  @belts[Int(id)].lane.get(position)
}

pub fn Network.place_gate(edit self, id: LaneId, position: Int) fails Refusal {
  require @has(id)

  @belts[Int(id)].lane.place_gate(position)
}

pub fn Network.remove_gate(edit self, id: LaneId, position: Int) -> ignorable Bool {
  require @has(id)

  @belts[Int(id)].lane.remove_gate(position)
}
