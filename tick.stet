// Running a tick without visiting each round.
//
// Lanes only affect one another when an item crosses, and two advances of a lane equal one. So a
// lane is left behind until a task needs it, and then catches up in one advance. A review may be
// planned too early, and find nothing to do, but never too late.
//
// This file has the steps that all joints share. by_priority.stet puts them together for a joint
// where turns are off, and in_turn.stet for one where they're on.

part of network

type Tick<T: Owned> {
  schedule: Schedule,

  // A network in which no joint takes turns has none, since they take time to set up.
  landings: Landings?,

  // How many rounds each lane has run.
  progress: List<Distance>,
  leaving: List<Leaving<T>> = [],
}

type Leaving<T: Owned> { round: Int, lane: Size, item: Departed<T> }

fn Tick.new(network: Network<T>) -> Tick<T> {
  claim result.is_for(network) and result.leaving.is_empty()

  outlets = network.belts.map(belt => Outlet { joint: belt.joint, speed: belt.speed })
  Tick {
    schedule: Schedule(outlets, network.turns),
    landings: if network.turns.is_empty() { none } else { Landings(outlets) },
    progress: List<Distance>.filled(network.belts.size, 0),
  }
}

// Runs every round. All that's left in `tick` afterward is the items that are leaving.
fn Network.run(edit self, edit tick: Tick<T>) {
  proved require tick.is_for(self)
  claim @keeps_items(tick, old self, old tick)

  for number in 0..@belts.size { @plan_first_item(edit tick, number) }

  while tick.schedule.next() is some(task) {
    invariant @keeps_items(tick, old self, old tick)

    joint = @belts[task.lane].joint else continue
    if task.action == :arrive {
      @wait_for_turn(edit tick, task.lane, task.round)
    } else if @takes_turns(joint) {
      @serve_in_turn(edit tick, task, joint)
    } else {
      @serve_by_priority(edit tick, task, joint)
    }
  }

  for number in 0..@belts.size {
    @catch_up(edit tick, number, @belts[number].speed)
    tick.progress[number] = 0
    tick.schedule.reset(number)
  }
}

// Moves the items that are leaving to a list, in the order that they left.
fn Tick.report(edit self, number: Ticks, edit departures: List<Departure<T>>) {
  claim @leaving.is_empty()
  claim every value: T, length: Int {
    tally_of(departures, value, length)
      == tally_of(old departures, value, length) + tally_leaving(old @leaving, value, length)
  }

  var leaving = replace(edit @leaving, [])
  leaving.sort_by(each => (each.round, each.lane))
  spec sorted = leaving
  for done, each in take leaving {
    invariant every value: T, length: Int {
      tally_of(departures, value, length)
        == tally_of(old departures, value, length) + tally_leaving(sorted[..done], value, length)
    }

    Leaving { lane, item, .. } = take each
    departures.push(Departure {
      length: item.length,
      value: item.value,
      lane: LaneId(lane),
      tick: number,
    })
  }
}

// Advances a lane through the rounds before this one.
fn Network.catch_up(edit self, edit tick: Tick<T>, number: Size, round: Distance) {
  proved require tick.is_for(self) and number < @belts.size
  claim @keeps_items(tick, old self, old tick)

  edit belt = @belts[number]
  end = min(round, belt.speed)
  if end <= tick.progress[number] { return }
  distance = end - tick.progress[number]
  departed = belt.lane.advance(distance, belt.exit)
  proof advancing_keeps_tallies(old self, self, number, departed, distance)
  spec all = departed
  for done, item in take departed {
    invariant every value: T, length: Int {
      tally_leaving(tick.leaving, value, length)
        == tally_leaving(old tick.leaving, value, length)
          + tally_departed(all[..done], value, length)
    }

    tick.leaving.push(Leaving { round: end - item.overshoot, lane: number, item })
  }

  tick.progress[number] = end
}

// Plans for when a lane's first item reaches its joined exit, if it will in this tick.
fn Network.plan_first_item(self, edit tick: Tick<T>, number: Size) {
  proved require tick.is_for(self) and number < @belts.size
  claim tick.is_for(self)

  belt = @belts[number]
  joint = belt.joint else return
  distance = belt.lane.distance_to_exit() else return
  if distance > belt.speed - tick.progress[number] { return }
  round = tick.progress[number] + distance
  if @takes_turns(joint) {
    @plan_in_turn(edit tick, number, round)
  } else {
    @plan_by_priority(edit tick, number, round)
  }
}

// Takes the item at a lane's exit across, or else has it wait. Says whether it crossed.
fn Network.try_crossing(
  edit self,
  edit tick: Tick<T>,
  number: Size,
  joint: Joint,
  round: Distance,
) -> ignorable Bool {
  proved require tick.is_for(self) and @leads_to(number, joint)
  claim @keeps_items(tick, old self, old tick) and identical(@turns, old @turns)

  @catch_up(edit tick, number, round)
  length = @belts[number].lane.length_at_exit() else return false
  if not @cross(number, joint) {
    tick.schedule.set_waiting(number, length)
    return false
  }

  tick.note_landing(number, joint, round)
  tick.schedule.relieve(number, length, round)
  @plan_first_item(edit tick, number)

  // The item may have landed ahead of all the others.
  if @belts[joint.lane].lane.length_at_exit() is none { @plan_first_item(edit tick, joint.lane) }
  true
}

// Moves the item that touches a lane's exit to its joint if it fits, and says whether it did.
fn Network.cross(edit self, number: Size, joint: Joint) -> Bool {
  proved require @leads_to(number, joint)
  claim @has_same_layout(old self) and identical(@turns, old @turns)
  claim every value: T, length: Int { @tally(value, length) == (old self).tally(value, length) }

  length = @belts[number].lane.length_at_exit() else return false
  start = joint.position - length
  if not @belts[joint.lane].lane.fits(start, length) { return false }

  edit lane = @belts[number].lane
  item = lane.remove(lane.length() - 1) else never
  spec between = self
  spec carried = item.value
  proof gaining_adds_one(between, old self, number, item.start, item.end, carried)
  @belts[joint.lane].lane.insert(start, length, item.value) catch _ { never }
  proof gaining_adds_one(between, self, joint.lane, start, joint.position, carried)
  true
}

// An item that lands at either kind of joint may take the room of one whose turn it is at another.
// This has each such joint choose again.
inline fn Tick.note_landing(edit self, number: Size, joint: Joint, round: Distance) {
  proved require @is_sound() and number < @schedule.lane_count() and joint.position > 0

  edit landings = @landings else return
  landings.book(number, none)
  while landings.take_spoiled(number, joint) is some(feeder) {
    @schedule.plan_review(feeder, round)
  }
}

// Returns the waiting item that's next at a joint, or else plans when to look again. One is
// enough, since the joint is reviewed again after that item has tried to cross.
inline fn Network.review(
  self,
  edit tick: Tick<T>,
  feeder: Size,
  joint: Joint,
  round: Distance,
) -> Waiter? {
  proved require tick.is_for(self) and @leads_to(feeder, joint)
  claim tick.is_for(self)
  claim if result is some(next) { next.lane < @belts.size and next.length <= joint.position }

  if not tick.schedule.is_awaited(feeder) { return none }
  belt = @belts[joint.lane]
  room = belt.lane.room_behind(joint.position)
  if tick.schedule.first_to_fit(feeder, room) is some(next) { return next }

  match belt.lane.wait_for_room(joint.position, belt.exit) {
    :distance(distance) => if distance <= belt.speed - round {
      tick.schedule.plan_review(feeder, round + distance)
    }
    :relief(length) => tick.schedule.stall(feeder, joint.lane, length)
    :forever => {}
  }

  none
}

// A network in which no joint takes turns doesn't pay for hashing the joint.
inline fn Network.takes_turns(self, joint: Joint) -> Bool {
  not @turns.is_empty() and @turns.has(joint)
}

spec fn Tick.is_for(self, network: Network<T>) -> Bool {
  @schedule.lane_count() == network.belts.size
    and @progress.size == network.belts.size
    and @is_sound()
    and (network.turns.size == 0 or @landings is not none)
}

// Whether what's kept for turns, if anything is, covers every lane.
spec fn Tick.is_sound(self) -> Bool {
  if @landings is some(landings) {
    landings.lane_count() == @schedule.lane_count() and @schedule.has_arrivals()
  }
}
