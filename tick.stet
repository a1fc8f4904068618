// Running a tick without visiting each round.
//
// Lanes only affect one another when an item crosses, and two advances of a lane equal one. So a
// lane is left behind until a task needs it, and then catches up in one advance. A review may be
// planned too early, and find nothing to do, but never too late.

part of network

type Tick<T: Owned> {
  schedule: Schedule,

  // A network in which no joint takes turns has none, since they take time to set up.
  landings: Landings?,

  // How many rounds each lane has run.
  progress: List<Distance>,
  leaving: List<Leaving<T>> = [],
}

type Leaving<T: Owned> { round: Int, lane: Size, item: Departed<T> }

fn Tick.new(network: Network<T>) -> Tick<T> {
  claim result.is_for(network) and result.leaving.is_empty()

  outlets = network.belts.map(belt => Outlet { joint: belt.joint, speed: belt.speed })
  Tick {
    schedule: Schedule(outlets, network.turns),
    landings: if network.turns.is_empty() { none } else { Landings(outlets) },
    progress: List<Distance>.filled(network.belts.size, 0),
  }
}

// Runs every round. All that's left in `tick` afterward is the items that are leaving.
fn Network.run(edit self, edit tick: Tick<T>) {
  proved require tick.is_for(self)
  claim @keeps_items(tick, old self, old tick)

  for number in 0..@belts.size { @plan_arrival(edit tick, number) }

  while tick.schedule.next() is some(task) {
    invariant @keeps_items(tick, old self, old tick)

    joint = @belts[task.lane].joint else continue
    if task.action == :arrive {
      @arrive(edit tick, task.lane, task.round)
      continue
    }

    @catch_up(edit tick, joint.lane, task.round)
    if task.action == :cross { @try_crossing(edit tick, task.lane, joint, task.round) }
    @review(edit tick, task.lane, joint, task.round)
  }

  for number in 0..@belts.size {
    @catch_up(edit tick, number, @belts[number].speed)
    tick.progress[number] = 0
    tick.schedule.reset(number)
  }
}

// Moves the items that are leaving to a list, in the order that they left.
fn Tick.report(edit self, number: Ticks, edit departures: List<Departure<T>>) {
  claim @leaving.is_empty()
  claim every value: T, length: Int {
    tally_of(departures, value, length)
      == tally_of(old departures, value, length) + tally_leaving(old @leaving, value, length)
  }

  var leaving = replace(edit @leaving, [])
  leaving.sort_by(each => (each.round, each.lane))
  spec sorted = leaving
  for done, each in take leaving {
    invariant every value: T, length: Int {
      tally_of(departures, value, length)
        == tally_of(old departures, value, length) + tally_leaving(sorted[..done], value, length)
    }

    Leaving { lane, item, .. } = take each
    departures.push(Departure {
      length: item.length,
      value: item.value,
      lane: LaneId(lane),
      tick: number,
    })
  }
}

// Advances a lane through the rounds before this one.
fn Network.catch_up(edit self, edit tick: Tick<T>, number: Size, round: Distance) {
  proved require tick.is_for(self) and number < @belts.size
  claim @keeps_items(tick, old self, old tick)

  edit belt = @belts[number]
  end = min(round, belt.speed)
  if end <= tick.progress[number] { return }
  distance = end - tick.progress[number]
  departed = belt.lane.advance(distance, belt.exit)
  proof advancing_keeps_tallies(old self, self, number, departed, distance)
  spec all = departed
  for done, item in take departed {
    invariant every value: T, length: Int {
      tally_leaving(tick.leaving, value, length)
        == tally_leaving(old tick.leaving, value, length)
          + tally_departed(all[..done], value, length)
    }

    tick.leaving.push(Leaving { round: end - item.overshoot, lane: number, item })
  }

  tick.progress[number] = end
}

// Plans for when a lane's first item reaches its joined exit, if it may still cross then. Unless
// it has to wait for its turn, it tries to cross at once.
fn Network.plan_arrival(self, edit tick: Tick<T>, number: Size) {
  proved require tick.is_for(self) and number < @belts.size
  claim tick.is_for(self)

  belt = @belts[number]
  joint = belt.joint else return
  distance = belt.lane.distance_to_exit() else return
  if distance > belt.speed - tick.progress[number] { return }
  round = tick.progress[number] + distance
  if not @takes_turns(joint) {
    if round < belt.speed { tick.schedule.plan_crossing(number, round) }
  } else if belt.speed > 0 and round < tick.schedule.top_speed(number) {
    tick.schedule.plan_arrival(number, round)
  }
}

// Has the item that's just reached a lane's exit wait for its turn, which may come in this round.
fn Network.arrive(edit self, edit tick: Tick<T>, number: Size, round: Distance) {
  proved require tick.is_for(self) and number < @belts.size
  claim @keeps_items(tick, old self, old tick)

  @catch_up(edit tick, number, round)
  tick.schedule.set_waiting(number, @belts[number].lane.length_at_exit())
  tick.schedule.plan_review(number, round)
}

// Takes the item at a lane's exit across, or else has it wait.
fn Network.try_crossing(
  edit self,
  edit tick: Tick<T>,
  number: Size,
  joint: Joint,
  round: Distance,
) {
  proved require tick.is_for(self) and @leads_to(number, joint)
  claim @keeps_items(tick, old self, old tick)

  // Where turns are on, the item was only woken if it may cross in this round.
  if round >= @belts[number].speed and not @takes_turns(joint) { return }
  @catch_up(edit tick, number, round)
  length = @belts[number].lane.length_at_exit() else return
  if not @cross(number, joint) {
    tick.schedule.set_waiting(number, length)
    return
  }

  if edit tick.landings is some(landings) {
    if @takes_turns(joint) { tick.schedule.send_back(number) }
    landings.book(number, none)
    while landings.take_spoiled(number, joint) is some(feeder) {
      tick.schedule.plan_review(feeder, round)
    }
  }

  tick.schedule.relieve(number, length, round)
  @plan_arrival(edit tick, number)

  // The item may have landed ahead of all the others.
  if @belts[joint.lane].lane.length_at_exit() is none { @plan_arrival(edit tick, joint.lane) }
}

// Moves the item that touches a lane's exit to its joint if it fits, and says whether it did.
fn Network.cross(edit self, number: Size, joint: Joint) -> Bool {
  proved require @leads_to(number, joint)
  claim @has_same_layout(old self) and @keeps_turns(old self)
  claim every other: Joint {
    if result and other == joint and (old @turns).get(other) is some(was) {
      @turns.get(other) is some(turns) and turns.has_sent_back(was, number)
    } else {
      identical(@turns.get(other), (old @turns).get(other))
    }
  }

  claim every value: T, length: Int { @tally(value, length) == (old self).tally(value, length) }

  length = @belts[number].lane.length_at_exit() else return false
  start = joint.position - length
  if not @belts[joint.lane].lane.fits(start, length) { return false }

  edit lane = @belts[number].lane
  item = lane.remove(lane.length() - 1) else never
  spec between = self
  spec carried = item.value
  proof gaining_adds_one(between, old self, number, item.start, item.end, carried)
  @belts[joint.lane].lane.insert(start, length, item.value) catch _ { never }
  proof gaining_adds_one(between, self, joint.lane, start, joint.position, carried)
  if not @turns.is_empty() and edit @turns.get(joint) is some(turns) { turns.note_crossing(number) }
  true
}

// Wakes the waiting item that's next at a joint, or else plans when to look again. One is
// enough, since the joint is reviewed again after that item has tried to cross.
fn Network.review(self, edit tick: Tick<T>, feeder: Size, joint: Joint, round: Distance) {
  proved require tick.is_for(self) and @leads_to(feeder, joint)
  claim tick.is_for(self)

  if not tick.schedule.is_awaited(feeder) { return }
  belt = @belts[joint.lane]
  room = belt.lane.room_behind(joint.position)
  if @takes_turns(joint) {
    if round >= tick.schedule.top_speed(feeder) { return }
    if @wake_in_turn(edit tick, feeder, joint, room, round) { return }
  } else if tick.schedule.wake_first(feeder, room, round) {
    return
  }

  match belt.lane.wait_for_room(joint.position, belt.exit) {
    :distance(distance) => if distance <= belt.speed - round {
      tick.schedule.plan_review(feeder, round + distance)
    }
    :relief(length) => tick.schedule.stall(feeder, joint.lane, length)
    :forever => {}
  }
}

// Plans a crossing for the first lane in turn whose item can cross, and says whether there was one.
// The item counts as waiting until it has crossed, so that a second review can't wake the one
// after it too. Once a joint has any room, it gets no more in that round, so the item stays next
// for as long as it fits.
fn Network.wake_in_turn(
  self,
  edit tick: Tick<T>,
  feeder: Size,
  joint: Joint,
  room: Distance,
  round: Distance,
) -> Bool {
  proved require tick.is_for(self) and feeder < @belts.size
  proved require @turns.size > 0 and room <= joint.position
  claim tick.is_for(self)

  (number, length) = tick.schedule.next_in_turn(feeder, room) else return false
  tick.schedule.plan_crossing(number, round)
  edit landings = tick.landings else never
  landings.book(number, joint.position - length)
  true
}

// A network in which no joint takes turns doesn't pay for hashing the joint.
inline fn Network.takes_turns(self, joint: Joint) -> Bool {
  not @turns.is_empty() and @turns.has(joint)
}

spec fn Tick.is_for(self, network: Network<T>) -> Bool {
  @schedule.lane_count() == network.belts.size
    and @progress.size == network.belts.size
    and match @landings {
      some(landings) => landings.lane_count() == network.belts.size and @schedule.has_arrivals()
      none => network.turns.size == 0
    }
}
