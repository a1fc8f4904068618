// A joint where turns are on, so that the lane that crossed there longest ago goes first.
//
// Whose turn it is depends on all the items that are there. So each waits when it reaches its exit,
// and only crosses once a review has chosen it. That can be in any round in which one of the
// joint's feeders runs.

part of network

// Plans for a lane's first item, which reaches the exit in this round.
inline fn Network.plan_in_turn(self, edit tick: Tick<T>, number: Size, round: Distance) {
  proved require tick.is_for(self) and number < @belts.size and @turns.size > 0

  if @belts[number].speed > 0 and round < tick.schedule.top_speed(number) {
    tick.schedule.plan_arrival(number, round)
  }
}

// Has the item that's just reached a lane's exit wait for its turn, which may come in this round.
fn Network.wait_for_turn(edit self, edit tick: Tick<T>, number: Size, round: Distance) {
  proved require tick.is_for(self) and number < @belts.size
  claim @keeps_items(tick, old self, old tick)

  @catch_up(edit tick, number, round)
  tick.schedule.set_waiting(number, @belts[number].lane.length_at_exit())
  tick.schedule.plan_review(number, round)
}

// Carries out a review, or a crossing and then a review.
inline fn Network.serve_in_turn(edit self, edit tick: Tick<T>, task: Task, joint: Joint) {
  proved require tick.is_for(self) and @leads_to(task.lane, joint) and @turns.has(joint)
  claim @keeps_items(tick, old self, old tick)

  Task { round, action, lane: feeder } = task
  @catch_up(edit tick, joint.lane, round)
  if action == :cross { @take_turn(edit tick, feeder, joint, round) }
  if round < tick.schedule.top_speed(feeder) { @give_turn(edit tick, feeder, joint, round) }
}

// Plans a crossing for the item that's next at a joint, if one can cross, and books its landing.
// The item counts as waiting until it has crossed, so that a second review can't wake the one
// after it too. Once a joint has any room, it gets no more in that round, so the item stays next
// for as long as it fits.
fn Network.give_turn(self, edit tick: Tick<T>, feeder: Size, joint: Joint, round: Distance) {
  proved require tick.is_for(self) and @leads_to(feeder, joint) and @turns.size > 0
  claim tick.is_for(self)

  next = @review(edit tick, feeder, joint, round) else return
  tick.schedule.plan_crossing(next.lane, round)
  edit landings = tick.landings else never
  landings.book(next.lane, joint.position - next.length)
}

// Takes a lane's item across if it still fits, and says whether it did. The lane then goes to the
// back.
fn Network.take_turn(
  edit self,
  edit tick: Tick<T>,
  number: Size,
  joint: Joint,
  round: Distance,
) -> ignorable Bool {
  proved require tick.is_for(self) and @leads_to(number, joint) and @turns.has(joint)
  claim @keeps_items(tick, old self, old tick)
  claim every other: Joint {
    if result and other == joint and (old @turns).get(other) is some(was) {
      @turns.get(other) is some(turns) and turns.has_sent_back(was, number)
    } else {
      identical(@turns.get(other), (old @turns).get(other))
    }
  }

  if not @try_crossing(edit tick, number, joint, round) { return false }
  tick.schedule.send_back(number, edit @turns[joint])
  true
}
