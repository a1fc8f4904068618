// A joint where turns are off, so that the earliest added lane goes first.
//
// A round's crossings are tried in that order anyway. So an item tries to cross as soon as it
// reaches its exit, and only waits if it doesn't fit.

part of network

// Plans for a lane's first item, which reaches the exit in this round.
inline fn Network.plan_by_priority(self, edit tick: Tick<T>, number: Size, round: Distance) {
  proved require tick.is_for(self) and number < @belts.size

  if round < @belts[number].speed { tick.schedule.plan_crossing(number, round) }
}

// Carries out a review, or a crossing and then a review.
inline fn Network.serve_by_priority(edit self, edit tick: Tick<T>, task: Task, joint: Joint) {
  proved require tick.is_for(self) and @leads_to(task.lane, joint)
  claim @keeps_items(tick, old self, old tick)

  Task { round, action, lane: feeder } = task
  @catch_up(edit tick, joint.lane, round)

  // An item may have been woken after its lane's last round.
  if action == :cross and round < @belts[feeder].speed {
    @try_crossing(edit tick, feeder, joint, round)
  }

  next = @review(edit tick, feeder, joint, round) else return
  tick.schedule.set_waiting(next.lane, none)
  tick.schedule.plan_crossing(next.lane, round)
}
