// Laws that can't be claims on one of the lane's methods. This file is only here for its proofs.
import ./lane { Distance, Exit, Lane, Length, items_never_overlap }

// No items overlap, and lengths plus gaps are the lane's length, in just what a caller can see.
pub fn listed_items_fit_the_lane(lane: Lane<Int>) -> ProofOnly<Bool> {
  claim result

  items = lane.items()
  gaps = lane.gaps()

  prove items.map(item => item.end - item.start)
    == range_list(0, lane.size()).map(i => lane.end_of(i) - lane.start_of(i))

  proof_only(
    items.sum(item => item.end - item.start) + gaps.sum() == lane.length()
      and every i,
    item in items {
      0 <= item.start < item.end <= lane.length()
        and every ahead in 0..i { item.end <= items[ahead].start }
    },
  )
}

pub proof fn get_finds_what_covers(lane: Lane<Int>, position: Int) {
  claim (lane.get(position) is none) == lane.is_vacant(position, position + 1)
  claim every i in 0..lane.size() {
    if lane.overlaps(i, position, position + 1) {
      lane.get(position) is some(value) and lane.holds(i, lane.start_of(i), lane.end_of(i), value)
    }
  }
}

// The item that covers the position has the new value, and all else is as it was.
pub fn editing_changes_one_value(start: Lane<Int>, position: Int, value: Int) -> ProofOnly<Bool> {
  claim result
  claim terminates

  var lane = copy start
  if edit lane.get(position) is some(item) { item = value }

  proof items_never_overlap(start)
  proof_only(
    lane.length() == start.length()
      and lane.size() == start.size()
      and lane.has_same_gates(start)
      and every i in 0..start.size() {
        new_value = if start.overlaps(i, position, position + 1) {
          value
        } else {
          start.value_of(i)
        }

        lane.holds(i, start.start_of(i), start.end_of(i), new_value)
      },
  )
}

// Either way, the same items leave in the same order, and the rest end up in the same places.
pub fn two_steps_equal_one(
  start: Lane<Int>,
  a: Distance,
  b: Distance,
  exit: Exit,
) -> ProofOnly<Bool> {
  require a <= Int.max_value() - b
  claim result

  var twice = copy start, once = copy start
  early = twice.advance(a, exit)
  spec halfway = twice
  late = twice.advance(b, exit)
  all = once.advance(a + b, exit)

  proof advances_add_up(start, halfway, twice, a, b, exit)
  proof advance_has_one_outcome(start, twice, once, a + b, exit)
  proof blocked_items_stay(start, halfway, twice, a, b, exit, halfway.size())

  proof_only(
    twice.has_same_items(once)
      and twice.has_same_gates(once)
      and all.size == early.size + late.size
      // Those that left in the first step have had the second in which to go farther.
      and (every i, item in early {
        all[i].value == item.value
          and all[i].length == item.length
          and all[i].overshoot == item.overshoot + b
      })
      and every i in 0..late.size { all[early.size + i] == late[i] },
  )
}

// A network skips the rounds until a wait is over. An item that didn't fit fits in none of those.
pub fn waiting_misses_no_room(
  start: Lane<Int>,
  position: Int,
  length: Length,
  distance: Distance,
  exit: Exit,
) -> ProofOnly<Bool> {
  require 0 < position < start.length()
  claim result

  wait = start.wait_for_room(position, exit)
  if wait is :distance(needed) and distance >= needed { return proof_only(true) }
  var later = copy start
  _ = later.advance(distance, exit)

  prove every i in 0..start.size() {
    if start.start_of(i) < position <= start.limit_of(i)
        and start.overlaps(i, position - length, position) {
      not later.is_vacant(position - length, position)
    }
  } by {
    prove every head in 0..=i { stays_if_held(start, later, exit, head, i) } by {
      held_items_stay(start, later, distance, exit, head, i)
    }
  }

  proof first_overlap_exists(start, position - length, position, start.size())
  proof_only(
    start.is_free(position - length, position) or not later.is_free(position - length, position)
  )
}

// If any of the first few items overlaps start..end, so does the first whose rear is short of
// `end`.
proof fn first_overlap_exists(lane: Lane<Int>, start: Int, end: Int, count: Int) {
  require 0 <= count <= lane.size(), end <= lane.length()
  claim (every i in 0..count { not lane.overlaps(i, start, end) })
    or any i in 0..count { end <= lane.limit_of(i) and lane.overlaps(i, start, end) }
  decreases count

  if count > 0 { first_overlap_exists(lane, start, end, count - 1) }
}

spec fn stays_if_held(start: Lane<Int>, end: Lane<Int>, exit: Exit, head: Int, index: Int) -> Bool {
  left = start.size() - end.size()
  front = start.end_of(head)
  if start.is_solid(head, index)
      and (start.is_gate(front) or (exit == :closed and front == start.length())) {
    index >= left and end.end_of(index - left) == start.end_of(index)
  }
}

proof fn held_items_stay(
  start: Lane<Int>,
  end: Lane<Int>,
  distance: Int,
  exit: Exit,
  head: Int,
  index: Int,
) {
  require end.has_advanced(start, distance, exit), 0 <= head <= index < start.size()
  claim stays_if_held(start, end, exit, head, index)
  decreases index

  if index > head { held_items_stay(start, end, distance, exit, head, index - 1) }
}

proof fn advances_add_up(
  start: Lane<Int>,
  halfway: Lane<Int>,
  end: Lane<Int>,
  a: Int,
  b: Int,
  exit: Exit,
) {
  require a >= 0, b >= 0, halfway.has_advanced(start, a, exit), end.has_advanced(halfway, b, exit)
  claim end.has_advanced(start, a + b, exit)

  early = start.size() - halfway.size()
  late = halfway.size() - end.size()
  blocked_items_stay(start, halfway, end, a, b, exit, halfway.size())
  items_never_overlap(end)
  prove every i in 0..halfway.size() {
    if exit == :open {
      halfway.would_leave(i, b) == start.would_leave(i + early, a + b)
    }
  }

  prove every i in 0..end.size() { end.has_carried(i, start, i + late + early, a + b) } by {
    prove end.has_carried(i, halfway, i + late, b)
    prove halfway.has_carried(i + late, start, i + late + early, a)
  }
}

// An item that fell short in the first step doesn't move in the second, since what blocks it is
// either fixed or is another item that fell short. With the exit open, it's a gate in the end.
proof fn blocked_items_stay(
  start: Lane<Int>,
  halfway: Lane<Int>,
  end: Lane<Int>,
  a: Int,
  b: Int,
  exit: Exit,
  count: Int,
) {
  require a >= 0, b >= 0, halfway.has_advanced(start, a, exit), end.has_advanced(halfway, b, exit)
  require 0 <= count <= halfway.size()

  spec early = start.size() - halfway.size()
  spec late = halfway.size() - end.size()
  claim every i in 0..count {
    if halfway.end_of(i) < start.end_of(i + early) + a {
      (exit == :closed or halfway.has_gate_in(halfway.end_of(i), halfway.length() + 1))
        and i >= late
        and end.end_of(i - late) == halfway.end_of(i)
    }
  }

  decreases count

  if count > 0 {
    last = count - 1
    blocked_items_stay(start, halfway, end, a, b, exit, last)
    items_never_overlap(halfway)
    items_never_overlap(end)
    prove halfway.has_carried(last, start, last + early, a)
    prove last == 0 or halfway.has_carried(last - 1, start, last - 1 + early, a)
    prove last < late or end.has_carried(last - late, halfway, last, b)
  }
}

proof fn advance_has_one_outcome(
  start: Lane<Int>,
  one: Lane<Int>,
  other: Lane<Int>,
  distance: Int,
  exit: Exit,
) {
  require one.has_advanced(start, distance, exit), other.has_advanced(start, distance, exit)
  claim one.has_same_items(other)

  fronts_agree(start, one, other, distance, exit, one.size())
}

proof fn fronts_agree(
  start: Lane<Int>,
  one: Lane<Int>,
  other: Lane<Int>,
  distance: Int,
  exit: Exit,
  count: Int,
) {
  require one.has_advanced(start, distance, exit), other.has_advanced(start, distance, exit)
  require 0 <= count <= one.size(), one.size() == other.size()
  claim every i in 0..count { one.end_of(i) == other.end_of(i) }
  decreases count

  if count > 0 {
    last = count - 1
    fronts_agree(start, one, other, distance, exit, last)
    prove one.limit_of(last) == other.limit_of(last)
  }
}
