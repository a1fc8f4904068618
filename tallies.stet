// A tally counts the items that have a given value and length. No item is lost, repeated or changed
// so long as every tally stays the same. None of this is compiled.

part of network

pub spec fn Network.tally(self, value: T, length: Int) -> Int {
  @belts.sum(belt => tally_first(belt.lane, belt.lane.size(), value, length))
}

pub spec fn tally_of<T: Owned>(items: [Departure<T>], value: T, length: Int) -> Int {
  items.count(item => identical(item.value, value) and item.length == length)
}

spec fn tally_departed<T: Owned>(items: [Departed<T>], value: T, length: Int) -> Int {
  items.count(item => identical(item.value, value) and item.length == length)
}

spec fn tally_leaving<T: Owned>(items: [Leaving<T>], value: T, length: Int) -> Int {
  items.count(each => identical(each.item.value, value) and each.item.length == length)
}

// The tally of a lane's first few items.
spec fn tally_first<T: Owned>(lane: Lane<T>, count: Int, value: T, length: Int) -> Int {
  decreases count

  if not 0 < count <= lane.size() { return 0 }
  start = lane.start_of(count - 1)
  tally_first(lane, count - 1, value, length)
    + Int(lane.holds(count - 1, start, start + length, value))
}

// Whether part of a tick has only moved items, along and between the lanes or to `tick.leaving`.
spec fn Network.keeps_items(self, tick: Tick<T>, before: Network<T>, old_tick: Tick<T>) -> Bool {
  tick.is_for(self)
    and @has_same_layout(before)
    and @keeps_turns(before)
    and every value: T, length: Int {
      @tally(value, length) + tally_leaving(tick.leaving, value, length)
        == before.tally(value, length) + tally_leaving(old_tick.leaving, value, length)
    }
}

spec fn Network.differs_only_at(self, other: Network<T>, number: Int) -> Bool {
  0 <= number < @belts.size
    and @belts.size == other.belts.size
    and identical(@belts, other.belts.with_item_at(number, @belts[number]))
}

proof fn gaining_adds_one<T: Owned>(
  before: Network<T>,
  after: Network<T>,
  number: Int,
  start: Int,
  end: Int,
  gained: T,
) {
  require after.differs_only_at(before, number)

  spec was = before.belts[number].lane
  spec lane = after.belts[number].lane

  require any index in 0..lane.size() {
    lane.has_gained(was, index) and lane.holds(index, start, end, gained)
  }

  claim every value: T, length: Int {
    after.tally(value, length)
      == before.tally(value, length) + Int(identical(gained, value) and end - start == length)
  }

  prove every index: Int, value: T, length: Int {
    if 0 <= index < lane.size()
        and lane.has_gained(was, index)
        and lane.holds(index, start, end, gained) {
      tally_first(lane, lane.size(), value, length)
        == tally_first(was, was.size(), value, length)
          + Int(identical(gained, value) and end - start == length)
    }
  } by {
    like_runs_tally_alike(lane, 0, was, 0, index, value, length)
    like_runs_tally_alike(lane, index + 1, was, index, was.size() - index, value, length)
  }
}

proof fn advancing_keeps_tallies<T: Owned>(
  before: Network<T>,
  after: Network<T>,
  number: Int,
  departed: [Departed<T>],
  distance: Int,
) {
  require after.differs_only_at(before, number)

  spec was = before.belts[number].lane
  spec lane = after.belts[number].lane

  require lane.has_advanced(was, distance, before.belts[number].exit),
    lane.size() + departed.size == was.size()
  require every i, item in departed { was.departs_as(i, item, distance) }

  claim every value: T, length: Int {
    after.tally(value, length) + tally_departed(departed, value, length)
      == before.tally(value, length)
  }

  prove every value: T, length: Int {
    tally_first(lane, lane.size(), value, length) + tally_departed(departed, value, length)
      == tally_first(was, was.size(), value, length)
  } by {
    departures_tally_alike(was, departed, distance, departed.size, value, length)
    like_runs_tally_alike(lane, 0, was, departed.size, lane.size(), value, length)
  }
}

proof fn departures_tally_alike<T: Owned>(
  lane: Lane<T>,
  departed: [Departed<T>],
  distance: Int,
  count: Int,
  value: T,
  length: Int,
) {
  require 0 <= count <= departed.size <= lane.size()
  require every i, item in departed { lane.departs_as(i, item, distance) }
  claim tally_departed(departed[..count], value, length) == tally_first(lane, count, value, length)
  decreases count

  if count > 0 {
    departures_tally_alike(lane, departed, distance, count - 1, value, length)
  }
}

// Two runs of items that have the same values and lengths have the same tally.
proof fn like_runs_tally_alike<T: Owned>(
  one: Lane<T>,
  first: Int,
  other: Lane<T>,
  other_first: Int,
  count: Int,
  value: T,
  length: Int,
) {
  require count >= 0, 0 <= first <= one.size() - count, 0 <= other_first <= other.size() - count
  require every i in first..first + count {
    j = i - first + other_first
    other.holds(
      j,
      other.start_of(j),
      other.start_of(j) + one.end_of(i) - one.start_of(i),
      one.value_of(i),
    )
  }

  claim tally_first(one, first + count, value, length) - tally_first(one, first, value, length)
    == tally_first(other, other_first + count, value, length)
      - tally_first(other, other_first, value, length)
  decreases count

  if count > 0 {
    like_runs_tally_alike(one, first, other, other_first, count - 1, value, length)
  }
}
