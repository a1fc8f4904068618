// The order in which lanes go at a joint where turns are on. It has every lane, whether or not that
// feeds the joint now.

// Crossings are numbered from 1, so that 0 can stand for none.
pub type Crossing = Int where it >= 0

pub type Turns { last_crossings: Map<Size, Crossing>, latest: Crossing }
  claim every _, crossing in @last_crossings { 0 < crossing <= @latest }

pub fn Turns.new() -> Turns {
  claim result.is_fresh()

  Turns { last_crossings: Map(), latest: 0 }
}

pub fn Turns.last_crossing(self, lane: Size) -> Crossing { @last_crossings.get(lane) else 0 }

// An advance has a copy of this order, so it calls `Schedule.send_back`, which changes both.
pub fn Turns.note_crossing(edit self, lane: Size) {
  claim @has_sent_back(old self, lane)

  if @latest == Int.max_value() { @renumber() }
  @latest += 1
  @last_crossings[lane] = @latest
}

// Numbers the last crossings from 1 again, before the numbers overflow.
fn Turns.renumber(edit self) {
  claim @latest == @last_crossings.size
  claim every one: Size, other: Size { @is_before(one, other) == (old self).is_before(one, other) }

  crossings = @last_crossings.values().sorted()
  for _, edit crossing in @last_crossings {
    crossing = crossings.partition_point(each => each <= crossing)
  }

  @latest = crossings.size
}

// The terms that the claims are written in.

// Whether one lane has gone longer without crossing than another, or neither has crossed and it was
// added earlier.
pub spec fn Turns.is_before(self, one: Size, other: Size) -> Bool {
  opaque

  (first, second) = (@last_crossings.get(one) else 0, @last_crossings.get(other) else 0)
  first < second or (first == second and one < other)
}

pub spec fn Turns.is_fresh(self) -> Bool {
  every one: Size, other: Size { @is_before(one, other) == (one < other) }
}

// Whether a lane now comes after all the others, which are in the order that they were.
pub spec fn Turns.has_sent_back(self, before: Turns, lane: Int) -> Bool {
  every one: Size, other: Size {
    @is_before(one, other) == (one != lane and (other == lane or before.is_before(one, other)))
  }
}
