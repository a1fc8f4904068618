// Compares a network with a slow model, which runs every round of every tick. The model keeps each
// item's position in a list, and doesn't use a Lane.
import lane { Exit, Lane, Refusal }
import network { Departure, LaneId, Network }
import random { Rng }

data Parcel { start: Int, end: Int, id: Int }

type Outlet = open | closed | joined(Int, Int)

// The parcels begin with the nearest to the exit.
type ModelLane {
  length: Int,
  speed: Int,
  outlet: Outlet = :closed,
  parcels: List<Parcel> = [],
  gates: Set<Int> = Set(),

  // The positions where turns are on, and the lane of every crossing at each since then, in order.
  turns: Map<Int, List<Int>> = Map(),
}

fn ModelLane.refusal(self, parcel: Parcel) -> Refusal? {
  if parcel.start < 0 or parcel.end > @length { return :off_lane }
  if @parcels.any(other => other.start < parcel.end and parcel.start < other.end) {
    return :occupied
  }

  if @gates.any(gate => parcel.start < gate < parcel.end) { :across_gate } else { none }
}

fn ModelLane.insert(edit self, parcel: Parcel) {
  @parcels.push(parcel)
  @parcels.sort_by(each => -each.start)
}

// Advances by 1, and returns the parcel that left.
fn ModelLane.step(edit self) -> Parcel? {
  var limit = if @outlet == :open { @length + 1 } else { @length }
  for edit parcel in @parcels {
    if parcel.end < limit and not @gates.has(parcel.end) {
      parcel.start += 1
      parcel.end += 1
    }

    limit = parcel.start
  }

  if @parcels.any(parcel => parcel.end > @length) { @parcels.remove(0) } else { none }
}

type Model { lanes: List<ModelLane> = [] }

// Returns the lane that the parcel at a joined exit would cross to, and where it would be there.
fn Model.landing(self, number: Int) -> (Int, Parcel)? {
  from = @lanes[number]
  :joined(to, position) = from.outlet else return none
  parcel = try from.parcels.first_where(each => each.end == from.length)
  (to, Parcel { start: position - (parcel.end - parcel.start), end: position, id: parcel.id })
}

fn Model.jam(self, number: Int) -> Refusal? {
  (to, parcel) = try @landing(number)
  @lanes[to].refusal(parcel)
}

// Where turns are on, a feeder that isn't stopped may cross while any of its joint's feeders runs.
fn Model.may_cross_in(self, from: ModelLane, round: Int) -> Bool {
  if from.speed > 0 and from.outlet is :joined(to, position) and @lanes[to].turns.has(position) {
    return @lanes.any(other => other.outlet == from.outlet and round <= other.speed)
  }

  round <= from.speed
}

fn Model.can_cross(self, number: Int, round: Int) -> Bool {
  from = @lanes[number]
  @may_cross_in(from, round)
    and not from.gates.has(from.length)
    and @landing(number) is not none
    and @jam(number) is none
}

// Of the lanes that can cross, returns the one that crossed longest ago, or else the earliest.
fn Model.next_at(self, to: Int, position: Int, round: Int) -> Int? {
  crossings = @lanes[to].turns.get(position) else []
  List
    .filled_by(@lanes.size, number => number)
    .filter(number => @lanes[number].outlet == :joined(to, position) and @can_cross(number, round))
    .min_by(number => (crossings.find_last_where(each => each == number) else -1, number))
}

fn Model.cross_first(edit self, round: Int) -> Bool {
  for number in 0..@lanes.size {
    (to, parcel) = @landing(number) else continue
    if @next_at(to, parcel.end, round) != number { continue }
    @lanes[number].parcels.remove(0)
    @lanes[to].insert(parcel)
    if @lanes[to].turns.has(parcel.end) { @lanes[to].turns[parcel.end].push(number) }
    return true
  }

  false
}

fn Model.advance(edit self, ticks: Int) -> List<Departure<Int>> {
  var departures = List<Departure<Int>>()
  rounds = @lanes.map(each => each.speed).max() else 0
  for tick in 1..=ticks {
    for round in 1..=rounds {
      while @cross_first(round) {}
      for number, edit each in @lanes {
        if round > each.speed { continue }
        parcel = each.step() else continue
        length = parcel.end - parcel.start
        departures.push(Departure { value: parcel.id, length, lane: LaneId(number), tick })
      }
    }
  }

  departures
}

fn Model.is_at_rest(self) -> Bool {
  var later = copy self
  not later.cross_first(1) and later.advance(1).is_empty() and later == self
}

// The numbers are small, so that steps often meet. A Pick is taken modulo the number of lanes.
type Pick = Int where 0 <= it <= 11
type LaneLength = Int where 1 <= it <= 24
type Position = Int where -1 <= it <= 25
type ItemLength = Int where 1 <= it <= 6
type Speed = Int where 0 <= it <= 30
type FewTicks = Int where 0 <= it <= 2

type Step =
  | add(LaneLength, Speed)
  | set_speed(Speed)
  | set_exit(Exit)
  | join(Pick, Position)
  | set_turns(Position, Bool)
  | insert(Position, ItemLength)
  | remove(Position)
  | place_gate(Position)
  | remove_gate(Position)
  | advance(FewTicks, FewTicks)

type Pair { real: Network<Int> = Network(), model: Model = Model {}, step_count: Int = 0 }

// Takes a step in both. All but `add` and `advance` are about the lane that's picked.
fn Pair.apply(edit self, pick: Pick, step: Step) {
  @step_count += 1
  number = pick % max(@model.lanes.size, 1)
  id = LaneId(number)
  match step {
    :add(length, speed) => {
      expect @real.add(Lane(length), speed) == LaneId(@model.lanes.size)
      @model.lanes.push(ModelLane { length, speed })
    }
    :set_speed(speed) => {
      @real.set_speed(id, speed)
      @model.lanes[number].speed = speed
    }
    :set_exit(exit) => {
      @real.set_exit(id, exit)
      @model.lanes[number].outlet = if exit == :open { :open } else { :closed }
    }
    :join(other, position) => {
      to = other % @model.lanes.size
      if 0 < position < @model.lanes[to].length {
        @real.join(id, LaneId(to), position)
        @model.lanes[number].outlet = :joined(to, position)
      } else {
        expect @real.join(id, LaneId(to), position) fails :off_lane
      }
    }
    :set_turns(position, is_on) if 0 < position < @model.lanes[number].length => {
      @real.set_turns(id, position, is_on)
      edit turns = @model.lanes[number].turns
      if is_on { _ = turns.get_or_insert(position, []) } else { turns.swap_remove(position) }
    }
    :set_turns(position, is_on) => expect @real.set_turns(id, position, is_on) fails :off_lane
    :insert(start, length) => {
      parcel = Parcel { start, end: start + length, id: @step_count }
      if @model.lanes[number].refusal(parcel) is none {
        @real.insert(id, start, length, parcel.id)
        @model.lanes[number].insert(parcel)
      } else {
        expect @real.insert(id, start, length, parcel.id) fails _
      }
    }
    :remove(position) => {
      _ = @real.remove(id, position)
      @model.lanes[number].parcels.retain(parcel => not parcel.start <= position < parcel.end)
    }
    :place_gate(position) if 0 <= position <= @model.lanes[number].length => {
      @real.place_gate(id, position)
      @model.lanes[number].gates.add(position)
    }
    :place_gate(position) => expect @real.place_gate(id, position) fails :off_lane
    :remove_gate(position) =>
      expect @real.remove_gate(id, position) == @model.lanes[number].gates.swap_remove(position)
    :advance(first, second) => @advance(first, second)
  }

  expect_same(@real, @model)
}

// The model's one advance has to match the network's, whether that's made in one step or two.
fn Pair.advance(edit self, first: FewTicks, second: FewTicks) {
  expected = @model.advance(first + second)
  var at_once = copy @real
  expect at_once.advance(first + second) == expected
  expect_same(at_once, @model)

  early = @real.advance(first)
  late = @real.advance(second).map(item => Departure { ..item, tick: item.tick + first })
  expect early + late == expected
}

fn expect_same(real: Network<Int>, model: Model) {
  for number, expected in model.lanes {
    items = real.lane(LaneId(number)).items()
    expect items.map(item => Parcel { start: item.start, end: item.end, id: item.value })
      == expected.parcels
    expect real.lane(LaneId(number)).gates() == expected.gates.keys().sorted().reversed()
    expect real.jam(LaneId(number)) == model.jam(number)
    for position in -1..=expected.length {
      expect real.has_turns(LaneId(number), position) == expected.turns.has(position)
    }
  }
}

test "a network agrees with one that runs every round" (
  length: LaneLength,
  speed: Speed,
  steps: List<(Pick, Step)>,
) {
  var pair = Pair {}
  pair.apply(0, :add(length, speed))
  for (pick, step) in steps { pair.apply(pick, step) }
}

// Half of the joins lead to a joint that another exit may already lead to.
fn Model.random_join(self, edit rng: Rng) -> Step {
  pick = rng.below(@lanes.size)
  if @lanes[pick].outlet is :joined(to, position) and rng.below(2) == 0 {
    return :join(to, position)
  }

  :join(pick, rng.below(@lanes[pick].length))
}

// Generated lists are short, and seldom have several items wait for each other.
fn after_heavy_traffic(seed: u32, step_count: Int, has_turns: Bool) -> Pair {
  var rng = random.new(seed), pair = Pair {}
  count = 1 + rng.below(8)
  for _ in 0..count { pair.apply(0, :add(2 + rng.below(23), rng.below(31))) }
  for pick in 0..count { pair.apply(pick, pair.model.random_join(edit rng)) }
  for _ in 0..step_count {
    pick = rng.below(count)
    position = rng.below(pair.model.lanes[pick].length + 1)
    step: Step = match rng.below(24) {
      0 => :set_speed(rng.below(31))
      1 => :set_speed(rng.below(3))
      2 => :set_exit(if rng.below(4) == 0 { :closed } else { :open })
      3 | 4 | 5 => pair.model.random_join(edit rng)
      6 => :remove(position)
      7 => :place_gate(position)
      8 | 9 => :remove_gate(pair.model.lanes[pick].gates.keys().first() else position)
      10..=13 => :advance(rng.below(2), rng.below(2))
      else => :insert(position, 1 + rng.below(1 + rng.below(6)))
    }

    pair.apply(pick, step)
    if has_turns and rng.below(4) == 0 and pair.model.lanes[pick].outlet is :joined(to, joint) {
      pair.apply(to, :set_turns(joint, rng.below(4) > 0))
    }
  }

  pair
}

test "they still agree through long runs of heavy traffic" (seed: u32) {
  _ = after_heavy_traffic(seed, 200, each(false, true))
}

// Many items arrive together at a few joints, which are mostly on one lane and so close that a
// crossing at one takes room from another.
test "they agree on who goes next at crowded joints" (seed: u32) {
  count = 12
  var rng = random.new(seed), pair = Pair {}
  trunk = rng.below(count)
  for _ in 0..count { pair.apply(0, :add(10, 1 + rng.below(2))) }
  for pick in 0..count {
    to = if rng.below(8) == 0 { rng.below(count) } else { trunk }
    position = [3, 7, 7, 8][rng.below(4)]
    pair.apply(pick, :join(to, position))
    pair.apply(to, :set_turns(position, rng.below(8) > 0))
  }

  if rng.below(8) > 0 { pair.apply(trunk, :set_exit(:open)) }
  for _ in 0..12 {
    for pick in 0..count {
      if rng.below(2) == 0 { continue }
      length = 1 + rng.below(6)
      pair.apply(pick, :remove(9))
      pair.apply(pick, :insert(10 - length, length))
    }

    pair.apply(trunk, :set_speed(rng.below(30)))
    pair.apply(0, :advance(1, rng.below(2)))
  }
}

// Each feeder crosses many times in one advance, is often passed over, and comes and goes.
test "they agree on the order of busy feeders that move between joints" (seed: u32) {
  var rng = random.new(seed), pair = Pair {}
  count = 3 + rng.below(4)
  for _ in 0..count { pair.apply(0, :add(16, 30)) }
  pair.apply(0, :set_exit(:open))
  for _ in 0..8 {
    for position in [3, 9] { pair.apply(0, :set_turns(position, rng.below(8) > 0)) }
    for pick in 1..count {
      pair.apply(pick, :join(0, [3, 9][rng.below(2)]))
      pair.apply(pick, :set_speed(rng.below(31)))
      for _ in 0..6 { pair.apply(pick, :insert(rng.below(16), 1 + rng.below(3))) }
    }

    pair.apply(0, :advance(1, rng.below(2)))
  }
}

// This would never end if a waiting item kept being looked at once everything stood still.
test "a network that comes to rest gets there at the highest speed" (seed: u32) {
  var pair = after_heavy_traffic(seed, 60, each(false, true))
  for number in 0..pair.model.lanes.size {
    if pair.model.lanes[number].speed > 0 {
      pair.model.lanes[number].speed = 1
      pair.real.set_speed(LaneId(number), Int.max_value())
    }
  }

  expected = pair.model.advance(150).map(item => Departure { ..item, tick: 1 })
  if not pair.model.is_at_rest() { return }
  expect pair.real.advance(1) == expected
  expect_same(pair.real, pair.model)
}

// An item leaves one unit after it touches an open exit, so finer units may change the outcome.
test "the same network in fine units takes no longer, and keeps its items" (seed: u32) {
  scale = 1_000_000_000_000
  model = after_heavy_traffic(seed, 60, each(false, true)).model
  var fine = Network<Int>.new()
  for each in model.lanes {
    id = fine.add(Lane(each.length * scale), each.speed * scale)
    for parcel in each.parcels {
      fine.insert(id, parcel.start * scale, (parcel.end - parcel.start) * scale, parcel.id)
    }

    for gate in each.gates { fine.place_gate(id, gate * scale) }
    for position, _ in each.turns { fine.set_turns(id, position * scale, true) }
  }

  for number, each in model.lanes {
    match each.outlet {
      :joined(to, position) => fine.join(LaneId(number), LaneId(to), position * scale)
      :open => fine.set_exit(LaneId(number), :open)
      :closed => {}
    }
  }

  var ids = fine.advance(5).map(item => item.value)
  for number in 0..model.lanes.size {
    for item in fine.lane(LaneId(number)).items() { ids.push(item.value) }
  }

  expect ids.sorted()
    == model.lanes.flat_map(each => each.parcels.map(parcel => parcel.id)).sorted()
}
