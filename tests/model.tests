// Compares a lane with a slow model, which has a cell for each unit of length and moves its items
// one cell at a time. The model knows nothing of gaps or queues.
import lane { Departed, Exit, Lane, Refusal, Removed }
import random

// A cell holds the id of the item that covers it.
type Model { cells: List<Int?>, gates: Set<Int> = Set() }

fn Model.id_at(self, position: Int) -> Int? {
  if 0 <= position < @cells.size { @cells[position] } else { none }
}

fn Model.span(self, id: Int) -> (Int, Int) {
  start = @cells.find_where(cell => cell == id) else panic("no item has that id")
  (start, start + @cells.count(cell => cell == id))
}

fn Model.fill(edit self, start: Int, end: Int, id: Int?) {
  for at in start..end { @cells[at] = id }
}

fn Model.ids_in(self, start: Int, end: Int) -> List<Int> {
  var ids = List<Int>()
  for at in reverse start..end {
    if @id_at(at) is some(id) { ids.push_unique(id) }
  }

  ids
}

fn Model.gaps(self) -> List<Int> {
  var gaps: List<Int> = [0]
  for at in reverse 0..@cells.size {
    if @cells[at] is none {
      gaps[gaps.size - 1] += 1
    } else if @cells[at] != @id_at(at + 1) {
      gaps.push(0)
    }
  }

  gaps
}

fn Model.insert(edit self, start: Int, end: Int, id: Int) -> Refusal? {
  if start < 0 or end > @cells.size { return :off_lane }
  if not @ids_in(start, end).is_empty() { return :occupied }
  if @gates.any(gate => start < gate < end) { return :across_gate }
  @fill(start, end, id)
  none
}

fn Model.remove(edit self, position: Int) -> Removed<Int>? {
  id = try @id_at(position)
  (start, end) = @span(id)
  @fill(start, end, none)
  Removed { start, end, value: id }
}

fn Model.advance(edit self, distance: Int, exit: Exit) -> List<Departed<Int>> {
  var departed = List<Departed<Int>>()
  for done in 0..distance {
    for id in @ids_in(0, @cells.size) {
      (start, end) = @span(id)
      is_at_exit = end == @cells.size
      if @gates.has(end) or @id_at(end) is not none or (is_at_exit and exit == :closed) { continue }

      @fill(start, end, none)
      if is_at_exit {
        departed.push(Departed { length: end - start, overshoot: distance - done, value: id })
      } else {
        @fill(start + 1, end + 1, id)
      }
    }
  }

  departed
}

// The numbers are small, so that steps often meet. Positions reach past both ends of the lane.
type LaneLength = Int where 1 <= it <= 24
type Position = Int where -1 <= it <= 25
type ItemLength = Int where 1 <= it <= 6
type Travel = Int where 0 <= it <= 30

type Step =
  | insert(Position, ItemLength)
  | remove(Position)
  | advance(Travel, Exit)
  | place_gate(Position)
  | remove_gate(Position)
  | look(Position, Position)

fn compare(lane_length: LaneLength, steps: [Step]) {
  var real = Lane<Int>.new(lane_length)
  var model = Model { cells: List<Int?>.filled(lane_length, none) }
  for id, step in steps {
    match step {
      :insert(start, length) => {
        refusal = model.insert(start, start + length, id)
        expect real.fits(start, length) == (refusal is none)
        expect try_insert(edit real, start, length, id) == refusal
      }
      :remove(position) => expect real.remove(position) == model.remove(position)
      :advance(distance, exit) =>
        expect real.advance(distance, exit) == model.advance(distance, exit)
      :place_gate(position) if 0 <= position <= lane_length => {
        real.place_gate(position)
        model.gates.add(position)
      }
      :place_gate(position) => expect real.place_gate(position) fails :off_lane
      :remove_gate(position) =>
        expect real.remove_gate(position) == model.gates.swap_remove(position)
      :look(start, end) => {
        expect real.items_in(start, end).map(item => copy item.value) == model.ids_in(start, end)
        expect real.get(start) == model.id_at(start)
        expect real.has_gate(start) == model.gates.has(start)
      }
    }

    expect_same(real, model)
  }
}

fn try_insert(edit real: Lane<Int>, start: Int, length: ItemLength, id: Int) -> Refusal? {
  real.insert(start, length, id) catch refusal { return refusal }
  none
}

fn expect_same(real: Lane<Int>, model: Model) {
  items = real.items()
  expect items.map(item => copy item.value) == model.ids_in(0, model.cells.size)
  expect items.all(item => (item.start, item.end) == model.span(item.value))
  expect real.size() == items.size
  expect real.gaps() == model.gaps() and real.room_at_entrance() == model.gaps().last()
  expect real.gates() == model.gates.keys().sorted().reversed()
}

test "a lane agrees with a row of cells" (lane_length: LaneLength, steps: List<Step>) {
  compare(lane_length, steps)
}

// Generated lists are short, and seldom let a queue form, part and form again.
test "they still agree through long runs of heavy traffic" {
  var rng = random.new(each(0..30))
  gate_sites = List.filled_by(3, _ => rng.below(25))
  steps = List.filled_by(1000, _ => match rng.below(12) {
    0 | 1 => Step.insert(0, 1 + rng.below(3))
    2 | 3 => Step.insert(rng.below(24), 1 + rng.below(6))
    4 => Step.remove(rng.below(24))
    5 => Step.place_gate(gate_sites[rng.below(3)])
    6 => Step.remove_gate(gate_sites[rng.below(3)])
    7 => Step.look(rng.below(25), rng.below(25))
    8 | 9 => Step.advance(rng.below(4), :open)
    else => Step.advance(rng.below(4), :closed)
  })

  compare(24, steps)
}
