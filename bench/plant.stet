// Runs a conveyor plant with 200 plain belts and a sorter line that has 50 stations. The argument
// is the number of ticks. The checksum covers all that the lanes answer, so builds can be compared.
import lane { Exit, Lane }
import random { Rng }

const belt_count = 200
const station_count = 50

// An item and its gap take 8 on average, so these carry about 2,000 items and 20,000.
const belt_length = 16_000
const sorter_length = 160_000

type Totals { checksum: u64 = 0, parcels: Int = 0 }

fn Totals.note(edit self, number: Int) { @checksum = @checksum *% 31 +% u64(number) }

fn Totals.next_parcel(edit self) -> Int {
  @parcels += 1
  @parcels
}

// A lane, its exit, and the item that's waiting at its entrance.
type Line {
  lane: Lane<Int>,
  exit: Exit = :open,
  spell_end: Int = 0,
  next_length: Int = 5,
  next_gap: Int = 0,
}

fn Line.new(length: Int, edit rng: Rng, edit totals: Totals) -> Line {
  var line = Line { lane: Lane(length) }
  while line.has_room() { line.feed(edit rng, edit totals) }
  line
}

fn Line.has_room(self) -> Bool { @lane.room_at_entrance() >= @next_gap + @next_length }

fn Line.feed(edit self, edit rng: Rng, edit totals: Totals) {
  start = @lane.room_at_entrance() - @next_gap - @next_length
  @lane.insert(start, @next_length, totals.next_parcel()) catch _ { panic("there was room") }
  @next_length = 4 + rng.below(3)
  @next_gap = rng.below(7)
}

fn Line.tick(edit self, now: Int, edit rng: Rng, edit totals: Totals) {
  if now >= @spell_end {
    @spell_end = now + 50 + rng.below(100)
    @exit = if rng.below(10) == 0 { :closed } else { :open }
  }

  for item in @lane.advance(1 + rng.below(3), @exit) {
    totals.note(item.value + item.length + item.overshoot)
  }

  if @has_room() { @feed(edit rng, edit totals) }
}

type Station { position: Int, gate_phase: Int }

fn Station.tick(self, now: Int, edit sorter: Lane<Int>, edit rng: Rng, edit totals: Totals) {
  for item in sorter.items_in(@position - 10, @position + 10) {
    totals.note(item.value + item.start + item.end)
  }

  match rng.below(20) {
    0 => {
      if sorter.get(@position) is some(parcel) { totals.note(parcel) }
      if sorter.remove(@position) is some(item) { totals.note(item.start + item.end) }
    }
    1 => @try_insertion(edit sorter, edit rng, edit totals)
    else => {}
  }

  match (now + @gate_phase) % 200 {
    0 => sorter.place_gate(@position + 10)
    20 => sorter.remove_gate(@position + 10)
    else => {}
  }
}

// Aims just behind a nearby item. A blind aim succeeds so seldom that the sorter would drain.
fn Station.try_insertion(self, edit sorter: Lane<Int>, edit rng: Rng, edit totals: Totals) {
  length = 4 + rng.below(3)
  var end = @position + 20
  for item in sorter.items_in(@position, end) {
    if end - item.end >= length { break }
    end = item.start
  }

  sorter.insert(end - length, length, totals.next_parcel()) catch refusal {
    totals.note(Int(refusal))
  }
}

fn main() {
  ticks = Env.args().first()?.to_int() else 10_000
  var rng = random.new(1), totals = Totals {}
  var belts = List.filled_by(belt_count, _ => Line(belt_length, edit rng, edit totals))
  var sorter = Line(sorter_length, edit rng, edit totals)
  stations = List.filled_by(station_count, i => Station {
    position: (2 * i + 1) * sorter_length / (2 * station_count),
    gate_phase: rng.below(200),
  })

  for now in 0..ticks {
    for edit belt in belts { belt.tick(now, edit rng, edit totals) }
    sorter.tick(now, edit rng, edit totals)
    for station in stations { station.tick(now, edit sorter.lane, edit rng, edit totals) }
  }

  Console.print("{belts.sum(belt => belt.lane.size())} items on the belts")
  Console.print("{sorter.lane.size()} items on the sorter")
  Console.print("checksum {totals.checksum}")
}
