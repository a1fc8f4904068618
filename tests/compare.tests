// Compares the lane with its plain version, on lanes that are too large for the row of cells.
import lane { Exit, Lane }
import random { Rng }
import ./plain/lane as plain

// Makes each call on both lanes, and expects the same answer.
type Pair { fast: Lane<Text>, slow: plain.Lane<Text>, next_id: Int = 0 }

fn Pair.new(length: Int) -> Pair { Pair { fast: Lane(length), slow: plain.Lane(length) } }

fn Pair.insert(edit self, start: Int, length: Int) {
  @next_id += 1
  expect @fast.fits(start, length) == @slow.fits(start, length)
  var fast_refusal = "", slow_refusal = ""
  @fast.insert(start, length, "{@next_id}") catch refusal { fast_refusal = refusal.name }
  @slow.insert(start, length, "{@next_id}") catch refusal { slow_refusal = refusal.name }
  expect fast_refusal == slow_refusal
}

fn Pair.feed(edit self, gap: Int, length: Int) {
  expect @fast.room_at_entrance() == @slow.room_at_entrance()
  @insert(@slow.room_at_entrance() - gap - length, length)
}

fn Pair.remove(edit self, position: Int) {
  expect @fast.get(position) == @slow.get(position)
  fast = @fast.remove(position)
  slow = @slow.remove(position)
  expect (fast?.start, fast?.end, fast?.value) == (slow?.start, slow?.end, slow?.value)
}

fn Pair.advance(edit self, distance: Int, exit: Exit) {
  fast = @fast.advance(distance, exit)
  slow = @slow.advance(distance, if exit == :open { :open } else { :closed })
  expect fast.map(item => "{item.value} {item.length} {item.overshoot}")
    == slow.map(item => "{item.value} {item.length} {item.overshoot}")
}

fn Pair.toggle_gate(edit self, position: Int) {
  had_gate = @slow.remove_gate(position)
  expect @fast.remove_gate(position) == had_gate
  if not had_gate {
    @fast.place_gate(position)
    @slow.place_gate(position)
  }
}

fn Pair.look(self, start: Int, end: Int) {
  expect @fast.items_in(start, end).map(item => "{item.value} {item.start}..{item.end}")
    == @slow.items_in(start, end).map(item => "{item.value} {item.start}..{item.end}")
}

fn Pair.expect_same(self) {
  expect @fast.size() == @slow.size() and @fast.gaps() == @slow.gaps()
  expect @fast.gates() == @slow.gates()
  @look(0, @slow.length())
}

// How large the items and the gaps are. At `byte` only a few are too large for one, and at `huge` a
// lane can be almost as long as an Int allows.
table Scale | shortest: Int | longest: Int | widest_gap: Int {
  small     | 1             | 6            | 6
  byte      | 200           | 256          | 260
  sparse    | 1             | 3            | 400
  huge      | 1             | 1 << 53      | 1 << 53
}

// Traffic comes in spells, so that long queues form and whole stretches fill up or empty.
type Spell = flowing | blocked | filling | emptying | mixed

fn Pair.step(edit self, spell: Spell, scale: Scale, gate_sites: [Int], edit rng: Rng) {
  pitch = scale.longest + scale.widest_gap
  length = rng.between(scale.shortest, scale.longest)
  position = rng.below(@slow.length())
  exit: Exit = if spell == :blocked or rng.below(4) == 0 { :closed } else { :open }
  match (spell, rng.below(20)) {
    (_, 0) if rng.below(4) == 0 => @toggle_gate(gate_sites[rng.below(gate_sites.size)])
    (_, 1) => @look(position, position + rng.below(4 * pitch))
    (_, 2) => @remove(gate_sites[rng.below(gate_sites.size)] - 1 - rng.below(pitch))
    (_, 3) => @insert(gate_sites[rng.below(gate_sites.size)] - rng.below(2) * length, length)
    (:filling, _) | (:mixed, 4..=7) => @insert(position, length)
    (:emptying, _) | (:mixed, 8..=11) => @remove(position)
    else => {
      @advance(rng.below(if rng.below(50) == 0 { 100 * pitch } else { pitch }), exit)
      @feed(rng.between(0, scale.widest_gap), length)
    }
  }

  nearby = rng.below(@slow.length())
  @look(nearby, nearby + pitch)
}

test "a lane agrees with the plain one, through spells of each kind of traffic" (seed: u32) {
  var rng = random.new(seed)
  scale = Scale.all[rng.below(Scale.all.size)]
  lane_length = rng.between(1, 400) * (scale.longest + scale.widest_gap)
  var pair = Pair(lane_length)
  var gate_sites = List.filled_by(rng.below(6), _ => rng.below(lane_length))
  gate_sites.push(lane_length)
  for _ in 0..rng.below(800) {
    pair.feed(rng.between(0, scale.widest_gap), rng.between(scale.shortest, scale.longest))
  }

  for _ in 0..8 {
    spell = Spell.all[rng.below(Spell.all.size)]
    for _ in 0..rng.below(400) { pair.step(spell, scale, gate_sites, edit rng) }
    pair.expect_same()
  }
}

test "they agree on a sorter line like the benchmark's" {
  var rng = random.new(1), pair = Pair(16_000)
  while pair.slow.room_at_entrance() >= 12 { pair.feed(rng.below(7), rng.between(4, 6)) }
  for tick in 0..1000 {
    pair.advance(rng.between(1, 3), if tick % 500 < 100 { :closed } else { :open })
    pair.feed(rng.below(7), rng.between(4, 6))
    for station in 0..5 {
      position = 1600 + 3200 * station
      pair.look(position - 10, position + 10)
      if rng.below(20) == 0 { pair.remove(position) }
      if rng.below(20) == 0 { pair.insert(position + rng.below(20), rng.between(4, 6)) }
      if (tick + 7 * station) % 200 is 0 | 20 { pair.toggle_gate(position + 10) }
    }
  }

  pair.expect_same()
}

// There are enough platoons, and enough work around them, that they're taken off the list of
// queues.
test "they agree when platoons that rode along are edited, parted and stopped" (seed: u32) {
  set_time_limit(120s)
  var rng = random.new(seed), pair = Pair(6000)
  for _ in 0..12 {
    for i in 0..rng.between(190, 400) {
      pair.feed(if i == 0 { 50 } else { 0 }, 1)
    }

    pair.toggle_gate(pair.slow.room_at_entrance() - 50)
  }

  pair.advance(1, :closed)
  for gate in pair.slow.gates() { pair.toggle_gate(gate) }
  for i in 0..300 {
    position = if i % 2 == 0 { 1 } else { 6000 }
    pair.insert(position - 1, 1)
    pair.toggle_gate(position)
    pair.advance(1, :closed)
    pair.toggle_gate(position)
    pair.remove(position - 1)
  }

  sites = List.filled_by(6, _ => rng.below(6000))
  for spell in [Spell.mixed, Spell.blocked, Spell.mixed] {
    for site in sites { pair.toggle_gate(site) }
    for _ in 0..rng.below(60) { pair.step(spell, :small, sites, edit rng) }
    pair.expect_same()
  }
}
