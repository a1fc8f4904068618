// Moving a row's items.

part of row

// An item that left by the exit. By the end of that advance, its front would have been `overshoot`
// past the exit.
pub data Departed<T: Owned> { length: Length, overshoot: Distance, value: T }

// Moves every item by a distance if it's plain that nothing stops or leaves, and says whether it
// did.
pub inline fn Row.ride(edit self, distance: Distance) -> Bool {
  proved require @is_valid()
  claim @has_carried(old self, if result { distance } else { 0 })
  claim if result { not (old self).would_leave(0, distance) } else { identical(self, old self) }

  if distance > @store.lead or not @gates.list.is_empty() { return false }
  @odometer = @odometer.checked_add(distance) else return false
  @store.shrink_lead(distance)
  @store.grow_room(distance)
  true
}

// Takes out the items that this distance would carry past an open exit.
pub inline fn Row.depart(edit self, distance: Distance) -> List<Departed<T>> {
  proved require @is_valid()
  claim @has_let_go(old self, result, distance) and not @would_leave(0, distance)

  if not @is_first_leaving(distance) { return [] }

  // It's usually just one, and a literal is allocated faster than a list that grows.
  var departed: List<Departed<T>> = [@depart_first(distance)]
  if @is_first_leaving(distance) { @depart_rest(distance, edit departed, proof_only(old self)) }
  departed
}

// This is kept apart so that `depart`, which is inlined into its caller's loop, stays small.
fn Row.depart_rest(
  edit self,
  distance: Distance,
  edit departed: List<Departed<T>>,
  before: ProofOnly<Row<T>>,
) {
  proved require @has_let_go(before, departed, distance)
  claim @has_let_go(before, departed, distance) and not @would_leave(0, distance)

  while @is_first_leaving(distance) {
    // The rest of the row stays where it is while the items leave.
    invariant @has_let_go(before, departed, distance)
    decreases @store.size

    departed.push(@depart_first(distance))
  }
}

inline fn Row.is_first_leaving(self, distance: Distance) -> Bool {
  proved require @is_valid()
  claim result == @would_leave(0, distance)

  @store.lead < distance and @has_item_past_every_gate()
}

inline fn Row.depart_first(edit self, distance: Distance) -> Departed<T> {
  proved require @is_valid() and @would_leave(0, distance)
  claim @has_lost(old self, 0, 1) and (old self).departs_as(0, result, distance)

  Departed {
    length: @store.first_length(),
    overshoot: distance - @store.lead,
    value: @take_first(),
  }
}

pub inline fn Row.has_item_past_every_gate(self) -> Bool {
  proved require @is_valid()
  claim result == @is_past_every_gate(0)

  if @gates.list.first() is some(gate) { gate.head > @store.first } else { @store.size > 0 }
}

// Advances every item, with the exit closed.
pub fn Row.advance(edit self, full_distance: Distance) {
  proved require @is_valid()
  claim @has_carried(old self, full_distance)

  // No item can go farther than this, and so the odometer is seldom reset.
  distance = min(full_distance, @store.length)
  if distance > Int.max_value() - @odometer { @reset_odometer() }
  @odometer += distance

  // How far the last of the items that have been dealt with went.
  var moved = @advance_to_exit(distance)
  if not @gates.list.is_empty() {
    moved = @advance_behind_gates(moved, distance, proof_only(old @store.line))
  }

  spec ahead = self
  @store.grow_room(moved)
  proof advance_is_tracked(old self, ahead, self, moved, distance)
}

// Advances the items that are past every gate, and returns how far the last one went.
inline fn Row.advance_to_exit(edit self, distance: Distance) -> Distance {
  proved require @is_advancing(0, 0, distance) and @is_tracked()
  claim @is_advancing(@start_of_section(0), result, distance) and @store.has_same_values(old @store)
  claim @has_carried_to(old @store.line, @start_of_section(0), result, distance)

  end = @end_of_section(0)
  if end <= @store.first { return 0 }
  proof heads_are_in_order(@gates, @store.layout, @store.line)
  moved = min(distance, @store.lead)
  spec before = self
  @store.shrink_lead(moved)
  proof head_moves_its_section(before, self, 0, 0, moved, distance)
  var guess: Size = 0
  @close_up(@store.first, end, moved, distance, edit guess)
}

// Advances the gates' sections, given how far the item ahead of them went. Returns how far the last
// item went.
fn Row.advance_behind_gates(
  edit self,
  moved_ahead: Distance,
  distance: Distance,
  before: ProofOnly<Line>,
) -> Distance {
  proved require @gates.describes(@store.layout, before)
  proved require @is_advancing(@start_of_section(0), moved_ahead, distance)
  proved require @has_carried_to(before, @start_of_section(0), moved_ahead, distance)
  claim @is_advancing(@store.size, result, distance) and @store.has_same_values(old @store)
  claim @has_carried_to(before, @store.size, result, distance)
  claim @has_head_fronts(old @gates, @gates.list.size)

  proof heads_are_in_order(@gates, @store.layout, before)
  var moved = moved_ahead, guess: Size = 0
  for number in 0..@gates.list.size {
    invariant @has_head_fronts(old @gates, number) and @store.has_same_values(old @store)
    invariant @is_advancing(@start_of_section(number), moved, distance)
    invariant @has_carried_to(before, @start_of_section(number), moved, distance)

    end = @end_of_section(number + 1)
    if @gates.list[number].head == end { continue }
    spec earlier = self
    spec earlier_moved = moved
    moved = @advance_to_gate(number, end, moved, distance, edit guess)
    proof section_is_carried(
      earlier,
      self,
      old @gates,
      before,
      number,
      earlier_moved,
      moved,
      distance,
    )
  }

  moved
}

// Advances a gate's section, which has items, given how far the item ahead of it went. Returns how
// far its last item went.
inline fn Row.advance_to_gate(
  edit self,
  number: Size,
  end: Place,
  moved_ahead: Distance,
  distance: Distance,
  edit guess: Size,
) -> Distance {
  proved require number < @gates.list.size
  proved require @is_section(@gates.list[number].head, end)
  proved require @is_advancing(@start_of_section(number), moved_ahead, distance)
  proved require @gates.list[number].head_front + moved_ahead
    == @store.line.front(@start_of_section(number))
  proved require @gates.list[number].head_front <= @gates.list[number].position
  proved require @store.line.front(@store.size) == moved_ahead
  claim @is_advancing(@store.layout.rank(end), result, distance)
    and @store.has_same_values(old @store)
  claim @has_run_to_gate(old self, number, @store.layout.rank(end), moved_ahead, result, distance)

  gate = @gates.list[number]
  gap = @store.gap_at(gate.head) + moved_ahead
  moved = min(distance, min(gate.position - gate.head_front, gap))
  @store.set_gap(gate.head, gap - moved)
  proof head_moves_its_section(
    old self,
    self,
    @start_of_section(number),
    moved_ahead,
    moved,
    distance,
  )
  last_moved = @close_up(gate.head, end, moved, distance, edit guess)
  @gates.set_head_front(number, gate.head_front + moved)
  last_moved
}

// Returns the place after the items that are ahead of a gate, or of the entrance.
inline fn Row.end_of_section(self, number: Size) -> Place {
  proved require every gate in @gates.list { @store.layout.has(gate.head) }
  claim @store.layout.is_at(result, @start_of_section(number))

  if number < @gates.list.size { @gates.list[number].head } else { @store.entrance() }
}

// Advances the rest of a section once its head has moved. If that fell short, this closes the gaps
// behind it one after another. Returns how far the last item went. `guess` is the likely number of
// the next queue to be stopped.
inline fn Row.close_up(
  edit self,
  head: Place,
  end: Place,
  head_moved: Distance,
  distance: Distance,
  edit guess: Size,
) -> Distance {
  spec first = (old @store.layout).rank(head)
  spec last = (old @store.layout).rank(end)
  proved require @is_section(head, end) and @is_advancing(first, head_moved, distance)
  claim @is_advancing(last, result, distance) and @store.has_same_values(old @store)
  claim has_closed_up(old @store.line, @store.line, first, last, head_moved, result, distance)

  if head_moved == distance { return distance }
  var moved = head_moved
  var number = @hold_back_head(head, distance - moved, guess, proof_only(distance))
  while @queues.at(number).end < end {
    invariant number < @queues.list.size and head < @queues.list[number].end <= end
    invariant @is_advancing(@rank_behind(number), moved, distance)
      and @store.has_same_values(old @store)
    invariant @is_section(head, end)
    invariant has_closed_up(
      old @store.line,
      @store.line,
      first,
      @rank_behind(number),
      head_moved,
      moved,
      distance,
    )
    decreases end - @queues.list[number].end

    spec before = self
    spec earlier = moved
    spec rank = @rank_behind(number)
    moved += @store.shrink_gap(@queues.at(number).end, distance - moved)
    proof head_moves_its_section(before, self, rank, earlier, moved, distance)
    if moved == distance { break }
    number = @hold_back_next(number, end, distance - moved, proof_only(distance))
  }

  guess = number + 1
  moved
}

// Notes that a section's head fell short, along with its queue, and returns that queue's number.
inline fn Row.hold_back_head(
  edit self,
  head: Place,
  shortfall: Distance,
  guess: Size,
  distance: ProofOnly<Distance>,
) -> Size {
  proved require @store.layout.has_item(head) and @is_boundary(head)
  proved require @is_advancing(@store.layout.rank(head), distance - shortfall, distance)
  claim @has_held_back(old self, result, head, shortfall, distance)
    and @queues.list[result].start <= head

  number = if @queues.has_at(guess, head) { guess } else { @queues.count_ahead_of(head) }
  if @queues.has_at(number, head) {
    @hold_back_queue(number, shortfall, proof_only(@store.layout.rank(head)), distance)
  } else {
    end = @hold_back_item(head, shortfall, shortfall, distance)
    @queues.add(number, Queue { start: head, end, lag: shortfall })
  }

  number
}

// Does the same for the item behind a queue, which has run into it, and for the rest of its chunk
// if that's sealed.
inline fn Row.hold_back_next(
  edit self,
  number: Size,
  section_end: Place,
  shortfall: Distance,
  distance: ProofOnly<Distance>,
) -> Size {
  spec place = (old @queues).end_of(number)
  proved require number < @queues.list.size and @store.layout.has_item(place)
  proved require @store.line.gap(@rank_behind(number)) == 0 and @rank_behind(number) > 0
  proved require place < section_end
  proved require every gate in @gates.list { not place <= gate.head < section_end }
  proved require @is_advancing(@rank_behind(number), distance - shortfall, distance)
  claim @has_held_back(old self, result, place, shortfall, distance)
    and @queues.list[result].start <= place

  queue = @queues.at(number)
  next_start = if number + 1 < @queues.size() { @queues.at(number + 1).start } else { section_end }
  if next_start == queue.end {
    @hold_back_queue(number + 1, shortfall, proof_only(@rank_behind(number)), distance)
    return @merge_when_due(number)
  }

  last = @store.skip_sealed(queue.end, min(next_start, section_end))
  end = @hold_back_item(last, shortfall, queue.lag, distance)
  @queues.replace(number, Queue { ..queue, end })
  prove @queues.list[number].describes(@store.layout, @store.line)
    and @gates.spares(queue.start, end)
  proof item_is_held_back(old self, self, last, end, shortfall, queue.lag, distance)
  number
}

inline fn Row.hold_back_queue(
  edit self,
  number: Size,
  shortfall: Distance,
  done: ProofOnly<Int>,
  distance: ProofOnly<Distance>,
) {
  proved require number < @queues.list.size and @is_advancing(done, distance - shortfall, distance)
  proved require done
    == max(@store.layout.rank(@queues.list[number].start), 0)
    < @rank_behind(number)
  claim @is_advancing(@rank_behind(number), distance - shortfall, distance)
  claim @queues.list.size == old @queues.list.size
  claim every k, queue in @queues.list {
    queue.start == old @queues.list[k].start and queue.end == old @queues.list[k].end
  }

  queue = @queues.at(number)
  @queues.replace(number, Queue { ..queue, lag: queue.lag + shortfall, age: 0 })
}

// Corrects any mark behind an item that fell short, and is joining a queue that has this lag.
// Returns the place behind the item.
inline fn Row.hold_back_item(
  edit self,
  place: Place,
  shortfall: Distance,
  lag: Distance,
  distance: ProofOnly<Distance>,
) -> Place {
  proved require @store.layout.has_item(place) and max(lag, shortfall) <= @odometer
  proved require @is_advancing(@store.layout.rank(place), distance - shortfall, distance)
  proved require every queue in @queues.list { not queue.start <= place < queue.end }
  claim @has_marked_behind(old self, place, result, lag) and @store.has_same_values(old @store)

  next = @store.next(place)
  index = index_of(next)
  if index > index_of(place) {
    prove @queues.lag_of(index) is none
    @set_mark(index, @store.mark(index) + (@odometer - shortfall), lag)
  }

  next
}

// Sets the odometer back to 0 before it overflows.
fn Row.reset_odometer(edit self) {
  proved require @is_valid()
  claim @is_valid() and @odometer == 0 and @store.has_same_values(old @store)

  for index in 1..@store.chunk_count() {
    invariant every c in 1..@store.layout.count() {
      was = old @store.marks[c]
      @store.marks[c] == if c < index { Mark { ..was, number: @store.top_of(c) } } else { was }
    }

    @store.set_mark(index, @top_of(index), @store.has_queued_mark(index))
  }

  @odometer = 0
  @queues.clear_lags()
}
