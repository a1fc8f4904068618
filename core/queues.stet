// The runs of items that are known to touch each other, so that advancing never looks again at gaps
// that have closed. They only save time, so no answer depends on which are listed.
//
// A queue's life:
//
// 1. It forms when an advance holds an item back, and grows as others run into it (advance.stet).
//    It doesn't belong to the gate or the exit that stopped it.
// 2. It's parted when a gate is placed in it, or an item is taken out of it (queueing.stet).
// 3. It's merged with a queue that it has run into (queueing.stet). That rewrites the marks of the
//    shorter one, so it's put off until `waits` has counted an advance for each of those.
// 4. It stays listed when it rides on, in case it's stopped again. But work elsewhere on the lane
//    shifts and renumbers the listed queues, which `upkeep` counts. Each time that has added up to
//    enough, a sweep adds 1 to every queue's `age`. Being stopped sets that back to 0.
// 5. It ends when its items have gone, or when it's forgotten (forgetting.stet), because listing it
//    is no longer cheaper than finding it again. That's so in two cases:
//    - It's short, and so quick to read. It's forgotten when it's parted, or its gate is lifted.
//      Edits leave other short ones behind, and those all go once the list is crowded.
//    - It's stale, having ridden through more sweeps than it has marks. The next sweep forgets it.
// 6. The chunks that are wholly within a forgotten queue are sealed, to say that they have no gaps.
//    When its items next stop, each of those chunks joins the new queue in one step. So however
//    long it was, only the chunks at its two ends are read again, which is 184 items at most.

import ./chunk { Distance }
import ./layout { Layout }
import ./line { Line }
import ./places { Move, Place, index_of, is_place, other_chunks_stay, place_of, stride }

// A queue with fewer marks than this is short, since it lies within two chunks. If those were kept,
// a lane could gather a queue for every few items.
pub const marks_worth_keeping = 2

// A sweep is due when each queue has been shifted or renumbered about this many times. That costs
// about as much as forgetting one of its chunks and finding it again.
const upkeep_per_sweep = 32

// Fewer queues than this cost too little to need sweeping.
const queues_worth_sweeping = 9

pub data Queue {
  start: Place,

  // The first item after the queue. While the queue stands, its gap is the first that can shrink.
  end: Place,

  // How much less the queue has moved than the lane's odometer says.
  lag: Distance,

  // How many advances have found it touching the queue ahead, and haven't merged the two.
  waits: Size = 0,

  // How many sweeps it has been kept through since it was last stopped.
  age: Size = 0,
}

// Counts the marks that are relative to the queue, which are those of the chunks that begin right
// behind one of its items.
pub inline fn Queue.mark_count(self) -> Int { index_of(@end) - index_of(@start) }

pub inline fn Queue.is_short(self) -> Bool { @mark_count() < marks_worth_keeping }
pub inline fn Queue.is_stale(self) -> Bool { @age > @mark_count() }

// The queues are numbered from the nearest to the exit. One may still have the places of items that
// have left.
pub type Queues {
  // The slots that aren't in use begin at the cursor, where a queue was last added or removed. So
  // an advance can add and remove any number on its way, without shifting the rest each time.
  slots: List<Queue>,
  cursor: Size,
  unused: Size,

  // How many queues have been shifted or renumbered since the last sweep, if that isn't due yet.
  upkeep: Size = 0,

  // What the slots stand for.
  pub readonly list: ProofOnly<List<Queue>>,
}
  claim @cursor <= @list.size and @list.size + @unused == @slots.size
  claim is_stored(@list, @slots, @cursor, @unused)
  claim every queue in @list { queue.start < queue.end }
  claim every k in 0..@list.size {
    every j in 0..k { @list[j].end <= @list[k].start }
  }

pub fn Queues.new() -> Queues {
  claim result.list.is_empty()

  Queues { slots: [], cursor: 0, unused: 0, list: proof_only([]) }
}

pub inline fn Queues.size(self) -> Size {
  claim result == @list.size

  @slots.size - @unused
}

inline fn slot_for(number: Size, cursor: Size, unused: Size) -> Int {
  if number < cursor { number } else { number + unused }
}

pub inline fn Queues.at(self, number: Size) -> Queue {
  proved require number < @list.size
  claim result == @list[number]

  @slots[slot_for(number, @cursor, @unused)]
}

fn Queues.move_cursor(edit self, number: Size) {
  proved require number <= @list.size
  claim @cursor == number and @slots.size == old @slots.size

  @charge((number - @cursor).abs())
  if number < @cursor {
    @slots.copy_items(number, number + @unused, @cursor - number)
  } else {
    @slots.copy_items(@cursor + @unused, @cursor, number - @cursor)
  }

  @cursor = number
}

inline fn Queues.charge(edit self, count: Size) {
  @upkeep = min(@upkeep + count, upkeep_per_sweep * @slots.size)
}

// Says whether it's time to sweep out the queues that ride along, and if so counts afresh.
pub inline fn Queues.take_sweep(edit self) -> Bool {
  if @size() < queues_worth_sweeping or @upkeep < upkeep_per_sweep * @size() { return false }
  @upkeep = 0
  true
}

// Whether there's more than a queue for each gate, the exit and each chunk. No two long queues
// begin in one chunk, so forgetting the short ones always mends that.
pub inline fn Queues.is_crowded(self, gate_count: Size, chunk_count: Size) -> Bool {
  @size() > gate_count + 1 + chunk_count
}

// Counts the queues that are wholly ahead of a place.
pub inline fn Queues.count_ahead_of(self, place: Int) -> Size {
  claim result <= @list.size
  claim every k in 0..@list.size { (k < result) == (@list[k].end <= place) }

  var low: Size = 0, high = @size()
  while low < high {
    // The answer is in low..=high.
    invariant low <= high <= @list.size
    invariant low == 0 or @list[low - 1].end <= place
    invariant high == @list.size or place < @list[high].end
    decreases high - low

    middle = (low + high) / 2
    if @at(middle).end <= place { low = middle + 1 } else { high = middle }
  }

  low
}

pub inline fn Queues.starts_at(self, number: Size, place: Place) -> Bool {
  claim result == (number < @list.size and @list[number].start == place)

  number < @size() and @at(number).start == place
}

pub inline fn Queues.has_at(self, number: Size, place: Place) -> Bool {
  claim result == (number < @list.size and @list[number].start <= place < @list[number].end)

  number < @size() and @at(number).start <= place < @at(number).end
}

// Returns the lag of the queue that has the item just ahead of a chunk, if one has.
pub fn Queues.lag_ahead_of(self, index: Size) -> Distance? {
  proved require 0 < index < 1 << 48
  claim result == @lag_of(index)

  number = @count_ahead_of(place_of(index, 0) - 1)
  if number == @size() { return none }
  queue = @at(number)
  if index_of(queue.start) < index { queue.lag } else { none }
}

pub inline fn Queues.add(edit self, number: Size, queue: Queue) {
  proved require number <= @list.size and @has_room(queue, number, number)
  claim @list.size == old @list.size + 1
  claim every k, each in @list {
    each
      == if k == number {
        queue
      } else {
        old @list[if k < number { k } else { k - 1 }]
      }
  }

  claim every c: Int {
    @lag_of(c) == if queue.covers(c) { some(queue.lag) } else { (old self).lag_of(c) }
  }

  if @unused == 0 {
    @cursor = @slots.size
    @slots.grow_by(@cursor + 1, queue)
    @unused = @cursor + 1
  }

  @move_cursor(number)
  @slots[number] = queue
  @cursor += 1
  @unused -= 1
  @list = proof_only(@list[..number] + [queue] + @list[number..])
}

pub inline fn Queues.replace(edit self, number: Size, queue: Queue) {
  proved require number < @list.size and @has_room(queue, number, number + 1)
  claim @list == (old @list).with_item_at(number, queue)
  claim every c: Int {
    @lag_of(c) == if queue.covers(c) { some(queue.lag) } else { (old self).lag_without(number, c) }
  }

  @slots[slot_for(number, @cursor, @unused)] = queue
  @list = proof_only(@list.with_item_at(number, queue))
}

pub inline fn Queues.remove(edit self, number: Size) {
  proved require number < @list.size
  claim @list == (old @list).without(number)
  claim every c: Int { @lag_of(c) == (old self).lag_without(number, c) }

  @move_cursor(number)
  @unused += 1
  @list = proof_only(@list.without(number))
}

// Leaves out the items that have left, given the place of the first that hasn't.
pub fn Queues.drop_departed(edit self, first: Place) {
  proved require first < stride
  claim @list.size <= old @list.size
  claim every k, queue in @list {
    was = (old @list)[k + old @list.size - @list.size]
    queue == Queue { ..was, start: max(was.start, first) }
  }

  claim every c: Int { @lag_of(c) == (old self).lag_of(c) }

  count = @count_ahead_of(first)
  @move_cursor(0)
  @unused += count
  @list = proof_only(@list[count..])
  if @has_at(0, first) { @replace(0, Queue { ..@at(0), start: first }) }
}

pub fn Queues.clear_lags(edit self) {
  claim @list.size == old @list.size
  claim every k, queue in @list { queue == Queue { ..old @list[k], lag: 0 } }
  claim every c: Int {
    @lag_of(c) == if (old self).lag_of(c) is none { none } else { some(0) }
  }

  for edit queue in @slots { queue.lag = 0 }
  @list = proof_only(@list.map(queue => Queue { ..queue, lag: 0 }))
}

pub inline fn Queues.follow(edit self, move: Move) {
  proved require @can_follow(move)
  claim @has_followed(old self, move)

  index = move.first_index()
  first = @count_ahead_of(index * stride - 1)
  if not move.is_within_a_chunk() { @charge(@size() - first) }
  prove every queue in @list { queue.is_unmoved_by(move) } by {
    other_chunks_stay(move, queue.start)
    other_chunks_stay(move, queue.end)
  }

  for number in first..@size() {
    invariant every k, queue in @list {
      stored = @slots[slot_for(k, @cursor, @unused)]
      if k < number { stored.has_followed(queue, move) } else { stored == queue }
    }

    edit queue = @slots[slot_for(number, @cursor, @unused)]
    if move.is_within_a_chunk() and index_of(queue.start) > index { break }
    queue.start = move.follow(queue.start)
    queue.end = move.follow_end(queue.end)
  }

  @list = proof_only(@slots[..@cursor] + @slots[@cursor + @unused..])
}

// The terms that the claims are written in.

spec fn is_stored(list: [Queue], slots: [Queue], cursor: Size, unused: Size) -> Bool {
  opaque

  require list.size + unused == slots.size

  every k, queue in list { queue == slots[slot_for(k, cursor, unused)] }
}

// Whether a queue's items are there, and touch each other.
pub spec fn Queue.describes(self, layout: Layout, line: Line) -> Bool {
  layout.has(@start)
    and layout.has(@end)
    and every i in max(layout.rank(@start), 0) + 1..layout.rank(@end) { line.gap(i) == 0 }
}

// Whether a chunk's mark is relative to this queue.
pub spec fn Queue.covers(self, index: Int) -> Bool { @start / stride < index <= @end / stride }

pub spec fn Queues.lag_of(self, index: Int) -> Distance? {
  opaque

  claim every k in 0..@list.size {
    if @list[k].covers(index) { result == @list[k].lag }
  }

  claim result is none or any k in 0..@list.size { @list[k].covers(index) }

  @list.first_where(queue => queue.covers(index))?.lag
}

pub spec fn Queues.end_of(self, number: Int) -> Place {
  if 0 <= number < @list.size { @list[number].end } else { 0 }
}

pub spec fn Queues.lag_without(self, number: Int, index: Int) -> Distance? {
  require 0 <= number < @list.size

  if @list[number].covers(index) { none } else { @lag_of(index) }
}

// Whether a queue could take the place of those in first..end.
pub spec fn Queues.has_room(self, queue: Queue, first: Int, end: Int) -> Bool {
  queue.start < queue.end and every k in 0..@list.size {
    (k >= first or @list[k].end <= queue.start) and (k < end or queue.end <= @list[k].start)
  }
}

// Whether the queues would still be in order after a move, and none would be empty.
pub spec fn Queues.can_follow(self, move: Move) -> Bool {
  every k, queue in @list {
    0 <= move.new_place(queue.start) < move.new_end(queue.end)
      and is_place(move.new_end(queue.end))
      and every j in 0..k { move.new_end(@list[j].end) <= move.new_place(queue.start) }
  }
}

pub spec fn Queue.has_followed(self, before: Queue, move: Move) -> Bool {
  @start == move.new_place(before.start) and @end == move.new_end(before.end) and @lag == before.lag
}

pub spec fn Queues.has_followed(self, before: Queues, move: Move) -> Bool {
  @list.size == before.list.size
    and every k in 0..@list.size { @list[k].has_followed(before.list[k], move) }
}

spec fn Queue.is_unmoved_by(self, move: Move) -> Bool {
  if index_of(@end) < move.first_index()
      or (index_of(@start) > move.first_index() and move.is_within_a_chunk()) {
    @has_followed(self, move)
  }
}

// Marks that have the same queues ahead of them are relative to the same lag.
pub proof fn same_cover_has_same_lag(before: Queues, after: Queues, old_index: Int, index: Int) {
  require after.list.size == before.list.size
  require every k in 0..after.list.size {
    after.list[k].covers(index) == before.list[k].covers(old_index)
      and after.list[k].lag == before.list[k].lag
  }

  claim after.lag_of(index) == before.lag_of(old_index)
}
