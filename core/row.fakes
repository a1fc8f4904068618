// Lets tests check a row as it runs. This works from the lengths and gaps alone, and shares nothing
// with the proofs.

import ./store { is_sound_store }

pub fn is_consistent<T: Owned>(row: Row<T>) -> Bool { row.adds_up() }
pub fn queue_count<T: Owned>(row: Row<T>) -> Size { row.queues.size() }
pub fn seal_chunk<T: Owned>(edit row: Row<T>, index: Size) { row.store.seal(index) }

// Counts the items that are known to be in a queue. An advance only reads the others.
pub fn queued_item_count<T: Owned>(row: Row<T>) -> Int {
  var count = 0
  for queue in row.listed_queues() {
    var place = max(queue.start, row.store.first)
    while place < queue.end {
      count += 1
      place = row.store.next(place)
    }
  }

  count
}

fn Row.listed_queues(self) -> List<Queue> { List.filled_by(@queues.size(), k => @queues.at(k)) }

// Whether the lengths and gaps add up, and all that the marks, gates and queues remember is true.
fn Row.adds_up(self) -> Bool {
  if not is_sound_store(@store) or not @has_ordered_gates() or not @has_ordered_queues() {
    return false
  }

  if @store.size == 0 {
    return @store.first == 0
      and @store.lead == 0
      and @store.room == @store.length
      and @is_described(0, 0)
  }

  var place = @store.first, rear = @store.length
  while place != @store.entrance() {
    if @store.gap_at(place) > rear - @store.length_at(place) { return false }
    front = rear - @store.gap_at(place)
    rear = front - @store.length_at(place)
    next = @store.next(place)
    if not @is_described(place, front) { return false }
    if index_of(next) > index_of(place) and not @is_marked(index_of(next), rear) { return false }
    place = next
  }

  rear == @store.room and @is_described(place, 0)
}

fn Row.has_ordered_gates(self) -> Bool {
  var ceiling = @store.length
  for gate in @gates.list {
    if gate.position > ceiling or not @is_place(gate.head) { return false }
    ceiling = gate.position - 1
  }

  true
}

// Whether the queues are in order, and each is within a section.
fn Row.has_ordered_queues(self) -> Bool {
  var floor = 0
  for queue in @listed_queues() {
    if not floor <= queue.start < queue.end or queue.lag > @odometer { return false }
    if not @is_place(queue.start) or not @is_place(queue.end) { return false }
    if @gates.list.any(gate => queue.start < gate.head < queue.end) { return false }
    floor = queue.end
  }

  true
}

fn Row.is_place(self, place: Place) -> Bool {
  place == @store.entrance()
    or (index_of(place) < @store.chunk_count() and slot_of(place) < @store.end_of(index_of(place)))
}

// Whether the gates and queues are right about the item at a place, or the entrance, whose front is
// here.
fn Row.is_described(self, place: Place, front: Distance) -> Bool {
  for index, gate in @gates.list {
    if (place >= gate.head) != (front <= gate.position) { return false }
    if gate.head == place < @end_of_section(index + 1) and gate.head_front != front { return false }
  }

  is_queued = @listed_queues().any(queue => max(queue.start, @store.first) < place < queue.end)
  not (is_queued and @store.gap_at(place) > 0)
}

// Whether a chunk's mark is right, if this is its top.
fn Row.is_marked(self, index: Size, top: Distance) -> Bool {
  lag = @listed_queues().first_where(queue => queue.start < place_of(index, 0) <= queue.end)?.lag
  @store.has_queued_mark(index) == (lag is not none)
    and @store.mark(index) == top - (@odometer - (lag else 0))
}
