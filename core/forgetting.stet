// Taking a row's queues off the list. The top of queues.stet says when and why, and the limits are
// in that file too.

part of row

// Forgets the queue that a gate held at a place if it's short, now that the gate has been lifted.
// If the list is still crowded, the other short ones go too.
inline fn Row.release_queue(edit self, head: Place) {
  proved require @is_valid()
  claim @is_valid() and @store.has_same_values(old @store) and @has_few_queues()

  number = @queues.count_ahead_of(head)
  if @queues.starts_at(number, head) { @forget_if_short(number) }
  if @queues.is_crowded(@gates.list.size, @store.chunk_count()) { @forget_short_queues() }
}

fn Row.forget_if_short(edit self, number: Size) {
  proved require @is_valid() and number < @queues.list.size
  claim @is_valid() and @store.has_same_values(old @store)
  claim if (old @queues.list)[number].mark_count() >= marks_worth_keeping {
    @queues.list == old @queues.list
  } else {
    @queues.list == (old @queues.list).without(number)
  }

  if @queues.at(number).is_short() { @forget_queue(number) }
}

fn Row.forget_short_queues(edit self) {
  proved require @is_valid()
  claim @is_valid() and @store.has_same_values(old @store)
  claim @queues.list.size < @store.layout.count()

  for number in reverse 0..@queues.size() {
    // No two of the queues that have been kept begin in the same chunk.
    invariant number == @queues.list.size
      or index_of(@queues.list[number].start) + @queues.list.size - number < @store.layout.count()

    @forget_if_short(number)
  }
}

// Forgets the stale queues and ages the rest, if their upkeep has added up to enough.
inline fn Row.sweep_if_due(edit self) {
  proved require @is_valid()
  claim @is_valid() and @store.has_same_values(old @store)
  claim @queues.list.size <= old @queues.list.size

  if not @queues.take_sweep() { return }
  for number in reverse 0..@queues.size() { @sweep_queue(number) }
}

fn Row.sweep_queue(edit self, number: Size) {
  proved require @is_valid() and number < @queues.list.size
  claim @is_valid() and @store.has_same_values(old @store)
  claim old @queues.list.size - 1 <= @queues.list.size <= old @queues.list.size

  queue = @queues.at(number)
  if queue.is_stale() {
    @forget_queue(number)
  } else {
    @queues.replace(number, Queue { ..queue, age: queue.age + 1 })
  }
}

inline fn Row.forget_queue(edit self, number: Size) {
  proved require @is_valid() and number < @queues.list.size
  claim @is_valid() and @store.has_same_values(old @store)
  claim @queues.list == (old @queues.list).without(number)

  queue = @queues.at(number)
  @seal_chunks(queue)
  @rebase_marks(queue, none)
  @queues.remove(number)
}

// Seals the chunks that are wholly within a queue, so that their items needn't be read again.
inline fn Row.seal_chunks(edit self, queue: Queue) {
  proved require @is_valid() and queue.describes(@store.layout, @store.line)
  claim @is_valid() and @store.has_same_values(old @store)

  for index in index_of(queue.start) + 1..index_of(queue.end) { @store.seal(index) }
}
