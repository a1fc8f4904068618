// Forming, parting and merging a row's queues. None of this moves an item.

part of row

// A queue with fewer marks than this is forgotten when it's parted or released. It's quick to read
// again, and a lane could otherwise gather a queue for every few items.
const marks_worth_keeping = 2

// Makes sure that no queue has both the item at a place and the one ahead of it.
fn Row.part_queue(edit self, place: Place) {
  number = @queues.count_ahead_of(place)
  if number == @queues.list.size or @queues.list[number].start >= place { return }
  queue = @queues.list[number]
  @queues.list[number].end = place
  @queues.list.insert(number + 1, Queue { start: place, end: queue.end, lag: queue.lag })
  @forget_if_short(number + 1)
  @forget_if_short(number)
}

fn Row.forget_if_short(edit self, number: Size) {
  if @queues.list[number].mark_count() >= marks_worth_keeping { return }
  @rebase_marks(@queues.list[number], none)
  @queues.list.remove(number)
}

// Makes a queue's marks relative to another lag, or to none.
fn Row.rebase_marks(edit self, queue: Queue, lag: Distance?) {
  for index in index_of(queue.start) + 1..index_of(queue.end) + 1 {
    @set_mark(index, @store.mark(index) + (@odometer - queue.lag), lag)
  }
}

// Merges a queue with the one behind it, which it touches, and returns the number of the queue that
// then has that one's items.
//
// Merging rewrites the marks of the shorter one, and a gate or a removal may soon part them again.
// So it waits until keeping them apart has cost as much.
fn Row.merge_when_due(edit self, number: Size) -> Size {
  ahead = @queues.list[number]
  behind = @queues.list[number + 1]
  if behind.waits < min(ahead.mark_count(), behind.mark_count()) {
    @queues.list[number + 1].waits += 1
    return number + 1
  }

  is_ahead_shorter = ahead.mark_count() < behind.mark_count()
  lag = if is_ahead_shorter { behind.lag } else { ahead.lag }
  @rebase_marks(if is_ahead_shorter { ahead } else { behind }, lag)
  @queues.list.remove(number + 1)
  @queues.list[number] = Queue { ..ahead, end: behind.end, lag }
  number
}
