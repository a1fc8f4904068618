type Change = add | remove

// An advance goes from the exit to the entrance, forming queues and merging them. If each change
// shifted the queues behind it, this would run far past its time limit.
test "one pass can add or remove queues anywhere among very many" {
  changes = [each(Change.all), each(Change.all)]
  count = 900_000
  var queues = Queues.new()
  for id in 0..count {
    queues.add(id, Queue { start: 2 * id + 1, end: 2 * id + 2, lag: 0 })
  }

  var number = 0
  for id in 0..count {
    expect queues.starts_at(number, 2 * id + 1)
    match changes[id % 2] {
      :add => {
        queues.add(number, Queue { start: 2 * id, end: 2 * id + 1, lag: 0 })
        number += 2
      }
      :remove => queues.remove(number)
    }
  }

  expect queues.count_ahead_of(2 * count) == number
}
