// Starting a new service, whose tickets are numbered from 1.

import orderqueue { OrderQueue, QueueId }
import ./helpers { add_order, batches, har_gow, take_batch }

test "a new service numbers whole and split orders from 1, and serves them under those numbers" {
  var queue = OrderQueue<64>.new(QueueId(1), 6)
  for at, portions in [2, 3, 4] { expect queue.add(har_gow(portions)).number == at + 1 }
  expect batches(queue) == [5, 4]
  for _ in 0..2 { _ = take_batch(edit queue) }
  expect queue.start_service()

  whole = queue.add(har_gow(1, 4))
  split = queue.add_in_parts(har_gow(8, 5))
  expect whole.number == 1 and split.number == 2 and batches(queue) == [6, 3]
  expect take_batch(edit queue).parts == [(whole, har_gow(1, 4), 0), (split, har_gow(5, 5), 3)]
  expect take_batch(edit queue).parts == [(split, har_gow(3, 5), 0)]
}

test "a new service is refused while one part waits, and the numbers carry on" {
  var queue = OrderQueue<64>.new(QueueId(1), 6)
  party = queue.add_in_parts(har_gow(14))
  for _ in 0..2 { _ = take_batch(edit queue) }
  expect not queue.start_service()
  expect queue.portions_waiting(party) == 2
  expect queue.add(har_gow(1)).number == 2 and batches(queue) == [3]

  _ = take_batch(edit queue)
  expect queue.start_service()
  expect queue.add(har_gow(1)).number == 1
}

test "a queue that runs empty carries on counting, until a new service starts" {
  var queue = OrderQueue<64>.new(QueueId(1), 6)
  first = queue.add(har_gow(2))
  second = queue.add(har_gow(2))
  expect queue.cancel(first) == har_gow(2) and queue.cut(second, 2) == 2 and queue.order_count == 0
  third = queue.add(har_gow(1))
  expect third.number == 3 and queue.cancel(third) == har_gow(1)
  expect queue.start_service()

  expect queue.add(har_gow(0)) fails :no_portions
  expect queue.add(har_gow(7)) fails :larger_than_batch
  ticket = queue.add(har_gow(4))
  expect ticket.number == 1 and queue.cut(ticket, 1) == 1 and queue.cancel(ticket) == har_gow(3)
}

test "an unused queue can start a service twice, and keeps its id, capacity and places" {
  var queue = OrderQueue<3>.new(QueueId(9), 6)
  for _ in 0..2 { expect queue.start_service() }
  ticket = queue.add_in_parts(har_gow(18))
  expect ticket.number == 1 and ticket.queue_id == QueueId(9) and batches(queue) == [6, 6, 6]
  expect queue.add(har_gow(1)) fails :queue_full
}

// With one place, the two orders have the same record and batch too.
test "a lunch ticket doesn't touch the dinner order that has its number" {
  var queue = OrderQueue<1>.new(QueueId(1), 6)
  lunch = add_order(edit queue, har_gow(2), each(true, false))
  if each(true, false) { _ = queue.cancel(lunch) } else { _ = take_batch(edit queue) }
  for _ in 0..each(1, 2) { expect queue.start_service() }

  dinner = add_order(edit queue, har_gow(2), each(true, false))
  expect dinner.number == lunch.number and dinner != lunch
  expect not queue.is_waiting(lunch) and queue.portions_waiting(lunch) == 0
  expect queue.cut(lunch, 1) == 0 and queue.cancel(lunch) is none
  expect take_batch(edit queue).parts == [(dinner, har_gow(2), 0)]
}
