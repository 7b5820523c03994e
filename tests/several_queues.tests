// Checks a kitchen that has more than one queue, where a ticket may be offered to the wrong one.

import orderqueue { Item, Order, OrderQueue, QueueId, Ticket }

const table_4 = Order { item: Item { dish: 1 }, portions: 2, customer: 4 }
const table_9 = Order { item: Item { dish: 2 }, portions: 3, customer: 9 }

test "a ticket says which queue to send it to" {
  var queues = Map<QueueId, OrderQueue<64>>(), tickets = List<Ticket>()
  for number, order in [table_4, table_9] {
    var queue = OrderQueue<64>.new(QueueId(number), 6)
    tickets.push(queue.add(order))
    queues[QueueId(number)] = queue
  }

  for at, order in [table_4, table_9] {
    edit queue = queues.get(tickets[at].queue_id) else panic("no queue has the ticket's id")
    expect queue.cancel(tickets[at]) == order
  }
}

test "a ticket cancels nothing in another queue, and still works once in its own" {
  var steamer = OrderQueue<64>.new(QueueId(1), 6), fryer = OrderQueue<64>.new(QueueId(2), 6)
  ticket = steamer.add(table_4)
  _ = fryer.add(table_9)
  expect fryer.cancel(ticket) is none
  expect steamer.cancel(ticket) == table_4
  expect steamer.cancel(ticket) is none
  expect steamer.order_count == 0 and steamer.peek() is none
  expect fryer.order_count == 1 and fryer.portion_count == 3
}

test "a lunch ticket doesn't cancel the same order at dinner" {
  var queue = OrderQueue<64>.new(QueueId(1), 6)
  lunch = queue.add(table_4)
  queue = OrderQueue<64>.new(QueueId(2), 6)
  dinner = queue.add(table_4)
  expect not queue.is_waiting(lunch)
  expect queue.cancel(lunch) is none
  expect queue.is_waiting(dinner)
  expect queue.cancel(dinner) == table_4
}
