// Starts a million services in a large queue. If that took longer with more places, this would run
// for hours.

import orderqueue { Item, Order, OrderQueue, QueueId }

fn run_services<n>() {
  start = Clock.monotonic()
  var queue = OrderQueue<n>.boxed(QueueId(1), 6), served = List<Int>()
  order = Order { item: Item { dish: 1 } }
  for _ in 0..1_000_000 {
    given = [queue.add(order).number, queue.add(order).number]
    served.clear()
    _ = queue.take_next((ticket, _) => served.push(ticket.number))
    if given != [1, 2] or served != [1, 2] { panic("a service's numbers weren't 1 and 2") }
    if not queue.start_service() { panic("an empty queue refused a new service") }
  }

  if Clock.monotonic() - start > 10s { panic("a million services took over 10 seconds") }
}

fn main() {
  run_services<1_000_000>()
  run_services<7_000_000>()
}
