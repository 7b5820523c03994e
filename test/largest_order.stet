// Cuts and serves one order that has a part in every place. A call whose time grew with the order's
// other parts would keep this running for hours.

import orderqueue { Item, Order, OrderQueue, QueueId }

// Returns how many batches were served, and the portions of the last.
fn cut_and_serve<n>() -> (Int, Int) {
  var queue = OrderQueue<n>.boxed(QueueId(1), 6)
  order = Order { item: Item { dish: 1 }, portions: 6 * n }
  for _ in 0..n {
    _ = queue.add_in_parts(Order { ..order, portions: 6 * n + 1 }) catch :queue_full { continue }
    panic("an order with too many parts was accepted")
  }

  ticket = queue.add_in_parts(order)
  for _ in 0..n {
    if queue.cut(ticket, 1) != 1 { panic("a portion couldn't be cut") }
  }

  var batches = 0, last = 0, promised = 0
  while queue.take_next_parts((_, _, to_come) => { promised = to_come }) is some(batch) {
    if queue.portions_waiting(ticket) != promised { panic("what's to come isn't what's waiting") }
    batches += 1
    last = batch.portions
  }

  if queue.cancel(queue.add_in_parts(order)) != order { panic("a cancel lost some portions") }
  (batches, last)
}

fn main() {
  start = Clock.monotonic()
  if cut_and_serve<1_000_000>() != (833_334, 2) { panic("the wrong batches were served") }
  if Clock.monotonic() - start > 10s { panic("a million parts took over 10 seconds") }

  if cut_and_serve<7_000_000>() != (5_833_334, 2) { panic("the wrong batches were served") }
}
