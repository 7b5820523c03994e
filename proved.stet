// This file is only here for its claim. Users of the package can't import it.

import ./orderqueue { Order, OrderQueue }

// A claim on `take_next` or `each_batch` would cover its caller's closure too, and stop that from
// printing or filling a list. So it's made here, about a queue's whole life.
pub fn use_every_call(first: Order, second: Order) -> Int {
  claim never allocates

  var queue = OrderQueue<8>.new(6), portions = 0
  ticket = queue.add(first)
  _ = queue.add(second)
  _ = queue.cancel(ticket)
  _ = queue.peek()
  queue.each_batch(batch => { portions += batch.portions })
  _ = queue.take_next((_, order) => { portions += order.portions })
  portions
}
