// This file is only here for its proofs. Users of the package can't import it.

import ./lookahead { cached_orders }
import ./orderqueue { Order, OrderQueue }

const large = cached_orders + 1

// A claim on `take_next` or `each_batch` would cover its caller's closure too, and stop that from
// printing or filling a list. So it's made here, about a queue's whole life. A large queue has
// code of its own.
pub fn use_both_sizes(first: Order, second: Order) -> Int {
  claim never allocates

  use_every_call<8>(first, second) +% use_every_call<large>(first, second)
}

fn use_every_call<n>(first: Order, second: Order) -> Int {
  var queue = OrderQueue<n>.new(6), portions = 0
  ticket = queue.add(first)
  _ = queue.add(second)
  _ = queue.cancel(ticket)
  _ = queue.peek()
  queue.each_batch(batch => { portions +%= batch.portions })
  _ = queue.take_next((_, order) => { portions +%= order.portions })
  portions
}
