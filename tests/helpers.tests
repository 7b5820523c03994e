// Short ways to write an order, and to see what a queue holds and serves.

import orderqueue { Item, Order, OrderQueue, Ticket }

pub fn har_gow(portions: Int, customer: Int = 0) -> Order {
  Order { item: Item { dish: 1 }, portions, customer }
}

pub fn siu_mai(portions: Int, customer: Int = 0) -> Order {
  Order { item: Item { dish: 2 }, portions, customer }
}

// The portions of each batch, from the front.
pub fn batches<n>(queue: OrderQueue<n>) -> List<Int> {
  var portions = List<Int>()
  queue.each_batch(batch => portions.push(batch.portions))
  portions
}

// Each part of the next batch, with the portions that are still to come.
pub fn take_batch<n>(edit queue: OrderQueue<n>) -> List<(Ticket, Order, Int)> {
  var served = List<(Ticket, Order, Int)>()
  _ = queue.take_next_parts((ticket, order, to_come) => served.push((ticket, order, to_come)))
  served
}
