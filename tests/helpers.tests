// Short ways to write an order, and to see what a queue holds and serves.

import orderqueue { Batch, Item, Order, OrderQueue, Ticket }

pub fn har_gow(portions: Int, customer: Int = 0) -> Order {
  Order { item: Item { dish: 1 }, portions, customer }
}

pub fn siu_mai(portions: Int, customer: Int = 0) -> Order {
  Order { item: Item { dish: 2 }, portions, customer }
}

pub fn add_order<n>(edit queue: OrderQueue<n>, order: Order, may_split: Bool) -> Ticket {
  if may_split { queue.add_in_parts(order) } else { queue.add(order) }
}

pub fn waiting_batches<n>(queue: OrderQueue<n>) -> List<Batch> {
  var waiting = List<Batch>()
  queue.each_batch(batch => waiting.push(batch))
  waiting
}

// The portions of each batch, from the front.
pub fn batches<n>(queue: OrderQueue<n>) -> List<Int> {
  waiting_batches(queue).map(batch => batch.portions)
}

// A batch that was taken, and each of its parts with the portions that are still to come.
pub data Taken { batch: Batch?, parts: List<(Ticket, Order, Int)> }

pub fn take_batch<n>(edit queue: OrderQueue<n>) -> Taken {
  var parts = List<(Ticket, Order, Int)>()
  batch = queue.take_next_parts((ticket, part, to_come) => parts.push((ticket, part, to_come)))
  Taken { batch, parts }
}
