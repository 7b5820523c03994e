// Fills, thins and drains a queue of nearly the largest size that Stet allows. A call that took
// linear time would keep this running for hours.

import orderqueue { Item, Order, OrderQueue, QueueId, Ticket }

const orders = 7_000_000

fn fill_and_drain(edit queue: OrderQueue<orders>, item_of: fn(u32) -> Item) {
  var tickets = List<Ticket>(), times_left = List.filled(orders, u8(0))
  for customer in 0..orders {
    tickets.push(queue.add(Order { item: item_of(u32(customer)), customer }))
  }

  for at in 0..orders by 3 {
    order = queue.cancel(tickets[at]) else panic("a waiting order couldn't be canceled")
    times_left[order.customer] += 1
  }

  while queue.take_next((_, order) => { times_left[order.customer] += 1 }) is some(batch) {
    if batch.portions > queue.capacity { panic("a batch is over its capacity") }
  }

  if times_left.any(times => times != 1) { panic("an order was lost, or left twice") }
}

fn main() {
  var queue = OrderQueue<orders>.boxed(QueueId(1), 2)
  fill_and_drain(edit queue, _ => Item { dish: 1 })
  fill_and_drain(edit queue, number => Item { dish: number })
  fill_and_drain(edit queue, number => Item { dish: 1, variation: number })
  fill_and_drain(edit queue, number => Item { dish: 1, notes: number })
}
