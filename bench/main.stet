// Times each call, on queues of several sizes, with orders that do and don't merge.

import orderqueue { Item, Order, OrderQueue, QueueId, Ticket }
import random

const calls = 4_000_000

fn time_queue<n>(dishes: Int) {
  var queue = OrderQueue<n>.boxed(QueueId(1), 6), rng = random.new(1)
  var tickets = List<Ticket>(), orders = List<Order>(), served = 0, canceled = 0
  var adding = 0s, canceling = 0s, taking = 0s, adds = 0, cancels = 0, takes = 0

  // Each round fills the queue, cancels a random half of it, and serves the rest.
  while adds < calls {
    orders.clear()
    tickets.clear()
    for customer in 0..n {
      orders.push(Order { item: Item { dish: u32(rng.below(dishes)) }, customer })
    }

    var start = Clock.monotonic()
    for order in orders { tickets.push(queue.add(order)) }
    adding += Clock.monotonic() - start
    adds += n

    rng.shuffle(edit tickets)
    start = Clock.monotonic()
    for ticket in tickets[..n / 2] {
      if queue.cancel(ticket) is some(order) { canceled += order.portions }
    }

    canceling += Clock.monotonic() - start
    cancels += n / 2

    start = Clock.monotonic()
    while queue.take_next((_, order) => { served += order.portions }) is not none { takes += 1 }
    taking += Clock.monotonic() - start
  }

  if served + canceled != adds { panic("a portion was lost") }
  print_row(["{n}", "{dishes}", ns(adding, adds), ns(canceling, cancels), ns(taking, takes)])
}

fn ns(total: Duration, count: Int) -> Text {
  (total.float_seconds() * 1e9 / F64(count)).to_fixed(1)
}

fn print_row(cells: [Text]) {
  Console.print(cells.map(cell => cell.pad_start(12)).join(""))
}

fn main() {
  print_row(["orders", "dishes", "add ns", "cancel ns", "take ns"])
  for dishes in [1, 100, 1 << 30] {
    time_queue<1000>(dishes)
    time_queue<1_000_000>(dishes)
  }
}
