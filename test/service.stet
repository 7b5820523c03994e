// Runs the benchmark's service at its real sizes, and compares every answer with a plain queue's.
// The list in tests/model.tests is plainer still, but too slow for this many waiting orders.

import orderqueue { Batch, Item, Order, OrderQueue, Ticket }
import random
import /bench/requests { draw_requests, request_count }

const capacity = 6

data PlainBatch { item: Item, orders: List<(Ticket, Order)> = [] }

// Keeps every batch that was ever started, oldest first. One that has left has no orders.
data PlainQueue {
  batches: List<PlainBatch> = [],
  front: Int = 0,
  batches_of: Map<Item, List<Int>> = Map(),
  batch_of: Map<Int, Int> = Map(),  // By ticket number.
}

fn PlainBatch.portions(self) -> Int { @orders.sum(((_, order)) => order.portions) }

fn PlainQueue.add(edit self, ticket: Ticket, order: Order) {
  edit own = @batches_of.get_or_insert(order.item, [])
  while own.last() is some(at) and @batches[at].orders.is_empty() { _ = own.pop() }
  if own.is_empty() or @batches[own[own.size - 1]].portions() + order.portions > capacity {
    own.push(@batches.size)
    @batches.push(PlainBatch { item: order.item })
  }

  newest = own[own.size - 1]
  @batches[newest].orders.push((ticket, order))
  @batch_of[ticket.number] = newest
}

fn PlainQueue.cancel(edit self, ticket: Ticket) -> Order? {
  edit orders = @batches[try @batch_of.get(ticket.number)].orders
  orders.remove(try orders.find_where(((held, _)) => held == ticket)).1
}

fn PlainQueue.take_next(edit self) -> PlainBatch {
  while @batches[@front].orders.is_empty() { @front += 1 }
  edit batch = @batches[@front]
  PlainBatch { item: batch.item, orders: replace(edit batch.orders, []) }
}

fn compare<n>(orders: Int, dishes: Int) {
  var rng = random.new(2)
  requests = draw_requests(dishes, edit rng)
  var queue = OrderQueue<n>.boxed(capacity, rng.next()), plain = PlainQueue {}
  var regretted = List<Ticket>(), added = 0, add_percent = 0

  while added < orders {
    if queue.order_count <= n / 4 { add_percent = 85 }
    if queue.order_count == n { add_percent = 50 }

    if queue.order_count == n or rng.below(100) >= add_percent {
      var served = List<(Ticket, Order)>()
      batch = queue.take_next((ticket, order) => served.push((ticket, order)))
      expected = plain.take_next()
      if batch != (Batch { item: expected.item, portions: expected.portions() }) {
        panic("the wrong batch was taken")
      }

      if served != expected.orders { panic("the wrong orders were served") }
      continue
    }

    request = requests[added % request_count]
    ticket = queue.add(request.order_for(added))
    plain.add(ticket, request.order_for(added))
    added += 1
    if request.is_regretted { regretted.push(ticket) }
    if regretted.size > n / 32 {
      doomed = regretted.swap_remove(rng.below(regretted.size))
      if queue.cancel(doomed) != plain.cancel(doomed) { panic("a cancel gave the wrong answer") }
    }
  }
}

fn main() {
  compare<1000>(200_000, 150)
  compare<200_000>(1_500_000, 20_000)
}
