// Runs the benchmark's service at its real sizes, and at the two where the queue's code changes,
// and compares every answer with a plain queue's. The list in tests/model.tests is plainer still,
// but too slow for this many waiting orders.

import orderqueue { Batch, Item, Order, OrderQueue, QueueId, Ticket }
import random
import /bench/requests { draw_requests, request_count }

const capacity = 6

data PlainBatch { item: Item, orders: List<(Ticket, Order)> = [] }

// Keeps every batch that was ever started, oldest first. One that has left has no orders.
data PlainQueue {
  batches: List<PlainBatch> = [],
  front: Int = 0,
  batches_of: Map<Item, List<Int>> = Map(),
  batch_of: Map<Int, Int> = Map(),  // By ticket number.
  order_count: Int = 0,
  portion_count: Int = 0,
  batch_count: Int = 0,
}

fn PlainBatch.portions(self) -> Int { @orders.sum(((_, order)) => order.portions) }

fn PlainBatch.summary(self) -> Batch { Batch { item: @item, portions: @portions() } }

fn PlainQueue.add(edit self, ticket: Ticket, order: Order) {
  edit own = @batches_of.get_or_insert(order.item, [])
  while own.last() is some(at) and @batches[at].orders.is_empty() { _ = own.pop() }
  if own.is_empty() or @batches[own[own.size - 1]].portions() + order.portions > capacity {
    own.push(@batches.size)
    @batches.push(PlainBatch { item: order.item })
    @batch_count += 1
  }

  newest = own[own.size - 1]
  @batches[newest].orders.push((ticket, order))
  @batch_of[ticket.number] = newest
  @order_count += 1
  @portion_count += order.portions
}

fn PlainQueue.cancel(edit self, ticket: Ticket) -> Order? {
  edit orders = @batches[try @batch_of.get(ticket.number)].orders
  order = orders.remove(try orders.find_where(((held, _)) => held == ticket)).1
  if orders.is_empty() { @batch_count -= 1 }
  @order_count -= 1
  @portion_count -= order.portions
  @skip_empty_batches()
  order
}

fn PlainQueue.take_next(edit self) -> PlainBatch {
  edit batch = @batches[@front]
  taken = PlainBatch { item: batch.item, orders: replace(edit batch.orders, []) }
  @batch_count -= 1
  @order_count -= taken.orders.size
  @portion_count -= taken.portions()
  @skip_empty_batches()
  taken
}

fn PlainQueue.skip_empty_batches(edit self) {
  while @batches.get(@front) is some(batch) and batch.orders.is_empty() { @front += 1 }
}

fn PlainQueue.is_waiting(self, ticket: Ticket) -> Bool {
  @batch_of.get(ticket.number) is some(at)
    and @batches[at].orders.any(((held, _)) => held == ticket)
}

fn compare_summaries<n>(queue: OrderQueue<n>, plain: PlainQueue) {
  if queue.peek() != plain.batches.get(plain.front)?.summary() { panic("peek is wrong") }
  if queue.order_count != plain.order_count { panic("order_count is wrong") }
  if queue.portion_count != plain.portion_count { panic("portion_count is wrong") }
  if queue.batch_count() != plain.batch_count { panic("batch_count is wrong") }
}

fn compare_lines<n>(queue: OrderQueue<n>, plain: PlainQueue) {
  var line = List<Batch>(), expected = List<Batch>()
  queue.each_batch(batch => line.push(batch))
  for batch in plain.batches[plain.front..] {
    if not batch.orders.is_empty() { expected.push(batch.summary()) }
  }

  if line != expected { panic("each_batch is wrong") }
}

// If `are_all_different`, no two orders merge, so a full queue has as full a table as it can have.
fn compare<n>(orders: Int, dishes: Int, are_all_different: Bool = false) {
  var rng = random.new(2)
  requests = draw_requests(dishes, edit rng)
  var queue = OrderQueue<n>.boxed(QueueId(1), capacity, rng.next()), plain = PlainQueue {}
  var tickets = List<Ticket>(), regretted = List<Ticket>(), add_percent = 0

  while tickets.size < orders {
    compare_summaries(queue, plain)
    if (queue.order_count == n and add_percent == 85) or rng.below(n) == 0 {
      compare_lines(queue, plain)
    }

    if rng.choice(tickets.last_items(2 * n)) is some(ticket) {
      if queue.is_waiting(ticket) != plain.is_waiting(ticket) { panic("is_waiting is wrong") }
    }

    if queue.order_count <= n / 4 { add_percent = 85 }
    if queue.order_count == n { add_percent = 50 }

    if queue.order_count == n or rng.below(100) >= add_percent {
      var served = List<(Ticket, Order)>()
      batch = queue.take_next((ticket, order) => served.push((ticket, order)))
      expected = plain.take_next()
      if batch != expected.summary() { panic("the wrong batch was taken") }
      if served != expected.orders { panic("the wrong orders were served") }
      continue
    }

    request = requests[tickets.size % request_count]
    var order = request.order_for(tickets.size)
    if are_all_different { order.item.variation = u32(tickets.size) }
    ticket = queue.add(order)
    plain.add(ticket, order)
    tickets.push(ticket)
    if request.is_regretted { regretted.push(ticket) }
    if regretted.size > n / 32 {
      doomed = regretted.swap_remove(rng.below(regretted.size))
      if queue.cancel(doomed) != plain.cancel(doomed) { panic("a cancel gave the wrong answer") }
    }
  }
}

fn main() {
  compare<1000>(200_000, 150)
  compare<200_000>(1_500_000, 20_000)
  for are_all_different in [false, true] {
    compare<8192>(100_000, 1000, are_all_different)
    compare<8193>(100_000, 1000, are_all_different)
  }
}
