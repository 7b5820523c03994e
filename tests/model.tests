// Compares the queue with a plain list of batches, which is searched from end to end.

import orderqueue { Batch, Item, Order, OrderQueue, QueueId, Refusal, Ticket }
import random

data PlainBatch { item: Item, orders: List<(Ticket, Order)> }
data PlainQueue { capacity: Int, max_orders: Int, batches: List<PlainBatch> = [] }

fn PlainBatch.summary(self) -> Batch {
  Batch { item: @item, portions: @orders.sum(((_, order)) => order.portions) }
}

fn PlainQueue.order_count(self) -> Int { @batches.sum(batch => batch.orders.size) }

fn PlainQueue.refusal(self, order: Order) -> Refusal? {
  if order.portions < 1 { return :no_portions }
  if order.portions > @capacity { return :larger_than_batch }
  if @order_count() == @max_orders { :queue_full } else { none }
}

fn PlainQueue.add(edit self, ticket: Ticket, order: Order) {
  newest = @batches.find_last_where(batch => batch.item == order.item)
  if newest is some(at) and @batches[at].summary().portions + order.portions <= @capacity {
    @batches[at].orders.push((ticket, order))
  } else {
    @batches.push(PlainBatch { item: order.item, orders: [(ticket, order)] })
  }
}

fn PlainQueue.cancel(edit self, ticket: Ticket) -> Order? {
  var canceled: Order? = none
  for edit batch in @batches {
    if batch.orders.find_where(((held, _)) => held == ticket) is some(at) {
      canceled = batch.orders.remove(at).1
    }
  }

  @batches.retain(batch => not batch.orders.is_empty())
  canceled
}

// Runs random steps on both. The mix changes now and then, so that the queue fills and drains.
// `busy` is roughly how many orders are in play at a time. Ahead of them wait `backlog` orders for
// different dishes.
fn compare<n>(seed: u64, steps: Int, busy: Int, backlog: Int = 0) {
  var rng = random.new(seed)
  capacity = 1 + rng.below(8)
  dishes = 1 + rng.below(busy)
  var queue = OrderQueue<n>.new(QueueId(Int(rng.next() >> 1)), capacity, seed)
  var plain = PlainQueue { capacity, max_orders: n }
  var tickets = List<Ticket>(), add_chance = 0.9
  for dish in 0..backlog {
    order = Order { item: Item { dish: u32(dish) } }
    ticket = queue.add(order)
    tickets.push(ticket)
    plain.batches.push(PlainBatch { item: order.item, orders: [(ticket, order)] })
  }

  for step in 0..steps {
    if rng.below(4 * busy) == 0 { add_chance = rng.float() }
    if rng.chance(add_chance) {
      item = Item {
        dish: u32(rng.below(dishes)),
        variation: u32(rng.below(4) / 3),
        notes: u32(rng.below(4) / 3),
      }

      portions = if rng.chance(0.5) { 1 } else { rng.below(capacity + 2) }
      order = Order { item, portions, customer: step }
      if plain.refusal(order) is some(expected) {
        expect refusal_of(edit queue, order) == expected
      } else {
        ticket = queue.add(order)
        expect ticket.number == tickets.size + 1
        tickets.push(ticket)
        plain.add(ticket, order)
      }
    } else if rng.chance(0.7) and rng.choice(tickets.last_items(2 * busy)) is some(ticket) {
      canceled = plain.cancel(ticket)
      expect queue.is_waiting(ticket) == (canceled is not none)
      expect queue.cancel(ticket) == canceled
    } else {
      var served = List<(Ticket, Order)>()
      taken = queue.take_next((ticket, order) => served.push((ticket, order)))
      if plain.batches.is_empty() {
        expect taken is none and served.is_empty()
      } else {
        front = plain.batches.remove(0)
        expect taken == front.summary() and served == front.orders
      }
    }

    expect_same(queue, plain)
  }
}

fn refusal_of<n>(edit queue: OrderQueue<n>, order: Order) -> Refusal? {
  _ = queue.add(order) catch reason { return reason }
  none
}

fn expect_same<n>(queue: OrderQueue<n>, plain: PlainQueue) {
  var waiting = List<Batch>()
  queue.each_batch(batch => waiting.push(batch))
  expect waiting == plain.batches.map(batch => batch.summary())
  expect queue.peek() == waiting.first() and queue.batch_count() == waiting.size
  expect queue.order_count == plain.order_count() and queue.part_count == plain.order_count()
  expect queue.portion_count == waiting.sum(batch => batch.portions)
}

test "a queue of 1 agrees with a plain list" (seed: u64) { compare<1>(seed, 50, 1) }
test "a queue of 5 agrees with a plain list" (seed: u64) { compare<5>(seed, 300, 5) }
test "a queue of 48 agrees with a plain list" (seed: u64) { compare<48>(seed, 1000, 48) }

// A queue that's too large for the cache has code of its own.
test "a queue of 9,000 agrees with a plain list" (seed: u64) { compare<9000>(seed, 500, 48) }

test "a queue of 9,000 with a full table agrees with a plain list" (seed: u64) {
  set_time_limit(120s)
  compare<9000>(seed, 60, 10, backlog: 8990)
}
