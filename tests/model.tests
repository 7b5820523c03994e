// Compares the queue with a plain list of batches, which is searched from end to end.

import orderqueue { Batch, Item, Order, OrderQueue, QueueId, Refusal, Ticket }
import random
import ./helpers { add_order, take_batch, waiting_batches }

// Each of `parts` is an order for just that part's portions.
data PlainBatch { item: Item, parts: List<(Ticket, Order)> }
data PlainQueue { capacity: Int, places: Int, batches: List<PlainBatch> = [], last_number: Int }

fn PlainBatch.summary(self) -> Batch {
  Batch { item: @item, portions: @parts.sum(((_, order)) => order.portions) }
}

fn PlainQueue.part_count(self) -> Int { @batches.sum(batch => batch.parts.size) }

fn PlainQueue.order_count(self) -> Int {
  var numbers = Set<Int>()
  for batch in @batches {
    for (ticket, _) in batch.parts { numbers.add(ticket.number) }
  }

  numbers.size
}

fn PlainQueue.portions_waiting(self, ticket: Ticket) -> Int {
  @batches.sum(batch => batch.parts.sum(((held, part)) => if held == ticket {
    part.portions
  } else {
    0
  }))
}

// The portions of each part of an order that may be split, dealt out one at a time.
fn PlainQueue.split(self, order: Order) -> List<Int> {
  var filled = @batches.last_where(batch => batch.item == order.item)?.summary().portions else 0
  var parts = List<Int>()
  for _ in 0..order.portions {
    if filled == @capacity { filled = 0 }
    if filled == 0 or parts.is_empty() { parts.push(0) }
    parts[parts.size - 1] += 1
    filled += 1
  }

  parts
}

fn PlainQueue.refusal(self, order: Order, may_split: Bool) -> Refusal? {
  if order.portions < 1 { return :no_portions }
  if order.portions > @capacity and not may_split { return :larger_than_batch }
  needed = if may_split { @split(order).size } else { 1 }
  if @part_count() + needed > @places { :queue_full } else { none }
}

fn PlainQueue.add_in_parts(edit self, ticket: Ticket, order: Order) {
  for portions in @split(order) { @add(ticket, Order { ..order, portions }) }
}

fn PlainQueue.add(edit self, ticket: Ticket, order: Order) {
  newest = @batches.find_last_where(batch => batch.item == order.item)
  if newest is some(at) and @batches[at].summary().portions + order.portions <= @capacity {
    @batches[at].parts.push((ticket, order))
  } else {
    @batches.push(PlainBatch { item: order.item, parts: [(ticket, order)] })
  }
}

fn PlainQueue.cancel(edit self, ticket: Ticket) -> Order? {
  var canceled: Order? = none
  for edit batch in @batches {
    if batch.parts.find_where(((held, _)) => held == ticket) is some(at) {
      part = batch.parts.remove(at).1
      canceled = Order { ..part, portions: part.portions + (canceled?.portions else 0) }
    }
  }

  @batches.retain(batch => not batch.parts.is_empty())
  canceled
}

// Takes one portion at a time off the order's last part.
fn PlainQueue.cut(edit self, ticket: Ticket, portions: Int) -> Int {
  var canceled = 0
  while canceled < portions {
    edit batch =
      @batches.last_where(batch => batch.parts.any(((held, _)) => held == ticket)) else break

    for edit part in batch.parts {
      if part.0 == ticket { part.1.portions -= 1 }
    }

    batch.parts.retain(((_, part)) => part.portions > 0)
    canceled += 1
  }

  @batches.retain(batch => not batch.parts.is_empty())
  canceled
}

fn PlainQueue.start_service(edit self) -> Bool {
  if @batches.is_empty() { @last_number = 0 }
  @batches.is_empty()
}

// Runs random steps on both. The mix changes now and then, so that the queue fills and drains.
// `busy` is roughly how many orders are in play at a time. Ahead of them wait `backlog` orders for
// different dishes.
fn compare<n>(seed: u64, steps: Int, busy: Int, backlog: Int = 0) {
  var rng = random.new(seed)
  capacity = 1 + rng.below(8)
  dishes = 1 + rng.below(busy)
  var queue = OrderQueue<n>.new(QueueId(Int(rng.next() >> 1)), capacity, seed)
  var plain = PlainQueue { capacity, places: n, last_number: backlog }
  var tickets = List<Ticket>(), add_chance = 0.9
  split_chance = [0.0, 0.1, 0.5][rng.below(3)]
  for dish in 0..backlog {
    order = Order { item: Item { dish: u32(dish) } }
    ticket = queue.add(order)
    tickets.push(ticket)
    plain.batches.push(PlainBatch { item: order.item, parts: [(ticket, order)] })
  }

  for step in 0..steps {
    if rng.below(4 * busy) == 0 { add_chance = rng.float() }
    if rng.chance(0.2) { expect queue.start_service() == plain.start_service() }
    if rng.chance(add_chance) {
      item = Item {
        dish: u32(rng.below(dishes)),
        variation: u32(rng.below(4) / 3),
        notes: u32(rng.below(4) / 3),
      }

      may_split = rng.chance(split_chance)
      most = if may_split { 4 * capacity } else { capacity + 1 }
      portions = if rng.chance(0.5) { 1 } else { rng.below(most + 1) }
      order = Order { item, portions, customer: step }
      if plain.refusal(order, may_split) is some(expected) {
        expect refusal_of(edit queue, order, may_split) == expected
      } else {
        ticket = add_order(edit queue, order, may_split)
        plain.last_number += 1
        expect ticket.number == plain.last_number and not tickets.has(ticket)
        tickets.push(ticket)
        if may_split { plain.add_in_parts(ticket, order) } else { plain.add(ticket, order) }
      }
    } else if rng.chance(0.7) and rng.choice(tickets.last_items(2 * busy)) is some(ticket) {
      if rng.chance(0.4) {
        portions = rng.between(-1, 2 * capacity)
        expect queue.cut(ticket, portions) == plain.cut(ticket, portions)
        expect queue.portions_waiting(ticket) == plain.portions_waiting(ticket)
      } else {
        canceled = plain.cancel(ticket)
        expect queue.is_waiting(ticket) == (canceled is not none)
        expect queue.portions_waiting(ticket) == (canceled?.portions else 0)
        expect queue.cancel(ticket) == canceled
      }
    } else {
      taken = take_batch(edit queue)
      if plain.batches.is_empty() {
        expect taken.batch is none and taken.parts.is_empty()
      } else {
        front = plain.batches.remove(0)
        due = front.parts.map(((ticket, part)) => (ticket, part, plain.portions_waiting(ticket)))
        expect taken.batch == front.summary() and taken.parts == due
      }
    }

    expect_same(queue, plain)
  }
}

fn refusal_of<n>(edit queue: OrderQueue<n>, order: Order, may_split: Bool) -> Refusal? {
  _ = add_order(edit queue, order, may_split) catch reason { return reason }
  none
}

fn expect_same<n>(queue: OrderQueue<n>, plain: PlainQueue) {
  waiting = waiting_batches(queue)
  expect waiting == plain.batches.map(batch => batch.summary())
  expect queue.peek() == waiting.first() and queue.batch_count() == waiting.size
  expect queue.order_count == plain.order_count() and queue.part_count == plain.part_count()
  expect queue.portion_count == waiting.sum(batch => batch.portions)
}

test "a queue of 1 agrees with a plain list" (seed: u64) { compare<1>(seed, 50, 1) }
test "a queue of 5 agrees with a plain list" (seed: u64) { compare<5>(seed, 300, 5) }
test "a queue of 48 agrees with a plain list" (seed: u64) { compare<48>(seed, 1000, 48) }

// A queue that's too large for the cache has code of its own.
test "a queue of 9,000 agrees with a plain list" (seed: u64) { compare<9000>(seed, 500, 48) }

test "a queue of 9,000 with a full table agrees with a plain list" (seed: u64) {
  set_time_limit(120s)
  compare<9000>(seed, 60, 10, backlog: 8990)
}
