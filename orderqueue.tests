import ./tests/helpers { take_batch, waiting_batches }
import ./tests/probes { hashed_slots, probes_for }

const har_gow = Item { dish: 1 }
const siu_mai = Item { dish: 2 }

fn OrderQueue.waiting<n>(self) -> List<(Item, Int)> {
  waiting_batches(self).map(batch => (batch.item, batch.portions))
}

// Takes the next batch, and returns whom it's for.
fn OrderQueue.serve_customers<n>(edit self) -> List<Int> {
  var customers = List<Int>()
  _ = @take_next((_, order) => customers.push(order.customer))
  customers
}

test "six tables that ask for the same dumpling become one trip" {
  var queue = OrderQueue<8>.new(QueueId(1), 6)
  for customer in 1..=6 { _ = queue.add(Order { item: har_gow, customer }) }
  expect queue.peek() == Batch { item: har_gow, portions: 6 }
  expect queue.serve_customers() == [1, 2, 3, 4, 5, 6]
  expect queue.peek() is none and queue.take_next((_, _) => {}) is none
}

test "a queue has the id that it was given, and so does its copy" {
  number = each(0, 1, Int.max_value())
  expect OrderQueue<8>.boxed(QueueId(number), 6, seed: 9).id.number == number

  queue = OrderQueue<8>.new(QueueId(number), 6)
  var twin = copy queue
  _ = twin.add(Order { item: har_gow })
  expect queue.id.number == number and twin.id == queue.id
}

test "a different dish, variation or note has its own batch" {
  var queue = OrderQueue<8>.new(QueueId(1), 6)
  menu = [har_gow, siu_mai, Item { ..har_gow, variation: 1 }, Item { ..har_gow, notes: 1 }]
  for item in menu.list() + menu.list() { _ = queue.add(Order { item }) }
  expect queue.waiting() == menu.map(item => (item, 2))
}

test "a batch keeps its place when it's joined, and when it overflows" {
  var queue = OrderQueue<8>.new(QueueId(1), 3)
  for item in [har_gow, siu_mai, har_gow, har_gow, har_gow] { _ = queue.add(Order { item }) }
  expect queue.waiting() == [(har_gow, 3), (siu_mai, 1), (har_gow, 1)]
}

test "an order stays whole, and doesn't overtake an earlier one for its item" {
  var queue = OrderQueue<8>.new(QueueId(1), 6)
  for portions in [4, 3, 2] { _ = queue.add(Order { item: har_gow, portions }) }
  expect queue.waiting() == [(har_gow, 4), (har_gow, 5)]
}

test "a batch that has been taken can't be joined" {
  var queue = OrderQueue<8>.new(QueueId(1), 6)
  _ = queue.add(Order { item: har_gow, customer: 1 })
  expect queue.serve_customers() == [1]
  _ = queue.add(Order { item: har_gow, customer: 2 })
  expect queue.serve_customers() == [2]
}

test "a refusal says why, and changes nothing" {
  var queue = OrderQueue<1>.new(QueueId(1), 6)
  _ = queue.add(Order { item: har_gow })
  before = copy queue
  expect queue.add(Order {
    item: har_gow,
    portions: each(0, -1, Int.min_value()),
  }) fails :no_portions

  expect queue.add(Order {
    item: har_gow,
    portions: each(7, 1 << 32, Int.max_value()),
  }) fails :larger_than_batch

  expect queue.add(Order { item: har_gow }) fails :queue_full
  expect queue.add_in_parts(Order { item: har_gow }) fails :queue_full
  expect queue.splits == before.splits and queue.part_count == 1
  expect queue.records == before.records and queue.spare_records == before.spare_records
  expect queue.batches.slots == before.batches.slots
    and queue.batches.anchors == before.batches.anchors
  expect queue.batches.spare_ids == before.batches.spare_ids
    and queue.batches.hasher == before.batches.hasher
  expect queue.batch_count() == 1 and queue.order_count == 1 and queue.portion_count == 1
  expect queue.lookahead == before.lookahead and queue.last_number == 1 and queue.capacity == 6
}

test "each refusal prints its reason" {
  var queue = OrderQueue<1>.new(QueueId(1), 6), printed = List<Text>()
  _ = queue.add(Order { item: har_gow })
  for portions in [0, 7, 1] {
    _ = queue.add(Order { item: har_gow, portions }) catch refusal { printed.push("{refusal}") }
  }

  expect printed == [
    "an order needs at least one portion",
    "the order has more portions than a batch can hold",
    "the queue has no room for another order",
  ]
}

test "the smallest and largest items and customers come back unchanged" {
  most = u32.max_value()
  smallest = Item { dish: 0 }
  largest = Item { dish: most, variation: most, notes: most }
  orders = [
    Order { item: smallest, customer: Int.min_value() },
    Order { item: largest, customer: Int.max_value() },
    Order { item: smallest, customer: -1 },
  ]

  var queue = OrderQueue<64>.new(QueueId(1), 6)
  parts = orders.map(order => (queue.add(order), order, 0))
  first = take_batch(edit queue)
  expect first.batch == Batch { item: smallest, portions: 2 }
    and first.parts == [parts[0], parts[2]]
  second = take_batch(edit queue)
  expect second.batch == Batch { item: largest, portions: 1 } and second.parts == [parts[1]]
}

test "the largest capacity doesn't overflow" {
  largest = (1 << 32) - 1
  var queue = OrderQueue<4>.new(QueueId(1), largest)
  for portions in [largest - 1, 1, largest, 1] { _ = queue.add(Order { item: har_gow, portions }) }
  expect queue.waiting() == [(har_gow, largest), (har_gow, largest), (har_gow, 1)]
  expect queue.portion_count == 2 * largest + 1
}

test "canceling any one of a batch's orders leaves the others, and the batch's place" {
  var queue = OrderQueue<8>.new(QueueId(1), 6), tickets = List<Ticket>()
  for customer in 0..3 { tickets.push(queue.add(Order { item: har_gow, customer })) }
  _ = queue.add(Order { item: siu_mai })
  leaver = each(0..3)
  expect queue.cancel(tickets[leaver]) == Order { item: har_gow, customer: leaver }
  _ = queue.add(Order { item: har_gow, customer: 3 })
  expect queue.serve_customers() == [0, 1, 2, 3].filter(customer => customer != leaver)
}

test "canceling a batch's only order removes it, and the item's previous batch can be joined" {
  var queue = OrderQueue<8>.new(QueueId(1), 6)
  _ = queue.add(Order { item: har_gow, portions: 4 })
  _ = queue.cancel(queue.add(Order { item: har_gow, portions: 3 }))
  _ = queue.add(Order { item: har_gow, portions: 2 })
  expect queue.waiting() == [(har_gow, 6)]
}

test "an old ticket doesn't cancel the order that reuses its record" {
  var queue = OrderQueue<1>.new(QueueId(1), 6)
  stale = queue.add(Order { item: har_gow })
  if each(true, false) { _ = queue.cancel(stale) } else { _ = queue.serve_customers() }
  expect queue.cancel(stale) is none
  fresh = queue.add(Order { item: har_gow })
  expect queue.cancel(stale) is none and not queue.is_waiting(stale) and queue.is_waiting(fresh)
}

test "a cut order keeps its ticket and its position, and the room can be used again" {
  var queue = OrderQueue<8>.new(QueueId(1), 6)
  ticket = queue.add(Order { item: har_gow, portions: 5, customer: 1 })
  _ = queue.add(Order { item: har_gow, customer: 2 })
  _ = queue.add(Order { item: siu_mai })
  expect queue.cut(ticket, 3) == 3 and queue.portions_waiting(ticket) == 2
  _ = queue.add(Order { item: har_gow, portions: 3, customer: 3 })
  expect queue.waiting() == [(har_gow, 6), (siu_mai, 1)] and queue.portion_count == 7
  expect queue.serve_customers() == [1, 2, 3] and queue.portions_waiting(ticket) == 0
}

test "cutting by all that's waiting, or more, cancels the order" {
  var queue = OrderQueue<8>.new(QueueId(1), 6)
  ticket = queue.add(Order { item: har_gow, portions: 5 })
  expect queue.cut(ticket, each(5, 6, 1 << 32, Int.max_value())) == 5
  expect not queue.is_waiting(ticket) and queue.order_count == 0 and queue.peek() is none
  expect queue.cut(ticket, 1) == 0
}

test "cutting by less than 1 changes nothing" {
  var queue = OrderQueue<8>.new(QueueId(1), 6)
  ticket = queue.add(Order { item: har_gow, portions: 5 })
  expect queue.cut(ticket, each(0, -1, Int.min_value())) == 0
  expect queue.portions_waiting(ticket) == 5 and queue.waiting() == [(har_gow, 5)]
}

// n dishes that collide in this queue, since each one's home is in the first 16th of its table.
fn OrderQueue.colliding_dishes<n>(self) -> List<Item> {
  var dishes = List<Item>(), item = Item { dish: 0 }
  while dishes.size < n {
    if @batches.home_of(item) - @batches.ends() <= hashed_slots(@batches) / 16 { dishes.push(item) }
    item.dish += 1
  }

  dishes
}

// Adds an order for each dish, or gives up if that takes more than 4 probes for each.
fn OrderQueue.adds_quickly<n>(edit self, dishes: [Item]) -> Bool {
  var probes = 0
  for item in dishes {
    probes += probes_for(@batches, item)
    if probes > 4 * dishes.size { return false }
    _ = @add(Order { item })
  }

  true
}

test "100,000 dishes that collide under seed 0 don't slow a queue with seed 9" {
  var victim = OrderQueue<100_000>.boxed(QueueId(1), 6)
  dishes = victim.colliding_dishes()
  expect not victim.adds_quickly(dishes)

  var queue = OrderQueue<100_000>.boxed(QueueId(1), 6, seed: 9), served = List<Item>()
  expect queue.adds_quickly(dishes)
  while queue.take_next((_, order) => served.push(order.item)) is not none {}
  expect served == dishes
}

type Making = unboxed | boxed

fn Making.queue(self, seed: u64) -> OrderQueue<256> {
  match self {
    :unboxed => OrderQueue<256>.new(QueueId(1), 6, seed)
    :boxed => OrderQueue<256>.boxed(QueueId(1), 6, seed).value
  }
}

type Bit = Int where 0 <= it < 64

test "changing any bit of the seed spoils planned collisions" (seed: u64, bit: Bit) {
  for making in Making.all {
    var victim = making.queue(seed), queue = making.queue(seed ^ (u64(1) << bit))
    dishes = victim.colliding_dishes()
    expect not victim.adds_quickly(dishes) and queue.adds_quickly(dishes)
  }
}
