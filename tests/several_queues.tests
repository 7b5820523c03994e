// Checks a kitchen that has more than one queue, where a ticket may be offered to the wrong one.

import orderqueue { Batch, Item, Order, OrderQueue, QueueId, Ticket }

const table_4 = Order { item: Item { dish: 1 }, portions: 2, customer: 4 }
const table_9 = Order { item: Item { dish: 2 }, portions: 3, customer: 9 }

fn expect_served<n>(edit queue: OrderQueue<n>, ticket: Ticket, order: Order) {
  var served = List<(Ticket, Order)>()
  batch = queue.take_next((given, ordered) => served.push((given, ordered)))
  expect batch == Batch { item: order.item, portions: order.portions }
  expect served == [(ticket, order)]
}

fn expect_kept_apart<m, n>(edit steamer: OrderQueue<m>, edit fryer: OrderQueue<n>) {
  steamed = steamer.add(table_4)
  fried = fryer.add(table_9)
  expect steamed.number == 1 and fried.number == 1 and steamed != fried
  expect steamed.queue_id == steamer.id and fried.queue_id == fryer.id
  expect not steamer.is_waiting(fried) and not fryer.is_waiting(steamed)
  expect steamer.cancel(fried) is none and fryer.cancel(steamed) is none
  expect_served(edit steamer, steamed, table_4)
  expect_served(edit fryer, fried, table_9)
}

test "two queues refuse each other's first ticket, and serve their own" {
  (first, second) = each((1, 2), (0, 1 << 32), ((1 << 62) - 1, Int.max_value()))
  var steamer = OrderQueue<64>.new(QueueId(first), 6)
  if each(true, false) {
    var fryer = OrderQueue<64>.new(QueueId(second), 6)
    expect_kept_apart(edit steamer, edit fryer)
  } else {
    var fryer = OrderQueue<8193>.boxed(QueueId(second), 6, seed: 9)
    expect_kept_apart(edit steamer, edit fryer.value)
  }
}

test "a ticket says which queue to send it to" {
  var queues = Map<QueueId, OrderQueue<64>>(), tickets = List<Ticket>()
  for number, order in [table_4, table_9] {
    var queue = OrderQueue<64>.new(QueueId(number), 6)
    tickets.push(queue.add(order))
    queues[QueueId(number)] = queue
  }

  for at, order in [table_4, table_9] {
    edit queue = queues.get(tickets[at].queue_id) else panic("no queue has the ticket's id")
    expect queue.cancel(tickets[at]) == order
  }
}

test "a ticket cancels nothing in another queue, and still works once in its own" {
  var steamer = OrderQueue<64>.new(QueueId(1), 6), fryer = OrderQueue<64>.new(QueueId(2), 6)
  ticket = steamer.add(table_4)
  _ = fryer.add(table_9)
  expect fryer.cancel(ticket) is none
  expect steamer.cancel(ticket) == table_4
  expect steamer.cancel(ticket) is none
  expect steamer.order_count == 0 and steamer.peek() is none
  expect fryer.order_count == 1 and fryer.portion_count == 3
}

test "a lunch ticket doesn't cancel the same order at dinner" {
  var queue = OrderQueue<64>.new(QueueId(1), 6)
  lunch = queue.add(table_4)
  queue = OrderQueue<64>.new(QueueId(2), 6)
  dinner = queue.add(table_4)
  expect not queue.is_waiting(lunch)
  expect queue.cancel(lunch) is none
  expect queue.is_waiting(dinner)
  expect queue.cancel(dinner) == table_4
}

type Portions = Int where 1 <= it <= 4
type Dish = u32 where it < 3
type Bit = Int where 0 <= it < 63
type Station = steamer | fryer

type Step =
  | add(Dish, Portions)
  | add_in_parts(Dish, Portions)
  | cancel(u8)
  | cut(u8, Portions)
  | serve

// What a customer knows. `station` is where they really ordered, whatever their ticket says.
data Customer { station: Station, ticket: Ticket, owed: Order? }

fn Customer.owed_at(self, station: Station) -> Order? {
  if station == @station { @owed } else { none }
}

fn Customer.cross_off(edit self, portions: Int) {
  order = @owed else return
  left = order.portions - portions
  @owed = if left == 0 { none } else { Order { ..order, portions: left } }
}

// Takes a step at one station, where any customer may turn up. An order's `customer` is an index
// into `customers`.
fn take_step<n>(
  edit queue: OrderQueue<n>,
  station: Station,
  step: Step,
  edit customers: List<Customer>,
) {
  match step {
    :add(dish, portions) => if portions <= queue.capacity and queue.part_count < n {
      order = Order { item: Item { dish }, portions, customer: customers.size }
      customers.push(Customer { station, ticket: queue.add(order), owed: order })
    }
    :add_in_parts(dish, portions) => if queue.part_count + portions <= n {
      order = Order { item: Item { dish }, portions, customer: customers.size }
      customers.push(Customer { station, ticket: queue.add_in_parts(order), owed: order })
    }
    :cancel(pick) => if not customers.is_empty() {
      edit customer = customers[Int(pick) % customers.size]
      expect queue.cancel(customer.ticket) == customer.owed_at(station)
      if customer.station == station { customer.owed = none }
    }
    :cut(pick, portions) => if not customers.is_empty() {
      edit customer = customers[Int(pick) % customers.size]
      canceled = queue.cut(customer.ticket, portions)
      expect canceled == min(portions, customer.owed_at(station)?.portions else 0)
      customer.cross_off(canceled)
    }
    :serve => _ = queue.take_next_parts((ticket, order, to_come) => {
      edit customer = customers[order.customer]
      expect ticket == customer.ticket
      expect Order { ..order, portions: order.portions + to_come } == customer.owed_at(station)
      customer.cross_off(order.portions)
    })
  }

  expect queue.portion_count
    == customers.sum(customer => customer.owed_at(station)?.portions else 0)
  for customer in customers {
    expect queue.is_waiting(customer.ticket) == (customer.owed_at(station) is not none)
    expect queue.portions_waiting(customer.ticket) == (customer.owed_at(station)?.portions else 0)
  }
}

data Setup { capacity: Portions, seed: u64 }

// The two queues' ids differ in just one bit, so that a check has to look at all of them.
data Kitchen { id: QueueId, differing_bit: Bit, steamer: Setup, fryer: Setup }

fn run_kitchen<m, n>(kitchen: Kitchen, steps: [(Station, Step)]) {
  other_id = QueueId(kitchen.id.number ^ (1 << kitchen.differing_bit))
  var steamer = OrderQueue<m>.new(kitchen.id, kitchen.steamer.capacity, kitchen.steamer.seed)
  var fryer = OrderQueue<n>.boxed(other_id, kitchen.fryer.capacity, kitchen.fryer.seed)
  var customers = List<Customer>()
  for (station, step) in steps {
    match station {
      :steamer => take_step(edit steamer, station, step, edit customers)
      :fryer => take_step(edit fryer.value, station, step, edit customers)
    }
  }
}

test "my ticket cancels or cuts only my order, whichever queue it's offered to" (
  kitchen: Kitchen,
  steps: List<(Station, Step)>,
) {
  run_kitchen<8, 8>(kitchen, steps)
  run_kitchen<1, 64>(kitchen, steps)
  run_kitchen<64, 8193>(kitchen, steps)
}
