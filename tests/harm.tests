// Checks what a customer would complain about, using only what goes into the queue and comes out.
// It doesn't know how orders are merged, so it can't share a mistake with the model.

import orderqueue { Item, Order, OrderQueue, QueueId, Ticket }
import random
import ./helpers { add_order, take_batch, waiting_batches }

type Choice = u32 where it < 2
type Portions = Int where 1 <= it <= capacity
type PartyPortions = Int where 1 <= it <= 5 * capacity

type Step =
  | add(Choice, Choice, Portions)
  | add_in_parts(Choice, Choice, PartyPortions)
  | cancel(u8)
  | cut(u8, i8)
  | serve
  | start_service

const capacity = 4

// What the customers know. Its Ints are the numbers of this service's tickets.
data Diners {
  stale_tickets: List<Ticket> = [],  // Those of earlier services.
  tickets: List<Ticket> = [],
  owed: Map<Int, Order> = Map(),
  may_split: Set<Int> = Set(),
  last_served: Map<Item, Int> = Map(),
}

fn Diners.note(edit self, ticket: Ticket, order: Order) {
  @owed[ticket.number] = order
  @tickets.push(ticket)
}

// Crosses up to this many portions off what a ticket is owed, and returns an order for those.
fn Diners.cross_off(edit self, ticket: Ticket, portions: Int) -> Order? {
  order = try @owed.swap_remove(ticket.number)
  if portions < order.portions {
    @owed[ticket.number] = Order { ..order, portions: order.portions - portions }
  }

  // Nobody who asked for the same thing later was served while this order waited.
  latest = @last_served.get(order.item) else 0
  expect latest < ticket.number or (latest == ticket.number and @may_split.has(ticket.number))
  Order { ..order, portions: min(portions, order.portions) }
}

fn Diners.portions_owed(self, ticket: Ticket) -> Int { @owed.get(ticket.number)?.portions else 0 }

fn Diners.recent_ticket(self, pick: u8) -> Ticket? {
  if @tickets.is_empty() { none } else { @tickets[@tickets.size - 1 - Int(pick) % @tickets.size] }
}

fn add<n>(edit queue: OrderQueue<n>, edit diners: Diners, order: Order, may_split: Bool) {
  before = waiting_batches(queue)
  ticket = add_order(edit queue, order, may_split) catch :queue_full {
    // Nobody is turned away if there's a place for each batch that their order could touch.
    most_parts = if may_split { order.portions.ceil_div(capacity) + 1 } else { 1 }
    expect queue.part_count + most_parts > n and waiting_batches(queue) == before
    return
  }

  diners.note(ticket, order)
  if may_split { diners.may_split.add(ticket.number) }
  after = waiting_batches(queue)
  for at, batch in before {
    expect after[at].item == batch.item and after[at].portions >= batch.portions
  }
}

// Serves a batch, and crosses its orders off the list of what's owed.
fn serve<n>(edit queue: OrderQueue<n>, edit diners: Diners) {
  taken = take_batch(edit queue)
  batch = taken.batch else return
  expect 1 <= batch.portions <= capacity
  expect batch.portions == taken.parts.sum(((_, order, _)) => order.portions)
  for (ticket, order, to_come) in taken.parts {
    expect ticket == diners.tickets[ticket.number - 1]
    expect diners.cross_off(ticket, order.portions) == order and order.item == batch.item
    expect to_come == diners.portions_owed(ticket)
    expect to_come == 0 or diners.may_split.has(ticket.number)
    diners.last_served[order.item] = ticket.number
  }
}

// Asks for a new service, which nobody who's owed food should notice.
fn start_service<n>(edit queue: OrderQueue<n>, edit diners: Diners) {
  before = waiting_batches(queue)
  has_started = queue.start_service()
  expect has_started == diners.owed.is_empty() and waiting_batches(queue) == before
  if has_started {
    diners = Diners { stale_tickets: diners.stale_tickets + diners.tickets }
  }
}

// Takes the steps, and then serves all that's left.
fn take_steps<n>(edit queue: OrderQueue<n>, edit diners: Diners, steps: [Step]) {
  for customer, step in steps {
    match step {
      :add(dish, notes, portions) => {
        add(
          edit queue,
          edit diners,
          Order { item: Item { dish, notes }, portions, customer },
          false,
        )
      }
      :add_in_parts(dish, notes, portions) => {
        add(edit queue, edit diners, Order { item: Item { dish, notes }, portions, customer }, true)
      }
      :cancel(pick) => if diners.recent_ticket(pick) is some(ticket) {
        expect queue.cancel(ticket) == diners.cross_off(ticket, Int.max_value())
      }
      :cut(pick, portions) => if diners.recent_ticket(pick) is some(ticket) {
        expect queue.cut(ticket, portions)
          == (diners.cross_off(ticket, max(portions, 0))?.portions else 0)
      }
      :serve => serve(edit queue, edit diners)
      :start_service => start_service(edit queue, edit diners)
    }

    for stale in diners.stale_tickets {
      expect not queue.is_waiting(stale) and queue.portions_waiting(stale) == 0
      expect queue.cut(stale, 1) == 0 and queue.cancel(stale) is none
    }

    expect waiting_batches(queue).sum(batch => batch.portions)
      == diners.owed.values().sum(order => order.portions)
    expect queue.order_count == diners.owed.size

    // Each whole order uses one place, and no other uses more than it has portions.
    expect diners.owed.size <= queue.part_count <= diners.owed.entry_list().sum(entry => {
      if diners.may_split.has(entry.key) { entry.value.portions } else { 1 }
    })

    for ticket in diners.tickets.last_items(256) {
      expect queue.portions_waiting(ticket) == diners.portions_owed(ticket)
    }
  }

  while queue.peek() is not none { serve(edit queue, edit diners) }
  expect diners.owed.is_empty()
}

// Takes the same steps at lunch and at dinner, so that their tickets are much alike.
fn expect_no_harm<n>(edit queue: OrderQueue<n>, edit diners: Diners, steps: [Step]) {
  take_steps(edit queue, edit diners, steps)
  start_service(edit queue, edit diners)
  take_steps(edit queue, edit diners, steps)
}

test "no portion is lost, served twice, mixed up or pushed back" (steps: List<Step>, seed: u64) {
  var queue = OrderQueue<12>.new(QueueId(1), capacity, seed), diners = Diners {}
  expect_no_harm(edit queue, edit diners, steps)
}

// A queue with more than 8,192 places has code of its own, and some of that only runs while more
// than that many are used. Most of the backlog's items differ, so that they crowd the hash table.
test "no harm comes to a large queue that's nearly full" (steps: List<Step>, seed: u64) {
  set_time_limit(120s)
  var queue = OrderQueue<8300>.new(QueueId(1), capacity, seed)
  var diners = Diners {}
  var rng = random.new(seed)
  for customer in 0..8295 {
    item = Item { dish: u32(rng.below(if rng.chance(0.05) { 2 } else { 1 << 32 })) }
    order = Order { item, portions: 1 + rng.below(capacity), customer }
    diners.note(queue.add(order), order)
  }

  expect_no_harm(edit queue, edit diners, steps)
}
