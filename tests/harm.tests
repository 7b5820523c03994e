// Checks what a customer would complain about, using only what goes into the queue and comes out.
// It doesn't know how orders are merged, so it can't share a mistake with the model.

import orderqueue { Batch, Item, Order, OrderQueue, QueueId, Ticket }
import random

type Choice = u32 where it < 2
type Portions = Int where 1 <= it <= capacity
type Step = add(Choice, Choice, Portions) | cancel(u8) | serve

const capacity = 4

// What the customers know. Its Ints are ticket numbers.
data Ledger {
  tickets: List<Ticket> = [],
  owed: Map<Int, Order> = Map(),
  last_served: Map<Item, Int> = Map(),
}

fn Ledger.note(edit self, ticket: Ticket, order: Order) {
  @owed[ticket.number] = order
  @tickets.push(ticket)
}

fn Ledger.cross_off(edit self, ticket: Ticket) -> Order? {
  order = try @owed.swap_remove(ticket.number)

  // Nobody who asked for the same thing later was served while this order waited.
  expect (@last_served.get(order.item) else 0) < ticket.number
  order
}

fn waiting<n>(queue: OrderQueue<n>) -> List<Batch> {
  var batches = List<Batch>()
  queue.each_batch(batch => batches.push(batch))
  batches
}

// Serves a batch, and crosses its orders off the list of what's owed.
fn serve<n>(edit queue: OrderQueue<n>, edit ledger: Ledger) {
  var served = List<(Ticket, Order)>()
  batch = queue.take_next((ticket, order) => served.push((ticket, order))) else return
  expect 1 <= batch.portions <= capacity
  expect batch.portions == served.sum(((_, order)) => order.portions)
  for (ticket, order) in served {
    expect ledger.cross_off(ticket) == order and order.item == batch.item
    ledger.last_served[order.item] = ticket.number
  }
}

// Takes the steps, and then serves all that's left.
fn expect_no_harm<n>(edit queue: OrderQueue<n>, edit ledger: Ledger, steps: [Step]) {
  for customer, step in steps {
    match step {
      :add(dish, notes, portions) => {
        before = waiting(queue)
        order = Order { item: Item { dish, notes }, portions, customer }
        ticket = queue.add(order) catch :queue_full {
          expect ledger.owed.size == n
          continue
        }

        ledger.note(ticket, order)
        after = waiting(queue)
        for at, batch in before {
          expect after[at].item == batch.item and after[at].portions >= batch.portions
        }
      }
      :cancel(pick) => if not ledger.tickets.is_empty() {
        ticket = ledger.tickets[ledger.tickets.size - 1 - Int(pick) % ledger.tickets.size]
        expect queue.cancel(ticket) == ledger.cross_off(ticket)
      }
      :serve => serve(edit queue, edit ledger)
    }

    expect waiting(queue).sum(batch => batch.portions)
      == ledger.owed.values().sum(order => order.portions)
  }

  while queue.peek() is not none { serve(edit queue, edit ledger) }
  expect ledger.owed.is_empty()
}

test "no portion is lost, served twice, mixed up or pushed back" (steps: List<Step>, seed: u64) {
  var queue = OrderQueue<12>.new(QueueId(1), capacity, seed), ledger = Ledger {}
  expect_no_harm(edit queue, edit ledger, steps)
}

// A queue for more than 8,192 orders has code of its own, and some of that only runs while more
// than that many wait. Most of the backlog's items differ, so that they crowd the hash table.
test "no harm comes to a large queue that's nearly full" (steps: List<Step>, seed: u64) {
  set_time_limit(120s)
  var queue = OrderQueue<8300>.new(QueueId(1), capacity, seed)
  var ledger = Ledger {}
  var rng = random.new(seed)
  for customer in 0..8295 {
    item = Item { dish: u32(rng.below(if rng.chance(0.05) { 2 } else { 1 << 32 })) }
    order = Order { item, portions: 1 + rng.below(capacity), customer }
    ledger.note(queue.add(order), order)
  }

  expect_no_harm(edit queue, edit ledger, steps)
}
