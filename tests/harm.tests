// Checks what a customer would complain about, using only what goes into the queue and comes out.
// It doesn't know how orders are merged, so it can't share a mistake with the model.

import orderqueue { Batch, Item, Order, OrderQueue, Ticket }

type Choice = u32 where it < 2
type Portions = Int where 1 <= it <= capacity
type Step = add(Choice, Choice, Portions) | cancel(u8) | serve

const capacity = 4
type Queue = OrderQueue<12>

fn waiting(queue: Queue) -> List<Batch> {
  var batches = List<Batch>()
  queue.each_batch(batch => batches.push(batch))
  batches
}

// Serves a batch, and crosses its orders off the list of what's owed.
fn serve(edit queue: Queue, edit owed: Map<Int, Order>) {
  var served = List<(Ticket, Order)>()
  batch = queue.take_next((ticket, order) => served.push((ticket, order))) else return
  expect 1 <= batch.portions <= capacity
  expect batch.portions == served.sum(((_, order)) => order.portions)
  for (ticket, order) in served {
    expect owed.swap_remove(ticket.number) == order and order.item == batch.item

    // Nobody who asked for the same thing earlier is still waiting.
    expect owed.all((number, other) => other.item != order.item or number > ticket.number)
  }
}

test "no portion is lost, served twice, mixed up or pushed back" (steps: List<Step>, seed: u64) {
  var queue = Queue.new(capacity, seed), owed = Map<Int, Order>(), tickets = List<Ticket>()
  for customer, step in steps {
    match step {
      :add(dish, notes, portions) => {
        before = waiting(queue)
        order = Order { item: Item { dish, notes }, portions, customer }
        ticket = queue.add(order) catch :queue_full {
          expect owed.size == 12
          continue
        }

        owed[ticket.number] = order
        tickets.push(ticket)
        after = waiting(queue)
        for at, batch in before {
          expect after[at].item == batch.item and after[at].portions >= batch.portions
        }
      }
      :cancel(pick) => if not tickets.is_empty() {
        ticket = tickets[Int(pick) % tickets.size]
        expect queue.cancel(ticket) == owed.swap_remove(ticket.number)
      }
      :serve => serve(edit queue, edit owed)
    }

    expect waiting(queue).sum(batch => batch.portions) == owed.values().sum(order => order.portions)
  }

  while queue.peek() is not none { serve(edit queue, edit owed) }
  expect owed.is_empty()
}
