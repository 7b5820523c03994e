// This file is only here for its proofs. Users of the package can't import it.

// No guard fails and every loop ends, at the sizes below. Keep these lines out of the modules that
// users import. There, the first would bind their releases too, and those can't prove every guard.
must only panic explicitly
must terminate

import ./lookahead { cached_parts }
import ./orderqueue { Batch, Capacity, Order, OrderQueue, QueueId, Ticket }

pub type Step =
  | add(Order)
  | add_in_parts(Order)
  | cancel(Ticket)
  | cut(Ticket, Int)
  | take_next
  | take_next_parts
  | start_service
  | look(Ticket, Order)

const large = cached_parts + 1

// Stet proves generic code for each size that's used, and not for all sizes at once. These are the
// smallest, the README's example, those on each side of where the code changes, and one near the
// largest. To prove another, add a line for it, and run `stet prove proved.stet`.
pub fn use_each_size(id: QueueId, capacity: Capacity, seed: u64, steps: [Step]) {
  use_size<1>(id, capacity, seed, steps)
  use_size<64>(id, capacity, seed, steps)
  use_size<cached_parts>(id, capacity, seed, steps)
  use_size<large>(id, capacity, seed, steps)
  use_size<7_000_000>(id, capacity, seed, steps)
}

fn use_size<n>(id: QueueId, capacity: Capacity, seed: u64, steps: [Step]) {
  var queue = OrderQueue<n>.boxed(id, capacity, seed)
  if steps.first() is some(step) { take_step_safely(edit queue.value, step) }
  _ = take_steps(edit queue.value, steps)
  if n <= large { _ = make_on_the_stack<n>(id, capacity, seed) }
}

fn make_on_the_stack<n>(id: QueueId, capacity: Capacity, seed: u64) -> Int {
  claim never allocates

  OrderQueue<n>.new(id, capacity, seed).order_count
}

// Two customers each offer their ticket to the other's queue, and both will still get their food.
pub fn mix_up_tickets(
  edit steamer: OrderQueue<64>,
  edit fryer: OrderQueue<large>,
  steamed: Order,
  fried: Order,
) -> (Ticket, Ticket) {
  claim if succeeds and steamer.id != fryer.id {
    steamer.order_for(result.0) == steamed and fryer.order_for(result.1) == fried
  }

  tickets = (steamer.add(steamed), fryer.add(fried))
  _ = fryer.cancel(tickets.0)
  _ = steamer.cancel(tickets.1)
  tickets
}

// A customer comes back with a ticket from lunch, and the next one will still get their dinner.
pub fn bring_back_a_ticket(
  edit queue: OrderQueue<64>,
  lunch: Order,
  dinner: Order,
) -> (Ticket, Ticket) {
  claim if succeeds { result.0 != result.1 and queue.order_for(result.1) == dinner }
  claim if succeeds and old queue.order_count == 0 { result.1.number == 1 }

  stale = queue.add(lunch)
  _ = queue.cancel(stale)
  _ = queue.start_service()
  fresh = queue.add(dinner)
  _ = queue.cut(stale, 1)
  _ = queue.cancel(stale)
  (stale, fresh)
}

pub proof fn tickets_of_different_queues_differ(a: Ticket, b: Ticket) {
  claim if a.queue_id.number != b.queue_id.number { a != b }
}

// What holds over a queue's whole life, from any state and for any calls.
fn take_steps<n>(edit queue: OrderQueue<n>, steps: [Step]) -> ProofOnly<Bool> {
  // A claim on `take_next` or `each_batch` would cover its caller's closure too, and stop that from
  // printing or filling a list. So it's made here.
  claim never allocates

  // Every call comes to an end.
  claim terminates

  // Every portion that was ordered has been served or canceled, or is still waiting.
  claim result

  // An order is for the same item and customer for as long as it waits, and each of its parts stays
  // in its batch. Neither grows, and once one has left, it never comes back in any service.
  claim orders_stay_or_leave(old queue, queue)

  spec var ordered: Int = queue.portion_count
  spec var gone = 0
  for step in steps {
    moved = take_step(edit queue, step)
    spec ordered += moved.ordered
    spec gone += moved.served + moved.canceled
  }

  proof_only(ordered == gone + queue.portion_count)
}

spec fn orders_stay_or_leave<n>(before: OrderQueue<n>, after: OrderQueue<n>) -> Bool {
  (every ticket: Ticket {
    if before.has_issued(ticket) {
      after.has_issued(ticket)
        and if after.order_for(ticket) is some(now) {
          before.order_for(ticket) is some(was)
            and now.item == was.item
            and now.customer == was.customer
            and now.portions <= was.portions
            and after.is_original(ticket) == before.is_original(ticket)
        }
    }
  })
    and before.tickets_ever_issued() <= after.tickets_ever_issued()
    and every at in 0..n + 1 {
      (was, now) = (before.parts()[at], after.parts()[at])
      if 0 < now.number <= before.tickets_ever_issued() - after.earlier_tickets() {
        after.earlier_tickets() == before.earlier_tickets()
          and now.number == was.number
          and now.place == was.place
          and now.portions <= was.portions
      }
    }
}

// `must only panic explicitly` would allow a call of `panic`. This shows that there's none to reach
// from any state, for as long as there's a ticket's number left.
fn take_step_safely<n>(edit queue: OrderQueue<n>, step: Step) {
  proved require queue.tickets_ever_issued() < Int.max_value()
  claim never panics

  _ = take_step(edit queue, step)
}

data Portions { ordered: Int = 0, served: Int = 0, canceled: Int = 0 }

fn take_step<n>(edit queue: OrderQueue<n>, step: Step) -> Portions {
  claim queue.portion_count
    == old queue.portion_count + result.ordered - result.served - result.canceled
  claim orders_stay_or_leave(old queue, queue)

  match step {
    :add(order) => {
      _ = queue.add(order) catch _ { return Portions {} }
      Portions { ordered: order.portions }
    }
    :add_in_parts(order) => {
      _ = queue.add_in_parts(order) catch _ { return Portions {} }
      Portions { ordered: order.portions }
    }
    :cancel(chosen) => Portions { canceled: queue.cancel(chosen)?.portions else 0 }
    :cut(chosen, portions) => Portions { canceled: queue.cut(chosen, portions) }
    :take_next => Portions { served: serve_next(edit queue)?.portions else 0 }
    :take_next_parts => Portions { served: serve_next_parts(edit queue)?.portions else 0 }
    :start_service => {
      _ = queue.start_service()
      Portions {}
    }
    :look(chosen, order) => {
      look_at(queue, chosen, order)
      Portions {}
    }
  }
}

// The claims on taking a batch can only speak of the calls of `hand_over`. These show that the
// caller's closure receives each part that's handed over, before the next one is, and nothing
// more.
fn serve_next<n>(edit queue: OrderQueue<n>) -> Batch? {
  claim receive.calls.size == orderqueue.hand_over.calls.size
  claim not any orderqueue.hand_over(ticket, order, _, _) returned _ {
    receive(ticket, order) never called
  }

  claim before orderqueue.hand_over(_, _, _, _) {
    receive.calls.size == orderqueue.hand_over.calls.size
      and every orderqueue.hand_over(ticket, order, _, _) returned _ {
        receive(ticket, order) called
      }
  }

  queue.take_next((ticket, order) => receive(ticket, order))
}

fn serve_next_parts<n>(edit queue: OrderQueue<n>) -> Batch? {
  claim receive_part.calls.size == orderqueue.hand_over.calls.size
  claim not any orderqueue.hand_over(ticket, order, to_come, _) returned _ {
    receive_part(ticket, order, to_come) never called
  }

  claim before orderqueue.hand_over(_, _, _, _) {
    receive_part.calls.size == orderqueue.hand_over.calls.size
      and every orderqueue.hand_over(ticket, order, to_come, _) returned _ {
        receive_part(ticket, order, to_come) called
      }
  }

  queue.take_next_parts((ticket, order, to_come) => receive_part(ticket, order, to_come))
}

// These stand for a user's serving code.
fn receive(_ticket: Ticket, _order: Order) {}

fn receive_part(_ticket: Ticket, _order: Order, _to_come: Int) {}

fn look_at<n>(queue: OrderQueue<n>, ticket: Ticket, order: Order) {
  _ = queue.is_waiting(ticket)
  _ = queue.portions_waiting(ticket)
  _ = queue.peek()
  _ = queue.batch_count()
  queue.each_batch(_ => {})

  // The rules in rules.stet are only proved at a size where they're used.
  proof {
    orderqueue.parts_belong_to_orders(queue)
    orderqueue.orders_are_their_parts(queue, ticket)
    orderqueue.room_is_in_the_newest_batch(queue, order)
    orderqueue.batches_are_not_mixed(queue)
    orderqueue.batches_are_not_overfull(queue)
    orderqueue.nobody_is_overtaken(queue)
    orderqueue.original_tickets_match(queue)
  }
}
