// The words that the queue's claims use, and the rules that hold of every queue. None of this is
// compiled.

part of orderqueue

// The order that a ticket stands for, for as long as it waits.
pub spec fn OrderQueue.order_for<n>(self, ticket: Ticket) -> Order? {
  if not @has_record_of(ticket) { return none }
  record = @records[ticket.index]
  Order {
    item: @ledger().batch_of(ticket.index).item,
    portions: record.portions,
    customer: record.customer,
  }
}

// Where a waiting order's batch is. Orders share a batch if they have the same place, and a batch
// with a lower place is nearer the front. It's 0 for an order that isn't waiting.
pub spec fn OrderQueue.place_of<n>(self, ticket: Ticket) -> Int {
  if @has_record_of(ticket) { @ledger().batch_of(ticket.index).place } else { 0 }
}

// The total portions of the waiting orders that have this place.
pub spec fn OrderQueue.portions_at<n>(self, place: Int) -> Int { @ledger().portions_at(place) }

// The place of the batch that's next, or 0 if there's none.
pub spec fn OrderQueue.front_place<n>(self) -> Int {
  slot = @batches.front()
  if slot == n + 1 { 0 } else { @batches.model.batches[@batches.slots[slot].id].place }
}

// How many tickets `add` has returned in the queue's life.
pub spec fn OrderQueue.tickets_issued<n>(self) -> Int { @last_number }

// Whether `add` has already used this ticket's number.
pub spec fn OrderQueue.has_issued<n>(self, ticket: Ticket) -> Bool { ticket.number <= @last_number }

// Whether this is the very ticket that `add` returned for an order that's still waiting.
pub spec fn OrderQueue.is_original<n>(self, ticket: Ticket) -> Bool {
  @has_record_of(ticket) and @records[ticket.index].batch == ticket.batch
}

// Whether a ticket stands for the same order in the same place as it did before, or still for none.
pub spec fn OrderQueue.leaves_alone<n>(self, before: OrderQueue<n>, ticket: Ticket) -> Bool {
  @order_for(ticket) == before.order_for(ticket)
    and @place_of(ticket) == before.place_of(ticket)
    and @is_original(ticket) == before.is_original(ticket)
}

// Whether a ticket's order is in the newest batch for `order`'s item, and that has room for it.
pub spec fn OrderQueue.can_join<n>(self, ticket: Ticket, order: Order) -> Bool {
  @order_for(ticket)?.item == order.item
    and @portions_at(@place_of(ticket)) + order.portions <= @capacity
    and every other: Ticket {
      if @order_for(other)?.item == order.item { @place_of(other) <= @place_of(ticket) }
    }
}

spec fn OrderQueue.has_record_of<n>(self, ticket: Ticket) -> Bool {
  ticket.queue_id == @id and ticket.index <= n and @records[ticket.index].number == ticket.number
}

// Orders for different dishes, variations or dietary notes never share a batch.
pub proof fn batches_are_not_mixed<n>(queue: OrderQueue<n>) {
  claim every a: Ticket {
    every b: Ticket {
      if queue.is_waiting(a) and queue.place_of(a) == queue.place_of(b) {
        queue.order_for(a)?.item == queue.order_for(b)?.item
      }
    }
  }
}

// No batch holds more than its capacity.
pub proof fn batches_are_not_overfull<n>(queue: OrderQueue<n>) {
  claim every ticket: Ticket {
    if queue.is_waiting(ticket) { queue.portions_at(queue.place_of(ticket)) <= queue.capacity }
  } by {
    ledgers.a_batch_holds_its_orders(queue.ledger(), queue.records[ticket.index].batch)
  }
}

// An order is never in a later batch than one that came after it for the same item.
pub proof fn nobody_is_overtaken<n>(queue: OrderQueue<n>) {
  claim every earlier: Ticket {
    every later: Ticket {
      if queue.order_for(later) is some(order)
          and queue.order_for(earlier)?.item == order.item
          and earlier.number < later.number {
        queue.place_of(earlier) <= queue.place_of(later)
      }
    }
  }

  unfold queue.ledger().is_valid()
}

// An order has just one original ticket, so the one that it's served with is `==` to its
// customer's.
pub proof fn original_tickets_match<n>(queue: OrderQueue<n>) {
  claim every a: Ticket {
    every b: Ticket {
      if queue.is_original(a) and queue.is_original(b) and a.number == b.number { a == b }
    }
  }
}
