// The words that the queue's claims use, and the rules that hold of every queue. None of this is
// compiled.

part of orderqueue

// The order that a ticket stands for, for as long as it waits.
pub spec fn OrderQueue.order_for<n>(self, ticket: Ticket) -> Order? {
  if not @has_record_of(ticket) { return none }
  record = @records[ticket.index]
  Order {
    item: @ledger().batch_of(ticket.index).item,
    portions: record.portions,
    customer: record.customer,
  }
}

// Where a waiting order's batch is. Orders share a batch if they have the same place, and a batch
// with a lower place is nearer the front. It's 0 for an order that isn't waiting.
pub spec fn OrderQueue.place_of<n>(self, ticket: Ticket) -> Int {
  if @has_record_of(ticket) { @ledger().batch_of(ticket.index).place } else { 0 }
}

// The total portions of the waiting orders that have this place.
pub spec fn OrderQueue.portions_at<n>(self, place: Int) -> Int { @ledger().portions_at(place) }

// The place of the batch that's next, or 0 if there's none.
pub spec fn OrderQueue.front_place<n>(self) -> Int {
  slot = @batches.front()
  if slot == n + 1 { 0 } else { @batches.model.batches[@batches.slots[slot].id].place }
}

// How many tickets `add` has returned in the queue's life.
pub spec fn OrderQueue.tickets_issued<n>(self) -> Int { @last_number }

// Whether `add` has already used this ticket's number.
pub spec fn OrderQueue.has_issued<n>(self, ticket: Ticket) -> Bool { ticket.number <= @last_number }

// Whether this is the very ticket that `add` returned for an order that's still waiting.
pub spec fn OrderQueue.is_original<n>(self, ticket: Ticket) -> Bool {
  @has_record_of(ticket) and @records[ticket.index].batch == ticket.batch
}

// Whether a ticket stands for the same order in the same place as it did before, or still for none.
pub spec fn OrderQueue.leaves_alone<n>(self, before: OrderQueue<n>, ticket: Ticket) -> Bool {
  @order_for(ticket) == before.order_for(ticket)
    and @place_of(ticket) == before.place_of(ticket)
    and @is_original(ticket) == before.is_original(ticket)
}

// Whether a ticket's order is in the newest batch for `order`'s item, and that has room for it.
pub spec fn OrderQueue.can_join<n>(self, ticket: Ticket, order: Order) -> Bool {
  @order_for(ticket)?.item == order.item
    and @portions_at(@place_of(ticket)) + order.portions <= @capacity
    and every other: Ticket {
      if @order_for(other)?.item == order.item { @place_of(other) <= @place_of(ticket) }
    }
}

spec fn OrderQueue.has_record_of<n>(self, ticket: Ticket) -> Bool {
  ticket.queue_id == @id and ticket.index <= n and @records[ticket.index].number == ticket.number
}

// Orders for different dishes, variations or dietary notes never share a batch.
pub proof fn batches_are_not_mixed<n>(queue: OrderQueue<n>) {
  claim every a: Ticket {
    every b: Ticket {
      if queue.is_waiting(a) and queue.place_of(a) == queue.place_of(b) {
        queue.order_for(a)?.item == queue.order_for(b)?.item
      }
    }
  }
}

// No batch holds more than its capacity.
pub proof fn batches_are_not_overfull<n>(queue: OrderQueue<n>) {
  claim every ticket: Ticket {
    if queue.is_waiting(ticket) { queue.portions_at(queue.place_of(ticket)) <= queue.capacity }
  } by {
    ledgers.a_batch_holds_its_orders(queue.ledger(), queue.records[ticket.index].batch)
  }
}

// An order is never in a later batch than one that came after it for the same item.
pub proof fn nobody_is_overtaken<n>(queue: OrderQueue<n>) {
  claim every earlier: Ticket {
    every later: Ticket {
      if queue.order_for(later) is some(order)
          and queue.order_for(earlier)?.item == order.item
          and earlier.number < later.number {
        queue.place_of(earlier) <= queue.place_of(later)
      }
    }
  }

  unfold queue.ledger().is_valid()
}

// An order has just one original ticket, so the one that it's served with is `==` to its
// customer's.
pub proof fn original_tickets_match<n>(queue: OrderQueue<n>) {
  claim every a: Ticket {
    every b: Ticket {
      if queue.is_original(a) and queue.is_original(b) and a.number == b.number { a == b }
    }
  }
}

// Whether each of a queue's places holds what it did, unless it's this order's before or after.
spec fn Book.changes_only(self, before: Book, number: Int) -> Bool {
  @parts.size == before.parts.size and every at in 0..@parts.size {
    (was, now) = (before.parts[at], @parts[at])
    now == was
      or ((was.number == number or was.number == 0) and (now.number == number or now == Part {}))
  }
}

// Whether a new order's parts fill the room in its item's open batch, and then whole batches behind
// every other. If `may_end_short`, its last part needn't fill its batch.
spec fn Book.has_dealt(
  self,
  before: Book,
  number: Int,
  open: Held,
  capacity: Int,
  may_end_short: Bool,
) -> Bool {
  (open.room <= 0 or any part in @parts { part.number == number and part.place == open.place })
    and every part in @parts {
      if part.number == number {
        may_be_short = may_end_short and part.is_last
        (part.place == open.place
            and open.room > 0
            and (part.portions == open.room or may_be_short))
          or ((part.portions == capacity or may_be_short)
            and every other in before.parts { other.place < part.place })
      }
    }
}

// Whether each of an order's parts has gone, or is where it was and no larger, and none has lost a
// portion unless all its later parts have gone.
spec fn Book.is_cut_from_the_end(self, before: Book, number: Int) -> Bool {
  (every at in 0..@parts.size {
    (was, now) = (before.part(at), @parts[at])
    if now.number == number {
      now == Part { ..was, portions: now.portions, is_last: now.is_last }
        and now.portions <= was.portions
    }
  })
    and every a in 0..@parts.size {
      every b in 0..@parts.size {
        if before.part(a).number == number
            and @parts[b].number == number
            and before.part(a).place < @parts[b].place {
          @parts[a].portions == before.part(a).portions
        }
      }
    }
}

// Whether the parts in one batch have gone and no other has changed, and each ticket has lost just
// the portions that it had there.
spec fn Book.has_served(self, before: Book, place: Int) -> Bool {
  @parts.size == before.parts.size
    and (every at in 0..@parts.size {
      @parts[at] == if before.parts[at].place == place { Part {} } else { before.parts[at] }
    })
    and every ticket: Ticket {
      @standing(ticket) == before.standing(ticket).less(before.portions_in(ticket, place))
    }
}
