// The words that the queue's claims use, and the rules that hold of every queue. None of this is
// compiled.

part of orderqueue

// In these words, a batch's `place` is its position in the line, and not one of the queue's n
// places.

// What each of the queue's n places holds, from index 1. book.stet describes a Part.
pub spec fn OrderQueue.parts<n>(self) -> [Part] { @book.parts }

// The order that a ticket stands for, with just its waiting portions, for as long as it has any.
pub spec fn OrderQueue.order_for<n>(self, ticket: Ticket) -> Order? {
  Standing { item, portions, customer, .. } = @book.standing(ticket)
  if portions == 0 { none } else { Order { item, portions, customer } }
}

// Where the batch with a waiting order's last part is. Parts share a batch if they have the same
// place, and a batch with a lower place is nearer the front. It's 0 for an order that isn't
// waiting.
pub spec fn OrderQueue.place_of<n>(self, ticket: Ticket) -> Int { @book.standing(ticket).place }

// The total portions of the waiting parts that have this place.
pub spec fn OrderQueue.portions_at<n>(self, place: Int) -> Int { @ledger().portions_at(place) }

// The portions of a ticket's part in the batch that's next, or 0 if it has none there.
pub spec fn OrderQueue.portions_in_front<n>(self, ticket: Ticket) -> Int {
  @book.portions_in(ticket, @front_place())
}

// Whether `part` is an order's part in the batch that's next, and `ticket` is that order's own.
pub spec fn OrderQueue.is_due<n>(self, ticket: Ticket, part: Order) -> Bool {
  @order_for(ticket) is some(order)
    and part.item == order.item
    and part.customer == order.customer
    and part.portions == @portions_in_front(ticket)
    and part.portions >= 1
    and @is_original(ticket)
}

// How many more portions would fit in an item's newest batch, or 0 if it has none.
pub spec fn OrderQueue.room_for<n>(self, item: Item) -> Int { @ledger().newest_batch(item).room }

// How many parts an order would have, if it were split now.
pub spec fn OrderQueue.parts_needed<n>(self, order: Order) -> Int {
  room = @room_for(order.item)
  Int(room > 0) + batches_for(max(order.portions - room, 0), @capacity)
}

spec fn batches_for(portions: Int, capacity: Capacity) -> Int {
  opaque

  portions.ceil_div(capacity)
}

// The place of the batch that's next, or 0 if there's none.
pub spec fn OrderQueue.front_place<n>(self) -> Int {
  slot = @batches.front()
  if slot == n + 1 { 0 } else { @batches.model.batches[@batches.slots[slot].id].place }
}

// Whether this seed decides where the queue stores its items, and looks for them.
pub spec fn OrderQueue.has_seed<n>(self, seed: u64) -> Bool {
  @batches.hasher == items.Hasher(seed)
}

// How many tickets have been given in this service.
pub spec fn OrderQueue.tickets_issued<n>(self) -> Int { @last_number }

// How many tickets were given before this service.
pub spec fn OrderQueue.earlier_tickets<n>(self) -> Int { @earlier_tickets }

// How many tickets have been given in the queue's life.
pub spec fn OrderQueue.tickets_ever_issued<n>(self) -> Int { @earlier_tickets + @last_number }

// Whether this ticket's turn has come, in this service or an earlier one.
pub spec fn OrderQueue.has_issued<n>(self, ticket: Ticket) -> Bool {
  ticket.earlier_tickets + ticket.number <= @tickets_ever_issued()
}

// Whether a queue has the id and the capacity that it had before, and is in the same service.
spec fn OrderQueue.is_in_the_same_service<n>(self, before: OrderQueue<n>) -> Bool {
  @id == before.id and @capacity == before.capacity and @earlier_tickets == before.earlier_tickets
}

// Whether this is the very ticket that was given for an order that's still waiting.
pub spec fn OrderQueue.is_original<n>(self, ticket: Ticket) -> Bool {
  @book.standing(ticket).is_original
}

// Whether a ticket stands for the same order in the same place as it did before, or still for none.
pub spec fn OrderQueue.leaves_alone<n>(self, before: OrderQueue<n>, ticket: Ticket) -> Bool {
  @order_for(ticket) == before.order_for(ticket)
    and @place_of(ticket) == before.place_of(ticket)
    and @is_original(ticket) == before.is_original(ticket)
}

// Whether a ticket has a part in the newest batch for `order`'s item, and that has room for it.
pub spec fn OrderQueue.can_join<n>(self, ticket: Ticket, order: Order) -> Bool {
  @order_for(ticket)?.item == order.item
    and @portions_at(@place_of(ticket)) + order.portions <= @capacity
    and every other: Ticket {
      if @order_for(other)?.item == order.item { @place_of(other) <= @place_of(ticket) }
    }
}

// Whether the front batch's parts have left, and nothing else has changed or moved.
pub spec fn OrderQueue.has_lost_its_front<n>(self, before: OrderQueue<n>) -> Bool {
  @book.has_served(before.book, before.front_place())
}

// Whether each of a queue's places holds what it did, unless it's this order's before or after.
spec fn Book.changes_only(self, before: Book, number: Int) -> Bool {
  @parts.size == before.parts.size and every at in 0..@parts.size {
    (was, now) = (before.parts[at], @parts[at])
    now == was
      or ((was.number == number or was.number == 0) and (now.number == number or now == Part {}))
  }
}

// Whether a new order's parts fill the room in its item's newest batch, and then whole batches
// behind every other. If `may_end_short`, its last part needn't fill its batch.
spec fn Book.has_dealt(
  self,
  before: Book,
  number: Int,
  newest: Held,
  capacity: Int,
  may_end_short: Bool,
) -> Bool {
  (newest.room <= 0 or any part in @parts { part.number == number and part.place == newest.place })
    and every part in @parts {
      if part.number == number {
        may_be_short = may_end_short and part.is_last
        (part.place == newest.place
            and newest.room > 0
            and (part.portions == newest.room or may_be_short))
          or ((part.portions == capacity or may_be_short)
            and every other in before.parts { other.place < part.place })
      }
    }
}

// Whether each of an order's parts has gone, or is where it was and no larger, and none has lost a
// portion unless all its later parts have gone.
spec fn Book.is_cut_from_the_end(self, before: Book, number: Int) -> Bool {
  (every at in 0..@parts.size {
    (was, now) = (before.part(at), @parts[at])
    if now.number == number {
      now == Part { ..was, portions: now.portions, is_last: now.is_last }
        and now.portions <= was.portions
    }
  })
    and every a in 0..@parts.size {
      every b in 0..@parts.size {
        if before.part(a).number == number
            and @parts[b].number == number
            and before.part(a).place < @parts[b].place {
          @parts[a].portions == before.part(a).portions
        }
      }
    }
}

// Whether the parts in one batch have gone and no other has changed, and each ticket has lost just
// the portions that it had there. An order whose last part was there has left.
spec fn Book.has_served(self, before: Book, place: Int) -> Bool {
  @parts.size == before.parts.size
    and (every at in 0..@parts.size {
      @parts[at] == if before.parts[at].place == place { Part {} } else { before.parts[at] }
    })
    and every ticket: Ticket {
      @standing(ticket) == before.standing(ticket).less(before.portions_in(ticket, place))
        and if before.standing(ticket).place == place { @standing(ticket) == Standing {} }
    }
}

// Each waiting part belongs to a waiting order, and the counts are of those parts and orders.
pub proof fn parts_belong_to_orders<n>(queue: OrderQueue<n>) {
  claim queue.part_count == queue.parts().count(part => part.number != 0)
  claim queue.order_count == queue.parts().count(part => part.is_last)
  claim queue.portion_count == queue.parts().sum(part => part.portions) by {
    the_totals_match(queue.book, queue.ledger())
  }

  claim every at in 0..n + 1 {
    if queue.parts()[at].number != 0 {
      any ticket: Ticket {
        queue.is_original(ticket) and ticket.number == queue.parts()[at].number
      }
    }
  } by {
    a_part_has_a_ticket(queue, u32(at))
  }

  claim every part in queue.parts() {
    if part.number == 0 { part == Part {} } else { part.portions >= 1 }
  }
}

// A waiting order is the total of its parts. They're all for its item and its customer, each in a
// batch of its own, and just the hindmost is marked as the last.
pub proof fn orders_are_their_parts<n>(queue: OrderQueue<n>, ticket: Ticket) {
  claim if queue.order_for(ticket) is some(order) {
    order.portions == portions_numbered(queue.parts(), ticket.number)
      and (any part in queue.parts() { part.number == ticket.number and part.is_last })
      and every part in queue.parts() {
        if part.number == ticket.number {
          part.item == order.item
            and part.customer == order.customer
            and part.place <= queue.place_of(ticket)
            and part.is_last == (part.place == queue.place_of(ticket))
        }
      }
  }

  claim every a in 0..n + 1 {
    every b in 0..a {
      if queue.parts()[a].number == ticket.number == queue.parts()[b].number {
        queue.parts()[a].place != queue.parts()[b].place
      }
    }
  }

  unfold queue.book.is_valid()
  if queue.book.standing(ticket) != Standing {} { a_ticket_has_its_parts(queue.book, ticket) }
}

spec fn portions_numbered(parts: [Part], number: Int) -> Int {
  parts.sum(part => if part.number == number { part.portions } else { 0 })
}

// Orders for different dishes, variations or dietary notes never share a batch.
pub proof fn batches_are_not_mixed<n>(queue: OrderQueue<n>) {
  claim every a: Ticket {
    every b: Ticket {
      if queue.is_waiting(a) and queue.place_of(a) == queue.place_of(b) {
        queue.order_for(a)?.item == queue.order_for(b)?.item
      }
    }
  }

  claim every a in queue.parts() {
    every b in queue.parts() {
      if a.place == b.place { a.item == b.item }
    }
  }

  tickets_lead_to_parts(queue.book)
  one_place_is_one_item(queue.book, queue.ledger())
}

// No batch holds more than its capacity.
pub proof fn batches_are_not_overfull<n>(queue: OrderQueue<n>) {
  claim every ticket: Ticket {
    if queue.is_waiting(ticket) { queue.portions_at(queue.place_of(ticket)) <= queue.capacity }
  } by {
    tickets_lead_to_parts(queue.book)
    a_batch_is_its_parts(queue.book, queue.ledger(), queue.book.last_part_of(ticket))
  }

  claim every at in 0..n + 1 {
    if queue.parts()[at].number != 0 {
      place = queue.parts()[at].place
      portions_placed(queue.parts(), place) == queue.portions_at(place) <= queue.capacity
    }
  } by {
    a_batch_is_its_parts(queue.book, queue.ledger(), at)
  }
}

spec fn portions_placed(parts: [Part], place: Int) -> Int {
  parts.sum(part => if part.place == place { part.portions } else { 0 })
}

// No part of an order is in a later batch than a part of one that came after it for the same item.
pub proof fn nobody_is_overtaken<n>(queue: OrderQueue<n>) {
  claim every earlier: Ticket {
    every later: Ticket {
      if queue.order_for(later) is some(order)
          and queue.order_for(earlier)?.item == order.item
          and earlier.number < later.number {
        queue.place_of(earlier) <= queue.place_of(later)
      }
    }
  }

  claim every earlier in queue.parts() {
    every later in queue.parts() {
      if earlier.item == later.item and 0 < earlier.number < later.number {
        earlier.place <= later.place
      }
    }
  }

  tickets_lead_to_parts(queue.book)
  numbers_follow_the_line(queue.book, queue.ledger())
}

// `room_for` is the room in the batch that `can_join` is about.
pub proof fn room_is_in_the_newest_batch<n>(queue: OrderQueue<n>, order: Order) {
  claim if order.portions >= 1 {
    (order.portions <= queue.room_for(order.item))
      == any ticket: Ticket { queue.can_join(ticket, order) }
  } by {
    joining_is_fair(queue, order)
  }
}

// An order has just one original ticket, so the one that it's served with is `==` to its
// customer's.
pub proof fn original_tickets_match<n>(queue: OrderQueue<n>) {
  claim every a: Ticket {
    every b: Ticket {
      if queue.is_original(a) and queue.is_original(b) and a.number == b.number { a == b }
    }
  }

  unfold queue.book.is_valid()
}
