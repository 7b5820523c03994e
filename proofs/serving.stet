// Why `serve_batch` serves just the front batch's parts, and leaves the queue valid. Throughout,
// `start` is the queue as it was before the call.

part of orderqueue

spec fn OrderQueue.has_a_front<n>(self) -> Bool { @batches.front() != n + 1 }

spec fn OrderQueue.front_id<n>(self) -> Int { @batches.slots[@batches.front()].id }

spec fn OrderQueue.front_batch<n>(self) -> Held { @ledger().batches[@front_id()] }

spec fn OrderQueue.ledger_without_front<n>(self) -> Ledger {
  require @ledger().is_in(@front_batch().last_part, @front_id())

  @ledger().without_batch(@front_id())
}

// Whether some records have been freed since the start, and all the rest agrees with that.
spec fn Contents.follow_from<n>(self, start: OrderQueue<n>) -> Bool {
  only_numbers_differ(@records, start.records)
    and are_counted(@records, @spare_records, @part_count)
    and @part_count - @order_count <= start.part_count - start.order_count
    and @book.is_valid()
    and @are_booked()
}

// Whether the part at `index` is the oldest that's left of the front batch.
spec fn Contents.are_serving<n>(self, start: OrderQueue<n>, index: RecordIndex<n>) -> Bool {
  @follow_from(start)
    and start.ledger().is_in(index, start.front_id())
    and @book.is_serving(start.book, start.front_place(), start.book.parts[index].number)
}

// Whether every part of the front batch has left.
spec fn Contents.have_served<n>(self, start: OrderQueue<n>) -> Bool {
  @follow_from(start)
    and @book.has_served(start.book, start.front_place())
    and @book.id == start.id
    and @book.earlier_tickets == start.earlier_tickets
    and @book.last_number == start.last_number
}

// Whether the front batch's parts with lower numbers have been handed over, and no higher one has.
spec fn has_handed_over_below<n>(start: OrderQueue<n>, number: Int) -> Bool {
  (every hand_over(earlier, _, _, _) returned _ { earlier.number < number })
    and every at in 0..n + 1 {
      if start.book.parts[at].place == start.front_place()
          and start.book.parts[at].number < number {
        any hand_over(served, _, _, _) returned _ { served.number == start.book.parts[at].number }
      }
    }
}

proof fn the_first_part_comes_first<n>(start: OrderQueue<n>) {
  spec id = start.front_id()
  spec first = start.batches.anchors[id].first_part

  require start.has_a_front()

  claim start.batches.shows(start.batches.front(), id) and is_first(start.ledger().batches, id)
  claim 0 <= start.capacity - start.front_batch().room <= start.portion_count
  claim start.contents().are_serving(start, first)
  claim start.book.has_none_between(start.front_place(), 0, start.book.parts[first].number)

  the_front_is_first(start.batches)
  ledgers.a_batch_holds_its_parts(start.ledger(), id)
  the_links_follow_the_tickets(start.book, start.ledger(), id, first)

  // No part of the batch has a lower number, so the book is right to have served none yet.
  serving_starts(start.book, start.front_place(), start.book.parts[first].number)
}

// A part's record gives the right ticket and order to hand over, and that part can be removed.
proof fn a_part_is_due<n>(start: OrderQueue<n>, now: Contents<n>, index: RecordIndex<n>) {
  spec record = now.records[index]
  spec split = now.splits.owner_of(index)
  spec part = start.book.parts[index]

  require start.has_a_front(), now.are_serving(start, index)

  claim index > 0 and now.order_count > 0 and record.number == part.number >= 1
  claim split == part.split and part.batch == start.front_id() > 0
  claim now.book.part(index) == part and record.portions == part.portions
  claim if split != 0 {
    now.splits.can_remove(index, record.portions)
      and now.splits.waiting[split] == now.book.portions_with(index)
  }

  claim every ticket: Ticket {
    if start.book.is_ticket_for(ticket, index) {
      start.is_due(ticket, record.order_of(start.front_batch().item))
        and start.book.standing(ticket).portions
          == if split == 0 { Int(record.portions) } else { now.splits.waiting[split] }
    }
  } by {
    a_part_leads_to_its_ticket(start.book, index, ticket)
  }

  the_front_is_first(start.batches)
  the_links_follow_the_tickets(start.book, start.ledger(), start.front_id(), index)
  serving_a_part(start.book, now.book, index)
  a_part_can_be_removed(now, index)
}

proof fn the_next_part_follows<n>(
  start: OrderQueue<n>,
  before: Contents<n>,
  after: Contents<n>,
  index: RecordIndex<n>,
) {
  spec book = start.book
  spec front = start.front_place()
  spec number = book.parts[index].number
  spec next = before.records[index].next
  spec is_last = index == start.front_batch().last_part

  require start.has_a_front(),
    before.are_serving(start, index),
    after.have_removed(before, index, 0)
  require are_counted(after.records, after.spare_records, after.part_count)

  claim if is_last {
    after.have_served(start) and book.has_none_between(front, number, book.last_number + 1)
  } else {
    after.are_serving(start, next)
      and number < book.parts[next].number
      and book.has_none_between(front, number, book.parts[next].number)
  }

  the_front_is_first(start.batches)
  the_links_follow_the_tickets(book, start.ledger(), start.front_id(), index)
  serving_a_part(book, before.book, index)
  removing_keeps_it_booked(before, after, index, 0)
  if is_last {
    serving_ends(book, after.book, front, number)
  } else {
    serving_skips(book, after.book, front, number, book.parts[next].number)
  }
}

spec fn only_numbers_differ<n>(a: [Record<n>; n + 1], b: [Record<n>; n + 1]) -> Bool {
  every at in 0..n + 1 { a[at] == Record { ..b[at], number: a[at].number } }
}

// Once the front batch's records are free, cutting the link back to them finishes taking it.
proof fn unlinking_finishes_the_batch<n>(
  start: OrderQueue<n>,
  freed: Contents<n>,
  after: Contents<n>,
) {
  spec id = start.front_id()
  spec ledger = start.ledger()
  spec left = start.ledger_without_front()

  require start.has_a_front(), freed.have_served(start)
  require identical(after, Contents { ..freed, records: after.records })
  require {
    next = ledger.parts.get(start.front_batch().last_part)?.next else 0
    every at in 0..n + 1 {
      was = freed.records[at]
      after.records[at] == Record { ..was, previous: if at == next { 0 } else { was.previous } }
    }
  }

  claim ledger.is_in(start.front_batch().last_part, id)
  claim are_kept(after.records, left.parts) and agree(after.book, left)
  claim are_counted(after.records, after.spare_records, after.part_count) and after.are_booked()
  claim total_portions(left.parts)
    == start.portion_count - (start.capacity - start.front_batch().room)

  the_front_is_first(start.batches)
  the_parts_match(start.book, ledger)
  ledgers.taking_keeps_it_valid(ledger, id)
  taking_keeps_them_agreed(start.book, ledger, id, after.book)
  prove every at in 0..n + 1 { after.records[at].number == after.book.parts[at].number }
  prove every at in 0..n + 1 {
    (after.records[at].number == 0) == (not ledger.has(at) or ledger.parts[at].batch == id)
  }
}
