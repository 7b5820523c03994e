// What's true of the queue between calls, in terms of its ledger and its book.

part of orderqueue

spec fn OrderQueue.ledger<n>(self) -> Ledger {
  Ledger { parts: @kept, batches: @batches.model.batches, capacity: @capacity }
}

spec fn Record.kept<n>(self, rank: Int) -> Kept {
  Kept { rank, portions: @portions, batch: @batch, previous: @previous, next: @next }
}

spec fn are_kept<n>(records: [Record<n>; n + 1], kept: [Kept]) -> Bool {
  kept.size == n + 1 and every at in 0..n + 1 {
    kept[at] == records[at].kept(kept[at].rank)
      and (kept[at].rank == 0) == (records[at].number == 0)
  }
}

// Each record is either counted as in use, or is on the stack of spares just once.
spec fn are_counted<n>(records: [Record<n>; n + 1], spares: [Spare<n>; n], count: Int) -> Bool {
  count == records.count(record => record.number != 0)
    and has_no_repeats(spares, count)
    and every at in count..n { records[number_at(spares, at)].number == 0 }
}

// The records, the split orders and the counts are just as the book has them.
spec fn are_booked<n>(
  records: [Record<n>; n + 1],
  splits: Splits<n>,
  part_count: Int,
  order_count: Int,
  book: Book,
) -> Bool {
  opaque

  claim if result {
    book.parts.size == n + 1
      and part_count == book.part_count()
      and order_count == book.order_count()
  }

  book.parts.size == n + 1
    and book.splits.size == n + 1
    and part_count == book.part_count()
    and order_count == book.order_count()
    and splits.has_spares()
    and splits.size == book.split_count()
    and (every at in 0..n + 1 {
      book.parts[at].number == records[at].number
        and book.parts[at].split == splits.owners[at]
        and if records[at].number != 0 {
          book.parts[at].customer == records[at].customer
            and book.parts[at].portions == records[at].portions
            and book.parts[at].batch == records[at].batch
        }
    })
    and every id in 0..n + 1 {
      book.splits[id] == Split { waiting: splits.waiting[id], last_part: splits.last_parts[id] }
    }
}

proof fn a_blank_queue_is_valid<n>(id: QueueId, capacity: Capacity, hasher: items.Hasher) {
  spec table = TableFor<n> { hasher }
  spec records = [Record<n> {}; n + 1]
  spec blank = Ledger { parts: blank_parts(n), batches: table.model.batches, capacity }

  claim table.is_valid() and blank.is_valid() and total_portions(blank.parts) == 0
  claim are_kept(records, blank.parts) and are_counted(records, [0; n], 0)
  claim are_booked(records, Splits<n> {}, 0, 0, Book.empty(id, n))
    and agree(Book.empty(id, n), blank)

  a_blank_table_is_valid(table)
  ledgers.an_empty_one_is_valid(blank)
}

proof fn a_record_is_booked<n>(
  records: [Record<n>; n + 1],
  splits: Splits<n>,
  part_count: Int,
  order_count: Int,
  book: Book,
  index: RecordIndex<n>,
) {
  spec part = book.part(index)

  require book.is_valid(),
    book.has(index),
    are_booked(records, splits, part_count, order_count, book)

  claim records[index].number == part.number and records[index].customer == part.customer
  claim records[index].portions == part.portions and records[index].batch == part.batch
  claim splits.owner_of(index) == part.split
}

// Each split order has a part, so a free place means a free id.
proof fn a_split_id_is_free<n>(queue: OrderQueue<n>) {
  require queue.part_count < n
  claim queue.splits.size < n
    and queue.book.split(number_at(queue.splits.spare_ids, queue.splits.size)).waiting == 0

  unfold are_booked(queue.records, queue.splits, queue.part_count, queue.order_count, queue.book)
  the_counts_are_nested(queue.book)
}

proof fn a_part_can_be_booked<n>(queue: OrderQueue<n>, split: SplitId<n>) {
  spec waiting = queue.splits.waiting[split]

  claim queue.splits.has_spares() and queue.order_count <= queue.part_count
  claim waiting == queue.book.split(split).waiting and waiting <= (n + 1) * (1 << 32)
}

proof fn adding_keeps_it_booked<n>(
  queue: OrderQueue<n>,
  records: [Record<n>; n + 1],
  splits: Splits<n>,
  index: RecordIndex<n>,
  part: Part,
) {
  spec waiting = queue.book.split(part.split).waiting
  spec order_count = queue.order_count + Int(waiting == 0)

  require queue.book.can_add(index, part)
  require records[index].number == part.number, records[index].customer == part.customer
  require records[index].portions == part.portions, records[index].batch == part.batch
  require every at in 0..n + 1 {
    at == index or records[at] == Record { ..queue.records[at], next: records[at].next }
  }

  require if part.split == 0 {
    splits == queue.splits
  } else {
    splits.has_added(queue.splits, part.split, index, part.portions)
  }

  claim are_booked(
    records,
    splits,
    queue.part_count + 1,
    order_count,
    queue.book.with_part(index, part),
  )

  unfold are_booked(queue.records, queue.splits, queue.part_count, queue.order_count, queue.book)
  adding_a_part(queue.book, index, part)
}

spec fn only_numbers_differ<n>(a: [Record<n>; n + 1], b: [Record<n>; n + 1]) -> Bool {
  every at in 0..n + 1 { a[at] == Record { ..b[at], number: a[at].number } }
}

// Once the front batch's records are free, cutting the link back to them finishes taking it.
proof fn taking_keeps_the_records<n>(
  queue: OrderQueue<n>,
  id: Int,
  freed: [Record<n>; n + 1],
  records: [Record<n>; n + 1],
  spares: [Spare<n>; n],
  splits: Splits<n>,
  part_count: Int,
  order_count: Int,
  book: Book,
) {
  spec ledger = queue.ledger()

  require is_first(ledger.batches, id), book.has_served(queue.book, ledger.batches[id].place)
  require only_numbers_differ(freed, queue.records), are_counted(freed, spares, part_count)
  require are_booked(freed, splits, part_count, order_count, book)
  require {
    next = ledger.parts.get(ledger.batches[id].last_part)?.next else 0
    every at in 0..n + 1 {
      records[at]
        == Record { ..freed[at], previous: if at == next { 0 } else { freed[at].previous } }
    }
  }

  claim are_kept(records, ledger.without_batch(id).parts)
    and are_counted(records, spares, part_count)
  claim are_booked(records, splits, part_count, order_count, book)

  the_parts_match(queue.book, ledger)
  prove every at in 0..n + 1 {
    (records[at].number == 0) == (not ledger.has(at) or ledger.parts[at].batch == id)
  }
}

// Every waiting part belongs to an order that has a ticket.
proof fn a_part_has_a_ticket<n>(queue: OrderQueue<n>, index: RecordIndex<n>) {
  spec part = queue.book.parts[index]

  require part.number != 0

  claim any ticket: Ticket {
    ticket.number == part.number
      and queue.is_original(ticket)
      and queue.book.standing(ticket).item == part.item
      and queue.place_of(ticket) >= part.place
  }

  a_record_is_booked(
    queue.records, queue.splits, queue.part_count, queue.order_count, queue.book, index,
  )
  record = queue.records[index]
  split = queue.splits.owner_of(index)
  ticket = ticket_for(queue.id, queue.earlier_tickets, record.number, split, index, record.batch)
  a_part_leads_to_its_ticket(queue.book, index, ticket)
}

// The batch that adding finds in the table is the one that `can_join` is about.
proof fn joining_is_fair<n>(queue: OrderQueue<n>, order: Order) {
  spec newest = queue.ledger().newest_batch(order.item)
  spec fits = order.portions <= newest.room

  require order.portions >= 1

  claim every ticket: Ticket {
    if queue.can_join(ticket, order) { fits and queue.place_of(ticket) == newest.place }
  }

  claim if fits {
    any ticket: Ticket { queue.can_join(ticket, order) }
  }

  the_book_shows_the_newest_batch(queue.book, queue.ledger(), order.item)
  if newest.place != 0 { a_part_has_a_ticket(queue, u32(newest.last_part)) }
}
