// What's true of the queue between calls, in terms of its ledger and its book.

part of orderqueue

spec fn OrderQueue.ledger<n>(self) -> Ledger {
  Ledger { parts: @kept, batches: @batches.model.batches, capacity: @capacity }
}

spec fn Record.kept<n>(self, rank: Int) -> Kept {
  Kept { rank, portions: @portions, batch: @batch, previous: @previous, next: @next }
}

spec fn are_kept<n>(records: [Record<n>; n + 1], kept: [Kept]) -> Bool {
  kept.size == n + 1 and every at in 0..n + 1 {
    kept[at] == records[at].kept(kept[at].rank)
      and (kept[at].rank == 0) == (records[at].number == 0)
  }
}

// Each record is either counted as in use, or is on the stack of spares just once.
spec fn are_counted<n>(records: [Record<n>; n + 1], spares: [Spare<n>; n], count: Int) -> Bool {
  count == records.count(record => record.number != 0)
    and has_no_repeats(spares, count)
    and every at in count..n { records[number_at(spares, at)].number == 0 }
}

// The fields that change with each part. Partway through a call, the queue's own claims don't hold,
// so a lemma can't be given the queue. It's given these instead.
spec data Contents<n> {
  records: [Record<n>; n + 1],
  spare_records: [Spare<n>; n],
  splits: Splits<n>,
  part_count: Int,
  order_count: Int,
  book: Book,
}

spec fn OrderQueue.contents<n>(self) -> Contents<n> {
  Contents<n> {
    records: @records,
    spare_records: @spare_records,
    splits: @splits,
    part_count: @part_count,
    order_count: @order_count,
    book: @book,
  }
}

// The records, the split orders and the counts are just as the book has them.
spec fn Contents.are_booked<n>(self) -> Bool {
  opaque

  claim if result {
    @book.parts.size == n + 1
      and @part_count == @book.part_count()
      and @order_count == @book.order_count()
  }

  @book.parts.size == n + 1
    and @book.splits.size == n + 1
    and @part_count == @book.part_count()
    and @order_count == @book.order_count()
    and @splits.has_spares()
    and @splits.size == @book.split_count()
    and (every at in 0..n + 1 {
      @book.parts[at].number == @records[at].number
        and @book.parts[at].split == @splits.owners[at]
        and if @records[at].number != 0 {
          @book.parts[at].customer == @records[at].customer
            and @book.parts[at].portions == @records[at].portions
            and @book.parts[at].batch == @records[at].batch
        }
    })
    and every id in 0..n + 1 {
      @book.splits[id] == Split { waiting: @splits.waiting[id], last_part: @splits.last_parts[id] }
    }
}

proof fn a_blank_queue_is_valid<n>(id: QueueId, capacity: Capacity, hasher: items.Hasher) {
  spec table = TableFor<n> { hasher }
  spec records = [Record<n> {}; n + 1]
  spec blank = Ledger { parts: blank_parts(n), batches: table.model.batches, capacity }
  spec contents = Contents<n> {
    records,
    spare_records: [0; n],
    splits: Splits<n> {},
    part_count: 0,
    order_count: 0,
    book: Book.empty(id, n),
  }

  claim table.is_valid() and blank.is_valid() and total_portions(blank.parts) == 0
  claim are_kept(records, blank.parts) and are_counted(records, [0; n], 0)
  claim contents.are_booked() and agree(contents.book, blank)

  a_blank_table_is_valid(table)
  ledgers.an_empty_one_is_valid(blank)
}

proof fn a_record_is_booked<n>(contents: Contents<n>, index: RecordIndex<n>) {
  spec part = contents.book.part(index)
  spec record = contents.records[index]

  require contents.book.is_valid(), contents.book.has(index), contents.are_booked()

  claim record.number == part.number and record.customer == part.customer
  claim record.portions == part.portions and record.batch == part.batch
  claim contents.splits.owner_of(index) == part.split
}

// Each split order has a part, so a free place means a free id.
proof fn a_split_id_is_free<n>(queue: OrderQueue<n>) {
  require queue.part_count < n
  claim queue.splits.size < n
    and queue.book.split(number_at(queue.splits.spare_ids, queue.splits.size)).waiting == 0

  unfold queue.contents().are_booked()
  the_counts_are_nested(queue.book)
}

proof fn a_part_can_be_booked<n>(queue: OrderQueue<n>, split: SplitId<n>) {
  spec waiting = queue.splits.waiting[split]

  claim queue.splits.has_spares() and queue.order_count <= queue.part_count
  claim waiting == queue.book.split(split).waiting and waiting <= (n + 1) * (1 << 32)
}

proof fn adding_keeps_it_booked<n>(
  queue: OrderQueue<n>,
  after: Contents<n>,
  index: RecordIndex<n>,
  part: Part,
) {
  spec record = after.records[index]

  require queue.book.can_add(index, part), identical(after.book, queue.book.with_part(index, part))
  require after.part_count == queue.part_count + 1
  require after.order_count == queue.order_count + Int(queue.book.split(part.split).waiting == 0)
  require record.number == part.number, record.customer == part.customer
  require record.portions == part.portions, record.batch == part.batch
  require every at in 0..n + 1 {
    at == index or after.records[at] == Record { ..queue.records[at], next: after.records[at].next }
  }

  require if part.split == 0 {
    after.splits == queue.splits
  } else {
    after.splits.has_added(queue.splits, part.split, index, part.portions)
  }

  claim after.are_booked()

  unfold queue.contents().are_booked()
  adding_a_part(queue.book, index, part)
}

// What the code that removes a part needs to know first.
proof fn a_part_can_be_removed<n>(contents: Contents<n>, index: RecordIndex<n>) {
  spec part = contents.book.part(index)

  require contents.book.is_valid(), contents.book.has(index), contents.are_booked()

  claim index > 0 and contents.order_count > 0
  claim if part.split != 0 {
    contents.splits.can_remove(index, part.portions)
      and contents.splits.owners[index] == part.split
      and contents.splits.waiting[part.split] == contents.book.portions_with(index)
  }
}

// Whether these are `before` with one part's record freed, and that part taken off its order.
spec fn Contents.have_removed<n>(
  self,
  before: Contents<n>,
  index: RecordIndex<n>,
  previous: RecordIndex<n>,
) -> Bool {
  part = before.book.part(index)
  identical(@book, before.book.without_part(index, previous))
    and @records
      == before.records.with_item_at(index, Record { ..before.records[index], number: 0 })
    and @part_count == before.part_count - 1
    and @order_count == before.order_count - Int(before.book.portions_with(index) == part.portions)
    and if part.split == 0 {
      identical(@splits, before.splits)
    } else {
      @splits.has_removed(before.splits, index, part.portions, previous)
    }
}

proof fn removing_keeps_it_booked<n>(
  before: Contents<n>,
  after: Contents<n>,
  index: RecordIndex<n>,
  previous: RecordIndex<n>,
) {
  require before.book.is_valid(), before.book.has(index), before.are_booked()
  require not before.book.part(index).is_last or before.book.is_next_to_last(previous, index)
  require after.have_removed(before, index, previous)
  claim after.book.is_valid() and after.are_booked()

  unfold before.are_booked()
  the_counts_are_nested(before.book)
  an_order_covers_its_part(before.book, index)
  removing_a_part(before.book, index, previous)
  unfold after.are_booked()
}

// Whether all that has happened since `start` is a cut of one order by `canceled` portions.
spec fn OrderQueue.has_cut_so_far<n>(
  self,
  start: OrderQueue<n>,
  ticket: Ticket,
  canceled: Int,
) -> Bool {
  waiting = start.book.standing(ticket).portions
  @is_in_the_same_service(start)
    and @last_number == start.last_number
    and (canceled != 0 or identical(self, start))
    and @book.standing(ticket).portions == waiting - canceled
    and @portion_count == start.portion_count - canceled
    and @order_count == start.order_count - Int(0 < canceled == waiting)
    and @part_count - @order_count <= start.part_count - start.order_count
    and @book.has_cut(start.book, ticket.number, canceled)
}

// Every waiting part belongs to an order that has a ticket.
proof fn a_part_has_a_ticket<n>(queue: OrderQueue<n>, index: RecordIndex<n>) {
  spec part = queue.book.parts[index]

  require part.number != 0

  claim any ticket: Ticket {
    ticket.number == part.number
      and queue.is_original(ticket)
      and queue.book.standing(ticket).item == part.item
      and queue.place_of(ticket) >= part.place
  }

  a_record_is_booked(queue.contents(), index)
  record = queue.records[index]
  split = queue.splits.owner_of(index)
  ticket = ticket_for(queue.id, queue.earlier_tickets, record.number, split, index, record.batch)
  a_part_leads_to_its_ticket(queue.book, index, ticket)
}

// The batch that adding finds in the table is the one that `can_join` is about.
proof fn joining_is_fair<n>(queue: OrderQueue<n>, order: Order) {
  spec newest = queue.ledger().newest_batch(order.item)
  spec fits = order.portions <= newest.room

  require order.portions >= 1

  claim every ticket: Ticket {
    if queue.can_join(ticket, order) { fits and queue.place_of(ticket) == newest.place }
  }

  claim if fits {
    any ticket: Ticket { queue.can_join(ticket, order) }
  }

  the_book_shows_the_newest_batch(queue.book, queue.ledger(), order.item)
  if newest.place != 0 { a_part_has_a_ticket(queue, u32(newest.last_part)) }
}
