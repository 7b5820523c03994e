// What's true of the queue between calls, in terms of its ledger.

part of orderqueue

spec fn OrderQueue.ledger<n>(self) -> Ledger {
  Ledger { orders: @kept, batches: @batches.model.batches, capacity: @capacity }
}

spec fn Record.kept<n>(self, rank: Int) -> Kept {
  Kept { rank, portions: @portions, batch: @batch, previous: @previous, next: @next }
}

spec fn are_kept<n>(records: [Record<n>; n + 1], kept: [Kept]) -> Bool {
  kept.size == n + 1 and every at in 0..n + 1 {
    kept[at] == records[at].kept(kept[at].rank)
      and (kept[at].rank == 0) == (records[at].number == 0)
  }
}

// Each record is either counted as in use, or is on the stack of spares just once.
spec fn are_counted<n>(records: [Record<n>; n + 1], spares: [Spare<n>; n], count: Int) -> Bool {
  count == records.count(record => record.number != 0)
    and has_no_repeats(spares, count)
    and every at in count..n { records[number_at(spares, at)].number == 0 }
}

proof fn a_blank_queue_is_valid<n>(capacity: Capacity, hasher: items.Hasher) {
  spec table = BatchTable<n> { hasher }
  spec records = [Record<n> {}; n + 1]
  spec blank = Ledger { orders: blank_orders(n), batches: table.model.batches, capacity }

  claim table.is_valid() and blank.is_valid() and total_portions(blank.orders) == 0
  claim are_kept(records, blank.orders) and are_counted(records, [0; n], 0)

  a_blank_table_is_valid(table)
  ledgers.an_empty_one_is_valid(blank)
}

// The batch that `add` finds in the table is the one that `can_join` is about.
proof fn joining_is_fair<n>(queue: OrderQueue<n>, order: Order, open: BatchId<n>) {
  spec batch = queue.batches.model.batches[open]
  spec fits = open != 0 and order.portions <= batch.room

  require is_newest_for(queue.batches.model.batches, open, order.item)

  claim every ticket: Ticket {
    if queue.can_join(ticket, order) { fits and queue.place_of(ticket) == batch.place }
  }

  claim if fits {
    any ticket: Ticket { queue.can_join(ticket, order) }
  }

  if open != 0 {
    ledgers.a_batch_holds_its_orders(queue.ledger(), open)
    last = Ticket {
      queue_id: queue.id,
      number: queue.records[batch.last_order].number,
      index: u32(batch.last_order),
      batch: open,
    }

    prove queue.order_for(last)?.item == order.item and queue.place_of(last) == batch.place
  }
}
