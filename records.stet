// How the queue stores its parts, and frees their places.

part of orderqueue

// A part as it's stored. Records never move, and name their batch by id, so that moving it
// doesn't touch them. All of an item's records are linked by index, oldest first. So each batch is
// a stretch of that list, and the record before that stretch is in the item's previous batch. An
// order's parts are a stretch of it too.
data Record<n> {
  number: Int = 0,  // Its ticket's. This is 0 in a free record.
  customer: Int = 0,
  portions: u32 = 0,
  batch: BatchId<n> = 0,
  previous: RecordIndex<n> = 0,
  next: RecordIndex<n> = 0,
}

fn Record.order_of<n>(self, item: Item) -> Order {
  Order { item, portions: @portions, customer: @customer }
}

fn OrderQueue.part_at<n>(self, index: RecordIndex<n>) -> Order {
  proved require @book.has(index)
  claim result.item == @book.part(index).item and result.customer == @book.part(index).customer

  record = @records[index]
  record.order_of(@batches.slots[@batches.anchors[record.batch].slot].item)
}

fn OrderQueue.batch_for<n, m>(self, entry: Entry<n, m>) -> Batch {
  Batch { item: entry.item, portions: @capacity - entry.room }
}

// Frees a part's place. This can't be a method, since it's called partway through a change, when
// the queue's claims don't hold.
inline fn free_record<n>(
  edit records: [Record<n>; n + 1],
  edit spares: [Spare<n>; n],
  edit part_count: Count<n>,
  index: RecordIndex<n>,
) {
  proved require are_counted(records, spares, part_count), index > 0, records[index].number != 0
  claim are_counted(records, spares, part_count) and part_count == old part_count - 1
  claim records == (old records).with_item_at(index, Record { ..(old records)[index], number: 0 })

  records[index].number = 0
  put_back(edit spares, edit part_count, index)
}
