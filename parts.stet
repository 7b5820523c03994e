// The steps that the public calls are made of. Each changes one part, and leaves the queue valid.

part of orderqueue

// Puts a part in its item's newest batch if it fits there, or else in a new batch at the back. It
// starts an order if `number` is the next ticket's, and otherwise continues the latest order.
inline fn OrderQueue.add_part<n>(
  edit self,
  order: Order,
  split: SplitId<n>,
  number: TicketNumber,
) -> Ticket {
  spec start = (old self).book
  spec newest = (old self).ledger().newest_batch(order.item)
  spec is_first = start.split(split).waiting == 0
  spec at = number_at(old @spare_records, old @part_count)
  require @part_count < n, 1 <= order.portions <= @capacity
  proved require number == @last_number + Int(is_first),
    @earlier_tickets + number <= Int.max_value(),
    not is_first or split == 0 or @splits.is_next(split)
  proved require if not is_first {
    last = start.part(start.split(split).last_part)
    last.number == @last_number
      and last.item == order.item
      and last.customer == order.customer
      and newest.room == 0
  }

  claim @is_in_the_same_service(old self) and @part_count == old @part_count + 1
  claim @portion_count == old @portion_count + order.portions
  claim @order_count == old @order_count + Int(is_first)
  claim result.number == @last_number == number
  claim @book.has_added(start, at, result, order, split)
  claim if order.portions <= newest.room {
    @book.parts[at].place == newest.place and @room_for(order.item) == newest.room - order.portions
  } else {
    @room_for(order.item) == @capacity - order.portions
      and every other in start.parts { other.place < @book.parts[at].place }
  }

  if n > cached_parts { @prefetch_for_adding(order.item) }

  spec before = @ledger()
  index = spare_at(@spare_records, @part_count)
  proof ledgers.a_free_record_means_a_free_id(before, index)
  proof ledgers.the_total_is_bounded(before)
  proof a_part_can_be_booked(self, split)
  @part_count += 1
  @portion_count += order.portions
  @order_count += Int(number > @last_number)
  @last_number = number

  portions = u32(order.portions)
  if split != no_split { @splits.add_part(split, index, portions) }

  edit record = @records[index]
  record.number = number
  record.customer = order.customer
  record.portions = portions
  record.next = no_record

  slot = @batches.find(order.item)
  entry = @batches.slots[slot]
  record.previous = entry.last_part
  @records[entry.last_part].next = index

  starts_batch = portions > entry.room
  if n <= cached_parts {
    @batches.start_if(starts_batch, slot, order.item, index)
  } else if starts_batch {
    @batches.start_if(true, slot, order.item, index)
    @batches.prefetch_after_start(slot)
    @lookahead.note_start(@batches.slots[slot].id)
  }

  capacity = u32(@capacity)
  @batches.fill(slot, (if starts_batch { capacity } else { entry.room }) - portions, index)
  batch = @batches.slots[slot].id
  @records[index].batch = batch

  // The rest, up to the ticket, only brings the ledger and the book up to date.
  spec held = @batches.model.batches[batch]
  spec after = before.with_part(index, entry.last_part, portions, batch, held)
  proof ledgers.adding_keeps_it_valid(before, index, portions, entry.id, batch, held)
  @kept = proof_only(after.parts)
  prove @ledger() == after
  prove are_kept(@records, @kept)
  prove are_counted(@records, @spare_records, @part_count)

  spec added = Part {
    number,
    item: order.item,
    portions,
    customer: order.customer,
    place: held.place,
    is_last: true,
    batch,
    split,
  }

  proof ledgers.a_search_finds_the_newest_batch(before, entry.id, order.item)
  proof ledgers.a_search_finds_the_newest_batch(after, batch, order.item)
  proof a_new_part_has_room(start, before, index, held.place)
  prove start.can_add(index, added)
  proof adding_keeps_them_agreed(start, before, after, index, added)
  @book = proof_only(start.with_part(index, added))
  proof adding_keeps_it_booked(old self, @contents(), index, added)
  ticket_for(@id, @earlier_tickets, number, split, index, batch)
}

// Removes an order's last part, and returns it. Its batch keeps its position, unless it's left
// empty. The caller passes the order's id, so that canceling a whole order needn't look for one.
inline fn OrderQueue.remove_part<n>(edit self, index: RecordIndex<n>, split: SplitId<n>) -> Order {
  spec start = (old self).book
  spec part = start.parts[index]
  require n > 0
  proved require part.is_last, part.split == split
  claim @is_in_the_same_service(old self) and @last_number == old @last_number
  claim result.item == part.item and result.customer == part.customer
  claim result.portions == part.portions and @portion_count == old @portion_count - part.portions
  claim @order_count == old @order_count - Int(start.portions_with(index) == part.portions)
  claim @part_count == old @part_count - 1 and @book.has_cut(start, part.number, part.portions)

  spec before = @ledger()
  proof the_parts_match(start, before)
  proof ledgers.removing_keeps_it_valid(before, index)
  proof removing_keeps_them_agreed(start, before, index)
  proof a_record_is_booked(@contents(), index)
  proof a_part_can_be_removed(@contents(), index)
  proof removing_the_last_part_cuts(start, index, @records[index].previous)

  record = @records[index]
  free_record(edit @records, edit @spare_records, edit @part_count, index)
  left = @splits.remove_part(split, index, record.portions, record.previous)
  if left == 0 { count_out(edit @order_count) }
  deduct(edit @portion_count, record.portions)

  @book = proof_only(start.without_part(index, record.previous))
  proof removing_keeps_it_booked((old self).contents(), @contents(), index, record.previous)
  proof unfold @contents().are_booked()
  @records[record.previous].next = record.next
  @records[record.next].previous = record.previous
  proof unfold @contents().are_booked()

  proof anchors_lead_to_batches(@batches, record.batch)
  Anchor { slot, first_part } = @batches.anchors[record.batch]
  if first_part == index { @batches.set_first_part(record.batch, record.next) }

  entry = @batches.slots[slot]
  room = entry.room + record.portions
  @batches.fill(
    slot,
    room,
    if entry.last_part == index { record.previous } else { entry.last_part },
  )
  if room == @capacity { @batches.remove(slot, @records[record.previous].batch) }

  @kept = proof_only(before.without_part(index).parts)
  prove @batches.model.batches == before.without_part(index).batches
  prove @ledger() == before.without_part(index)
  record.order_of(entry.item)
}

// Takes some of the portions off an order's last part, but not all.
fn OrderQueue.trim_part<n>(edit self, index: RecordIndex<n>, portions: u32) {
  spec start = (old self).book
  proved require start.parts[index].is_last, 0 < portions < @records[index].portions
  claim @is_in_the_same_service(old self) and @last_number == old @last_number
  claim @order_count == old @order_count and @portion_count == old @portion_count - portions
  claim @part_count == old @part_count and @book.has_cut(start, start.parts[index].number, portions)

  spec before = @ledger()
  proof the_counts_are_nested(start)
  proof ledgers.trimming_keeps_it_valid(before, index, portions)
  proof trimming_keeps_them_agreed(start, before, index, portions)
  proof trimming_a_part(start, index, portions)
  proof trimming_the_last_part_cuts(start, index, portions)
  @records[index].portions -= portions
  @portion_count -= portions
  split = @splits.owner_of(index)
  if split != no_split { @splits.waiting[split] -= portions }

  proof anchors_lead_to_batches(@batches, @records[index].batch)
  slot = @batches.anchors[@records[index].batch].slot
  entry = @batches.slots[slot]
  @batches.fill(slot, entry.room + portions, entry.last_part)

  @kept = proof_only(before.with_fewer_portions(index, portions).parts)
  prove @ledger() == before.with_fewer_portions(index, portions)
  @book = proof_only(start.with_fewer_portions(index, portions))
}
