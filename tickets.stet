// Giving a ticket, and finding the order that one stands for.

part of orderqueue

inline fn OrderQueue.next_number<n>(self) -> TicketNumber {
  if @earlier_tickets + @last_number == Int.max_value() {
    panic("the queue has run out of ticket numbers")
  }

  @last_number + 1
}

// Returns the record of a waiting order's last part.
inline fn OrderQueue.last_part_of<n>(self, ticket: Ticket) -> RecordIndex<n>? {
  spec standing = @book.standing(ticket)
  claim if result is some(index) {
    last = @book.parts[index]
    last.is_last
      and last.number == ticket.number
      and last.split == ticket.location.split()
      and (last.split != 0) == ticket.location.is_split()
      and standing.portions == @book.portions_with(index)
      and standing.portions >= last.portions
      and standing.item == last.item
      and standing.customer == last.customer
      and ticket.queue_id == @id
  } else {
    standing == Standing {}
  }

  proof the_counts_are_nested(@book)
  proof if @book.last_part_of(ticket) != 0 {
    an_order_covers_its_part(@book, @book.last_part_of(ticket))
  }

  if ticket.queue_id != @id or ticket.earlier_tickets != @earlier_tickets { return none }
  (index, split) = match ticket.location.unpack() {
    :whole(record, _) if record <= n => (record, no_split)
    :split(id) if id <= n => (@splits.last_parts[id], id)
    else => return none  // It's from a larger queue with the same id.
  }

  if @records[index].number != ticket.number or @splits.owner_of(index) != split { return none }
  index
}

inline fn ticket_for(
  queue_id: QueueId,
  earlier_tickets: TicketCount,
  number: TicketNumber,
  split: u32,
  index: u32,
  batch: u32,
) -> Ticket {
  location: Location = if split == no_split { :whole(index, batch) } else { :split(split) }
  Ticket { queue_id, earlier_tickets, number, location: location.pack() }
}
