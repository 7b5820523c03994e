// Which parts make up which order, as proofs see it, and what adding or removing a part does to
// each ticket. It has no links. None of this is compiled, and it's proved once for every size.

part of orderqueue

// What one of a queue's places holds. An empty one has all the defaults.
pub spec data Part {
  number: Int = 0,  // Its order's ticket number.
  item: Item = Item { dish: 0 },
  portions: Int = 0,
  customer: Int = 0,
  place: Int = 0,  // Where its batch is in the line, as for `place_of`.
  is_last: Bool = false,
  batch: Int = 0,
  split: Int = 0,
}

spec data Split { waiting: Int = 0, last_part: Int = 0 }

spec data Book {
  id: QueueId,
  earlier_tickets: Int,
  parts: List<Part>,
  splits: List<Split>,
  last_number: Int,
}

// What a ticket stands for. One that isn't waiting has all the defaults.
spec data Standing {
  item: Item = Item { dish: 0 },
  portions: Int = 0,
  customer: Int = 0,
  place: Int = 0,
  is_original: Bool = false,
}

spec fn Book.part(self, at: Int) -> Part {
  if 0 <= at < @parts.size { @parts[at] } else { Part {} }
}

spec fn Book.split(self, id: Int) -> Split {
  if 0 <= id < @splits.size { @splits[id] } else { Split {} }
}

spec fn Book.has(self, at: Int) -> Bool { @part(at).number != 0 }

spec fn Book.part_count(self) -> Int { @parts.count(part => part.number != 0) }

spec fn Book.order_count(self) -> Int { @parts.count(part => part.is_last) }

spec fn Book.split_count(self) -> Int { @parts.count(part => part.is_last and part.split != 0) }

spec fn split_portions(parts: [Part], id: Int) -> Int {
  parts.sum(part => if part.split == id { part.portions } else { 0 })
}

// The portions of the waiting order that has a part at this index.
spec fn Book.portions_with(self, at: Int) -> Int {
  if @part(at).split == 0 { @part(at).portions } else { @split(@part(at).split).waiting }
}

spec fn Book.is_service_of(self, ticket: Ticket) -> Bool {
  ticket.queue_id == @id and ticket.earlier_tickets == @earlier_tickets
}

// The index of a ticket's last part, or 0 if it isn't waiting.
spec fn Book.last_part_of(self, ticket: Ticket) -> Int {
  split = ticket.location.split()
  at = if ticket.location.is_split() { @split(split).last_part } else { ticket.location.record() }
  is_ours = @is_service_of(ticket) and @part(at).number == ticket.number
  if is_ours and @part(at).split == split { at } else { 0 }
}

spec fn Book.standing(self, ticket: Ticket) -> Standing {
  opaque

  claim @is_service_of(ticket) or result == Standing {}
  claim if @is_valid() and result != Standing {} {
    0 < result.portions <= @parts.size * (1 << 32) and result.place > 0
  } by {
    an_order_covers_its_part(self, @last_part_of(ticket))
  }

  at = @last_part_of(ticket)
  if at == 0 { return Standing {} }
  Part { item, customer, place, .. } = @part(at)
  is_original = @is_ticket_for(ticket, at)
  Standing { item, portions: @portions_with(at), customer, place, is_original }
}

spec fn Standing.less(self, portions: Int) -> Standing {
  if portions >= @portions {
    Standing {}
  } else {
    Standing { ..self, portions: @portions - portions }
  }
}

// The portions that a ticket has in the batch with this place.
spec fn Book.portions_in(self, ticket: Ticket, place: Int) -> Int {
  opaque

  if @standing(ticket) == Standing {} { return 0 }
  @parts.first_where(part => part.number == ticket.number and part.place == place)?.portions else 0
}

// Whether this is the ticket that was given for the order that has a part at this index.
spec fn Book.is_ticket_for(self, ticket: Ticket, at: Int) -> Bool {
  Part { number, batch, split, .. } = @part(at)
  @is_service_of(ticket)
    and ticket.number == number
    and if split == 0 {
      ticket.location.record() == at and ticket.location.batch() == batch
    } else {
      ticket.location.split() == split and ticket.location.is_split()
    }
}

spec fn Book.is_valid(self) -> Bool {
  opaque

  claim if result { @is_filed() and @order_count() <= @part_count() }

  @is_filed() and @is_grouped() and @adds_up()
}

// Each split order knows its last part.
spec fn Book.is_filed(self) -> Bool {
  @parts.size == @splits.size
    and @parts.size > 0
    and @last_number >= 0
    and @parts[0] == Part {}
    and @splits[0] == Split {}
    and (every at in 0..@parts.size {
      part = @parts[at]
      last = @split(part.split).last_part
      part == Part {}
        or (1 <= part.number <= @last_number
          and 1 <= part.portions < 1 << 32
          and part.place > 0
          and part.batch > 0
          and 0 <= part.split < @splits.size
          and part.is_last == (part.split == 0 or last == at)
          and if part.split != 0 {
            @part(last).number == part.number and @part(last).place >= part.place
          })
    })
    and every id in 1..@splits.size {
      @splits[id] == Split {}
        or (@splits[id].waiting > 0 and @part(@splits[id].last_part).split == id)
    }
}

// Only a split order has several parts, and each is in a batch of its own.
spec fn Book.is_grouped(self) -> Bool {
  every a in 0..@parts.size {
    every b in 0..@parts.size {
      if a != b and @has(a) and @parts[a].number == @parts[b].number {
        @parts[a].split != 0
          and @parts[a].split == @parts[b].split
          and @parts[a].item == @parts[b].item
          and @parts[a].customer == @parts[b].customer
          and @parts[a].place != @parts[b].place
      }
    }
  }
}

spec fn Book.adds_up(self) -> Bool {
  every id in 1..@splits.size { @splits[id].waiting == split_portions(@parts, id) }
}

spec fn Book.empty(id: QueueId, n: Int) -> Book {
  opaque

  require n >= 0
  claim result.is_valid() and result.parts.size == n + 1
  claim result.id == id and result.earlier_tickets == 0 and result.last_number == 0
  claim result.part_count() == 0 and result.order_count() == 0 and result.split_count() == 0
  claim every part in result.parts { part == Part {} }
  claim every split in result.splits { split == Split {} }

  Book {
    id,
    earlier_tickets: 0,
    parts: range_list(0, n + 1).map(_ => Part {}),
    splits: range_list(0, n + 1).map(_ => Split {}),
    last_number: 0,
  }
}

proof fn the_counts_are_nested(book: Book) {
  require book.is_valid()
  claim 0 <= book.split_count() <= book.order_count() <= book.part_count()
  claim every at in 0..book.parts.size {
    if book.has(at) {
      book.order_count() > 0 and if book.parts[at].split != 0 { book.split_count() > 0 }
    }
  }
}

// An order's portions are just one part's exactly when that's its only part.
proof fn an_order_covers_its_part(book: Book, index: Int) {
  spec part = book.part(index)

  require book.is_valid(), book.has(index)

  claim part.portions <= book.portions_with(index) <= book.parts.size * (1 << 32)
  claim (book.portions_with(index) == part.portions)
    == every at in 0..book.parts.size { at == index or book.parts[at].number != part.number }
}

// Adding

spec fn Book.with_part(self, index: Int, part: Part) -> Book {
  if not (0 <= index < @parts.size and 0 <= part.split < @splits.size) { return self }
  if not (0 <= @splits[part.split].last_part < @parts.size) { return self }

  Split { waiting, last_part } = @splits[part.split]
  split = Split { waiting: waiting + part.portions, last_part: index }
  Book {
    ..self,
    parts: @parts
      .with_item_at(last_part, Part { ..@parts[last_part], is_last: false })
      .with_item_at(index, part),
    splits: if part.split == 0 { @splits } else { @splits.with_item_at(part.split, split) },
    last_number: part.number,
  }
}

// Whether a part starts the next order, or else goes behind the last part of the latest.
spec fn Book.can_add(self, index: Int, part: Part) -> Bool {
  last = @part(@split(part.split).last_part)
  0 < index < @parts.size
    and not @has(index)
    and 1 <= part.portions < 1 << 32
    and part.place > 0
    and part.batch > 0
    and part.is_last
    and 0 <= part.split < @splits.size
    and if @split(part.split).waiting == 0 {
      part.number == @last_number + 1
    } else {
      part.number == last.number == @last_number
        and part.item == last.item
        and part.customer == last.customer
        and part.place > last.place
    }
}

proof fn adding_a_part(book: Book, index: Int, part: Part) {
  spec after = book.with_part(index, part)
  spec waiting = book.split(part.split).waiting

  require book.is_valid(), book.can_add(index, part)

  claim after.is_valid() and after.part_count() == book.part_count() + 1
  claim after.order_count() == book.order_count() + Int(waiting == 0)
  claim after.split_count() == book.split_count() + Int(waiting == 0 and part.split != 0)
  claim every ticket: Ticket {
    if ticket.number != part.number { after.standing(ticket) == book.standing(ticket) }
  }

  claim every ticket: Ticket {
    if after.is_ticket_for(ticket, index) {
      after.standing(ticket) == Standing {
        item: part.item,
        portions: waiting + part.portions,
        customer: part.customer,
        place: part.place,
        is_original: true,
      }
    }
  }

  unfold book.is_valid()
  prove after.is_filed()
  prove after.is_grouped()
  prove after.adds_up()
}

// Removing

// `previous` becomes the order's last part, if this one was and there are others.
spec fn Book.without_part(self, index: Int, previous: Int) -> Book {
  if not (0 <= index < @parts.size and 0 <= previous < @parts.size) { return self }
  if not (0 <= @parts[index].split < @splits.size) { return self }

  part = @parts[index]
  waiting = @portions_with(index) - part.portions
  hands_on = waiting > 0 and part.is_last
  last_part = if hands_on { previous } else { @splits[part.split].last_part }
  heir = if hands_on { Part { ..@parts[previous], is_last: true } } else { @parts[previous] }
  split = if waiting == 0 { Split {} } else { Split { waiting, last_part } }
  Book {
    ..self,
    parts: @parts.with_item_at(previous, heir).with_item_at(index, Part {}),
    splits: @splits.with_item_at(part.split, split),
  }
}

// Whether `previous` is the order's part from just before its last, if it has others.
spec fn Book.is_next_to_last(self, previous: Int, last: Int) -> Bool {
  every at in 0..@parts.size {
    if at != last and @parts[at].number == @part(last).number {
      previous != last
        and @part(previous).number == @part(last).number
        and @parts[at].place <= @part(previous).place
    }
  }
}

// Whether the order with this number has lost that many portions, and no other has changed. If
// that's not all of them, its tickets still stand for it.
spec fn Book.has_lost(self, before: Book, number: Int, portions: Int) -> Bool {
  every ticket: Ticket {
    was = before.standing(ticket)
    now = @standing(ticket)
    if ticket.number != number or was == Standing {} {
      now == was
    } else if was.portions <= portions {
      now == Standing {}
    } else {
      now == Standing { ..was, portions: was.portions - portions, place: now.place }
    }
  }
}

proof fn removing_a_part(book: Book, index: Int, previous: Int) {
  spec part = book.parts[index]
  spec after = book.without_part(index, previous)
  spec is_all = book.portions_with(index) == part.portions

  require book.is_valid(), book.has(index), 0 <= previous < book.parts.size
  require if part.is_last { book.is_next_to_last(previous, index) }

  claim after.is_valid() and after.part_count() == book.part_count() - 1
  claim after.order_count() == book.order_count() - Int(is_all)
  claim after.split_count() == book.split_count() - Int(is_all and part.split != 0)
  claim after.has_lost(book, part.number, part.portions)

  unfold book.is_valid()
  an_order_covers_its_part(book, index)
  prove after.is_filed()
  prove after.is_grouped()
  prove after.adds_up()
}

spec fn Book.with_fewer_portions(self, index: Int, portions: Int) -> Book {
  require 0 <= index < @parts.size, 0 <= @parts[index].split < @splits.size

  part = @parts[index]
  split = Split { ..@splits[part.split], waiting: @splits[part.split].waiting - portions }
  Book {
    ..self,
    parts: @parts.with_item_at(index, Part { ..part, portions: part.portions - portions }),
    splits: if part.split == 0 { @splits } else { @splits.with_item_at(part.split, split) },
  }
}

proof fn trimming_a_part(book: Book, index: Int, portions: Int) {
  spec after = book.with_fewer_portions(index, portions)

  require book.is_valid(), book.has(index), 0 < portions < book.parts[index].portions

  claim after.is_valid() and after.part_count() == book.part_count()
  claim after.order_count() == book.order_count() and after.split_count() == book.split_count()
  claim after.has_lost(book, book.parts[index].number, portions)

  unfold book.is_valid()
  an_order_covers_its_part(book, index)
  prove after.is_filed()
  prove after.is_grouped()
  prove after.adds_up()
}

// Starting a service

spec fn Book.with_new_service(self, earlier_tickets: Int) -> Book {
  Book { ..self, earlier_tickets, last_number: 0 }
}

proof fn renumbering_an_empty_book(book: Book, earlier_tickets: Int) {
  spec after = book.with_new_service(earlier_tickets)

  require book.is_valid(), book.order_count() == 0

  claim after.is_valid()
  claim every ticket: Ticket { after.standing(ticket) == book.standing(ticket) }
}
