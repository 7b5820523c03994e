// What a run of steps does to the book, for the calls that add or remove several parts. This is
// proved once for every size.

part of orderqueue

proof fn tickets_lead_to_parts(book: Book) {
  require book.is_valid()
  claim every ticket: Ticket {
    standing = book.standing(ticket)
    last = book.part(book.last_part_of(ticket))
    if book.last_part_of(ticket) == 0 {
      standing == Standing {}
    } else {
      last.is_last
        and last.number == ticket.number
        and standing.portions == book.portions_with(book.last_part_of(ticket))
        and standing.item == last.item
        and standing.customer == last.customer
        and standing.place == last.place
    }
  }
}

proof fn a_ticket_has_its_parts(book: Book, ticket: Ticket) {
  spec standing = book.standing(ticket)

  require book.is_valid(), standing != Standing {}

  claim standing.portions == portions_numbered(book.parts, ticket.number)
  claim any part in book.parts { part.number == ticket.number and part.is_last }
  claim every part in book.parts {
    if part.number == ticket.number {
      part.item == standing.item
        and part.customer == standing.customer
        and part.place <= standing.place
        and part.is_last == (part.place == standing.place)
    }
  }
}

// Adding

proof fn counting_batches(portions: Int, capacity: Capacity, most: Int) {
  spec count = batches_for(portions, capacity)

  require portions >= 0

  claim count >= 0 and (count == 0) == (portions == 0)
  claim (count <= most) == (portions <= most * capacity)
  claim portions == 0 or count == 1 + batches_for(max(portions - capacity, 0), capacity)
}

// Whether the first parts of a new order have been added, and `left` of its portions haven't.
spec fn Book.is_dealing(
  self,
  start: Book,
  ticket: Ticket,
  order: Order,
  left: Int,
  newest: Held,
  capacity: Int,
) -> Bool {
  opaque

  claim if result {
    split = @split(ticket.location.split())
    last = @part(split.last_part)
    ticket.location.is_split()
      and ticket.number == @last_number == last.number
      and split.waiting > 0
      and last.item == order.item
      and last.customer == order.customer
  }

  at = @split(ticket.location.split()).last_part
  last = @part(at)
  ticket.location.is_split()
    and ticket.number == @last_number == start.last_number + 1
    and 0 < @split(ticket.location.split()).waiting == order.portions - left
    and last.item == order.item
    and last.customer == order.customer
    and last.split == ticket.location.split()
    and @is_ticket_for(ticket, at)
    and @has_dealt(start, ticket.number, newest, capacity, left == 0)
    and @changes_only(start, ticket.number)
    and every other: Ticket {
      other.number == ticket.number or @standing(other) == start.standing(other)
    }
}

// Whether this book is `before` with one more part, which is for all of `order`.
spec fn Book.has_added(
  self,
  before: Book,
  index: Int,
  ticket: Ticket,
  order: Order,
  split: Int,
) -> Bool {
  part = @part(index)
  before.can_add(index, part)
    and self == before.with_part(index, part)
    and @is_ticket_for(ticket, index)
    and part.item == order.item
    and part.portions == order.portions
    and part.customer == order.customer
    and part.split == split
}

proof fn dealing_starts(
  start: Book,
  book: Book,
  index: Int,
  ticket: Ticket,
  order: Order,
  first: Order,
  newest: Held,
  capacity: Int,
) {
  spec part = book.part(index)

  require start.is_valid(), part.split > 0, start.split(part.split).waiting == 0
  require book.has_added(start, index, ticket, first, part.split)
  require first.item == order.item, first.customer == order.customer
  require first.portions
    == min(order.portions, if newest.room > 0 { newest.room } else { capacity })
  require if newest.room > 0 {
    part.place == newest.place
  } else {
    every other in start.parts { other.place < part.place }
  }

  claim book.is_dealing(start, ticket, order, order.portions - first.portions, newest, capacity)
}

proof fn dealing_goes_on(
  start: Book,
  before: Book,
  book: Book,
  index: Int,
  ticket: Ticket,
  order: Order,
  left: Int,
  newest: Held,
  capacity: Int,
) {
  spec part = book.part(index)

  require start.is_valid(), before.is_valid()
  require left > 0, before.is_dealing(start, ticket, order, left, newest, capacity)
  require before.can_add(index, part), book == before.with_part(index, part)
  require part.split == ticket.location.split(), part.portions == min(left, capacity)
  require every other in before.parts { other.place < part.place }

  claim book.is_dealing(start, ticket, order, left - part.portions, newest, capacity)

  unfold before.is_dealing(start, ticket, order, left, newest, capacity)
  adding_a_part(before, index, part)
  prove every other in start.parts { other.place < part.place }
  prove book.changes_only(start, ticket.number)
  prove book.has_dealt(start, ticket.number, newest, capacity, left == part.portions)
}

proof fn dealing_ends(
  start: Book,
  book: Book,
  ticket: Ticket,
  order: Order,
  newest: Held,
  capacity: Int,
) {
  spec standing = book.standing(ticket)

  require book.is_valid(), book.is_dealing(start, ticket, order, 0, newest, capacity)

  claim standing.item == order.item and standing.customer == order.customer
  claim standing.portions == order.portions and standing.is_original
  claim book.has_dealt(start, ticket.number, newest, capacity, true)
  claim book.changes_only(start, ticket.number) and every other: Ticket {
    other.number == ticket.number or book.standing(other) == start.standing(other)
  }
}

// Cutting

// Whether an order has lost this many portions off its end, and nothing else has changed.
spec fn Book.has_cut(self, before: Book, number: Int, portions: Int) -> Bool {
  @has_lost(before, number, portions)
    and @changes_only(before, number)
    and @is_cut_from_the_end(before, number)
}

proof fn removing_the_last_part_cuts(book: Book, index: Int, previous: Int) {
  spec part = book.parts[index]

  require book.is_valid(), book.part(index).is_last, 0 <= previous < book.parts.size
  require book.is_next_to_last(previous, index)

  claim book.without_part(index, previous).has_cut(book, part.number, part.portions)

  removing_a_part(book, index, previous)
  an_order_covers_its_part(book, index)
}

proof fn trimming_the_last_part_cuts(book: Book, index: Int, portions: Int) {
  require book.is_valid(), book.part(index).is_last, 0 < portions < book.parts[index].portions
  claim book.with_fewer_portions(index, portions).has_cut(book, book.parts[index].number, portions)

  trimming_a_part(book, index, portions)
}

proof fn cuts_add_up(start: Book, middle: Book, end: Book, number: Int, first: Int, second: Int) {
  require start.is_valid(), middle.is_valid(), number > 0, first >= 0, second >= 0
  require middle.has_cut(start, number, first), end.has_cut(middle, number, second)
  claim end.has_cut(start, number, first + second)
}

proof fn one_number_is_one_order(book: Book, ticket: Ticket) {
  require book.is_valid(), book.standing(ticket) != Standing {}
  claim every other: Ticket {
    if other.number == ticket.number {
      book.standing(other).portions <= book.standing(ticket).portions
    }
  }
}

// Taking

spec fn Book.is_front(self, place: Int) -> Bool {
  place > 0 and every part in @parts { part.number == 0 or place <= part.place }
}

// Whether no part in a batch has a ticket number between these two.
spec fn Book.has_none_between(self, place: Int, low: Int, high: Int) -> Bool {
  every part in @parts { part.place != place or not (low < part.number < high) }
}

// Like `has_served`, but only for the tickets whose numbers are below `next`.
spec fn Book.is_serving(self, before: Book, place: Int, next: Int) -> Bool {
  opaque

  @parts.size == before.parts.size
    and @id == before.id
    and @earlier_tickets == before.earlier_tickets
    and @last_number == before.last_number
    and (every at in 0..@parts.size {
      was = before.parts[at]
      @parts[at] == if was.place == place and was.number < next { Part {} } else { was }
    })
    and (every at in 0..@parts.size {
      if before.parts[at].number >= next { @portions_with(at) == before.portions_with(at) }
    })
    and every ticket: Ticket {
      served = if ticket.number < next { before.portions_in(ticket, place) } else { 0 }
      @standing(ticket) == before.standing(ticket).less(served)
    }
}

proof fn serving_starts(book: Book, place: Int, next: Int) {
  require book.is_valid(), place > 0, book.has_none_between(place, 0, next)
  claim book.is_serving(book, place, next)
}

proof fn serving_skips(before: Book, book: Book, place: Int, done: Int, next: Int) {
  require before.is_valid(), place > 0, done < next, book.is_serving(before, place, done + 1)
  require before.has_none_between(place, done, next)
  claim book.is_serving(before, place, next)
}

proof fn serving_a_part(before: Book, book: Book, index: Int) {
  spec part = before.part(index)
  spec after = book.without_part(index, 0)

  require before.is_valid(), book.is_valid(), before.has(index), before.is_front(part.place)
  require book.is_serving(before, part.place, part.number)

  claim book.part(index) == part and book.portions_with(index) == before.portions_with(index)
  claim book.is_next_to_last(0, index) or not part.is_last
  claim part.is_last == (book.portions_with(index) == part.portions)
  claim after.is_serving(before, part.place, part.number + 1)

  unfold book.is_serving(before, part.place, part.number)
  an_order_covers_its_part(book, index)
  prove book.part(index) == part
  prove book.is_next_to_last(0, index) or not part.is_last
  prove part.is_last == (book.portions_with(index) == part.portions)
  removing_a_part(book, index, 0)
  prove every ticket: Ticket {
    if ticket.number == part.number {
      after.standing(ticket) == book.standing(ticket).less(part.portions)
    }
  }

  prove every ticket: Ticket {
    if ticket.number == part.number and before.standing(ticket) != Standing {} {
      before.portions_in(ticket, part.place) == part.portions
    }
  }
}

proof fn serving_ends(before: Book, book: Book, place: Int, done: Int) {
  require before.is_valid(), before.is_front(place), book.is_serving(before, place, done + 1)
  require before.has_none_between(place, done, before.last_number + 1)
  claim book.has_served(before, place)
    and book.id == before.id
    and book.earlier_tickets == before.earlier_tickets
    and book.last_number == before.last_number
}

proof fn nothing_is_served(book: Book) {
  require book.is_valid()
  claim book.has_served(book, 0)
}

proof fn a_ticket_in_a_batch_has_a_part(book: Book, place: Int) {
  claim every ticket: Ticket {
    if book.portions_in(ticket, place) > 0 {
      any part in book.parts { part.number == ticket.number and part.place == place }
    }
  }
}

// The ticket that a part is served with is its order's.
proof fn a_part_leads_to_its_ticket(book: Book, index: Int, ticket: Ticket) {
  spec part = book.part(index)
  spec standing = book.standing(ticket)

  require book.is_valid(), book.has(index), book.is_ticket_for(ticket, index)

  claim standing.item == part.item and standing.customer == part.customer and standing.is_original
  claim standing.portions == book.portions_with(index) and standing.place >= part.place
  claim book.portions_in(ticket, part.place) == part.portions
}
