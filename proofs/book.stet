// What a run of steps does to the book, for the calls that add or remove several parts. This is
// proved once for every size.

part of orderqueue

// Adding

proof fn dealing_a_part(
  start: Book,
  book: Book,
  index: Int,
  part: Part,
  open: Held,
  capacity: Int,
) {
  spec after = book.with_part(index, part)

  require start.is_valid(), book.is_valid(), book.can_add(index, part)
  require part.number == start.last_number + 1
  require book.changes_only(start, part.number)
  require book == start or book.has_dealt(start, part.number, open, capacity, false)
  require if book == start and open.room > 0 {
    part.place == open.place
  } else {
    every other in book.parts { other.place < part.place }
  }

  claim after.changes_only(start, part.number)
  claim after.has_dealt(start, part.number, open, capacity, true)
  claim if part.portions == (if book == start and open.room > 0 { open.room } else { capacity }) {
    after.has_dealt(start, part.number, open, capacity, false)
  }

  prove after.parts[index] == part
}

// Cutting

// Whether an order has lost this many portions off its end, and nothing else has changed.
spec fn Book.has_cut(self, before: Book, number: Int, portions: Int) -> Bool {
  @has_lost(before, number, portions)
    and @changes_only(before, number)
    and @is_cut_from_the_end(before, number)
}

proof fn removing_the_last_part_cuts(book: Book, index: Int, previous: Int) {
  spec part = book.parts[index]

  require book.is_valid(), book.part(index).is_last, 0 <= previous < book.parts.size
  require book.is_next_to_last(previous, index)

  claim book.without_part(index, previous).has_cut(book, part.number, part.portions)

  removing_a_part(book, index, previous)
  an_order_covers_its_part(book, index)
}

proof fn trimming_the_last_part_cuts(book: Book, index: Int, portions: Int) {
  require book.is_valid(), book.part(index).is_last, 0 < portions < book.parts[index].portions
  claim book.with_fewer_portions(index, portions).has_cut(book, book.parts[index].number, portions)

  trimming_a_part(book, index, portions)
}

proof fn cuts_add_up(start: Book, middle: Book, end: Book, number: Int, first: Int, second: Int) {
  require start.is_valid(), middle.is_valid(), number > 0, first >= 0, second >= 0
  require middle.has_cut(start, number, first), end.has_cut(middle, number, second)
  claim end.has_cut(start, number, first + second)
}

proof fn one_number_is_one_order(book: Book, ticket: Ticket) {
  require book.is_valid(), book.standing(ticket) != Standing {}
  claim every other: Ticket {
    if other.number == ticket.number {
      book.standing(other).portions <= book.standing(ticket).portions
    }
  }

  unfold book.is_valid()
}

// Taking

spec fn Book.is_front(self, place: Int) -> Bool {
  place > 0 and every part in @parts { part.number == 0 or place <= part.place }
}

// Whether no part in a batch has a ticket number between these two.
spec fn Book.has_none_between(self, place: Int, low: Int, high: Int) -> Bool {
  every part in @parts { part.place != place or not (low < part.number < high) }
}

// Like `has_served`, but only for the tickets whose numbers are below `next`.
spec fn Book.is_serving(self, before: Book, place: Int, next: Int) -> Bool {
  opaque

  @parts.size == before.parts.size
    and @id == before.id
    and (every at in 0..@parts.size {
      was = before.parts[at]
      @parts[at] == if was.place == place and was.number < next { Part {} } else { was }
    })
    and (every at in 0..@parts.size {
      if before.parts[at].number >= next { @portions_with(at) == before.portions_with(at) }
    })
    and every ticket: Ticket {
      served = if ticket.number < next { before.portions_in(ticket, place) } else { 0 }
      @standing(ticket) == before.standing(ticket).less(served)
    }
}

proof fn serving_starts(book: Book, place: Int, next: Int) {
  require book.is_valid(), place > 0, book.has_none_between(place, 0, next)
  claim book.is_serving(book, place, next)
}

proof fn serving_skips(before: Book, book: Book, place: Int, done: Int, next: Int) {
  require before.is_valid(), place > 0, done < next, book.is_serving(before, place, done + 1)
  require before.has_none_between(place, done, next)
  claim book.is_serving(before, place, next)

  unfold book.is_serving(before, place, done + 1)
}

proof fn serving_a_part(before: Book, book: Book, index: Int) {
  spec part = before.part(index)
  spec after = book.without_part(index, 0)

  require before.is_valid(), book.is_valid(), before.has(index), before.is_front(part.place)
  require book.is_serving(before, part.place, part.number)

  claim book.part(index) == part and book.portions_with(index) == before.portions_with(index)
  claim book.is_next_to_last(0, index) or not part.is_last
  claim part.is_last == (book.portions_with(index) == part.portions)
  claim after.is_serving(before, part.place, part.number + 1)

  unfold book.is_serving(before, part.place, part.number)
  unfold before.is_valid()
  an_order_covers_its_part(book, index)
  prove book.part(index) == part
  prove book.is_next_to_last(0, index) or not part.is_last
  prove part.is_last == (book.portions_with(index) == part.portions)
  removing_a_part(book, index, 0)
  prove every ticket: Ticket {
    if ticket.number == part.number {
      after.standing(ticket) == book.standing(ticket).less(part.portions)
    }
  }

  prove every ticket: Ticket {
    if ticket.number == part.number and before.standing(ticket) != Standing {} {
      before.portions_in(ticket, part.place) == part.portions
    }
  }
}

proof fn serving_ends(before: Book, book: Book, place: Int) {
  require before.is_valid(), book.is_serving(before, place, before.last_number + 1)
  claim book.has_served(before, place)

  unfold book.is_serving(before, place, before.last_number + 1)
}

// The ticket that a part is served with is its order's.
proof fn a_part_leads_to_its_ticket(book: Book, index: Int, ticket: Ticket) {
  spec part = book.part(index)
  spec standing = book.standing(ticket)

  require book.is_valid(), book.has(index), book.is_ticket_for(ticket, index)

  claim standing.item == part.item and standing.customer == part.customer and standing.is_original
  claim standing.portions == book.portions_with(index) and standing.place >= part.place
  claim book.portions_in(ticket, part.place) == part.portions

  unfold book.is_valid()
}
