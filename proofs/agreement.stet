// The book and the ledger describe the same parts. This is proved once for every size.

part of orderqueue

spec fn agree(book: Book, ledger: Ledger) -> Bool {
  opaque

  claim if result { book.is_valid() and ledger.is_valid() }

  book.is_valid()
    and ledger.is_valid()
    and have_the_same_parts(book, ledger)
    and are_in_the_same_order(book, ledger)
}

spec fn have_the_same_parts(book: Book, ledger: Ledger) -> Bool {
  book.parts.size == ledger.parts.size and every at in 0..book.parts.size {
    book.has(at) == ledger.has(at)
      and if book.has(at) {
        book.parts[at].portions == ledger.parts[at].portions
          and book.parts[at].batch == ledger.parts[at].batch
          and book.parts[at].item == ledger.batch_of(at).item
          and book.parts[at].place == ledger.batch_of(at).place
      }
  }
}

spec fn are_in_the_same_order(book: Book, ledger: Ledger) -> Bool {
  every a in 0..ledger.parts.size {
    every b in 0..ledger.parts.size {
      if ledger.has(a) and ledger.parts[a].rank < ledger.parts[b].rank {
        book.part(a).number <= book.part(b).number
      }
    }
  }
}

proof fn the_parts_match(book: Book, ledger: Ledger) {
  require agree(book, ledger)
  claim have_the_same_parts(book, ledger)
}

proof fn the_totals_match(book: Book, ledger: Ledger) {
  require agree(book, ledger)
  claim book.parts.sum(part => part.portions) == total_portions(ledger.parts)
}

proof fn one_place_is_one_item(book: Book, ledger: Ledger) {
  require agree(book, ledger)
  claim every a in book.parts {
    every b in book.parts {
      if a.place == b.place { a.item == b.item }
    }
  }
}

proof fn a_batch_is_its_parts(book: Book, ledger: Ledger, index: Int) {
  spec place = book.part(index).place

  require agree(book, ledger), book.has(index)

  claim portions_placed(book.parts, place) == ledger.portions_at(place) <= ledger.capacity

  the_parts_match(book, ledger)
  ledgers.a_batch_holds_its_parts(ledger, book.parts[index].batch)
}

// For one item, a part with a lower number is never in a later batch.
proof fn numbers_follow_the_line(book: Book, ledger: Ledger) {
  require agree(book, ledger)
  claim every a in 0..book.parts.size {
    every b in 0..book.parts.size {
      if 0 < book.parts[a].number < book.parts[b].number
          and book.parts[a].item == book.parts[b].item {
        book.parts[a].place <= book.parts[b].place
      }
    }
  }
}

proof fn the_book_shows_the_newest_batch(book: Book, ledger: Ledger, item: Item) {
  spec newest = ledger.newest_batch(item)
  spec last = book.part(newest.last_part)

  require agree(book, ledger)

  claim every part in book.parts {
    if part.item == item { part.place <= newest.place }
  }

  claim newest == Held {}
    or (last.number != 0
      and last.item == item
      and last.place == newest.place
      and newest.room >= 0
      and newest.room + ledger.portions_at(newest.place) == ledger.capacity)

  ledgers.no_part_is_behind_the_newest_batch(ledger, item)
}

proof fn a_new_part_has_room(book: Book, ledger: Ledger, index: Int, place: Int) {
  require agree(book, ledger), not ledger.has(index), place > 0
  claim not book.has(index)
  claim if every batch in ledger.batches { batch.place < place } {
    every part in book.parts { part.place < place }
  }
}

proof fn adding_keeps_them_agreed(
  book: Book,
  before: Ledger,
  after: Ledger,
  index: Int,
  part: Part,
) {
  require agree(book, before), book.can_add(index, part), after.is_valid()
  require after.moves_nothing_from(before), after.parts.size == before.parts.size
  require every at in 0..after.parts.size {
    at == index or after.parts[at] == Kept { ..before.parts[at], next: after.parts[at].next }
  }

  require after.parts[index].rank == next_rank(before.parts)
  require after.parts[index].portions == part.portions, after.parts[index].batch == part.batch
  require after.batch_of(index).item == part.item, after.batch_of(index).place == part.place
  claim agree(book.with_part(index, part), after)

  unfold agree(book, before)
  adding_a_part(book, index, part)
  prove have_the_same_parts(book.with_part(index, part), after)
  prove are_in_the_same_order(book.with_part(index, part), after)
}

// An order's parts are next to each other in their item's list.
proof fn the_previous_record_is_next_to_last(book: Book, ledger: Ledger, index: Int) {
  spec previous = ledger.parts[index].previous

  require agree(book, ledger), book.part(index).is_last

  claim book.is_next_to_last(previous, index)
}

proof fn removing_keeps_them_agreed(book: Book, ledger: Ledger, index: Int) {
  spec previous = ledger.parts[index].previous
  spec new_book = book.without_part(index, previous)
  spec new_ledger = ledger.without_part(index)

  require agree(book, ledger), book.part(index).is_last

  claim agree(new_book, new_ledger) and book.is_next_to_last(previous, index)

  unfold agree(book, ledger)
  ledgers.removing_keeps_it_valid(ledger, index)
  the_previous_record_is_next_to_last(book, ledger, index)
  removing_a_part(book, index, previous)
  prove have_the_same_parts(new_book, new_ledger)
  prove are_in_the_same_order(new_book, new_ledger)
}

proof fn trimming_keeps_them_agreed(book: Book, ledger: Ledger, index: Int, portions: Int) {
  spec new_book = book.with_fewer_portions(index, portions)
  spec new_ledger = ledger.with_fewer_portions(index, portions)

  require agree(book, ledger), 0 < portions < book.part(index).portions

  claim agree(new_book, new_ledger)

  unfold agree(book, ledger)
  ledgers.trimming_keeps_it_valid(ledger, index, portions)
  trimming_a_part(book, index, portions)
  prove have_the_same_parts(new_book, new_ledger)
  prove are_in_the_same_order(new_book, new_ledger)
}

proof fn taking_keeps_them_agreed(book: Book, ledger: Ledger, id: Int, new_book: Book) {
  spec new_ledger = ledger.without_batch(id)

  require agree(book, ledger), is_first(ledger.batches, id), new_book.is_valid()
  require new_book.has_served(book, ledger.batches[id].place)

  claim agree(new_book, new_ledger)

  unfold agree(book, ledger)
  ledgers.taking_keeps_it_valid(ledger, id)
  prove have_the_same_parts(new_book, new_ledger)
  prove are_in_the_same_order(new_book, new_ledger)
}

proof fn renumbering_keeps_them_agreed(book: Book, ledger: Ledger, earlier_tickets: Int) {
  require agree(book, ledger), book.order_count() == 0
  claim agree(book.with_new_service(earlier_tickets), ledger)
}

// Within a batch, ranks and ticket numbers put the parts in the same order.
proof fn a_batch_is_in_ticket_order(book: Book, ledger: Ledger, id: Int, index: Int) {
  require agree(book, ledger), ledger.is_in(index, id)
  claim every at in 0..book.parts.size {
    ledger.is_in(at, id) == (book.parts[at].place == ledger.batches[id].place)
      and if ledger.is_in(at, id) {
        (ledger.parts[at].rank < ledger.parts[index].rank)
            == (book.parts[at].number < book.parts[index].number)
          and (at == index or book.parts[at].number != book.parts[index].number)
      }
  }
}

// Following the links from a batch's first record reaches each of its parts in ticket order.
proof fn the_links_follow_the_tickets(book: Book, ledger: Ledger, id: Int, index: Int) {
  spec next = ledger.parts[index].next
  spec batch = ledger.batches[id]

  require agree(book, ledger), is_first(ledger.batches, id), ledger.is_in(index, id)

  claim book.is_front(batch.place) and book.has(index)
  claim book.parts[index].place == batch.place and book.parts[index].item == batch.item
  claim book.parts[index].batch == id and book.parts[index].portions == ledger.parts[index].portions
  claim if index == batch.first_part {
    book.has_none_between(batch.place, 0, book.parts[index].number)
  }

  claim if index == batch.last_part {
    book.has_none_between(batch.place, book.parts[index].number, book.last_number + 1)
  } else {
    ledger.is_in(next, id)
      and book.parts[index].number < book.parts[next].number
      and book.has_none_between(batch.place, book.parts[index].number, book.parts[next].number)
  }

  the_parts_match(book, ledger)
  ledgers.the_chain_covers_a_batch(ledger, id, index)
  a_batch_is_in_ticket_order(book, ledger, id, index)
}
