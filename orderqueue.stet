// A queue that merges waiting orders for the same item into batches.
//
// An order joins its item's newest batch if that has room, and otherwise starts a batch at the back
// of the queue. One that may be split does both, and is served in parts. Everything is held in
// fixed arrays, so using a queue never allocates.
//
// This file has the public types and calls, with their claims. README.md says where the rest is.

pub module

part boxing, dealing, parts, prefetch, records, serving, tickets
part book, rules, proofs/agreement, proofs/book, proofs/orderqueue, proofs/serving

import ./batch_table {
  Anchor, BatchId, Entry, RecordIndex, TableFor, a_blank_table_is_valid, anchors_lead_to_batches,
  no_batch, no_record, roomy, the_front_is_first, the_line_leads_on,
}
import ./item as items
import ./ledger as ledgers { Kept, Ledger, blank_parts, next_rank, total_portions }
import ./line { Held, Line, is_first, is_newest_for, live_count }
import ./location { Location, PackedLocation }
import ./lookahead { LookaheadFor, cached_parts, reach }
import ./spares { Spare, has_no_repeats, number_at, put_back, spare_at }
import ./splits { SplitId, Splits, no_split }

// A dish, its variation and its dietary notes. Orders share a batch only if all three are equal.
pub type Item = items.Item

// The most portions that one batch may hold.
pub type Capacity = Int where 1 <= it < 1 << 32

// A number of orders or places, from 0 to n.
pub type Count<n> = spares.Count<n>

// The number in a queue's id, from 0 to 2^63 - 1.
pub type IdNumber = Int where it >= 0

// `customer` is any number that helps you to deliver the order, such as a table's.
pub data Order { item: Item, portions: Int = 1, customer: Int = 0 }

// One trip to the steamer. `portions` is the total of its orders.
pub data Batch { item: Item, portions: Int }

// Tells one queue from another. Give each of your queues a different one, as in `QueueId(1)`.
//
// It's a record so that a capacity or a seed can't be taken for one. A `distinct Int` would accept
// any literal.
pub data QueueId { number: IdNumber }

pub fn QueueId.new(number: IdNumber) -> QueueId { QueueId { number } }

type TicketNumber = Int where it >= 1
type TicketCount = Int where it >= 0

// Stands for one order in one queue. Each service numbers its orders from 1.
pub type Ticket {
  pub readonly queue_id: QueueId,  // The id of the queue that gave it.
  pub readonly number: Int,

  // How many tickets the queue had given before this one's service. That's higher in every later
  // service, so this ticket can't match an order that has its number there.
  earlier_tickets: TicketCount,
  location: PackedLocation,
}
  // A user's sums can rely on this even in `serve`, where a claim doesn't reach. A ranged type on
  // the field would do that too, but a list of the numbers would no longer be a `List<Int>`.
  where number >= 1

pub Ticket is Equal

pub type Refusal = no_portions | larger_than_batch | queue_full

Refusal is Shown {
  fn text(self) -> Text {
    match self {
      :no_portions => "an order needs at least one portion"
      :larger_than_batch => "the order has more portions than a batch can hold"
      :queue_full => "the queue has no room for another order"
    }
  }
}

// Has n places. An order's portions in one batch are a part, and each waiting part uses a place.
pub type OrderQueue<n> {
  // Record 0 is in no batch. It absorbs writes to a neighbor that doesn't exist.
  //
  // A large box starts on a cache line. The records come first, and the table's slots right after
  // them, so that none of either lies across two lines.
  records: [Record<n>; n + 1] = [Record<n> {}; n + 1],
  batches: TableFor<n>,
  spare_records: [Spare<n>; n] = [0; n],  // A stack, whose top is at `part_count`.
  lookahead: LookaheadFor<n> = LookaheadFor<n> {},
  splits: Splits<n> = Splits<n> {},
  last_number: TicketCount = 0,      // The tickets given in this service,
  earlier_tickets: TicketCount = 0,  // and in all those before it.
  kept: ProofOnly<List<Kept>> = proof_only(blank_parts(n)),
  book: ProofOnly<Book>,

  pub readonly id: QueueId,
  pub readonly capacity: Capacity,
  pub readonly order_count: Count<n> = 0,  // The waiting orders, and their portions.
  pub readonly portion_count: Size = 0,
  pub readonly part_count: Count<n> = 0,  // The places in use. Each waiting part has one.
}
  // The table matches its model (line.stet), and the records match a valid ledger (ledger.stet).
  claim @batches.is_valid()
  claim are_kept(@records, @kept) and are_counted(@records, @spare_records, @part_count)
  claim @ledger().is_valid() and @portion_count == total_portions(@kept)

  // The book (book.stet) says which order each part belongs to, and the counts match it.
  claim agree(@book, @ledger()) and @book.id == @id and @book.last_number == @last_number
  claim @contents().are_booked()
  claim @book.earlier_tickets == @earlier_tickets
    and @earlier_tickets + @last_number <= Int.max_value()

  // The id and the capacity stay the same, and a ticket is never given again.
  claim every pub method {
    @id == old @id and @capacity == old @capacity and every ticket: Ticket {
      if (old self).has_issued(ticket) { @has_issued(ticket) }
    }
  }

  // The queue keeps the seed that it was made with.
  claim every pub method { @batches.hasher == old @batches.hasher }

  // Only adding uses up a number, and only `start_service` makes them begin again.
  claim every pub method except [add, add_in_parts] {
    @tickets_ever_issued() == (old self).tickets_ever_issued()
  }

  claim every pub method except [start_service] {
    @earlier_tickets() == (old self).earlier_tickets()
  }

  // Only `add_in_parts` makes an order use more than one place.
  claim every pub method except [add_in_parts] {
    @part_count - @order_count <= old @part_count - old @order_count
  }

// Makes an empty queue. The seed changes where items are stored, and never the results. If
// strangers choose the items' numbers, pass a random one, so that they can't plan collisions.
pub fn OrderQueue.new<n>(id: QueueId, capacity: Capacity, seed: u64 = 0) -> OrderQueue<n> {
  require n > 0
  claim result.capacity == capacity and result.order_count == 0 and result.portion_count == 0
  claim result.part_count == 0 and result.id == id and result.tickets_issued() == 0
  claim result.earlier_tickets() == 0 and result.has_seed(seed)

  hasher = items.Hasher(seed)
  proof a_blank_queue_is_valid<n>(id, capacity, hasher)
  OrderQueue<n> {
    id,
    capacity,
    batches: TableFor<n> { hasher },
    book: proof_only(Book.empty(id, n)),
  }
}

// Like `new`, but for a queue that's too large for the stack. This is its only allocation.
pub fn OrderQueue.boxed<n>(id: QueueId, capacity: Capacity, seed: u64 = 0) -> Box<OrderQueue<n>> {
  require n > 0
  claim result.capacity == capacity and result.order_count == 0 and result.portion_count == 0
  claim result.part_count == 0 and result.id == id and result.tickets_issued() == 0
  claim result.earlier_tickets() == 0 and result.has_seed(seed)

  box_a_blank_queue<n>(id, capacity, items.Hasher(seed))
}

// Adds a whole order to its item's newest batch, or else starts a batch at the back of the queue. A
// refusal changes nothing.
pub inline fn OrderQueue.add<n>(edit self, order: Order) -> Ticket fails Refusal {
  require n > 0
  claim never allocates
  claim succeeds == (1 <= order.portions <= @capacity and old @part_count < n)
  claim if fails { identical(self, old self) }

  // A refusal gives the true reason. It's :queue_full only if nothing is wrong with the order.
  claim if order.portions < 1 { fails :no_portions }
  claim if order.portions > @capacity { fails :larger_than_batch }
  claim if fails and 1 <= order.portions <= @capacity { fails :queue_full }

  // Tickets show the queue's id, and are numbered 1, 2, 3 and so on within a service.
  claim if succeeds { result.queue_id == @id }
  claim if succeeds {
    result.number == @tickets_issued() == (old self).tickets_issued() + 1
  }

  // The order now waits under a new ticket, and no other order changes or moves.
  claim if succeeds {
    @order_for(result) == order
      and @is_original(result)
      and @has_issued(result)
      and not (old self).has_issued(result)
      and @order_count == old @order_count + 1
      and @part_count == old @part_count + 1
      and @portion_count == old @portion_count + order.portions
  }

  claim if succeeds {
    @book.changes_only((old self).book, result.number) and every other: Ticket {
      other.number == result.number or @leaves_alone(old self, other)
    }
  }

  // It joins its item's newest batch if it fits there, and otherwise goes behind every other order.
  claim if succeeds {
    every other: Ticket {
      if (old self).can_join(other, order) { @place_of(result) == (old self).place_of(other) }
    }
  }

  claim if succeeds and not any other: Ticket { (old self).can_join(other, order) } {
    every other: Ticket { @place_of(result) > (old self).place_of(other) }
  }

  if order.portions < 1 { fail :no_portions }
  if order.portions > @capacity { fail :larger_than_batch }
  if @part_count >= n { fail :queue_full }

  proof joining_is_fair(self, order)
  proof tickets_lead_to_parts(@book)
  spec start = @book
  spec at = number_at(@spare_records, @part_count)
  ticket = @add_part(order, no_split, @next_number())
  proof adding_a_part(start, at, @book.parts[at])
  ticket
}

// Adds an order that may be split. It fills whatever room its item's newest batch has, and the rest
// starts batches at the back of the queue. A refusal changes nothing.
pub fn OrderQueue.add_in_parts<n>(edit self, order: Order) -> Ticket fails Refusal {
  require n > 0
  spec start = (old self).book
  spec newest = (old self).ledger().newest_batch(order.item)
  spec needed = (old self).parts_needed(order)
  claim never allocates
  claim succeeds == (order.portions >= 1 and old @part_count + needed <= n)
  claim if fails { identical(self, old self) }
  claim if order.portions < 1 { fails :no_portions }
  claim if fails and order.portions >= 1 { fails :queue_full }

  // All of it now waits, as one order under one new ticket.
  claim if succeeds {
    result.queue_id == @id
      and result.number == @tickets_issued() == (old self).tickets_issued() + 1
      and @order_for(result) == order
      and @is_original(result)
      and @has_issued(result)
      and not (old self).has_issued(result)
      and @order_count == old @order_count + 1
      and @part_count == old @part_count + needed
      and @portion_count == old @portion_count + order.portions
  }

  // It fills the newest batch and then new ones at the back, and no other order changes or moves.
  claim if succeeds {
    @book.has_dealt(start, result.number, newest, @capacity, true)
  }

  claim if succeeds {
    @book.changes_only(start, result.number) and every other: Ticket {
      other.number == result.number or @leaves_alone(old self, other)
    }
  }

  if order.portions < 1 { fail :no_portions }
  first = @first_portions(order) else fail :queue_full
  ticket = @deal_parts(order, first)
  proof dealing_ends(start, @book, ticket, order, newest, @capacity)
  ticket
}

// Removes an order's waiting parts, and returns the order with just their portions. It returns none
// if the order has left, or the ticket is another queue's. A batch keeps its position, unless no
// order is left in it.
pub inline fn OrderQueue.cancel<n>(edit self, ticket: Ticket) -> Order? {
  require n > 0
  claim never allocates
  claim (result is not none) == (old self).is_waiting(ticket)
  claim if result is none { identical(self, old self) }
  claim not @is_waiting(ticket)
  claim if ticket.queue_id != @id { result is none }

  // It returns all that was waiting of the order, and no other order changes or moves.
  claim result == (old self).order_for(ticket)
  claim @book.changes_only((old self).book, ticket.number)
  claim every other: Ticket {
    if result is not none and other.number == ticket.number {
      not @is_waiting(other)
    } else {
      @leaves_alone(old self, other)
    }
  }

  claim if result is some(order) {
    @order_count == old @order_count - 1 and @portion_count == old @portion_count - order.portions
  }

  if n > cached_parts { @prefetch_for_canceling(ticket) }

  index = try @last_part_of(ticket)
  proof one_number_is_one_order(@book, ticket)
  if ticket.location.unpack() is :whole(_, _) { return @remove_part(index, no_split) }

  last_part = @part_at(index)
  Order { ..last_part, portions: @cut(ticket, Int.max_value()) }
}

// Cancels up to this many of an order's portions, and returns how many that was. They come off its
// last part first. What's left keeps its ticket and its position.
pub fn OrderQueue.cut<n>(edit self, ticket: Ticket, portions: Int) -> Int {
  require n > 0
  spec start = (old self).book
  spec waiting = start.standing(ticket).portions  // What `portions_waiting` returned.
  claim never allocates
  claim result == min(max(portions, 0), waiting)
  claim if result == 0 { identical(self, old self) }
  claim @portions_waiting(ticket) == waiting - result
  claim @portion_count == old @portion_count - result
  claim @order_count == old @order_count - Int(0 < result == waiting)

  // The portions come off the order's end, and no other order changes or moves.
  claim @book.has_cut(start, ticket.number, result)

  var canceled = 0
  while canceled < portions and @last_part_of(ticket) is some(index) {
    // So far, this has been a cut by `canceled`.
    invariant 0 <= canceled <= min(max(portions, 0), waiting)
    invariant @has_cut_so_far(old self, ticket, canceled)
    decreases waiting - canceled

    spec middle = @book
    left = portions - canceled
    if left < @records[index].portions {
      prove portions <= waiting
      @trim_part(index, u32(left))
      proof cuts_add_up(start, middle, @book, ticket.number, canceled, left)
      return portions
    }

    proof a_record_is_booked(@contents(), index)
    part = @remove_part(index, @splits.owner_of(index))
    proof cuts_add_up(start, middle, @book, ticket.number, canceled, part.portions)
    canceled += part.portions
  }

  canceled
}

// Removes the batch that was started first and returns it, or returns none if the queue is empty.
// It calls `serve` with each of the batch's parts, oldest first, as an order for just that part.
pub inline fn OrderQueue.take_next<n>(edit self, serve: fn(Ticket, Order)) -> Batch? {
  require n > 0
  claim result == (old self).peek() and @has_lost_its_front(old self)
  claim if result is some(batch) {
    @portion_count == old @portion_count - batch.portions
  } else {
    identical(self, old self)
  }

  // Each part of that batch is served once, oldest first, with its own ticket. Nothing else is.
  claim before hand_over(ticket, part, _, _) { (old self).is_due(ticket, part) } except [serve]

  claim before hand_over(ticket, _, _, _) {
    every hand_over(earlier, _, _, _) returned _ { earlier.number < ticket.number }
  } except [serve]

  claim every ticket: Ticket {
    if (old self).portions_in_front(ticket) > 0 {
      any hand_over(served, _, _, _) returned _ { served.number == ticket.number }
    }
  }

  @take_next_parts((ticket, order, _) => serve(ticket, order))
}

// Like `take_next`, but also tells `serve` how many of the order's portions are still to come.
// That's 0 for its last part.
pub inline fn OrderQueue.take_next_parts<n>(edit self, serve: fn(Ticket, Order, Int)) -> Batch? {
  require n > 0
  claim result == (old self).peek() and @has_lost_its_front(old self)
  claim if result is some(batch) {
    @portion_count == old @portion_count - batch.portions
  } else {
    identical(self, old self)
  }

  // Each part of that batch is served once, oldest first, with its own ticket. Nothing else is.
  claim before hand_over(ticket, part, to_come, _) {
    (old self).is_due(ticket, part)
      and to_come == ((old self).order_for(ticket)?.portions else 0) - part.portions
  } except [serve]

  claim before hand_over(ticket, _, _, _) {
    every hand_over(earlier, _, _, _) returned _ { earlier.number < ticket.number }
  } except [serve]

  claim every ticket: Ticket {
    if (old self).portions_in_front(ticket) > 0 {
      any hand_over(served, _, _, _) returned _ { served.number == ticket.number }
    }
  }

  proof nothing_is_served(@book)
  proof a_ticket_in_a_batch_has_a_part(@book, @front_place())
  if @batches.front() == @batches.ends() { none } else { @serve_batch(serve) }
}

// Starts a new service if nothing is waiting, and returns whether it did. Its tickets are numbered
// from 1, and those of earlier services never match its orders.
pub fn OrderQueue.start_service<n>(edit self) -> Bool {
  claim never allocates
  claim result == (old @order_count == 0) and result == (old @part_count == 0)
  claim if result { @tickets_issued() == 0 } else { identical(self, old self) }

  // No order is lost, changed or moved, and the table keeps its seed.
  claim @parts() == (old self).parts() and every ticket: Ticket { @leaves_alone(old self, ticket) }
  claim @portion_count == old @portion_count and identical(@batches, old @batches)

  proof the_counts_are_nested(@book)
  if @order_count > 0 { return false }

  @earlier_tickets += @last_number
  @last_number = 0
  proof renumbering_an_empty_book(@book, @earlier_tickets)
  proof renumbering_keeps_them_agreed(@book, @ledger(), @earlier_tickets)
  @book = proof_only(@book.with_new_service(@earlier_tickets))
  true
}

// Returns the batch that `take_next` would, and leaves it waiting.
pub fn OrderQueue.peek<n>(self) -> Batch? {
  claim (result is none) == (@order_count == 0)
  claim every ticket: Ticket {
    if @order_for(ticket) is some(order) {
      result is some(batch)
        and @front_place() <= @place_of(ticket)
        and if @place_of(ticket) == @front_place() { order.item == batch.item }
    }
  }

  claim every part in @parts() {
    if part.number != 0 {
      result is some(batch)
        and @front_place() <= part.place
        and if part.place == @front_place() { part.item == batch.item }
    }
  }

  claim if result is some(batch) {
    batch.portions == @portions_at(@front_place()) and 1 <= batch.portions <= @capacity
  }

  proof the_front_is_first(@batches)
  proof the_counts_are_nested(@book)
  proof the_parts_match(@book, @ledger())
  proof tickets_lead_to_parts(@book)
  proof if @batches.front() != n + 1 {
    ledgers.a_batch_holds_its_parts(@ledger(), @batches.slots[@batches.front()].id)
  }

  slot = @batches.front()
  if slot == @batches.ends() { none } else { @batch_for(@batches.slots[slot]) }
}

// Calls `visit` with each waiting batch, from the front of the queue to the back.
pub fn OrderQueue.each_batch<n>(self, visit: fn(Batch)) {
  var slot = @batches.front()
  while slot != @batches.ends() {
    // The links only lead to batches, each with a later place than the last.
    invariant slot == n + 1 or @batches.holds_a_batch(slot)
    decreases @batches.places_left(slot)

    proof the_line_leads_on(@batches, slot)
    visit(@batch_for(@batches.slots[slot]))
    slot = @batches.slots[slot].behind
  }
}

// Whether a ticket is this queue's, and any of its order has yet to be served or canceled.
pub fn OrderQueue.is_waiting<n>(self, ticket: Ticket) -> Bool {
  claim never allocates
  claim result == (@order_for(ticket) is not none)
  claim if ticket.queue_id != @id { not result }

  @last_part_of(ticket) is not none
}

// How many of a ticket's portions have yet to be served or canceled. It's 0 for another queue's.
pub fn OrderQueue.portions_waiting<n>(self, ticket: Ticket) -> Int {
  claim never allocates
  claim result == (@order_for(ticket)?.portions else 0) and (result > 0) == @is_waiting(ticket)

  index = @last_part_of(ticket) else return 0
  match ticket.location.unpack() {
    :whole(_, _) => @records[index].portions
    :split(id) => @splits.waiting[id]
  }
}

pub fn OrderQueue.batch_count<n>(self) -> Size {
  claim result == live_count(@ledger().batches)

  @batches.size
}
