// A queue that merges waiting orders for the same item into batches.
//
// An order joins its item's newest batch if that has room, and otherwise starts a batch at the back
// of the queue. One that may be split does both, and is served in parts. Everything is held in
// fixed arrays, so using a queue never allocates.

pub module

part book, rules, proofs/agreement, proofs/book, proofs/orderqueue

import ./batch_table {
  Anchor, BatchId, BatchTable, Entry, RecordIndex, Slot, a_blank_table_is_valid,
  anchors_lead_to_batches, roomy, the_front_is_first, the_line_leads_on,
}
import ./item as items
import ./ledger as ledgers { Kept, Ledger, blank_orders, next_rank, total_portions }
import ./line { Held, Line, is_first, is_newest_for, live_count }
import ./lookahead { Lookahead, cached_orders, reach }
import ./spares { Spare, has_no_repeats, number_at, put_back, spare_at }
import ./splits { SplitId, Splits }

// A dish, its variation and its dietary notes. Orders share a batch only if all three are equal.
pub type Item = items.Item

// The most portions that one batch may hold.
pub type Capacity = Int where 1 <= it < 1 << 32

// A number of orders or places, from 0 to n.
pub type Count<n> = spares.Count<n>

// The number in a queue's id, from 0 to 2^63 - 1.
pub type IdNumber = Int where it >= 0

// `customer` is any number that helps you to deliver the order, such as a table's.
pub data Order { item: Item, portions: Int = 1, customer: Int = 0 }

// One trip to the steamer. `portions` is the total of its orders.
pub data Batch { item: Item, portions: Int }

// Tells one queue from another. Give each of your queues a different one, as in `QueueId(1)`.
//
// It's a record so that a capacity or a seed can't be taken for one. A `distinct Int` would accept
// any literal.
pub data QueueId { number: IdNumber }

pub fn QueueId.new(number: IdNumber) -> QueueId { QueueId { number } }

// Stands for one order in one queue. A queue numbers its orders from 1, and never reuses a number.
pub type Ticket {
  pub readonly queue_id: QueueId,  // The id of the queue that gave it.
  pub readonly number: Int,

  // A whole order's record and batch, so that `cancel` can fetch the two from memory together. For
  // a split order, they're its id in splits.stet, and 0.
  index: u32,
  batch: u32,
}
  claim @number >= 1

pub Ticket is Equal

pub type Refusal = no_portions | larger_than_batch | queue_full

Refusal is Shown {
  fn text(self) -> Text {
    match self {
      :no_portions => "an order needs at least one portion"
      :larger_than_batch => "the order has more portions than a batch can hold"
      :queue_full => "the queue has no room for another order"
    }
  }
}

// A part as it's stored. Records never move, and name their batch by id, so that moving it
// doesn't touch them. All of an item's records are linked by index, oldest first. So each batch is
// a stretch of that list, and the record before that stretch is in the item's previous batch. An
// order's parts are a stretch of it too.
data Record<n> {
  number: Int = 0,  // Its ticket's. This is 0 in a free record.
  customer: Int = 0,
  portions: u32 = 0,
  batch: BatchId<n> = 0,
  previous: RecordIndex<n> = 0,
  next: RecordIndex<n> = 0,
}

// Has n places. An order's portions in one batch are a part, and each waiting part uses a place.
pub type OrderQueue<n> {
  // Record 0 is in no batch. It absorbs writes to a neighbor that doesn't exist.
  //
  // A large box starts on a cache line. The records come first, and the table's slots right after
  // them, so that none of either lies across two lines.
  records: [Record<n>; n + 1] = [Record<n> {}; n + 1],
  batches: BatchTable<n>,
  spare_records: [Spare<n>; n] = [0; n],  // A stack, whose top is at `part_count`.
  lookahead: Lookahead<n>,
  splits: Splits<n> = Splits<n> {},
  last_number: Int = 0,
  kept: ProofOnly<List<Kept>> = proof_only(blank_orders(n)),

  pub readonly id: QueueId,
  pub readonly capacity: Capacity,
  pub readonly order_count: Count<n> = 0,  // The waiting orders, and their portions.
  pub readonly portion_count: Size = 0,
  pub readonly part_count: Count<n> = 0,  // The places in use. Each waiting part has one.
}
  // The table matches its model (line.stet), and the records match a valid ledger (ledger.stet).
  claim @batches.is_valid()
  claim are_kept(@records, @kept) and are_counted(@records, @spare_records, @part_count)
  claim @ledger().is_valid() and @portion_count == total_portions(@kept)

  // The id and the capacity stay the same, and a ticket's number is never used again.
  claim every pub method {
    @id == old @id and @capacity == old @capacity and every ticket: Ticket {
      if (old self).has_issued(ticket) { @has_issued(ticket) }
    }
  }

  // Only adding uses up a number.
  claim every pub method except [add, add_in_parts] {
    @tickets_issued() == (old self).tickets_issued()
  }

// Makes an empty queue. The seed changes where items are stored, and never the results. If
// strangers choose the items' numbers, pass a random one, so that they can't plan collisions.
pub fn OrderQueue.new<n>(id: QueueId, capacity: Capacity, seed: u64 = 0) -> OrderQueue<n> {
  require n > 0
  claim result.capacity == capacity and result.order_count == 0 and result.portion_count == 0
  claim result.part_count == 0 and result.id == id and result.tickets_issued() == 0

  hasher = items.Hasher(seed)
  proof a_blank_queue_is_valid<n>(capacity, hasher)
  OrderQueue<n> { id, capacity, batches: BatchTable { hasher }, lookahead: Lookahead<n>.new() }
}

// Like `new`, but for a queue that's too large for the stack. This is its only allocation.
pub fn OrderQueue.boxed<n>(id: QueueId, capacity: Capacity, seed: u64 = 0) -> Box<OrderQueue<n>> {
  require n > 0
  claim result.capacity == capacity and result.order_count == 0 and result.portion_count == 0
  claim result.part_count == 0 and result.id == id and result.tickets_issued() == 0

  // Written this way, even a development build makes the queue in place. Calling `new`, leaving
  // a field to its default, making a blank inside its array or writing a ranged Int as a literal
  // after an array could put it on the stack.
  hasher = items.Hasher(seed)
  proof a_blank_queue_is_valid<n>(capacity, hasher)
  entry = Entry<n> {}
  anchor = Anchor<n> {}
  record = Record<n> {}
  no_orders: Count<n> = 0
  no_portions: Size = 0
  Box.of(OrderQueue<n> {
    id,
    capacity,
    order_count: 0,
    portion_count: 0,
    part_count: 0,
    last_number: 0,
    kept: proof_only(blank_orders(n)),
    batches: BatchTable {
      size: 0,
      hasher,
      model: proof_only(Line.empty(n)),
      slots: [entry; (5 * n + min(n, roomy)) / 2 + 2],
      anchors: [anchor; n + 1],
      spare_ids: [0; n],
    },
    records: [record; n + 1],
    spare_records: [0; n],
    lookahead: Lookahead {
      end: 0,
      cursor: 0,
      log: [0; min(n / (cached_orders + 1), 1) * (n + 1 + reach)],
    },
    splits: Splits {
      size: no_orders,
      waiting: [no_portions; n + 1],
      last_parts: [0; n + 1],
      owners: [0; n + 1],
      spare_ids: [0; n],
    },
  })
}

// Adds a whole order to its item's open batch, or else starts a batch at the back of the queue. A
// refusal changes nothing.
pub inline fn OrderQueue.add<n>(edit self, order: Order) -> Ticket fails Refusal {
  require n > 0
  claim never allocates
  claim succeeds == (1 <= order.portions <= @capacity and old @part_count < n)
  claim if fails { identical(self, old self) }

  // A refusal gives the true reason. It's :queue_full only if nothing is wrong with the order.
  claim if order.portions < 1 { fails :no_portions }
  claim if order.portions > @capacity { fails :larger_than_batch }
  claim if fails and 1 <= order.portions <= @capacity { fails :queue_full }

  // Tickets show the queue's id, and are numbered 1, 2, 3 and so on.
  claim if succeeds { result.queue_id == @id }
  claim if succeeds {
    result.number == @tickets_issued() == (old self).tickets_issued() + 1
  }

  // The order now waits under a new ticket, and no other order changes or moves.
  claim if succeeds {
    @order_for(result) == order
      and @is_original(result)
      and @has_issued(result)
      and not (old self).has_issued(result)
      and @order_count == old @order_count + 1
      and @portion_count == old @portion_count + order.portions
  }

  claim if succeeds {
    every other: Ticket {
      other.number == result.number or @leaves_alone(old self, other)
    }
  }

  // It joins its item's newest batch if it fits there, and otherwise goes behind every other order.
  claim if succeeds {
    every other: Ticket {
      if (old self).can_join(other, order) { @place_of(result) == (old self).place_of(other) }
    }
  }

  claim if succeeds and not any other: Ticket { (old self).can_join(other, order) } {
    every other: Ticket { @place_of(result) > (old self).place_of(other) }
  }

  if order.portions < 1 { fail :no_portions }
  if order.portions > @capacity { fail :larger_than_batch }
  if @part_count >= n { fail :queue_full }

  @add_part(order, 0)
}

// Adds an order that may be split. It fills whatever room its item's open batch has, and the rest
// starts batches at the back of the queue. A refusal changes nothing.
pub fn OrderQueue.add_in_parts<n>(edit self, order: Order) -> Ticket fails Refusal {
  require n > 0
  claim never allocates

  if order.portions < 1 { fail :no_portions }
  if @part_count >= n { fail :queue_full }

  room = @batches.slots[@batches.find(order.item)].room
  first = min(order.portions, if room > 0 { Int(room) } else { @capacity })
  var left = order.portions - first
  if left > (n - @part_count - 1) * @capacity { fail :queue_full }

  split = @splits.next_id()
  ticket = @add_part(Order { ..order, portions: first }, split)
  while left > 0 {
    portions = min(left, @capacity)
    _ = @add_part(Order { ..order, portions }, split)
    left -= portions
  }

  ticket
}

// Removes an order's waiting parts, and returns the order with just their portions. It returns none
// if the order has left, or the ticket is another queue's. A batch keeps its position, unless no
// order is left in it.
pub inline fn OrderQueue.cancel<n>(edit self, ticket: Ticket) -> Order? {
  require n > 0
  claim never allocates
  claim (result is not none) == (old self).is_waiting(ticket)
  claim if result is none { identical(self, old self) }
  claim not @is_waiting(ticket)
  claim if ticket.queue_id != @id { result is none }

  // It returns the order that was added, and no other order changes or moves.
  claim result == (old self).order_for(ticket)
  claim every other: Ticket {
    if result is not none and other.number == ticket.number {
      not @is_waiting(other)
    } else {
      @leaves_alone(old self, other)
    }
  }

  claim if result is some(order) {
    @order_count == old @order_count - 1 and @portion_count == old @portion_count - order.portions
  }

  if n > cached_orders and ticket.batch <= n {
    @records.prefetch(ticket.index)
    @batches.slots.prefetch(@batches.anchors[ticket.batch].slot)
  }

  var order = @remove_part(try @last_part_of(ticket))
  if ticket.is_split() { order.portions += @cut(ticket, Int.max_value()) }
  order
}

// Cancels up to this many of an order's portions, and returns how many that was. They come off its
// last part first. What's left keeps its ticket and its position.
pub fn OrderQueue.cut<n>(edit self, ticket: Ticket, portions: Int) -> Int {
  require n > 0
  claim never allocates

  var canceled = 0
  while canceled < portions and @last_part_of(ticket) is some(index) {
    left = portions - canceled
    if left < @records[index].portions {
      @trim_part(index, u32(left))
      return portions
    }

    canceled += @remove_part(index).portions
  }

  canceled
}

// Removes the batch that was started first and returns it, or returns none if the queue is empty.
// It calls `serve` with each of the batch's parts, oldest first, as an order for just that part.
pub inline fn OrderQueue.take_next<n>(edit self, serve: fn(Ticket, Order)) -> Batch? {
  require n > 0

  @take_next_parts((ticket, order, _) => serve(ticket, order))
}

// Like `take_next`, but also tells `serve` how many of the order's portions are still to come.
// That's 0 for its last part.
pub inline fn OrderQueue.take_next_parts<n>(edit self, serve: fn(Ticket, Order, Int)) -> Batch? {
  require n > 0
  spec front = (old self).front_place()
  claim result == (old self).peek()
  claim if result is some(batch) {
    @portion_count == old @portion_count - batch.portions
  } else {
    identical(self, old self)
  }

  // The orders of the front batch leave, and no other order changes or moves.
  claim every ticket: Ticket {
    if (old self).place_of(ticket) == front {
      not @is_waiting(ticket)
    } else {
      @leaves_alone(old self, ticket)
    }
  }

  // Each of those is served just once, as it was ordered and with its own ticket. Nothing else is.
  claim before hand_over(ticket, order, _, _) {
    (old self).order_for(ticket) == order
      and (old self).place_of(ticket) == front
      and (old self).is_original(ticket)
  } except [serve]

  claim before hand_over(ticket, _, _, _) {
    every hand_over(earlier, _, _, _) returned _ { earlier.number < ticket.number }
  } except [serve]

  claim every ticket: Ticket {
    if (old self).is_waiting(ticket) and (old self).place_of(ticket) == front {
      any hand_over(served, _, _, _) returned _ { served.number == ticket.number }
    }
  }

  spec before = @ledger()
  proof the_front_is_first(@batches)
  slot = @batches.front()
  if slot == @batches.ends() { return none }
  entry = @batches.slots[slot]
  batch = @batch_at(slot)
  if n > cached_orders {
    @lookahead.note_take(entry.id, ids => {
      if @part_count > cached_orders { prefetch_batches(ids, @batches, @records) }
    })
  }

  proof ledgers.taking_keeps_it_valid(before, entry.id)
  spec after = before.without_batch(entry.id)
  var index: RecordIndex<n> = @batches.anchors[entry.id].first_order
  @batches.remove(slot, 0)
  deduct(edit @portion_count, batch.portions)

  loop {
    invariant before.is_in(index, entry.id)
    invariant are_counted(@records, @spare_records, @part_count)
    invariant every at in 0..n + 1 {
      is_served = before.is_in(at, entry.id) and before.orders[at].rank < before.orders[index].rank
      @records[at] == Record {
        ..(old @records)[at],
        number: if is_served { 0 } else { (old @records)[at].number },
      }
    }

    invariant every hand_over(earlier, _, _, _) returned _ {
      earlier.number < (old @records)[index].number
    }

    invariant every at in 0..n + 1 {
      if before.is_in(at, entry.id) and before.orders[at].rank < before.orders[index].rank {
        any hand_over(served, _, _, _) returned _ { served.number == (old @records)[at].number }
      }
    }

    decreases @part_count

    proof ledgers.the_chain_covers_a_batch(before, entry.id, index)
    record = @records[index]
    release(edit @records, edit @spare_records, edit @part_count, index)
    split = @splits.owner_of(index)
    to_come = if split == 0 { 0 } else { @splits.remove_part(index, record.portions, 0) }
    if to_come == 0 { count_out(edit @order_count) }
    ticket = ticket_for(@id, record.number, split, index, entry.id)
    hand_over(ticket, record.order_of(entry.item), to_come, serve)
    if index == entry.last_order {
      @records[record.next].previous = 0
      @kept = proof_only(after.orders)
      prove @ledger() == after
      return batch
    }

    index = record.next
  }
}

// Returns the batch that `take_next` would, and leaves it waiting.
pub fn OrderQueue.peek<n>(self) -> Batch? {
  claim (result is none) == (@order_count == 0)
  claim every ticket: Ticket {
    if @order_for(ticket) is some(order) {
      result is some(batch)
        and @front_place() <= @place_of(ticket)
        and if @place_of(ticket) == @front_place() { order.item == batch.item }
    }
  }

  claim if result is some(batch) {
    batch.portions == @portions_at(@front_place()) and 1 <= batch.portions <= @capacity
  }

  proof the_front_is_first(@batches)
  proof if @batches.front() != n + 1 {
    ledgers.a_batch_holds_its_orders(@ledger(), @batches.slots[@batches.front()].id)
  }

  slot = @batches.front()
  if slot == @batches.ends() { none } else { @batch_at(slot) }
}

// Calls `visit` with each waiting batch, from the front of the queue to the back.
pub fn OrderQueue.each_batch<n>(self, visit: fn(Batch)) {
  proof the_front_is_first(@batches)
  var slot: Slot<n> = @batches.front()
  while slot != @batches.ends() {
    // The links only lead to batches, each with a later place than the last.
    invariant slot == n + 1 or @batches.holds_a_batch(slot)
    decreases @batches.places_left(slot)

    proof the_line_leads_on(@batches, slot)
    visit(@batch_at(slot))
    slot = @batches.slots[slot].behind
  }
}

// Whether a ticket is this queue's, and any of its order has yet to be served or canceled.
pub fn OrderQueue.is_waiting<n>(self, ticket: Ticket) -> Bool {
  claim never allocates
  claim result == (@order_for(ticket) is not none)
  claim if ticket.queue_id != @id { not result }

  @last_part_of(ticket) is not none
}

// How many of a ticket's portions have yet to be served or canceled. It's 0 for another queue's.
pub fn OrderQueue.portions_waiting<n>(self, ticket: Ticket) -> Int {
  claim never allocates

  index = @last_part_of(ticket) else return 0
  if ticket.is_split() { @splits.waiting[ticket.index] } else { @records[index].portions }
}

pub fn OrderQueue.batch_count<n>(self) -> Size {
  claim result == live_count(@ledger().batches)

  @batches.size
}

// Returns the record of a waiting order's last part.
inline fn OrderQueue.last_part_of<n>(self, ticket: Ticket) -> RecordIndex<n>? {
  if ticket.queue_id != @id or ticket.index > n { return none }
  split = if ticket.is_split() { ticket.index } else { 0 }
  index: RecordIndex<n> = if ticket.is_split() { @splits.last_parts[split] } else { ticket.index }
  if @records[index].number != ticket.number or @splits.owner_of(index) != split { return none }
  index
}

// Puts a part in its item's open batch if it fits there, or else in a new batch at the back. It
// starts a new order, unless `split` is the id of the one that's being added.
inline fn OrderQueue.add_part<n>(edit self, order: Order, split: SplitId<n>) -> Ticket {
  require @part_count < n, 1 <= order.portions <= @capacity

  if n > cached_orders {
    @batches.slots.prefetch(@batches.home_of(order.item))
    @records.prefetch(spare_at(@spare_records, min(@part_count + 8, n - 1)))
  }

  spec before = @ledger()
  index = spare_at(@spare_records, @part_count)
  proof ledgers.a_free_record_means_a_free_id(before, index)
  proof ledgers.the_total_is_bounded(before)
  @part_count += 1
  @portion_count += order.portions
  if split == 0 or @splits.waiting[split] == 0 {
    @order_count += 1
    @last_number += 1
  }

  number = @last_number
  portions = u32(order.portions)
  if split != 0 { @splits.add_part(split, index, portions) }

  edit record = @records[index]
  record.number = number
  record.customer = order.customer
  record.portions = portions
  record.next = 0

  slot = @batches.find(order.item)
  open = @batches.slots[slot]
  record.previous = open.last_order
  @records[open.last_order].next = index

  starts_batch = portions > open.room
  if n <= cached_orders {
    @batches.start_if(starts_batch, slot, order.item, index)
  } else if starts_batch {
    @batches.start_if(true, slot, order.item, index)
    @batches.prefetch_after_start(slot)
    @lookahead.note_start(@batches.slots[slot].id)
  }

  capacity = u32(@capacity)
  @batches.fill(slot, (if starts_batch { capacity } else { open.room }) - portions, index)
  batch = @batches.slots[slot].id
  @records[index].batch = batch

  spec held = @batches.model.batches[batch]
  spec after = before.with_order(index, open.last_order, portions, batch, held)
  proof ledgers.adding_keeps_it_valid(before, index, portions, open.id, batch, held)
  @kept = proof_only(after.orders)
  prove @ledger() == after
  proof joining_is_fair(old self, order, open.id)
  ticket_for(@id, number, split, index, batch)
}

// Cancels an order's last part, and returns it. Its batch keeps its position, unless it's left
// empty.
inline fn OrderQueue.remove_part<n>(edit self, index: RecordIndex<n>) -> Order {
  require n > 0

  spec before = @ledger()
  proof ledgers.canceling_keeps_it_valid(before, index)
  record = @records[index]
  @records[record.previous].next = record.next
  @records[record.next].previous = record.previous
  release(edit @records, edit @spare_records, edit @part_count, index)
  deduct(edit @portion_count, record.portions)
  if @splits.owner_of(index) == 0
      or @splits.remove_part(index, record.portions, record.previous) == 0 {
    count_out(edit @order_count)
  }

  proof anchors_lead_to_batches(@batches, record.batch)
  Anchor { slot, first_order } = @batches.anchors[record.batch]
  if first_order == index { @batches.set_first_order(record.batch, record.next) }

  entry = @batches.slots[slot]
  room = entry.room + record.portions
  @batches.fill(
    slot,
    room,
    if entry.last_order == index { record.previous } else { entry.last_order },
  )
  if room == @capacity { @batches.remove(slot, @records[record.previous].batch) }

  @kept = proof_only(before.without_order(index).orders)
  prove @ledger() == before.without_order(index)
  record.order_of(entry.item)
}

// Cancels some of a part's portions, but not all.
fn OrderQueue.trim_part<n>(edit self, index: RecordIndex<n>, portions: u32) {
  @records[index].portions -= portions
  @portion_count -= portions
  split = @splits.owner_of(index)
  if split != 0 { @splits.waiting[split] -= portions }

  slot = @batches.anchors[@records[index].batch].slot
  entry = @batches.slots[slot]
  @batches.fill(slot, entry.room + portions, entry.last_order)
}

fn OrderQueue.batch_at<n>(self, slot: Slot<n>) -> Batch {
  Batch { item: @batches.slots[slot].item, portions: @capacity - @batches.slots[slot].room }
}

// A claim can't name the calls of a closure, so `take_next_parts` makes them all through this.
// proved.stet shows that none goes round it.
inline fn hand_over(ticket: Ticket, order: Order, to_come: Int, serve: fn(Ticket, Order, Int)) {
  serve(ticket, order, to_come)
}

// Frees the record of a part that has left its batch.
inline fn release<n>(
  edit records: [Record<n>; n + 1],
  edit spares: [Spare<n>; n],
  edit count: Count<n>,
  index: RecordIndex<n>,
) {
  proved require are_counted(records, spares, count), index > 0, records[index].number != 0
  claim are_counted(records, spares, count) and count == old count - 1
  claim records == (old records).with_item_at(index, Record { ..(old records)[index], number: 0 })

  records[index].number = 0
  put_back(edit spares, edit count, index)
}

// These two keep guards out of `take_next`. There, claims can't show that one never fails, since
// each caller's closure makes a new instance of it. So these mustn't be `inline`.
fn deduct(edit total: Size, portions: Int) {
  proved require 0 <= portions <= total
  claim total == old total - portions

  total -= portions
}

fn count_out<n>(edit count: Count<n>) {
  proved require count > 0
  claim count == old count - 1

  count -= 1
}

inline fn ticket_for(queue_id: QueueId, number: Int, split: u32, index: u32, batch: u32) -> Ticket {
  if split == 0 {
    Ticket { queue_id, number, index, batch }
  } else {
    Ticket { queue_id, number, index: split, batch: 0 }
  }
}

inline fn Ticket.is_split(self) -> Bool { @batch == 0 }

fn Record.order_of<n>(self, item: Item) -> Order {
  Order { item, portions: @portions, customer: @customer }
}

// Starts to fetch the batches that will be taken soon. Each one passes through four stages as it
// nears the front, and each stage follows the links that the one before fetched. That reaches up to
// five of its orders, and the record after them, which a take unlinks.
inline fn prefetch_batches<n>(
  ids: [BatchId<n>],
  batches: BatchTable<n>,
  records: [Record<n>; n + 1],
) {
  batches.anchors.prefetch(ids[reach])

  far = batches.anchors[ids[reach * 3 / 4]]
  batches.slots.prefetch(far.slot)
  batches.slots.prefetch(far.slot + 1)  // A removal looks there for an entry to shift back.
  records.prefetch(far.first_order)

  middle = batches.anchors[ids[reach / 2]]
  records.prefetch(records[middle.first_order].next)
  records.prefetch(batches.slots[middle.slot].last_order)

  near = batches.anchors[ids[reach / 4]]
  second = records[near.first_order].next
  last = batches.slots[near.slot].last_order
  records.prefetch(records[second].next)
  records.prefetch(records[last].previous)
  records.prefetch(records[last].next)
}
