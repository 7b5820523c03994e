// The waiting orders and their batches, as proofs see them, and what each call does to them. None
// of this is compiled, and it's proved once for every size.
//
// Here each part of a split order counts as an order of its own. book.stet says whose it is.

import ./item { Item }
import ./line { Held, is_first, is_just_before, is_live, is_newest_for, live_count }

// The part of an order's record that decides where it goes.
pub spec data Kept {
  rank: Int = 0,  // One that was added later has a higher rank. A free record has 0.
  portions: Int = 0,
  batch: Int = 0,
  previous: Int = 0,
  next: Int = 0,
}

pub spec data Ledger { orders: List<Kept>, batches: List<Held>, capacity: Int }

pub spec fn Ledger.has(self, index: Int) -> Bool {
  0 < index < @orders.size and @orders[index].rank != 0
}

pub spec fn Ledger.is_in(self, index: Int, id: Int) -> Bool {
  @has(index) and @orders[index].batch == id
}

pub spec fn Ledger.batch_of(self, index: Int) -> Held {
  if 0 <= index < @orders.size and 0 <= @orders[index].batch < @batches.size {
    @batches[@orders[index].batch]
  } else {
    Held {}
  }
}

pub spec fn portions_in(orders: [Kept], id: Int) -> Int {
  orders.sum(order => if order.rank != 0 and order.batch == id { order.portions } else { 0 })
}

pub spec fn total_portions(orders: [Kept]) -> Int {
  orders.sum(order => if order.rank != 0 { order.portions } else { 0 })
}

pub spec fn Ledger.is_valid(self) -> Bool {
  opaque

  claim if result { @is_filed() }

  @is_filed() and @is_chained() and @is_bounded() and @adds_up()
}

// Each order is in a batch and has its own rank, and each batch has its own place.
pub spec fn Ledger.is_filed(self) -> Bool {
  @orders.size == @batches.size
    and @orders.size > 0
    and @orders[0].rank == 0
    and @orders[0].batch == 0
    and @batches[0].place == 0
    and (every at in 0..@orders.size {
      if @has(at) {
        @orders[at].rank >= 1
          and 1 <= @orders[at].portions <= @capacity
          and is_live(@batches, @orders[at].batch)
      }
    })
    and (every a in 0..@orders.size {
      every b in 0..@orders.size {
        if @has(a) and @has(b) and a != b { @orders[a].rank != @orders[b].rank }
      }
    })
    and every a in 0..@batches.size {
      every b in 0..@batches.size {
        if is_live(@batches, a) and is_live(@batches, b) and a != b {
          @batches[a].place != @batches[b].place
        }
      }
    }
}

spec fn Ledger.is_before(self, a: Int, b: Int) -> Bool {
  @has(a)
    and @has(b)
    and @batch_of(a).item == @batch_of(b).item
    and @orders[a].rank < @orders[b].rank
}

// An item's orders are linked oldest first, skipping none, and their batches are in that order too.
spec fn Ledger.is_chained(self) -> Bool {
  (every at in 0..@orders.size {
    if @has(at) {
      Kept { previous, next, .. } = @orders[at]
      (previous == 0 or (@is_before(previous, at) and @orders[previous].next == at))
        and (next == 0 or (@is_before(at, next) and @orders[next].previous == at))
    }
  })
    and every a in 0..@orders.size {
      every b in 0..@orders.size {
        if @is_before(a, b) {
          @batch_of(a).place <= @batch_of(b).place
            and @has(@orders[a].next)
            and @orders[@orders[a].next].rank <= @orders[b].rank
            and @has(@orders[b].previous)
            and @orders[a].rank <= @orders[@orders[b].previous].rank
        }
      }
    }
}

// Each batch knows its first and last orders, so none is empty.
spec fn Ledger.is_bounded(self) -> Bool {
  (every id in 0..@batches.size {
    if is_live(@batches, id) {
      @is_in(@batches[id].first_part, id) and @is_in(@batches[id].last_part, id)
    }
  })
    and every at in 0..@orders.size {
      if @has(at) {
        Held { first_part, last_part, .. } = @batch_of(at)
        @has(first_part)
          and @has(last_part)
          and @orders[first_part].rank <= @orders[at].rank <= @orders[last_part].rank
      }
    }
}

spec fn Ledger.adds_up(self) -> Bool {
  every id in 0..@batches.size {
    if is_live(@batches, id) {
      @batches[id].room >= 0 and @batches[id].room + portions_in(@orders, id) == @capacity
    }
  }
}

// Whether each order that's in both ledgers has the same item and place in each.
pub spec fn Ledger.moves_nothing_from(self, before: Ledger) -> Bool {
  every at in 0..@orders.size {
    if @has(at) and before.has(at) {
      @batch_of(at).item == before.batch_of(at).item
        and @batch_of(at).place == before.batch_of(at).place
    }
  }
}

// Adding

pub spec fn next_rank(orders: [Kept]) -> Int {
  opaque

  claim result > 0 and every order in orders { order.rank < result }

  1 + orders.sum(order => max(order.rank, 0))
}

// Puts an order in the batch `id`, which becomes `batch`. It follows `previous` in its item's
// chain.
pub spec fn Ledger.with_order(
  self,
  index: Int,
  previous: Int,
  portions: Int,
  id: Int,
  batch: Held,
) -> Ledger {
  require 0 <= index < @orders.size, 0 <= previous < @orders.size, 0 <= id < @batches.size

  Ledger {
    orders: @orders
      .with_item_at(previous, Kept { ..@orders[previous], next: index })
      .with_item_at(index, Kept { rank: next_rank(@orders), portions, batch: id, previous }),
    batches: @batches.with_item_at(id, batch),
    capacity: @capacity,
  }
}

pub proof fn adding_keeps_it_valid(
  ledger: Ledger,
  index: Int,
  portions: Int,
  open: Int,
  id: Int,
  batch: Held,
) {
  spec previous = if is_live(ledger.batches, open) { ledger.batches[open].last_part } else { 0 }
  spec after = ledger.with_order(index, previous, portions, id, batch)

  require ledger.is_valid(), 0 < index < ledger.orders.size, not ledger.has(index)
  require 1 <= portions <= ledger.capacity, 0 < id < ledger.batches.size
  require is_newest_for(ledger.batches, open, batch.item), batch.last_part == index, batch.room >= 0
  require if id == open {
    batch
      == Held { ..ledger.batches[id], room: ledger.batches[id].room - portions, last_part: index }
  } else {
    not is_live(ledger.batches, id)
      and batch.first_part == index
      and batch.room == ledger.capacity - portions
      and batch.place > 0
      and every other in ledger.batches { other.place < batch.place }
  }

  claim after.is_valid() and after.moves_nothing_from(ledger)
  claim total_portions(after.orders) == total_portions(ledger.orders) + portions

  unfold ledger.is_valid()
  prove after.is_filed()
  prove after.is_chained()
  prove after.is_bounded()
  prove if id != open { portions_in(ledger.orders, id) == 0 }
  prove after.adds_up()
}

// There are as many ids as records, and each batch has a first order of its own.
pub proof fn a_free_record_means_a_free_id(ledger: Ledger, index: Int) {
  require ledger.is_valid(), 0 < index < ledger.orders.size, not ledger.has(index)
  claim live_count(ledger.batches) < ledger.orders.size - 1

  if every batch in ledger.batches[1..] { batch.place > 0 } {
    pigeonhole_in_range(ledger.batches[1..], batch => batch.first_part, 1, ledger.orders.size)
  }
}

// Canceling

pub spec fn Ledger.without_order(self, index: Int) -> Ledger {
  require @has(index)
    and 0 <= @orders[index].batch < @batches.size
    and 0 <= @orders[index].previous < @orders.size
    and 0 <= @orders[index].next < @orders.size

  Kept { portions, batch: id, previous, next, .. } = @orders[index]
  var orders = copy @orders
  orders = orders.with_item_at(previous, Kept { ..orders[previous], next })
  orders = orders.with_item_at(next, Kept { ..orders[next], previous })
  orders = orders.with_item_at(index, Kept { ..orders[index], rank: 0 })

  batch = @batches[id]
  left = Held {
    ..batch,
    room: batch.room + portions,
    first_part: if batch.first_part == index { next } else { batch.first_part },
    last_part: if batch.last_part == index { previous } else { batch.last_part },
  }

  Ledger {
    ..self,
    orders,
    batches: @batches.with_item_at(id, if left.room == @capacity { Held {} } else { left }),
  }
}

// A batch's orders add up to just one order's portions exactly when that's the only one.
proof fn portions_cover(ledger: Ledger, index: Int) {
  spec id = ledger.orders[index].batch

  require ledger.is_filed(), ledger.has(index)

  claim portions_in(ledger.orders, id) >= ledger.orders[index].portions
  claim (portions_in(ledger.orders, id) == ledger.orders[index].portions)
    == every at in 0..ledger.orders.size { at == index or not ledger.is_in(at, id) }
}

pub proof fn canceling_keeps_it_valid(ledger: Ledger, index: Int) {
  spec order = ledger.orders[index]
  spec room = ledger.batch_of(index).room + order.portions
  spec after = ledger.without_order(index)

  require ledger.is_valid(), ledger.has(index)

  claim is_live(ledger.batches, order.batch) and room <= ledger.capacity
  claim order.previous != index and order.next != index
  claim after.is_valid() and after.moves_nothing_from(ledger)
  claim 0 <= total_portions(after.orders) == total_portions(ledger.orders) - order.portions
  claim if room == ledger.capacity {
    is_just_before(ledger.batches, ledger.orders[order.previous].batch, order.batch)
  }

  claim every at in 0..ledger.orders.size {
    if at != index and ledger.is_in(at, order.batch) { room < ledger.capacity }
  }

  portions_cover(ledger, index)
  spec batch = ledger.batch_of(index)
  prove index == batch.first_part
    or (ledger.is_before(batch.first_part, index) and ledger.is_in(order.previous, order.batch))
  prove index == batch.last_part
    or (ledger.is_before(index, batch.last_part) and ledger.is_in(order.next, order.batch))
  prove every other in 0..ledger.batches.size {
    if is_live(ledger.batches, other)
        and ledger.batches[other].item == batch.item
        and ledger.batches[other].place < batch.place {
      ledger.is_before(ledger.batches[other].first_part, index)
    }
  }

  prove (room == ledger.capacity)
    == (ledger.batch_of(index).first_part == ledger.batch_of(index).last_part)
  prove after.is_filed()
  prove after.is_chained()
  prove after.is_bounded()
}

// Cutting

pub spec fn Ledger.with_fewer_portions(self, index: Int, portions: Int) -> Ledger {
  require @has(index) and 0 <= @orders[index].batch < @batches.size

  order = @orders[index]
  batch = @batches[order.batch]
  Ledger {
    ..self,
    orders: @orders.with_item_at(index, Kept { ..order, portions: order.portions - portions }),
    batches: @batches.with_item_at(order.batch, Held { ..batch, room: batch.room + portions }),
  }
}

pub proof fn cutting_keeps_it_valid(ledger: Ledger, index: Int, portions: Int) {
  spec after = ledger.with_fewer_portions(index, portions)

  require ledger.is_valid(), ledger.has(index), 0 < portions < ledger.orders[index].portions

  claim ledger.batch_of(index).room + portions < ledger.capacity
  claim after.is_valid() and after.moves_nothing_from(ledger)
  claim 0 <= total_portions(after.orders) == total_portions(ledger.orders) - portions

  unfold ledger.is_valid()
  portions_cover(ledger, index)
  prove after.is_filed()
  prove after.is_chained()
  prove after.is_bounded()
  prove after.adds_up()
}

// Taking

pub spec fn Ledger.without_batch(self, id: Int) -> Ledger {
  require 0 <= id < @batches.size
    and 0 <= @batches[id].last_part < @orders.size
    and 0 <= @orders[@batches[id].last_part].next < @orders.size

  next = @orders[@batches[id].last_part].next
  orders = @orders.map(order => cleared(order, id))
  Ledger {
    ..self,
    orders: orders.with_item_at(next, Kept { ..orders[next], previous: 0 }),
    batches: @batches.with_item_at(id, Held {}),
  }
}

spec fn cleared(order: Kept, id: Int) -> Kept {
  Kept { ..order, rank: if order.batch == id { 0 } else { order.rank } }
}

proof fn clearing_adds_up(orders: [Kept], id: Int, other: Int) {
  spec after = orders.map(order => cleared(order, id))
  claim total_portions(after) == total_portions(orders) - portions_in(orders, id)
  claim other == id or portions_in(after, other) == portions_in(orders, other)
}

pub proof fn taking_keeps_it_valid(ledger: Ledger, id: Int) {
  spec after = ledger.without_batch(id)
  spec portions = ledger.capacity - ledger.batches[id].room

  require ledger.is_valid(), is_first(ledger.batches, id)

  claim after.is_valid() and after.moves_nothing_from(ledger)
  claim 0 <= total_portions(after.orders) == total_portions(ledger.orders) - portions
  claim ledger.is_in(ledger.batches[id].first_part, id)
    and ledger.is_in(ledger.batches[id].last_part, id)
  claim every at in 0..ledger.orders.size {
    if ledger.is_in(at, id) {
      ledger.orders[ledger.batches[id].first_part].rank
        <= ledger.orders[at].rank
        <= ledger.orders[ledger.batches[id].last_part].rank
    }
  }

  unfold ledger.is_valid()
  clearing_adds_up(ledger.orders, id, id)
  prove every at in 0..ledger.orders.size {
    after.has(at) == (ledger.has(at) and ledger.orders[at].batch != id)
      and if after.has(at) {
        after.batch_of(at) == ledger.batch_of(at)
          and after.orders[at].rank == ledger.orders[at].rank
          and after.orders[at].next == ledger.orders[at].next
      }
  }

  prove every at in 0..ledger.orders.size {
    if after.has(at) and ledger.is_in(ledger.orders[at].previous, id) {
      ledger.orders[at].previous == ledger.batches[id].last_part
    }
  }

  prove after.is_filed()
  prove after.is_chained()
  prove after.is_bounded()
  prove every other in 0..ledger.batches.size {
    other == id or portions_in(after.orders, other) == portions_in(ledger.orders, other)
  } by {
    clearing_adds_up(ledger.orders, id, other)
  }

  prove after.adds_up()
}

// Following the links from a batch's first order reaches each of the others in turn.
pub proof fn the_chain_covers_a_batch(ledger: Ledger, id: Int, index: Int) {
  spec next = ledger.orders[index].next

  require ledger.is_valid(), ledger.is_in(index, id)

  claim if index != ledger.batch_of(index).last_part {
    ledger.is_in(next, id)
      and ledger.orders[index].rank < ledger.orders[next].rank
      and every at in 0..ledger.orders.size {
        if ledger.is_in(at, id) and ledger.orders[at].rank > ledger.orders[index].rank {
          ledger.orders[at].rank >= ledger.orders[next].rank
        }
      }
  }

  unfold ledger.is_valid()
}

pub spec fn blank_orders(n: Int) -> [Kept] {
  opaque

  claim n < 0 or result.size == n + 1
  claim every order in result { order == Kept {} }

  range_list(0, n + 1).map(_ => Kept {})
}

pub proof fn an_empty_one_is_valid(ledger: Ledger) {
  require ledger.orders.size == ledger.batches.size > 0
  require every order in ledger.orders { order == Kept {} }
  require every batch in ledger.batches { batch.place == 0 }
  claim ledger.is_valid() and total_portions(ledger.orders) == 0
}

pub proof fn the_total_is_bounded(ledger: Ledger) {
  require ledger.is_valid(), ledger.capacity < 1 << 32
  claim total_portions(ledger.orders) <= ledger.orders.size * (1 << 32)
}

// The portions of all the waiting orders whose batch has this place.
pub spec fn Ledger.portions_at(self, place: Int) -> Int {
  opaque

  @orders.sum(order => if order.rank != 0 and place_in(@batches, order.batch) == place {
    order.portions
  } else {
    0
  })
}

spec fn place_in(batches: [Held], id: Int) -> Int {
  if is_live(batches, id) { batches[id].place } else { 0 }
}

pub proof fn a_batch_holds_its_orders(ledger: Ledger, id: Int) {
  spec batch = ledger.batches[id]

  require ledger.is_valid(), is_live(ledger.batches, id)

  claim 1 <= ledger.portions_at(batch.place) == ledger.capacity - batch.room and batch.room >= 0
  claim ledger.is_in(batch.first_part, id) and ledger.is_in(batch.last_part, id)

  prove ledger.portions_at(batch.place) == portions_in(ledger.orders, id)
}

// The item's newest batch, or a blank if it has none.
pub spec fn Ledger.open_batch(self, item: Item) -> Held {
  opaque

  newest_for(@batches, item)
}

spec fn newest_for(batches: [Held], item: Item) -> Held {
  claim result == Held {} or (result.item == item and result.place > 0 and batches.has(result))
  claim every batch in batches {
    if batch.item == item { batch.place <= result.place }
  }

  last = batches.last() else return Held {}
  newest = newest_for(batches[..batches.size - 1], item)
  if last.item == item and last.place > newest.place { last } else { newest }
}

pub proof fn the_newest_batch_is_open(ledger: Ledger, id: Int, item: Item) {
  require ledger.is_valid(), is_newest_for(ledger.batches, id, item)
  claim ledger.open_batch(item) == if id == 0 { Held {} } else { ledger.batches[id] }
}

pub proof fn the_open_batch_is_newest(ledger: Ledger, item: Item) {
  spec open = ledger.open_batch(item)

  require ledger.is_valid()

  claim every at in 0..ledger.orders.size {
    if ledger.has(at) and ledger.batch_of(at).item == item {
      ledger.batch_of(at).place <= open.place
    }
  }

  claim open == Held {}
    or (ledger.has(open.last_part)
      and ledger.batch_of(open.last_part) == open
      and open.item == item)
}
