// The waiting parts and their batches, as proofs see them, and what each call does to them. None
// of this is compiled, and it's proved once for every size.
//
// It doesn't say which order each part belongs to. book.stet does.

import ./item { Item }
import ./line { Held, is_first, is_just_before, is_live, is_newest_for, live_count }

// What a part's record says about where it goes.
pub spec data Kept {
  rank: Int = 0,  // One that was added later has a higher rank. A free record has 0.
  portions: Int = 0,
  batch: Int = 0,
  previous: Int = 0,
  next: Int = 0,
}

pub spec data Ledger { parts: List<Kept>, batches: List<Held>, capacity: Int }

pub spec fn Ledger.has(self, index: Int) -> Bool {
  0 < index < @parts.size and @parts[index].rank != 0
}

pub spec fn Ledger.is_in(self, index: Int, id: Int) -> Bool {
  @has(index) and @parts[index].batch == id
}

pub spec fn Ledger.batch_of(self, index: Int) -> Held {
  if 0 <= index < @parts.size and 0 <= @parts[index].batch < @batches.size {
    @batches[@parts[index].batch]
  } else {
    Held {}
  }
}

pub spec fn portions_in(parts: [Kept], id: Int) -> Int {
  parts.sum(part => if part.rank != 0 and part.batch == id { part.portions } else { 0 })
}

pub spec fn total_portions(parts: [Kept]) -> Int {
  parts.sum(part => if part.rank != 0 { part.portions } else { 0 })
}

pub spec fn Ledger.is_valid(self) -> Bool {
  opaque

  claim if result { @is_filed() }

  @is_filed() and @is_chained() and @is_bounded() and @adds_up()
}

// Each part is in a batch and has its own rank, and each batch has its own place.
pub spec fn Ledger.is_filed(self) -> Bool {
  @parts.size == @batches.size
    and @parts.size > 0
    and @parts[0].rank == 0
    and @parts[0].batch == 0
    and @batches[0].place == 0
    and (every at in 0..@parts.size {
      if @has(at) {
        @parts[at].rank >= 1
          and 1 <= @parts[at].portions <= @capacity
          and is_live(@batches, @parts[at].batch)
      }
    })
    and (every a in 0..@parts.size {
      every b in 0..@parts.size {
        if @has(a) and @has(b) and a != b { @parts[a].rank != @parts[b].rank }
      }
    })
    and every a in 0..@batches.size {
      every b in 0..@batches.size {
        if is_live(@batches, a) and is_live(@batches, b) and a != b {
          @batches[a].place != @batches[b].place
        }
      }
    }
}

spec fn Ledger.is_before(self, a: Int, b: Int) -> Bool {
  @has(a) and @has(b) and @batch_of(a).item == @batch_of(b).item and @parts[a].rank < @parts[b].rank
}

// An item's parts are linked oldest first, skipping none, and their batches are in that order too.
spec fn Ledger.is_chained(self) -> Bool {
  (every at in 0..@parts.size {
    if @has(at) {
      Kept { previous, next, .. } = @parts[at]
      (previous == 0 or (@is_before(previous, at) and @parts[previous].next == at))
        and (next == 0 or (@is_before(at, next) and @parts[next].previous == at))
    }
  })
    and every a in 0..@parts.size {
      every b in 0..@parts.size {
        if @is_before(a, b) {
          @batch_of(a).place <= @batch_of(b).place
            and @has(@parts[a].next)
            and @parts[@parts[a].next].rank <= @parts[b].rank
            and @has(@parts[b].previous)
            and @parts[a].rank <= @parts[@parts[b].previous].rank
        }
      }
    }
}

// Each batch knows its first and last parts, so none is empty.
spec fn Ledger.is_bounded(self) -> Bool {
  (every id in 0..@batches.size {
    if is_live(@batches, id) {
      @is_in(@batches[id].first_part, id) and @is_in(@batches[id].last_part, id)
    }
  })
    and every at in 0..@parts.size {
      if @has(at) {
        Held { first_part, last_part, .. } = @batch_of(at)
        @has(first_part)
          and @has(last_part)
          and @parts[first_part].rank <= @parts[at].rank <= @parts[last_part].rank
      }
    }
}

spec fn Ledger.adds_up(self) -> Bool {
  every id in 0..@batches.size {
    if is_live(@batches, id) {
      @batches[id].room >= 0 and @batches[id].room + portions_in(@parts, id) == @capacity
    }
  }
}

// Whether each part that's in both ledgers has the same item and place in each.
pub spec fn Ledger.moves_nothing_from(self, before: Ledger) -> Bool {
  every at in 0..@parts.size {
    if @has(at) and before.has(at) {
      @batch_of(at).item == before.batch_of(at).item
        and @batch_of(at).place == before.batch_of(at).place
    }
  }
}

// Adding

pub spec fn next_rank(parts: [Kept]) -> Int {
  opaque

  claim result > 0 and every part in parts { part.rank < result }

  1 + parts.sum(part => max(part.rank, 0))
}

// Puts a part in the batch `id`, which becomes `batch`. It follows `previous` in its item's
// chain.
pub spec fn Ledger.with_part(
  self,
  index: Int,
  previous: Int,
  portions: Int,
  id: Int,
  batch: Held,
) -> Ledger {
  require 0 <= index < @parts.size, 0 <= previous < @parts.size, 0 <= id < @batches.size

  Ledger {
    parts: @parts
      .with_item_at(previous, Kept { ..@parts[previous], next: index })
      .with_item_at(index, Kept { rank: next_rank(@parts), portions, batch: id, previous }),
    batches: @batches.with_item_at(id, batch),
    capacity: @capacity,
  }
}

pub proof fn adding_keeps_it_valid(
  ledger: Ledger,
  index: Int,
  portions: Int,
  newest: Int,
  id: Int,
  batch: Held,
) {
  spec previous = if is_live(ledger.batches, newest) { ledger.batches[newest].last_part } else { 0 }
  spec after = ledger.with_part(index, previous, portions, id, batch)

  require ledger.is_valid(), 0 < index < ledger.parts.size, not ledger.has(index)
  require 1 <= portions <= ledger.capacity, 0 < id < ledger.batches.size
  require is_newest_for(ledger.batches, newest, batch.item),
    batch.last_part == index,
    batch.room >= 0
  require if id == newest {
    batch
      == Held { ..ledger.batches[id], room: ledger.batches[id].room - portions, last_part: index }
  } else {
    not is_live(ledger.batches, id)
      and batch.first_part == index
      and batch.room == ledger.capacity - portions
      and batch.place > 0
      and every other in ledger.batches { other.place < batch.place }
  }

  claim after.is_valid() and after.moves_nothing_from(ledger)
  claim total_portions(after.parts) == total_portions(ledger.parts) + portions

  unfold ledger.is_valid()
  prove after.is_filed()
  prove after.is_chained()
  prove after.is_bounded()
  prove if id != newest { portions_in(ledger.parts, id) == 0 }
  prove after.adds_up()
}

// There are as many ids as records, and each batch has a first part of its own.
pub proof fn a_free_record_means_a_free_id(ledger: Ledger, index: Int) {
  require ledger.is_valid(), 0 < index < ledger.parts.size, not ledger.has(index)
  claim live_count(ledger.batches) < ledger.parts.size - 1

  if every batch in ledger.batches[1..] { batch.place > 0 } {
    pigeonhole_in_range(ledger.batches[1..], batch => batch.first_part, 1, ledger.parts.size)
  }
}

// Removing

pub spec fn Ledger.without_part(self, index: Int) -> Ledger {
  require @has(index)
    and 0 <= @parts[index].batch < @batches.size
    and 0 <= @parts[index].previous < @parts.size
    and 0 <= @parts[index].next < @parts.size

  Kept { portions, batch: id, previous, next, .. } = @parts[index]
  var parts = copy @parts
  parts = parts.with_item_at(previous, Kept { ..parts[previous], next })
  parts = parts.with_item_at(next, Kept { ..parts[next], previous })
  parts = parts.with_item_at(index, Kept { ..parts[index], rank: 0 })

  batch = @batches[id]
  left = Held {
    ..batch,
    room: batch.room + portions,
    first_part: if batch.first_part == index { next } else { batch.first_part },
    last_part: if batch.last_part == index { previous } else { batch.last_part },
  }

  Ledger {
    ..self,
    parts,
    batches: @batches.with_item_at(id, if left.room == @capacity { Held {} } else { left }),
  }
}

// A batch's parts add up to just one part's portions exactly when that's the only one.
proof fn portions_cover(ledger: Ledger, index: Int) {
  spec id = ledger.parts[index].batch

  require ledger.is_filed(), ledger.has(index)

  claim portions_in(ledger.parts, id) >= ledger.parts[index].portions
  claim (portions_in(ledger.parts, id) == ledger.parts[index].portions)
    == every at in 0..ledger.parts.size { at == index or not ledger.is_in(at, id) }
}

pub proof fn removing_keeps_it_valid(ledger: Ledger, index: Int) {
  spec part = ledger.parts[index]
  spec room = ledger.batch_of(index).room + part.portions
  spec after = ledger.without_part(index)

  require ledger.is_valid(), ledger.has(index)

  claim is_live(ledger.batches, part.batch) and room <= ledger.capacity
  claim part.previous != index and part.next != index
  claim after.is_valid() and after.moves_nothing_from(ledger)
  claim 0 <= total_portions(after.parts) == total_portions(ledger.parts) - part.portions
  claim if room == ledger.capacity {
    is_just_before(ledger.batches, ledger.parts[part.previous].batch, part.batch)
  }

  claim every at in 0..ledger.parts.size {
    if at != index and ledger.is_in(at, part.batch) { room < ledger.capacity }
  }

  portions_cover(ledger, index)
  spec batch = ledger.batch_of(index)
  prove index == batch.first_part
    or (ledger.is_before(batch.first_part, index) and ledger.is_in(part.previous, part.batch))
  prove index == batch.last_part
    or (ledger.is_before(index, batch.last_part) and ledger.is_in(part.next, part.batch))
  prove every other in 0..ledger.batches.size {
    if is_live(ledger.batches, other)
        and ledger.batches[other].item == batch.item
        and ledger.batches[other].place < batch.place {
      ledger.is_before(ledger.batches[other].first_part, index)
    }
  }

  prove (room == ledger.capacity)
    == (ledger.batch_of(index).first_part == ledger.batch_of(index).last_part)
  prove after.is_filed()
  prove after.is_chained()
  prove after.is_bounded()
}

// Trimming

pub spec fn Ledger.with_fewer_portions(self, index: Int, portions: Int) -> Ledger {
  require @has(index) and 0 <= @parts[index].batch < @batches.size

  part = @parts[index]
  batch = @batches[part.batch]
  Ledger {
    ..self,
    parts: @parts.with_item_at(index, Kept { ..part, portions: part.portions - portions }),
    batches: @batches.with_item_at(part.batch, Held { ..batch, room: batch.room + portions }),
  }
}

pub proof fn trimming_keeps_it_valid(ledger: Ledger, index: Int, portions: Int) {
  spec after = ledger.with_fewer_portions(index, portions)

  require ledger.is_valid(), ledger.has(index), 0 < portions < ledger.parts[index].portions

  claim ledger.batch_of(index).room + portions < ledger.capacity
  claim after.is_valid() and after.moves_nothing_from(ledger)
  claim 0 <= total_portions(after.parts) == total_portions(ledger.parts) - portions

  unfold ledger.is_valid()
  portions_cover(ledger, index)
  prove after.is_filed()
  prove after.is_chained()
  prove after.is_bounded()
  prove after.adds_up()
}

// Taking

pub spec fn Ledger.without_batch(self, id: Int) -> Ledger {
  require 0 <= id < @batches.size
    and 0 <= @batches[id].last_part < @parts.size
    and 0 <= @parts[@batches[id].last_part].next < @parts.size

  next = @parts[@batches[id].last_part].next
  parts = @parts.map(part => cleared(part, id))
  Ledger {
    ..self,
    parts: parts.with_item_at(next, Kept { ..parts[next], previous: 0 }),
    batches: @batches.with_item_at(id, Held {}),
  }
}

spec fn cleared(part: Kept, id: Int) -> Kept {
  Kept { ..part, rank: if part.batch == id { 0 } else { part.rank } }
}

proof fn clearing_adds_up(parts: [Kept], id: Int, other: Int) {
  spec after = parts.map(part => cleared(part, id))
  claim total_portions(after) == total_portions(parts) - portions_in(parts, id)
  claim other == id or portions_in(after, other) == portions_in(parts, other)
}

pub proof fn taking_keeps_it_valid(ledger: Ledger, id: Int) {
  spec after = ledger.without_batch(id)
  spec portions = ledger.capacity - ledger.batches[id].room

  require ledger.is_valid(), is_first(ledger.batches, id)

  claim after.is_valid() and after.moves_nothing_from(ledger)
  claim 0 <= total_portions(after.parts) == total_portions(ledger.parts) - portions
  claim ledger.is_in(ledger.batches[id].first_part, id)
    and ledger.is_in(ledger.batches[id].last_part, id)
  claim every at in 0..ledger.parts.size {
    if ledger.is_in(at, id) {
      ledger.parts[ledger.batches[id].first_part].rank
        <= ledger.parts[at].rank
        <= ledger.parts[ledger.batches[id].last_part].rank
    }
  }

  clearing_adds_up(ledger.parts, id, id)
  prove every at in 0..ledger.parts.size {
    after.has(at) == (ledger.has(at) and ledger.parts[at].batch != id)
      and if after.has(at) {
        after.batch_of(at) == ledger.batch_of(at)
          and after.parts[at].rank == ledger.parts[at].rank
          and after.parts[at].next == ledger.parts[at].next
      }
  }

  prove every at in 0..ledger.parts.size {
    if after.has(at) and ledger.is_in(ledger.parts[at].previous, id) {
      ledger.parts[at].previous == ledger.batches[id].last_part
    }
  }

  prove after.is_filed()
  prove after.is_chained()
  prove after.is_bounded()
  prove every other in 0..ledger.batches.size {
    other == id or portions_in(after.parts, other) == portions_in(ledger.parts, other)
  } by {
    clearing_adds_up(ledger.parts, id, other)
  }
}

// Following the links from a batch's first part reaches each of the others in turn.
pub proof fn the_chain_covers_a_batch(ledger: Ledger, id: Int, index: Int) {
  spec next = ledger.parts[index].next

  require ledger.is_valid(), ledger.is_in(index, id)

  claim if index != ledger.batch_of(index).last_part {
    ledger.is_in(next, id)
      and ledger.parts[index].rank < ledger.parts[next].rank
      and every at in 0..ledger.parts.size {
        if ledger.is_in(at, id) and ledger.parts[at].rank > ledger.parts[index].rank {
          ledger.parts[at].rank >= ledger.parts[next].rank
        }
      }
  }

  unfold ledger.is_valid()
}

pub spec fn blank_parts(n: Int) -> [Kept] {
  opaque

  claim n < 0 or result.size == n + 1
  claim every part in result { part == Kept {} }

  range_list(0, n + 1).map(_ => Kept {})
}

pub proof fn an_empty_one_is_valid(ledger: Ledger) {
  require ledger.parts.size == ledger.batches.size > 0
  require every part in ledger.parts { part == Kept {} }
  require every batch in ledger.batches { batch.place == 0 }
  claim ledger.is_valid() and total_portions(ledger.parts) == 0
}

pub proof fn the_total_is_bounded(ledger: Ledger) {
  require ledger.is_valid(), ledger.capacity < 1 << 32
  claim total_portions(ledger.parts) <= ledger.parts.size * (1 << 32)
}

// The portions of all the waiting parts whose batch has this place.
pub spec fn Ledger.portions_at(self, place: Int) -> Int {
  opaque

  @parts.sum(part => if part.rank != 0 and place_in(@batches, part.batch) == place {
    part.portions
  } else {
    0
  })
}

spec fn place_in(batches: [Held], id: Int) -> Int {
  if is_live(batches, id) { batches[id].place } else { 0 }
}

pub proof fn a_batch_holds_its_parts(ledger: Ledger, id: Int) {
  spec batch = ledger.batches[id]

  require ledger.is_valid(), is_live(ledger.batches, id)

  claim 1 <= ledger.portions_at(batch.place) == ledger.capacity - batch.room and batch.room >= 0
  claim ledger.is_in(batch.first_part, id) and ledger.is_in(batch.last_part, id)
}

// The item's newest batch, or a blank if it has none.
pub spec fn Ledger.newest_batch(self, item: Item) -> Held {
  opaque

  newest_for(@batches, item)
}

spec fn newest_for(batches: [Held], item: Item) -> Held {
  claim result == Held {} or (result.item == item and result.place > 0 and batches.has(result))
  claim every batch in batches {
    if batch.item == item { batch.place <= result.place }
  }

  last = batches.last() else return Held {}
  newest = newest_for(batches[..batches.size - 1], item)
  if last.item == item and last.place > newest.place { last } else { newest }
}

pub proof fn a_search_finds_the_newest_batch(ledger: Ledger, id: Int, item: Item) {
  require ledger.is_valid(), is_newest_for(ledger.batches, id, item)
  claim ledger.newest_batch(item) == if id == 0 { Held {} } else { ledger.batches[id] }
}

pub proof fn no_part_is_behind_the_newest_batch(ledger: Ledger, item: Item) {
  spec newest = ledger.newest_batch(item)

  require ledger.is_valid()

  claim every at in 0..ledger.parts.size {
    if ledger.has(at) and ledger.batch_of(at).item == item {
      ledger.batch_of(at).place <= newest.place
    }
  }

  claim newest == Held {}
    or (ledger.has(newest.last_part)
      and ledger.batch_of(newest.last_part) == newest
      and newest.item == item)
}
