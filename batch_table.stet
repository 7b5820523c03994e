// The waiting batches. They're stored in the slots of a hash table, and linked into a line by slot
// number.
//
// The table uses linear probing, and is never more than two thirds full. A deletion shifts entries
// back and leaves no tombstone, so lookups don't slow down as the table ages.
//
// An item can have many batches. If all of them were hashed, a popular dish would form one long run
// for every search to cross. So only its newest batch is in the hash table.
//
// - Slot 0 holds no batch. An empty slot's links lead there, so it absorbs their repairs.
// - Slots 1 to n are where the batch with that id is parked while its item has a newer one.
// - Slot n + 1 holds no batch. It joins the two ends of the line. Its links start as 0, which
//   stands for itself, so that a blank table is an empty one.
// - The rest are the hash table.
//
// Each function that has a `proved require` is `internal` or private. If one were `pub`, every
// user's release would have to prove the table again, at their size.

part proofs/batch_table

import ./item { Hasher, Item }
import ./line {
  Held, Line, filling_keeps_order, is_first, is_just_before, is_newest_for, live_count,
  removing_keeps_order, starting_keeps_order, the_links_agree_with_places,
}
import ./spares { Count, Spare, has_no_repeats, number_at, put_back, spare_at }

// The hash table has one and a half slots for each batch, and another half for each of the first
// `roomy`. Fewer collisions speed up a small table, but a large one waits for memory either way.
pub const roomy = 4096

// A table for n batches. Its slots are slot 0, the n for parking, the ends and the hash table.
pub type TableFor<n> = BatchTable<n, 1 + n + 1 + (3 * n + min(n, roomy)) / 2>

// Each link has the range of the array that it leads into, so following it needs no guard. A table
// has m slots.
pub type Slot<m> = u32 where it < m
pub type RecordIndex<n> = u32 where it <= n

// A batch keeps its id wherever it moves. Ids start at 1.
pub type BatchId<n> = u32 where it <= n

pub const no_record: u32 = 0
pub const no_batch: u32 = 0

// What `add` needs to know of a batch. At 32 bytes, it's half of a cache line.
pub data Entry<n, m> {
  item: Item = Item { dish: 0 },
  id: BatchId<n> = 0,  // In an empty slot, this and the fields below are 0.
  ahead: Slot<m> = 0,  // The batch's neighbors in the line.
  behind: Slot<m> = 0,

  // The table only carries these. The queue fills them in.
  room: u32 = 0,  // How many more portions would fit.
  last_part: RecordIndex<n> = 0,
}

// The rest of a batch, which is found by its id and never moves.
pub data Anchor<n, m> { slot: Slot<m> = 0, first_part: RecordIndex<n> = 0 }

// Has room for n batches, in m slots. `TableFor` works out m. It has to be a parameter, since an
// array's size can't come from a function or a generic constant.
pub data BatchTable<n, m> {
  slots: [Entry<n, m>; m] = [Entry<n, m> {}; m],
  anchors: [Anchor<n, m>; n + 1] = [Anchor<n, m> {}; n + 1],
  spare_ids: [Spare<n>; n] = [0; n],  // A stack, whose top is at `size`.
  size: Count<n> = 0,
  hasher: Hasher,
  model: ProofOnly<Line> = proof_only(Line.empty(n)),
}

// These let boxing.stet make blanks without naming m.
pub fn BatchTable.blank_entry<n, m>() -> Entry<n, m> { Entry {} }
pub fn BatchTable.blank_anchor<n, m>() -> Anchor<n, m> { Anchor {} }

// Returns the slot of the batch at the front of the line, or `ends()` if there's none.
pub inline fn BatchTable.front<n, m>(self) -> Slot<m> { @or_ends(@slots[@ends()].behind) }

inline fn BatchTable.back<n, m>(self) -> Slot<m> { @or_ends(@slots[@ends()].ahead) }

inline fn BatchTable.or_ends<n, m>(self, link: Slot<m>) -> Slot<m> {
  if link == 0 { @ends() } else { link }
}

pub inline fn BatchTable.ends<n, m>(self) -> Slot<m> { u32(n + 1) }

// Returns the slot where a search for the item begins.
pub inline fn BatchTable.home_of<n, m>(self, item: Item) -> Slot<m> {
  claim result == home_for<n, m>(@hasher, item)

  first = u64(n + 2)
  u32(first + @hasher.hash(item).mul_high(u64(@slots.size) - first))
}

// Returns the slot of the item's newest batch, or else the empty slot where that batch would go.
internal fn BatchTable.find<n, m>(self, item: Item) -> Slot<m> {
  proved require n > 0, @is_valid()
  claim @is_slot_for(result, item) and is_newest_for(@model.batches, @slots[result].id, item)
  claim @slots[result] == Entry<n, m> {} or @shows(result, @slots[result].id)

  proof unfold @is_valid()
  proof the_links_agree_with_places(@model)
  spec home = home_for<n, m>(@hasher, item)
  spec empty = @an_empty_slot()
  var slot: Slot<m> = @home_of(item)
  while @slots[slot].holds_other_than(item) {
    invariant slot >= n + 2 and not is_on_the_way(home, empty, slot)
    invariant every passed in n + 2..@slots.size {
      if is_on_the_way(home, passed, slot) {
        @slots[passed].id != 0 and @slots[passed].item != item
      }
    }

    decreases @steps(slot, empty)

    slot = @following(slot)
  }

  prove every id in 1..n + 1 {
    if @model.is_newest(id) and @model.batches[id].item == item { @anchors[id].slot == slot }
  }

  slot
}

// Starts a batch at the back of the line, in the slot that `find` returned for its item. If the
// slot held a batch, that one is parked, and keeps its place in the line.
//
// If `is_wanted` is false, the slot has to hold a batch, and the same steps put that back as it
// was. That's quicker than a branch that the processor can't predict.
internal inline fn BatchTable.start_if<n, m>(
  edit self,
  is_wanted: Bool,
  slot: Slot<m>,
  item: Item,
  first_part: RecordIndex<n>,
) {
  require @size < n
  proved require @is_valid(), @is_slot_for(slot, item), is_wanted or @slots[slot].id != 0
  claim @is_valid() and @holds_a_batch(slot) and @size == old @size + Int(is_wanted)
  claim if is_wanted {
    not (old @model).has(@slots[slot].id)
      and (every batch in (old @model).batches { batch.place < (old @model).next_place() })
      and @model.batches == (old @model).batches.with_item_at(@slots[slot].id, Held {
        place: (old @model).next_place(),
        item,
        first_part,
        room: @slots[slot].room,
        last_part: @slots[slot].last_part,
      })
  } else {
    @model.batches == (old @model).batches and @slots[slot].id == (old @slots)[slot].id
  }

  new_id = spare_at(@spare_ids, @size)
  @size += Int(is_wanted)
  @anchors[new_id] = Anchor { slot, first_part }

  newest = @slots[slot]
  @move(slot, if is_wanted { newest.id } else { slot })

  // Whatever was in the slot has been parked, so nothing is overwritten.
  prove if is_wanted {
    every id in 1..n + 1 { not @model.has(id) or @anchors[id].slot != slot }
  }

  spec parked = self
  back = @back()
  ahead = if is_wanted { back } else { newest.ahead }
  behind = if is_wanted { @ends() } else { newest.behind }

  edit entry = @slots[slot]
  entry.item = item
  entry.id = if is_wanted { new_id } else { newest.id }
  entry.ahead = ahead
  entry.behind = behind
  @slots[ahead].behind = slot
  @slots[behind].ahead = slot

  spec started = Held {
    place: @model.next_place(),
    item,
    first_part,
    room: newest.room,
    last_part: newest.last_part,
  }

  proof starting_keeps_order(@model, new_id, started)
  @model = proof_only(if is_wanted { @model.with_started(new_id, started) } else { @model })
  proof if is_wanted {
    appending_keeps_it_linked(parked, self, new_id)
  } else {
    prove @slots == parked.slots
  }

  prove @is_counted()
  prove @parks_older_batches()
  prove @is_hashed(0)
}

// Sets how many more portions a batch has room for, and which of its parts is the last.
internal inline fn BatchTable.fill<n, m>(
  edit self,
  slot: Slot<m>,
  room: u32,
  last_part: RecordIndex<n>,
) {
  spec id = (old @slots)[slot].id
  proved require @is_valid(), @holds_a_batch(slot)
  claim @is_valid() and @holds_a_batch(slot) and @slots[slot].id == id and @size == old @size
  claim @model.batches
    == (old @model).batches.with_item_at(id, Held { ..(old @model).batches[id], room, last_part })

  @slots[slot].room = room
  @slots[slot].last_part = last_part

  spec filled = Held { ..@model.batches[id], room, last_part }
  proof filling_keeps_order(@model, id, filled)
  @model = proof_only(@model.with_batch(id, filled))
}

internal inline fn BatchTable.set_first_part<n, m>(
  edit self,
  id: BatchId<n>,
  first_part: RecordIndex<n>,
) {
  proved require @is_valid(), @model.has(id)
  claim @is_valid() and @size == old @size
  claim @model.batches
    == (old @model).batches.with_item_at(id, Held { ..(old @model).batches[id], first_part })

  @anchors[id].first_part = first_part

  spec filled = Held { ..@model.batches[id], first_part }
  proof filling_keeps_order(@model, id, filled)
  @model = proof_only(@model.with_batch(id, filled))
}

// An anchor is fetched this many starts before it's used, so that it has time to arrive. That's
// fewer than prefetch.stet's `adds_ahead`, since not every add starts a batch.
const starts_ahead = 4

// Starts to fetch where a new batch would be parked, and the anchor of one that will start soon.
pub inline fn BatchTable.prefetch_after_start<n, m>(self, slot: Slot<m>) {
  require n > 0

  @slots.prefetch(@slots[slot].id)
  @anchors.prefetch(spare_at(@spare_ids, min(@size + starts_ahead, n - 1)))
}

// Removes a batch from anywhere in the line. Other batches may move to new slots. `older` is the
// item's waiting batch from just before this one, or `no_batch`.
internal inline fn BatchTable.remove<n, m>(edit self, slot: Slot<m>, older: BatchId<n>) {
  require n > 0
  proved require @is_valid(),
    @holds_a_batch(slot),
    is_just_before(@model.batches, older, @slots[slot].id)
  claim @is_valid() and @size == old @size - 1
  claim @model.batches == (old @model).batches.with_item_at((old @slots)[slot].id, Held {})

  spec empty = @an_empty_slot()
  entry = @slots[slot]
  @slots[entry.ahead].behind = entry.behind
  @slots[entry.behind].ahead = entry.ahead
  put_back(edit @spare_ids, edit @size, entry.id)

  proof removing_keeps_order(@model, entry.id, older)
  @model = proof_only(@model.without(entry.id, older))
  proof unlinking_keeps_it_linked(old self, self, entry.id, older)
  prove @is_counted()
  prove @is_hashed(slot)

  if older != no_batch and slot > n {
    @move(older, slot)  // It's now the item's newest batch, so it's hashed again.
    return
  }

  // Nothing can shift into a parking slot. Looking at that slot again, now that it's empty, saves
  // a branch on which kind it is.
  @slots[slot] = Entry {}
  next = @following(slot)
  if @slots[if slot > n { next } else { slot }].id != 0 { @close_gap(slot, proof_only(u32(empty))) }
}

// Empties a slot, and shifts back each entry that a search would otherwise no longer reach. The
// proof needs to know of another slot that's `empty`, to show that this stops before coming round.
fn BatchTable.close_gap<n, m>(edit self, emptied: Slot<m>, empty: ProofOnly<Slot<m>>) {
  proved require emptied >= n + 2, empty >= n + 2, empty != emptied, @slots[empty].id == 0
  proved require @is_linked(),
    @parks_older_batches(),
    @is_hashed(emptied),
    not @holds_a_batch(emptied)
  claim @is_linked() and @parks_older_batches() and @is_hashed(0)
  claim identical(self, BatchTable { ..old self, slots: @slots, anchors: @anchors })

  var gap: Slot<m> = emptied, slot: Slot<m> = @following(emptied)
  while @slots[slot].id != 0 {
    invariant gap >= n + 2
      and slot >= n + 2
      and @slots[empty].id == 0
      and is_on_the_way(slot, empty, gap)
    invariant @is_linked()
      and @parks_older_batches()
      and @is_hashed(gap)
      and not @holds_a_batch(gap)
    invariant every passed in n + 2..@slots.size {
      if passed != gap and is_on_the_way(gap, passed, slot) {
        not is_on_the_way(home_for<n, m>(@hasher, @slots[passed].item), gap, passed)
      }
    }

    decreases @steps(slot, empty)

    // An entry can't move to before its home. Where the table wraps around, so do both
    // differences, which keeps them in the order of the true distances.
    if slot -% @home_of(@slots[slot].item) >= slot -% gap {
      @move(slot, gap)
      gap = slot
    }

    slot = @following(slot)
  }

  @slots[gap] = Entry {}
}

// Copies a batch to another slot, and repairs every link to it.
inline fn BatchTable.move<n, m>(edit self, source: Slot<m>, target: Slot<m>) {
  spec moved = (old @slots)[source].id
  proved require @is_linked()
  proved require if moved == 0 {
    target == 0 and @slots[source] == Entry<n, m> {}
  } else {
    @holds_a_batch(source)
      and (target == moved or target >= n + 2)
      and (target == source or not @holds_a_batch(target))
  }

  claim @is_linked()
  claim every id in 1..n + 1 {
    @anchors[id].slot == if id == moved { target } else { (old @anchors)[id].slot }
  }

  claim @slots[target].id == moved and @slots[target].item == (old @slots)[source].item
  claim every slot in 1..@slots.size {
    if slot != target {
      @slots[slot]
          == Entry { ..(old @slots)[slot], ahead: @slots[slot].ahead, behind: @slots[slot].behind }
        and if slot >= n + 2 and @slots[slot].id == 0 { @slots[slot] == (old @slots)[slot] }
    }
  }

  claim identical(self, BatchTable { ..old self, slots: @slots, anchors: @anchors })

  (id, ahead, behind) = (@slots[source].id, @slots[source].ahead, @slots[source].behind)
  @slots[target] = @slots[source]
  @slots[ahead].behind = target
  @slots[behind].ahead = target
  @anchors[id].slot = target
}

inline fn BatchTable.following<n, m>(self, slot: Slot<m>) -> Slot<m> {
  next = slot + 1
  if next >= @slots.size { u32(n + 2) } else { next }
}

// This is one test, since neither half of it could be predicted alone.
inline fn Entry.holds_other_than<n, m>(self, item: Item) -> Bool {
  claim result == (@id != 0 and @item != item)

  difference =
    (@item.dish ^ item.dish) | (@item.variation ^ item.variation) | (@item.notes ^ item.notes)
  min(difference, @id) != 0
}
