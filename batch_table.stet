// The waiting batches. They're stored in the slots of a hash table, and linked into a line by slot
// number.
//
// The table uses linear probing, and is never more than two thirds full. A deletion shifts entries
// back and leaves no tombstone, so lookups don't slow down as the table ages.
//
// An item can have many batches. If all of them were hashed, a popular dish would form one long run
// for every search to cross. So only its newest batch, the open one, is in the hash table.
//
// - Slot 0 holds no batch. An empty slot's links lead there, so it absorbs their repairs.
// - Slots 1 to n are where the batch with that id is parked while its item has a newer one.
// - Slot n + 1 holds no batch. It joins the two ends of the line. Its links start as 0, which
//   stands for itself, so that a blank table is an empty one.
// - The rest are the hash table.

import ./item { Hasher, Item }
import ./spares { Spare, spare_at }

// The hash table has two slots for each of its first `roomy` batches, and one and a half for the
// rest. Fewer collisions speed up a small table, but a large one waits for memory either way.
pub const roomy = 4096

// Each link has the range of the array that it leads into, so following it needs no guard.
pub type Slot<n> = u32 where it < (5 * n + min(n, roomy)) / 2 + 2
pub type RecordIndex<n> = u32 where it <= n

// A batch keeps its id wherever it moves. Ids start at 1.
pub type BatchId<n> = u32 where it <= n

// What `add` needs to know of a batch. At 32 bytes, it's half of a cache line.
pub data Entry<n> {
  item: Item = Item { dish: 0 },
  id: BatchId<n> = 0,  // In an empty slot, this and the fields below are 0.
  ahead: Slot<n> = 0,  // The batch's neighbors in the line.
  behind: Slot<n> = 0,

  // The table only carries these. The queue fills them in.
  room: u32 = 0,  // How many more portions would fit.
  last_order: RecordIndex<n> = 0,
}

// The rest of a batch, which is found by its id and never moves.
pub data Anchor<n> { slot: Slot<n> = 0, first_order: RecordIndex<n> = 0 }

// Has room for n batches.
pub data BatchTable<n> {
  slots: [Entry<n>; (5 * n + min(n, roomy)) / 2 + 2] =
    [Entry<n> {}; (5 * n + min(n, roomy)) / 2 + 2],
  anchors: [Anchor<n>; n + 1] = [Anchor<n> {}; n + 1],
  spare_ids: [Spare<n>; n] = [0; n],  // A stack, whose top is at `size`.
  size: Int where 0 <= it <= n = 0,
  hasher: Hasher,
}

// Returns the slot of the batch at the front of the line, or `ends()` if there's none.
pub inline fn BatchTable.front<n>(self) -> Slot<n> { @or_ends(@slots[@ends()].behind) }

inline fn BatchTable.back<n>(self) -> Slot<n> { @or_ends(@slots[@ends()].ahead) }

inline fn BatchTable.or_ends<n>(self, link: Slot<n>) -> Slot<n> {
  if link == 0 { @ends() } else { link }
}

pub inline fn BatchTable.ends<n>(self) -> Slot<n> { u32(n + 1) }

// Returns the slot where a search for the item begins.
pub inline fn BatchTable.home_of<n>(self, item: Item) -> Slot<n> {
  first = u64(n + 2)
  u32(first + @hasher.hash(item).mul_high(u64(@slots.size) - first))
}

// Returns the slot of the item's open batch, or else the empty slot where that batch would go.
pub inline fn BatchTable.find<n>(self, item: Item) -> Slot<n> {
  var slot: Slot<n> = @home_of(item)
  while @slots[slot].holds_other_than(item) { slot = @following(slot) }
  slot
}

// Starts a batch at the back of the line, in the slot that `find` returned for its item. If the
// item had an open batch, that one is parked, and keeps its place in the line.
//
// If `is_wanted` is false, the slot has to hold a batch, and the same steps put that back as it
// was. That's quicker than a branch that the processor can't predict.
pub inline fn BatchTable.start_if<n>(
  edit self,
  is_wanted: Bool,
  slot: Slot<n>,
  item: Item,
  first_order: RecordIndex<n>,
) {
  require @size < n

  new_id = spare_at(@spare_ids, @size)
  @size += Int(is_wanted)
  @anchors[new_id] = Anchor { slot, first_order }

  open = @slots[slot]
  @move(slot, if is_wanted { open.id } else { slot })
  back = @back()
  ahead = if is_wanted { back } else { open.ahead }
  behind = if is_wanted { @ends() } else { open.behind }

  edit entry = @slots[slot]
  entry.item = item
  entry.id = if is_wanted { new_id } else { open.id }
  entry.ahead = ahead
  entry.behind = behind
  @slots[ahead].behind = slot
  @slots[behind].ahead = slot
}

// Starts to fetch where a new batch would be parked, and the anchor of one that will start soon.
pub inline fn BatchTable.prefetch_after_start<n>(self, slot: Slot<n>) {
  require n > 0

  @slots.prefetch(@slots[slot].id)
  @anchors.prefetch(spare_at(@spare_ids, min(@size + 4, n - 1)))
}

// Removes a batch from anywhere in the line. Other batches may move to new slots. `older` is the
// item's waiting batch from just before this one, or 0 if there's none.
pub inline fn BatchTable.remove<n>(edit self, slot: Slot<n>, older: BatchId<n>) {
  require n > 0

  entry = @slots[slot]
  @slots[entry.ahead].behind = entry.behind
  @slots[entry.behind].ahead = entry.ahead
  @size -= 1
  @spare_ids[@size] = entry.id

  if older != 0 and slot > n {
    @move(older, slot)  // It's now the item's newest batch, so it opens again.
    return
  }

  // Nothing can shift into a parking slot. Looking at that slot again, now that it's empty, saves
  // a branch on which kind it is.
  @slots[slot] = Entry {}
  next = @following(slot)
  if @slots[if slot > n { next } else { slot }].id != 0 { @close_gap(slot) }
}

// Empties a slot, and shifts back each entry that a search would otherwise no longer reach.
fn BatchTable.close_gap<n>(edit self, emptied: Slot<n>) {
  var gap: Slot<n> = emptied, slot: Slot<n> = @following(emptied)
  while @slots[slot].id != 0 {
    // An entry can't move to before its home. Where the table wraps around, so do both
    // differences, which keeps them in the order of the true distances.
    if slot -% @home_of(@slots[slot].item) >= slot -% gap {
      @move(slot, gap)
      gap = slot
    }

    slot = @following(slot)
  }

  @slots[gap] = Entry {}
}

// Copies a batch to another slot, and repairs every link to it.
inline fn BatchTable.move<n>(edit self, source: Slot<n>, target: Slot<n>) {
  (id, ahead, behind) = (@slots[source].id, @slots[source].ahead, @slots[source].behind)
  @slots[target] = @slots[source]
  @slots[ahead].behind = target
  @slots[behind].ahead = target
  @anchors[id].slot = target
}

inline fn BatchTable.following<n>(self, slot: Slot<n>) -> Slot<n> {
  next = slot + 1
  if next >= @slots.size { u32(n + 2) } else { next }
}

// This is one test, since neither half of it could be predicted alone.
inline fn Entry.holds_other_than<n>(self, item: Item) -> Bool {
  difference =
    (@item.dish ^ item.dish) | (@item.variation ^ item.variation) | (@item.notes ^ item.notes)
  min(difference, @id) != 0
}
