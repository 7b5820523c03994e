// The waiting batches. They're stored in the slots of a hash table, and linked into a line by slot
// number.
//
// The table uses linear probing, and is never more than half full. A deletion shifts entries back
// and leaves no tombstone, so lookups don't slow down as the table ages.
//
// Slot 0 holds no batch. It joins the two ends of the line, so that linking needs no special cases.
// Slots 1 to 2n are the hash table.

import ./item { Item }

pub type Slot = u32

// A batch keeps its id wherever it moves. Ids start at 1.
pub type BatchId = u32

pub data Entry {
  item: Item = Item { dish: 0 },
  id: BatchId = 0,  // This is 0 in an empty slot.
  home: Slot = 0,   // Where a search for the item begins.
  ahead: Slot = 0,  // The batch's neighbors in the line.
  behind: Slot = 0,
}

// Has room for n batches.
pub data BatchTable<n> {
  slots: [Entry; 2 * n + 1] = [Entry {}; 2 * n + 1],

  // For an id that's in use, this has the batch's slot. For a free one, it has the next free id.
  slot_of: [u32; n + 1] = [0; n + 1],
  free_id: BatchId = 0,
  size: Size = 0,
  seed: u64,
}

// Returns the slot of the batch at the front of the line, or 0 if there's none.
pub fn BatchTable.front<n>(self) -> Slot { @slots[0].behind }

pub fn BatchTable.home_of<n>(self, item: Item) -> Slot {
  u32(item.hash(@seed).mul_high(u64(2 * n))) + 1
}

// Returns the slot of the item's batch, or else the empty slot where that batch would go.
pub fn BatchTable.find<n>(self, item: Item, home: Slot) -> Slot {
  var slot = home
  while @slots[slot].id != 0 and @slots[slot].item != item { slot = @following(slot) }
  slot
}

// Starts a batch at the back of the line, in the slot that `find` returned for its item.
pub fn BatchTable.start<n>(edit self, slot: Slot, item: Item, home: Slot) {
  require @size < n

  id = @unused_id()
  ahead = @slots[0].ahead
  @slots[slot] = Entry { item, id, home, ahead }
  @slots[ahead].behind = slot
  @slots[0].ahead = slot
  @slot_of[id] = slot
  @size += 1
}

// Removes a batch from anywhere in the line. Other batches may move to new slots.
pub fn BatchTable.remove<n>(edit self, slot: Slot) {
  entry = @slots[slot]
  @slots[entry.ahead].behind = entry.behind
  @slots[entry.behind].ahead = entry.ahead
  @slot_of[entry.id] = @free_id
  @free_id = entry.id
  @size -= 1
  @close_gap(slot)
}

fn BatchTable.unused_id<n>(edit self) -> BatchId {
  // If none is free, the ids in use are exactly 1 to size.
  id = @free_id
  if id == 0 { return u32(@size + 1) }
  @free_id = @slot_of[id]
  id
}

// Empties a slot, and shifts back each entry that a search would otherwise no longer reach.
fn BatchTable.close_gap<n>(edit self, emptied: Slot) {
  var gap = emptied, slot = @following(emptied)
  while @slots[slot].id != 0 {
    // An entry can't move to before its home. Where the table wraps around, so do both
    // differences, which keeps them in the order of the true distances.
    if slot -% @slots[slot].home >= slot -% gap {
      @move(slot, gap)
      gap = slot
    }

    slot = @following(slot)
  }

  @slots[gap].id = 0
}

// Copies a batch to another slot, and repairs every link to it.
fn BatchTable.move<n>(edit self, source: Slot, target: Slot) {
  entry = @slots[source]
  @slots[target] = entry
  @slots[entry.ahead].behind = target
  @slots[entry.behind].ahead = target
  @slot_of[entry.id] = target
}

fn BatchTable.following<n>(self, slot: Slot) -> Slot {
  if slot == 2 * n { 1 } else { slot + 1 }
}
