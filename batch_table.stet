// The waiting batches. They're stored in the slots of a hash table, and linked into a line by slot
// number.
//
// The table uses linear probing, and is never more than half full. A deletion shifts entries back
// and leaves no tombstone, so lookups don't slow down as the table ages.
//
// An item can have many batches. If all of them were hashed, a popular dish would form one long run
// for every search to cross. So only its newest batch, the open one, is in the hash table.
//
// - Slot 0 holds no batch. It joins the two ends of the line, and absorbs writes to a neighbor that
//   doesn't exist, so that linking needs no special cases.
// - Slots 1 to 2n are the hash table.
// - Slot 2n + id is where that batch is parked while its item has a newer one.

import ./item { Item }

pub type Slot = u32

// A batch keeps its id wherever it moves. Ids start at 1.
pub type BatchId = u32

pub data Entry {
  item: Item = Item { dish: 0 },
  id: BatchId = 0,  // This is 0 in an empty slot.
  home: Slot = 0,   // Where a search for the item begins.
  ahead: Slot = 0,  // The batch's neighbors in the line.
  behind: Slot = 0,
  older: Slot = 0,  // Its neighbors among the batches of the same item.
  newer: Slot = 0,

  // The table only carries these. The queue fills them in.
  portions: u32 = 0,
  first_order: u32 = 0,
  last_order: u32 = 0,
}

// Has room for n batches.
pub data BatchTable<n> {
  slots: [Entry; 3 * n + 1] = [Entry {}; 3 * n + 1],

  // For an id that's in use, this has the batch's slot. For a free one, it has the next free id.
  slot_of: [u32; n + 1] = [0; n + 1],
  free_id: BatchId = 0,
  size: Size = 0,
  seed: u64,
}

// Returns the slot of the batch at the front of the line, or 0 if there's none.
pub fn BatchTable.front<n>(self) -> Slot { @slots[0].behind }

pub fn BatchTable.home_of<n>(self, item: Item) -> Slot {
  u32(item.hash(@seed).mul_high(u64(2 * n))) + 1
}

// Returns the slot of the item's open batch, or else the empty slot where that batch would go.
pub fn BatchTable.find<n>(self, item: Item, home: Slot) -> Slot {
  var slot = home
  while @slots[slot].id != 0 and @slots[slot].item != item { slot = @following(slot) }
  slot
}

// Starts a batch at the back of the line, in the slot that `find` returned for its item. If the
// item had an open batch, that one is parked, and keeps its place in the line.
pub fn BatchTable.start<n>(edit self, slot: Slot, item: Item, home: Slot) {
  require @size < n

  older = if @slots[slot].id == 0 { 0 } else { @park(slot) }
  id = @unused_id()
  ahead = @slots[0].ahead
  @slots[slot] = Entry { item, id, home, ahead, older }
  @slots[ahead].behind = slot
  @slots[0].ahead = slot
  @slot_of[id] = slot
  @size += 1
}

// Removes a batch from anywhere in the line. Other batches may move to new slots.
pub fn BatchTable.remove<n>(edit self, slot: Slot) {
  require n > 0

  entry = @slots[slot]
  @slots[entry.ahead].behind = entry.behind
  @slots[entry.behind].ahead = entry.ahead
  @slot_of[entry.id] = @free_id
  @free_id = entry.id
  @size -= 1

  @slots[entry.older].newer = entry.newer
  if entry.newer != 0 {
    @slots[entry.newer].older = entry.older
  } else if entry.older != 0 {
    @move(entry.older, slot)  // It's now the item's newest batch, so it opens again.
  } else {
    @close_gap(slot)
  }
}

// Moves an open batch out of the way of a newer one, and returns where it went.
fn BatchTable.park<n>(edit self, slot: Slot) -> Slot {
  parked = u32(2 * n) + @slots[slot].id
  @move(slot, parked)
  @slots[parked].newer = slot
  parked
}

fn BatchTable.unused_id<n>(edit self) -> BatchId {
  require n > 0

  // If none is free, the ids in use are exactly 1 to size.
  id = @free_id
  if id == 0 { return u32(@size + 1) }
  @free_id = @slot_of[id]
  id
}

// Empties a slot, and shifts back each entry that a search would otherwise no longer reach.
fn BatchTable.close_gap<n>(edit self, emptied: Slot) {
  var gap = emptied, slot = @following(emptied)
  while @slots[slot].id != 0 {
    // An entry can't move to before its home. Where the table wraps around, so do both
    // differences, which keeps them in the order of the true distances.
    if slot -% @slots[slot].home >= slot -% gap {
      @move(slot, gap)
      gap = slot
    }

    slot = @following(slot)
  }

  @slots[gap].id = 0
}

// Copies a batch to another slot, and repairs every link to it. Only an item's newest batch ever
// moves, so no `older` link leads to it.
fn BatchTable.move<n>(edit self, source: Slot, target: Slot) {
  entry = @slots[source]
  @slots[target] = entry
  @slots[entry.ahead].behind = target
  @slots[entry.behind].ahead = target
  @slots[entry.older].newer = target
  @slot_of[entry.id] = target
}

fn BatchTable.following<n>(self, slot: Slot) -> Slot {
  if slot == 2 * n { 1 } else { slot + 1 }
}
