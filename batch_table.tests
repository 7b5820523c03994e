// These tests choose each dish's home slot, so that they decide which entries collide.

fn BatchTable.start_dish<n>(edit self, dish: u32, home: Slot) -> BatchId {
  slot = @find(Item { dish }, home)
  @start(slot, Item { dish }, home)
  @slots[slot].id
}

// The slots of the waiting batches, from the front of the line to the back.
fn BatchTable.line<n>(self) -> List<Slot> {
  var line = List<Slot>(), slot = @front()
  while slot != 0 and line.size <= n {
    line.push(slot)
    slot = @slots[slot].behind
  }

  line
}

// Whether the links agree in both directions, and a search finds the line's batches and no others.
fn BatchTable.is_sound<n>(self) -> Bool {
  var ahead: Slot = 0
  for slot in @line() {
    entry = @slots[slot]
    if entry.ahead != ahead or @slot_of[entry.id] != slot { return false }
    if @find(entry.item, entry.home) != slot { return false }
    ahead = slot
  }

  @slots[0].ahead == ahead
    and @line().size == @size
    and @slots.count(entry => entry.id != 0) == @size
}

test "a deletion shifts colliding entries back, and the line follows them" {
  var batches = BatchTable<4> { seed: 0 }
  for dish in 0..3 { _ = batches.start_dish(u32(dish), 2) }
  expect batches.line() == [2, 3, 4]
  batches.remove(2)
  expect batches.line() == [2, 3] and batches.slots[2].item.dish == 1 and batches.is_sound()
}

test "a shift wraps around the table's end, and passes over an entry that's at home" {
  var batches = BatchTable<4> { seed: 0 }
  _ = batches.start_dish(0, 8)
  _ = batches.start_dish(1, 1)
  _ = batches.start_dish(2, 8)
  expect batches.line() == [8, 1, 2]
  batches.remove(8)
  expect batches.line() == [1, 8] and batches.is_sound()
}

test "every layout of a small table survives every pair of deletions" {
  for layout in 0..8 * 8 * 8 * 8 {
    for removals in 0..4 * 3 {
      var batches = BatchTable<4> { seed: 0 }, ids = List<BatchId>()
      for dish in 0..4 {
        ids.push(batches.start_dish(u32(dish), u32((layout >> (3 * dish)) % 8 + 1)))
      }

      for place in [removals % 4, removals / 4] {
        batches.remove(batches.slot_of[ids.remove(place)])
        expect batches.is_sound() and batches.line().map(slot => batches.slots[slot].id) == ids
      }
    }
  }
}

test "an item's home is in the hash table" (item: Item, seed: u64) {
  expect 1 <= BatchTable<3> { seed }.home_of(item) <= 6
}
