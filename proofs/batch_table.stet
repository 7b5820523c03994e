// What's true of the table between calls, in terms of its model.

part of batch_table

pub spec fn BatchTable.is_valid<n, m>(self) -> Bool {
  opaque

  claim if result {
    @model.batches.size == n + 1 and @size == live_count(@model.batches)
  }

  @is_linked() and @is_counted() and @parks_older_batches() and @is_hashed(0)
}

spec fn BatchTable.slot_of<n, m>(self, id: Int) -> Int {
  if 0 < id <= n { @anchors[id].slot } else { n + 1 }
}

// Each of the model's batches is where its anchor says, and its links lead to the slots where its
// neighbors are now.
spec fn BatchTable.is_linked<n, m>(self) -> Bool {
  @model.has_ids(n)
    and @model.is_valid()
    and @front() == @slot_of(@model.behind[0])
    and @back() == @slot_of(@model.ahead[0])
    and every id in 1..n + 1 {
      if @model.has(id) { @stores(id) }
    }
}

spec fn BatchTable.stores<n, m>(self, id: Int) -> Bool {
  require @model.has_ids(n), 0 < id <= n

  slot = @anchors[id].slot
  (slot == id or slot >= n + 2)
    and @slots[slot].id == id
    and @slots[slot].item == @model.batches[id].item
    and @slots[slot].room == @model.batches[id].room
    and @slots[slot].last_part == @model.batches[id].last_part
    and @anchors[id].first_part == @model.batches[id].first_part
    and @slots[slot].ahead == @slot_of(@model.ahead[id])
    and @slots[slot].behind == @slot_of(@model.behind[id])
}

pub spec fn BatchTable.holds_a_batch<n, m>(self, slot: Slot<m>) -> Bool {
  @model.has(@slots[slot].id) and @anchors[@slots[slot].id].slot == slot
}

spec fn BatchTable.is_counted<n, m>(self) -> Bool {
  @size == live_count(@model.batches)
    and has_no_repeats(@spare_ids, @size)
    and every at in @size..n { not @model.has(number_at(@spare_ids, at)) }
}

spec fn BatchTable.parks_older_batches<n, m>(self) -> Bool {
  every id in 1..n + 1 {
    if @model.has(id) { (@anchors[id].slot > n) == @model.is_newest(id) }
  }
}

// The hash table has no stale entry, and no empty slot between an entry and its home. A deletion
// that's under way leaves a `gap`, of which nothing is said.
spec fn BatchTable.is_hashed<n, m>(self, gap: Int) -> Bool {
  (every slot in n + 2..@slots.size {
    if slot != gap {
      if @slots[slot].id == 0 { @slots[slot] == Entry<n, m> {} } else { @holds_a_batch(u32(slot)) }
    }
  })
    and every slot in n + 2..@slots.size {
      every passed in n + 2..@slots.size {
        if slot != gap and passed != gap and @slots[slot].id != 0 and @slots[passed].id == 0 {
          not is_on_the_way(home_for<n, m>(@hasher, @slots[slot].item), passed, slot)
        }
      }
    }
}

spec fn home_for<n, m>(hasher: Hasher, item: Item) -> Int {
  opaque

  claim n == 0 or n + 2 <= result < m

  n + 2 + hasher.hash(item).mul_high(u64(m - (n + 2)))
}

// Whether a search that starts at `from` looks at `slot` before it gets to `to`.
spec fn is_on_the_way(from: Int, slot: Int, to: Int) -> Bool {
  if from <= to { from <= slot < to } else { slot >= from or slot < to }
}

spec fn BatchTable.steps<n, m>(self, from: Int, to: Int) -> Int {
  if from <= to { to - from } else { to - from + @slots.size }
}

// The hash table has more slots than there are ids, so a search always has somewhere to stop.
spec fn BatchTable.an_empty_slot<n, m>(self) -> Int {
  opaque

  claim if n > 0 and @is_hashed(0) { n + 2 <= result < @slots.size and @slots[result].id == 0 } by {
    has_an_empty_slot(self)
  }

  n + 2 + (@slots[n + 2..].find_where(entry => entry.id == 0) else 0)
}

proof fn has_an_empty_slot<n, m>(table: BatchTable<n, m>) {
  require n > 0, table.is_hashed(0)
  claim any entry in table.slots[n + 2..] { entry.id == 0 }

  if every entry in table.slots[n + 2..] { entry.id != 0 } {
    pigeonhole_in_range(table.slots[n + 2..], entry => entry.id, 1, n + 1)
  }
}

// Whether a slot has the item's newest batch, or else is empty and where its first would go.
pub spec fn BatchTable.is_slot_for<n, m>(self, slot: Slot<m>, item: Item) -> Bool {
  slot >= n + 2
    and (if @slots[slot].id == 0 {
      every id in 1..n + 1 {
        if @model.has(id) { @model.batches[id].item != item }
      }
    } else {
      @slots[slot].item == item
    })
    and every passed in n + 2..@slots.size {
      if @slots[passed].id == 0 {
        not is_on_the_way(home_for<n, m>(@hasher, item), passed, slot)
      }
    }
}

// Whether the slot holds the batch with this id, just as the model has it.
pub spec fn BatchTable.shows<n, m>(self, slot: Slot<m>, id: Int) -> Bool {
  @model.has(id)
    and @slots[slot].id == id
    and @anchors[id].slot == slot
    and @slots[slot].item == @model.batches[id].item
    and @slots[slot].room == @model.batches[id].room
    and @slots[slot].last_part == @model.batches[id].last_part
    and @anchors[id].first_part == @model.batches[id].first_part
}

pub proof fn anchors_lead_to_batches<n, m>(table: BatchTable<n, m>, id: BatchId<n>) {
  require table.is_valid(), table.model.has(id)
  claim table.shows(table.anchors[id].slot, id)
}

pub proof fn the_front_is_first<n, m>(table: BatchTable<n, m>) {
  spec id = table.slots[table.front()].id

  require table.is_valid()

  claim if table.front() == n + 1 {
    every batch in table.model.batches { batch.place <= 0 }
  } else {
    table.shows(table.front(), id) and is_first(table.model.batches, id)
  }
}

// How far a slot in the line is from the end of it, at most.
pub spec fn BatchTable.places_left<n, m>(self, slot: Slot<m>) -> Int {
  if slot != n + 1 and @model.has(@slots[slot].id) {
    @model.next_place() - @model.batches[@slots[slot].id].place
  } else {
    0
  }
}

pub proof fn the_line_leads_on<n, m>(table: BatchTable<n, m>, slot: Slot<m>) {
  spec next = table.slots[slot].behind

  require table.is_valid(), table.holds_a_batch(slot)

  claim next == n + 1 or table.holds_a_batch(next)
  claim 0 <= table.places_left(next) < table.places_left(slot)

  unfold table.is_valid()
  the_links_agree_with_places(table.model)
}

pub proof fn a_blank_table_is_valid<n, m>(table: BatchTable<n, m>) {
  require table.size == 0, identical(table.model, Line.empty(n))
  require every entry in table.slots { entry == Entry<n, m> {} }
  require every id in table.spare_ids { id == 0 }
  claim table.is_valid()

  prove table.is_linked()
}

// A new batch goes in a slot that no other has, and the back of the line and its ends now lead
// there.
proof fn appending_keeps_it_linked<n, m>(
  before: BatchTable<n, m>,
  after: BatchTable<n, m>,
  id: BatchId<n>,
) {
  spec slot = after.anchors[id].slot

  require before.is_linked(), id > 0, not before.model.has(id), slot >= n + 2
  require every other in 1..n + 1 {
    not before.model.has(other) or before.anchors[other].slot != slot
  }

  require after.model.has_ids(n),
    identical(after.model, before.model.with_started(id, after.model.batches[id])),
    after.model.is_valid()
  require after.anchors == before.anchors, after.stores(id)
  require every at in 1..after.slots.size {
    at == slot
      or after.slots[at] == Entry {
        ..before.slots[at],
        ahead: if at == n + 1 { slot } else { before.slots[at].ahead },
        behind: if at == before.back() { slot } else { before.slots[at].behind },
      }
  }

  claim after.is_linked()
}

// A batch's two neighbors now lead to each other.
proof fn unlinking_keeps_it_linked<n, m>(
  before: BatchTable<n, m>,
  after: BatchTable<n, m>,
  id: BatchId<n>,
  older: Int,
) {
  spec entry = before.slots[before.anchors[id].slot]

  require before.is_linked(), before.model.has(id)
  require identical(after.model, before.model.without(id, older)), after.model.is_valid()
  require after.anchors == before.anchors
  require every at in 1..after.slots.size {
    after.slots[at] == Entry {
      ..before.slots[at],
      ahead: if at == entry.behind { entry.ahead } else { before.slots[at].ahead },
      behind: if at == entry.ahead { entry.behind } else { before.slots[at].behind },
    }
  }

  claim after.is_linked()
}
