// What the batch table holds, as proofs see it: batches by id, with no slots or hashing. None of
// this is compiled, and it's proved once for every size.

import ./item { Item }

pub spec data Held {
  place: Int = 0,  // A batch with a lower place is nearer the front. An id that's not in use has 0.
  item: Item = Item { dish: 0 },
  room: Int = 0,
  first_part: Int = 0,
  last_part: Int = 0,
}

pub spec data Id { id: Int }

// Id 0 is no batch. It joins the two ends of the line.
pub spec data Line {
  batches: List<Held>,
  ahead: List<Int>,
  behind: List<Int>,
  newest: SpecMap<Item, Id>,
}

pub spec fn is_live(batches: [Held], id: Int) -> Bool {
  0 < id < batches.size and batches[id].place > 0
}

pub spec fn Line.has(self, id: Int) -> Bool { is_live(@batches, id) }

pub spec fn Line.has_ids(self, n: Int) -> Bool {
  n >= 0 and @batches.size == n + 1 and @ahead.size == n + 1 and @behind.size == n + 1
}

pub spec fn Line.is_newest(self, id: Int) -> Bool {
  @has(id) and @newest.get(@batches[id].item) == Id { id }
}

pub spec fn Line.is_valid(self) -> Bool {
  opaque

  claim if result { @has_ids(@batches.size - 1) and @is_a_ring() }

  @has_ids(@batches.size - 1)
    and @batches[0].place == 0
    and @is_a_ring()
    and @is_in_order()
    and @knows_the_newest()
}

// Each link leads to a batch or the ends, and has a link back.
pub spec fn Line.is_a_ring(self) -> Bool {
  require @has_ids(@batches.size - 1)

  every id in 0..@batches.size {
    if id == 0 or @has(id) {
      (@ahead[id] == 0 or @has(@ahead[id]))
        and @behind[@ahead[id]] == id
        and (@behind[id] == 0 or @has(@behind[id]))
        and @ahead[@behind[id]] == id
    }
  }
}

// No two batches share a place, and the links skip none.
pub spec fn Line.is_in_order(self) -> Bool {
  require @has_ids(@batches.size - 1)

  (every a in 0..@batches.size {
    if @has(a) {
      @has(@behind[0])
        and @batches[@behind[0]].place <= @batches[a].place
        and @has(@ahead[0])
        and @batches[a].place <= @batches[@ahead[0]].place
        and if @has(@behind[a]) { @batches[a].place < @batches[@behind[a]].place }
    }
  })
    and every a in 0..@batches.size {
      every b in 0..@batches.size {
        if @has(a) and @has(b) and a != b {
          @batches[a].place != @batches[b].place
            and if @batches[a].place < @batches[b].place {
              @has(@behind[a]) and @batches[@behind[a]].place <= @batches[b].place
            }
        }
      }
    }
}

pub spec fn Line.knows_the_newest(self) -> Bool {
  every id in 0..@batches.size {
    if @has(id) {
      @newest.get(@batches[id].item) is some(Id { id: newest })
        and @has(newest)
        and @batches[newest].item == @batches[id].item
        and @batches[id].place <= @batches[newest].place
    }
  }
}

pub spec fn Line.empty(n: Int) -> Line {
  opaque

  require n >= 0
  claim result.has_ids(n) and result.is_valid()
  claim every batch in result.batches { batch.place == 0 }
  claim result.ahead[0] == 0 and result.behind[0] == 0

  Line {
    batches: range_list(0, n + 1).map(_ => Held {}),
    ahead: range_list(0, n + 1).map(_ => 0),
    behind: range_list(0, n + 1).map(_ => 0),
    newest: SpecMap<Item, Id>(),
  }
}

pub spec fn Line.next_place(self) -> Int {
  if @ahead.size > 0 and @has(@ahead[0]) { @batches[@ahead[0]].place + 1 } else { 1 }
}

pub spec fn Line.with_started(self, id: Int, batch: Held) -> Line {
  require @has_ids(@batches.size - 1) and 0 <= id < @batches.size and 0 <= @ahead[0] < @batches.size

  back = @ahead[0]
  Line {
    batches: @batches.with_item_at(id, batch),
    ahead: @ahead.with_item_at(id, back).with_item_at(0, id),
    behind: @behind.with_item_at(id, 0).with_item_at(back, id),
    newest: @newest.with_entry(batch.item, Id { id }),
  }
}

pub proof fn starting_keeps_order(line: Line, id: Int, batch: Held) {
  require line.is_valid(), 0 < id < line.batches.size, not line.has(id)
  require batch.place == line.next_place()
  claim line.with_started(id, batch).is_valid()
  claim batch.place > 0 and every other in line.batches { other.place < batch.place }
}

// The queue may change what a batch holds, but not its place or its item.
pub spec fn Line.with_batch(self, id: Int, batch: Held) -> Line {
  require 0 <= id < @batches.size

  Line { ..self, batches: @batches.with_item_at(id, batch) }
}

pub proof fn filling_keeps_order(line: Line, id: Int, batch: Held) {
  require line.is_valid(), line.has(id)
  require batch.place == line.batches[id].place, batch.item == line.batches[id].item
  claim line.with_batch(id, batch).is_valid()
}

// Whether `older` is the item's waiting batch from just before this one, or 0 if there's none.
pub spec fn is_just_before(batches: [Held], older: Int, id: Int) -> Bool {
  is_live(batches, id)
    and (older == 0
      or (is_live(batches, older)
        and batches[older].item == batches[id].item
        and batches[older].place < batches[id].place))
    and every other in 0..batches.size {
      if is_live(batches, other)
          and batches[other].item == batches[id].item
          and batches[other].place < batches[id].place {
        older != 0 and batches[other].place <= batches[older].place
      }
    }
}

pub spec fn Line.without(self, id: Int, older: Int) -> Line {
  require @has_ids(@batches.size - 1)
    and @has(id)
    and 0 <= @ahead[id] < @batches.size
    and 0 <= @behind[id] < @batches.size

  Line {
    batches: @batches.with_item_at(id, Held {}),
    ahead: @ahead.with_item_at(@behind[id], @ahead[id]),
    behind: @behind.with_item_at(@ahead[id], @behind[id]),
    newest: if @is_newest(id) {
      @newest.with_entry(@batches[id].item, Id { id: older })
    } else {
      @newest
    },
  }
}

pub proof fn removing_keeps_order(line: Line, id: Int, older: Int) {
  require line.is_valid(), is_just_before(line.batches, older, id)
  claim line.without(id, older).is_valid()
  claim line.ahead[id] != id and line.behind[id] != id
  claim older == 0 or not line.is_newest(older)
}

pub spec fn live_count(batches: [Held]) -> Int { batches.count(batch => batch.place > 0) }

// Whether `id` is the item's newest batch, or 0 if it has none.
pub spec fn is_newest_for(batches: [Held], id: Int, item: Item) -> Bool {
  (id == 0 or (is_live(batches, id) and batches[id].item == item))
    and every other in 0..batches.size {
      if is_live(batches, other) and batches[other].item == item {
        id != 0 and batches[other].place <= batches[id].place
      }
    }
}

pub spec fn is_first(batches: [Held], id: Int) -> Bool {
  is_live(batches, id) and every other in 0..batches.size {
    if is_live(batches, other) { batches[id].place <= batches[other].place }
  }
}

pub proof fn the_links_agree_with_places(line: Line) {
  require line.is_valid()
  claim line.knows_the_newest()
  claim if line.behind[0] == 0 {
    every batch in line.batches { batch.place <= 0 }
  } else {
    is_first(line.batches, line.behind[0])
  }

  claim every id in 0..line.batches.size {
    if line.has(id) {
      line.batches[id].place < line.next_place()
        and if line.has(line.behind[id]) {
          line.batches[id].place < line.batches[line.behind[id]].place
        }
    }
  }
}
