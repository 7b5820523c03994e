// The waiting orders that may be in several parts. A whole order is just its record.
//
// A split order's parts leave from both ends, so no record lasts as long as it does. It gets an id
// here instead, which its ticket holds.

import ./batch_table { RecordIndex, no_record }
import ./spares { Count, Spare, has_no_repeats, number_at, put_back, spare_at }

// Ids start at 1. A whole order has `no_split`.
pub type SplitId<n> = u32 where it <= n

pub const no_split: u32 = 0

// Has room for n orders. One array of records would need padding, which the largest queue can't
// spare.
pub data Splits<n> {
  // These two are by id, and are 0 for an id that's not in use.
  waiting: [Size; n + 1] = [0; n + 1],  // The total portions of the order's waiting parts.
  last_parts: [RecordIndex<n>; n + 1] = [0; n + 1],

  owners: [SplitId<n>; n + 1] = [0; n + 1],  // By record, the order that it's a part of.
  spare_ids: [Spare<n>; n] = [0; n],         // A stack, whose top is at `size`.
  size: Count<n> = 0,
}

// No id is on the stack of spares twice, or while it's in use.
pub spec fn Splits.has_spares<n>(self) -> Bool {
  has_no_repeats(@spare_ids, @size)
    and every at in @size..n { @waiting[number_at(@spare_ids, at)] == 0 }
}

pub spec fn Splits.is_next<n>(self, id: SplitId<n>) -> Bool {
  @size < n and id == number_at(@spare_ids, @size)
}

// Whether this is `before` with one more part at the end of an order.
pub spec fn Splits.has_added<n>(
  self,
  before: Splits<n>,
  id: Int,
  index: Int,
  portions: Int,
) -> Bool {
  opaque

  0 <= id <= n
    and @has_spares()
    and @size == before.size + Int(before.waiting[id] == 0)
    and every at in 0..n + 1 {
      @waiting[at] == before.waiting[at] + (if at == id { portions } else { 0 })
        and @last_parts[at] == (if at == id { index } else { before.last_parts[at] })
        and @owners[at] == (if at == index { id } else { before.owners[at] })
    }
}

pub spec fn Splits.can_remove<n>(self, index: RecordIndex<n>, portions: Int) -> Bool {
  @has_spares() and @size > 0 and @owners[index] > 0 and 0 < portions <= @waiting[@owners[index]]
}

// Whether this is `before` without an order's first or last part.
pub spec fn Splits.has_removed<n>(
  self,
  before: Splits<n>,
  index: RecordIndex<n>,
  portions: Int,
  previous: Int,
) -> Bool {
  opaque

  id = before.owners[index]
  left = before.waiting[id] - portions
  was_last = before.last_parts[id]
  last = if left == 0 { 0 } else if was_last == index { previous } else { Int(was_last) }
  @has_spares() and @size == before.size - Int(left == 0) and every at in 0..n + 1 {
    @waiting[at] == (if at == id { left } else { before.waiting[at] })
      and @last_parts[at] == (if at == id { last } else { before.last_parts[at] })
      and @owners[at] == (if at == index { 0 } else { before.owners[at] })
  }
}

// Testing `size` first saves a queue of whole orders from fetching anything here.
pub inline fn Splits.owner_of<n>(self, index: RecordIndex<n>) -> SplitId<n> {
  if @size == 0 { no_split } else { @owners[index] }
}

// The id for the next order. It's in use from that order's first part on.
pub fn Splits.next_id<n>(self) -> SplitId<n> {
  require @size < n

  spare_at(@spare_ids, @size)
}

// Puts a part at the end of an order.
internal fn Splits.add_part<n>(edit self, id: SplitId<n>, index: RecordIndex<n>, portions: u32) {
  proved require @has_spares(), @waiting[id] > 0 or @is_next(id)
  proved require @waiting[id] + portions <= Size.largest()
  claim @has_added(old self, id, index, portions)

  if @waiting[id] == 0 { @size += 1 }
  @waiting[id] += portions
  @last_parts[id] = index
  @owners[index] = id
}

// Removes an order's first or last part, and returns how many of its portions still wait.
// `previous` is the record before that part in its item's list.
internal inline fn Splits.remove_part<n>(
  edit self,
  id: SplitId<n>,
  index: RecordIndex<n>,
  portions: u32,
  previous: RecordIndex<n>,
) -> Size {
  proved require id == no_split or @can_remove(index, portions)
  claim if id == no_split {
    result == 0 and identical(self, old self)
  } else {
    result == (old @waiting)[(old @owners)[index]] - portions
      and @has_removed(old self, index, portions, previous)
  }

  if id == no_split { 0 } else { @remove_split_part(index, portions, previous) }
}

// This is apart from `remove_part` so that only the test for a whole order is inlined.
fn Splits.remove_split_part<n>(
  edit self,
  index: RecordIndex<n>,
  portions: u32,
  previous: RecordIndex<n>,
) -> Size {
  proved require @can_remove(index, portions)
  claim @has_removed(old self, index, portions, previous)
  claim result == (old @waiting)[(old @owners)[index]] - portions

  id = replace(edit @owners[index], no_split)
  @waiting[id] -= portions
  if @waiting[id] == 0 {
    @last_parts[id] = no_record
    put_back(edit @spare_ids, edit @size, id)
  } else if @last_parts[id] == index {
    @last_parts[id] = previous
  }

  @waiting[id]
}
