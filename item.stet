// What makes two orders the same, and so lets them share a batch.

import splitmix

// The numbers are the caller's own. `notes` can have a bit for each dietary need, or be the id of a
// written note.
pub data Item { dish: u32, variation: u32 = 0, notes: u32 = 0 }

// The random weights that a seed stands for, worked out once.
internal data Hasher { dish: u64, variation: u64, notes: u64, offset: u64 }

internal fn Hasher.new(seed: u64) -> Hasher {
  var state = seed
  Hasher {
    dish: splitmix.next(edit state) | 1,
    variation: splitmix.next(edit state) | 1,
    notes: splitmix.next(edit state) | 1,
    offset: splitmix.next(edit state),
  }
}

// Only the result's high bits are well mixed. The notes are hashed too, or all the diets for one
// dish would collide.
internal inline fn Hasher.hash(self, item: Item) -> u64 {
  weighted_dish = u64(item.dish) *% @dish +% @offset
  sum = weighted_dish +% (u64(item.variation) *% @variation +% u64(item.notes) *% @notes)

  // For some seeds, the sum alone or its square would put evenly spaced numbers into long runs.
  sum *% sum.swap_bytes()
}
