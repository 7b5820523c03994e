// What makes two orders the same, and so lets them share a batch.

import splitmix

// The numbers are the caller's own. `notes` can have a bit for each dietary need, or be the id of a
// written note.
pub data Item { dish: u32, variation: u32 = 0, notes: u32 = 0 }

// The notes are hashed too, or all the diets for one dish would collide.
internal fn Item.hash(self, seed: u64) -> u64 {
  dish_and_variation = (u64(@dish) << 32) | u64(@variation)

  // The multiplier depends on the seed, so that notes can't be chosen to cancel out a dish.
  spread_notes = u64(@notes) *% (splitmix.increment ^ (seed <<% 1))
  splitmix.mix((dish_and_variation ^ seed) +% spread_notes)
}
