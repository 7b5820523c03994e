// Counts the work that the hash table does, for the tests of the hash and of the seed.

import /batch_table { BatchTable }
import /item { Item }

pub fn hashed_slots<n, m>(batches: BatchTable<n, m>) -> Int { batches.slots.size - (n + 2) }

// How many slots a search for the item looks at.
pub fn probes_for<n, m>(batches: BatchTable<n, m>, item: Item) -> Int {
  distance = Int(batches.find(item)) - Int(batches.home_of(item))
  1 + distance.floor_mod(hashed_slots(batches))
}
