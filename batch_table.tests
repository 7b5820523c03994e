// These tests choose each dish's home slot, so that they decide which entries collide. They number
// the hash table's slots from 1, which is how far each is past the one that holds the line's ends.

import random
import ./tests/probes { probes_for }

fn new_table<n>(seed: u64 = 0) -> TableFor<n> { TableFor<n> { hasher: Hasher(seed) } }

// Starts a batch of the dish, in the first variation that hashes to `home`.
fn BatchTable.start_dish<n, m>(edit self, dish: u32, home: u32) -> u32 {
  var item = Item { dish }
  while @home_of(item) != @ends() + home { item.variation += 1 }
  slot = @find(item)
  @start_if(true, slot, item, no_record)
  @slots[slot].id
}

// Removes a batch, after searching the line for its item's previous one.
fn BatchTable.remove_id<n, m>(edit self, id: u32) {
  slot = @anchors[id].slot
  var older = no_batch
  for other in @line() {
    if other == slot { break }
    if @slots[other].item == @slots[slot].item { older = @slots[other].id }
  }

  @remove(slot, older)
}

// The slots of the waiting batches, from the front of the line to the back.
fn BatchTable.line<n, m>(self) -> List<u32> {
  var line = List<u32>(), slot = @front()
  while slot != @ends() and line.size <= n {
    line.push(slot)
    slot = @slots[slot].behind
  }

  line
}

fn BatchTable.hashed_line<n, m>(self) -> List<u32> { @line().map(slot => slot - @ends()) }

fn BatchTable.hashed_count<n, m>(self) -> Int { @slots[n + 2..].count(entry => entry.id != 0) }

// Whether all the links agree, and a search finds each item's newest batch and nothing else.
fn BatchTable.is_sound<n, m>(self) -> Bool {
  var ahead: u32 = @ends(), newest = Map<Item, u32>()
  for slot in @line() {
    entry = @slots[slot]
    if entry.ahead != ahead or @anchors[entry.id].slot != slot { return false }
    if newest.get(entry.item) is some(older) and older != @slots[older].id { return false }
    newest[entry.item] = slot
    ahead = slot
  }

  @back() == ahead
    and @line().size == @size
    and newest.all((item, slot) => @find(item) == slot)
    and @slots[n + 2..].all(entry => entry.id != 0 or entry == Entry {})
    and @hashed_count() == newest.size
}

test "a deletion shifts colliding entries back, and the line follows them" {
  var batches = new_table<4>()
  for dish in 0..3 { _ = batches.start_dish(u32(dish), 2) }
  expect batches.hashed_line() == [2, 3, 4]
  batches.remove(batches.ends() + 2, no_batch)
  expect batches.hashed_line() == [2, 3]
    and batches.slots[batches.ends() + 2].item.dish == 1
    and batches.is_sound()
}

test "a shift wraps around the table's end, and passes over an entry that's at home" {
  var batches = new_table<4>()
  _ = batches.start_dish(0, 8)
  _ = batches.start_dish(1, 1)
  _ = batches.start_dish(2, 8)
  expect batches.hashed_line() == [8, 1, 2]
  batches.remove(batches.ends() + 8, no_batch)
  expect batches.hashed_line() == [1, 8] and batches.is_sound()
}

test "every layout of a small table survives every pair of deletions" {
  for layout in 0..8 * 8 * 8 * 8 {
    for removals in 0..4 * 3 {
      var batches = new_table<4>(), ids = List<u32>()
      for dish in 0..4 {
        ids.push(batches.start_dish(u32(dish), u32((layout >> (3 * dish)) % 8 + 1)))
      }

      for place in [removals % 4, removals / 4] {
        batches.remove_id(ids.remove(place))
        expect batches.is_sound() and batches.line().map(slot => batches.slots[slot].id) == ids
      }
    }
  }
}

test "an item's home is in the hash table" (item: Item, seed: u64) {
  expect 5 <= new_table<3>(seed).home_of(item) <= 10
}

test "an item takes one slot of the hash table, however many batches it has" {
  var batches = new_table<100>()
  for _ in 0..100 { _ = batches.start_dish(7, 1) }
  expect batches.hashed_count() == 1 and batches.is_sound()
}

test "removing an item's newest batch puts the one before it in the hash table" {
  var batches = new_table<4>()
  first = batches.start_dish(7, 1)
  second = batches.start_dish(7, 1)
  batches.remove_id(second)
  expect batches.slots[batches.ends() + 1].id == first and batches.is_sound()
}

test "a start that isn't wanted leaves the line and the batch as they were" {
  var batches = new_table<4>()
  ids = [7, 8, 7].map(dish => batches.start_dish(u32(dish), 1))
  slot = batches.anchors[ids[each(1, 2)]].slot
  before = copy batches
  batches.start_if(false, slot, before.slots[slot].item, 1)
  expect batches.slots == before.slots and batches.size == before.size
  expect ids.all(id => batches.anchors[id] == before.anchors[id])
}

test "the line keeps its order as colliding items' batches come and go" (seed: u64) {
  var batches = new_table<6>(), ids = List<u32>(), rng = random.new(seed)
  for _ in 0..200 {
    if rng.below(6) >= ids.size {
      dish = u32(rng.below(4))
      ids.push(batches.start_dish(dish, 11 + dish % 2))
    } else {
      batches.remove_id(ids.remove(rng.below(ids.size)))
    }

    expect batches.is_sound() and batches.line().map(slot => batches.slots[slot].id) == ids
  }
}

test "a large table that's full of different items still has a third of its slots empty" {
  var batches = new_table<20_000>()
  for dish in 0..20_000 {
    item = Item { dish: u32(dish) }
    batches.start_if(true, batches.find(item), item, no_record)
  }

  expect batches.is_sound() and batches.slots[20_002..].count(entry => entry.id == 0) >= 10_000
}

// With a perfect hash, a half-full table takes 1.5 probes on average to find an entry.
fn expect_few_probes(seed: u64, item_of: fn(u32) -> Item) {
  var batches = new_table<4096>(seed), probes = 0
  for number in 0..4096 {
    item = item_of(u32(number))
    probes += probes_for(batches, item)
    batches.start_if(true, batches.find(item), item, no_record)
  }

  expect F64(probes) / 4096.0 < 1.75
}

test "the hash spreads out menus that are numbered in regular ways" (seed: u64) {
  expect_few_probes(seed, number => Item { dish: number })
  expect_few_probes(seed, number => Item { dish: number << 20 })
  expect_few_probes(seed, number => Item { dish: 1, variation: number })
  expect_few_probes(seed, number => Item { dish: 1, notes: number })
  expect_few_probes(seed, number => Item { dish: number, variation: number, notes: number })
  expect_few_probes(seed, number => {
    Item { dish: number % 16, variation: number / 16 % 16, notes: number / 256 }
  })
}
