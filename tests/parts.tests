// Orders that are split, served and cut in parts.

import orderqueue { Item, Order, OrderQueue, QueueId, Ticket }
import ./helpers { batches, har_gow, siu_mai, take_batch }

// A party of 15, among three smaller orders. Their customers are numbered like their tickets.
fn add_the_party(edit queue: OrderQueue<64>) -> [Ticket; 4] {
  [
    queue.add(har_gow(4, 1)),
    queue.add(siu_mai(2, 2)),
    queue.add_in_parts(har_gow(15, 3)),
    queue.add(har_gow(3, 4)),
  ]
}

test "a party's order fills the newest batch, starts more, and is served in parts" {
  var queue = OrderQueue<64>.new(QueueId(1), 6)
  tickets = add_the_party(edit queue)
  expect tickets.map(ticket => ticket.number) == [1, 2, 3, 4]
  expect batches(queue) == [6, 2, 6, 6, 4]
  expect queue.order_count == 4 and queue.portion_count == 24 and queue.part_count == 7

  party = tickets[2]
  expect take_batch(edit queue).parts
    == [(tickets[0], har_gow(4, 1), 0), (party, har_gow(2, 3), 13)]
  expect take_batch(edit queue).parts == [(tickets[1], siu_mai(2, 2), 0)]
  expect take_batch(edit queue).parts == [(party, har_gow(6, 3), 7)]
  expect take_batch(edit queue).parts == [(party, har_gow(6, 3), 1)]
  expect take_batch(edit queue).parts == [(party, har_gow(1, 3), 0), (tickets[3], har_gow(3, 4), 0)]
  expect queue.order_count == 0 and queue.part_count == 0 and not queue.is_waiting(party)
}

test "serving code that doesn't ask what's to come still gets each part" {
  var queue = OrderQueue<64>.new(QueueId(1), 6), served = List<(Ticket, Order)>()
  party = queue.add_in_parts(har_gow(8, 3))
  while queue.take_next((ticket, order) => served.push((ticket, order))) is not none {}
  expect served == [(party, har_gow(6, 3)), (party, har_gow(2, 3))]
}

test "canceling an order that's partly served returns the portions that were waiting" {
  var queue = OrderQueue<64>.new(QueueId(1), 6)
  party = add_the_party(edit queue)[2]
  served_with = take_batch(edit queue).parts[1].0
  expect queue.order_count == 3 and queue.portions_waiting(party) == 13
  expect queue.cancel(served_with) == har_gow(13, 3)
  expect batches(queue) == [2, 3] and queue.order_count == 2 and queue.part_count == 2
  expect queue.cancel(party) is none and queue.portions_waiting(party) == 0
}

test "a cut comes off the last part first, and nothing moves up" {
  var queue = OrderQueue<64>.new(QueueId(1), 6)
  [first, _, party, _] = add_the_party(edit queue)
  expect queue.cut(party, 3) == 3 and batches(queue) == [6, 2, 6, 4, 3]
  _ = queue.add_in_parts(har_gow(4))
  expect batches(queue) == [6, 2, 6, 4, 6, 1]
  expect queue.cut(first, 0) == 0 and queue.cut(first, -1) == 0 and queue.cut(first, 1) == 1
  expect queue.cut(party, 100) == 12 and not queue.is_waiting(party)
  expect batches(queue) == [3, 2, 6, 1]
  expect take_batch(edit queue).parts == [(first, har_gow(3, 1), 0)]
}

test "room that a cut frees is used again, but only for the same item" {
  var queue = OrderQueue<64>.new(QueueId(1), 6)
  ticket = queue.add_in_parts(har_gow(14))
  expect batches(queue) == [6, 6, 2]
  expect queue.cut(ticket, 3) == 3 and batches(queue) == [6, 5]
  _ = queue.add_in_parts(Order { item: Item { dish: 1, notes: 1 }, portions: 7 })
  expect batches(queue) == [6, 5, 6, 1]
  _ = queue.add(har_gow(1))
  expect batches(queue) == [6, 6, 6, 1]
}

test "an order is refused unless all its parts have places, and that uses no number" {
  var queue = OrderQueue<3>.new(QueueId(1), 6)
  _ = queue.add(har_gow(4))
  expect queue.add_in_parts(har_gow(9)) fails :queue_full
  expect queue.add_in_parts(har_gow(Int.max_value())) fails :queue_full
  expect queue.add_in_parts(har_gow(0)) fails :no_portions
  expect queue.add(har_gow(7)) fails :larger_than_batch
  expect batches(queue) == [4] and queue.add_in_parts(har_gow(8)).number == 2
  expect queue.order_count == 2 and queue.part_count == 3
  expect queue.add(siu_mai(1)) fails :queue_full
  expect queue.add_in_parts(siu_mai(1)) fails :queue_full
  expect queue.add_in_parts(siu_mai(each(0, Int.min_value()))) fails :no_portions
  _ = take_batch(edit queue)
  expect queue.order_count == 1 and queue.portion_count == 6 and queue.part_count == 1
}

test "an order that may be split is refused even if it would have fitted whole" {
  var queue = OrderQueue<2>.new(QueueId(1), 6)
  _ = queue.add(har_gow(4))
  expect queue.add_in_parts(har_gow(5)) fails :queue_full
  _ = queue.add(har_gow(5))
  expect batches(queue) == [4, 5]
}

test "an order may have more than 2^32 portions, and only its own queue knows its ticket" {
  largest = (1 << 32) - 1
  var first = OrderQueue<64>.new(QueueId(1), largest)
  var second = OrderQueue<64>.new(QueueId(2), largest)
  ticket = first.add_in_parts(har_gow(1 << 33))
  _ = second.add_in_parts(har_gow(1 << 33))
  expect batches(first) == [largest, largest, 2] and batches(second) == [largest, largest, 2]
  expect second.portions_waiting(ticket) == 0 and second.cut(ticket, 1) == 0
  expect second.cancel(ticket) is none and second.portion_count == 1 << 33
  expect first.cancel(ticket) == har_gow(1 << 33)
}

test "an old ticket doesn't touch the split order that comes after it" {
  var queue = OrderQueue<2>.new(QueueId(1), 6)
  stale = if each(true, false) { queue.add_in_parts(har_gow(1)) } else { queue.add(har_gow(1)) }
  if each(true, false) { _ = queue.cancel(stale) } else { _ = take_batch(edit queue) }
  fresh = queue.add_in_parts(har_gow(each(1, 12)))
  expect queue.portions_waiting(stale) == 0 and queue.cut(stale, 1) == 0
  expect queue.cancel(stale) is none and queue.is_waiting(fresh)
}

test "a split order is cut in a queue's copy and served in the original, and neither sees the other" {
  var queue = OrderQueue<64>.new(QueueId(1), 6)
  ticket = queue.add_in_parts(har_gow(14))
  var twin = copy queue
  expect twin.cut(ticket, 9) == 9
  expect batches(twin) == [5] and batches(queue) == [6, 6, 2]
  _ = take_batch(edit queue)
  expect queue.portions_waiting(ticket) == 8 and twin.portions_waiting(ticket) == 5
}

test "room that a cut left in an older batch is used once the newer ones are canceled" {
  var queue = OrderQueue<64>.new(QueueId(1), 6)
  first = queue.add(har_gow(6, 1))
  _ = queue.add(siu_mai(1, 2))
  third = queue.add(har_gow(5, 3))
  expect queue.cut(first, 4) == 4
  fourth = queue.add_in_parts(har_gow(8, 4))
  expect batches(queue) == [2, 1, 6, 6, 1]
  for ticket in [third, fourth] { _ = queue.cancel(ticket) }
  expect batches(queue) == [2, 1]
  fifth = queue.add_in_parts(har_gow(5, 5))
  expect batches(queue) == [6, 1, 1]
  expect take_batch(edit queue).parts == [(first, har_gow(2, 1), 0), (fifth, har_gow(4, 5), 1)]
}

test "a cut frees a place only when a whole part has gone" {
  var queue = OrderQueue<3>.new(QueueId(1), 6)
  party = queue.add_in_parts(har_gow(14))
  expect queue.cut(party, 1) == 1
  expect queue.add(har_gow(1)) fails :queue_full
  expect queue.cut(party, 1) == 1
  expect queue.add(har_gow(1)).number == 2 and batches(queue) == [6, 6, 1]
}

test "a kitchen can keep a Map by ticket, for whole orders and split ones" {
  var queue = OrderQueue<64>.new(QueueId(1), 6), names = Map<Ticket, Text>()
  names[queue.add(har_gow(4))] = "Wong"
  names[queue.add_in_parts(har_gow(8))] = "Chan"
  expect take_batch(edit queue).parts.map(((ticket, _, _)) => names.get(ticket) else "nobody")
    == ["Wong", "Chan"]
}
