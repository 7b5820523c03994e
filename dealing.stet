// Dealing a split order out into batches.

part of orderqueue

// Whether an order's first part would have `first` portions, and all its parts have places.
spec fn OrderQueue.can_deal<n>(self, order: Order, first: Int) -> Bool {
  room = @room_for(order.item)
  first == min(order.portions, if room > 0 { room } else { @capacity })
    and 1 <= first <= @capacity
    and @parts_needed(order) == 1 + batches_for(order.portions - first, @capacity)
    and @part_count < @part_count + @parts_needed(order) <= n
}

// Returns the portions of an order's first part, or none if there aren't places for all its parts.
inline fn OrderQueue.first_portions<n>(self, order: Order) -> Int? {
  require n > 0, order.portions >= 1
  claim if result is some(first) {
    @can_deal(order, first)
  } else {
    @part_count + @parts_needed(order) > n
  }

  proof the_book_shows_the_newest_batch(@book, @ledger(), order.item)
  proof counting_batches(max(order.portions - @room_for(order.item), 0), @capacity, 0)
  if @part_count >= n { return none }

  slot = @batches.find(order.item)
  Entry { id, room, .. } = @batches.slots[slot]
  first = min(order.portions, if room > 0 { Int(room) } else { @capacity })
  left = order.portions - first

  proof ledgers.a_search_finds_the_newest_batch(@ledger(), id, order.item)
  proof if id != no_batch { ledgers.a_batch_holds_its_parts(@ledger(), id) }
  proof counting_batches(left, @capacity, n - @part_count - 1)
  if left > (n - @part_count - 1) * @capacity { none } else { first }
}

// Adds an order's first part, and then a batch at a time until none of its portions is left.
inline fn OrderQueue.deal_parts<n>(edit self, order: Order, first: Int) -> Ticket {
  spec start = (old self).book
  spec newest = (old self).ledger().newest_batch(order.item)
  spec needed = (old self).parts_needed(order)
  proved require @can_deal(order, first)
  claim @is_in_the_same_service(old self) and result.number == @last_number == old @last_number + 1
  claim @order_count == old @order_count + 1 and @part_count == old @part_count + needed
  claim @portion_count == old @portion_count + order.portions
  claim @book.is_dealing(start, result, order, 0, newest, @capacity)

  proof a_split_id_is_free(self)
  split = @splits.next_id()
  spec at = number_at(@spare_records, @part_count)
  first_part = Order { ..order, portions: first }
  ticket = @add_part(first_part, split, @next_number())
  proof dealing_starts(start, @book, at, ticket, order, first_part, newest, @capacity)

  var left = order.portions - first
  while left > 0 {
    invariant @is_in_the_same_service(old self) and @last_number == ticket.number
    invariant left >= 0 and @part_count + batches_for(left, @capacity) == old @part_count + needed
    invariant @order_count == old @order_count + 1
    invariant @portion_count == old @portion_count + order.portions - left
    invariant @book.is_dealing(start, ticket, order, left, newest, @capacity)
    invariant left == 0 or @room_for(order.item) == 0
    decreases left

    proof counting_batches(left, @capacity, 0)
    spec before = @book
    spec next = number_at(@spare_records, @part_count)
    portions = min(left, @capacity)
    _ = @add_part(Order { ..order, portions }, split, ticket.number)
    proof dealing_goes_on(start, before, @book, next, ticket, order, left, newest, @capacity)
    left -= portions
  }

  proof counting_batches(0, @capacity, 0)
  ticket
}
