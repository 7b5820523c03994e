// Taking the batch at the front of the line. proofs/serving.stet has the reasoning.

part of orderqueue

// Removes the front batch from the table, and then frees and hands over each of its parts in turn.
inline fn OrderQueue.serve_batch<n>(edit self, serve: fn(Ticket, Order, Int)) -> Batch {
  require n > 0
  proved require @has_a_front()
  claim result == (old self).batch_for((old @batches).slots[(old @batches).front()])
  claim @has_lost_its_front(old self) and @portion_count == old @portion_count - result.portions
  claim @is_in_the_same_service(old self) and @last_number == old @last_number
  claim @part_count - @order_count <= old @part_count - old @order_count
  claim has_handed_over_below(old self, @last_number + 1)

  proof the_first_part_comes_first(self)
  slot = @batches.front()
  entry = @batches.slots[slot]
  batch = @batch_for(entry)
  if n > cached_parts { @prefetch_for_taking(entry.id) }

  var index: RecordIndex<n> = @batches.anchors[entry.id].first_part
  @batches.remove(slot, no_batch)
  deduct(edit @portion_count, batch.portions)

  loop {
    // The parts before `index` have left the book, and the ledger catches up after the last.
    invariant @contents().are_serving(old self, index)
    invariant has_handed_over_below(old self, (old @book).parts[index].number)
    decreases @part_count

    spec before = @contents()
    proof a_part_is_due(old self, before, index)

    record = @records[index]
    split = @splits.owner_of(index)
    ticket = ticket_for(@id, @earlier_tickets, ticket_number(record.number), split, index, entry.id)
    free_record(edit @records, edit @spare_records, edit @part_count, index)
    to_come = @splits.remove_part(split, index, record.portions, no_record)
    if to_come == 0 { count_out(edit @order_count) }

    // Without this step, the lemma below takes a long search at some sizes.
    prove to_come == before.book.portions_with(index) - before.book.part(index).portions
    @book = proof_only(@book.without_part(index, no_record))
    proof the_next_part_follows(old self, before, @contents(), index)

    hand_over(ticket, record.order_of(entry.item), to_come, serve)
    if index == entry.last_part { break }
    index = record.next
  }

  spec freed = @contents()
  @records[@records[index].next].previous = no_record
  proof unlinking_finishes_the_batch(old self, freed, @contents())
  @kept = proof_only((old self).ledger_without_front().parts)
  prove @ledger() == (old self).ledger_without_front()
  batch
}

// A claim can't name the calls of a closure, so `serve_batch` makes them all through this.
// proved.stet shows that none goes round it.
inline fn hand_over(ticket: Ticket, order: Order, to_come: Int, serve: fn(Ticket, Order, Int)) {
  serve(ticket, order, to_come)
}

// These three keep guards out of `serve_batch`. There, claims can't show that one never fails,
// since each caller's closure makes a new instance of it. So these mustn't be `inline`.
fn deduct(edit total: Size, portions: Int) {
  proved require 0 <= portions <= total
  claim total == old total - portions

  total -= portions
}

fn count_out<n>(edit count: Count<n>) {
  proved require count > 0
  claim count == old count - 1

  count -= 1
}

fn ticket_number(number: Int) -> TicketNumber {
  proved require number >= 1
  claim result == number

  number
}
