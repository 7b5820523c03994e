// Makes an empty queue on the heap, without passing any of its arrays through the stack.

part of orderqueue

// A development build only does that for one literal that spells out every field. Calling a
// function, leaving a field to its default, making a blank inside its array or writing a ranged Int
// as a literal after an array could put the queue on the stack.
//
// So this is the one place that has to know the other modules' fields. It also repeats the sizes
// that `TableFor` and `LookaheadFor` explain, and won't compile if they differ.
fn box_a_blank_queue<n>(
  id: QueueId,
  capacity: Capacity,
  hasher: items.Hasher,
) -> Box<OrderQueue<n>> {
  proof a_blank_queue_is_valid<n>(id, capacity, hasher)
  entry = TableFor<n>.blank_entry()
  anchor = TableFor<n>.blank_anchor()
  record = Record<n> {}
  no_splits: Count<n> = 0
  no_portions: Size = 0
  Box.of(OrderQueue<n> {
    id,
    capacity,
    order_count: 0,
    portion_count: 0,
    part_count: 0,
    last_number: 0,
    earlier_tickets: 0,
    kept: proof_only(blank_parts(n)),
    book: proof_only(Book.empty(id, n)),
    batches: TableFor<n> {
      size: 0,
      hasher,
      model: proof_only(Line.empty(n)),
      slots: [entry; 1 + n + 1 + (3 * n + min(n, roomy)) / 2],
      anchors: [anchor; n + 1],
      spare_ids: [0; n],
    },
    records: [record; n + 1],
    spare_records: [0; n],
    lookahead: LookaheadFor<n> {
      end: 0,
      cursor: 0,
      log: [0; (n + 1 + reach) * min(max(n - cached_parts, 0), 1)],
    },
    splits: Splits {
      size: no_splits,
      waiting: [no_portions; n + 1],
      last_parts: [0; n + 1],
      owners: [0; n + 1],
      spare_ids: [0; n],
    },
  })
}
