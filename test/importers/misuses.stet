// Programs that mustn't build.

import ./project { Misuse, function }

pub fn misuses() -> List<Misuse> {
  ["OrderQueue<64>.new", "OrderQueue<64>.boxed", "OrderQueue<64>"].flat_map(without_an_id)
    + altering_an_id()
    + failing_while_serving()
}

// Neither a capacity nor a seed may pass for an id, and nor may a negative number.
fn without_an_id(make: Str) -> List<Misuse> {
  [
    misuse(["_ = {make}(6)"], "arg-count"),
    misuse(["_ = {make}(6, seed: 9)"], "arg-count"),
    misuse(["_ = {make}(6, 9)"], "type-mismatch"),
    misuse(["capacity = 6", "seed: u64 = 9", "_ = {make}(capacity, seed)"], "type-mismatch"),
    misuse(["_ = {make}(QueueId(-1), 6)"], "literal-range"),
  ]
}

fn altering_an_id() -> List<Misuse> {
  setup = `
    var queue = OrderQueue<64>.new(QueueId(1), 6)
    var ticket = queue.add(Order { item: Item { dish: 1 } })
    `

  changes = [
    `queue.id = QueueId(2)`,
    `queue.id.number = 2`,
    `queue = OrderQueue<64> { ..queue, id: QueueId(2) }`,
    `ticket.queue_id = QueueId(2)`,
    `ticket.queue_id.number = 2`,
    `ticket = orderqueue.Ticket { ..ticket, queue_id: QueueId(2) }`,
  ]

  changes.map(change => misuse([setup, change, "_ = queue.cancel(ticket)"], "private-field"))
}

// A part is served once it's handed over, so a failure that left `serve` would lose it.
fn failing_while_serving() -> List<Misuse> {
  setup =
    `var queue = OrderQueue<64>.new(QueueId(1), 6), trolley = OrderQueue<1>.new(QueueId(2), 6)`
  takes = [
    `_ = queue.take_next((_, part) => { _ = trolley.add(part) })`,
    `_ = queue.take_next_parts((_, part, _) => { _ = trolley.add(part) })`,
  ]

  takes.map(statement => misuse([setup, statement], "undeclared-error"))
}

fn misuse(statements: [Text], error: Str) -> Misuse {
  Misuse { code: function("main", statements), error }
}
