// Programs that add, cancel, look at and serve whole orders.

import ./project { Program, function }
import ./readme { example_under }

pub fn basic_calls() -> List<Program> {
  [
    Program {
      code: example_under("Adding and serving orders"),
      prints: ["table 4", "table 7", "steam 3 of dish 1", "table 6", "steam 1 of dish 1"],
    },
    with_two_orders("OrderQueue<64>.new", [cancel_first], ["canceled 2 of dish 1 for 4"]),
    with_two_orders("OrderQueue<64>.new", [serve_all], ["served 4", "served 5", "batch of 3"]),
    with_two_orders("OrderQueue<64>.new", [look], ["2 3 1", "next 3", "waiting 3", "true"]),
    with_every_call("OrderQueue<8>.new"),
    with_every_call("OrderQueue<1000>.new"),
    with_every_call("OrderQueue<200_000>.boxed"),
    with_every_call("OrderQueue<7_000_000>.boxed"),
    with_two_queues(),
    with_every_call("OrderQueue<20_000>.boxed").with_proved_guards(),
    relying_on_the_calls(),
    using_the_claims_words(),
  ]
}

const cancel_first = `
  if queue.cancel(first) is some(order) {
    Console.print("canceled {order.portions} of dish {order.item.dish} for {order.customer}")
  }
  `

const look = `
  Console.print("{queue.order_count} {queue.portion_count} {queue.batch_count()}")
  if queue.peek() is some(batch) { Console.print("next {batch.portions}") }
  queue.each_batch(batch => Console.print("waiting {batch.portions}"))
  Console.print("{queue.is_waiting(first)}")
  `

const serve_all = `
  while queue.take_next((_, order) => Console.print("served {order.customer}")) is some(batch) {
    Console.print("batch of {batch.portions}")
  }
  `

fn with_every_call(make: Str) -> Program {
  with_two_orders(
    make,
    [cancel_first, look, serve_all],
    [
      "canceled 2 of dish 1 for 4",
      "1 1 1",
      "next 1",
      "waiting 1",
      "false",
      "served 5",
      "batch of 1",
    ],
  )
}

fn with_two_orders(make: Str, steps: [Text], prints: List<Text>) -> Program {
  setup = """
    var queue = {make}(QueueId(1), 6)
    first = queue.add(Order \{ item: Item \{ dish: 1 }, portions: 2, customer: 4 })
    _ = queue.add(Order \{ item: Item \{ dish: 1 }, portions: 1, customer: 5 })
    _ = first
    """

  Program { code: function("main", [setup, steps.join("\n")]), prints }
}

fn with_two_queues() -> Program {
  code = `
    fn main() {
      var small = OrderQueue<1>.new(QueueId(1), 6), large = OrderQueue<8193>.boxed(QueueId(2), 6)
      for customer in 1..=3 {
        order = Order { item: Item { dish: 1 }, portions: customer + 1, customer }
        _ = small.add(order) catch :queue_full { Console.print("no room for {customer}") }
        _ = large.add(order)
      }

      var served = List<Int>()
      while small.take_next((_, order) => served.push(order.customer)) is not none {}
      Console.print("{served}")
      while large.take_next((_, order) => Console.print("{order.customer}")) is some(batch) {
        Console.print("batch of {batch.portions}")
      }
    }
    `

  Program {
    code,
    prints: ["no room for 2", "no room for 3", "[1]", "1", "2", "batch of 5", "3", "batch of 4"],
  }
}

// Its claims only hold because of the package's, which are then proved at its size and with its
// serving code.
fn relying_on_the_calls() -> Program {
  code = `
    pub fn regret(edit queue: OrderQueue<100>, order: Order) -> Order? {
      claim if succeeds { result == order }

      queue.cancel(queue.add(order))
    }

    pub fn serve_one(edit queue: OrderQueue<100>) -> Int {
      claim queue.portion_count == old queue.portion_count - result

      queue.take_next((_, order) => Console.print("served {order.customer}"))?.portions else 0
    }

    fn main() {
      var queue = OrderQueue<100>.new(QueueId(1), 6)
      _ = queue.add(Order { item: Item { dish: 1 }, portions: 2, customer: 4 })
      _ = regret(edit queue, Order { item: Item { dish: 1 }, customer: 5 })
      Console.print("batch of {serve_one(edit queue)}")
    }
    `

  Program { code, prints: ["served 4", "batch of 2"], has_claims: true }
}

// Its claims are written in the words that rules.stet defines.
fn using_the_claims_words() -> Program {
  code = `
    pub fn place(edit queue: OrderQueue<64>, order: Order) -> orderqueue.Ticket {
      claim if succeeds { queue.order_for(result) == order }
      claim if succeeds { result.number == queue.tickets_issued() }
      claim if succeeds {
        every other: orderqueue.Ticket {
          other.number == result.number or queue.place_of(other) == (old queue).place_of(other)
        }
      }

      queue.add(order)
    }

    fn main() {
      var queue = OrderQueue<64>.new(QueueId(1), 6)
      Console.print("{place(edit queue, Order { item: Item { dish: 1 } }).number}")
    }
    `

  Program { code, prints: ["1"], has_claims: true }
}
