// Whole programs, as users have written them.

import ./project { Program, function }
import ./readme { example_under }

pub fn examples() -> List<Program> {
  [
    Program {
      code: example_under("Adding and serving orders"),
      prints: ["table 4", "table 7", "steam 3 of dish 1", "table 6", "steam 1 of dish 1"],
    },
    Program {
      code: example_under("Splitting and cutting an order"),
      prints: [
        "12 portions for the party",
        "4 for table 1, with 0 to come",
        "2 for table 3, with 10 to come",
        "6 for table 3, with 4 to come",
        "4 for table 3, with 0 to come",
      ],
    },
    with_two_orders("OrderQueue<64>.new", [cancel_first], ["canceled 2 of dish 1 for 4"]),
    with_two_orders("OrderQueue<64>.new", [serve_all], ["served 4", "served 5", "batch of 3"]),
    with_two_orders("OrderQueue<64>.new", [look], ["2 3 1", "next 3", "waiting 3", "true"]),
    with_every_call("OrderQueue<8>.new"),
    with_every_call("OrderQueue<1000>.new"),
    with_every_call("OrderQueue<200_000>.boxed"),
    with_every_call("OrderQueue<7_000_000>.boxed"),
    with_two_queues(),
    with_proved_guards(),
    relying_on_the_calls(),
    with_a_party(),
    Program { ..with_a_party(), code: "must only panic explicitly\n{with_a_party().code}" },
    relying_on_parts(),
    with_services(),
    Program { ..with_services(), code: "must only panic explicitly\n{with_services().code}" },
    relying_on_services(),
  ]
}

const cancel_first = `
  if queue.cancel(first) is some(order) {
    Console.print("canceled {order.portions} of dish {order.item.dish} for {order.customer}")
  }
  `

const look = `
  Console.print("{queue.order_count} {queue.portion_count} {queue.batch_count()}")
  if queue.peek() is some(batch) { Console.print("next {batch.portions}") }
  queue.each_batch(batch => Console.print("waiting {batch.portions}"))
  Console.print("{queue.is_waiting(first)}")
  `

const serve_all = `
  while queue.take_next((_, order) => Console.print("served {order.customer}")) is some(batch) {
    Console.print("batch of {batch.portions}")
  }
  `

fn with_every_call(make: Str) -> Program {
  with_two_orders(
    make,
    [cancel_first, look, serve_all],
    [
      "canceled 2 of dish 1 for 4",
      "1 1 1",
      "next 1",
      "waiting 1",
      "false",
      "served 5",
      "batch of 1",
    ],
  )
}

fn with_two_orders(make: Str, steps: [Text], prints: List<Text>) -> Program {
  setup = """
    var queue = {make}(QueueId(1), 6)
    first = queue.add(Order \{ item: Item \{ dish: 1 }, portions: 2, customer: 4 })
    _ = queue.add(Order \{ item: Item \{ dish: 1 }, portions: 1, customer: 5 })
    _ = first
    """

  Program { code: function("main", [setup, steps.join("\n")]), prints }
}

fn with_two_queues() -> Program {
  code = `
    fn main() {
      var small = OrderQueue<1>.new(QueueId(1), 6), large = OrderQueue<8193>.boxed(QueueId(2), 6)
      for customer in 1..=3 {
        order = Order { item: Item { dish: 1 }, portions: customer + 1, customer }
        _ = small.add(order) catch :queue_full { Console.print("no room for {customer}") }
        _ = large.add(order)
      }

      var served = List<Int>()
      while small.take_next((_, order) => served.push(order.customer)) is not none {}
      Console.print("{served}")
      while large.take_next((_, order) => Console.print("{order.customer}")) is some(batch) {
        Console.print("batch of {batch.portions}")
      }
    }
    `

  Program {
    code,
    prints: ["no room for 2", "no room for 3", "[1]", "1", "2", "batch of 5", "3", "batch of 4"],
  }
}

fn with_proved_guards() -> Program {
  plain = with_every_call("OrderQueue<20_000>.boxed")
  Program { ..plain, code: "must only panic explicitly\n{plain.code}" }
}

// Its claims only hold because of the package's, which are then proved at its size and with its
// serving code.
fn relying_on_the_calls() -> Program {
  code = `
    pub fn regret(edit queue: OrderQueue<100>, order: Order) -> Order? {
      claim if succeeds { result == order }

      queue.cancel(queue.add(order))
    }

    pub fn serve_one(edit queue: OrderQueue<100>) -> Int {
      claim queue.portion_count == old queue.portion_count - result

      queue.take_next((_, order) => Console.print("served {order.customer}"))?.portions else 0
    }

    fn main() {
      var queue = OrderQueue<100>.new(QueueId(1), 6)
      _ = queue.add(Order { item: Item { dish: 1 }, portions: 2, customer: 4 })
      _ = regret(edit queue, Order { item: Item { dish: 1 }, customer: 5 })
      Console.print("batch of {serve_one(edit queue)}")
    }
    `

  Program { code, prints: ["served 4", "batch of 2"], has_claims: true }
}

// Serves a party's order, cancels one that's partly served, and cuts a third.
fn with_a_party() -> Program {
  code = `
    fn add_the_party(edit queue: OrderQueue<64>) -> [orderqueue.Ticket; 4] {
      [
        queue.add(Order { item: Item { dish: 1 }, portions: 4, customer: 1 }),
        queue.add(Order { item: Item { dish: 2 }, portions: 2, customer: 2 }),
        queue.add_in_parts(Order { item: Item { dish: 1 }, portions: 15, customer: 3 }),
        queue.add(Order { item: Item { dish: 1 }, portions: 3, customer: 4 }),
      ]
    }

    fn show(queue: OrderQueue<64>) {
      var batches = List<Int>()
      queue.each_batch(batch => batches.push(batch.portions))
      Console.print("{batches} {queue.order_count} {queue.portion_count} {queue.part_count}")
    }

    fn serve_it() {
      var queue = OrderQueue<64>.new(QueueId(1), 6)
      party = add_the_party(edit queue)[2]
      show(queue)
      while queue.take_next_parts((ticket, part, to_come) => {
        Console.print("{part.portions} {part.customer} {to_come} {ticket == party}")
      }) is not none {}
    }

    fn cancel_it() {
      var queue = OrderQueue<64>.new(QueueId(1), 6)
      [first, _, party, _] = add_the_party(edit queue)
      var served = first
      _ = queue.take_next((ticket, _) => { served = ticket })
      Console.print("{queue.order_count} {queue.portions_waiting(party)}")
      if queue.cancel(served) is some(order) { Console.print("{order.portions} {order.customer}") }
      show(queue)
      Console.print("{queue.cancel(party) is none} {queue.portions_waiting(party)}")
    }

    fn cut_it() {
      var queue = OrderQueue<64>.new(QueueId(1), 6)
      [first, _, party, _] = add_the_party(edit queue)
      Console.print("{queue.cut(party, 3)}")
      show(queue)
      _ = queue.add_in_parts(Order { item: Item { dish: 1 }, portions: 4 })
      show(queue)
      for portions in [0, -1, 1] { Console.print("{queue.cut(first, portions)}") }
      Console.print("{queue.cut(party, 100)}")
      Console.print("{queue.is_waiting(party)}")
      show(queue)
      _ = queue.take_next((_, order) => Console.print("{order.portions} {order.customer}"))
    }

    fn main() {
      serve_it()
      cancel_it()
      cut_it()
    }
    `

  served: List<Text> = [
    "[6, 2, 6, 6, 4] 4 24 7",
    "4 1 0 false",
    "2 3 13 true",
    "2 2 0 false",
    "6 3 7 true",
    "6 3 1 true",
    "1 3 0 true",
    "3 4 0 false",
  ]

  canceled: List<Text> = ["3 13", "13 3", "[2, 3] 2 5 2", "true 0"]
  cut: List<Text> = [
    "3",
    "[6, 2, 6, 4, 3] 4 21 6",
    "[6, 2, 6, 4, 6, 1] 5 25 8",
    "0",
    "0",
    "1",
    "12",
    "false",
    "[3, 2, 6, 1] 4 12 5",
    "3 1",
  ]

  Program { code, prints: served + canceled + cut }
}

// Its claim only holds because of what the package claims of splitting and cutting.
fn relying_on_parts() -> Program {
  code = `
    pub fn order_one_fewer(edit queue: OrderQueue<200>, order: Order) -> Int {
      claim if succeeds { result == order.portions - 1 }

      ticket = queue.add_in_parts(order)
      _ = queue.cut(ticket, 1)
      queue.portions_waiting(ticket)
    }

    fn main() {
      var queue = OrderQueue<200>.new(QueueId(1), 6)
      Console.print("{order_one_fewer(edit queue, Order { item: Item { dish: 1 }, portions: 13 })}")
      _ = queue.take_next_parts((_, _, to_come) => Console.print("{to_come}"))
    }
    `

  Program { code, prints: ["12", "6"], has_claims: true }
}

// Asks for a new service after serving everything, while a part waits, and after canceling.
fn with_services() -> Program {
  code = `
    fn har_gow(portions: Int, customer: Int = 0) -> Order {
      Order { item: Item { dish: 1 }, portions, customer }
    }

    fn show(queue: OrderQueue<64>) {
      var batches = List<Int>()
      queue.each_batch(batch => batches.push(batch.portions))
      Console.print("{batches}")
    }

    fn after_serving() {
      var queue = OrderQueue<64>.new(QueueId(1), 6)
      for portions in [2, 3, 4] { Console.print("{queue.add(har_gow(portions)).number}") }
      show(queue)
      for _ in 0..2 { _ = queue.take_next((_, _) => {}) }
      Console.print("{queue.start_service()}")
      given = [queue.add(har_gow(1, 4)), queue.add_in_parts(har_gow(8, 5))]
      show(queue)
      while queue.take_next_parts((ticket, part, to_come) => {
        is_theirs = ticket == given[if part.customer == 4 { 0 } else { 1 }]
          and given.get(ticket.number - 1) == ticket
        Console.print("{part.portions} {part.customer} {ticket.number} {to_come} {is_theirs}")
      }) is not none {}
    }

    fn while_a_part_waits() {
      var queue = OrderQueue<64>.new(QueueId(1), 6)
      party = queue.add_in_parts(har_gow(14))
      for _ in 0..2 { _ = queue.take_next((_, _) => {}) }
      Console.print("{queue.start_service()}")
      Console.print("{queue.portions_waiting(party)}")
      Console.print("{queue.add(har_gow(1)).number}")
      show(queue)
      _ = queue.take_next((_, _) => {})
      Console.print("{queue.start_service()}")
      Console.print("{queue.add(har_gow(1)).number}")
    }

    fn after_canceling() {
      var queue = OrderQueue<64>.new(QueueId(1), 6)
      [first, second] = [queue.add(har_gow(2)), queue.add(har_gow(2))]
      _ = queue.cancel(first)
      _ = queue.cut(second, 2)
      third = queue.add(har_gow(1))
      Console.print("{third.number}")
      _ = queue.cancel(third)
      Console.print("{queue.start_service()}")
      for portions in [0, 7] { _ = queue.add(har_gow(portions)) catch e { Console.print(e.name) } }
      ticket = queue.add(har_gow(4))
      Console.print("{ticket.number} {queue.cut(ticket, 1)}")
      Console.print("{queue.cancel(ticket)?.portions else 0}")
    }

    fn main() {
      after_serving()
      while_a_part_waits()
      after_canceling()
    }
    `

  started: List<Text> = ["1", "2", "3", "[5, 4]", "true", "[6, 3]"]
  served: List<Text> = ["1 4 1 0 true", "5 5 2 3 true", "3 5 2 0 true"]
  refused: List<Text> = ["false", "2", "2", "[3]", "true", "1"]
  canceled: List<Text> = ["3", "true", "no_portions", "larger_than_batch", "1 1", "3"]
  Program { code, prints: started + served + refused + canceled }
}

// Its claim only holds because of what the package claims of starting a service.
fn relying_on_services() -> Program {
  code = `
    pub fn open_for_dinner(edit queue: OrderQueue<200>, order: Order) -> Int {
      claim if succeeds and old queue.order_count == 0 { result == 1 }

      _ = queue.start_service()
      queue.add(order).number
    }

    fn main() {
      var queue = OrderQueue<200>.new(QueueId(1), 6)
      order = Order { item: Item { dish: 1 } }
      _ = queue.cancel(queue.add(order))
      Console.print("{open_for_dinner(edit queue, order)}")
    }
    `

  Program { code, prints: ["1"], has_claims: true }
}
