// Programs that split a party's order, and cut it.

import ./project { Program }
import ./readme { example_under }

pub fn parties() -> List<Program> {
  [
    Program {
      code: example_under("Splitting and cutting an order"),
      prints: [
        "12 portions for the party",
        "4 for table 1, with 0 to come",
        "2 for table 3, with 10 to come",
        "6 for table 3, with 4 to come",
        "4 for table 3, with 0 to come",
      ],
    },
    with_a_party(),
    with_a_party().with_proved_guards(),
    relying_on_parts(),
  ]
}

// Serves a party's order, cancels one that's partly served, and cuts a third.
fn with_a_party() -> Program {
  code = `
    fn add_the_party(edit queue: OrderQueue<64>) -> [orderqueue.Ticket; 4] {
      [
        queue.add(Order { item: Item { dish: 1 }, portions: 4, customer: 1 }),
        queue.add(Order { item: Item { dish: 2 }, portions: 2, customer: 2 }),
        queue.add_in_parts(Order { item: Item { dish: 1 }, portions: 15, customer: 3 }),
        queue.add(Order { item: Item { dish: 1 }, portions: 3, customer: 4 }),
      ]
    }

    fn show(queue: OrderQueue<64>) {
      var batches = List<Int>()
      queue.each_batch(batch => batches.push(batch.portions))
      Console.print("{batches} {queue.order_count} {queue.portion_count} {queue.part_count}")
    }

    fn serve_it() {
      var queue = OrderQueue<64>.new(QueueId(1), 6)
      party = add_the_party(edit queue)[2]
      show(queue)
      while queue.take_next_parts((ticket, part, to_come) => {
        Console.print("{part.portions} {part.customer} {to_come} {ticket == party}")
      }) is not none {}
    }

    fn cancel_it() {
      var queue = OrderQueue<64>.new(QueueId(1), 6)
      [first, _, party, _] = add_the_party(edit queue)
      var served = first
      _ = queue.take_next((ticket, _) => { served = ticket })
      Console.print("{queue.order_count} {queue.portions_waiting(party)}")
      if queue.cancel(served) is some(order) { Console.print("{order.portions} {order.customer}") }
      show(queue)
      Console.print("{queue.cancel(party) is none} {queue.portions_waiting(party)}")
    }

    fn cut_it() {
      var queue = OrderQueue<64>.new(QueueId(1), 6)
      [first, _, party, _] = add_the_party(edit queue)
      Console.print("{queue.cut(party, 3)}")
      show(queue)
      _ = queue.add_in_parts(Order { item: Item { dish: 1 }, portions: 4 })
      show(queue)
      for portions in [0, -1, 1] { Console.print("{queue.cut(first, portions)}") }
      Console.print("{queue.cut(party, 100)}")
      Console.print("{queue.is_waiting(party)}")
      show(queue)
      _ = queue.take_next((_, order) => Console.print("{order.portions} {order.customer}"))
    }

    fn main() {
      serve_it()
      cancel_it()
      cut_it()
    }
    `

  served: List<Text> = [
    "[6, 2, 6, 6, 4] 4 24 7",
    "4 1 0 false",
    "2 3 13 true",
    "2 2 0 false",
    "6 3 7 true",
    "6 3 1 true",
    "1 3 0 true",
    "3 4 0 false",
  ]

  canceled: List<Text> = ["3 13", "13 3", "[2, 3] 2 5 2", "true 0"]
  cut: List<Text> = [
    "3",
    "[6, 2, 6, 4, 3] 4 21 6",
    "[6, 2, 6, 4, 6, 1] 5 25 8",
    "0",
    "0",
    "1",
    "12",
    "false",
    "[3, 2, 6, 1] 4 12 5",
    "3 1",
  ]

  Program { code, prints: served + canceled + cut }
}

// Its claim only holds because of what the package claims of splitting and cutting.
fn relying_on_parts() -> Program {
  code = `
    pub fn order_one_fewer(edit queue: OrderQueue<200>, order: Order) -> Int {
      claim if succeeds { result == order.portions - 1 }

      ticket = queue.add_in_parts(order)
      _ = queue.cut(ticket, 1)
      queue.portions_waiting(ticket)
    }

    fn main() {
      var queue = OrderQueue<200>.new(QueueId(1), 6)
      Console.print("{order_one_fewer(edit queue, Order { item: Item { dish: 1 }, portions: 13 })}")
      _ = queue.take_next_parts((_, _, to_come) => Console.print("{to_come}"))
    }
    `

  Program { code, prints: ["12", "6"], has_claims: true }
}
