// Programs that start new services.

import ./project { Program }

pub fn services() -> List<Program> {
  [with_services(), with_services().with_proved_guards(), relying_on_services()]
}

// Asks for a new service after serving everything, while a part waits, and after canceling.
fn with_services() -> Program {
  code = `
    fn har_gow(portions: Int, customer: Int = 0) -> Order {
      Order { item: Item { dish: 1 }, portions, customer }
    }

    fn show(queue: OrderQueue<64>) {
      var batches = List<Int>()
      queue.each_batch(batch => batches.push(batch.portions))
      Console.print("{batches}")
    }

    fn after_serving() {
      var queue = OrderQueue<64>.new(QueueId(1), 6)
      for portions in [2, 3, 4] { Console.print("{queue.add(har_gow(portions)).number}") }
      show(queue)
      for _ in 0..2 { _ = queue.take_next((_, _) => {}) }
      Console.print("{queue.start_service()}")
      given = [queue.add(har_gow(1, 4)), queue.add_in_parts(har_gow(8, 5))]
      show(queue)
      while queue.take_next_parts((ticket, part, to_come) => {
        is_theirs = ticket == given[if part.customer == 4 { 0 } else { 1 }]
          and given.get(ticket.number - 1) == ticket
        Console.print("{part.portions} {part.customer} {ticket.number} {to_come} {is_theirs}")
      }) is not none {}
    }

    fn while_a_part_waits() {
      var queue = OrderQueue<64>.new(QueueId(1), 6)
      party = queue.add_in_parts(har_gow(14))
      for _ in 0..2 { _ = queue.take_next((_, _) => {}) }
      Console.print("{queue.start_service()}")
      Console.print("{queue.portions_waiting(party)}")
      Console.print("{queue.add(har_gow(1)).number}")
      show(queue)
      _ = queue.take_next((_, _) => {})
      Console.print("{queue.start_service()}")
      Console.print("{queue.add(har_gow(1)).number}")
    }

    fn after_canceling() {
      var queue = OrderQueue<64>.new(QueueId(1), 6)
      [first, second] = [queue.add(har_gow(2)), queue.add(har_gow(2))]
      _ = queue.cancel(first)
      _ = queue.cut(second, 2)
      third = queue.add(har_gow(1))
      Console.print("{third.number}")
      _ = queue.cancel(third)
      Console.print("{queue.start_service()}")
      for portions in [0, 7] { _ = queue.add(har_gow(portions)) catch e { Console.print(e.name) } }
      ticket = queue.add(har_gow(4))
      Console.print("{ticket.number} {queue.cut(ticket, 1)}")
      Console.print("{queue.cancel(ticket)?.portions else 0}")
    }

    fn main() {
      after_serving()
      while_a_part_waits()
      after_canceling()
    }
    `

  started: List<Text> = ["1", "2", "3", "[5, 4]", "true", "[6, 3]"]
  served: List<Text> = ["1 4 1 0 true", "5 5 2 3 true", "3 5 2 0 true"]
  refused: List<Text> = ["false", "2", "2", "[3]", "true", "1"]
  canceled: List<Text> = ["3", "true", "no_portions", "larger_than_batch", "1 1", "3"]
  Program { code, prints: started + served + refused + canceled }
}

// Its claim only holds because of what the package claims of starting a service.
fn relying_on_services() -> Program {
  code = `
    pub fn open_for_dinner(edit queue: OrderQueue<200>, order: Order) -> Int {
      claim if succeeds and old queue.order_count == 0 { result == 1 }

      _ = queue.start_service()
      queue.add(order).number
    }

    fn main() {
      var queue = OrderQueue<200>.new(QueueId(1), 6)
      order = Order { item: Item { dish: 1 } }
      _ = queue.cancel(queue.add(order))
      Console.print("{open_for_dinner(edit queue, order)}")
    }
    `

  Program { code, prints: ["1"], has_claims: true }
}
