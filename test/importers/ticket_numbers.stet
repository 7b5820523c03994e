// Programs that do sums on a ticket's number, with no claim or check of their own.

import ./project { Program, function }

pub fn ticket_numbers() -> List<Program> {
  [
    on_two_digits("take_next", "(ticket, _)"),
    on_two_digits("take_next_parts", "(ticket, _, _)"),
    from_every_source("OrderQueue<2>.new"),
    from_every_source("OrderQueue<7_000_000>.boxed"),
    Program { code: as_plain_ints, prints: ["[1, 0]"] },
  ]
}

fn on_two_digits(call: Str, parameters: Str) -> Program {
  show = `Console.print("{(ticket.number - 1) % 99 + 1}")`
  body = """
    var queue = OrderQueue<64>.new(QueueId(1), 6)
    for _ in 0..100 \{
      _ = queue.add(Order \{ item: Item \{ dish: 1 } })
      _ = queue.{call}({parameters} => {show})
    }
    """

  Program {
    code: function("main", [body]),
    prints: List.filled_by(99, at => "{at + 1}") + ["1"],
  }.with_proved_guards()
}

// Wherever a ticket came from, its number has to be known to be at least 1. These sums need that.
fn from_every_source(make: Str) -> Program {
  show = `Console.print("{u64(ticket.number - 1)} {6 / ticket.number}")`
  body = """
    var queue = {make}(QueueId(1), 6), tickets = List<orderqueue.Ticket>()
    tickets.push(queue.add(Order \{ item: Item \{ dish: 1 } }))
    tickets.push(queue.add_in_parts(Order \{ item: Item \{ dish: 2 } }))
    _ = queue.take_next((ticket, _) => {show})
    _ = queue.take_next_parts((ticket, _, _) => \{
      {show}
      tickets.push(ticket)
    })
    for ticket in tickets \{ {show} }
    """

  Program {
    code: function("main", [body]),
    prints: ["0 6", "1 3", "0 6", "1 3", "1 3"],
  }.with_proved_guards()
}

// A list that's made from tickets' numbers is still a list of Ints.
const as_plain_ints = `
  fn add_a_blank(edit numbers: List<Int>) { numbers.push(0) }

  fn main() {
    var queue = OrderQueue<64>.new(QueueId(1), 6)
    var numbers = [queue.add(Order { item: Item { dish: 1 } })].map(ticket => ticket.number)
    add_a_blank(edit numbers)
    Console.print("{numbers}")
  }
  `
