// Programs that do sums on a ticket's number, with no claim or check of their own.

import ./project { Program, function }

pub fn ticket_numbers() -> List<Program> {
  [on_two_digits("take_next", "(ticket, _)"), on_two_digits("take_next_parts", "(ticket, _, _)")]
}

fn on_two_digits(call: Str, parameters: Str) -> Program {
  show = `Console.print("{(ticket.number - 1) % 99 + 1}")`
  body = """
    var queue = OrderQueue<64>.new(QueueId(1), 6)
    for _ in 0..100 \{
      _ = queue.add(Order \{ item: Item \{ dish: 1 } })
      _ = queue.{call}({parameters} => {show})
    }
    """

  Program {
    code: "must only panic explicitly\n{function("main", [body])}",
    prints: List.filled_by(99, at => "{at + 1}") + ["1"],
  }
}
