// Programs that make any mix of calls, at any size, with many kinds of serving code.

import random { Rng }
import ./project { Program, function }

// Something to do with a `queue` that holds one order, of 2 portions for customer 4. Its ticket is
// `ticket`.
data Use { code: Text, prints: Text }

const visiting = Use {
  code: `queue.each_batch(batch => Console.print("{batch.portions}"))`,
  prints: "2",
}

const canceling = Use {
  code: `Console.print("{queue.cancel(ticket)?.customer else 0}")`,
  prints: "4",
}

const listing = Use {
  code: `
    var served = List<Int>()
    _ = queue.take_next((_, order) => served.push(order.customer))
    Console.print("{served}")
    `,
  prints: "[4]",
}

const all_uses: List<Use> = [
  visiting,
  canceling,
  listing,
  Use { code: `Console.print("{queue.order_count} {queue.batch_count()}")`, prints: "1 1" },
  Use { code: `Console.print("{queue.is_waiting(ticket)}")`, prints: "true" },
  Use { code: `Console.print("{queue.peek()?.portions else 0}")`, prints: "2" },
  Use { code: `Console.print("{queue.take_next((_, _) => {})?.portions else 0}")`, prints: "2" },
  Use { code: `_ = queue.take_next(announce)`, prints: "1 4" },
  Use {
    code: `Console.print("{queue.portions_waiting(ticket)} {queue.part_count}")`,
    prints: "2 1",
  },
  Use { code: `Console.print("{queue.cut(ticket, 1)}")`, prints: "1" },
  Use {
    code: `_ = queue.take_next_parts((_, _, to_come) => Console.print("{to_come}"))`,
    prints: "0",
  },
  Use {
    code: `
      _ = queue.cancel(ticket)
      Console.print("{queue.add_in_parts(Order { item: Item { dish: 1 }, portions: 6 }).number}")
      `,
    prints: "2",
  },
  Use { code: `Console.print("{queue.start_service()}")`, prints: "false" },
  Use {
    code: `
      _ = queue.cancel(ticket)
      _ = queue.start_service()
      next = queue.add(Order { item: Item { dish: 1 } })
      Console.print("{next.number} {queue.is_waiting(ticket)}")
      `,
    prints: "1 false",
  },

  // Serving code may wait, panic, keep a guard, or have a loop that isn't known to end.
  Use {
    code: `
      _ = queue.take_next((served, order) => {
        if Timer.sleep(1ms) is not :woke { panic("the waiter was interrupted") }
        announce(served, order)
      })
      `,
    prints: "1 4",
  },
  Use {
    code: `
      var number = 7
      _ = queue.take_next((_, order) => {
        while number != order.customer {
          number = if number % 2 == 0 { number / 2 } else { 3 * number + 1 }
        }
      })
      Console.print("{number}")
      `,
    prints: "4",
  },

  // It may also use another queue.
  Use {
    code: `
      var trolley = OrderQueue<3>.new(QueueId(2), 6)
      _ = queue.take_next((_, order) => {
        spare = trolley.add(order) catch _ { return }
        _ = trolley.add(order) catch _ { return }
        _ = trolley.cancel(spare)
        _ = trolley.take_next(announce)
      })
      `,
    prints: "2 4",
  },
]

const announce = `
  fn announce(ticket: orderqueue.Ticket, order: Order) {
    Console.print("{ticket.number} {order.customer}")
  }
  `

const unrelated_claim = `
  pub fn tip(bill: Int) -> Int {
    claim result >= 0

    max(bill / 10, 0)
  }
  `

const largest_size = 7_000_000

// Each use alone, and then some random sets of them.
pub fn mixes() -> List<Program> {
  var rng = random.new(1)
  var programs = all_uses.map(use => program_for([use], draw_size(edit rng)))
  for _ in 0..8 {
    count = rng.between(2, all_uses.size)
    chosen = rng.sample(all_uses, count)
    programs.push(program_for(chosen, draw_size(edit rng)))
  }

  // With any claim of its own, a program has to prove the queue's links and records at its size.
  // That's slow, so just one of these has a claim.
  plain = program_for([visiting, canceling, listing], draw_size(edit rng))
  programs + [Program { ..plain, code: "{plain.code}\n{unrelated_claim}", has_claims: true }]
}

// Each order of magnitude is about as likely as any other.
fn draw_size(edit rng: Rng) -> Int {
  most = largest_size >> rng.below(23)
  1 + rng.below(most)
}

fn program_for(chosen: [Use], size: Int) -> Program {
  setup = """
    var queue = OrderQueue<{size}>.{if size <= 2000 { "new" } else { "boxed" }}(QueueId(1), 6)
    ticket = queue.add(Order \{ item: Item \{ dish: 1 }, portions: 2, customer: 4 })
    _ = ticket
    """

  var functions: List<Text> = [announce], calls = List<Text>()
  for at, use in chosen {
    functions.push(function("use_{at}", [setup, use.code]))
    calls.push("use_{at}()")
  }

  functions.push(function("main", calls))
  Program { code: functions.join("\n"), prints: chosen.map(use => use.prints) }
}
