// Programs that do work that can fail, in the way that README.md shows.

import ./project { Program }
import ./readme { example_under, with_main }

pub fn failing_work() -> List<Program> {
  example = example_under("Work that can fail")
  [
    Program {
      code: example,
      prints: [
        "1 for table 4, with 0 to come",
        "attempt 1 jammed",
        "1 for table 5, with 0 to come",
        "1 for table 6, with 0 to come",
        "steam 3 of dish 1",
        "1 of dish 2 waiting",
      ],
    },
    Program {
      code: with_main(example, jamming_on_a_split_order),
      prints: [
        "4 for table 1, with 0 to come",
        "jammed",
        "2 for table 3, with 13 to come",
        "13 waiting in [6, 6, 1]",
      ],
    },
    Program {
      code: with_main(example, retrying_in_a_new_service),
      prints: [
        "1 for table 4, with 0 to come",
        "jammed",
        "canceled: false",
        "new service: true",
        "ticket 1",
        "1 for table 5, with 0 to come",
        "batch of 2",
        "still waiting: true",
      ],
    },
    Program {
      code: "import random\n{with_main(example, failing_at_random)}",
      prints: ["every slip was done once"],
    },
  ]
}

const jamming_on_a_split_order = `
  fn main() {
    var queue = OrderQueue<64>.new(QueueId(1), 6), tray = Tray {}, printer = Printer {}
    _ = queue.add(Order { item: Item { dish: 1 }, portions: 4, customer: 1 })
    party = queue.add_in_parts(Order { item: Item { dish: 1 }, portions: 15, customer: 3 })
    for _ in 0..2 {
      _ = serve_batch(edit queue, edit tray, slip => printer.print(slip)) catch Jammed(_) {
        Console.print("jammed")
      }
    }

    var batches = List<Int>()
    queue.each_batch(batch => batches.push(batch.portions))
    Console.print("{queue.portions_waiting(party)} waiting in {batches}")
  }
  `

const retrying_in_a_new_service = `
  fn main() {
    var queue = OrderQueue<64>.new(QueueId(1), 6), tray = Tray {}, printer = Printer {}
    _ = queue.add(Order { item: Item { dish: 1 }, customer: 4 })
    on_the_tray = queue.add(Order { item: Item { dish: 1 }, customer: 5 })
    _ = serve_batch(edit queue, edit tray, slip => printer.print(slip)) catch Jammed(_) {
      Console.print("jammed")
    }

    Console.print("canceled: {queue.cancel(on_the_tray) is not none}")
    Console.print("new service: {queue.start_service()}")
    next = queue.add(Order { item: Item { dish: 1 }, customer: 6 })
    Console.print("ticket {next.number}")
    batch = serve_batch(edit queue, edit tray, slip => printer.print(slip))
    Console.print("batch of {batch?.portions else 0}")
    Console.print("still waiting: {queue.is_waiting(next)}")
  }
  `

// Two queues get the same drawn orders and cuts, even between a failure and its retry. One's work
// fails at random. It has to get the same slips done as the other, and leave the same orders
// waiting.
const failing_at_random = `
  type Kitchens {
    queue: OrderQueue<64>,
    twin: OrderQueue<64>,
    tray: Tray = Tray {},
    unfinished: orderqueue.Batch? = none,
    done: List<Slip> = [],
    due: List<Slip> = [],
  }

  fn Kitchens.serve(edit self, edit rng: random.Rng) {
    if @unfinished is none {
      @unfinished = @twin.take_next_parts((ticket, part, to_come) => {
        @due.push(Slip { ticket, part, to_come })
      })
    }

    var has_jammed = false
    served = serve_batch(edit @queue, edit @tray, slip => {
      if has_jammed { panic("the work went on after a failure") }
      has_jammed = rng.chance(0.4)
      if has_jammed { fail Jammed {} }
      @done.push(slip)
    }) catch Jammed(_) {
      return
    }

    if has_jammed { panic("a failure didn't reach the caller") }
    if served != @unfinished.take() { panic("the caller got the wrong batch") }
    if @done != @due { panic("a slip was lost, repeated or out of turn") }
  }

  fn run_kitchens(seed: u64) {
    empty = OrderQueue<64>.new(QueueId(1), 6)
    var kitchens = Kitchens { queue: empty, twin: empty }, rng = random.new(seed)
    var tickets = List<orderqueue.Ticket>()
    while tickets.size < 15 or kitchens.twin.order_count > 0 or kitchens.unfinished is not none {
      if tickets.size < 15 and rng.chance(0.5) {
        item = Item { dish: u32(rng.below(3)) }
        order = Order { item, portions: 1 + rng.below(1 + rng.below(15)), customer: tickets.size }
        tickets.push(kitchens.queue.add_in_parts(order))
        _ = kitchens.twin.add_in_parts(order)
      } else if rng.chance(0.2) and rng.choice(tickets) is some(ticket) {
        _ = kitchens.queue.cut(ticket, 2)
        _ = kitchens.twin.cut(ticket, 2)
      } else {
        kitchens.serve(edit rng)
      }

      for ticket in tickets {
        if kitchens.queue.portions_waiting(ticket) != kitchens.twin.portions_waiting(ticket) {
          panic("the wrong portions are waiting")
        }
      }
    }
  }

  fn main() {
    for seed in 0..1000 { run_kitchens(u64(seed)) }
    Console.print("every slip was done once")
  }
  `
