// Programs that do work that can fail, in the way that README.md shows.

import ./project { Program }
import ./readme { example_under, with_main }

pub fn failing_work() -> List<Program> {
  example = example_under("Work that can fail")
  [
    Program {
      code: example,
      prints: [
        "1 for table 4, with 0 to come",
        "attempt 1 jammed",
        "1 for table 5, with 0 to come",
        "1 for table 6, with 0 to come",
        "steam 3 of dish 1",
        "1 of dish 2 waiting",
      ],
    },
    Program {
      code: with_main(example, jamming_on_a_split_order),
      prints: [
        "4 for table 1, with 0 to come",
        "jammed",
        "2 for table 3, with 13 to come",
        "13 waiting in [6, 6, 1]",
      ],
    },
  ]
}

const jamming_on_a_split_order = `
  fn main() {
    var queue = OrderQueue<64>.new(QueueId(1), 6), tray = Tray {}, printer = Printer {}
    _ = queue.add(Order { item: Item { dish: 1 }, portions: 4, customer: 1 })
    party = queue.add_in_parts(Order { item: Item { dish: 1 }, portions: 15, customer: 3 })
    for _ in 0..2 {
      _ = serve_batch(edit queue, edit tray, slip => printer.print(slip)) catch Jammed(_) {
        Console.print("jammed")
      }
    }

    var batches = List<Int>()
    queue.each_batch(batch => batches.push(batch.portions))
    Console.print("{queue.portions_waiting(party)} waiting in {batches}")
  }
  `
