// Programs whose tasks share a large queue, in the way that README.md shows.

import ./project { Program }
import ./readme { example_under, with_main }

pub fn sharing() -> List<Program> {
  example = example_under("Sharing a queue between tasks")
  on_one_core = with_main(example, adding_together)
  on_several = "import cores\n{on_one_core.replace("tasks.map(", "cores.map(")}"

  var programs: List<Program> = [Program { code: example, prints: ["16667 batches are waiting"] }]
  for code in [on_one_core, on_several] {
    for places in ["200_000", "7_000_000"] {
      programs.push(Program { code: code.replace("200_000", places), prints: ["true 16667"] })
    }
  }

  programs
}

// If each add copied the queue, this would take minutes.
const adding_together = `
  fn add_orders(customer: Int, start: MonotonicTime) -> List<Int> {
    var numbers = List<Int>()
    for _ in 0..25_000 {
      // Each add has a task of its own, as a server's request does, so the callers take turns.
      ticket = tasks.isolated(() => Orders.add(Order { item: Item { dish: 1 }, customer }))
      numbers.push(ticket.number)
      if Clock.monotonic() - start > 10s { panic("adding took over 10 seconds") }
    }

    numbers
  }

  fn main() {
    start = Clock.monotonic()
    with Orders = Kitchen { queue: OrderQueue<200_000>.boxed(QueueId(1), 6) } {
      given = tasks.map([1, 2, 3, 4], customer => add_orders(customer, start))
      is_each_given_once = given.join([]).sorted() == List.filled_by(100_000, at => at + 1)
      Console.print("{is_each_given_once} {Orders.batch_count()}")
    }
  }
  `
