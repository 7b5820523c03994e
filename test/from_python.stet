// Releases README.md's wrapper from a new project, and uses it from Python as README.md shows.

import io
import ./importers/project { Project }
import ./importers/readme { example_under }

const heading = "Calling from another language"

// The example throws at customer 1's slip. Its caller keeps that batch, and the other two wait.
const example_prints: List<Text> = [
  "jammed with 2 slips to print, and 4 orders waiting",
  "table 1",
  "table 2",
  "steam 2 of dish 1",
  "table 3",
  "table 4",
  "steam 2 of dish 2",
  "table 5",
  "table 6",
  "steam 2 of dish 3",
]

// This follows the example, and uses its `finish`. Two tills get the same drawn orders, and one's
// work throws at random. That one has to get the same slips done, and leave as many orders waiting.
const drawn_errors = `
  import random

  for seed in range(200):
      rng, done, due = random.Random(seed), [], []

      def unreliable(slip):
          if rng.random() < 0.4:
              raise rng.choice([OSError, ValueError, StopIteration])()
          done.append(slip)

      with Till(1) as till, Till(2) as twin:
          for customer in range(rng.randrange(65)):
              dish = rng.randrange(4)
              assert till.add(dish, customer) == twin.add(dish, customer)

          while expected := twin.take_next():
              due += expected.slips
              tray = till.take_next()
              while tray.slips:
                  try:
                      finish(tray, unreliable)
                  except (OSError, ValueError, StopIteration):
                      pass
                  assert done + tray.slips == due, seed
                  assert till.order_count() == twin.order_count(), seed

          assert done == due and till.take_next() is None, seed
  `

fn main() {
  io.with_temp_folder(folder => {
    project = Project(folder)
    project.release_for_python("till", example_under(heading))
    printed = project.run_python("{example_under(heading, "python")}\n{drawn_errors}")
    if printed != example_prints.map(line => "{line}\n").join("") {
      Console.print(printed)
      panic("the Python example printed the wrong lines")
    }
  })
}
