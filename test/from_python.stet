// Releases README.md's wrapper from a new project, and uses it from Python as README.md shows.

import io
import ./importers/project { Project }
import ./importers/readme { example_under }

const heading = "Calling from another language"

// The example throws at customer 1's slip. Its caller keeps that batch, and the other two wait.
const example_prints: List<Text> = [
  "jammed with 2 slips to print, and 4 orders waiting",
  "table 1",
  "table 2",
  "steam 2 of dish 1",
  "table 3",
  "table 4",
  "steam 2 of dish 2",
  "table 5",
  "table 6",
  "steam 2 of dish 3",
]

fn main() {
  io.with_temp_folder(folder => {
    project = Project(folder)
    project.release_for_python("till", example_under(heading))
    printed = project.run_python(example_under(heading, "python"))
    if printed != example_prints.map(line => "{line}\n").join("") {
      Console.print(printed)
      panic("the Python example printed the wrong lines")
    }
  })
}
