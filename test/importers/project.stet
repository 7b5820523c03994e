// A user's own project, to which this package has just been added.

import exec { Command, Start }
import io

// A program's code, without its import of the package, and the lines that it should print.
pub data Program { code: Text, prints: List<Text> }

pub type Project { folder: Path }

// Adds the package that's in the current folder to a new project in `folder`.
pub fn Project.new(folder: Path) -> Project {
  project = Project { folder }
  _ = project.run("stet new . tool empty")
  _ = project.run("stet add {exec.any_argument(io.real_path("."))} kitchen/orderqueue")
  project
}

// Whether a program proves, releases and then prints what it should. If not, this prints why.
pub fn Project.can_ship(self, program: Program) -> Bool {
  // Nothing that an earlier program left may help this one.
  _ = io.remove_tree("{@folder}/proofs")
  _ = io.remove_tree("{@folder}/out")

  source = "import kitchen/orderqueue \{ Item, Order, OrderQueue }\n{program.code}\n"
  io.save("{@folder}/src/main.stet", source)
  printed = {
    _ = @run("stet prove")
    _ = @run("stet release")
    release: Path = "{@folder}/out/main"
    @run("{release}")
  } catch e {
    Console.print("{e}, for this program:\n{source}")
    return false
  }

  is_right = printed == program.prints.map(line => "{line}\n").join("")
  if not is_right {
    Console.print("This program:\n{source}\nwrongly printed:\n{printed}")
  }

  is_right
}

fn Project.run(self, command: Command) -> Text { exec.output(command, Start { folder: @folder }) }
