// A user's own project, to which this package has just been added.

import exec { Command, Start }
import io
import json

pub const import_line = `import kitchen/orderqueue { Item, Order, OrderQueue, QueueId }`

// A program's code, without its import of the package, and the lines that it should print.
pub data Program { code: Text, prints: List<Text>, has_claims: Bool = false }

// The code of a function that takes no arguments.
pub fn function(name: Str, statements: [Text]) -> Text {
  "fn {name}() \{\n  {statements.join("\n").replace("\n", "\n  ")}\n}"
}

// The part of what `stet prove --json` prints that says which claims it had to prove.
data Verdict { claims: List<json.Tree> }

Verdict is json.Json

type WrongClaims { count: Int }

WrongClaims is Shown {
  fn text(self) -> Text { "{@count} claims had to be proved" }
}

pub type Project { folder: Path }

// Adds the package that's in the current folder to a new project in `folder`.
pub fn Project.new(folder: Path) -> Project {
  project = Project { folder }
  _ = project.run("stet new . tool empty")
  _ = project.run("stet add {exec.any_argument(io.real_path("."))} kitchen/orderqueue")
  project
}

// Whether a program proves, releases and then prints what it should. If not, this prints why.
pub fn Project.can_ship(self, program: Program) -> Bool {
  // Nothing that an earlier program left may help this one.
  _ = io.remove_tree("{@folder}/proofs")
  _ = io.remove_tree("{@folder}/out")

  source = "{import_line}\n{program.code}\n"
  io.save("{@folder}/src/main.stet", source)
  printed = {
    // A proof at the user's size, with the user's closure, is one that could fail. So a program
    // that claims nothing mustn't be asked for any.
    verdict = json.decode<Verdict>(@run("stet prove --json"))
    if verdict.claims.is_empty() == program.has_claims {
      fail WrongClaims { count: verdict.claims.size }
    }

    _ = @run("stet release")
    release: Path = "{@folder}/out/main"
    @run("{release}")
  } catch e {
    Console.print("{e}, for this program:\n{source}")
    return false
  }

  is_right = printed == program.prints.map(line => "{line}\n").join("")
  if not is_right {
    Console.print("This program:\n{source}\nwrongly printed:\n{printed}")
  }

  is_right
}

fn Project.run(self, command: Command) -> Text { exec.output(command, Start { folder: @folder }) }
