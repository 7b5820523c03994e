// A user's own project, to which this package has just been added.

import exec { Command, Start }
import io
import json

pub const import_line = `import kitchen/orderqueue { Item, Order, OrderQueue, QueueId }`

// A program's code, without its import of the package, and the lines that it should print.
pub data Program { code: Text, prints: List<Text>, has_claims: Bool = false }

// The same program, with a line that makes its release prove its own guards.
pub fn Program.with_proved_guards(self) -> Program {
  Program { ..self, code: "must only panic explicitly\n{@code}" }
}

// A program that mustn't build, and the name of the error that Stet should give for it.
pub data Misuse { code: Text, error: Text }

// The code of a function that takes no arguments.
pub fn function(name: Str, statements: [Text]) -> Text {
  "fn {name}() \{\n  {statements.join("\n").replace("\n", "\n  ")}\n}"
}

// The part of what `stet prove --json` prints that says which claims it had to prove.
data Verdict { claims: List<json.Tree> }

Verdict is json.Json

type WrongClaims { count: Int }

WrongClaims is Shown {
  fn text(self) -> Text { "{@count} claims had to be proved" }
}

pub type Project { folder: Path }

// Adds the package that's in the current folder to a new project in `folder`.
pub fn Project.new(folder: Path) -> Project {
  project = Project { folder }
  _ = project.run("stet new . tool empty")
  _ = project.run("stet add {exec.any_argument(io.real_path("."))} kitchen/orderqueue")
  project
}

// Whether a program proves, releases and then prints what it should. If not, this prints why.
pub fn Project.can_ship(self, program: Program) -> Bool {
  // Nothing that an earlier program left may help this one.
  _ = io.remove_tree("{@folder}/proofs")
  _ = io.remove_tree("{@folder}/out")

  source = @save_main(program.code)
  printed = {
    // A proof at the user's size, with the user's closure, is one that could fail. So a program
    // that claims nothing mustn't be asked for any.
    verdict = json.decode<Verdict>(@run("stet prove --json"))
    if verdict.claims.is_empty() == program.has_claims {
      fail WrongClaims { count: verdict.claims.size }
    }

    _ = @run("stet release")
    release: Path = "{@folder}/out/main"
    @run("{release}")
  } catch e {
    Console.print("{e}, for this program:\n{source}")
    return false
  }

  is_right = printed == program.prints.map(line => "{line}\n").join("")
  if not is_right {
    Console.print("This program:\n{source}\nwrongly printed:\n{printed}")
  }

  is_right
}

// Whether a build is refused, and for the right reason. If not, this prints what happened.
pub fn Project.refuses(self, misuse: Misuse) -> Bool {
  source = @save_main(misuse.code)
  build = exec.run("stet build", Start { folder: @folder })
  if build.code() == 1 and build.error.contains(": error: {misuse.error}: ") { return true }

  Console.print("Expected {misuse.error} for:\n{source}\nbut got:\n{build.error.utf8_lossy()}")
  false
}

// Releases `code` as a library, and unpacks that where `run_python` can import it.
pub fn Project.release_for_python(self, name: Str, code: Str) {
  source: Path = "{@folder}/{name}.stet"
  io.save(source, "{import_line}\n{code}\n")
  _ = @run("stet release --lib python {exec.any_argument(source)} -o dist")
  for file in io.list_names("{@folder}/dist") {
    wheel: Path = "{@folder}/dist/{file}"
    if file.ends_with(".whl") {
      _ = @run("python3 -m zipfile -e {exec.any_argument(wheel)} .")
    }
  }
}

// Returns what a Python script prints.
pub fn Project.run_python(self, script: Str) -> Text {
  io.save("{@folder}/host.py", script)
  @run("python3 host.py")
}

// Makes `code` the project's program, and returns the whole file.
fn Project.save_main(self, code: Str) -> Text {
  source = "{import_line}\n{code}\n"
  io.save("{@folder}/src/main.stet", source)
  source
}

fn Project.run(self, command: Command) -> Text { exec.output(command, Start { folder: @folder }) }
