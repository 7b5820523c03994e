// Like importers.stet, but for the programs that have claims of their own. Each of those proves the
// queue at its size, which is slow.

import io
import ./importers/programs { programs }
import ./importers/project { Project }

fn main() {
  failures = io.with_temp_folder(folder => {
    project = Project(folder)
    programs().count(program => program.has_claims and not project.can_ship(program))
  })

  if failures > 0 {
    panic("{failures} of the programs weren't shipped as they should be")
  }
}
