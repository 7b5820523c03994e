// Proves, releases and runs programs in a project that has added this package, and checks that
// misuses are refused there. Stet treats an added package differently from a project's own code, so
// the demo can't stand in for these. provers.stet has the programs that make claims.

import io
import ./importers/misuses { misuses }
import ./importers/programs { programs }
import ./importers/project { Project }

fn main() {
  failures = io.with_temp_folder(folder => {
    project = Project(folder)
    programs().count(program => not program.has_claims and not project.can_ship(program))
      + misuses().count(misuse => not project.refuses(misuse))
  })

  if failures > 0 {
    panic("{failures} of the programs weren't shipped or refused as they should be")
  }
}
