// Every program that a user has to be able to release. provers.stet runs those that have claims,
// and importers.stet runs the rest.

import ./examples { examples }
import ./failing_work { failing_work }
import ./mixes { mixes }
import ./project { Program }
import ./sharing { sharing }
import ./ticket_numbers { ticket_numbers }

pub fn programs() -> List<Program> {
  examples() + failing_work() + ticket_numbers() + sharing() + mixes()
}
