// Every program that a user has to be able to release. provers.stet runs those that have claims,
// and importers.stet runs the rest.

import ./basic_calls { basic_calls }
import ./failing_work { failing_work }
import ./mixes { mixes }
import ./parties { parties }
import ./project { Program }
import ./services { services }
import ./sharing { sharing }
import ./ticket_numbers { ticket_numbers }

pub fn programs() -> List<Program> {
  basic_calls() + parties() + services() + failing_work() + ticket_numbers() + sharing() + mixes()
}
