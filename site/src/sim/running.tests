// Runs a county on, for the tests that need it at a later hour.
import ../rules/calendar { Hour }
import ./county { County }
import ./events { Event }

pub fn run_until(edit county: County, hour: Hour) -> List<Event> {
  var events = List<Event>()
  while county.now() < hour { events.append(county.advance()) }
  events
}
