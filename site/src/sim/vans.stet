// What a van takes on and drops off at each stop.
import ../rules/ledger { Ledger, only_begins_holds }
import ../rules/network { Branch, Route, Stop, last_stop }
import ../rules/timetable { Timetable }
import ./events { Happening }

pub fn make_calls(edit ledger: Ledger, timetable: Timetable, edit news: List<Happening>) {
  // A van carries copies, and has no say in who gets them.
  claim only_begins_holds(old ledger.line, ledger.line)

  for route in Route.all {
    stop = timetable.calling_at(route) else continue
    branch = route.stops[stop]
    for item in ledger.in_county() {
      place = copy ledger.item(item).place
      if place == :van(route) and gets_off(ledger.destination(item), branch, stop) {
        ledger.check_in(item, branch, timetable.now)
        news.push(:unloaded(item, branch))
      } else if place == :branch(branch) and gets_on(ledger.destination(item), route, stop) {
        ledger.load(item, route, timetable.now)
        news.push(:loaded(item, route, branch))
      }
    }
  }
}

// A van is emptied at the end of its loop.
fn gets_off(destination: Branch?, branch: Branch, stop: Stop) -> Bool {
  stop == last_stop or destination == branch
}

// Central has three vans to choose from. Anywhere else, there's only one way out.
fn gets_on(destination: Branch?, route: Route, stop: Stop) -> Bool {
  to = destination else return false
  match stop {
    0 => to.route == route
    network.last_stop => false
    else => to != route.stops[stop]
  }
}
