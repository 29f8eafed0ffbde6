// The branches, and the three loops that the vans drive between them.

pub table Branch | label: Str    | route: Route? {
  central        | "Central"     | none
  fernhill       | "Fernhill"    | :hill
  highmoor       | "Highmoor"    | :hill
  stonegate      | "Stonegate"   | :hill
  saltmarsh      | "Saltmarsh"   | :coast
  gull_point     | "Gull Point"  | :coast
  old_quay       | "Old Quay"    | :coast
  millbrook      | "Millbrook"   | :vale
  orchard_end    | "Orchard End" | :vale
  willowford     | "Willowford"  | :vale
}

// Every loop begins and ends at Central, which is where copies change vans.
pub table Route | label: Str | stops: [Branch; 5] {
  hill          | "Hill"     | [:central, :fernhill, :highmoor, :stonegate, :central]
  coast         | "Coast"    | [:central, :saltmarsh, :gull_point, :old_quay, :central]
  vale          | "Vale"     | [:central, :millbrook, :orchard_end, :willowford, :central]
}

// A position in a route's `stops`.
pub type Stop = Int where 0 <= it <= last_stop

pub const last_stop = 4

// A van sets out at 9 am, and calls somewhere every two hours until it's back at 5 pm.
pub fn call_time(stop: Stop) -> Int { 9 + 2 * stop }

// The stop at which this route's van drops off a copy for `branch`. That's Central, at the end of
// the loop, unless the branch is on the way.
pub fn Route.stop_for(self, branch: Branch) -> Stop {
  for stop in 1..last_stop {
    if @stops[stop] == branch { return stop }
  }

  last_stop
}

test "each branch's route is the only one that calls there" {
  (branch, route) = (each(Branch.all), each(Route.all))
  expect route.stops.has(branch) == (branch == :central or branch.route == route)
}
