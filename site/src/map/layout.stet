// Where everything goes on the map.
import ../rules/calendar
import ../rules/network { Branch, Route }
import ../rules/requests { Place }
import ../rules/timetable { Timetable }
import ../sim/catalog { Title }
import ../sim/county { County }
import ../sim/status { Status, status_of }

pub const width = 1000
pub const height = 640

pub data Point { x: F64, y: F64 }

fn point(x: F64, y: F64) -> Point { Point { x, y } }

// The middle of a branch's building.
pub table site(branch: Branch) -> Point {
  :central     => point(500.0, 345.0)
  :fernhill    => point(232.0, 92.0)
  :highmoor    => point(500.0, 74.0)
  :stonegate   => point(768.0, 92.0)
  :saltmarsh   => point(895.0, 262.0)
  :gull_point  => point(880.0, 470.0)
  :old_quay    => point(632.0, 552.0)
  :millbrook   => point(368.0, 552.0)
  :orchard_end => point(120.0, 490.0)
  :willowford  => point(105.0, 272.0)
}

// Where a van pulls up at each of its stops. The first is its own bay at Central.
pub table road(route: Route) -> [Point; 4] {
  :hill  => [point(500.0, 258.0), point(345.0, 180.0), point(500.0, 176.0), point(655.0, 180.0)]
  :coast => [point(630.0, 345.0), point(768.0, 290.0), point(752.0, 450.0), point(632.0, 466.0)]
  :vale  => [point(370.0, 345.0), point(368.0, 466.0), point(248.0, 455.0), point(232.0, 295.0)]
}

// Where a route's name is written, inside its loop.
pub table sign(route: Route) -> Point {
  :hill  => point(500.0, 208.0)
  :coast => point(695.0, 386.0)
  :vale  => point(305.0, 386.0)
}

pub data Van { at: Point, faces_left: Bool, is_out: Bool }

// A van takes an hour to drive to each stop, and stands there for the hour in which it calls.
pub fn van(route: Route, timetable: Timetable) -> Van {
  stops = road(route)
  is_out = timetable.runs(route, calendar.day_of(timetable.now))
  stop = if is_out {
    (calendar.hour_of_day(timetable.now) - calendar.opening_hour) / 2
  } else {
    0
  }

  (from, at) = (stops[(stop + 3) % 4], stops[stop % 4])
  Van { at, faces_left: at.x < from.x, is_out }
}

// The part of a branch, or of a van, where the copies with one status stand. It's measured from the
// middle, and `y` is the line that they stand on.
pub data Rack { left: F64, width: F64, y: F64 }

pub table rack(status: Status) -> Rack {
  :open_shelf   => Rack { left: -66.0, width: 80.0, y: -2.0 }
  :awaiting_van => Rack { left: 20.0, width: 46.0, y: -2.0 }
  :pickup_shelf => Rack { left: -66.0, width: 56.0, y: 27.0 }
  :club_shelf   => Rack { left: -4.0, width: 70.0, y: 27.0 }
  :being_read   => Rack { left: -74.0, width: 148.0, y: 51.0 }
  :on_van       => Rack { left: -22.0, width: 44.0, y: 4.0 }
}

// One copy on the map. Its id stays the same as it moves.
pub data Spot { key id: (Title, Int), title: Title, item: Int, status: Status, at: Point }

// A copy that's on loan is drawn outside the branch that lent it.
type Owner = branch(Branch) | van(Route)

fn owner_of(place: Place) -> Owner {
  match place {
    :branch(branch) => :branch(branch)
    :on_loan(loan) => :branch(loan.from)
    :van(route) => :van(route)
    :on_order(_) => panic("a copy that's on order isn't in the county")
  }
}

// Every copy in the county, in the catalog's order.
pub fn spots(county: County) -> List<Spot> {
  var racks = Map<(Owner, Status), List<(Title, Int)>>()
  for title in Title.all {
    ledger = county.ledger(title)
    for item in ledger.in_county() {
      key = (owner_of(ledger.item(item).place), status_of(ledger, item))
      racks.get_or_insert(key, []).push((title, item))
    }
  }

  var found = List<Spot>()
  for key, copies in racks {
    (owner, status) = key
    middle = match owner {
      :branch(branch) => site(branch)
      :van(route) => van(route, county.timetable).at
    }

    // A newcomer goes on the end, so that the others needn't shuffle.
    for index, (title, item) in copies.sorted_by(
      ((title, item)) => county.ledger(title).item(item).since
    ) {
      offset = slot(status, index, copies.size)
      at = point(middle.x + offset.x, middle.y + offset.y)
      found.push(Spot { id: (title, item), title, item, status, at })
    }
  }

  found.sorted_by(spot => (Int(spot.title), spot.item))
}

// Copies squeeze together when their rack is full. Open books are wider, and can have two rows.
fn slot(status: Status, index: Int, count: Int) -> Point {
  Rack { left, width: room, y } = rack(status)
  if status != :being_read {
    return point(left + min(8.0, room / F64(count)) * (F64(index) + 0.5), y)
  }

  per_row = max(8, count.ceil_div(2))
  point(left + room / F64(per_row) * (F64(index % per_row) + 0.5), y + 14.0 * F64(index / per_row))
}
