// A title's line as the manager reads it, with a club's requests on one row.
import ../rules/calendar { date_text, day_of }
import ../rules/ledger { Ledger }
import ../rules/requests { Request }
import ./catalog { Title, short_name }
import ./county { County }
import ./status { Status, status_of }

pub data Row {
  key id: Int,
  // This is the first of them, for a club.
  request: Request,
  // The place in line, from 1.
  place: Int,
  seats: Int,
  progress: Text,
  // This is none until a copy has been promised.
  status: Status?,
  // A line for each of a club's members who has a copy from outside.
  outside_progress: List<Text>,
  // For a rushed reader, the name of whoever the limit keeps them from passing.
  held_up_by: Text?,
}

pub fn rows(county: County, title: Title) -> List<Row> {
  ledger = county.ledger(title)
  var found = List<Row>(), position = 0
  for group in ledger.line.chunks_by(request => request.seat?.set_id else request.id) {
    request = group[0]
    (progress, status) = if request.seat is some(seat) {
      (SetProgress.of(ledger, seat.set_id).text(), some(Status.club_shelf))
    } else {
      (
        reader_progress(county, title, position),
        request.promise.map(it => status_of(ledger, it.item)),
      )
    }

    found.push(Row {
      id: request.id,
      request,
      place: position + 1,
      seats: group.size,
      progress,
      status,
      outside_progress: List
        .filled_by(group.size, member => member)
        .filter(member => group[member].has_outside_copy())
        .map(member => "Member {member + 1}: {member_progress(county, title, position + member)}"),
      held_up_by: ledger.held_up_by(position)?.reader,
    })

    position += group.size
  }

  found
}

fn reader_progress(county: County, title: Title, position: Int) -> Text {
  ledger = county.ledger(title)
  promise = ledger.line[position].promise else return "No copy yet"
  if ledger.line[position].hold is some(hold) {
    return "{short_name(promise.item)} is ready, held until {date_text(day_of(hold.until))}"
  }

  "{short_name(promise.item)} {journey(county, title, position, promise.item)}"
}

fn member_progress(county: County, title: Title, position: Int) -> Text {
  ledger = county.ledger(title)
  item = ledger.line[position].promise?.item else panic("the member has an outside copy")
  if ledger.ready_since(position) is not none { return "{short_name(item)} has arrived" }
  "{short_name(item)} {journey(county, title, position, item)}"
}

fn journey(county: County, title: Title, position: Int, item: Int) -> Text {
  ledger = county.ledger(title)
  due = date_text(
    day_of(ledger.due_at(position, county.timetable) else panic("a promised copy isn't on loan"))
  )
  match ledger.item(item).place {
    :van(route) => "is on the {route.label} van, due {due}"
    :branch(branch) => "is at {branch.label}, due {due}"
    :on_order(_) => "is on order, due {due}"
    :on_loan(_) => panic("a promised copy isn't on loan")
  }
}

// Each member is in one of the first four counts. `outside` includes the copies that are on order.
pub data SetProgress {
  arrived: Int = 0,
  coming: Int = 0,
  on_order: Int = 0,
  needed: Int = 0,
  outside: Int = 0,
}

pub fn SetProgress.of(ledger: Ledger, set_id: Int) -> SetProgress {
  var progress = SetProgress {}
  for position, request in ledger.line {
    if request.seat?.set_id != set_id { continue }
    if request.has_outside_copy() { progress.outside += 1 }
    match request.promise {
      none => progress.needed += 1
      some(promise) if ledger.item(promise.item).place is :on_order(_) => progress.on_order += 1
      _ if ledger.ready_since(position) is none => progress.coming += 1
      else => progress.arrived += 1
    }
  }

  progress
}

pub fn SetProgress.text(self) -> Text {
  if @coming + @on_order + @needed == 0 { return "All {@arrived} have arrived" }
  [
    (@arrived, "arrived"),
    (@coming, "on the way"),
    (@on_order, "on order"),
    (@needed, "still to find"),
  ]
    .filter(((count, _)) => count > 0)
    .map(((count, words)) => "{count} {words}")
    .join(", ")
}
