import ./examples { club_at, ledger_of, marks, monday, passes, promised, reader_at, rush }

fn give(edit ledger: Ledger, position: Int, item: Int) -> Bool {
  timetable = monday()
  if not ledger.may_promise(position, item, timetable) { return false }
  ledger.promise(position, item, timetable)
  true
}

test "a copy that has been promised can't be promised again until it's given up" {
  var ledger = ledger_of([:central], [reader_at(:fernhill), reader_at(:central)])
  expect give(edit ledger, 0, 0) and not give(edit ledger, 1, 0)
  _ = ledger.withdraw(0)
  expect give(edit ledger, 0, 0)
}

test "a reader can be jumped as often as the limit says, and no more" {
  nearby = reader_at(:central)
  var ledger = ledger_of([:central; 3], [reader_at(:fernhill), nearby, nearby, nearby])
  expect give(edit ledger, 1, 0) and give(edit ledger, 2, 1) and not give(edit ledger, 3, 2)
  expect passes(ledger) == [2, 0, 0, 0]
}

test "with nobody rushed, only a nearby reader or a club may jump" {
  var ledger =
    ledger_of([:central], [reader_at(:fernhill), reader_at(:highmoor), club_at(:highmoor, 5)])
  expect not give(edit ledger, 1, 0) and give(edit ledger, 2, 0)
  expect passes(ledger) == [1, 1, 0]
}

test "a rushed reader may jump within the limit, and loses the mark when they get a copy" {
  far = reader_at(:highmoor)
  var ledger = ledger_of([:central; 2], [reader_at(:fernhill), far, far], limit: 1)
  rush(edit ledger, [1, 2])
  expect give(edit ledger, 1, 0) and not give(edit ledger, 2, 1)
  expect passes(ledger) == [1, 0, 0] and marks(ledger) == [false, false, true]
}

test "a rushed reader can't have a promised copy, or jump once the mark is off" {
  far = reader_at(:highmoor)
  var ledger = ledger_of([:central; 2], [reader_at(:fernhill), far, far])
  rush(edit ledger, [2])
  expect give(edit ledger, 0, 0) and not give(edit ledger, 2, 0)
  ledger.set_rushed(2, false)
  expect not give(edit ledger, 2, 1)
}

test "a club may jump only in the 168 hours before its meeting" {
  hours = each(168, 169)
  member = Request {
    ..reader_at(:highmoor),
    seat: requests.Seat { set_id: 0, meets_at: 8 + hours },
  }

  var ledger = ledger_of([:central], [reader_at(:fernhill), member])
  expect give(edit ledger, 1, 0) == (hours == 168)
}

test "losing a closer copy counts as being passed over, but losing a farther one doesn't" {
  line = [reader_at(:fernhill), reader_at(:central), reader_at(:millbrook)]
  var ledger = ledger_of([:saltmarsh, :central, :millbrook], line)
  expect give(edit ledger, 0, 0) and give(edit ledger, 1, 1) and give(edit ledger, 2, 2)
  expect passes(ledger) == [1, 0, 0]
}

test "a lower limit protects those who are already past it" {
  nearby = reader_at(:central)
  var ledger = ledger_of([:central; 3], [reader_at(:fernhill), nearby, nearby, nearby], limit: 6)
  expect give(edit ledger, 1, 0) and give(edit ledger, 2, 1)
  ledger.set_pass_limit(1)
  expect not give(edit ledger, 3, 2)
}

test "a club isn't promised a copy that would miss its meeting" {
  line = [club_at(:millbrook, 3), club_at(:millbrook, 4, set_id: 1)]
  var ledger = ledger_of([:central], line, limit: 0)
  expect not give(edit ledger, 0, 0) and give(edit ledger, 1, 0)
}

test "a copy counts for a club if it comes in the hour of the meeting, and not an hour later" {
  // The hill van brings it to Central at 5 pm.
  meets_at = each(16, 17)
  member = Request { ..reader_at(:central), seat: requests.Seat { set_id: 0, meets_at } }
  var ledger = ledger_of([:stonegate], [member, reader_at(:stonegate)])
  expect give(edit ledger, 1, 0)
  expect passes(ledger) == [if meets_at == 17 { 1 } else { 0 }, 0]
}

test "a promise follows its copy to the pickup shelf, and ends when it's lent" {
  var ledger = ledger_of([:central], [reader_at(:fernhill)])
  expect give(edit ledger, 0, 0)
  ledger.load(0, :hill, 9)
  expect ledger.ready_since(0) is none
  ledger.check_in(0, :fernhill, 11)
  expect ledger.ready_since(0) == 11
  ledger.lend(0, 35)

  loan = Loan { reader: "Ada", from: :fernhill, back_at: 275, back_to: :old_quay }
  expect ledger.items[0].place == :on_loan(loan)
  expect promised(ledger).is_empty() and not ledger.is_free(0)
}

// The hill van runs on Mondays, so for Monday the 7th the last day to borrow is Friday the 4th.
test "a copy may be ordered only for a club's member who has none, on the last day to borrow" {
  today = each(3, 4, 5)
  timetable =
    Timetable(timetable.Schedule { hill: [:monday], coast: [:monday], vale: [:monday] }, today)
  member = club_at(:highmoor, 7)
  var ledger = ledger_of([:highmoor], [member, member, reader_at(:highmoor)])
  ledger.promise(0, 0, timetable)
  expect [0, 1, 2].map(position => ledger.may_order(position, timetable))
    == [false, today == 4, false]
}

// An order today is at Central on Thursday morning, and the club meets there that evening.
fn with_one_ordered(shelved_at: [Branch]) -> Ledger {
  var ledger = ledger_of(shelved_at, [reader_at(:fernhill), club_at(:central, 3)])
  timetable = monday()
  if ledger.may_order(1, timetable) { _ = ledger.order(1, timetable) }
  ledger
}

test "an order passes nobody over, and its member wouldn't swap it even for a copy that's there" {
  var ledger = with_one_ordered([:central])
  expect promised(ledger) == [none, -1] and passes(ledger) == [0, 0]
  expect ledger.due_at(1, monday()) == 3 * 24 + 8 and ledger.in_county() == [0]
  expect not give(edit ledger, 1, 0) and not ledger.is_leaving(-1)
}

test "an outside copy is lent like any other, and is never free, but leaves from Central" {
  var ledger = with_one_ordered([])
  ledger.check_in(-1, :central, 80)
  expect ledger.in_county() == [-1] and ledger.ready_since(1) == 80 and not ledger.is_leaving(-1)
  ledger.lend(1, 89)
  expect ledger.item(-1).place is :on_loan(_) and not ledger.is_leaving(-1)

  ledger.check_in(-1, :old_quay, 329)
  expect ledger.free_items().is_empty() and ledger.destination(-1) == :central
  ledger.load(-1, :coast, 375)
  expect not ledger.is_leaving(-1)
  ledger.check_in(-1, :central, 377)
  if ledger.is_leaving(-1) { ledger.send_home(-1) }
  expect not ledger.has(-1)
}

test "a canceled order's number isn't used again" {
  var ledger = with_one_ordered([])
  ledger.join(club_at(:central, 3))
  _ = ledger.withdraw(1)
  if ledger.is_leaving(-1) { ledger.send_home(-1) }
  timetable = monday()
  if ledger.may_order(1, timetable) { _ = ledger.order(1, timetable) }
  expect promised(ledger) == [none, -2] and ledger.outside.keys() == [-2]
}
