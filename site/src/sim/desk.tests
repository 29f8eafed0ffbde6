import ../rules/dispatch
import ../rules/examples { club_at, ledger_of, monday, reader_at }
import ../rules/requests { Habits, Request }

// The copy goes on the pickup shelf at hour 8.
fn waiting_for(days_to_collect: Int?, minds_deadline: Bool = false) -> Ledger {
  reader = reader_at(:central)
  habits = Habits { ..reader.habits, days_to_collect, minds_deadline }
  var ledger = ledger_of([:central], [Request { ..reader, habits }])
  _ = dispatch.settle(edit ledger, monday())
  ledger
}

test "a reader who comes on the last day of the pickup period gets the copy, and a later one doesn't" {
  expect next_step(waiting_for(3), 0, 8 + 71) == :wait
  expect next_step(waiting_for(3), 0, 8 + 72) == :collect(0)
  expect next_step(waiting_for(4), 0, 8 + 71) == :wait
  expect next_step(waiting_for(4), 0, 8 + 72) == :miss(0)
}

test "a reader who minds the deadline comes on the last day, unless they were never coming" {
  expect next_step(waiting_for(9, minds_deadline: true), 0, 8 + 71) == :wait
  expect next_step(waiting_for(9, minds_deadline: true), 0, 8 + 72) == :collect(0)
  expect next_step(waiting_for(none, minds_deadline: true), 0, 8 + 72) == :miss(0)
}

test "a reader who minds the deadline goes by their hold's own date, whatever the period becomes" {
  var ledger = waiting_for(9, minds_deadline: true)
  for days in each([1], [14], [1, 14], [14, 1]) { ledger.set_pickup_days(days) }
  expect next_step(ledger, 0, 8 + 71) == :wait and next_step(ledger, 0, 8 + 72) == :collect(0)
}

test "an uncollected copy is free again" {
  var ledger = waiting_for(none), news = List<Happening>()
  serve_readers(edit ledger, 80, edit news)
  expect news is [:uncollected(0, _)] and ledger.line.is_empty() and ledger.is_free(0)
}

test "a copy that's lent comes back when and where the reader chooses" {
  var ledger = waiting_for(1), news = List<Happening>()
  serve_readers(edit ledger, 32, edit news)
  take_returns(edit ledger, 32 + 239, edit news)
  expect news is [:lent(0, _)]
  take_returns(edit ledger, 32 + 240, edit news)
  expect ledger.items[0].place == :branch(:old_quay)
}

test "a reader gives up after 60 days without a copy" {
  ledger = ledger_of([], [reader_at(:central)])
  expect next_step(ledger, 0, 1439) == :wait and next_step(ledger, 0, 1440) == :give_up
}

test "a reader doesn't give up on a copy that's on its way" {
  var ledger = ledger_of([:millbrook], [reader_at(:central)])
  _ = dispatch.settle(edit ledger, monday())
  expect next_step(ledger, 0, 1440) == :wait
}

test "a club's copies outlast the pickup period, and it takes only those that have arrived" {
  seat = club_at(:central, 20)
  var ledger = ledger_of([:central, :millbrook], [seat, seat, seat, reader_at(:fernhill)])
  var news = List<Happening>()
  _ = dispatch.settle(edit ledger, monday())
  serve_readers(edit ledger, 400, edit news)
  expect news.is_empty()

  expect hand_out_set(edit ledger, 0, 497, edit news) == 1
  expect ledger.line.map(request => request.branch) == [:fernhill] and ledger.is_free(1)
}
