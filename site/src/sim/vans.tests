import ../rules/calendar { Weekday }
import ../rules/dispatch
import ../rules/examples { ledger_of, reader_at }
import ../rules/timetable { Schedule }

type Head = Int where 0 <= it < 70

// The dispatcher's choices are only as good as its arrival times, so these have to be exact.
test "a copy arrives just when the timetable said that it would, all along the way" (
  hill: (Weekday, Weekday),
  coast: Weekday,
  vale: Weekday,
  from: Branch,
  to: Branch,
  hours_in: Head,
) {
  hill_days = Weekday.all.filter(day => day == hill.0 or day == hill.1)
  var timetable = Timetable(Schedule { hill: hill_days, coast: [coast], vale: [vale] }, 0)
  for _ in 0..hours_in { timetable.advance() }
  var ledger = ledger_of([from], [reader_at(to)]), news = List<Happening>()
  _ = dispatch.settle(edit ledger, timetable)
  due = ledger.due_at(0, timetable) else panic("the copy was free")

  while timetable.now < due {
    expect ledger.ready_since(0) is none and ledger.due_at(0, timetable) == due
    timetable.advance()
    make_calls(edit ledger, timetable, edit news)
  }

  expect ledger.ready_since(0) == due
}

test "a copy that nobody wants any more rides on to Central" {
  var timetable = examples.monday(), news = List<Happening>()
  var ledger = ledger_of([:fernhill, :highmoor], [reader_at(:stonegate)])
  _ = dispatch.settle(edit ledger, timetable)
  for _ in 0..9 {
    timetable.advance()
    make_calls(edit ledger, timetable, edit news)
    if timetable.now == 12 { _ = ledger.withdraw(0) }
  }

  expect news == [:loaded(0, :hill, :fernhill), :unloaded(0, :central)]
}
