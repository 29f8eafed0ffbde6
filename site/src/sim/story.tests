import ../rules/examples { club_at, ledger_of, monday, reader_at, rush }
import ../rules/ledger { Ledger }
import ../rules/requests { Loan, Request, Seat }
import ./clubs { Booking }
import ./events { Happening }

fn named(reader: Str, branch: Branch) -> Request { Request { ..reader_at(branch), reader } }

fn told(what: Happening) -> (Highlight?, Text) {
  event = Event { at: 8, title: :emma, what }
  (highlight(event), sentence(event))
}

fn decisions(edit ledger: Ledger) -> List<(Highlight?, Text)> {
  dispatch.settle(edit ledger, monday()).map(decision => told(:promised(decision)))
}

test "a jump names who was passed over, and the next decision says that the limit stopped another" {
  line = [
    named("Ada", :highmoor), named("Bea", :fernhill), named("Cal", :saltmarsh),
    named("Dara", :saltmarsh),
  ]
  var ledger = ledger_of([:saltmarsh], line, limit: 1, on_loan: 1)
  jump = decisions(edit ledger)
  ledger.check_in(1, :saltmarsh, 8)
  expect jump + decisions(edit ledger) == [
    (
      :jump,
      "Emma #1, already at Saltmarsh, is promised to Cal. That saves a van trip, and passes over Ada and Bea.",
    ),
    (
      :limit,
      "Emma #2, due at Highmoor on Nov 9, is promised to Ada. A later request would have jumped the line, but the limit on passing over forbids it.",
    ),
  ]
}

test "a swap names both copies and both dates" {
  var ledger =
    ledger_of([:fernhill, :millbrook], [named("Ada", :fernhill), named("Bea", :highmoor)])
  expect decisions(edit ledger)[0] == (none, "Emma #1, already at Fernhill, is promised to Ada.")
  _ = ledger.withdraw(0)
  expect decisions(edit ledger) == [
    (
      :swap,
      "Emma #1, due at Highmoor on Nov 2, is promised to Bea in place of #2, which was due on Nov 9.",
    ),
  ]
}

test "a club's jump gives its meeting as the reason" {
  var ledger = ledger_of(
    [:central],
    [named("Bea", :highmoor), Request { ..club_at(:old_quay, 3), reader: "Owls" }],
  )
  expect decisions(edit ledger) == [
    (
      :jump,
      "Emma #1, due at Old Quay on Nov 3, is promised to Owls. The meeting is close, so that passes over Bea.",
    ),
  ]
}

test "a rush is given as the reason, whether it makes a jump or stops one" {
  line = [named("Ada", :highmoor), named("Bea", :highmoor), named("Cal", :central)]
  (position, ending) = each(
    (0, "Ada. The request was rushed, or the copy would have gone to someone else."),
    (1, "Bea. The request was rushed, so that passes over Ada."),
  )
  var ledger = ledger_of([:central], line)
  rush(edit ledger, [position])
  expect decisions(edit ledger)
    == [(:rush, "Emma #1, due at Highmoor on Nov 2, is promised to {ending}")]
}

test "a club that's served ahead of a rushed reader needn't pass anyone over" {
  // Ada could swap for the copy at Millbrook, which is too late for the club.
  var ledger = ledger_of([:central], [named("Ada", :millbrook)], on_loan: 2)
  _ = decisions(edit ledger)
  ledger.join(Request { ..club_at(:stonegate, 0), reader: "Owls" })
  ledger.join(named("Bea", :millbrook))
  rush(edit ledger, [2])
  ledger.check_in(1, :millbrook, 8)
  ledger.check_in(2, :stonegate, 8)
  expect decisions(edit ledger)[0].1
    == "Emma #3, already at Stonegate, is promised to Owls. The meeting is close, so the club comes before a rushed reader."
}

test "a return elsewhere, and a short set, say so" {
  loan = Loan { reader: "Ada", from: :fernhill, back_at: 8, back_to: :old_quay }
  expect told(:returned(4, loan))
    == (none, "Emma #5, borrowed at Fernhill, is returned at Old Quay.")
  booking = Booking { club: "Owls", title: :emma, branch: :central, size: 9, meeting_day: 3 }
  expect told(:club_met(booking, 7)) == (:club, "Only 7 of 9 copies of Emma came in time for Owls.")
}

expect told(:too_late(2, named("Owls", :old_quay)))
  == (:late, "Emma #3 can't reach Old Quay in time for Owls, so it's free again.")

expect names(["Owls", "Ada", "Bea"]) == "Owls and 2 others"

test "a club that jumps doesn't pass over itself" {
  member = Request { ..club_at(:central, 6), reader: "Owls" }
  var ledger = ledger_of([:millbrook], [named("Bea", :highmoor), member, member], on_loan: 1)
  _ = decisions(edit ledger)
  ledger.check_in(1, :fernhill, 8)
  expect decisions(edit ledger) == [
    (
      :jump,
      "Emma #2, due at Central on Nov 2, is promised to Owls. The meeting is close, so that passes over Bea.",
    ),
  ]

  // The first member's copy is in time as it is, so the club has lost nothing.
  expect examples.passes(ledger) == [2, 0, 0]
}

test "two readers with one name are two people" {
  line = [named("Ada", :highmoor), named("Ada", :fernhill), named("Cal", :saltmarsh)]
  var ledger = ledger_of([:saltmarsh], line)
  expect decisions(edit ledger)[0].1.ends_with("passes over Ada and Ada.")
}

test "a club's set that jumps its next one isn't said to pass over nobody" {
  later = Request { ..named("Owls", :highmoor), seat: Seat { set_id: 1, meets_at: 17 * 24 + 17 } }
  var ledger = ledger_of([:central], [later, Request { ..club_at(:old_quay, 3), reader: "Owls" }])
  expect decisions(edit ledger)[0].1.ends_with("passes over Owls.")
}

type Members = Int where 1 <= it <= 3
type MeetingDay = Int where 1 <= it <= 14

// One row of a line: a reader, or a club.
data Party { branch: Branch, club: (Members, MeetingDay)? }

fn requests_of(party: Party, id: Int) -> List<Request> {
  request = Request { ..named("Ada", party.branch), id }
  (members, day) = party.club else return [request]
  List.filled(members, Request { ..request, seat: Seat { set_id: id, meets_at: day * 24 + 17 } })
}

test "the log counts each reader and club that's passed over, even if they all have one name" (
  shelf: Branch,
  parties: [Party; 5],
) {
  var line = List<Request>()
  for id, party in parties { line += requests_of(party, id) }
  var ledger = ledger_of([shelf], line)
  for (_, words) in decisions(edit ledger) {
    passed = Set.of(ledger.line.filter(it => it.passed_over > 0).map(it => it.id))
    expect words.cut_text("passes over ").1.map(names => "{names}") == match passed.size {
      0 => none
      1 => some("Ada.")
      2 => some("Ada and Ada.")
      many => some("Ada and {many - 1} others.")
    }
  }
}
