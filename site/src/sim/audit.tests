// An auditor, who keeps their own books from the county's events and holds it to README.md's rules.
// On purpose, this shares no code with the ledger, the dispatcher or `would_gain`. The checks are
// in audit/, in a file for each subject, and this file says when each is made.
import random
import ./audit/books { Books, places_in }
import ./audit/club_checks
import ./audit/copy_checks
import ./audit/hold_checks
import ./audit/line_checks { Loss }
import ./audit/manager { Change, Meddling, borrowing, carry_out, everyday, meddle, rushing }
import ./audit/outside_checks { Release }
import ./audit/rush_checks { Contest, Marks }
import ./catalog { Title }
import ./county { County }
import ./events { Event }
import ./line_rows
import ./plan { usual_plan }

data Audit {
  county: County,
  books: Books,
  // This counts every title's outside copies.
  borrowed: Int = 0,
  // The kinds of case that have come up, by which the tests show that the checks had work to do.
  losses: Set<Loss> = Set(),
  releases: Set<Release> = Set(),
  contests: Set<Contest> = Set(),
}

fn Audit.new(title: Title) -> Audit {
  county = County(usual_plan)
  Audit { books: Books { title, places: places_in(county.ledger(title)) }, county }
}

fn Audit.make(edit self, change: Change) {
  unmarked = rush_checks.unmarked_twin(@county, @books)
  events = carry_out(change, @books.title, edit @county)
  @check_change(change, events)
  @enter(change, events, rush_checks.marks_in(change, events, unmarked, @books))
  @check_county()
}

// These are about all that one change brought about, in every title.
fn Audit.check_change(edit self, change: Change, events: [Event]) {
  if change is :rush(id, is_rushed) { rush_checks.check_command(id, is_rushed, events, @books) }
  if change == :hour { line_checks.check_same_readers(events, @county) }
  outside_checks.check_limit(events, edit @borrowed, @county)
  outside_checks.check_turns(events, @borrowed, @county)
}

// Brings the books up to date, and checks each event against them as they stood just before it.
fn Audit.enter(edit self, change: Change, events: [Event], marks: Marks) {
  if change is :plan(_) { @books.predict_again(@county) }
  for event in events {
    if event.title != @books.title { continue }
    @check_event(event, marks)
    before = copy_checks.standings(@books)
    @books.enter(event, @county)
    copy_checks.check_own_logs(event, before, copy_checks.standings(@books))
  }

  @books.date_new_holds(@county)
}

fn Audit.check_event(edit self, event: Event, marks: Marks) {
  copy_checks.check_event(event, @books, @county)
  line_checks.check_event(event, @books, @county, edit @losses)
  hold_checks.check_event(event, @books)
  club_checks.check_event(event, @books, @county)
  rush_checks.check_event(event, marks, @books, @county, edit @contests)
  outside_checks.check_event(event, @books, @county)
  for release in outside_checks.releases_in(event, @books) { @releases.add(release) }
}

// These hold once the books are up to date, after every change.
fn Audit.check_county(self) {
  rows = line_rows.rows(@county, @books.title)
  copy_checks.check_places(@books, @county)
  copy_checks.check_none_is_idle(@books, @county)
  copy_checks.check_predictions(@books, @county)
  copy_checks.check_statuses(@books, @county)
  line_checks.check_line(@books, @county)
  line_checks.check_rows(rows, @books)
  hold_checks.check_dates(rows, @books, @county)
  club_checks.check_due_in_time(@books)
  club_checks.check_stages(@county)
  rush_checks.check_held_up(rows, @books, @county)
  outside_checks.check_on_order(@books, @county)
  outside_checks.check_going_home(@books, @county)
}

fn audited(title: Title, seed: Int, days: Int, kinds: [Meddling]) -> Audit {
  var audit = Audit(title), rng = random.new(seed)
  while audit.county.today() < days { audit.make(meddle(edit rng, kinds, title, audit.county)) }
  audit
}

test "the county keeps its rules whatever the manager does" (title: Title, seed: u32) {
  set_time_limit(120s)
  _ = audited(title, seed, 90, everyday)
}

test "a year of meddling with each title brings every kind of pass before the auditor" {
  set_time_limit(120s)
  var losses = Set<Loss>()
  for title in Title.all {
    for seen in audited(title, Int(title), 364, everyday).losses { losses.add(seen) }
  }

  expect losses.size == Loss.all.size
}

test "the county keeps its rules while it borrows" (title: Title, seed: u32) {
  set_time_limit(120s)
  _ = audited(title, seed, 90, everyday + borrowing)
}

test "a year of borrowing each title sends outside copies home from every kind of place" {
  set_time_limit(120s)
  var releases = Set<Release>()
  for title in Title.all {
    for seen in audited(title, Int(title), 364, everyday + borrowing).releases {
      releases.add(seen)
    }
  }

  expect releases.size == Release.all.size
}

test "the county keeps its rules while readers are rushed" (title: Title, seed: u32) {
  set_time_limit(120s)
  _ = audited(title, seed, 90, everyday + borrowing + rushing)
}

test "a year of rushing each title's readers brings every kind of contest before the auditor" {
  set_time_limit(120s)
  var contests = Set<Contest>()
  for title in Title.all {
    for seen in audited(title, Int(title), 364, everyday + rushing).contests { contests.add(seen) }
  }

  expect contests.size == Contest.all.size
}
