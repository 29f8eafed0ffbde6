// Puts events into words, and says why each decision was made.
import ../rules/calendar { Hour }
import ../rules/dispatch { Decision }
import ../rules/network { Branch }
import ../rules/requests { is_outside }
import ./catalog { short_name }
import ./events { Event }

// The events that a manager would want pointed out.
pub table Highlight | label: Str       | tone: Literal {
  jump              | "Line jumped"    | "warning"
  rush              | "Rush"           | "hue-4"
  limit             | "Turn protected" | "primary"
  swap              | "Closer copy"    | "success"
  uncollected       | "Not collected"  | "danger"
  late              | "Too late"       | "danger"
  club              | "Book club"      | "hue-1"
  outside           | "Outside copy"   | "hue-3"
}

pub fn highlight(event: Event) -> Highlight? {
  match event.what {
    :promised(decision) if decision.reason == :rushed => :rush
    :promised(decision) if not decision.passed.is_empty() => :jump
    :promised(decision) if decision.request.promise is not none => :swap
    :promised(decision) if decision.reason == :limit_reached => :limit
    :rushed(_) | :unrushed(_) => :rush
    :uncollected(_, _) => :uncollected
    :too_late(_, _) => :late
    :club_booked(_) | :club_gathering(_) | :club_called_off(_, _) | :club_met(_, _) => :club
    :ordered(_, _, _) | :delivered(_) | :order_canceled(_) | :left(_) => :outside
    else => none
  }
}

// The branch at which a highlight is pointed out on the map. A club has its flag instead.
pub fn scene(event: Event) -> Branch? {
  _ = try highlight(event)
  match event.what {
    :promised(decision) => decision.request.branch
    :uncollected(_, request) | :too_late(_, request) => request.branch
    else => none
  }
}

pub fn sentence(event: Event) -> Text {
  title = event.title.label
  book = event.item().map(item => event.title.copy_name(item)) else ""
  match event.what {
    :asked(request) => "{request.reader} asks for {title} at {request.branch.label}."
    :promised(decision) => "{promise_sentence(decision, book)}{reason_sentence(decision)}"
    :loaded(_, route, branch) => "The {route.label} van picks up {book} at {branch.label}."
    :unloaded(_, branch) => "{book} comes off the van at {branch.label}."
    :lent(_, request) => "{book} is lent to {request.reader} at {request.branch.label}."
    :returned(_, loan) if loan.back_to == loan.from => "{book} is returned at {loan.from.label}."
    :returned(_, loan) =>
      "{book}, borrowed at {loan.from.label}, is returned at {loan.back_to.label}."
    :uncollected(_, request) =>
      "{request.reader} didn't come for {book} at {request.branch.label}, so it's free again."
    :too_late(item, request) => {
      outcome = if is_outside(item) { "no longer theirs" } else { "free again" }
      "{book} can't reach {request.branch.label} in time for {request.reader}, so it's {outcome}."
    }
    :ordered(_, request, due) =>
      "{book} is ordered for {request.reader}, and is due at {request.branch.label} on {date(due)}."
    :delivered(_) => "{book} arrives at Central."
    :order_canceled(_) => "The order for {book} is canceled."
    :left(_) => "{book} leaves the county from Central."
    :gave_up(request) => "{request.reader} gives up waiting for {title}."
    :canceled(request) => "{request.reader}'s request for {title} is canceled."
    :rushed(request) => "{request.reader}'s request for {title} is marked as rushed."
    :unrushed(request) => "{request.reader}'s request for {title} is no longer rushed."
    :club_booked(booking) => "{booking.size} copies of {title} are ordered for {booking.club}, by {calendar.date_text(booking.meeting_day)}."
    :club_gathering(booking) =>
      "{booking.size} requests for {title} join the line, for {booking.club}."
    :club_called_off(booking, _) => "The set of {title} for {booking.club} is called off."
    :club_met(booking, copies) if copies == booking.size =>
      "All {copies} copies of {title} are handed out to {booking.club}."
    :club_met(booking, copies) =>
      "Only {copies} of {booking.size} copies of {title} came in time for {booking.club}."
  }
}

fn promise_sentence(decision: Decision, book: Str) -> Text {
  request = decision.request
  timing = match decision.arrives {
    some(hour) if decision.from != :branch(request.branch) =>
      "due at {request.branch.label} on {date(hour)}"
    else => "already at {request.branch.label}"
  }

  if request.promise is some(was) and decision.would_have_arrived is some(due) {
    return "{book}, {timing}, is promised to {request.reader} in place of {short_name(was.item)}, which was due on {date(due)}."
  }

  "{book}, {timing}, is promised to {request.reader}."
}

fn date(hour: Hour) -> Text { calendar.short_date(calendar.day_of(hour)) }

fn reason_sentence(decision: Decision) -> Text {
  match decision.reason {
    :in_turn => ""
    :nearby => " That saves a van trip, and passes over {names(decision.passed)}."
    :club_meeting if decision.passed.is_empty() =>
      " The meeting is close, so the club comes before a rushed reader."
    :club_meeting => " The meeting is close, so that passes over {names(decision.passed)}."
    :rushed if decision.passed.is_empty() =>
      " The request was rushed, or the copy would have gone to someone else."
    :rushed => " The request was rushed, so that passes over {names(decision.passed)}."
    :limit_reached =>
      " A later request would have jumped the line, but the limit on passing over forbids it."
  }
}

fn names(passed: [Text]) -> Text {
  match passed {
    [one] => one
    [one, two] => "{one} and {two}"
    [one, ..] => "{one} and {passed.size - 1} others"
    [] => panic("a jump passes over someone")
  }
}
