// The book clubs' sets: those that are coming up, and how the last few turned out.
import icons { Icon }
import widgets/dialog
import widgets/toasts
import ../console
import ../rules/calendar { Day }
import ../sim/clubs { ClubSet }
import ../sim/line_rows { SetProgress }
import ./booking_dialog { BookingDialog }

pub view ClubsPanel() {
  var is_booking = false

  sets = console.session.county.sets

  <header>
    <h2>"Coming up"</h2>
    <button class="small" on.click={@is_booking = true}>
      <Icon name={icons.plus}/>"Order a set"
    </button>
  </header>
  if sets.all(set => set.stage is :met(_)) { <p class="empty">"No club is waiting for a set."</p> }
  <ul class="coming" aria-label="Sets coming up" tabindex="-1">
    for set in sets.filter(set => set.stage is not :met(_)) { <SetRow set={set}/> }
  </ul>
  if sets.any(set => set.stage is :met(_)) { <h2>"Recent meetings"</h2> }
  <ul class="recent" aria-label="Recent meetings">
    for set in sets.filter(set => set.stage is :met(_)).reversed() { <SetRow set={set}/> }
  </ul>
  if @is_booking { <BookingDialog on.close={@is_booking = false}/> }
}

view SetRow(set: ClubSet) {
  booking = set.booking
  gathering_day = booking.meeting_day - console.plan.gathering_days
  progress = match set.stage {
    :met(copies) => SetProgress {
      arrived: copies,
      needed: booking.size - copies,
      outside: set.copies_borrowed,
    }
    :gathering => SetProgress.of(console.session.county.ledger(booking.title), set.id)
    :booked => SetProgress { needed: booking.size }
  }

  <li>
    <p class="about">
      <strong>{booking.club}</strong>
      <span class="date">{calendar.date_text(booking.meeting_day)}</span>
    </p>
    <p class="muted">
      "{booking.size} copies of " <cite>{booking.title.label}</cite> " at {booking.branch.label}"
    </p>
    <div class="slots" style.color={booking.title.color} aria-hidden="true">
      for slot in 0..booking.size {
        <span
          class.arrived={slot < progress.arrived}
          class.on-way={0 <= slot - progress.arrived < progress.coming}
          class.on-order={0 <= slot - progress.arrived - progress.coming < progress.on_order}
        ></span>
      }
    </div>
    <p class="about">
      match set.stage {
        :booked => <span class="state">"Gathering starts {calendar.date_text(gathering_day)}"</span>
        :gathering => <span class="state">{progress.text()}</span>
        :met(copies) if copies == booking.size => <span class="state success">
          "The set was complete"
        </span>
        :met(_) => <span class="state danger">
          "{progress.needed.with_noun("copy", "copies")} short"
        </span>
      }
      if set.stage is not :met(_) {
        <button
          class="link"
          aria-label="Call off {booking.title.label} for {booking.club}"
          on.click={call_off(set)}
        >
          "Call off"
        </button>
      }
    </p>
    <p class="about borrowing muted">
      if set.stage is not :met(_) { <LastDay set={set} gathering_day={gathering_day}/> }
      if progress.outside > 0 {
        <span class="from-outside">"{progress.outside} from outside"</span>
      }
    </p>
  </li>
}

view LastDay(set: ClubSet, gathering_day: Day) {
  timetable = console.session.county.timetable

  <span class="last-day">
    match timetable.last_day_to_borrow(set.booking.branch, set.booking.meets_at()) {
      some(day)
        if set.stage == :booked and gathering_day > day => "Gathering starts too late to borrow"
      some(day) => "Last day to borrow: {calendar.date_text(day)}"
      none => "Too late to borrow"
    }
  </span>
}

action call_off(set: ClubSet) {
  skip if running

  name = "{set.booking.title.label} for {set.booking.club}"
  detail =
    "Any county copies that have been gathered go to other readers, and any from outside go home."
  if await dialog.confirm(
    "Call off {name}?",
    detail: detail,
    accept: "Call it off",
    decline: "Keep it",
    is_destructive: true,
  ) {
    // The clock runs on behind the question.
    if not console.call_off(set.id) {
      toasts.show("It's too late to call off {name}, who have met.", kind: :warning)
    }
  }
}
