// The auditor's checks of how a club's set is gathered and handed out.
import ../county { County }
import ../events { Event }
import ./books { Books, meeting_hour }

pub fn check_event(event: Event, books: Books, county: County) {
  match event.what {
    // No member of a club in its last week swaps while another has no copy.
    :promised(decision) => {
      taker = books.waiting(decision.request)
      if taker.meets_this_week(county) and taker.item is not none {
        expect books.line.all(it => not it.is_with(taker) or it.item is not none)
      }
    }

    // A promise is taken back only from a club that it would reach too late.
    :too_late(item, request) => {
      waiting = books.waiting(request)
      expect waiting.item == item
      expect waiting.booking is some(booking) and waiting.due > meeting_hour(booking)
    }

    // A set is handed out in the hour of its meeting, to every member who has a copy.
    :lent(_, request) => if books.waiting(request).booking is some(booking) {
      expect event.at == meeting_hour(booking)
    }
    :club_met(booking, copies) => {
      left_out = books.line.filter(it => it.booking == booking)
      expect event.at == meeting_hour(booking) and copies + left_out.size == booking.size
      expect left_out.all(it => it.item is none)
    }
    else => return
  }
}

// Every copy that's promised to a club is due by its meeting.
pub fn check_due_in_time(books: Books) {
  for waiting in books.line {
    booking = waiting.booking else continue
    expect waiting.item is none or waiting.due <= meeting_hour(booking)
  }
}

// Neither a club's place in line nor its meeting is overdue, for any title.
pub fn check_stages(county: County) {
  now = county.now()
  for set in county.sets {
    expect set.stage != :booked or set.booking.meeting_day - now / 24 > county.plan.gathering_days
    expect (set.stage is :met(_)) == (now >= meeting_hour(set.booking))
  }
}
