// Book clubs, and the sets of copies that they book.
import ../rules/calendar { Day, Hour, Weekday }
import ../rules/network { Branch }
import ./catalog { Title }

pub type SetSize = Int where 2 <= it <= 12, "A set has from 2 to 12 copies."

// The regular clubs name their next title this many days before they meet.
pub const notice_days = 28

// Each meets once a month, as on the second Tuesday.
table Club     | label: Str         | branch: Branch | week: Int | weekday: Weekday | size: SetSize {
  lamplighters | "The Lamplighters" | :highmoor      | 1         | :thursday        | 12
  harbor       | "Harbor Readers"   | :gull_point    | 2         | :wednesday       | 12
  dog_ears     | "The Dog-Ears"     | :central       | 3         | :tuesday         | 8
  windfalls    | "The Windfalls"    | :orchard_end   | 4         | :saturday        | 10
}

// What a club asks for. The page calls that ordering a set, but in the code an order is always for
// an outside copy.
pub data Booking { club: Text, title: Title, branch: Branch, size: SetSize, meeting_day: Day }

// Clubs meet at closing time, just after the last van is in, and hand out the copies then.
pub fn Booking.meets_at(self) -> Hour { calendar.at(@meeting_day, calendar.closing_hour) }

pub type Stage = booked | gathering | met(copies: Int)

pub data ClubSet {
  key id: Int,
  booking: Booking,
  stage: Stage = :booked,
  // Once the club has met, how many of its copies were from outside.
  copies_borrowed: Int = 0,
}

// The booking of the regular club that meets on this day, if one does.
pub fn booking_for(day: Day) -> Booking? {
  date = calendar.date_of(day)
  week = (date.day - 1) / 7 + 1
  club = try Club.all.first_where(it => it.week == week and it.weekday == calendar.weekday_of(day))

  // Each club works through the catalog, a few titles apart from the others.
  title = Title.all[(date.year * 12 + date.month + 3 * Int(club) + 2) % Title.all.size]
  Booking { club: club.label, title, branch: club.branch, size: club.size, meeting_day: day }
}

test "each club meets once in January, and they all read different titles" {
  var meetings = List<Text>(), titles = Set<Title>()
  for day in 60..91 {
    booking = booking_for(day) else continue
    meetings.push("{calendar.date_text(day)}: {booking.club}")
    titles.add(booking.title)
  }

  expect titles.size == 4
  expect meetings == [
    "Thu, Jan 7: The Lamplighters",
    "Wed, Jan 13: Harbor Readers",
    "Tue, Jan 19: The Dog-Ears",
    "Sat, Jan 23: The Windfalls",
  ]
}
