// The county's clock. It counts whole hours and days from midnight on Monday, November 2, 2026.
import time

pub type Hour = Int
pub type Day = Int

pub const opening_hour = 8
pub const closing_hour = 17

const first_date = time.Date { year: 2026, month: 11, day: 2 }

pub table Weekday | label: Str {
  monday          | "Monday"
  tuesday         | "Tuesday"
  wednesday       | "Wednesday"
  thursday        | "Thursday"
  friday          | "Friday"
  saturday        | "Saturday"
  sunday          | "Sunday"
}

pub fn day_of(hour: Hour) -> Day { hour.floor_div(24) }

pub fn hour_of_day(hour: Hour) -> Int { hour.floor_mod(24) }

pub fn at(day: Day, o_clock: Int) -> Hour { day * 24 + o_clock }

pub fn weekday_of(day: Day) -> Weekday { Weekday.all[day.floor_mod(7)] }

pub fn date_of(day: Day) -> time.Date {
  first_date.plus_days(day) else panic("the calendar ends in the year 9999")
}

// Nothing moves while the branches are shut, so the clock skips the night.
pub fn next_open_hour(hour: Hour) -> Hour {
  if hour_of_day(hour) < closing_hour { hour + 1 } else { at(day_of(hour) + 1, opening_hour) }
}

// Such as "Jan 4".
pub fn short_date(day: Day) -> Text {
  date = date_of(day)
  "{time.month_names[date.month - 1].first_bytes(3)} {date.day}"
}

// Such as "Mon, Jan 4".
pub fn date_text(day: Day) -> Text { "{weekday_of(day).label.first_bytes(3)}, {short_date(day)}" }

// Such as "Mon, Thu".
pub fn short_days(days: [Weekday]) -> Text { days.map(day => day.label.first_bytes(3)).join(", ") }

// Such as "3 pm".
pub fn time_text(hour: Hour) -> Text {
  match hour_of_day(hour) {
    12 => "noon"
    o_clock if o_clock < 12 => "{o_clock} am"
    o_clock => "{o_clock - 12} pm"
  }
}

expect date_text(0) == "Mon, Nov 2" and date_text(69) == "Sun, Jan 10"
expect [8, 12, 41].map(time_text) == ["8 am", "noon", "5 pm"]
expect next_open_hour(at(3, 16)) == at(3, 17) and next_open_hour(at(3, 17)) == at(4, 8)
