// The county's made-up readers. Who asks for what depends on the day alone, so that two plans can
// be tried on exactly the same people.
import random { Rng }
import ../rules/calendar { Day, Hour }
import ../rules/network { Branch }
import ../rules/requests { Habits }
import ./catalog { Title }

const seed = 1876

const first_names: List<Text> = [
  "Ada", "Amir", "Bea", "Cal", "Chen", "Dara", "Eli", "Farah", "Gus", "Hana", "Ines", "Ivo", "Jun",
  "Kofi", "Lena", "Luis", "Mae", "Nia", "Omar", "Pia", "Raj", "Rosa", "Sam", "Tess", "Uma", "Wren",
]

const last_names: List<Text> = [
  "Abara", "Bell", "Costa", "Diaz", "Ellis", "Frost", "Gill", "Hale", "Ito", "Jones", "Khan",
  "Lund", "Moss", "Novak", "Okoro", "Park", "Quinn", "Reyes", "Shah", "Tran", "Voss", "Webb",
  "Young",
]

// Out of a hundred readers, how many would like to come on each day after their copy is ready. Six
// never come.
const collection_days = [18, 15, 12, 10, 8, 7, 6, 4, 4, 3, 2, 2, 2, 1]

pub data Wish { at: Hour, title: Title, reader: Text, branch: Branch, habits: Habits }

pub fn wishes_on(day: Day) -> List<Wish> {
  var rng = random.stream(seed, day), wishes = List<Wish>()
  for o_clock in calendar.opening_hour + 1..=calendar.closing_hour {
    for title in Title.all {
      // A hundred days have 900 of these hours.
      if rng.below(900) >= title.popularity { continue }
      branch = any_branch(edit rng)
      reader = "{pick(edit rng, first_names)} {pick(edit rng, last_names)}"
      habits = any_habits(edit rng, branch)
      wishes.push(Wish { at: calendar.at(day, o_clock), title, reader, branch, habits })
    }
  }

  wishes
}

fn pick(edit rng: Rng, names: [Text]) -> Text { names[rng.below(names.size)] }

// Central is twice as busy as any other branch.
fn any_branch(edit rng: Rng) -> Branch { Branch.all[max(0, rng.below(Branch.all.size + 1) - 1)] }

// Three readers in four mind the deadline, and one in three drops the book at whichever branch they
// happen to pass.
fn any_habits(edit rng: Rng, home: Branch) -> Habits {
  Habits {
    days_to_collect: days_to_collect(rng.below(100)),
    minds_deadline: rng.below(4) > 0,
    days_to_read: 6 + rng.below(16),
    returns_to: if rng.below(3) == 0 { any_branch(edit rng) } else { home },
  }
}

fn days_to_collect(percentile: Int) -> Int? {
  var so_far = 0
  for index, share in collection_days {
    so_far += share
    if percentile < so_far { return index + 1 }
  }

  none
}

// The habits of each member of a club. They collect their copies at the meeting.
pub fn members_habits(meeting_day: Day, home: Branch, size: Int) -> List<Habits> {
  var rng = random.stream(seed + 1, meeting_day)
  List.filled_by(size, _ => any_habits(edit rng, home))
}

expect [0, 17, 18, 92, 93, 94].map(days_to_collect) == [1, 1, 2, 13, 14, none]

test "over a long time, each title is asked for about as often as its popularity says" {
  var asked = List.filled(Title.all.size, 0)
  for day in 0..2000 {
    for wish in wishes_on(day) { asked[Int(wish.title)] += 1 }
  }

  for title in Title.all {
    expect (asked[Int(title)] / 20 - title.popularity).abs() <= 4
  }
}
