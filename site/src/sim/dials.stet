// The four numbers in a plan.
import ./plan { Plan }

// A study of the dial tries every `stride`th setting.
pub table Dial | label: Str                    | least: Int | most: Int | stride: Int {
  pickup       | "Pickup period"               | 1          | 14        | 1
  passes       | "A reader may be passed over" | 0          | 6         | 1
  gathering    | "Start gathering club sets"   | 3          | 28        | 3
  borrowing    | "Borrowing limit"             | 0          | 24        | 3
}

pub fn Dial.setting(self, plan: Plan) -> Int {
  match self {
    :pickup => plan.pickup_days
    :passes => plan.pass_limit
    :gathering => plan.gathering_days
    :borrowing => plan.borrowing_limit
  }
}

pub fn Dial.turned(self, plan: Plan, setting: Int) -> Plan {
  require @least <= setting <= @most
  claim @setting(result) == setting and identical(result.schedule, plan.schedule)
  claim every other: Dial {
    other == self or other.setting(result) == other.setting(plan)
  }

  match self {
    :pickup => Plan { ..plan, pickup_days: setting }
    :passes => Plan { ..plan, pass_limit: setting }
    :gathering => Plan { ..plan, gathering_days: setting }
    :borrowing => Plan { ..plan, borrowing_limit: setting }
  }
}

pub table reading(dial: Dial, setting: Int) -> Text {
  :pickup    | _ => setting.with_noun("day", "days")
  :gathering | _ => "{setting} days ahead"
  :passes    | 0 => "never"
  :passes    | 1 => "once"
  :passes    | 2 => "twice"
  :passes    | _ => "{setting} times"
  :borrowing | 0 => "none"
  :borrowing | _ => setting.with_noun("copy", "copies")
}

// Every `stride`th setting from the least, and the plan's own.
pub fn Dial.samples(self, plan: Plan) -> List<Int> {
  List
    .filled_by(@most - @least + 1, step => @least + step)
    .filter(setting => (setting - @least) % @stride == 0 or setting == @setting(plan))
}

expect Dial.gathering.samples(Plan { ..plan.usual_plan, gathering_days: 7 })
  == [3, 6, 7, 9, 12, 15, 18, 21, 24, 27]
