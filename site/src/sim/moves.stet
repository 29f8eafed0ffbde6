// Ways to change the van days that cost nothing, since they add no runs.
import ../rules/calendar { Weekday }
import ../rules/network { Route }
import ./plan { Plan }

pub data Move { route: Route, from: Weekday, to: Weekday, plan: Plan }

// Every way to move one run to a day on which that van is idle.
pub fn moves_from(current: Plan) -> List<Move> {
  var moves = List<Move>()
  for route in Route.all {
    days = current.schedule.days(route)
    for from in days {
      for to in Weekday.all.filter(day => not days.has(day)) {
        moved =
          current.toggled(route, to)?.toggled(route, from) else panic("the van keeps its new day")
        moves.push(Move { route, from, to, plan: moved })
      }
    }
  }

  moves
}

pub fn Move.text(self) -> Text {
  "Move the {@route.label} van from {@from.label} to {@to.label}"
}

test "each move is different, does what it says, and adds no runs" {
  moves = moves_from(plan.usual_plan)
  expect moves.size == 30 and Set.of(moves.map(move => move.plan)).size == 30
  expect moves.all(move => move.plan.schedule.runs_a_week() == 6)
  expect moves[0].text() == "Move the Hill van from Monday to Tuesday"
  expect moves[0].plan.schedule.hill == [:tuesday, :thursday]
}
