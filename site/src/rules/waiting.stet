// How much waiting a line has left. Every promise lessens it, which is why the dispatcher finishes.
import ./requests { Item, Request, arrival }
import ./timetable { Timetable }

pub spec fn without_copy(line: [Request]) -> Int { line.count(request => request.promise is none) }

// The hours until the promised copies arrive, added up.
pub spec fn hours_left(line: [Request], items: [Item], timetable: Timetable) -> Int {
  claim result >= 0

  last = line.last() else return 0
  hours_left(line[..line.size - 1], items, timetable) + hours_for(last, items, timetable)
}

pub spec fn hours_for(request: Request, items: [Item], timetable: Timetable) -> Int {
  promise = request.promise else return 0
  item = items.get(promise.item) else return 0
  due = arrival(item.place, request.branch, timetable) else return 0
  due - timetable.now
}

// If no promise changes but the one at `position`, the totals change only by its part.
pub proof fn one_changes(
  before: [Request],
  after: [Request],
  position: Int,
  items: [Item],
  timetable: Timetable,
) {
  require after.size == before.size
  require every other, was in before {
    after[other].branch == was.branch
      and (other == position or identical(after[other].promise, was.promise))
  }

  spec served = without_copy(before) - without_copy(after)
  spec saved = hours_left(before, items, timetable) - hours_left(after, items, timetable)
  claim if 0 <= position < before.size {
    served == without_copy([before[position]]) - without_copy([after[position]])
      and saved
        == hours_for(before[position], items, timetable)
          - hours_for(after[position], items, timetable)
  } else {
    served == 0 and saved == 0
  }

  if before.size > 0 {
    one_changes(before[..before.size - 1], after[..after.size - 1], position, items, timetable)
  }
}
