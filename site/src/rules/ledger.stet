// The record of one title: where each copy is, who is waiting, and what each has been promised.
// Only this file can change a Ledger, so its claims hold whatever the rest of the page does.
import ./calendar { Hour, day_of }
import ./network { Branch, Route }
import ./requests {
  Hold, Item, Loan, OutsideCopy, Place, Promise, Request, arrival, is_outside, would_gain,
}
import ./timetable { Timetable, delivery_for }
import ./waiting { hours_left, without_copy }

pub type PassLimit = Int where 0 <= it <= 6
pub type PickupDays = Int where 1 <= it <= 14

pub type Ledger {
  // The county's own copies.
  pub readonly items: List<Item>,
  // Each borrowed copy, by its number, from its order until it's canceled or leaves the county.
  pub readonly outside: Map<Int, OutsideCopy> = Map(),
  orders_made: Size = 0,
  // The requests, oldest first.
  pub readonly line: List<Request>,
  pub readonly pass_limit: PassLimit,
  // The period for a hold that begins now.
  pub readonly pickup_days: PickupDays,
}
  // No copy is promised to two readers.
  claim every i, first in @line {
    every j, second in @line {
      if i != j and first.promise is some(promise) { not second.is_promised(promise.item) }
    }
  }
  // Every promise is of a real copy, which nobody has at home.
  claim every request in @line {
    if request.promise is some(promise) {
      if is_outside(promise.item) {
        @outside.get(promise.item) is some(borrowed) and borrowed.item.place is not :on_loan(_)
      } else {
        promise.item < @items.size and @items[promise.item].place is not :on_loan(_)
      }
    }
  }
  // An outside copy is promised only to the club member that it was ordered for.
  claim every request in @line {
    if request.promise is some(promise) and is_outside(promise.item) {
      request.seat is not none and @outside.get(promise.item)?.ordered_for == request.id
    }
  }
  // Only a reader with no copy promised is ever marked as rushed.
  claim every request in @line {
    if request.is_rushed { request.seat is none and request.promise is none }
  }
  // Each order has a number of its own, and the county's copies are never on order.
  claim every item, _ in @outside { -@orders_made <= item < 0 }
  claim every item in @items { item.place is not :on_order(_) }
  // Nobody is passed over more often than the limit allows. Someone who was already past a new
  // limit hasn't been passed over since it was set.
  claim every request in @line {
    0 <= request.passed_over <= max(@pass_limit, request.passed_before_change)
  }
  // A club has one count, so the limit holds for the club as a whole.
  claim every first in @line {
    every second in @line {
      if first.is_in_club_with(second) { first.passed_over == second.passed_over }
    }
  }
  // A club's members stand together, and want their copies at one branch for one meeting.
  claim keeps_clubs_together(@line)
  // While a reader has no copy, their count is at least the number of people behind them who have
  // one of the county's. A club may be unable to use those, so it's covered by the next claim.
  claim every position, request in @line {
    if request.promise is none and request.seat is none {
      @line[position + 1..].count(has_county_copy) <= request.passed_over
    }
  }
  // A reader has a hold just while their copy is on the pickup shelf, and from when it went there.
  claim every request in @line {
    request.hold?.since
      == if request.seat is none and request.promise is some(promise) {
        shelved_since(request, @items[promise.item])
      } else {
        none
      }
  }
  // The count hides nothing, for anyone. Only `promise`, which counts every pass, can hand out a
  // copy or change a count, and nothing reorders the line. The others have their own claims.
  claim every method except [promise, take_back, order, set_rushed] {
    only_comes_or_goes(old @line, @line)
  }
  // No copy is ever lost or made up.
  claim every method { @items.size == old @items.size }
  claim every method except [order, send_home] { borrows_the_same(old self, self) }
  claim every method except [lend] { lends_nothing(old self, self) }
  claim every method except [set_pass_limit] { @pass_limit == old @pass_limit }
  claim every method except [set_pickup_days] { @pickup_days == old @pickup_days }
  claim every method {
    keeps_hold_dates(old self, self) and dates_new_holds(old self, self)
  }

// A hold's date never changes while its reader is in line.
spec fn keeps_hold_dates(before: Ledger, after: Ledger) -> Bool {
  every was in before.line {
    every request in after.line {
      if was.hold is not none and request.promise?.item == was.promise?.item {
        request.hold == was.hold
      }
    }
  }
}

// A hold that begins gets the period that's in force.
spec fn dates_new_holds(before: Ledger, after: Ledger) -> Bool {
  every request in after.line {
    if request.hold is some(hold) {
      hold.until == hold.since + 24 * after.pickup_days or any was in before.line {
        was.hold is not none and request.promise?.item == was.promise?.item
      }
    }
  }
}

// Holds may have begun, and nothing else in the line has changed.
pub spec fn only_begins_holds(before: [Request], after: [Request]) -> Bool {
  after.size == before.size and every position, was in before {
    identical(after[position], Request { ..was, hold: was.hold else after[position].hold })
  }
}

spec fn keeps_clubs_together(line: [Request]) -> Bool {
  opaque

  every i, first in line {
    every j, last in line {
      if first.is_in_club_with(last) {
        first.branch == last.branch
          and first.seat == last.seat
          and every between in i..j { line[between].is_in_club_with(first) }
      }
    }
  }
}

fn has_county_copy(request: Request) -> Bool {
  request.promise is some(promise) and not is_outside(promise.item)
}

// The outside copies are the same ones, for the same members, though they may have moved.
spec fn borrows_the_same(before: Ledger, after: Ledger) -> Bool {
  after.outside.size == before.outside.size and every item: Int {
    after.outside.get(item)?.ordered_for == before.outside.get(item)?.ordered_for
  }
}

spec fn lends_nothing(before: Ledger, after: Ledger) -> Bool {
  every item, borrowed in after.outside {
    if borrowed.item.place is :on_loan(_) { identical(before.outside.get(item), some(borrowed)) }
  }
}

// At most one request has left, or joined at the back with a clean slate.
spec fn only_comes_or_goes(before: [Request], after: [Request]) -> Bool {
  stand_alike(before, after)
    or (any gone in 0..before.size { stand_alike(before[..gone] + before[gone + 1..], after) })
    or (after.last() is some(newcomer)
      and newcomer.promise is none
      and newcomer.passed_over == 0
      and not newcomer.is_rushed
      and stand_alike(before, after[..after.size - 1]))
}

spec fn stand_alike(before: [Request], after: [Request]) -> Bool {
  after.size == before.size and every position, was in before {
    identical(after[position], Request {
      ..was,
      passed_before_change: after[position].passed_before_change,
      hold: was.hold else after[position].hold,
    })
  }
}

pub fn Ledger.new(items: List<Item>, pass_limit: PassLimit, pickup_days: PickupDays) -> Ledger {
  require items.all(item => item.place is not :on_order(_))

  Ledger { items, line: [], pass_limit, pickup_days }
}

// Whether this is the number of one of the county's copies, or of one that it's borrowing.
pub fn Ledger.has(self, item: Int) -> Bool {
  if is_outside(item) { @outside.has(item) } else { item < @items.size }
}

pub fn Ledger.item(self, item: Int) -> read Item {
  if is_outside(item) { @outside[item].item } else { @items[item] }
}

// Every copy that's here: the county's own, and then those that have been delivered from outside.
pub fn Ledger.in_county(self) -> List<Int> {
  claim every item: Int {
    result.has(item) == (@has(item) and @item(item).place is not :on_order(_))
  }

  var found = List.filled_by(@items.size, item => item)
  for item, borrowed in @outside {
    if borrowed.item.place is not :on_order(_) { found.push(item) }
  }

  found
}

// The request that this copy has been promised to.
pub fn Ledger.promised_to(self, item: Int) -> read Request? {
  @line.first_where(request => request.is_promised(item))
}

// An outside copy that's promised to nobody is on its way home, through Central.
pub fn Ledger.destination(self, item: Int) -> Branch? {
  claim if is_outside(item) and every request in @line { not request.is_promised(item) } {
    result == some(Branch.central)
  }

  if @promised_to(item) is some(request) { return request.branch }
  if is_outside(item) { :central } else { none }
}

pub fn Ledger.is_free(self, item: Int) -> Bool {
  claim result
    == (@items[item].place is not :on_loan(_)
      and every request in @line { request.promise?.item != item })

  @items[item].place is not :on_loan(_) and not @line.any(request => request.is_promised(item))
}

pub fn Ledger.free_items(self) -> List<Int> {
  claim every item in result { 0 <= item < @items.size and @is_free(item) }
  claim every item in 0..@items.size {
    if @is_free(item) { result.has(item) }
  }

  var free = List<Int>()
  for item in 0..@items.size {
    if @is_free(item) { free.push(item) }
  }

  free
}

// When the copy that this reader has been promised will be at their branch.
pub fn Ledger.due_at(self, position: Int, timetable: Timetable) -> Hour? {
  request = @line[position]
  arrival(@item((try request.promise).item).place, request.branch, timetable)
}

// Every copy that's promised to a club will be at its branch by the hour of the meeting.
pub spec fn Ledger.is_in_time(self, timetable: Timetable) -> Bool {
  every request in @line {
    if request.seat is some(seat) and request.promise is some(promise) {
      arrival(@item(promise.item).place, request.branch, timetable) is some(hour)
        and hour <= seat.meets_at
    }
  }
}

pub fn Ledger.set_pass_limit(edit self, limit: PassLimit) {
  claim @pass_limit == limit and identical(@items, old @items)
  claim identical(@line, (old @line).map(it => Request {
    ..it,
    passed_before_change: it.passed_over,
  }))

  @pass_limit = limit
  @line = @line.map(it => Request { ..it, passed_before_change: it.passed_over })
}

// The new period is only for the holds that begin from now on.
pub fn Ledger.set_pickup_days(edit self, days: PickupDays) {
  claim identical(self, Ledger { ..old self, pickup_days: days })

  @pickup_days = days
}

// A new request always starts at the back, with nothing promised. A club's members join together.
pub fn Ledger.join(edit self, request: Request) {
  require request.promise is none and request.passed_over == 0 and request.passed_before_change == 0
  require not request.is_rushed and request.hold is none
  require not @line.any(other => other.is_in_club_with(request) and other.passed_over > 0)
  require not @line.any(other => other.is_in_club_with(request))
    or (@line.last() is some(last) and last.seat == request.seat and last.branch == request.branch)
  claim identical(self, Ledger { ..old self, line: old @line + [request] })

  @line.push(request)
}

// Takes a request out of the line, which frees any copy that it had been promised.
pub fn Ledger.withdraw(edit self, position: Int) -> Request {
  require 0 <= position < @line.size
  claim identical(@line, old @line[..position] + old @line[position + 1..])
  claim identical(@items, old @items) and @pass_limit == old @pass_limit

  @line.remove(position)
}

// Puts the mark on a request, or takes it off. Nothing else changes, and so no promise does.
pub fn Ledger.set_rushed(edit self, position: Int, is_rushed: Bool) {
  proved require 0 <= position < @line.size and (not is_rushed or @line[position].may_be_rushed())
  claim identical(self, Ledger {
    ..old self,
    line: (old @line).with_item_at(position, Request { ..old @line[position], is_rushed }),
  })

  @line[position].is_rushed = is_rushed
}

// There are three reasons to jump the line: the copy is already at the reader's branch, or their
// club meets soon and they have no copy for it, or they're rushed.
pub fn Ledger.may_jump(self, position: Int, item: Int, timetable: Timetable) -> Bool {
  request = @line[position]
  @items[item].place == :branch(request.branch)
    or (request.promise is none and request.meets_soon(timetable))
    or request.is_rushed
}

// Whether the reader at `other` would lose by it if `item` went to the one at `position`. A club's
// copies are handed out together, so its members aren't rivals.
pub fn Ledger.is_rival(self, other: Int, position: Int, item: Int, timetable: Timetable) -> Bool {
  not @line[other].is_in_club_with(@line[position])
    and would_gain(@line[other], item, @items, timetable)
}

// Whether this reader wants `item`. While a club in its last week is short, none of its members
// swaps, since the copy that they gave up could go to someone else.
pub fn Ledger.would_take(self, request: Request, item: Int, timetable: Timetable) -> Bool {
  would_gain(request, item, @items, timetable)
    and not (request.promise is not none
      and request.meets_soon(timetable)
      and @line.any(other => other.is_in_club_with(request) and other.promise is none))
}

// A copy may be promised if it's free and the reader would take it. If they have a rival ahead of
// them, they need a reason to jump, and that rival mustn't be at the limit.
pub spec fn Ledger.allows(self, position: Int, item: Int, timetable: Timetable) -> Bool {
  0 <= position < @line.size
    and 0 <= item < @items.size
    and @is_free(item)
    and @would_take(@line[position], item, timetable)
    and every other in 0..position {
      if @is_rival(other, position, item, timetable) {
        @may_jump(position, item, timetable) and @line[other].passed_over < @pass_limit
      }
    }
}

pub fn Ledger.may_promise(self, position: Int, item: Int, timetable: Timetable) -> Bool {
  require 0 <= position < @line.size and 0 <= item < @items.size
  claim result == @allows(position, item, timetable)

  // A club never stands in its own way. Only someone else can keep a copy from a member who would
  // take it.
  claim if not result and @is_free(item) and @would_take(@line[position], item, timetable) {
    any other in @line[..position] {
      not other.is_in_club_with(@line[position])
        and would_gain(other, item, @items, timetable)
        and (other.passed_over >= @pass_limit or not @may_jump(position, item, timetable))
    }
  }

  if not @is_free(item) or not @would_take(@line[position], item, timetable) { return false }
  for other in 0..position {
    if not @is_rival(other, position, item, timetable) { continue }
    if not @may_jump(position, item, timetable) or @line[other].passed_over >= @pass_limit {
      return false
    }
  }

  true
}

// The first in line who stops this reader's rush: they have no copy, and are at the limit or over
// it.
pub fn Ledger.held_up_by(self, position: Int) -> read Request? {
  require 0 <= position < @line.size

  // It's never a false alarm: no copy that would help the one who is named may go to this reader.
  claim if result is some(ahead) {
    every timetable: Timetable {
      every item in 0..@items.size {
        not (would_gain(ahead, item, @items, timetable) and @allows(position, item, timetable))
      }
    }
  }

  // Otherwise only someone who already has a copy can stop the rush.
  claim if result is none and @line[position].is_rushed {
    every ahead in @line[..position] {
      ahead.promise is not none or ahead.passed_over < @pass_limit
    }
  }

  if not @line[position].is_rushed { return none }
  @line[..position].first_where(other => other.promise is none and other.passed_over >= @pass_limit)
}

// Promising `item` to the reader at `position` passes over every rival ahead of them. Passing over
// any of a club's members passes over the whole club, once.
pub spec fn Ledger.is_passed(
  self,
  other: Int,
  position: Int,
  item: Int,
  timetable: Timetable,
) -> Bool {
  any ahead in 0..position {
    @is_rival(ahead, position, item, timetable)
      and (ahead == other or @line[ahead].is_in_club_with(@line[other]))
  }
}

// Promises a free copy to the reader at `position`, in place of any that they had. That ends a
// rush.
pub fn Ledger.promise(edit self, position: Int, item: Int, timetable: Timetable) {
  proved require @allows(position, item, timetable)
  claim identical(self, Ledger { ..old self, line: @line })
  claim @line.size == old @line.size

  // Whoever is ahead and loses by it gets a pass that they had to spare, whether they're a reader
  // or another club, and whether they lose their first copy or a quicker one.
  claim every other, was in old @line[..position] {
    if not was.is_in_club_with(@line[position])
        and arrival(@items[item].place, was.branch, timetable) is some(hour)
        and hour <= (was.seat?.meets_at else hour)
        and (was.promise is none
          or (has_county_copy(was)
            and (old self).due_at(other, timetable) is some(due)
            and hour < due)) {
      was.passed_over < @line[other].passed_over <= @pass_limit
    }
  }

  // No member of a club in its last week swaps while another has no copy.
  claim if (old @line[position]).promise is not none and @line[position].meets_soon(timetable) {
    every other in @line {
      if other.is_in_club_with(@line[position]) { other.promise is not none }
    }
  }

  // Nobody is passed over by getting a copy, and so nor is their club.
  claim @line[position].passed_over == old @line[position].passed_over

  // Someone gets their first copy or an earlier one, so promises can't go on forever.
  claim without_copy(@line) < without_copy(old @line)
    or (without_copy(@line) == without_copy(old @line)
      and hours_left(@line, @items, timetable) < hours_left(old @line, @items, timetable))

  // No copy is sent off by van past someone who wants it, unless a club would otherwise be short
  // or the reader was rushed.
  claim if @items[item].place != :branch(@line[position].branch)
      and any other in 0..position { (old self).is_rival(other, position, item, timetable) } {
    (old @line[position]).promise is none
      and (@line[position].meets_soon(timetable) or (old @line[position]).is_rushed)
  }

  claim every other, was in old @line {
    identical(@line[other], Request {
      ..was,
      promise: if other == position {
        some(Promise { item, made_at: timetable.now })
      } else {
        was.promise
      },
      hold: if other == position { @line[other].hold } else { was.hold },
      is_rushed: was.is_rushed and other != position,
      passed_over: was.passed_over
        + if (old self).is_passed(other, position, item, timetable) { 1 } else { 0 },
    })
  }

  own_set = @line[position].seat?.set_id
  sets_passed = @line[..position].filter_map(other => {
    seat = try other.seat
    if seat.set_id == own_set { return none }
    if would_gain(other, item, @items, timetable) { some(seat.set_id) } else { none }
  })

  for other in 0..@line.size {
    invariant @line.size == old @line.size
    invariant every index, was in old @line {
      identical(@line[index], Request {
        ..was,
        passed_over: was.passed_over
          + if index < other and (old self).is_passed(index, position, item, timetable) {
            1
          } else {
            0
          },
      })
    }

    is_passed = match @line[other].seat {
      some(seat) => sets_passed.has(seat.set_id)
      none => other < position and would_gain(@line[other], item, @items, timetable)
    }

    if is_passed { @line[other].passed_over += 1 }
  }

  @line[position].promise = Promise { item, made_at: timetable.now }
  @line[position].is_rushed = false

  // The counts of passes are right by now, and dating a hold changes none.
  prove every index, request in @line {
    if request.promise is none and request.seat is none {
      @line[index + 1..].count(has_county_copy) <= request.passed_over
    }
  }

  @line[position].hold = new_hold(@line[position], @items[item], @pickup_days)
  proof waiting.one_changes(old @line, @line, position, @items, timetable)
}

// A club's member who has no copy may have one ordered, on their set's last day to borrow.
pub fn Ledger.may_order(self, position: Int, timetable: Timetable) -> Bool {
  // Nobody gets a second copy, or one that would be late, or one that could wait until tomorrow.
  claim if result {
    @line[position].promise is none
      and @line[position].seat is some(seat)
      and every day in day_of(timetable.now)..=day_of(seat.meets_at) {
        (timetable.arrival_from_outside(delivery_for(day), @line[position].branch) <= seat.meets_at)
          == (day == day_of(timetable.now))
      }
  }

  request = @line[position]
  request.promise is none
    and request.seat is some(seat)
    and timetable.last_day_to_borrow(request.branch, seat.meets_at) == day_of(timetable.now)
}

// Orders an outside copy for the member at `position`. Returns its number, and when it's due.
pub fn Ledger.order(edit self, position: Int, timetable: Timetable) -> (Int, Hour) {
  proved require 0 <= position < @line.size and @may_order(position, timetable)
  claim identical(@items, old @items) and @pass_limit == old @pass_limit

  // Nobody else's promise changes, and nor does anyone's place or count.
  claim identical(@line, (old @line).with_item_at(position, Request {
    ..old @line[position],
    promise: some(Promise { item: result.0, made_at: timetable.now }),
  }))

  // There's one more outside copy, which is theirs, and is at Central at 8 am in three days.
  claim is_outside(result.0) and @outside.size == old @outside.size + 1
  claim @item(result.0).place == :on_order((day_of(timetable.now) + 3) * 24 + 8)
  claim every other: Int {
    other == result.0 or identical(@outside.get(other), (old @outside).get(other))
  }

  claim if old @is_in_time(timetable) { @is_in_time(timetable) }

  @orders_made += 1
  item = -@orders_made
  @outside[item] = OutsideCopy {
    item: Item { place: :on_order(delivery_for(day_of(timetable.now))), since: timetable.now },
    ordered_for: @line[position].id,
  }

  @line[position].promise = Promise { item, made_at: timetable.now }

  (item, @due_at(position, timetable) else panic("an order isn't on loan"))
}

// An outside copy that's promised to nobody leaves from Central, or is canceled if it's on order.
pub fn Ledger.is_leaving(self, item: Int) -> Bool {
  @outside.get(item) is some(borrowed)
    and borrowed.item.place is :on_order(_) | :branch(:central)
    and not @line.any(request => request.is_promised(item))
}

pub fn Ledger.send_home(edit self, item: Int) {
  proved require @is_leaving(item)
  claim identical(@line, old @line) and identical(@items, old @items)
  claim not @outside.has(item) and @outside.size <= old @outside.size
  claim every other: Int {
    other == item or identical(@outside.get(other), (old @outside).get(other))
  }

  @outside.retain((other, _) => other != item)
}

// New van days can make a copy too late for the meeting that it was promised for.
pub fn Ledger.is_too_late(self, position: Int, timetable: Timetable) -> Bool {
  @line[position].seat is some(seat)
    and @due_at(position, timetable) is some(due)
    and due > seat.meets_at
}

// Frees a copy that's no use to its club any more. The member keeps their place and their count.
pub fn Ledger.take_back(edit self, position: Int, timetable: Timetable) {
  proved require 0 <= position < @line.size and @is_too_late(position, timetable)
  claim identical(@items, old @items) and @pass_limit == old @pass_limit
  claim identical(@line, (old @line).with_item_at(position, Request {
    ..old @line[position],
    promise: none,
  }))

  @line[position].promise = none
}

// When the reader's copy went on the pickup shelf, if it's there.
pub fn Ledger.ready_since(self, position: Int) -> Hour? {
  // The pickup period is counted from this, so it mustn't start before the copy is both there and
  // theirs.
  claim (result is not none)
    == (@line[position].promise is some(promise)
      and @item(promise.item).place == :branch(@line[position].branch))
  claim if result is some(hour) and @line[position].promise is some(promise) {
    hour >= promise.made_at
      and hour >= @item(promise.item).since
      and (hour == promise.made_at or hour == @item(promise.item).since)
  }

  request = @line[position]
  shelved_since(request, @item((try request.promise).item))
}

// `promised` is the request's copy. The claims of `ready_since` pin this down.
fn shelved_since(request: Request, promised: Item) -> Hour? {
  if promised.place != :branch(request.branch) { return none }
  max(promised.since, (try request.promise).made_at)
}

// A reader's hold begins once their copy is both promised to them and at their branch.
fn new_hold(request: Request, promised: Item, days: PickupDays) -> Hold? {
  if request.seat is not none { return none }
  since = try shelved_since(request, promised)
  Hold { since, until: since + 24 * days }
}

// The reader takes home the copy that's waiting for them, and leaves the line.
pub fn Ledger.lend(edit self, position: Int, now: Hour) {
  require 0 <= position < @line.size and @ready_since(position) is not none
  claim identical(@line, old @line[..position] + old @line[position + 1..])
  claim every item, was in old @items {
    if (old @line[position]).is_promised(item) {
      @items[item].place is :on_loan(loan) and loan.reader == old @line[position].reader
    } else {
      identical(@items[item], was)
    }
  }

  // An outside copy is lent only to the member that it was ordered for.
  claim every item, was in old @outside {
    if (old @line[position]).is_promised(item) {
      was.ordered_for == old @line[position].id
        and @item(item).place is :on_loan(loan)
        and loan.reader == old @line[position].reader
    } else {
      identical(@item(item), was.item)
    }
  }

  request = @line.remove(position)
  promise = request.promise else panic("a copy is ready, so it was promised")
  loan = Loan {
    reader: request.reader,
    from: request.branch,
    back_at: now + 24 * request.habits.days_to_read,
    back_to: request.habits.returns_to,
  }

  put(edit @items, edit @outside, promise.item, Item { place: :on_loan(loan), since: now })
}

// Puts a copy in a van, or at a branch that it has been brought to. Promises follow the copy.
pub fn Ledger.load(edit self, item: Int, route: Route, now: Hour) {
  require @has(item) and @item(item).place is :branch(_)
  require not @line.any(
    request => request.is_promised(item) and @item(item).place == :branch(request.branch)
  )
  claim identical(@line, old @line)
  claim moves_only(item, Item { place: :van(route), since: now }, old self, self)

  put(edit @items, edit @outside, item, Item { place: :van(route), since: now })
}

pub fn Ledger.check_in(edit self, item: Int, branch: Branch, now: Hour) {
  require @has(item) and @item(item).place is not :branch(_)
  claim only_begins_holds(old @line, @line)
  claim moves_only(item, Item { place: :branch(branch), since: now }, old self, self)

  arrived = Item { place: :branch(branch), since: now }
  if @line.find_where(request => request.is_promised(item)) is some(position) {
    @line[position].hold = new_hold(@line[position], arrived, @pickup_days)
  }

  put(edit @items, edit @outside, item, arrived)
}

fn put(edit items: List<Item>, edit outside: Map<Int, OutsideCopy>, item: Int, take moved: Item) {
  if is_outside(item) { outside[item].item = moved } else { items[item] = moved }
}

spec fn moves_only(item: Int, moved: Item, before: Ledger, after: Ledger) -> Bool {
  every other: Int {
    after.has(other) == before.has(other)
      and if after.has(other) {
        identical(after.item(other), if other == item { moved } else { before.item(other) })
      }
  }
}
