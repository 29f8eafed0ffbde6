# Books in Transit

This page lets a circulation manager see how van days and pickup periods change the time that books
spend unread. It runs a made-up county library with ten branches, three vans and 150 copies. Readers
ask for books, return them at other branches and sometimes never come for them, and four book clubs
each want up to a dozen copies of one title every month. The page decides which copy fills which
request, and explains why.

## Try a plan

The page is written in Stet, and has no server. Stet's pages are experimental, and this one has been
tried only in Chromium. Run this, and open http://127.0.0.1:8080:

    stet run --watch

1. Press **Pause**, and look at **Plan**. If **Back to the usual plan** is lit, press it and then
   **Apply**. "Unread on the way to a loan" is 9.2 days. That's how long copies spend waiting for a
   van, riding in one or held on a shelf, for each loan.
2. Open **Van days**, under the map, and let it try all 30 moves. The first is "Move the Coast van
   from Monday to Saturday", with 9.0 days unread. Press its **Move it**. The search runs again, and
   says that none of the 30 moves helps.
3. In **Plan**, slide **Pickup period** to 7 days, and read the year's figures. The books are read
   sooner, but more readers come too late for them.

   | Figure | Your plan | Change |
   |-|-|-|
   | Unread on the way to a loan | 8.9 days | −0.3 |
   | From request to loan | 10.3 days | −1.2 |
   | Readers who miss out | 9.1% | +2.5 |
   | Club sets complete | 39 of 48 | +2 |

4. So far this is only a *draft*. The bar at the foot of the window lists "Coast van: Mon, Tue →
   Tue, Sat" and "Pickup period: 10 days → 7 days". Press **Apply** and then **Run**, and the county
   on the map runs on your plan.

Every plan is tried on the same year of invented readers. So the figures compare plans and don't
predict a real library, and a difference of a tenth of a day may be luck.

## Who gets a copy

Each title has a line, in the order that people asked. The first in line is promised the free copy
that would reach them soonest, and swaps it if a quicker one turns up. Three kinds of request may
jump the line, and they come in this order:

1. A book club that's short of copies comes first in its *last week*, the seven days before it
   meets.
2. A reader whom you've marked as *rushed* comes next.
3. A *nearby* reader comes after that. They collect at the branch where the copy already is, so
   their jump saves a van trip.

A jump passes over those ahead who could have used the copy. You choose how often anyone may be
passed over, and no jump goes beyond that limit.

## The fine points

### Turns and jumps

- A copy is *free* if it's the county's own, and is neither on loan nor promised.
- A copy would *help* someone who has none, or whose county copy would reach them later. It helps a
  club only if it arrives by the hour of the meeting.
- Someone is *passed over* when a county copy that would help them is promised to someone behind
  them, outside their own club. Lowering the limit undoes no pass, but anyone who is at or over it
  isn't passed over again.
- A jump is *open* if someone has a reason for it and the limit allows it, unless it's the turn of a
  club in its last week. With no rush open, an open jump is taken. The exception is that if several
  copies are free, the first in line takes an equally quick one that the jumps would have left them
  *anyway*.
- A county copy stays at the branch where it's returned, and changes vans overnight at Central. Each
  van runs at least one day a week, and one that has set out finishes its loop, whatever the plan.
- A reader who has had no copy promised for 60 days gives up, even if they're rushed.

### Holds

A *hold* begins when a reader's copy is both promised to them and at their branch. It's dated by the
pickup period then in force, and it keeps that date even if you apply a shorter or longer one. Its
copy is never swapped. A reader who misses the date loses their request.

### Club sets

- A set is one request for each member. They join the line together, and their copies are held until
  the meeting and handed out there. Once a set is being gathered, a new plan doesn't stop it.
- A club has one count of passes, which goes up once for each promise that passes over any member.
  Its own jump is never counted against it, or stopped by its own count.
- The limit stops a club's jump like any other, so a set can fall short, and the page says so.
- While a club in its last week has a member with no copy, none of its members swaps, and a copy for
  the club goes to a member who has none. Otherwise they swap like anyone else.
- A member may be a nearby reader at any time. One who already has a copy has no other right to
  jump, so a rush can pass over them.
- A club that jumps takes the copy that the first in line would have had, even if another free one
  would be in time or is at its own branch.
- Of two clubs in their last week, the first in line comes first, whichever meets sooner. So it can
  take the only copies that would reach the other in time, while slower ones stay free.
- If new van days make a club's county copy too late, it goes to the next in line at once. Nothing
  warns of that before Apply, and applying the old days again doesn't undo it.

### Rushes

- You can rush a reader who has no copy promised, but not a club. The mark acts at once, with no
  draft, and comes off when they're promised a copy or you take it off. A rush never takes a
  promised copy, and nothing is borrowed for it.
- Of several rushed readers, the one who asked first comes first. Their rush is *open* if the limit
  allows them a free copy, and they get the quickest that it allows.
- A copy that would go to a club in its last week still does. Readers ahead swap first only if that
  frees a quicker copy for the rushed reader, or one that such a club needs.
- A rush counts as a jump, so the limit often stops it, and at "never" it moves nobody forward.
  While someone ahead lacks a copy and is at or over the limit, the row says "Held up by the limit",
  and names the first such in line. That changes no decision, so a copy that's too late for a named
  club can still go to the rushed reader. Someone whose copy is on the way can stop a rush too, and
  the row doesn't say so.
- Each time that a title's copies are handed out, the result is weighed against having nobody
  rushed. Clubs in their last week are compared first, by how many copies they have, and then rushed
  readers, by how soon theirs is due, where having none is latest. Each group is taken in line
  order, and the first for whom the results differ decides. If they'd be better off with nobody
  rushed, all the title's marks are *set aside*. The copies then go just as with none, for the same
  reasons in the log, and a rushed reader who gets none keeps the mark.
- So a rush can still cost a club or a rushed reader who comes after the one that it helps. It can
  also use up a pass that its own reader or a club needs in a later hour.
- The log gives the rush as the reason if it made the reader jump, or if they wouldn't have had so
  quick a copy with nobody rushed. So it can leave out a mark that only beat another mark.

### Borrowing from other libraries

- The *borrowing limit* is the most outside copies at once, from none to 24. A copy counts from its
  order until it's canceled or leaves the county. Lowering the limit recalls nothing.
- An order reaches Central at 8 am three days later, and rides the vans from there. A set's *last
  day to borrow* is the last on which an order would be in time, on the van days in force.
- Orders are made on that day only, after every hour and every change, once the county's copies have
  been handed out. Each member with no copy gets one, in line order, while the limit has room. The
  earliest meeting goes first, and then the set that was ordered first. An order passes nobody over.
- A set that isn't being gathered by that day never borrows. Until the day has gone, Clubs says
  "Gathering starts too late to borrow" in place of the day.
- The member keeps their outside copy, and nobody else is ever given it. Once it's returned, or its
  set is called off, or new van days make it too late, it rides the vans to Central and leaves. If
  it's still on order, it's canceled. A member who loses one keeps their place and their club's
  count of passes, and wants a county copy again.
- While it's in the county it counts in every figure, and on its way home it's waiting for a van or
  on one. "Copies borrowed" counts each as it reaches Central, and a rise is red, as a cost. In
  Clubs, "from outside" includes those on order, and stays after the meeting.
- An outside copy has a gold diamond, and a name such as "Walden (outside #1)". Each title numbers
  them as they're ordered, and never uses a number again. You can follow one from its order until
  you start over, even after it has gone.

### The rest of the page

- **The map** draws every copy where it is. Click a copy to follow it, or a cover to see its line.
- **Plan** also sets the limit on passing over, how early sets are gathered, and the borrowing
  limit. A change goes into the draft, which is tried at once on the year, beside the usual plan.
  The draft's bar shows each setting that differs from the plan in force, with **Apply** and
  **Discard**. Apply puts the whole draft in force as one change, saves it, and marks the day. Until
  then the map, Line, Clubs, Log and Recent weeks keep to the plan in force.
- **Line** shows who is waiting, and what each has been promised. You can add, cancel, rush and
  unrush requests there. **Clubs** adds and calls off sets, and gives each one's last day to borrow.
- **Log** explains each decision and tells of each mark. It keeps nine weeks, and shows the newest
  60 entries. **Show older** adds the next 60, and moves the focus to the first of them. Those stay
  until they're nine weeks old, and with thousands on show the clock runs slower. Choosing another
  list, leaving Log or starting over goes back to 60.
- **Recent weeks** charts the running county's last nine weeks, and the arrow keys move along it. It
  counts what your marks bring about, while the year's figures and the other studies ignore them.
- **The other studies** start from the draft, and choosing a move or a column changes it. They try
  each van move, pickup period and limit on passes, and every third setting of gathering and
  borrowing. **Every copy** is a table of them all.
- **The plan in force is saved** in the browser, and is the same in every tab. A saved plan is
  ignored if a van has no days, or its days repeat or are out of order. One with no borrowing limit
  borrows nothing.
- **A reload or Start over** begins the county again on January 4, on the plan in force, without
  your requests, sets and marks. Start over doesn't ask first.
- **A draft belongs to one tab.** Start over keeps it, and a reload drops it. So does a plan that's
  applied in another tab, and a message then says so until you close it.
- At 400% zoom, the header and a long draft's bar can hide nearly all of the page.

## What is proved, and what is only tested

    stet prove    # proves the claims
    stet test     # runs the tests, some of which need Chromium

### Proved

These hold for any readers and any plan.

- **Every copy is in exactly one place,** and each title always has just its own county copies.
- **No copy is promised to two readers, or while it's on loan,** and nobody is promised two. A loan
  takes the copy that was promised.
- **No reader or club is passed over beyond the limit.** Every pass is counted, and a club never
  stands in its own way. Nothing else that a title's ledger does hands out a county copy, changes a
  count or reorders the line.
- **After every hour and every change, no free copy would help anyone in line.** Handing out copies
  always finishes, and leaves everyone the copy that they had or a quicker one.
- **Every jump has one of the three reasons,** and a copy that goes in turn is the quickest free one
  for that reader. For a rushed reader, it may be only the quickest that the limit allows. With no
  rush open, an open jump is taken, unless several copies are free and the first in line would get
  theirs anyway. Where copies tie or several could jump, the proof asks only that one way of
  choosing would leave it to them.
- **A club's copies are always due by its meeting,** and are taken back only if they'd be late. No
  member of a club in its last week swaps while another has no copy.
- **Only you mark a request, and only a reader with no copy has a mark.** Marking changes no
  promise, place or count, and handing out copies unmarks just those who get one.
- **While a rush is open, only a club in its last week or the first rushed reader jumps.** That
  reader jumps only for the quickest copy that the limit allows, once no such club that's short can
  have one. A reader ahead is served first only if they're swapping or would get that copy anyway.
  Marks that are set aside count as none.
- **A rush leaves a club in its last week or a rushed reader worse off on the spot only if one who
  comes before them gains.** The two results are weighed every time, and the weighing is proved to
  find just those cases. Nothing is proved of later hours.
- **A rush that's found to be held up can't have any copy that would help the one who is named.**
  When it isn't held up, everyone ahead has a copy or a pass to spare.
- **A hold begins when its copy is on the shelf, gets the period in force, and keeps its date and
  its copy.** The desk decides to clear it only when that date has come, and then doesn't wait. It
  leaves a club's copies alone, and has a reader give up only after 60 days with no copy.
- **An outside copy is ordered only for a member with no copy, on the last day to borrow, and within
  the limit.** That changes nobody else's promise, and no place or count. It's promised and lent
  only to that member, who never swaps it. One that's promised to nobody is never left on order or
  at Central, and from anywhere else it's bound for Central.
- **Only Apply saves a plan,** and a running county takes a new one only from the draft's bar or
  from another tab's save. The list of differences is empty only if the draft is the plan in force.
- **"Van runs a week" counts each van once on each of its days.**

The proofs are about those who are in line, and go by the arrival times that the timetable predicts.
The rules on turns, jumps and rushes are proved of each choice that the dispatcher makes, and each
choice is carried out in whichever result is kept. That nothing else hands out a county copy isn't
proved, though it would have to keep to the limit.

The proofs say nothing of a step that ends in a panic. The ledger panics if it's asked to lend a
copy that isn't on the pickup shelf, or to load one that isn't at a branch or is waiting there to be
collected. It also panics on a new request that's already marked or has a hold, or on a member who
joins a club that has been passed over, or apart from it, or for another branch or meeting.

### Only tested

Everything else is only tested, including these:

- Each request joins the line and keeps its place until it ends. Copies arrive when predicted,
  unless the van days change, and never skip from one place to another.
- The right one of several readers jumps, a club in its last week keeps its turn and comes before a
  nearby reader, and a needless jump isn't made. A club that's short still swaps before its last
  week.
- Sets are gathered and handed out on time, and the desk's decisions are carried out each hour.
- Rush marks the reader you chose, a swap goes ahead of a rush only when it should, and marks are
  set aside only when they'd do harm. The copies then go exactly as with none.
- Every member who should get an order does, in the right turn. Calling off a set ends its promises,
  and the vans take its outside copies to Central, which is the only place that they leave from.
- A draft changes nothing until Apply, even after Start over or a reload, and how it was made
  doesn't matter. The plan in force is the saved one, and a bad saved plan is ignored.
- The page shows the right words, figures and drawings. That includes the log's reasons, a hold's
  date, and who is holding up a rush.

Much of that is checked by an auditor, who keeps separate books while a random manager changes the
plan, the requests, the marks and the sets. Where the copies go just as in a twin county with no
marks, the auditor takes the marks as set aside, and a test of the dispatcher checks when that may
be. Other tests compare a year's log on four plans, and the decisions on 20,000 lines with marks,
with what was recorded.

## The code

| In site/src | What's there |
|-|-|
| rules/ | The timetable, and each title's ledger, which keeps the rules |
| rules/dispatch.stet, rules/dispatch/ | The dispatcher. `choose`, in choosing.stet, says who comes first |
| sim/ | The readers, clubs, vans and borrowing, the county that they make up, and its figures |
| sim/audit.tests, sim/audit/ | The auditor, with a file of checks for each subject |
| console.stet, focus.stet, forecast.stet | The page's state, including the draft |
| draft_bar.stet, map/, panels/, studies/ | The views |
| steps.tests, rules/examples.tests, rules/random_lines.tests, sim/running.tests | The helpers that tests share |

In the code, an *item* is a copy, and a club's request for a set is a *booking*. Copies are *lent*
to readers, and are *ordered* and *borrowed* only from other libraries. The spec functions and the
auditor repeat the code on purpose, so never merge one with the code that it checks.

The page uses Stet's look, icons, tabs, dialogs, toasts, tooltips, shortcuts, data table and
zoomable frame. It leaves extra/panes, since the map's shape sets the layout and a divider would
only shrink it, and the combobox, since a choice of ten fits a plain select. It leaves
extra/sortable because a line mustn't be reordered by hand. Stet has no part for charts.
