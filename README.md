# Books in Transit

A console for a made-up county library with ten branches, three vans and 150 copies. Readers ask
for books, return them at other branches and sometimes never come for them, and four book clubs each
want up to a dozen copies of one title every month. The console decides which copy fills which
request, and can borrow from other libraries to fill a club's set. You change the plan, and see how
long the books go unread.

It's a web page with no server, written in Stet. Stet's pages are experimental, and this one has
been tried only in Chromium.

    stet run --watch    # serves it at http://127.0.0.1:8080
    stet test           # runs the tests, some of which need Chromium
    stet prove          # proves the claims

## Using it

- **The map** draws every copy where it is. Click a copy to follow it, or a cover to see its line.
  A copy from outside has a gold diamond, and a name such as "Walden (outside #1)".
- **Plan** has the van days, the pickup period, how often a reader may be passed over, how early
  club sets are gathered, and the borrowing limit. A change goes into a *draft*, which is tried at
  once on a whole year of readers, beside the usual plan. Every plan gets the same readers.
- **Apply** and **Discard** are at the foot of the window whenever the draft differs from the plan
  in force, with each setting that differs. Apply puts the whole draft in force as one change, saves
  it, and marks the day. Until then the map, Line, Clubs, Log and Recent weeks keep to the plan in
  force.
- **Line** shows who is waiting for a title, and what each has been promised. You can add a request
  or cancel one. **Rush** marks a reader who needs a copy soon, and **Unrush** takes the mark off.
  **Clubs** adds and calls off sets, and gives each one's last day to borrow. **Log** explains each
  decision, and tells of each mark.
- **The log keeps nine weeks,** and shows the newest 60 entries. **Show older** adds the next 60,
  and moves the focus to the first of them. They stay in the list as the clock adds new ones, until
  they're nine weeks old, and with thousands on show the clock runs slower. Choosing another list,
  leaving Log or starting over goes back to 60.
- **Under the map** are the last nine weeks, a search for better van days, a year at each pickup
  period and limit on passes, and at every third setting of gathering and borrowing, and a table of
  every copy. The search and the years start from the draft, and choosing a move or a column changes
  the draft. The arrow keys move along the nine weeks.

The plan in force is kept in the browser, and is the same in every tab. A saved plan is ignored if a
van has no days, or its days repeat or are out of order. One that was saved before there was
borrowing has none. The county starts again from January 4 at each reload, without the requests,
sets and marks that you added.

A draft belongs to one tab. Start over keeps it, and restarts on the plan in force. A reload drops
it. So does a plan that's applied in another tab, and a message then says so until you close it.

## The rules

A copy would *help* someone if they have none, or have a county copy that would reach them later. It
doesn't help a club unless it arrives by the hour of the meeting. A reader is *passed over* when a
county copy that would help them is promised to someone behind them in line, outside their own club.
A jump is *open* if someone has a reason to make it and the limit allows it, unless it's the turn of
a club in its last week. A rush is *open* if the limit allows the first rushed reader in line a free
copy. Only the county's own copies are ever *free*.

While a club in its last week has a member with no copy, none of its members swaps, and a copy for
that club goes to a member who has none. Once all have one, or before the last week, they swap like
anyone else.

A *hold* begins when a reader's copy is both promised to them and at their branch, and it's dated by
the pickup period in force. **It keeps that date.** A new period, shorter or longer, is only for the
holds that begin once it's applied.

### Rushing a request

- A reader with no copy promised can be marked as *rushed*, and a club's set can't. The mark comes
  off when they're promised a copy, or when you take it off. Nothing is borrowed for them.
- A rushed reader may jump the line, and comes before a nearby reader. A club in its last week comes
  before them. Of several rushed readers, the one who asked first comes first.
- **A rush is a jump like any other, so the limit on passing over can stop it.** It counts a pass
  against everyone it passes over, and isn't made if one of them is at the limit. With the limit at
  none, a rush can't move anyone forward. It never takes a copy that's promised.
- While a reader or club ahead still lacks a copy and is at or over the limit, the rushed row says
  "Held up by the limit", and names the first such in line. That changes no decision, so a copy
  that's too late for a club that's named can still go to the rushed reader. **Someone whose copy is
  on the way can stop a rush too,** if they're at the limit and the free copy would reach them
  sooner. The row doesn't say so.
- A rushed reader gets the free copy that would reach them soonest, of those that the limit allows.
  Readers ahead swap for closer copies first only if that frees a quicker one for the rushed reader,
  or one that a club in its last week needs.
- **A rush does no harm on the spot.** Each time that a title's copies are handed out, the result is
  weighed against what would happen with nobody rushed. The clubs in their last week are taken
  first, and then the rushed readers, each in line order. The first for whom the two differ decides:
  a club by how many copies it has, and a reader by how soon theirs is due, where none is latest. If
  they'd be better off with nobody rushed, the marks are *set aside*. The copies then go just as
  they would with none, for the same reasons in the log, and a rushed reader who gets none keeps the
  mark.
- **A rush may still turn out badly in a later hour.** It can use up a pass that its own reader or a
  club needs when another copy comes back.
- The log gives the rush as the reason if it made the reader jump the line, or if they wouldn't have
  had so quick a copy with nobody rushed.
- Marks act at once, with no draft. A reload or Start over drops them, and the year's figures and
  the studies ignore them. Recent weeks shows the running county, so it counts what they bring
  about.

### Borrowing from outside

- The *borrowing limit* is the most outside copies at once, from none to 24. A copy counts from its
  order until it's canceled or leaves the county. Lowering the limit recalls nothing.
- An order reaches Central at 8 am three days later, and rides the vans from there. A set's *last
  day to borrow* is the last on which an order would reach its branch by the meeting, on the van
  days in force.
- Orders are made on that day only, after every hour and every change, once the county's copies have
  been handed out. Each member with no copy gets one, in line order, while the limit has room. The
  earliest meeting goes first, and then the set that was ordered first. A set that isn't being
  gathered yet borrows nothing.
- The member keeps that copy, so no county copy would help them. An order passes nobody over.
- An outside copy is never given to anyone else. It goes home once it's returned, or its set is
  called off, or new van days make it too late. It rides the vans to Central and leaves from there,
  and one that's still on order is canceled. A member who loses one keeps their place and their
  club's count of passes, and wants a county copy again.
- While it's in the county, it counts in every figure like any other copy. On its way home it's
  waiting for a van, or on one. "Copies borrowed" counts each as it reaches Central.

### Proved

These hold for any readers and any plan. Nearly all the claims are in site/src/rules and
site/src/sim.

- **Every copy is in exactly one place:** a branch, a van, a reader's home or, if it's from outside,
  on order. That follows from its type. Each title always has just the county copies that the
  catalog gives it, so those never leave.
- **No copy is promised to two readers,** and none is promised while it's on loan. Nobody is
  promised two, since a request has room for only one. A loan takes the copy that the reader was
  promised, and a copy on a pickup shelf is never swapped for another.
- **Nobody is passed over more than the chosen number of times, and nor is a club as a whole.** Each
  promise adds a pass for every reader and club that it passes over, and is never made if one of
  them is at the limit. Nothing else that a title's ledger does can hand out a county copy, change a
  count or reorder the line. Lowering the limit can't undo a pass, but anyone who is at or over the
  new limit isn't passed over again. A club's own jump is never counted against it, or stopped by
  its own count.
- **No member of a club in its last week swaps while another has no copy.** That a club that's
  short still swaps before its last week is only tested.
- **There are only three reasons to jump the line.** The copy is already at the reader's branch and
  would otherwise go by van, or the reader has no copy and their club meets within seven days, or
  they're rushed.
- **A copy that goes in turn is the quickest free one for that reader.** For a rushed reader, it may
  be only the quickest that the limit allows.
- **With no rush open, an open jump is taken,** with one exception. If several copies are free, the
  first in line may take one that they'd get *anyway*: it would end up theirs if the copies were
  handed out one by one, with every open jump taken. Where copies tie, or several readers could
  jump, the proof asks only that one way of choosing would leave it to them.
- **Only a reader with no copy promised is ever marked as rushed.** Putting a mark on or taking it
  off changes no promise, place or count. Handing out copies takes the mark off just those who get
  one, and nothing else that a ledger does changes one. Only the manager's command marks a request
  in a county.
- **A rush never takes away a copy that's promised.** While copies are handed out, everyone keeps
  theirs or gets one that would reach them sooner.
- **When copies are handed out, a club in its last week or a rushed reader is worse off than with
  nobody rushed only if one who comes before them is better off.** That holds because the two
  results are weighed every time, and the weighing is proved to find just those cases. That the
  marks are set aside only then, and that the copies then go exactly as with none, is only tested.
  Nothing is proved of later hours.
- **While a rush is open, only a club in its last week or the first rushed reader jumps the line.**
  That reader jumps only for the quickest copy that the limit allows, and only once no club that's
  short in its last week can be given one. A reader ahead can still be served first, if they're
  swapping or would get that copy anyway. When a swap goes first is only tested. Where the marks are
  set aside, the rules about turns and jumps hold as if nobody were rushed.
- **When a rush is found to be held up, no copy that would help the one who is named can go to the
  rushed reader.** When it isn't, everyone ahead has a copy or a pass to spare. That it's the first
  such in line who is named, and that the row says so, are only tested.
- **After every hour and every change that you make, no free copy would help anyone in line.**
  Handing out copies never leaves someone without one that they had.
- **Every copy that's promised to a club is due by its meeting,** after every hour and every change.
  A promise is taken back from a club only when its copy would come too late. Both hold for outside
  copies too.
- **An outside copy is promised and lent only to the club member it was ordered for,** who never
  swaps it for a county copy. An order changes nobody else's promise, and nobody's place or count.
- **No order takes the outside copies past the borrowing limit.** One is made only for a member with
  no copy, on their set's last day to borrow. That every such member gets one while the limit has
  room, in the right order and after the county's copies are handed out, is only tested.
- **An outside copy that's promised to nobody is never left on order or at Central,** after any hour
  or change, and from anywhere else it's bound for Central. That the vans take it there, that it
  leaves from nowhere else, and that calling off a set ends its promises, are only tested.
- **A hold's date never changes while its copy waits on the shelf,** whatever a title's ledger does,
  and a new hold gets the period in force. That Line shows that date is only tested.
- **The desk decides to clear a pickup shelf only when that date has come,** and then doesn't wait.
  It leaves a club's copies alone, and has a reader give up only after 60 days, with no copy
  promised. Carrying out those decisions each hour is only tested.
- **Only Apply saves a plan, and a running county takes a new one only from Apply or from another
  tab's save.** No control outside the draft's bar can apply a draft. That Start over and a reload
  don't begin a county on the draft is only tested.
- **The list of settings that differ is empty only if the draft is the plan in force.** Its words
  are only tested.
- **"Van runs a week" counts each van once on each of its days.**

It's also proved that handing out copies always finishes. The proofs share these limits:

- They're about those who are in line. That each request joins the line, and keeps its place until
  it's filled or ends, is only tested. So is that Rush marks the reader you chose.
- "Later", "quickest" and "due" go by the arrival times that the timetable predicts. That copies
  arrive at those times is only tested.
- The rules about turns, jumps and rushes are proved of each choice that the dispatcher makes, and
  each choice is carried out, in whichever of the two results is kept. That nothing
  else hands out a county copy isn't proved, though it would have to keep to the limit on passing
  over.
- They say nothing of a step that ends in a panic (see "Checked as it runs").

### Only tested

sim/audit.tests runs the county under a manager who keeps changing the plan, the requests, the
marks and the sets. It keeps its own books from the events, and after every step it checks:

- that a copy arrives at the hour that was predicted, unless the van days have changed;
- that no member of a club in its last week swaps while another has no copy;
- that each count of passes, and the row that shows it, agrees with its own count;
- that sets are gathered and handed out on time;
- that a hold shows the date that it was first given, and is cleared in just that hour;
- that an outside copy is delivered on time, and goes home at once or by the first van;
- that orders come last, in turn, on a set's last day and within the limit, by its own count;
- that a mark changes just when it may, and that rushed readers are served in the order they asked,
  unless the copies go just as they do in a twin county with no marks;
- that a rushed row names just the one who holds it up;
- that a copy's own log has every event that moves it, promises it or frees it;
- that every plan gets the same readers.

console.tests uses the plan's controls at random. It checks that a draft leaves the county running
just like one that was left alone, with nothing saved, and that two ways to the same draft give the
same county after Apply.

Of jumps, these are left to tests: that one isn't made when the first in line could have as quick a
free copy anyway, which of several readers jumps, and that a club in its last week keeps its turn
and comes before a nearby reader.

Of rushes, these are left to tests: when the log gives one as the reason, and that with nobody
rushed a year's log is word for word what was recorded, on four plans. Other tests draw lines with
one mark or several, and compare the result with no rush.

Other tests cover the rest: that a copy never skips from one place to another, the words in the log,
that the plan in force is the saved one, which saved plans are ignored, and every figure, list and
drawing on the page.

### Checked as it runs

The ledger refuses, with a panic, to lend a copy that isn't on the pickup shelf, to load one that
isn't at a branch or is waiting there to be collected, to add a request that's already marked or
dated, or to add a member to a club that has already been passed over, or apart from its other
members, or for another branch or meeting.

## What the brief left open

- A club's set is one request for each member. They join the line together, and the copies are held
  until the meeting, where they're handed out. In its last seven days a club may jump the line,
  within the same limit as anyone else. **A set can therefore fall short,** and the page says so.
  Once a set is being gathered, a new plan doesn't stop it.
- A club has one count of passes, which goes up once for each promise that passes over any of its
  members. At any time, a member may jump to save a van trip, like any other reader.
- A club that jumps takes the copy that the first in line would have had, even if another that's
  free would reach it in time. Of two clubs in their last week, the one that's first in line comes
  first, whichever meets sooner.
- A copy that would go to a club in its last week still does when someone is rushed. A member who
  already has a copy gains no new right to jump, so a rush can pass over them. The passes that a
  rush uses up can stop a club's jump later on, as any other jump's can.
- Copies are promised one at a time, and the marks on a title are heeded or set aside all together.
  So a rush can still cost a club or a rushed reader who comes after the one that it helps.
- A rushed reader still gives up after 60 days with no copy promised.
- If new van days make a club's county copy too late for its meeting, it goes to the next in line at
  once. Applying the old days again doesn't undo that.
- A county copy stays at the branch where it's returned, and changes vans overnight at Central.
- If a set's gathering starts after its last day to borrow, it never borrows. Until that day has
  gone, Clubs says "Gathering starts too late to borrow" in its place.
- In Clubs, "from outside" includes the copies that are still on order, and stays after the meeting.
- Each title numbers its outside copies as they're ordered, and never uses a number again. One can
  be followed from its order, and after it has gone. Starting over stops following it.
- "Copies borrowed" is shown as a cost, like van runs, so a rise is red.
- Each van runs at least one day a week. One that has set out finishes its loop, whatever the plan.
- A reader who misses their hold's date loses their request, and one who has had no copy promised
  for 60 days gives up.
- The readers are invented, so the figures compare plans and don't predict a real library. They come
  from one year, so a difference of a tenth of a day may be luck.

## The code

| In site/src | What's there |
|-|-|
| rules/ | The timetable, each title's ledger, which keeps the rules, and the dispatcher |
| sim/ | The readers, clubs, vans and borrowing, the county that they make up, and its figures |
| console.stet, focus.stet, forecast.stet | The page's state, including the draft |
| draft_bar.stet, map/, panels/, studies/ | The views |

The page uses Stet's look, icons, tabs, dialogs, toasts, tooltips, shortcuts, data table and
zoomable frame. It leaves extra/panes, since the map's shape sets the layout and a divider would
only shrink it, and the combobox, since a choice of ten fits a plain select. It leaves
extra/sortable because a line mustn't be reordered by hand. Stet has no part for charts.