# Books in Transit

A console for a made-up county library with ten branches, three vans and 150 copies. Readers ask
for books, return them at other branches and sometimes never come for them, and four book clubs each
want up to a dozen copies of one title every month. The console decides which copy fills which
request. You change the plan, and see how long the books go unread.

It's a web page with no server, written in Stet. Stet's pages are experimental, and this one has
been tried only in Chromium.

    stet run --watch    # serves it at http://127.0.0.1:8080
    stet test           # runs the tests, some of which need Chromium
    stet prove          # proves the claims

## Using it

- **The map** draws every copy where it is. Click a copy to follow it, or a cover to see its line.
- **Plan** has the van days, the pickup period, how often a reader may be passed over, and how early
  club sets are gathered. A change applies to the running county, and is also tried on a whole year
  of readers, beside the usual plan. Every plan gets the same readers.
- **Line** shows who is waiting for a title, and what each has been promised. You can add a request
  or cancel one. **Clubs** does the same for sets, and **Log** explains each decision.
- **Under the map** are the last nine weeks, a search for better van days, a year at each setting of
  the plan's three numbers, and a table of every copy.

The plan is kept in the browser. The county starts again from January 4 at each reload.

## The rules

A reader is *passed over* when a copy is promised to someone behind them in line, while they have no
copy or have one that would reach them later.

These are proved, for any readers and any plan, in site/src/rules and site/src/sim/county.stet:

- **Every copy is in exactly one place:** a branch, a van or a reader's home. That follows from its
  type, and each title always has just the copies that the catalog gives it.
- **No copy is promised to two readers,** and none is promised while it's on loan. A loan takes the
  copy that the reader was promised.
- **Nobody is passed over more than the chosen number of times.** Each promise adds a pass for
  everyone that it passes over, and is never made if one of them is at the limit. While a reader other
  than a club has no copy, the people behind them who have one never outnumber their passes. Lowering
  the limit can't undo a pass, but anyone who is at or over the new limit isn't passed over again.
- **Only a club, or a reader at the branch where the copy already is, can jump the line.**
- **When the dispatcher has finished, no free copy would help anyone in line,** either as a first
  copy or as a quicker one. It never leaves someone without a copy that they had. A copy that would
  miss a club's meeting doesn't count as helping the club.

The proofs are about calls that return, and "later" and "quicker" rest on the timetable's arrival
times, which are only tested. So is everything else, including:

- that a copy arrives at the hour that was predicted, and never skips from one place to another;
- that the dispatcher runs after every change, picks the quickest copy, takes the jumps that are
  open to it, and lets a club jump only in its last week;
- pickup periods, the gathering of sets, and every figure, list and drawing on the page.

## What the brief left open

- A club's set is one request for each member. They join the line together, and the copies are held
  until the meeting, where they're handed out. In its last seven days a club may jump the line,
  within the same limit as anyone else. **A set can therefore fall short,** and the page says so.
  Once a set is being gathered, a new plan doesn't stop it.
- A copy stays at the branch where it's returned, and changes vans overnight at Central.
- Each van runs at least one day a week. One that has set out finishes its loop, whatever the plan.
- A new pickup period applies to the copies that are already on the shelf. A reader who misses it
  loses their request, and one who has had no copy promised for 60 days gives up.
- The readers are invented, so the figures compare plans and don't predict a real library. They come
  from one year, so a difference of a tenth of a day may be luck.

## The code

| In site/src | What's there |
|-|-|
| rules/ | The timetable, each title's ledger, which keeps the rules, and the dispatcher |
| sim/ | The readers, clubs and vans, the county that they make up, and its figures |
| console.stet, focus.stet, forecast.stet | The page's state |
| map/, panels/, studies/ | The views |

The page uses Stet's look, icons, tabs, dialogs, toasts, tooltips, shortcuts, data table and
zoomable frame. It leaves extra/panes, since the map's shape sets the layout and a divider would only
shrink it, and the combobox, since a choice of ten fits a plain select. It leaves extra/sortable
because a line mustn't be reordered by hand. Stet has no part for charts.
