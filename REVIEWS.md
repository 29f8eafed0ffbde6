# Reviews

## January 9, 2027, of 3a50b61

I read the rules, the county and the views. In the simulated county I tried each possible rush
against no rush: for two years at three limits, for half a year on 72 plans, in pairs, and with
sets ordered and called off. In Chromium I tried double clicks, shortcuts in fields and dialogs,
full storage, a second tab, a phone's width, and thirty sets of twelve for one title over ten weeks.

Each case below was seen in Chromium. It begins on a new page with the usual plan, paused at 8 am on
January 4.

### Bug: a rush sends away the copy that its reader would have had at once

1. Skip eight weeks and two days, to Wednesday, March 3.
2. Order 2 copies of Passing at Gull Point, for a meeting in 3 days.
3. In the line for Passing, rush place 15, Cal Young, who collects at Central.
4. Call off Passing for Harbor Readers.

**Right:** Cal gets #10, which is at Central, that same hour. The ticket says to get a rushed reader
a copy as early as you can, ahead of those who asked before. Leave out step 3 and he does get it,
within the limit, and the new club still has both its copies.

**Seen:** #10 goes by van to Dara Quinn at Millbrook, who isn't rushed. Cal is promised #6, due on
Monday, March 8, so the rush costs him five days. The club is no better off, and the log gives no
reason. README.md warns that a rush can "prevent a chain of swaps", but nobody swaps here, with the
rush or without.

It's rare: 22 of about 400,000 tries that began by ordering a set. It also happens on February 2,
with Walden: order 2 at Highmoor for the next day, rush place 14, and call off The Lamplighters.

### For the owner to decide

- **A rush can use up the pass that its own reader needs later.** Skip to January 14, rush place 12
  for Jane Eyre, and run five hours. At noon Eli Costa is promised #2, due on January 21. At 1 pm
  #14 is returned at his own branch, and the limit now sends it to Hana Frost. Unrushed, he has #14
  on his shelf at 1 pm. Of 3,700 rushes over half a year, 1,950 brought a copy sooner, and 78 later.
- **A rush can stop a swap that a club in its last week needs,** as README.md says. Skip to January
  30, order 2 of Passing at Fernhill for the next day, rush place 10, and cancel place 1. The club
  gets nothing by that. Unrushed, a nearby reader swaps, and the club gets #9 at once.
- **It can stop a swap that its own reader needs,** too. Skip to August 26, rush place 10 for
  Dracula, and cancel place 3. Farah Hale's copy is due on August 30. Unrushed, she has one at once.
- **The limit on passing over often stops a rush.** On the usual plan it did for about a third of
  the times that a copy came free. The row still just says "Rushed", and only the log tells why.
- **With two marks, the log can leave out the rush that won a copy.** Rush places 7 and 5 for My
  Ántonia, and run to 5 pm. #12 goes to place 5 with no reason given, though without that reader's
  mark it goes to place 7. The log compares only with nobody rushed, as README.md says.
- **Applying the old van days again doesn't give a club its copy back,** as README.md says. On
  January 11, apply a Coast van on Thursday alone, and then the usual plan. Harbor Readers go from
  "1 on the way" to "1 still to find". Nothing warns of that before Apply.

## January 9, 2027, of 8a536c8

The review above was mostly of rushes, so I looked at club sets, the studies and the page around
them. In the simulated county I ordered a set of each title at each branch on each of 70 days, tried
two sets for one title in both orders, and made random changes in 1,000 runs of 200 days, with no
panic. In Chromium I tried every study, quick changes to the draft during one, the table of copies,
the zoomed map, Back and Forward, blocked storage and workers, odd names and numbers, small windows,
and ten years of skipping.

Each case below was seen in Chromium. It begins on a new page with the usual plan, paused at 8 am on
January 4.

### Bug: a set falls short because its club swaps a copy that was already in time

1. Skip two weeks and six days, to Sunday, January 24.
2. Order 3 copies of Passing at Fernhill, for a meeting in 9 days, on February 2.
3. Go on to 10 am on Friday, January 29. The club has "1 arrived, 1 on the way, 1 still to find".
   The one on the way is #1, due on February 1.
4. Go on an hour. #9 is returned at Fernhill.

**Right:** #9 goes to the member who has no copy, and the set is complete. SPEC.md says to gather
sets by their meeting dates, and the club is in its last week. #9 would help nobody ahead of the
club, so that passes nobody over. Having a copy before February 1 is no use to the other member,
since the copies are held until the meeting.

**Seen:** #9 is promised to the club "in place of #1". Then #1 goes to Bea Voss, who already had a
copy coming, and the log says that the limit forbids a jump. Her old copy goes to Raj Diaz, who is
behind the club. The club still has 1 to find, and on February 2 it's "1 copy short". README.md says
that the limit can leave a set short, but here the club needed no jump until it gave up its own copy.

It's rare: 8 of 91,000 sets of twelve had one copy fewer than when the member with no copy was served
first, in a scratch copy. It also happens with 3 of My Ántonia at Old Quay, ordered on January 4 for
7 days ahead, at 5 pm on January 7.

### For the owner to decide

- **A club can go without while there are copies enough for it and the club ahead.** Order 2 of
  Ulysses at Fernhill for 7 days ahead, and then 2 more there for 2 days ahead. The first takes the
  copies that could come in two days, and the second gets none, while 8 stay free. Ordered the
  other way round, both sets are complete. README.md says that the first in line comes first.
- **A club can jump for a far copy while one at its own branch is sent away,** as README.md allows.
  Skip to January 21, order 3 of Emma at Millbrook for 7 days ahead, and go on to 5 pm the next day.
  #10 is returned at Millbrook, and #5 at Gull Point. The club gets #5 by van. Gus Gill, whom #5
  would have reached on January 25, gets #10 by van on February 1.
- **A shorter pickup period ends a hold that Line had dated,** as README.md says. Amir Ellis has My
  Ántonia "held until Sun, Jan 10". Apply a period of 3 days, and at 9 am he loses his request. The
  log says that he "didn't come". Nothing warns of that before Apply.
- **The log shows only its newest 60 entries, and doesn't say so.** Skip a week, and Everything goes
  back only to January 8. An older decision can be read only by following its copy, unless it's
  among the last 60 highlights.
- **Start over doesn't ask first.** It's beside Close in "How it works", and one click drops every
  request, set and mark that was added. Calling off a single set does ask.
- **At 400% zoom, a draft hides the page.** In a window of 320 by 256, change one van's days and two
  sliders. The header and the draft's bar leave 6 pixels between them. A phone 360 wide is fine.
