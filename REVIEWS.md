# Reviews

## January 9, 2027, of 3a50b61

I read the rules, the county and the views. In the simulated county I tried each possible rush
against no rush: for two years at three limits, for half a year on 72 plans, in pairs, and with
sets ordered and called off. In Chromium I tried double clicks, shortcuts in fields and dialogs,
full storage, a second tab, a phone's width, and thirty sets of twelve for one title over ten weeks.

Each case below was seen in Chromium. It begins on a new page with the usual plan, paused at 8 am on
January 4.

### Bug: a rush sends away the copy that its reader would have had at once

1. Skip eight weeks and two days, to Wednesday, March 3.
2. Order 2 copies of Passing at Gull Point, for a meeting in 3 days.
3. In the line for Passing, rush place 15, Cal Young, who collects at Central.
4. Call off Passing for Harbor Readers.

**Right:** Cal gets #10, which is at Central, that same hour. The ticket says to get a rushed reader
a copy as early as you can, ahead of those who asked before. Leave out step 3 and he does get it,
within the limit, and the new club still has both its copies.

**Seen:** #10 goes by van to Dara Quinn at Millbrook, who isn't rushed. Cal is promised #6, due on
Monday, March 8, so the rush costs him five days. The club is no better off, and the log gives no
reason. README.md warns that a rush can "prevent a chain of swaps", but nobody swaps here, with the
rush or without.

It's rare: 22 of about 400,000 tries that began by ordering a set. It also happens on February 2,
with Walden: order 2 at Highmoor for the next day, rush place 14, and call off The Lamplighters.

### For the owner to decide

- **A rush can use up the pass that its own reader needs later.** Skip to January 14, rush place 12
  for Jane Eyre, and run five hours. At noon Eli Costa is promised #2, due on January 21. At 1 pm
  #14 is returned at his own branch, and the limit now sends it to Hana Frost. Unrushed, he has #14
  on his shelf at 1 pm. Of 3,700 rushes over half a year, 1,950 brought a copy sooner, and 78 later.
- **A rush can stop a swap that a club in its last week needs,** as README.md says. Skip to January
  30, order 2 of Passing at Fernhill for the next day, rush place 10, and cancel place 1. The club
  gets nothing by that. Unrushed, a nearby reader swaps, and the club gets #9 at once.
- **It can stop a swap that its own reader needs,** too. Skip to August 26, rush place 10 for
  Dracula, and cancel place 3. Farah Hale's copy is due on August 30. Unrushed, she has one at once.
- **The limit on passing over often stops a rush.** On the usual plan it did for about a third of
  the times that a copy came free. The row still just says "Rushed", and only the log tells why.
- **With two marks, the log can leave out the rush that won a copy.** Rush places 7 and 5 for My
  Ántonia, and run to 5 pm. #12 goes to place 5 with no reason given, though without that reader's
  mark it goes to place 7. The log compares only with nobody rushed, as README.md says.
- **Applying the old van days again doesn't give a club its copy back,** as README.md says. On
  January 11, apply a Coast van on Thursday alone, and then the usual plan. Harbor Readers go from
  "1 on the way" to "1 still to find". Nothing warns of that before Apply.
