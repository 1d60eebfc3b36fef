# Reviews

## 2027-01-07, at fa561fa: no bug found

### What I tried
All of it went through a separate program that adds the package, as a user's would.
- A separate model of the rules in README.md and NOTES.md, over about 350,000 reviews, 200,000 of
  them long-term. It mixed none to six days off, maximum intervals from 1 day up, limits from 0,
  extreme time zones, the last microsecond of a day, clocks that go back, regrouping, setting aside,
  reloads, and ids that are empty or have quotes, NUL or emoji. Every queue, preview and due time
  agreed, ties included, and no better grade came sooner.
- The first and last allowed days, and the largest settings, through a save and a load. A save that's
  cut short at any byte, or has a repeated id or an unknown weekday, is refused.
- 100,000 items, in pairs and all in one group, with ten years of full logs. A review took about
  3 ms, and no call took over half a second.
- README.md's three examples, its `.of` checks and the demo. The one panic that it names happens as
  it says, and takes a save that's been edited.

### Gaps for the owner to decide
I saw each of these. All but the last are as README.md or NOTES.md says. Dates are in March 2027.
1. **One review under a wrong clock hides an item until that time comes.** Grade an item easy on its
   last step with the clock a year ahead, and then correct the clock. It's in no list until March
   2028, and can't be reviewed. The only way back is to remove it and add it, which loses its
   schedule.
2. **The maximum interval doesn't bound the time between checks.** That matters to someone who has to
   recheck records every so many days.
   - With a maximum of 1 and weekends off, an item that's learned on Friday the 5th is due on the 8th.
     With a maximum of 3 and only Mondays working, one that's learned on the 1st is due on the 8th.
   - An item that's 500 days off stays there when the maximum is lowered to 30, and can't be reviewed
     early.
3. **Some damaged saves load without a word.** An item whose `stage` is misspelled loads as new, and
   the next save loses its schedule for good. A day's log that's emptied to `{}` gives that day's
   places again.
4. **A date that's moved off a day off can land on a sibling's.** With weekends off, siblings a and b
   are learned on the 3rd and the 4th, and a is graded hard on the 4th. Both are due on Friday the
   5th, so a is postponed into the weekend, and is late by Monday.
5. **A large group falls behind.** Of 20 siblings that are learned on one day, and all due the next,
   the last is offered 19 days late, though each of those days has 199 places to spare.
6. **A day can have more than its limit.** With a daily limit of 1, each of these gets a second item:
   - Review at 01:00, and then move the start of the day to 04:00. (You've accepted this.)
   - Review, and forget last week's logs after another review with the clock a year ahead. Then
     correct the clock. (You've accepted this too.)
   - Remove the reviewed item, and add another under the same id. This can be repeated.
7. **The order of adding is saved only as the order of a JSON object's keys.** README.md says to store
   a save "wherever you like", but some stores and tools sort keys. Add "lesson 9", "lesson 10" and
   "intro", with a new limit of 2: the two lessons are ready. Load the same save with its keys sorted,
   and "intro" and "lesson 10" are. Storing the text as it is avoids this.

### What's called proved
The claims take each weekday's name from the order of `Weekday`, as the code does. In a copy with
`sunday` listed first, which puts every day off on the wrong day, all 105 claims were still proved,
and 11 tests failed. So that part of the rule for days off is only tested.
