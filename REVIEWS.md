# Reviews

## 2027-01-07, at fa561fa: no bug found

### What I tried
All of it went through a separate program that adds the package, as a user's would.
- A separate model of the rules in README.md and NOTES.md, over about 350,000 reviews, 200,000 of
  them long-term. It mixed none to six days off, maximum intervals from 1 day up, limits from 0,
  extreme time zones, the last microsecond of a day, clocks that go back, regrouping, setting aside,
  reloads, and ids that are empty or have quotes, NUL or emoji. Every queue, preview and due time
  agreed, ties included, and no better grade came sooner.
- The first and last allowed days, and the largest settings, through a save and a load. A save that's
  cut short at any byte, or has a repeated id or an unknown weekday, is refused.
- 100,000 items, in pairs and all in one group, with ten years of full logs. A review took about
  3 ms, and no call took over half a second.
- README.md's three examples, its `.of` checks and the demo. The one panic that it names happens as
  it says, and takes a save that's been edited.

### Gaps for the owner to decide
I saw each of these. All but the last are as README.md or NOTES.md says. Dates are in March 2027.
1. **One review under a wrong clock hides an item until that time comes.** Grade an item easy on its
   last step with the clock a year ahead, and then correct the clock. It's in no list until March
   2028, and can't be reviewed. The only way back is to remove it and add it, which loses its
   schedule.
2. **The maximum interval doesn't bound the time between checks.** That matters to someone who has to
   recheck records every so many days.
   - With a maximum of 1 and weekends off, an item that's learned on Friday the 5th is due on the 8th.
     With a maximum of 3 and only Mondays working, one that's learned on the 1st is due on the 8th.
   - An item that's 500 days off stays there when the maximum is lowered to 30, and can't be reviewed
     early.
3. **Some damaged saves load without a word.** An item whose `stage` is misspelled loads as new, and
   the next save loses its schedule for good. A day's log that's emptied to `{}` gives that day's
   places again.
4. **A date that's moved off a day off can land on a sibling's.** With weekends off, siblings a and b
   are learned on the 3rd and the 4th, and a is graded hard on the 4th. Both are due on Friday the
   5th, so a is postponed into the weekend, and is late by Monday.
5. **A large group falls behind.** Of 20 siblings that are learned on one day, and all due the next,
   the last is offered 19 days late, though each of those days has 199 places to spare.
6. **A day can have more than its limit.** With a daily limit of 1, each of these gets a second item:
   - Review at 01:00, and then move the start of the day to 04:00. (You've accepted this.)
   - Review, and forget last week's logs after another review with the clock a year ahead. Then
     correct the clock. (You've accepted this too.)
   - Remove the reviewed item, and add another under the same id. This can be repeated.
7. **The order of adding is saved only as the order of a JSON object's keys.** README.md says to store
   a save "wherever you like", but some stores and tools sort keys. Add "lesson 9", "lesson 10" and
   "intro", with a new limit of 2: the two lessons are ready. Load the same save with its keys sorted,
   and "intro" and "lesson 10" are. Storing the text as it is avoids this.

### What's called proved
The claims take each weekday's name from the order of `Weekday`, as the code does. In a copy with
`sunday` listed first, which puts every day off on the wrong day, all 105 claims were still proved,
and 11 tests failed. So that part of the rule for days off is only tested.

## 2027-01-07, at 807aa38: no bug found
The review above checked single answers against the rules. This one looked at what the rules add up
to over years, and at other versions and targets. It didn't check what README.md calls proved.

### What I tried
All of it went through separate programs that add the package.
- The package as it was before lapses (1f15cc1) and before days off (31bd231), against today's, over
  about 360,000 reviews. Every queue, preview and due time agreed, also when today's version took over
  an older one's save halfway through.
- JavaScript and Wasm builds, against a native one, over about 20,000 reviews with days off, lapses
  and reloads, at dates before 1970 and thousands of years ahead. Answers and saves were the same.
- A caller's `stet release`, a deck inside the caller's own saved type, a whole save used as an id,
  and the first and last `Moment`, which are refused.
- One to five years of weekday work, with maximum intervals from 7 to 90 days, and with none set.
- Up to 20,000 reviews in one day, each item in its own group. That took 17 s, and grows with the
  square of the count. Regrouping them all took 6 ms, and removing them one at a time 3 s.

### More gaps for the owner to decide
I saw each of these, and in each the program follows README.md, NOTES.md and the ticket. The first
matters most, since it brings back the crowding that days off were meant to end.

8. **With weekends off and a maximum of 30 days, every record ends up on a Thursday or a Friday.**
   Add 500 items with no group. From 2027-03-01, grade all that's ready easy, Monday to Friday. From
   November 2027 to the end of a five-year run, no Monday, Tuesday or Wednesday has a review. These
   are the second year's mean long-term reviews:

   | Items | Maximum | Days off | Mon | Tue | Wed | Thu | Fri |
   |-|-|-|-|-|-|-|-|
   | 500 | 30 | none set | 46 | 17 | 17 | 17 | 17 |
   | 500 | 30 | weekend | 0 | 0 | 0 | 53 | 71 |
   | 500 | 28 | weekend | 25 | 24 | 24 | 25 | 25 |
   | 2,000 | 30 | none set | 185 | 69 | 69 | 69 | 69 |
   | 2,000 | 30 | weekend | 39 | 24 | 50 | 178 | 200 |

   With 2,000 items, the setting fills Fridays to the daily limit and records are postponed, where
   without it none is. With a tenth of the grades failed and a tenth hard, 500 items averaged 21, 22,
   26, 49 and 53 in their first year. Maximums of 10, 31 and 45 are uneven too, while 14, 21, 28 and
   90 are level. Each date is the one that the rules ask for, so a cure means changing a rule.
9. **One review under a clock that's behind can put an item off for decades.** Gap 1 has a clock
   that's ahead. Learn an item while the clock says 1970-01-01, as after a flat battery, and correct
   it to 2027-03-01. Hard then makes it due in 2044, and easy in 2098.
10. **The shakiest items get long intervals from time spent set aside.** An item with an interval of
    1 is set aside as stubborn on 2027-03-02, and brought back a year later. One grade of hard puts
    it off for 110 days, and easy for 420.
11. **Failing steps never counts against an item.**
    - One with an interval of 968 is failed on 30 days in a row, and then passes its two steps. It
      has one lapse, and is next due in 242 days.
    - One that's never learned never becomes stubborn, and takes a place first every day. With a
      daily limit of 2 and a lapse limit of 1, two such items kept a due record out for 100 days.
12. **An older version erases newer fields without a word.** The version at 1f15cc1 loads a save that
    has days off, a lapse limit, lapses and an item that's set aside, and saves it again with none of
    them. That matters after a rollback, or if two devices share a deck. README.md's `json.decode`
    will do the same to fields that are added later.
