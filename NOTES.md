# Notes

## Open questions about the spec
- **What does the daily limit count?** Here it counts the different items reviewed in a day, whether
  they're new, in learning or in long-term review. Repeating a learning step on the same day is
  free. A second limit says how many of those items may be new.
- **Is a forgotten item still "in long-term review"?** Here it isn't: it's back in the learning
  steps until it passes them. What counts is an item's stage when it's shown, so a new or learning
  item can share a day with a sibling.
- **Where do learning steps go in "most overdue for their interval"?** They have no interval of days
  yet, and lose their point if they wait behind a backlog, so here they go first.
- **May a caller forget today's log?** That would reset the day's limits and sibling turns, so here
  `forget_logs_before` always keeps the newest log, whatever date it's given. The deck has no clock,
  so it can't protect a day that the clock goes back to after a review on a later one. One review
  under a clock that's years ahead stays the newest log for years, and until then only the caller's
  date protects today's. The alternative is to save which dates were forgotten and refuse reviews on
  them, which would cost the user the rest of such a day.
- **Should a new time zone or start of day be able to open another day at once?** Here it can. If I
  fill my limit at 01:00 and then move the start of the day to 04:00, it's yesterday, and I get
  whatever places and sibling turns yesterday didn't use. No date gets more than its own. The
  alternative is to save each review's time and count the days again, but then daylight saving could
  move last night's session into today, and leave today with no places.

## Rules that must always hold
1. From the same state, a better grade never brings an item back sooner.
2. I never get two siblings in long-term review on the same day.
3. I never get more than my daily limits, however long I've been away.
4. An item that's postponed keeps its true due date.
5. The items that are most overdue for their interval come first.
6. Nothing that's due is dropped: it's in the queue, or it's postponed by rule 2 or 3.

In rules 2 and 3, a day is one of my dates, as `date_at` gives it, and they're counted from its log.
If I forget a day's log and then set my clock back to that day, it starts afresh.

## Other rules
- A learning step ends with the day at the latest, so a 10-minute step at 23:55 is due at midnight.
- A long-term review is due from the start of its day. Nothing can be reviewed early.
- Any item that the rules allow can be reviewed, even if the queue gave its place to another.
- A long-term review changes the item's ease: -0.2 if failed, -0.15 if hard and +0.05 if easy,
  within 1.3 to 3. Learning steps don't change it, and failing one doesn't cut the interval again.
- Before an interval is multiplied, it gains a quarter of the days late if hard, or half if easy.
  Fractions of a day are dropped, and easy aims for at least a day more than hard.
- A pass makes an interval at least a day longer, until it reaches the maximum. From there it can be
  nudged a little short of the maximum.
- Intervals of one or two days aren't nudged, and longer ones can move by at least a day. Of equally
  light days, the closest wins, and then the earlier. Hard and easy may land on the same day.
- Learning steps are ordered by due time. Equally overdue reviews go by the shorter interval. Other
  ties, and new items, go in the order they were added.
- A new item that doesn't fit in a day isn't listed as postponed, since it has no due date.
- A long-term review uses up the day for the item's group, even if the item is then removed or
  moved. It also uses up the day for each group that it's moved to, even if it leaves again. The
  deck has no clock, so a group that it leaves is added to every log of its long-term reviews.
- A group has one long-term review a day, so a large group with short intervals falls behind.
- Removing an item doesn't give its place in the day back. An id that's added again is a new item,
  but counts only once that day. If it had a long-term review, it uses up its new group's day too.
- If a limit is lowered below what the day has had, items that have a place can finish their steps.
- Each date has its own limits, so a clock that goes back finds that day as it left it. An item that
  was reviewed under a wrong clock keeps the due date that it got, unless it's removed and added.
- The time zone is a fixed offset, which the caller changes for daylight saving. Lowering the
  maximum interval doesn't move the due dates that are already set.
- An item on a step that the settings no longer have is treated as on the last one.
- Any text names a group, even an empty one. Only none means that an item has no siblings.
- A saved deck has to have its settings, items and logs. Within those, a setting, a log's list or an
  item's stage, ease or group that's missing takes its default, and an unknown field is ignored.
- Times outside the years 1 to 9899 are refused, so that every due date fits in the calendar.
