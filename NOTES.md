# Notes

## Open questions about the spec
None.

## Rules that must always hold
1. From the same state, a better grade never brings an item back sooner.
2. I never get two siblings in long-term review on the same day, whatever I set aside, bring back or
   bring forward.
3. I never get more than my daily limits, however long I've been away, and whatever I set aside,
   bring back or bring forward.
4. Only an item's own review, or bringing it forward, moves its due date, and bringing it forward
   never makes it later. So it keeps its true due date if it's postponed, or if I change my days off.
5. The items that are most overdue for their interval come first.
6. Nothing that's due is dropped: it's in the queue, it's postponed by rule 2 or 3, or it's in the
   list of items that are set aside.
7. An item that's set aside is never offered or reviewed, is always in that list, and keeps its
   schedule until I bring it back.
8. Nothing is set aside unless I ask, or it passes its last step at or over my lapse limit.
9. No review gives an item a long-term due date on one of my days off.
10. No save loads with an item's schedule replaced by a default.

In rules 2 and 3, a day is one of my dates, as `date_at` gives it, and they're counted from its log.
If I forget a day's log and then set my clock back to that day, it starts afresh.

## Other rules
- The daily limit counts the different items reviewed in a day, whether they're new, in learning or
  in long-term review. Repeating a step is free. A second limit says how many of them may be new.
- A forgotten item is in learning until it passes its steps. What counts is an item's stage when it's
  shown, so a new or learning item can share a day with a sibling.
- Learning steps go first in the queue, ahead of the most overdue reviews.
- `forget_logs_before` always keeps the newest log, whatever date it's given. A review under a clock
  that's years ahead stays the newest for years, and until then only the caller's date protects
  today's log.
- A new time zone or start of day may open another date at once, with whatever places and sibling
  turns that date has left. No date gets more than its own.
- A learning step ends with the day at the latest, so a 10-minute step at 23:55 is due at midnight.
- A long-term review is due from the start of its day. Nothing can be reviewed early, unless it's
  first brought forward.
- Any item that the rules allow can be reviewed, even if the queue gave its place to another.
- A long-term review changes the item's ease: -0.2 if failed, -0.15 if hard and +0.05 if easy,
  within 1.3 to 3. Learning steps don't change it, and failing one doesn't cut the interval again.
- Before an interval is multiplied, it gains a quarter of the days late if hard, or half if easy.
  At most 30 days late count, or as many as the interval if that's more. Fractions of a day are
  dropped, and easy aims for at least a day more than hard.
- A pass makes an interval at least a day longer, until it reaches the maximum. From there it can be
  nudged a little short of the maximum. With days off, it can count as reached six days sooner.
- Intervals of one or two days aren't nudged, and longer ones can move by at least a day. Of equally
  light days, the closest wins, and then the earlier. Hard and easy may land on the same day.
- Learning steps are ordered by due time. Equally overdue reviews go by the shorter interval. Other
  ties, and new items, go in the order they were added.
- A new item that doesn't fit in a day isn't listed as postponed, since it has no due date.
- A long-term review uses up the day for the item's group, even if the item is then removed or
  moved. It also uses up the day for each group that it's moved to, even if it leaves again. The
  deck has no clock, so a group that it leaves is added to every log of its long-term reviews.
- A group has one long-term review a day, so a large group with short intervals falls behind.
- Removing an item doesn't give its place in the day back. An id that's added again is a new item,
  but counts only once that day. If it had a long-term review, it uses up its new group's day too.
- If a limit is lowered below what the day has had, items that have a place can finish their steps.
- Each date has its own limits, so a clock that goes back finds that day as it left it. An item that
  was reviewed under a wrong clock keeps the due date that it got, unless it's brought forward.
- The time zone is a fixed offset, which the caller changes for daylight saving. Lowering the
  maximum interval doesn't move the due dates that are already set.
- An item on a step that the settings no longer have is treated as on the last one.
- Any text names a group, even an empty one. Only none means that an item has no siblings.
- A saved deck has to have its settings, items and logs, each item's stage and ease, and each log's
  four lists. A null counts as missing for those. A setting or any other field of an item that's
  missing takes its default, and an unknown field is ignored. So a deck from before there were lapses
  opens with none, with nothing set aside and with the lapse limit off, and one from before there
  were days off opens with none of those.
- Times outside the years 1 to 9899 are refused, so that every due date fits in the calendar.

Setting aside:
- Items are set aside and brought back by the list, at any stage. An unknown id refuses the whole
  call, a repeated one is fine, and an item that's already as asked is left exactly as it is.
- An item that's set aside gives no next step, takes no place, holds no sibling back and is ignored
  by nudges. It can still be regrouped or removed. Once back, it's as overdue as it really is.
- A place or a turn that it has used stays used. So if it has had a long-term review today, it still
  uses up the day for a group that it's moved to.
- Its review or preview is refused as set aside, even if it also isn't due or doesn't fit. Only a
  time that's off the calendar is reported ahead of that.
- The list has the most lapses first, and ties in the order of adding.

Bringing forward:
- Items are brought forward by the list. Each that's due later becomes due at once: a learning item
  at that time, and a long-term one on that date of mine, even if it's a day off. One that's new,
  already due or set aside is left exactly as it is.
- A time that's off the calendar, or else an unknown id, refuses the whole call. A repeated id is fine.
- The item keeps its interval, so its next pass grows that as if it had been waited out.
- One that has already been reviewed today still has its place, and can be reviewed again. But if that
  was a long-term review and it's in a group, it has used the group's turn, and waits for another day.

Lapses:
- Failing a long-term review adds a lapse, and failing a step doesn't. Three long-term passes in a
  row, hard or easy, put the count back to zero. Only a lapse breaks the row: time spent set aside
  doesn't.
- The lapse limit is a whole number from 1 up, or off, which is the default. Lapses are counted
  either way, and changing the limit sets nothing aside and brings nothing back.
- An item that passes its last step at or over the limit gets its usual interval and due date, and is
  then set aside as stubborn. `review` and `preview` return that due date. An item that's over the
  limit in long-term review carries on until it's next forgotten and relearned.
- Bringing back a stubborn item puts its count to zero. One that was set aside by hand keeps it.

Days off:
- Any days of the week can be off, short of all seven, and none is by default. A weekday is that of
  my own date, by my time zone and start of day.
- A nudge passes over my days off, and chooses among the working days in its range as usual. That
  range still stops at the maximum interval.
- With any day off and a maximum of 14 or more, an interval of at least the maximum less six has
  reached the maximum, as has one that's over a lowered maximum. Hard and easy then give the same
  date, from the seven intervals that end at the maximum, even if that's shorter. The last learning
  step is nudged as usual, whatever its interval.
- If the range has no working day, or the interval is too short to be nudged, the item gets the
  interval that it would with no days off. Only its due date moves, to the last working day before,
  however busy that is, and even if a sibling is due then. Days late count from the date it's given.
- A due date never moves to today or earlier, which would bring a pass back sooner than a failure
  (rule 1). It then goes to the first working day after, even if that's further off than my maximum
  interval (rule 9). So with weekends off, an item that's learned on Friday is due on Monday.
- Learning steps aren't moved. On a day off, the queue, the limits and reviews work as on any other.
