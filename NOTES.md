# Notes

## Open questions about the spec
None.

## Rules that must always hold
1. From the same state, a better grade never brings an item back sooner.
2. I never get two siblings in long-term review on the same day, whatever I set aside, bring back or
   bring forward.
3. I never get more than my daily limits, however long I've been away, and whatever I set aside,
   bring back or bring forward.
4. Only an item's own review, or bringing it forward, moves its due date, and bringing it forward
   never makes it later. So it keeps its true due date if it's postponed, or if I change my days off.
5. The items that are most overdue for their interval come first.
6. Nothing that's due is dropped: it's in the queue, it's postponed by rule 2 or 3, or it's in the
   list of items that are set aside.
7. An item that's set aside is never offered or reviewed, is always in that list, and keeps its
   schedule until I bring it back.
8. Nothing is set aside unless I ask, or it passes its last step at or over my lapse limit.
9. No review gives an item a long-term due date on one of my days off.
10. No save loads with an item's schedule replaced by a default.

In rules 2 and 3, a day is one of my dates, as `date_at` gives it, and they're counted from its log.
If I forget a day's log and then set my clock back to that day, it starts afresh.

## Other rules
Steps and intervals:
- A learning step ends with the day at the latest, so a 10-minute step at 23:55 is due at midnight. An
  item on a step that the settings no longer have is treated as on the last one.
- A long-term review is due from the start of its day.
- A long-term review changes the item's ease: -0.2 if failed, -0.15 if hard and +0.05 if easy, within
  1.3 to 3. Learning steps don't change it, and failing one doesn't cut the interval again.
- Before an interval is multiplied, it gains a quarter of the days late that count if hard, or half if
  easy. Fractions of a day are dropped, and easy aims for at least a day more than hard.
- Outside the maximum's last week, a pass makes an interval that's under the maximum at least a day
  longer. One that's at or over the maximum can be nudged a little short of it.
- Intervals of one or two days aren't nudged, and longer ones can move by at least a day, but never
  past the maximum. Of equally light days, the closest wins, and then the earlier. Hard and easy may
  land on the same day.

The queue, limits and siblings:
- Learning steps are ordered by due time. Equally overdue reviews go by the shorter interval. Other
  ties, and new items, go in the order they were added. The order goes by all the days late, even
  those that a pass won't count.
- A new item that doesn't fit in a day isn't listed as postponed, since it has no due date.
- Any item that the rules allow can be reviewed, even if the queue gave its place to another.
- The daily limit counts an item at any stage, even one whose steps were left from an earlier day. If
  it's lowered below what the day has had, items that have a place can finish their steps.
- Removing an item doesn't give its place back. An id that's added again is a new item, and if it had
  a long-term review that day, it uses up its new group's turn too.
- What counts for siblings is an item's stage when it's shown. So a new or learning item, even one
  that's being relearned, can share a day with a sibling.
- A long-term review uses up its group's turn, even if the item is then removed, moved or set aside. It
  also uses up the turn of each group that it's moved to that day, even if it leaves again. The deck has
  no clock, so a group that it leaves is added to every log of its long-term reviews.
- A large group with short intervals falls behind, however much room its days have.
- Any text names a group, even an empty one. Only none means that an item has no siblings.
- Of several reasons to refuse a review or a preview, the first of these is given: the time is off the
  calendar, the id is unknown, it's set aside, it isn't due, a sibling, the daily limit, the new limit.

Clocks, logs and saves:
- The time zone is a fixed offset, which the caller changes for daylight saving.
- A clock that goes back finds that day's log as it left it.
- A review under a clock that's years ahead leaves the newest log for years, and until then only the
  date that's given to `forget_logs_before` protects today's.
- A save has to have its settings, items and logs. A null counts as missing for those, and for a stage,
  an ease or a log's list. An unknown field is ignored.

Setting aside, lapses and bringing forward:
- Items can be set aside at any stage, and then still be regrouped or removed. Setting one aside or
  bringing it back leaves it exactly as it is if it's already as asked.
- Failing a step isn't a lapse. Only a lapse breaks a row of passes, and time spent set aside doesn't.
- Lapses are counted even with no lapse limit, and changing the limit sets nothing aside and brings
  nothing back. An item that's over it in long-term review carries on until it's next relearned.
- A learning item is brought forward to the time that's given, and a long-term one to that date of
  mine. A time that's off the calendar is refused ahead of an unknown id, and with no ids too.
- A grouped item that's brought forward after its long-term review has used its group's turn, and
  waits for another day.

Days off:
- A weekday is that of my own date, by my time zone and start of day.
- In the maximum's last week, hard and easy give the same date, and of equally light days the closest
  to the maximum wins. The last learning step is nudged as usual, whatever its interval.
- A due date that moves off a day off takes the working day however busy that is, and even if a sibling
  is due then. Days late count from the date that the item is given.
