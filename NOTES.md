# Notes

## Open questions about the spec
- **What does the daily limit count?** Here it counts the different items reviewed in a day, whether
  they're new, in learning or in long-term review. Repeating a learning step on the same day is
  free. A second limit says how many of those items may be new.
- **Is a forgotten item still "in long-term review"?** Here it isn't: it's back in the learning
  steps until it passes them. What counts is an item's stage when it's shown, so a new or learning
  item can share a day with a sibling.
- **Where do learning steps go in "most overdue for their interval"?** They have no interval of days
  yet, and lose their point if they wait behind a backlog, so here they go first.

## Rules that must always hold
1. From the same state, a better grade never brings an item back sooner.
2. I never get two siblings in long-term review on the same day.
3. I never get more than my daily limits, however long I've been away.
4. An item that's postponed keeps its true due date.
5. The items that are most overdue for their interval come first.
6. Nothing that's due is dropped: it's in the queue, or it's postponed by rule 2 or 3.
