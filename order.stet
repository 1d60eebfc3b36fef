// Decides which items come first in a day.

import ./config { Days, Now }
import ./item { Item }

// Two different fractions of intervals differ by at least 1 / 36,500², which is more than one part
// in this many. So ranking by these parts is exact.
const parts_per_interval = 1 << 31

// Returns the ids of the items that are new or due and aren't set aside, with the most urgent
// first. Items that tie stay in the order in which they were added.
internal fn most_urgent_first(items: Map<Text, Item>, now: Now) -> List<Text> {
  claim every id in result { items.has(id) and items[id].awaits_review(now) }
  claim every id, item in items {
    if item.awaits_review(now) { result.has(id) }
  }

  claim is_in_order(result, items, now) and has_no_repeats(result)

  var ids =
    items.filter_map((id, item) => if item.awaits_review(now) { some(copy id) } else { none })
  ids.sort_by(id => rank(items[id], now))
  prove every j in 0..ids.size {
    every i in 0..j { may_precede(items[ids[i]], items[ids[j]], now) }
  } by {
    rank_is_exact(items[ids[i]], items[ids[j]], now)
  }

  ids
}

fn rank(item: Item, now: Now) -> (Int, Int, Int) {
  match item.stage {
    :learning(learning) => (0, learning.due.micros(), 0)
    :long_term(long_term) => {
      days_late = now.day - long_term.due.day_number()
      (1, -(days_late * parts_per_interval / long_term.interval), long_term.interval)
    }
    :new => (2, 0, 0)
  }
}

internal spec fn is_in_order(ids: [Text], items: Map<Text, Item>, now: Now) -> Bool {
  (every id in ids { items.has(id) }) and every j in 0..ids.size {
    every i in 0..j { may_precede(items[ids[i]], items[ids[j]], now) }
  }
}

internal spec fn has_no_repeats(ids: [Text]) -> Bool { ids.all_distinct(id => id) }

// Learning steps come first and new items last. Between them, the long-term reviews go by days late
// divided by interval, from the highest.
internal spec fn may_precede(first: Item, second: Item, now: Now) -> Bool {
  match (first.stage, second.stage) {
    (:learning(a), :learning(b)) => a.due <= b.due
    (:long_term(a), :long_term(b)) =>
      (now.day - a.due.day_number()) * b.interval >= (now.day - b.due.day_number()) * a.interval
    (:learning(_), _) | (_, :new) => true
    else => false
  }
}

proof fn rank_is_exact(first: Item, second: Item, now: Now) {
  require first.awaits_review(now), second.awaits_review(now), rank(first, now) <= rank(second, now)
  claim may_precede(first, second, now)

  if first.stage is :long_term(a) and second.stage is :long_term(b) {
    parts_are_exact(
      now.day - a.due.day_number(),
      a.interval,
      now.day - b.due.day_number(),
      b.interval,
    )
  }
}

proof fn parts_are_exact(a_late: Int, a: Days, b_late: Int, b: Days) {
  require a_late >= 0, b_late >= 0
  require a_late * parts_per_interval / a >= b_late * parts_per_interval / b
  claim a_late * b >= b_late * a

  spec parts = b_late * parts_per_interval / b
  prove a_late * parts_per_interval >= parts * a
  prove b_late * parts_per_interval < (parts + 1) * b

  // Rounding down loses less than a part, and the fractions can't differ by as little as that.
  prove a * b < parts_per_interval
}
