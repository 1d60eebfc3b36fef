// Builds the day's queue.

import ./config { Now, Settings }
import ./item { Item }
import ./order { is_in_order, most_urgent_first }

pub data Queue {
  // The ids of the items to review now, with the most urgent first.
  ready: List<Text>,
  // When the next learning step comes due, if there's one still to come today.
  next_step: Moment?,
}

internal fn build(items: Map<Text, Item>, now: Now, settings: Settings) -> Queue {
  claim is_in_order(result.ready, items, now)

  Queue { ready: most_urgent_first(items, now), next_step: next_step(items, now, settings) }
}

fn next_step(items: Map<Text, Item>, now: Now, settings: Settings) -> Moment? {
  tomorrow = settings.start_of(now.day + 1)
  items
    .filter_map((_, item) => match item.stage {
      :learning(learning) if now.moment < learning.due < tomorrow => some(learning.due)
      else => none
    })
    .min()
}
