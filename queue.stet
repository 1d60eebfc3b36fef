// Builds the day's queue.

import ./allowance { Allowance, DayLog }
import ./config { Now, Settings }
import ./item { Item }
import ./order { has_no_repeats, is_in_order, may_precede, most_urgent_first }

pub data Queue {
  // The ids of the items to review now, with the most urgent first.
  ready: List<Text>,
  // The ids of the items that are due but have to wait for another day, in the same order.
  postponed: List<Text>,
  // When the next learning step comes due, if there's one still to come today.
  next_step: Moment?,
}

internal fn build(items: Map<Text, Item>, log: DayLog, now: Now, settings: Settings) -> Queue {
  claim is_right(result, items, log, now, settings)

  var allowance = Allowance.after(log, items, settings)
  var ready = List<Text>()
  var postponed = List<Text>()
  waiting = most_urgent_first(items, now)
  for at, id in waiting {
    invariant is_in_order(ready, items, now)
    invariant every earlier in ready {
      every later in at..waiting.size { may_precede(items[earlier], items[waiting[later]], now) }
    }

    invariant is_in_order(postponed, items, now)
    invariant every earlier in postponed {
      every later in at..waiting.size { may_precede(items[earlier], items[waiting[later]], now) }
    }

    invariant every held in postponed {
      items[held].awaits_review(now) and items[held].stage is not :new
    }

    invariant lists_each_once(ready, postponed)
    invariant every later in at..waiting.size {
      not ready.has(waiting[later]) and not postponed.has(waiting[later])
    }

    invariant keeps_siblings_apart(ready, items, log)
    invariant every group: Text {
      if log.has_used(group, items) { allowance.used_groups.has(group) }
    }

    invariant every earlier in ready {
      if items[earlier].exclusive_group() is some(group) { allowance.used_groups.has(group) }
    }

    invariant identical(allowance.log, log) and fits_limits(ready, items, log, settings)
    invariant allowance.places == settings.daily_limit - log.reviewed.size - first_today(ready, log)
    invariant allowance.new_places
      == settings.new_limit - log.new.size - new_today(ready, items, log)

    invariant every earlier in ready {
      items[earlier].awaits_review(now) and log.allows(earlier, items[earlier], items, settings)
    }

    invariant every done in 0..at {
      items[waiting[done]].stage is :new or ready.has(waiting[done]) or postponed.has(waiting[done])
    }

    invariant every group in allowance.used_groups { is_used(group, ready, items, log) }
    invariant every done in waiting[..at] {
      ready.has(done) or has_to_wait(done, ready, items, log, now, settings)
    }

    item = items[id]
    if allowance.refusal(id, item) is none {
      allowance.reserve(id, item)
      ready.push(id)
    } else if item.stage is not :new {
      postponed.push(id)
    }
  }

  Queue { ready, postponed, next_step: next_step(items, now, settings) }
}

fn next_step(items: Map<Text, Item>, now: Now, settings: Settings) -> Moment? {
  claim is_next_step(result, items, now, settings)

  tomorrow = settings.start_of(now.day + 1)
  items
    .filter_map((_, item) => match item.stage {
      :learning(learning) if item.set_aside is none and now.moment < learning.due < tomorrow =>
        some(learning.due)
      else => none
    })
    .min()
}

// All that's claimed of a queue.
internal spec fn is_right(
  queue: Queue,
  items: Map<Text, Item>,
  log: DayLog,
  now: Now,
  settings: Settings,
) -> Bool {
  is_in_order(queue.ready, items, now)
    and is_in_order(queue.postponed, items, now)
    and lists_each_once(queue.ready, queue.postponed)
    and is_next_step(queue.next_step, items, now, settings)
    and (every id in queue.postponed {
      items[id].awaits_review(now) and items[id].stage is not :new
    })
    and (every id in queue.ready {
      items[id].awaits_review(now) and log.allows(id, items[id], items, settings)
    })
    and fits_limits(queue.ready, items, log, settings)
    and keeps_siblings_apart(queue.ready, items, log)
    and (every id, item in items {
      if item.awaits_review(now) and item.stage is not :new {
        queue.ready.has(id) or queue.postponed.has(id)
      }
    })
    and every id, item in items {
      if item.awaits_review(now) {
        queue.ready.has(id) or has_to_wait(id, queue.ready, items, log, now, settings)
      }
    }
}

// It's the earliest time later today at which a learning step comes due, if there is one.
spec fn is_next_step(next: Moment?, items: Map<Text, Item>, now: Now, settings: Settings) -> Bool {
  tomorrow = settings.start_of(now.day + 1)
  (every _, item in items {
    if item.set_aside is none
        and item.stage is :learning(step)
        and now.moment < step.due < tomorrow {
      next is some(time) and time <= step.due
    }
  })
    and if next is some(time) {
      now.moment < time < tomorrow and any _, item in items {
        item.set_aside is none and item.stage is :learning(step) and step.due == time
      }
    }
}

spec fn lists_each_once(ready: [Text], postponed: [Text]) -> Bool {
  has_no_repeats(ready)
    and has_no_repeats(postponed)
    and every id in ready { not postponed.has(id) }
}

// Whether a limit or a sibling keeps this item out of the queue. What it lacks has to have gone to
// the day's earlier reviews, or to items that are at least as urgent.
spec fn has_to_wait(
  id: Text,
  ready: [Text],
  items: Map<Text, Item>,
  log: DayLog,
  now: Now,
  settings: Settings,
) -> Bool {
  item = items.get(id) else return false
  lacks_place = not log.reviewed.has(id)
    and log.reviewed.size + first_today(ready, log) >= settings.daily_limit
    and every other in ready {
      log.reviewed.has(other) or goes_ahead(other, item, items, now)
    }

  lacks_new_place = item.stage is :new
    and not log.new.has(id)
    and log.new.size + new_today(ready, items, log) >= settings.new_limit

  lacks_turn = item.stage is :long_term(..)
    and item.group is some(group)
    and (log.has_used(group, items) or any other in ready {
      takes_turn(other, group, items) and goes_ahead(other, item, items, now)
    })

  lacks_place or lacks_new_place or lacks_turn
}

spec fn goes_ahead(id: Text, of: Item, items: Map<Text, Item>, now: Now) -> Bool {
  items.get(id) is some(item) and may_precede(item, of, now)
}

spec fn takes_turn(id: Text, group: Text, items: Map<Text, Item>) -> Bool {
  items.get(id) is some(item) and item.stage is :long_term(..) and item.group == group
}

spec fn is_used(group: Text, ready: [Text], items: Map<Text, Item>, log: DayLog) -> Bool {
  log.has_used(group, items) or any id in ready { takes_turn(id, group, items) }
}

// Reviewing all of these would add no more items to the day than each limit has room for.
internal spec fn fits_limits(
  ids: [Text],
  items: Map<Text, Item>,
  log: DayLog,
  settings: Settings,
) -> Bool {
  first_today(ids, log) <= max(settings.daily_limit - log.reviewed.size, 0)
    and new_today(ids, items, log) <= max(settings.new_limit - log.new.size, 0)
}

spec fn first_today(ids: [Text], log: DayLog) -> Int { ids.count(id => not log.reviewed.has(id)) }

spec fn new_today(ids: [Text], items: Map<Text, Item>, log: DayLog) -> Int {
  ids.count(id => items.get(id)?.stage is some(:new) and not log.new.has(id))
}

// None of these that's in long-term review has a sibling that is too, either among them or among
// the long-term reviews that the day has already had.
internal spec fn keeps_siblings_apart(ids: [Text], items: Map<Text, Item>, log: DayLog) -> Bool {
  every at, id in ids {
    if items.get(id) is some(item) and item.stage is :long_term(..) and item.group is some(group) {
      not log.has_used(group, items) and every earlier in 0..at {
        if items.get(ids[earlier]) is some(other) and other.stage is :long_term(..) {
          other.group != group
        }
      }
    }
  }
}
