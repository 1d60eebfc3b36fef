// Nudges a due date toward a lighter day.

import ./config { Day, Days, Settings }
import ./item { Item }

// The most days that a range reaches to either side of its target. A due date may then move further
// than this, to avoid a day off.
const max_slack = 7

const days_in_week = 7

// The intervals that a nudge chooses from. Of equally light days, it takes the closest to `target`.
internal data NudgeRange { first: Days, last: Days, target: Days } where first <= last

// Returns the usual range. Its target is the aim, or the maximum if that's less, and it has the
// intervals from `shortest` to the maximum that are within that target's slack.
internal fn NudgeRange.around(aim: Int, shortest: Days, maximum: Days) -> NudgeRange {
  require aim > 0 and shortest <= maximum
  proved require shortest <= aim + slack(min(aim, maximum))
  claim result.target == min(aim, maximum)
  claim every interval: Int {
    (result.first <= interval <= result.last)
      == (shortest <= interval <= maximum
        and (interval - result.target).abs() <= slack(result.target))
  }

  target = min(aim, maximum)
  first = max(target - slack(target), shortest)
  last = min(target + slack(target), maximum)
  NudgeRange { first, last, target }
}

// Returns the maximum's last week, which is the seven intervals that end at the maximum.
internal fn NudgeRange.last_week(maximum: Days) -> NudgeRange {
  require maximum >= days_in_week

  NudgeRange { first: maximum - days_in_week + 1, last: maximum, target: maximum }
}

// How far an interval may be nudged either way: a tenth of it, from a day up to a week. A day is
// too much of an interval of one or two.
internal fn slack(interval: Days) -> Int {
  claim 0 <= result <= min(max(interval / 10, 1), 7) and (result == 0) == (interval <= 2)
  claim result >= min(interval / 10, 7)

  if interval < 3 { 0 } else { (interval / 10).clamp(1, max_slack) }
}

// How busy each day is from the point of view of one item, by day number.
internal data Forecast { items: Map<Int, Int> = Map(), siblings: Map<Int, Int> = Map() }

// Counts the long-term reviews that are due on each day after today, and those of one group.
// Items that are set aside don't count.
internal fn Forecast.of(items: Map<Text, Item>, group: Text?, today: Day) -> Forecast {
  claim every day: Int {
    if day > today {
      (result.items.get(day) else 0) == items.values().count(item => falls_on(item, day))
        and (result.siblings.get(day) else 0)
          == items.values().count(item => falls_on(item, day) and is_in(item, group))
    }
  }

  var forecast = Forecast {}
  for _, item in items {
    :long_term(long_term) = item.stage else continue
    day = long_term.due.day_number()
    if day <= today or item.set_aside is not none { continue }
    forecast.items.increment(day)
    if group is not none and item.group == group { forecast.siblings.increment(day) }
  }

  forecast
}

// Returns the interval in the range that ends on the lightest working day. Of days that tie, it
// takes the closest to the target, and then the earlier. If all of them are days off, it chooses as
// if none were.
internal fn Forecast.nudge(self, today: Day, range: NudgeRange, settings: Settings) -> Days {
  claim range.first <= result <= range.last
  claim every other in range.first..range.last + 1 {
    @is_no_worse(today + result, today + other, settings)
  }

  NudgeRange { first, last, target } = range
  var best = first
  for interval in first + 1..last + 1 {
    invariant every other in first..interval { @is_no_worse(today + best, today + other, settings) }

    if (settings.is_off(today + interval), @load(today + interval), (interval - target).abs())
        < (settings.is_off(today + best), @load(today + best), (best - target).abs()) {
      best = interval
    }
  }

  best
}

// Siblings weigh most, since all but one of those that share a day will be postponed.
fn Forecast.load(self, day: Int) -> (Int, Int) {
  (@siblings.get(day) else 0, @items.get(day) else 0)
}

// A working day is better than any day off. Of two days of the same kind, the lighter is better.
internal spec fn Forecast.is_no_worse(self, day: Int, other: Int, settings: Settings) -> Bool {
  if settings.is_off(day) == settings.is_off(other) {
    @is_no_busier(day, other)
  } else {
    settings.is_off(other)
  }
}

// Whether a day has fewer siblings than another, or as many and no more reviews.
spec fn Forecast.is_no_busier(self, day: Int, other: Int) -> Bool {
  more_siblings = (@siblings.get(day) else 0) - (@siblings.get(other) else 0)
  more_items = (@items.get(day) else 0) - (@items.get(other) else 0)
  more_siblings < 0 or (more_siblings == 0 and more_items <= 0)
}

spec fn falls_on(item: Item, day: Int) -> Bool {
  item.set_aside is none
    and item.stage is :long_term(long_term)
    and long_term.due.day_number() == day
}

spec fn is_in(item: Item, group: Text?) -> Bool { group is some(name) and item.group == name }
