// Decides when an item comes back after a review.

import time { Date }
import ./config { Days, Now, Settings }
import ./item { Ease, Item, Learning, LongTerm, Stage, max_ease, min_ease }

// The grades are listed from worst to best.
pub table Grade | ease_change: Int {
  failed        | -20
  hard          | -15
  easy          | 5
}

// How much a hard review multiplies an interval by, in percent.
const hard_growth = 120

// Returns the item as a review with this grade leaves it.
internal fn after_review(item: Item, grade: Grade, now: Now, settings: Settings) -> Item {
  require item.is_ready(now)
  claim result.stage is not :new and result.group == item.group

  match item.stage {
    :new => Item { ..item, stage: after_step(0, 1, grade, now, settings) }
    :learning(learning) => Item {
      ..item,
      stage: after_step(learning.step, learning.interval, grade, now, settings),
    }
    :long_term(long_term) => Item {
      ..item,
      stage: after_interval(long_term, item.ease, grade, now, settings),
      ease: (item.ease + grade.ease_change).clamp(min_ease, max_ease),
    }
  }
}

fn after_step(step: Size, interval: Days, grade: Grade, now: Now, settings: Settings) -> Stage {
  // The user may have removed steps since the item reached this one.
  last = settings.step_minutes.size - 1
  current = min(step, last)

  match grade {
    :failed => at_step(0, interval, now, settings)
    :hard => at_step(current, interval, now, settings)
    :easy if current < last => at_step(current + 1, interval, now, settings)
    :easy => in_days(capped(interval, settings), now)
  }
}

fn after_interval(was: LongTerm, ease: Ease, grade: Grade, now: Now, settings: Settings) -> Stage {
  // An item that's recalled late has lasted longer than its interval, and gets credit for part of
  // the delay. That's what keeps a cleared backlog from coming straight back.
  days_late = now.day - was.due.day_number()
  hard = max((was.interval + days_late / 4) * hard_growth / 100, was.interval + 1)
  easy = max((was.interval + days_late / 2) * ease / 100, hard + 1)

  match grade {
    :failed => at_step(0, max(was.interval / 4, 1), now, settings)
    :hard => in_days(capped(hard, settings), now)
    :easy => in_days(capped(easy, settings), now)
  }
}

// A step ends with the day at the latest. Otherwise a step taken at 23:55 could end after the
// one-day interval of a better grade, which ends at midnight.
fn at_step(step: Size, interval: Days, now: Now, settings: Settings) -> Stage {
  due = min(now.moment + 1m * settings.step_minutes[step], settings.start_of(now.day + 1))
  :learning(Learning { step, due, interval })
}

fn in_days(interval: Days, now: Now) -> Stage {
  :long_term(LongTerm { due: Date.from_day_number(now.day + interval), interval })
}

fn capped(interval: Int, settings: Settings) -> Days { min(interval, settings.max_interval_days) }
