// Decides when an item comes back after a review.

import time { Date }
import ./config { Days, Now, Settings }
import ./forecast { Forecast, slack }
import ./item { Ease, Item, Learning, LongTerm, Stage, max_ease, min_ease }

// The grades are listed from worst to best.
pub table Grade | ease_change: Int {
  failed        | -20
  hard          | -15
  easy          | 5
}

// How much a hard review multiplies an interval by, in percent.
const hard_growth = 120

// All that a review's outcome depends on, apart from the item and its grade.
internal data Scheduler { now: Now, settings: Settings, forecast: Forecast }

// Returns the item as a review with this grade leaves it.
internal fn Scheduler.after_review(self, item: Item, grade: Grade) -> Item {
  require item.is_ready(@now)
  claim result.stage is not :new and result.group == item.group

  match item.stage {
    :new => Item { ..item, stage: @after_step(0, 1, grade) }
    :learning(learning) => Item {
      ..item,
      stage: @after_step(learning.step, learning.interval, grade),
    }
    :long_term(long_term) => Item {
      ..item,
      stage: @after_interval(long_term, item.ease, grade),
      ease: (item.ease + grade.ease_change).clamp(min_ease, max_ease),
    }
  }
}

fn Scheduler.after_step(self, step: Size, interval: Days, grade: Grade) -> Stage {
  // The user may have removed steps since the item reached this one.
  last = @settings.step_minutes.size - 1
  current = min(step, last)

  match grade {
    :failed => @at_step(0, interval)
    :hard => @at_step(current, interval)
    :easy if current < last => @at_step(current + 1, interval)
    :easy => @in_days(@nudged(interval, 1))
  }
}

fn Scheduler.after_interval(self, was: LongTerm, ease: Ease, grade: Grade) -> Stage {
  require was.due.day_number() <= @now.day

  // An item that's recalled late has lasted longer than its interval, and gets credit for part of
  // the delay. That's what keeps a cleared backlog from coming straight back.
  days_late = @now.day - was.due.day_number()
  hard_target = max((was.interval + days_late / 4) * hard_growth / 100, was.interval + 1)
  easy_target = max((was.interval + days_late / 2) * ease / 100, hard_target + 1)

  // A nudge doesn't undo an interval's growth, unless it has reached the maximum, where the only
  // way to a lighter day is back.
  shortest = if hard_target < @settings.max_interval_days { was.interval + 1 } else { 1 }
  hard = @nudged(hard_target, shortest)

  match grade {
    :failed => @at_step(0, max(was.interval / 4, 1))
    :hard => @in_days(hard)
    // Nudged separately, the two grades could cross over.
    :easy => @in_days(@nudged(easy_target, hard))
  }
}

// A step ends with the day at the latest. Otherwise a step taken at 23:55 could end after the
// one-day interval of a better grade, which ends at midnight.
fn Scheduler.at_step(self, step: Size, interval: Days) -> Stage {
  require step < @settings.step_minutes.size

  due = min(@now.moment + 1m * @settings.step_minutes[step], @settings.start_of(@now.day + 1))
  :learning(Learning { step, due, interval })
}

fn Scheduler.in_days(self, interval: Days) -> Stage {
  :long_term(LongTerm { due: Date.from_day_number(@now.day + interval), interval })
}

fn Scheduler.nudged(self, target: Int, shortest: Days) -> Days {
  require target > 0 and shortest <= @settings.max_interval_days
  proved require shortest <= target + slack(min(target, @settings.max_interval_days))

  longest = @settings.max_interval_days
  @forecast.nudge(@now.day, min(target, longest), shortest, longest)
}
