// Decides when an item comes back after a review.

import time { Date }
import ./config { Days, Now, Settings }
import ./forecast { Forecast, NudgeRange, slack }
import ./item { Ease, Item, Learning, LongTerm, Stage, max_ease, min_ease, passes_to_clear }

// The grades are listed from worst to best.
pub table Grade | ease_change: Int {
  failed        | -20
  hard          | -15
  easy          | 5
}

// How much a hard review multiplies an interval by, in percent.
const hard_growth = 120

// A pass counts at most this many days late, or as many as the item's interval if that's more.
const most_days_late = 30

// With days off, a maximum of at least this many days spreads items over its whole last week.
const least_spread_maximum = 14

// All that a review's outcome depends on, apart from the item and its grade.
internal data Scheduler { now: Now, settings: Settings, forecast: Forecast }

// Returns the item as a review with this grade leaves it.
internal fn Scheduler.after_review(self, item: Item, grade: Grade) -> Item {
  require item.awaits_review(@now)
  claim result.stage is not :new and result.group == item.group
  claim @is_right(item, grade, result)

  // A forgotten item is never put off past today, and never resumes at a longer interval.
  claim if grade is :failed {
    result.stage is :learning(next)
      and next.due <= @settings.start_of(@now.day + 1)
      and if item.stage is :long_term(was) { next.interval <= was.interval }
  }

  // A pass never sends an item back to the steps. One that's spread over the maximum's last week
  // stays in those seven intervals. Any other grows, unless it's already at or over the maximum.
  claim if item.stage is :long_term(was) and grade is not :failed {
    result.stage is :long_term(next)
      and if @is_in_last_week(was.interval) {
        next.interval >= @settings.max_interval_days - 6
      } else if was.interval < @settings.max_interval_days {
        next.interval > was.interval
      } else {
        next.interval >= @settings.max_interval_days - slack(@settings.max_interval_days)
      }
  }

  // However late it is, one pass never turns a short interval into a long one. The most that easy
  // can do is to add half of the days late and triple the sum, and a nudge may add a tenth.
  // Counting a whole interval as late, that's under five times the interval. Counting 30 days, it's
  // the 49 on top: half of 30, tripled, is 45, and the nudge adds 4.
  claim if item.stage is :long_term(was) and result.stage is :long_term(next) {
    next.interval <= 5 * was.interval + 49
  }

  match item.stage {
    :new => @moved_from_step(item, @after_step(0, 1, grade))
    :learning(learning) =>
      @moved_from_step(item, @after_step(learning.step, learning.interval, grade))
    :long_term(long_term) => Item {
      ..with_lapses_counted(item, grade),
      stage: @after_interval(long_term, item.ease, grade),
      ease: (item.ease + grade.ease_change).clamp(min_ease, max_ease),
    }
  }
}

// Returns the item at the stage that a step led to. One that has reached the lapse limit is set
// aside only as it leaves the steps, so that it has been relearned first.
fn Scheduler.moved_from_step(self, item: Item, stage: Stage) -> Item {
  if stage is :long_term(..) and @settings.lapse_limit is some(limit) and item.lapses >= limit {
    Item { ..item, stage, set_aside: :stubborn }
  } else {
    Item { ..item, stage }
  }
}

// Returns the item with a long-term review counted toward its lapses, or toward clearing them.
fn with_lapses_counted(item: Item, grade: Grade) -> Item {
  if grade is :failed {
    lapses = item.lapses.checked_add(1) else panic("no item is reviewed 2^63 times")
    return Item { ..item, lapses, passes_since_lapse: 0 }
  }

  passes = item.passes_since_lapse + 1
  if item.lapses > 0 and passes < passes_to_clear {
    Item { ..item, passes_since_lapse: passes }
  } else {
    Item { ..item, lapses: 0, passes_since_lapse: 0 }
  }
}

fn Scheduler.after_step(self, step: Size, interval: Days, grade: Grade) -> Stage {
  claim @follows_steps(step, interval, grade, result)

  // The user may have removed steps since the item reached this one.
  last = @settings.step_minutes.size - 1
  current = min(step, last)

  match grade {
    :failed => @at_step(0, interval)
    :hard => @at_step(current, interval)
    :easy if current < last => @at_step(current + 1, interval)
    :easy => @nudged_within(NudgeRange.around(interval, 1, @settings.max_interval_days))
  }
}

fn Scheduler.after_interval(self, was: LongTerm, ease: Ease, grade: Grade) -> Stage {
  require was.due.day_number() <= @now.day
  claim @follows_interval(was, ease, grade, result)

  match grade {
    :failed => @at_step(0, max(was.interval / 4, 1))
    :hard | :easy =>
      @nudged_within(@last_week_for(was.interval) else @growth_range(was, ease, grade))
  }
}

// Returns the maximum's last week, if a pass spreads an item with this interval over it. The usual
// range stops at the maximum, and often doesn't reach back across the days off, so items would pile
// up before them. A whole week has every working day.
fn Scheduler.last_week_for(self, interval: Days) -> NudgeRange? {
  maximum = @settings.max_interval_days
  if @settings.days_off.is_empty() or maximum < least_spread_maximum { return none }

  week = NudgeRange.last_week(maximum)
  if interval >= week.first { week } else { none }
}

// Returns the range for any other pass, around the interval that its grade aims for.
fn Scheduler.growth_range(self, was: LongTerm, ease: Ease, grade: Grade) -> NudgeRange {
  require was.due.day_number() <= @now.day

  days_late = @days_late_counted(was)
  hard_aim = max((was.interval + days_late / 4) * hard_growth / 100, was.interval + 1)
  easy_aim = max((was.interval + days_late / 2) * ease / 100, hard_aim + 1)

  // A nudge doesn't undo an interval's growth. But one that's at or over the maximum can't grow,
  // and its only way to a lighter day is back.
  maximum = @settings.max_interval_days
  shortest = if was.interval < maximum { was.interval + 1 } else { 1 }
  hard_range = NudgeRange.around(hard_aim, shortest, maximum)
  if grade is :hard { return hard_range }

  // Nudged separately, the two grades could cross over, so easy starts from what hard would get.
  NudgeRange.around(easy_aim, @forecast.nudge(@now.day, hard_range, @settings), maximum)
}

// An item that's recalled late has lasted longer than its interval, and gets credit for part of the
// delay. That's what keeps a cleared backlog from coming straight back. The credit is limited,
// since a long delay may be a wrong clock, or time that a shaky item spent set aside.
fn Scheduler.days_late_counted(self, was: LongTerm) -> Int {
  min(@now.day - was.due.day_number(), max(most_days_late, was.interval))
}

// A step ends with the day at the latest. Otherwise a step taken at 23:55 could end after the
// one-day interval of a better grade, which ends at midnight.
fn Scheduler.at_step(self, step: Size, interval: Days) -> Stage {
  require step < @settings.step_minutes.size

  due = min(@now.moment + 1m * @settings.step_minutes[step], @settings.start_of(@now.day + 1))
  :learning(Learning { step, due, interval })
}

// Gives the item the range's lightest day. If that's a day off, only the due date moves.
fn Scheduler.nudged_within(self, range: NudgeRange) -> Stage {
  interval = @forecast.nudge(@now.day, range, @settings)
  due = @settings.working_day_for(@now.day + interval, @now.day)
  :long_term(LongTerm { due: Date.from_day_number(due), interval })
}

// Easy's interval is never shorter than hard's, and days off don't make their dates cross over.
internal proof fn grades_keep_order(scheduler: Scheduler, item: Item) {
  claim if item.awaits_review(scheduler.now)
      and scheduler.after_review(item, :hard).stage is :long_term(hard) {
    scheduler.after_review(item, :easy).stage is :long_term(easy)
      and hard.due.day_number() <= easy.due.day_number()
  }
}

// All that's claimed of a review. Its numbers are those in README.md and NOTES.md, and are written
// out again so that a slip in the constants above is caught too.
internal spec fn Scheduler.is_right(self, item: Item, grade: Grade, after: Item) -> Bool {
  opaque

  after.group == item.group
    and after.set_aside == if @is_stubborn(item, grade) { some(:stubborn) } else { none }
    and follows_lapses(item, grade, after)
    and match item.stage {
      :new => after.ease == item.ease and @follows_steps(0, 1, grade, after.stage)
      :learning(was) =>
        after.ease == item.ease and @follows_steps(was.step, was.interval, grade, after.stage)
      :long_term(was) => after.ease == changed_ease(item.ease, grade)
        and @follows_interval(was, item.ease, grade, after.stage)
    }
}

// Only long-term reviews count. A failure adds a lapse, and the third pass after it clears them
// all.
spec fn follows_lapses(was: Item, grade: Grade, after: Item) -> Bool {
  if was.stage is not :long_term(..) {
    after.lapses == was.lapses and after.passes_since_lapse == was.passes_since_lapse
  } else if grade is :failed {
    after.lapses == was.lapses + 1 and after.passes_since_lapse == 0
  } else if was.lapses == 0 or was.passes_since_lapse == 2 {
    after.lapses == 0 and after.passes_since_lapse == 0
  } else {
    after.lapses == was.lapses and after.passes_since_lapse == was.passes_since_lapse + 1
  }
}

// Whether this grade passes the item's last step with its lapses at or over the user's limit.
spec fn Scheduler.is_stubborn(self, item: Item, grade: Grade) -> Bool {
  limit = @settings.lapse_limit else return false
  steps = @settings.step_minutes.size
  grade is :easy and item.lapses >= limit and match item.stage {
    :new => steps == 1
    :learning(learning) => learning.step + 1 >= steps
    :long_term(_) => false
  }
}

spec fn changed_ease(ease: Int, grade: Grade) -> Int {
  match grade {
    :failed => max(ease - 20, 130)
    :hard => max(ease - 15, 130)
    :easy => min(ease + 5, 300)
  }
}

// No step changes the interval that the item will resume at.
spec fn Scheduler.follows_steps(
  self,
  step: Int,
  interval: Int,
  grade: Grade,
  after: Stage,
) -> Bool {
  steps = @settings.step_minutes.size
  match grade {
    :failed => @is_on_step(after, 0, interval)
    :hard => @is_on_step(after, min(step, steps - 1), interval)
    :easy if step + 1 < steps => @is_on_step(after, step + 1, interval)
    :easy => @is_nudged_from(after, interval, 1)
  }
}

spec fn Scheduler.follows_interval(
  self,
  was: LongTerm,
  ease: Int,
  grade: Grade,
  after: Stage,
) -> Bool {
  late = min(@now.day - was.due.day_number(), if was.interval > 30 { was.interval } else { 30 })
  hard = max((was.interval + late / 4) * 120 / 100, was.interval + 1)
  easy = max((was.interval + late / 2) * ease / 100, hard + 1)
  shortest = if was.interval < @settings.max_interval_days { was.interval + 1 } else { 1 }
  match grade {
    :failed => @is_on_step(after, 0, max(was.interval / 4, 1))
    _ if @is_in_last_week(was.interval) => @is_lightest_of_last_week(after)
    :hard => @is_nudged_from(after, hard, shortest)
    // Easy can't use a day before hard's, but none of those is better than hard's own.
    :easy => @is_nudged_from(after, easy, shortest)
  }
}

// Whether the user has days off and a maximum of two weeks or more, and this interval is no more
// than six days short of it.
spec fn Scheduler.is_in_last_week(self, interval: Int) -> Bool {
  longest = @settings.max_interval_days
  @settings.days_off.size > 0 and longest >= 14 and longest - interval <= 6
}

// Of the seven intervals that end at the user's maximum, this is one that ends on the lightest
// working day.
spec fn Scheduler.is_lightest_of_last_week(self, stage: Stage) -> Bool {
  :long_term(next) = stage else return false
  longest = @settings.max_interval_days
  @settings.is_working_day_for(next.due.day_number(), @now.day + next.interval, @now.day)
    and longest - 7 < next.interval <= longest
    and every other in longest - 6..longest + 1 {
      @forecast.is_no_worse(@now.day + next.interval, @now.day + other, @settings)
    }
}

spec fn Scheduler.is_on_step(self, stage: Stage, step: Int, interval: Int) -> Bool {
  :learning(learning) = stage else return false
  minutes = @settings.step_minutes.get(learning.step) else return false
  learning.step == step
    and learning.interval == interval
    and learning.due == min(@now.moment + 1m * minutes, @settings.start_of(@now.day + 1))
}

// Of the intervals from `shortest` to the user's maximum that are within the target's slack, this
// is one that ends on the lightest working day, or on the lightest day if all are off.
spec fn Scheduler.is_nudged_from(self, stage: Stage, aim: Int, shortest: Int) -> Bool {
  :long_term(next) = stage else return false
  longest = @settings.max_interval_days
  target = min(aim, longest)
  @settings.is_working_day_for(next.due.day_number(), @now.day + next.interval, @now.day)
    and next.interval >= shortest
    and target - @slack_at(aim) <= next.interval <= min(target + @slack_at(aim), longest)
    and every other in shortest..longest + 1 {
      if target - @slack_at(aim) <= other <= target + @slack_at(aim) {
        @forecast.is_no_worse(@now.day + next.interval, @now.day + other, @settings)
      }
    }
}

spec fn Scheduler.slack_at(self, aim: Int) -> Int {
  target = min(aim, @settings.max_interval_days)
  if target <= 2 { 0 } else { min(max(target / 10, 1), 7) }
}
