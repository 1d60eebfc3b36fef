// What a user can choose, and the days that follow from their time zone.

import time { Date, DayNumber }

// A hundred years, so that a due date always fits in the calendar.
internal const longest_interval = 36_500

const first_day = -719_162  // 0001-01-01
const last_day = 2_896_372  // 9899-12-31, which leaves room for the longest interval.

pub type Days = Int where 1 <= it <= longest_interval
pub type Minutes = Int where 1 <= it <= 24 * 60
pub type Hour = Int where 0 <= it <= 23
pub type UtcOffset = Int where -18 * 60 <= it <= 18 * 60
pub type LapseLimit = Int where it >= 1

// If a step could be shorter than the one before, a better grade could bring an item back sooner.
pub type Steps = List<Minutes> where not it.is_empty() and it.is_sorted()

pub type Weekday = monday | tuesday | wednesday | thursday | friday | saturday | sunday

// Some day has to be left for reviews to fall due on.
pub type DaysOff = Set<Weekday> where it.size < 7

pub data Settings {
  // The most different items to review in a day, and how many of those may be new.
  daily_limit: Size = 200,
  new_limit: Size = 20,
  step_minutes: Steps = [1, 10],
  max_interval_days: Days = longest_interval,
  // A day begins at this hour of local time, which is this many minutes ahead of UTC.
  day_start_hour: Hour = 0,
  utc_offset_minutes: UtcOffset = 0,
  // An item that passes its last step with this many lapses or more is set aside. None is off.
  lapse_limit: LapseLimit? = none,
  // No review gives an item a long-term due date on one of these.
  days_off: DaysOff = Set(),
}

// A day on which reviews can take place, counted from 1970-01-01.
internal type Day = Int where first_day <= it <= last_day

// Returns the user's day that a moment falls in, or none if it's outside the years 1 to 9899.
internal fn Settings.day_of(self, moment: Moment) -> Day? {
  claim if result is some(day) { @start_of(day) <= moment < @start_of(day + 1) }
  claim (result is not none) == (@start_of(first_day) <= moment < @start_of(last_day + 1))

  Day.of((moment - @start_of(0)).micros().floor_div(24h.micros()))
}

internal fn Settings.start_of(self, day: DayNumber) -> Moment {
  Moment.from_seconds(((day * 24 + @day_start_hour) * 60 - @utc_offset_minutes) * 60)
}

// Whether one of the user's days is a day off. Day 0 was a Thursday.
internal fn Settings.is_off(self, day: DayNumber) -> Bool {
  claim result == @days_off.has(Weekday.all[Date.from_day_number(day).weekday() - 1])

  @days_off.has(Weekday.all[(day + 3).floor_mod(7)])
}

// Returns the last working day that's after today and no later than the one that's wanted. If
// there's none, it's the first working day after that.
internal fn Settings.working_day_for(self, wanted: DayNumber, today: Day) -> DayNumber {
  require today < wanted <= today + longest_interval
  claim @is_working_day_for(result, wanted, today)
  claim never panics

  for day in reverse today + 1..wanted + 1 {
    if not @is_off(day) { return day }
  }

  for day in wanted + 1..wanted + 7 {
    if not @is_off(day) { return day }
  }

  proof week_has_working_day(self, wanted)
  panic("every week has a working day")
}

// The day is a working day that's still to come. If it isn't the one that's wanted, no working day
// lies between them, and it's later only if there's none before.
internal spec fn Settings.is_working_day_for(self, day: Int, wanted: Int, today: Int) -> Bool {
  day > today
    and not @is_off(day)
    and if day <= wanted {
      every skipped in day + 1..wanted + 1 { @is_off(skipped) }
    } else {
      every skipped in today + 1..day { @is_off(skipped) }
    }
}

// Seven days in a row have every weekday, and the user can't have them all off.
proof fn week_has_working_day(settings: Settings, first: DayNumber) {
  require first <= last_day + longest_interval
  claim any day in first..first + 7 { not settings.is_off(day) }

  if every day in first..first + 7 { settings.is_off(day) } {
    prove every n in 0..7 { settings.days_off.has(Weekday.all[n]) } by {
      prove settings.is_off(first + (n - first - 3).floor_mod(7))
    }

    pigeonhole(Weekday.all, day => day, settings.days_off.keys())
  }
}

// A moment, and the user's day that it falls in.
internal data Now { moment: Moment, day: Day }

internal fn Now.date(self) -> Date { Date.from_day_number(@day) }
