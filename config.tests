// The settings, and the days that follow from them.

import time { Date }
import ./helpers { at, date, march }
import ./spacing { Deck }

test "a day begins at the chosen hour of local time" {
  new_york = Settings { day_start_hour: 4, utc_offset_minutes: -300 }
  expect new_york.day_of(march(2, "08:59")) == date("2027-03-01").day_number()
  expect new_york.day_of(march(2)) == date("2027-03-02").day_number()

  delhi = Settings { utc_offset_minutes: 330 }
  expect delhi.start_of(date("2027-03-02").day_number()) == march(1, "18:30")
}

test "days before 1970 are whole days too" {
  expect Settings {}.day_of(at("1969-12-31 23:59")) == -1
}

test "there are days from the year 1 to the year 9899" {
  settings = Settings {}
  expect settings.day_of(at("0000-12-31 23:59")) is none
  expect settings.day_of(at("0001-01-01 00:00")) is not none
  expect settings.day_of(at("9899-12-31 23:59")) is not none
  expect settings.day_of(at("9900-01-01 00:00")) is none
}

test "there has to be a step, and steps can't get shorter" {
  expect Steps.of([5, 5, 60]) is not none
  expect Steps.of([]) is none
  expect Steps.of([10, 1]) is none
}

test "a day off is that day of every week, before 1970 too" (day: Day) {
  weekday = each(Weekday.all)
  expect Settings { days_off: Set.of([weekday]) }.is_off(day)
    == (Date.from_day_number(day).weekday() == Int(weekday) + 1)
}

test "the default settings are those in the README" {
  expect Deck.new().settings == Settings {
    daily_limit: 200,
    new_limit: 20,
    step_minutes: [1, 10],
    max_interval_days: 36_500,
    day_start_hour: 0,
    utc_offset_minutes: 0,
    lapse_limit: none,
    days_off: Set(),
  }
}
