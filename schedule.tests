import ./config { Weekday }
import ./helpers { at, due_on, march, on_step, reviewed }

test "easy moves on a step, hard repeats it and failed starts again" {
  settings = Settings { step_minutes: [1, 10, 60] }
  item = on_step(1, march(1))
  expect reviewed(item, :failed, march(1), settings) == on_step(0, march(1, "09:01"))
  expect reviewed(item, :hard, march(1), settings) == on_step(1, march(1, "09:10"))
  expect reviewed(item, :easy, march(1), settings) == on_step(2, march(1, "10:00"))
}

test "a new item starts on the first step, and is due the day after it passes the last" {
  expect reviewed(Item {}, :hard, march(1)) == on_step(0, march(1, "09:01"))
  learning = reviewed(Item {}, :easy, march(1))
  expect learning == on_step(1, march(1, "09:10"))
  expect reviewed(learning, :easy, march(1, "09:10")) == due_on("2027-03-02", 1)
}

test "a step just before midnight doesn't outlast a one-day interval" {
  item = on_step(1, march(1, "23:55"))
  expect reviewed(item, :hard, march(1, "23:55")) == on_step(1, march(2, "00:00"))
  expect reviewed(item, :easy, march(1, "23:55")) == due_on("2027-03-02", 1)
}

test "an item on a step that has been removed is on the last one" {
  item = on_step(5, march(1))
  expect reviewed(item, :hard, march(1)) == on_step(1, march(1, "09:10"))
  expect reviewed(item, :easy, march(1)) == due_on("2027-03-02", 1)
}

test "hard grows an interval a little, and easy by the item's ease" {
  item = due_on("2027-03-01", 10)
  expect reviewed(item, :hard, march(1)) == Item { ..due_on("2027-03-13", 12), ease: 235 }
  expect reviewed(item, :easy, march(1)) == Item { ..due_on("2027-03-26", 25), ease: 255 }
}

test "the shortest interval grows too" {
  item = due_on("2027-03-01", 1)
  expect reviewed(item, :hard, march(1)).stage == due_on("2027-03-03", 2).stage
  expect reviewed(item, :easy, march(1)).stage == due_on("2027-03-04", 3).stage
}

test "an item that's recalled late gets credit for the delay" {
  item = due_on("2027-02-09", 10)
  expect reviewed(item, :hard, march(1)).stage == due_on("2027-03-19", 18).stage
  expect reviewed(item, :easy, march(1)).stage == due_on("2027-04-20", 50).stage
}

test "a short interval gets credit for 30 days late, and no more" {
  (due, interval) = each(("2027-01-31", 60), ("2027-01-30", 62), ("2027-01-28", 62))
  after = reviewed(due_on(due, 10), :easy, march(1))
  expect after.stage is :long_term(next) and next.interval == interval
}

test "a forgotten item is learned again, and resumes at a quarter of its interval" {
  var item = reviewed(due_on("2027-03-01", 40), :failed, march(1))
  expect item == Item { ..on_step(0, march(1, "09:01"), 10), ease: 230, lapses: 1 }
  item = reviewed(reviewed(item, :easy, march(1, "09:01")), :easy, march(1, "09:11"))
  expect item == Item { ..due_on("2027-03-11", 10), ease: 230, lapses: 1 }
}

test "no learning step changes the ease, or the interval that a forgotten item resumes at" {
  item = Item { ..on_step(each(0, 1), march(1), 10), ease: 230 }
  after = reviewed(item, each(Grade.all), march(1), Settings { step_minutes: [1, 5, 10] })
  expect after.stage is :learning(Learning { interval: 10, .. }) and after.ease == 230
}

test "ease stays between 130% and 300%" {
  item = due_on("2027-03-01", 10)
  expect reviewed(Item { ..item, ease: 135 }, :failed, march(1)).ease == 130
  expect reviewed(Item { ..item, ease: 298 }, :easy, march(1)).ease == 300
}

test "no interval is longer than the user's maximum" {
  item = each(due_on("2027-03-01", 400), on_step(1, march(1), 100))
  after = reviewed(item, :easy, march(1), Settings { max_interval_days: 2 })
  expect after.stage == due_on("2027-03-03", 2).stage
}

test "the longest delay, on the last day, still gives a date" {
  after = reviewed(due_on("0001-01-01", 36_500), :easy, at("9899-12-31 23:59"))
  expect after.stage == due_on("9999-12-07", 36_500).stage
}

// Reviews an item that's due on day 0, when every later day is busy apart from the free ones.
fn nudged_interval(item: Item, grade: Grade, free: [Int], max_interval_days: Days = 1000) -> Days {
  var forecast = Forecast {}
  for day in 1..1000 {
    if not free.has(day) { forecast.items[day] = 9 }
  }

  now = Now { moment: Moment.epoch(), day: 0 }
  scheduler = Scheduler { now, settings: Settings { max_interval_days }, forecast }
  :long_term(after) = scheduler.after_review(item, grade).stage else panic("it was passed")
  after.interval
}

test "easy isn't nudged to before hard" {
  // Hard aims for 24 days and easy for 26, and each can move by two.
  item = Item { ..due_on("1970-01-01", 20), ease: 130 }
  for free in 20..30 {
    expect nudged_interval(item, :hard, [free]) <= nudged_interval(item, :easy, [free])
  }

  expect nudged_interval(item, :hard, [22, 28]) == 22
  expect nudged_interval(item, :easy, [22, 28]) == 28
}

test "a nudge doesn't stop an interval from growing" {
  expect nudged_interval(due_on("1970-01-01", 4), :hard, [4]) == 5
}

test "an interval at the maximum is nudged back, and never past it" {
  expect nudged_interval(due_on("1970-01-01", 30), each(:hard, :easy), [28, 31], 30) == 28
}

test "a relearned item is nudged too" {
  expect nudged_interval(on_step(1, at("1970-01-01 00:00"), 10), :easy, [11]) == 11
}
