// Steps, intervals and ease. No day is lighter than another here, so nothing is nudged.

import ./helpers { at, due_on, march, on_step, pass_steps, reviewed }
import ./spacing { Deck }

test "easy moves on a step, hard repeats it and failed starts again" {
  settings = Settings { step_minutes: [1, 10, 60] }
  item = on_step(1, march(1))
  expect reviewed(item, :failed, march(1), settings) == on_step(0, march(1, "09:01"))
  expect reviewed(item, :hard, march(1), settings) == on_step(1, march(1, "09:10"))
  expect reviewed(item, :easy, march(1), settings) == on_step(2, march(1, "10:00"))
}

test "a new item starts on the first step, and is due the day after it passes the last" {
  expect reviewed(Item {}, :hard, march(1)) == on_step(0, march(1, "09:01"))
  learning = reviewed(Item {}, :easy, march(1))
  expect learning == on_step(1, march(1, "09:10"))
  expect reviewed(learning, :easy, march(1, "09:10")) == due_on("2027-03-02", 1)
}

test "a step just before midnight doesn't outlast a one-day interval" {
  item = on_step(1, march(1, "23:55"))
  expect reviewed(item, :hard, march(1, "23:55")) == on_step(1, march(2, "00:00"))
  expect reviewed(item, :easy, march(1, "23:55")) == due_on("2027-03-02", 1)
}

test "an item on a step that has been removed is on the last one" {
  item = on_step(5, march(1))
  expect reviewed(item, :hard, march(1)) == on_step(1, march(1, "09:10"))
  expect reviewed(item, :easy, march(1)) == due_on("2027-03-02", 1)
}

test "hard grows an interval a little, and easy by the item's ease" {
  item = due_on("2027-03-01", 10)
  expect reviewed(item, :hard, march(1)) == Item { ..due_on("2027-03-13", 12), ease: 235 }
  expect reviewed(item, :easy, march(1)) == Item { ..due_on("2027-03-26", 25), ease: 255 }
}

test "the shortest interval grows too" {
  item = due_on("2027-03-01", 1)
  expect reviewed(item, :hard, march(1)).stage == due_on("2027-03-03", 2).stage
  expect reviewed(item, :easy, march(1)).stage == due_on("2027-03-04", 3).stage
}

test "an item that's recalled late gets credit for the delay" {
  item = due_on("2027-02-09", 10)
  expect reviewed(item, :hard, march(1)).stage == due_on("2027-03-19", 18).stage
  expect reviewed(item, :easy, march(1)).stage == due_on("2027-04-20", 50).stage
}

test "a short interval gets credit for 30 days late, and no more" {
  (due, interval) = each(("2027-01-31", 60), ("2027-01-30", 62), ("2027-01-28", 62))
  after = reviewed(due_on(due, 10), :easy, march(1))
  expect after.stage is :long_term(next) and next.interval == interval
}

test "an interval of over 30 days gets credit for as many days late as it has" {
  (grade, interval) = each((Grade.hard, 150), (Grade.easy, 375))
  after = reviewed(due_on("2027-03-01", 100), grade, march(1) + 24h * 300)
  expect after.stage is :long_term(next) and next.interval == interval
}

test "an item that was learned while the clock said 1970 is seen again within weeks of a pass" {
  var deck = Deck.new()
  deck.add("a")
  pass_steps(edit deck, "a", at("1970-01-01 09:00"))
  expect deck.preview("a", :hard, march(1)) == march(10, "00:00")
  expect deck.preview("a", :easy, march(1)) == at("2027-04-10 00:00")
}

test "a forgotten item is learned again, and resumes at a quarter of its interval" {
  var item = reviewed(due_on("2027-03-01", 40), :failed, march(1))
  expect item == Item { ..on_step(0, march(1, "09:01"), 10), ease: 230, lapses: 1 }
  item = reviewed(reviewed(item, :easy, march(1, "09:01")), :easy, march(1, "09:11"))
  expect item == Item { ..due_on("2027-03-11", 10), ease: 230, lapses: 1 }
}

test "no learning step changes the ease, or the interval that a forgotten item resumes at" {
  item = Item { ..on_step(each(0, 1), march(1), 10), ease: 230 }
  after = reviewed(item, each(Grade.all), march(1), Settings { step_minutes: [1, 5, 10] })
  expect after.stage is :learning(Learning { interval: 10, .. }) and after.ease == 230
}

test "ease stays between 130% and 300%" {
  item = due_on("2027-03-01", 10)
  expect reviewed(Item { ..item, ease: 135 }, :failed, march(1)).ease == 130
  expect reviewed(Item { ..item, ease: 298 }, :easy, march(1)).ease == 300
}

test "no interval is longer than the user's maximum" {
  item = each(due_on("2027-03-01", 400), on_step(1, march(1), 100))
  after = reviewed(item, :easy, march(1), Settings { max_interval_days: 2 })
  expect after.stage == due_on("2027-03-03", 2).stage
}

test "the longest delay, on the last day, still gives a date" {
  after = reviewed(due_on("0001-01-01", 36_500), :easy, at("9899-12-31 23:59"))
  expect after.stage == due_on("9999-12-07", 36_500).stage
}
