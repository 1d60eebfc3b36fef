import ./helpers { at, due_on }

fn reviewed(item: Item, grade: Grade, when: Str, settings: Settings = Settings {}) -> Item {
  day = settings.day_of(at(when)) else panic("tests use ordinary dates")
  after_review(item, grade, Now { moment: at(when), day }, settings)
}

fn on_step(step: Size, due: Str, interval: Days = 1) -> Item {
  Item { stage: :learning(Learning { step, due: at(due), interval }) }
}

test "easy moves on a step, hard repeats it and failed starts again" {
  settings = Settings { step_minutes: [1, 10, 60] }
  item = on_step(1, "2027-03-01 09:00")
  expect reviewed(item, :failed, "2027-03-01 09:00", settings) == on_step(0, "2027-03-01 09:01")
  expect reviewed(item, :hard, "2027-03-01 09:00", settings) == on_step(1, "2027-03-01 09:10")
  expect reviewed(item, :easy, "2027-03-01 09:00", settings) == on_step(2, "2027-03-01 10:00")
}

test "a new item starts on the first step, and is due the day after it passes the last" {
  expect reviewed(Item {}, :hard, "2027-03-01 09:00") == on_step(0, "2027-03-01 09:01")
  learning = reviewed(Item {}, :easy, "2027-03-01 09:00")
  expect learning == on_step(1, "2027-03-01 09:10")
  expect reviewed(learning, :easy, "2027-03-01 09:10") == due_on("2027-03-02", 1)
}

test "a step just before midnight doesn't outlast a one-day interval" {
  item = on_step(1, "2027-03-01 23:55")
  expect reviewed(item, :hard, "2027-03-01 23:55") == on_step(1, "2027-03-02 00:00")
  expect reviewed(item, :easy, "2027-03-01 23:55") == due_on("2027-03-02", 1)
}

test "an item on a step that has been removed is on the last one" {
  item = on_step(5, "2027-03-01 09:00")
  expect reviewed(item, :hard, "2027-03-01 09:00") == on_step(1, "2027-03-01 09:10")
  expect reviewed(item, :easy, "2027-03-01 09:00") == due_on("2027-03-02", 1)
}

test "hard grows an interval a little, and easy by the item's ease" {
  item = due_on("2027-03-01", 10)
  expect reviewed(item, :hard, "2027-03-01 09:00") == Item { ..due_on("2027-03-13", 12), ease: 235 }
  expect reviewed(item, :easy, "2027-03-01 09:00") == Item { ..due_on("2027-03-26", 25), ease: 255 }
}

test "the shortest interval grows too" {
  item = due_on("2027-03-01", 1)
  expect reviewed(item, :hard, "2027-03-01 09:00").stage == due_on("2027-03-03", 2).stage
  expect reviewed(item, :easy, "2027-03-01 09:00").stage == due_on("2027-03-04", 3).stage
}

test "an item that's recalled late gets credit for the delay" {
  item = due_on("2027-02-09", 10)
  expect reviewed(item, :hard, "2027-03-01 09:00").stage == due_on("2027-03-19", 18).stage
  expect reviewed(item, :easy, "2027-03-01 09:00").stage == due_on("2027-04-20", 50).stage
}

test "a forgotten item is learned again, and resumes at a quarter of its interval" {
  var item = reviewed(due_on("2027-03-01", 40), :failed, "2027-03-01 09:00")
  expect item == Item { ..on_step(0, "2027-03-01 09:01", 10), ease: 230 }
  item = reviewed(reviewed(item, :easy, "2027-03-01 09:01"), :easy, "2027-03-01 09:11")
  expect item == Item { ..due_on("2027-03-11", 10), ease: 230 }
}

test "ease stays between 130% and 300%" {
  item = due_on("2027-03-01", 10)
  expect reviewed(Item { ..item, ease: 135 }, :failed, "2027-03-01 09:00").ease == 130
  expect reviewed(Item { ..item, ease: 298 }, :easy, "2027-03-01 09:00").ease == 300
}

test "no interval is longer than the user's maximum" {
  item = each(due_on("2027-03-01", 400), on_step(1, "2027-03-01 09:00", 100))
  after = reviewed(item, :easy, "2027-03-01 09:00", Settings { max_interval_days: 2 })
  expect after.stage == due_on("2027-03-03", 2).stage
}

test "the longest delay, on the last day, still gives a date" {
  after = reviewed(due_on("0001-01-01", 36_500), :easy, "9899-12-31 23:59")
  expect after.stage == due_on("9999-12-07", 36_500).stage
}
