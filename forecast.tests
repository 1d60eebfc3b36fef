// Nudges.

import ./config { Now }
import ./helpers { at, date, deck_of, due_on, march, on_step, weekends_off }
import ./schedule { Grade, Scheduler }

test slack {
  1      => 0
  2      => 0
  3      => 1
  19     => 1
  20     => 2
  36_500 => 7
}

// Nudges an interval on day 0, within its usual range.
fn nudged(forecast: Forecast, aim: Days, shortest: Days, settings: Settings) -> Days {
  forecast.nudge(0, NudgeRange.around(aim, shortest, settings.max_interval_days), settings)
}

test "an interval stays as it is if no day is lighter" {
  expect nudged(Forecast {}, 30, 1, Settings {}) == 30
}

test "an interval moves to the lightest day within its slack" {
  items = Map.of_pairs([(27, 5), (28, 2), (29, 4), (30, 4), (31, 3), (32, 4), (33, 9)])
  forecast = Forecast { items }
  expect nudged(forecast, 30, 1, Settings {}) == 28
  expect nudged(forecast, 30, 29, Settings {}) == 31
  expect nudged(forecast, 30, 29, Settings { max_interval_days: 30 }) == 30
}

test "of equally light days, the closest wins, and then the earlier" {
  expect nudged(Forecast { items: Map.of_pairs([(30, 1)]) }, 30, 1, Settings {}) == 29
}

test "a busy day is better than one with a sibling" {
  items = Map.of_pairs([(9, 1), (10, 1), (11, 50)])
  forecast = Forecast { items, siblings: Map.of_pairs([(9, 1), (10, 1)]) }
  expect nudged(forecast, 10, 1, Settings {}) == 11
}

test "a nudge passes over days off, unless it has no other choice" {
  // Days 9 and 10 are a Saturday and a Sunday.
  forecast = Forecast {
    items: Map.of_pairs([(10, 1), (11, 50)]),
    siblings: Map.of_pairs([(11, 1)]),
  }

  expect nudged(forecast, 10, 1, Settings { days_off: Set.of([:saturday]) }) == 10
  expect nudged(forecast, 10, 1, weekends_off()) == 11
  expect nudged(forecast, 10, 1, Settings { days_off: Set.of([:saturday, :sunday, :monday]) }) == 9
}

test "the forecast counts coming reviews, and items with no group aren't siblings" {
  var items = Map<Text, Item>()
  items["overdue"] = due_on("1970-01-01", 5, "cat")
  items["sibling"] = due_on("1970-01-11", 5, "cat")
  items["stranger"] = due_on("1970-01-11", 5, "dog")
  items["loner"] = due_on("1970-01-12", 5)
  items["set aside"] = Item { ..due_on("1970-01-11", 5, "cat"), set_aside: :by_hand }
  items["new"] = Item { group: "cat" }

  forecast = Forecast.of(items, "cat", date("1970-01-02").day_number())
  expect forecast.items == Map.of_pairs([(10, 2), (11, 1)])
  expect forecast.siblings == Map.of_pairs([(10, 1)])
  expect Forecast.of(items, none, 1).siblings.is_empty()
}

// Reviews an item that's due on day 0, when every later day is busy apart from the free ones.
fn interval_after_pass(
  item: Item,
  grade: Grade,
  free: [Int],
  max_interval_days: Days = 1000,
) -> Days {
  var forecast = Forecast {}
  for day in 1..1000 {
    if not free.has(day) { forecast.items[day] = 9 }
  }

  now = Now { moment: Moment.epoch(), day: 0 }
  scheduler = Scheduler { now, settings: Settings { max_interval_days }, forecast }
  :long_term(after) = scheduler.after_review(item, grade).stage else panic("it was passed")
  after.interval
}

test "easy isn't nudged to before hard" {
  // Hard aims for 24 days and easy for 26, and each can move by two.
  item = Item { ..due_on("1970-01-01", 20), ease: 130 }
  for free in 20..30 {
    expect interval_after_pass(item, :hard, [free]) <= interval_after_pass(item, :easy, [free])
  }

  expect interval_after_pass(item, :hard, [22, 28]) == 22
  expect interval_after_pass(item, :easy, [22, 28]) == 28
}

test "a nudge doesn't stop an interval from growing" {
  expect interval_after_pass(due_on("1970-01-01", 4), :hard, [4]) == 5
}

test "an interval at the maximum is nudged back, and never past it" {
  expect interval_after_pass(due_on("1970-01-01", 30), each(:hard, :easy), [28, 31], 30) == 28
}

test "a relearned item is nudged too" {
  expect interval_after_pass(on_step(1, at("1970-01-01 00:00"), 10), :easy, [11]) == 11
}

test "items that are reviewed together are spread over the nearby days" {
  var deck = deck_of(List.filled_by(70, n => ("{n}", due_on("2027-03-01", 12))))
  var counts = Map<Moment, Int>()
  for n in 0..70 { counts.increment(deck.review("{n}", :easy, march(1))) }

  expect counts.values() == [10, 10, 10, 10, 10, 10, 10]
  expect counts.keys().min() == march(28, "00:00")
}

test "a review steers away from a sibling's day, even to a busier one" {
  // Each of these aims for 10 days, and can move by one.
  (item, grade) = each(
    (due_on("2027-03-01", 4), Grade.easy),
    (due_on("2027-02-25", 8), Grade.hard),
    (on_step(1, march(1), 10), Grade.easy),
  )

  var items: List<(Text, Item)> = [
    ("front", Item { ..item, group: "cat" }),
    ("back", due_on("2027-03-11", 20, "cat")),
    ("sound", due_on("2027-03-10", 20, "cat")),
  ]

  for id in ["a", "b", "c"] { items.push((id, due_on("2027-03-12", 20, "dog"))) }
  var deck = deck_of(items)
  expect deck.review("front", grade, march(1)) == march(12, "00:00")
}

test "a pass lengthens an interval that's just under the maximum, however busy that day is" {
  var items: List<(Text, Item)> = [("cat", due_on("2027-03-01", 29))]
  for day in ["2027-03-29", "2027-03-30", "2027-03-31"] { items.push((day, due_on(day, 30))) }
  var deck = deck_of(items, Settings { max_interval_days: 30 })
  expect deck.review("cat", each(:hard, :easy), march(1)) == march(31, "00:00")
}
