// The order of the queue.

import ./helpers { date, deck_of, due_on, march, on_step }

// Returns the order of these items at 09:00 on 2027-03-01.
fn order_of(take items: List<(Text, Item)>) -> List<Text> {
  now = Now { moment: march(1), day: date("2027-03-01").day_number() }
  most_urgent_first(Map.of_pairs(items), now)
}

test "lateness is measured against the interval" {
  expect order_of([
    ("on time", due_on("2027-03-01", 1)),
    ("20 days of 100", due_on("2027-02-09", 100)),
    ("2 days of 3", due_on("2027-02-27", 3)),
    ("not due", due_on("2027-03-02", 1)),
  ]) == ["2 days of 3", "20 days of 100", "on time"]
}

test "the closest fractions are told apart" {
  // These are 36,499 days late of 36,500, and 36,498 of 36,499.
  expect order_of([("less", due_on("1927-03-28", 36_499)), ("more", due_on("1927-03-27", 36_500))])
    == ["more", "less"]
}

test "a tie goes to the shorter interval, and then to the item that was added first" {
  expect order_of([
    ("long", due_on("2027-02-27", 20)),
    ("z", due_on("2027-02-28", 10)),
    ("a", due_on("2027-02-28", 10)),
  ]) == ["z", "a", "long"]
}

test "learning steps come first, and new items last" {
  expect order_of([
    ("new z", Item {}),
    ("new a", Item {}),
    ("overdue", due_on("2020-01-01", 1)),
    ("step due now", on_step(0, march(1))),
    ("step due earlier", on_step(1, march(1, "08:00"))),
    ("step not due", on_step(0, march(1, "09:01"))),
  ]) == ["step due earlier", "step due now", "overdue", "new z", "new a"]
}

test "the queue goes by all the days late, even those that a pass won't count" {
  deck =
    deck_of([("a year late", due_on("2026-03-01", 1)), ("ten years late", due_on("2017-03-01", 2))])

  expect deck.queue(march(1)).ready == ["ten years late", "a year late"]
}
