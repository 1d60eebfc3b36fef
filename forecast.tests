import ./helpers { date, due_on, weekends_off }

test slack {
  1      => 0
  2      => 0
  3      => 1
  19     => 1
  20     => 2
  36_500 => 7
}

test "an interval stays as it is if no day is lighter" {
  expect Forecast {}.nudge(0, 30, 1, Settings {}) == 30
}

test "an interval moves to the lightest day within its slack" {
  items = Map.of_pairs([(27, 5), (28, 2), (29, 4), (30, 4), (31, 3), (32, 4), (33, 9)])
  forecast = Forecast { items }
  expect forecast.nudge(0, 30, 1, Settings {}) == 28
  expect forecast.nudge(0, 30, 29, Settings {}) == 31
  expect forecast.nudge(0, 30, 29, Settings { max_interval_days: 30 }) == 30
}

test "of equally light days, the closest wins, and then the earlier" {
  expect Forecast { items: Map.of_pairs([(30, 1)]) }.nudge(0, 30, 1, Settings {}) == 29
}

test "a busy day is better than one with a sibling" {
  items = Map.of_pairs([(9, 1), (10, 1), (11, 50)])
  forecast = Forecast { items, siblings: Map.of_pairs([(9, 1), (10, 1)]) }
  expect forecast.nudge(0, 10, 1, Settings {}) == 11
}

test "a nudge passes over days off, unless it has no other choice" {
  // Days 9 and 10 are a Saturday and a Sunday.
  forecast = Forecast {
    items: Map.of_pairs([(10, 1), (11, 50)]),
    siblings: Map.of_pairs([(11, 1)]),
  }

  expect forecast.nudge(0, 10, 1, Settings { days_off: Set.of([:saturday]) }) == 10
  expect forecast.nudge(0, 10, 1, weekends_off()) == 11
  expect forecast.nudge(0, 10, 1, Settings { days_off: Set.of([:saturday, :sunday, :monday]) }) == 9
}

test "the forecast counts coming reviews, and items with no group aren't siblings" {
  var items = Map<Text, Item>()
  items["overdue"] = due_on("1970-01-01", 5, "cat")
  items["sibling"] = due_on("1970-01-11", 5, "cat")
  items["stranger"] = due_on("1970-01-11", 5, "dog")
  items["loner"] = due_on("1970-01-12", 5)
  items["set aside"] = Item { ..due_on("1970-01-11", 5, "cat"), set_aside: :by_hand }
  items["new"] = Item { group: "cat" }

  forecast = Forecast.of(items, "cat", date("1970-01-02").day_number())
  expect forecast.items == Map.of_pairs([(10, 2), (11, 1)])
  expect forecast.siblings == Map.of_pairs([(10, 1)])
  expect Forecast.of(items, none, 1).siblings.is_empty()
}
