import ./helpers { at, date, due_on, march, on_step, pass_steps, queue_of }

test "the default settings are those in the README" {
  expect Deck.new().settings == Settings {
    daily_limit: 200,
    new_limit: 20,
    step_minutes: [1, 10],
    max_interval_days: 36_500,
    day_start_hour: 0,
    utc_offset_minutes: 0,
    lapse_limit: none,
    days_off: Set(),
  }
}

test "an id can only be added once" {
  var deck = Deck.new()
  deck.add("cat", "animals")
  expect deck.add("cat") fails :duplicate_id
  expect deck.items["cat"] == Item { group: "animals", stage: :new }
}

test "an item can join and leave a group" {
  var deck = Deck.new()
  deck.add("cat")
  deck.set_group("cat", "animals")
  expect deck.items["cat"].group == "animals"
  deck.set_group("cat", none)
  expect deck.items["cat"].group is none
  expect deck.set_group("dog", "animals") fails :unknown_id
}

test "removing items keeps the others in order, and an unknown id removes nothing" {
  var deck = Deck.new()
  for id in ["a", "b", "c", "d", "e"] { deck.add(id) }
  expect deck.remove(["b", "z"]) fails :unknown_id
  deck.remove(["c", "a", "c"])
  expect deck.items.keys() == ["b", "d", "e"]
}

test "a review schedules what its preview said" {
  var deck = Deck.new()
  deck.add("cat")
  expect deck.due("cat") is none
  expect deck.preview("cat", :easy, march(1)) == march(1, "09:10")
  expect deck.review("cat", :easy, march(1)) == march(1, "09:10")
  expect deck.review("cat", :easy, march(1, "09:10")) == march(2, "00:00")
  expect deck.due("cat") == march(2, "00:00")
}

test "a review that's early, repeated, unknown or off the calendar is refused" {
  var deck = Deck.new()
  deck.add("cat")
  _ = deck.review("cat", :easy, march(1))
  expect deck.review("cat", :easy, march(1)) fails :not_due
  expect deck.review("cat", :easy, march(1, "09:09")) fails :not_due
  expect deck.review("dog", :easy, march(1, "09:10")) fails :unknown_id
  expect deck.review("cat", :easy, at("9900-01-01 00:00")) fails :time_out_of_range
  expect deck.due("dog") fails :unknown_id
}

test "items that are reviewed together are spread over the nearby days" {
  var deck = Deck.new(), counts = Map<Moment, Int>()
  for n in 0..70 { deck.items["{n}"] = due_on("2027-03-01", 12) }
  for n in 0..70 { counts.increment(deck.review("{n}", :easy, march(1))) }

  expect counts.values() == [10, 10, 10, 10, 10, 10, 10]
  expect counts.keys().min() == march(28, "00:00")
}

test "a review steers away from a sibling's day, even to a busier one" {
  // Each of these aims for 10 days, and can move by one.
  (item, grade) = each(
    (due_on("2027-03-01", 4), Grade.easy),
    (due_on("2027-02-25", 8), Grade.hard),
    (on_step(1, march(1), 10), Grade.easy),
  )

  var deck = Deck.new()
  deck.items["front"] = Item { ..item, group: "cat" }
  deck.items["back"] = due_on("2027-03-11", 20, "cat")
  deck.items["sound"] = due_on("2027-03-10", 20, "cat")
  for id in ["a", "b", "c"] { deck.items[id] = due_on("2027-03-12", 20, "dog") }
  expect deck.review("front", grade, march(1)) == march(12, "00:00")
}

test "a pass lengthens an interval that's just under the maximum, however busy that day is" {
  var deck = Deck.new(Settings { max_interval_days: 30 })
  deck.items["cat"] = due_on("2027-03-01", 29)
  for day in ["2027-03-29", "2027-03-30", "2027-03-31"] { deck.items[day] = due_on(day, 30) }
  expect deck.review("cat", each(:hard, :easy), march(1)) == march(31, "00:00")
}

test "an item that was learned while the clock said 1970 is seen again within weeks of a pass" {
  var deck = Deck.new()
  deck.add("a")
  pass_steps(edit deck, "a", at("1970-01-01 09:00"))
  expect deck.preview("a", :hard, march(1)) == march(10, "00:00")
  expect deck.preview("a", :easy, march(1)) == at("2027-04-10 00:00")
}

test "an interval of over 30 days gets credit for as many days late as it has" {
  (grade, interval) = each((Grade.hard, 150), (Grade.easy, 375))
  var deck = Deck.new()
  deck.items["a"] = due_on("2027-03-01", 100)
  _ = deck.review("a", grade, march(1) + 24h * 300)
  expect deck.items["a"].stage is :long_term(next) and next.interval == interval
}

test "the queue goes by all the days late, even those that a pass won't count" {
  var deck = Deck.new()
  deck.items["a year late"] = due_on("2026-03-01", 1)
  deck.items["ten years late"] = due_on("2017-03-01", 2)
  expect deck.queue(march(1)).ready == ["ten years late", "a year late"]
}

test "an empty deck has an empty queue" { expect Deck.new().queue(march(1)) == queue_of([]) }

test "the queue says when to come back for a learning step, if that's today" {
  var deck = Deck.new()
  for id in ["cat", "dog"] { deck.add(id) }
  _ = deck.review("cat", :easy, march(1))
  _ = deck.review("dog", :failed, march(1))
  expect deck.queue(march(1)).ready.is_empty()
  expect deck.queue(march(1)).next_step == march(1, "09:01")
  expect deck.queue(march(1, "09:01")).ready == ["dog"]
  expect deck.queue(march(1, "09:01")).next_step == march(1, "09:10")

  _ = deck.review("cat", :hard, march(1, "23:55"))
  expect deck.queue(march(1, "23:55")).next_step is none
  expect deck.queue(march(2, "00:00")).ready == ["dog", "cat"]
}

test "forgetting logs, regrouping and new settings leave the items as they were" {
  var deck = Deck.new()
  deck.add("new")
  deck.items["learning"] = Item { ..on_step(1, march(1), 10), ease: 180 }
  deck.items["long-term"] = Item { ..due_on("2027-03-01", 10), ease: 290 }
  before = deck.items.entry_list()

  deck.forget_logs_before(date("2027-03-02"))
  expect deck.items.entry_list() == before
  deck.set_settings(Settings { step_minutes: [5], max_interval_days: 2 })
  expect deck.items.entry_list() == before
  for entry in before {
    deck.set_group(entry.key, "cat")
    expect deck.items[entry.key] == Item { ..entry.value, group: "cat" }
  }
}
