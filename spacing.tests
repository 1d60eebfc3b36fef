import ./helpers { at, date, deck_with_siblings, due_on, march, on_step, pass_steps, queue_of }

test "the default settings are those in the README" {
  expect Deck.new().settings == Settings {
    daily_limit: 200,
    new_limit: 20,
    step_minutes: [1, 10],
    max_interval_days: 36_500,
    day_start_hour: 0,
    utc_offset_minutes: 0,
    lapse_limit: none,
    days_off: Set(),
  }
}

test "an id can only be added once" {
  var deck = Deck.new()
  deck.add("cat", "animals")
  expect deck.add("cat") fails :duplicate_id
  expect deck.items["cat"] == Item { group: "animals", stage: :new }
}

test "an item can join and leave a group" {
  var deck = Deck.new()
  deck.add("cat")
  deck.set_group("cat", "animals")
  expect deck.items["cat"].group == "animals"
  deck.set_group("cat", none)
  expect deck.items["cat"].group is none
  expect deck.set_group("dog", "animals") fails :unknown_id
}

test "removing items keeps the others in order, and an unknown id removes nothing" {
  var deck = Deck.new()
  for id in ["a", "b", "c", "d", "e"] { deck.add(id) }
  expect deck.remove(["b", "z"]) fails :unknown_id
  deck.remove(["c", "a", "c"])
  expect deck.items.keys() == ["b", "d", "e"]
}

test "a review schedules what its preview said" {
  var deck = Deck.new()
  deck.add("cat")
  expect deck.due("cat") is none
  expect deck.preview("cat", :easy, march(1)) == march(1, "09:10")
  expect deck.review("cat", :easy, march(1)) == march(1, "09:10")
  expect deck.review("cat", :easy, march(1, "09:10")) == march(2, "00:00")
  expect deck.due("cat") == march(2, "00:00")
}

test "a review that's early, repeated, unknown or off the calendar is refused" {
  var deck = Deck.new()
  deck.add("cat")
  _ = deck.review("cat", :easy, march(1))
  expect deck.review("cat", :easy, march(1)) fails :not_due
  expect deck.review("cat", :easy, march(1, "09:09")) fails :not_due
  expect deck.review("dog", :easy, march(1, "09:10")) fails :unknown_id
  expect deck.review("cat", :easy, at("9900-01-01 00:00")) fails :time_out_of_range
  expect deck.due("dog") fails :unknown_id
}

test "items that are reviewed together are spread over the nearby days" {
  var deck = Deck.new(), counts = Map<Moment, Int>()
  for n in 0..70 { deck.items["{n}"] = due_on("2027-03-01", 12) }
  for n in 0..70 { counts.increment(deck.review("{n}", :easy, march(1))) }

  expect counts.values() == [10, 10, 10, 10, 10, 10, 10]
  expect counts.keys().min() == march(28, "00:00")
}

test "a review steers away from a sibling's day, even to a busier one" {
  // Each of these aims for 10 days, and can move by one.
  (item, grade) = each(
    (due_on("2027-03-01", 4), Grade.easy),
    (due_on("2027-02-25", 8), Grade.hard),
    (on_step(1, march(1), 10), Grade.easy),
  )

  var deck = Deck.new()
  deck.items["front"] = Item { ..item, group: "cat" }
  deck.items["back"] = due_on("2027-03-11", 20, "cat")
  deck.items["sound"] = due_on("2027-03-10", 20, "cat")
  for id in ["a", "b", "c"] { deck.items[id] = due_on("2027-03-12", 20, "dog") }
  expect deck.review("front", grade, march(1)) == march(12, "00:00")
}

test "a pass lengthens an interval that's just under the maximum, however busy that day is" {
  var deck = Deck.new(Settings { max_interval_days: 30 })
  deck.items["cat"] = due_on("2027-03-01", 29)
  for day in ["2027-03-29", "2027-03-30", "2027-03-31"] { deck.items[day] = due_on(day, 30) }
  expect deck.review("cat", each(:hard, :easy), march(1)) == march(31, "00:00")
}

test "an item that was learned while the clock said 1970 is seen again within weeks of a pass" {
  var deck = Deck.new()
  deck.add("a")
  pass_steps(edit deck, "a", at("1970-01-01 09:00"))
  expect deck.preview("a", :hard, march(1)) == march(10, "00:00")
  expect deck.preview("a", :easy, march(1)) == at("2027-04-10 00:00")
}

test "an interval of over 30 days gets credit for as many days late as it has" {
  (grade, interval) = each((Grade.hard, 150), (Grade.easy, 375))
  var deck = Deck.new()
  deck.items["a"] = due_on("2027-03-01", 100)
  _ = deck.review("a", grade, march(1) + 24h * 300)
  expect deck.items["a"].stage is :long_term(next) and next.interval == interval
}

test "the queue goes by all the days late, even those that a pass won't count" {
  var deck = Deck.new()
  deck.items["a year late"] = due_on("2026-03-01", 1)
  deck.items["ten years late"] = due_on("2017-03-01", 2)
  expect deck.queue(march(1)).ready == ["ten years late", "a year late"]
}

test "an empty deck has an empty queue" { expect Deck.new().queue(march(1)) == queue_of([]) }

test "the queue says when to come back for a learning step, if that's today" {
  var deck = Deck.new()
  for id in ["cat", "dog"] { deck.add(id) }
  _ = deck.review("cat", :easy, march(1))
  _ = deck.review("dog", :failed, march(1))
  expect deck.queue(march(1)).ready.is_empty()
  expect deck.queue(march(1)).next_step == march(1, "09:01")
  expect deck.queue(march(1, "09:01")).ready == ["dog"]
  expect deck.queue(march(1, "09:01")).next_step == march(1, "09:10")

  _ = deck.review("cat", :hard, march(1, "23:55"))
  expect deck.queue(march(1, "23:55")).next_step is none
  expect deck.queue(march(2, "00:00")).ready == ["dog", "cat"]
}

test "after a long absence, each day has the limit, and the rest keep their due dates" {
  var deck = Deck.new(Settings { daily_limit: 2 })
  deck.add("new")
  for interval in reverse 1..=5 { deck.items["{interval}"] = due_on("2020-01-01", interval) }

  today = deck.queue(march(1))
  expect today.ready == ["1", "2"] and today.postponed == ["3", "4", "5"]
  for id in today.ready { _ = deck.review(id, :easy, march(1)) }
  expect deck.queue(march(1, "23:59")).ready.is_empty()
  expect deck.review("3", :easy, march(1, "23:59")) fails :daily_limit
  expect deck.due("3") == at("2020-01-01 00:00")

  // New items wait until the backlog leaves room for them.
  expect deck.queue(march(2, "00:00")).ready == ["3", "4"]
  for id in ["3", "4"] { _ = deck.review(id, :easy, march(2, "00:00")) }
  expect deck.queue(march(3)).ready == ["5", "new"]
}

test "learning steps that were left unfinished count toward a later day's limit" {
  var deck = Deck.new(Settings { daily_limit: 2 })
  for id in ["a", "b", "c"] { deck.items[id] = on_step(0, at("2027-01-01 09:00")) }
  today = deck.queue(march(1))
  expect today.ready == ["a", "b"] and today.postponed == ["c"]
}

test "an item can finish its steps when the day is full, even if the limit is lowered" {
  var deck = Deck.new(Settings { daily_limit: 1 })
  for id in ["cat", "dog"] { deck.add(id) }
  _ = deck.review("cat", :failed, march(1))
  deck.set_settings(Settings { daily_limit: each(0, 1) })
  expect deck.queue(march(1, "09:01")).ready == ["cat"]
  expect deck.review("cat", :easy, march(1, "09:01")) succeeds
}

test "new items have their own limit, which removing them doesn't reset" {
  var deck = Deck.new(Settings { new_limit: 2 })
  for id in ["a", "b", "c"] { deck.add(id) }
  expect deck.queue(march(1)) == queue_of(["a", "b"])

  for id in ["a", "b"] { _ = deck.review(id, :easy, march(1)) }
  deck.remove(["a", "b"])
  expect deck.review("c", :easy, march(1)) fails :new_limit
  expect deck.queue(march(2)).ready == ["c"]
}

test "a clock that jumps far ahead and back neither resets the limit nor blocks the deck" {
  var deck = Deck.new(Settings { daily_limit: 1 })
  for id in ["a", "b", "c"] { deck.add(id) }
  _ = deck.review("a", :easy, march(1))
  _ = deck.review("b", :easy, at("2099-01-01 09:00"))
  expect deck.review("c", :easy, march(1, "09:05")) fails :daily_limit
  expect deck.review("c", :easy, march(2)) succeeds
}

test "the user's date follows their time zone and start of day, and finds that day's log" {
  (utc_offset_minutes, day_start_hour, moment, expected) = each(
    (-300, 0, "2027-01-16 04:59", "2027-01-15"),
    (-300, 0, "2027-01-16 05:00", "2027-01-16"),
    (330, 0, "2027-01-16 18:30", "2027-01-17"),
    (0, 4, "2027-01-16 03:59", "2027-01-15"),
    (-1080, 23, "2027-01-16 16:59", "2027-01-14"),
  )

  var deck = Deck.new(Settings { utc_offset_minutes, day_start_hour })
  deck.add("cat")
  _ = deck.review("cat", :easy, at(moment))
  expect deck.date_at(at(moment)) == date(expected)
  expect deck.log(date(expected)).reviewed == Set.of(["cat"])
}

test "a time that's off the calendar has no date and no queue" {
  moment = at(each("0000-12-31 23:59", "9900-01-01 00:00"))
  expect Deck.new().date_at(moment) fails :time_out_of_range
  expect Deck.new().queue(moment) fails :time_out_of_range
}

test "old logs can be forgotten" {
  var deck = Deck.new()
  deck.add("cat")
  for day in [1, 2] { _ = deck.review("cat", :hard, march(day)) }
  expect deck.log(date("2027-03-01")).new == Set.of(["cat"])
  deck.forget_logs_before(date("2027-03-02"))
  expect deck.log(date("2027-03-01")) == DayLog {}
  expect deck.log(date("2027-03-02")) == DayLog { reviewed: Set.of(["cat"]) }
}

test "forgetting last week's logs leaves today's limit and sibling turns" {
  var deck = deck_with_siblings(Settings { daily_limit: 1 })
  _ = deck.review("back", :easy, march(1))
  _ = deck.review("other", :easy, march(2))
  deck.forget_logs_before(date("2027-02-22"))
  expect deck.review("front", :easy, march(1, "09:01")) fails :sibling_reviewed
  expect deck.review("front", :easy, march(2, "09:01")) fails :daily_limit
}

test "forgetting the logs before the UTC date doesn't reopen the user's day" {
  var deck = Deck.new(Settings { utc_offset_minutes: -300, daily_limit: 1 })
  for id in ["cat", "dog"] { deck.add(id) }
  _ = deck.review("cat", :easy, at("2027-01-16 01:00"))
  deck.forget_logs_before(date("2027-01-16"))
  expect deck.review("dog", :easy, at("2027-01-16 01:01")) fails :daily_limit

  // Once a later day has had a review, that one is over.
  _ = deck.review("dog", :easy, at("2027-01-16 05:00"))
  deck.forget_logs_before(date("2027-01-16"))
  expect deck.log(date("2027-01-15")) == DayLog {}
}

test "forgetting every log doesn't give a sibling a second turn today" {
  var deck = deck_with_siblings()
  _ = deck.review("other", :easy, march(1))
  _ = deck.review("back", :easy, march(2))
  deck.forget_logs_before(date("9999-12-31"))
  expect deck.log(date("2027-03-01")) == DayLog {}
  expect deck.review("front", :easy, march(2, "09:01")) fails :sibling_reviewed
}

// This test and the next show the two ways in which NOTES.md lets a user get a second day's
// reviews.
test "a day starts afresh if its log is forgotten while the clock is wrongly ahead" {
  var deck = deck_with_siblings(Settings { daily_limit: 1 })
  _ = deck.review("back", :easy, march(1))
  _ = deck.review("other", :easy, at("2027-04-01 09:00"))
  deck.forget_logs_before(deck.date_at(at("2027-04-01 09:00") - 24h * 7))
  expect deck.queue(march(1, "09:05")).ready == ["front"]
}

test "settings that move the user to another date give them that date's places and turns" {
  var deck = deck_with_siblings(Settings { daily_limit: 1 })
  _ = deck.review("back", :easy, march(1, "01:00"))
  deck.set_settings(Settings { daily_limit: 1, day_start_hour: 4 })
  expect deck.review("front", :easy, march(1, "01:01")) succeeds

  // The first date is still full when it comes round again.
  expect deck.review("other", :easy, march(1, "04:00")) fails :daily_limit
}

test "forgetting logs, regrouping and new settings leave the items as they were" {
  var deck = Deck.new()
  deck.add("new")
  deck.items["learning"] = Item { ..on_step(1, march(1), 10), ease: 180 }
  deck.items["long-term"] = Item { ..due_on("2027-03-01", 10), ease: 290 }
  before = deck.items.entry_list()

  deck.forget_logs_before(date("2027-03-02"))
  expect deck.items.entry_list() == before
  deck.set_settings(Settings { step_minutes: [5], max_interval_days: 2 })
  expect deck.items.entry_list() == before
  for entry in before {
    deck.set_group(entry.key, "cat")
    expect deck.items[entry.key] == Item { ..entry.value, group: "cat" }
  }
}

test "the more overdue sibling goes first, and the other waits without using a place" {
  today = deck_with_siblings(Settings { daily_limit: 2 }).queue(march(1))
  expect today.ready == ["back", "other"] and today.postponed == ["front"]
}

test "a sibling waits all day, whatever grade the other got, and keeps its due date" {
  var deck = deck_with_siblings()
  _ = deck.review("back", each(Grade.all), march(1))
  expect deck.queue(march(1, "23:59")).postponed == ["front"]
  expect deck.review("front", :easy, march(1, "23:59")) fails :sibling_reviewed
  expect deck.due("front") == at("2027-02-27 00:00")
  expect deck.queue(march(2, "00:00")).ready.has("front")
}

test "a sibling still waits if the one that was reviewed is removed" {
  var deck = deck_with_siblings()
  _ = deck.review("back", :easy, march(1))
  deck.remove(["back"])
  expect deck.queue(march(1, "09:01")).postponed == ["front"]
}

test "an item that becomes a sibling partway through the day waits too" {
  var deck = deck_with_siblings()
  _ = deck.review("other", :easy, march(1))
  deck.set_group("other", "cat")
  expect deck.queue(march(1, "09:01")).postponed == ["back", "front"]
}

test "a sibling still waits if their group is renamed, and then the reviewed one leaves it" {
  var deck = deck_with_siblings()
  _ = deck.review("back", :easy, march(1))
  for id in ["back", "front"] { deck.set_group(id, "feline") }
  if each(true, false) { deck.remove(["back"]) } else { deck.set_group("back", none) }
  expect deck.queue(march(1, "09:01")).postponed == ["front"]
  expect deck.review("front", :easy, march(1, "09:01")) fails :sibling_reviewed
  expect deck.queue(march(2, "00:00")).ready.has("front")
}

test "an id that had a long-term review, and is added again, uses its new group's turn" {
  var deck = deck_with_siblings()
  _ = deck.review("other", :easy, march(1))
  deck.remove(["other"])
  deck.add("other", "cat")
  expect deck.queue(march(1, "09:01")).postponed == ["back", "front"]
}

test "new and learning siblings can share a day with any other" {
  var deck = deck_with_siblings()
  deck.add("sound", "cat")
  deck.items["picture"] = Item { ..on_step(0, march(1, "08:00")), group: "cat" }
  ready = deck.queue(march(1)).ready
  expect ready == ["picture", "back", "other", "sound"]
  for id in ready { _ = deck.review(id, :hard, march(1)) }
}

test "a refusal for a limit names its setting" {
  expect "{Refusal.daily_limit}" == "today's daily_limit has been reached"
  expect "{Refusal.new_limit}" == "today's new_limit has been reached"
}
