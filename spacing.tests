// Adding, regrouping, removing and reviewing items.

import ./helpers { at, date, due_on, march, on_step }

test "an id can only be added once" {
  var deck = Deck.new()
  deck.add("cat", "animals")
  expect deck.add("cat") fails :duplicate_id
  expect deck.items["cat"] == Item { group: "animals", stage: :new }
}

test "an item can join and leave a group" {
  var deck = Deck.new()
  deck.add("cat")
  deck.set_group("cat", "animals")
  expect deck.items["cat"].group == "animals"
  deck.set_group("cat", none)
  expect deck.items["cat"].group is none
  expect deck.set_group("dog", "animals") fails :unknown_id
}

test "removing items keeps the others in order, and an unknown id removes nothing" {
  var deck = Deck.new()
  for id in ["a", "b", "c", "d", "e"] { deck.add(id) }
  expect deck.remove(["b", "z"]) fails :unknown_id
  deck.remove(["c", "a", "c"])
  expect deck.items.keys() == ["b", "d", "e"]
}

test "a review schedules what its preview said" {
  var deck = Deck.new()
  deck.add("cat")
  expect deck.due("cat") is none
  expect deck.preview("cat", :easy, march(1)) == march(1, "09:10")
  expect deck.review("cat", :easy, march(1)) == march(1, "09:10")
  expect deck.review("cat", :easy, march(1, "09:10")) == march(2, "00:00")
  expect deck.due("cat") == march(2, "00:00")
}

test "a review that's early, repeated, unknown or off the calendar is refused" {
  var deck = Deck.new()
  deck.add("cat")
  _ = deck.review("cat", :easy, march(1))
  expect deck.review("cat", :easy, march(1)) fails :not_due
  expect deck.review("cat", :easy, march(1, "09:09")) fails :not_due
  expect deck.review("dog", :easy, march(1, "09:10")) fails :unknown_id
  expect deck.review("cat", :easy, at("9900-01-01 00:00")) fails :time_out_of_range
  expect deck.due("dog") fails :unknown_id
}

test "forgetting logs, regrouping and new settings leave the items as they were" {
  var deck = Deck.new()
  deck.add("new")
  deck.items["learning"] = Item { ..on_step(1, march(1), 10), ease: 180 }
  deck.items["long-term"] = Item { ..due_on("2027-03-01", 10), ease: 290 }
  before = deck.items.entry_list()

  deck.forget_logs_before(date("2027-03-02"))
  expect deck.items.entry_list() == before
  deck.set_settings(Settings { step_minutes: [5], max_interval_days: 2 })
  expect deck.items.entry_list() == before
  for entry in before {
    deck.set_group(entry.key, "cat")
    expect deck.items[entry.key] == Item { ..entry.value, group: "cat" }
  }
}
