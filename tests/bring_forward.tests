import spacing { Deck, Item, Settings }
import ../helpers {
  at, due_on, learned, learned_siblings, march, on_step, pass_steps, queue_of, weekends_off,
}

test "an item that was learned with the clock a year ahead can be brought forward and reviewed" {
  var deck = Deck.new()
  deck.add("a")
  for now in [march(1), at("2028-03-01 09:00")] { _ = deck.review("a", :easy, now) }
  expect deck.queue(march(2)) == queue_of([])

  deck.bring_forward(["a"], march(2))
  expect deck.due("a") == march(2, "00:00") and deck.queue(march(2)).ready == ["a"]
  expect deck.review("a", :easy, march(2)) == march(5, "00:00")
}

test "only items that are due later move, and an unknown id refuses the whole call" {
  var deck = Deck.new()
  for id in ["a", "b"] { deck.add(id, "cat") }
  for id in ["c", "d", "e"] { deck.add(id) }
  for id in ["a", "b", "e"] { pass_steps(edit deck, id, march(1)) }
  for id in ["a", "e"] { _ = deck.review(id, :easy, march(2)) }
  deck.set_aside(["e"])
  _ = deck.review("c", :easy, march(3))

  now = march(3, "09:05")
  expect deck.bring_forward(["a", "x"], now) fails :unknown_id
  expect deck.due("a") == march(5, "00:00")

  deck.bring_forward(["a", "b", "c", "d", "e", "a"], now)
  expect deck.items.values() == [
    Item { ..due_on("2027-03-03", 3, "cat"), ease: 255 },
    due_on("2027-03-02", 1, "cat"),
    on_step(1, march(3, "09:05")),
    Item {},
    Item { ..due_on("2027-03-04", 2), ease: 255, set_aside: :by_hand },
  ]

  expect deck.queue(now) == queue_of(["c", "b", "d"], ["a"])
}

test "a time that's off the calendar is refused ahead of an unknown id, and with no ids too" {
  var deck = learned(["a"])
  ids: List<Text> = each(["a"], ["x"], [])
  expect deck.bring_forward(ids, at("0000-12-31 23:59")) fails :time_out_of_range
  expect deck.due("a") == march(2, "00:00")
}

test "a long-term item is brought to the user's own date, even if that's a day off" {
  var deck = learned(["a"], weekends_off(), day: 5)
  deck.set_settings(Settings { ..deck.settings, utc_offset_minutes: 600 })
  deck.bring_forward(["a"], march(5, "22:00"))
  expect deck.items["a"] == due_on("2027-03-06", 1)
  expect deck.queue(march(5, "22:00")).ready == ["a"]
}

test "an item that's brought forward waits for a place, unless it already has one today" {
  var deck = learned(["a", "b"])
  _ = deck.review("a", :easy, march(2))
  _ = deck.review("b", :easy, march(3))
  deck.set_settings(Settings { daily_limit: 1 })
  deck.bring_forward(["a", "b"], march(3))
  expect deck.queue(march(3)) == queue_of(["b"], ["a"])
  expect deck.review("a", :easy, march(3)) fails :daily_limit
}

test "bringing an item forward doesn't give back the turn that its review used" {
  var deck = learned_siblings()
  _ = deck.review("a", :easy, march(2))
  deck.bring_forward(["a", "b"], march(2))
  expect deck.queue(march(2)) == queue_of([], ["b", "a"])
  expect deck.review(each("a", "b"), :easy, march(2)) fails :sibling_reviewed
}

test "an item with no group can be brought forward and passed again, and its interval grows again" {
  var deck = learned(["a"], Settings { daily_limit: 1 })
  expect deck.review("a", :easy, march(2)) == march(5, "00:00")
  deck.bring_forward(["a"], march(2))
  expect deck.review("a", :easy, march(2)) == march(9, "00:00")
  expect deck.items["a"].stage == due_on("2027-03-09", 7).stage
}
