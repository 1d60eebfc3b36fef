import json
import spacing { Deck, Item, Settings }
import ../helpers { learned, learned_siblings, march, pass_steps, queue_of }

test "an item that's set aside holds no sibling back, and waits for its turn once it's back" {
  var deck = learned_siblings()
  expect deck.queue(march(2)) == queue_of(["a"], ["b"])
  deck.set_aside(["a"])
  expect deck.queue(march(2)) == queue_of(["b"])
  expect deck.review("a", :easy, march(2)) fails :set_aside
  expect deck.preview("a", :easy, march(2)) fails :set_aside

  _ = deck.review("b", :easy, march(2))
  expect deck.review("a", :easy, march(2)) fails :set_aside
  deck.bring_back(["a"])
  expect deck.queue(march(2)) == queue_of([], ["a"])
  expect deck.due("a") == march(2, "00:00")
}

test "a turn stays used when the item that used it is set aside" {
  var deck = learned_siblings()
  _ = deck.review("a", :easy, march(2))
  deck.set_aside(["a"])
  expect deck.queue(march(2)) == queue_of([], ["b"])
  expect deck.review("b", :easy, march(2)) fails :sibling_reviewed
}

test "an item that's set aside gives no next step, and the place that it used stays used" {
  var deck = Deck.new(Settings { daily_limit: 1 })
  for id in ["a", "b"] { deck.add(id) }
  _ = deck.review("a", :easy, march(1))
  expect deck.queue(march(1, "09:01")).next_step == march(1, "09:10")
  deck.set_aside(["a"])
  expect deck.queue(march(1, "09:01")) == queue_of([])
  expect deck.review("a", :easy, march(1, "09:01")) fails :set_aside
  deck.bring_back(["a"])
  expect deck.queue(march(1, "09:15")) == queue_of(["a"])
}

test "an item that's set aside by hand keeps its lapses, and its passes toward clearing them" {
  var deck = learned(["a"])
  _ = deck.review("a", :failed, march(2))
  pass_steps(edit deck, "a", march(2, "09:01"))
  for day in [3, 5] { _ = deck.review("a", :hard, march(day)) }
  expect deck.items["a"].lapses == 1
  deck.set_aside(["a"])
  deck.bring_back(["a"])
  expect deck.items["a"].lapses == 1
  expect deck.review("a", :hard, march(8)) == march(12, "00:00")
  expect deck.items["a"].lapses == 0
}

test "a nudge ignores an item that's set aside" {
  var deck = learned(["a", "b"])
  expect deck.review("a", :easy, march(2)) == march(5, "00:00")
  expect deck.preview("b", :easy, march(2)) == march(4, "00:00")
  deck.set_aside(["a"])
  expect deck.preview("b", :easy, march(2)) == march(5, "00:00")
}

test "an unknown id refuses the whole call, and repeated or needless ids are fine" {
  var deck = Deck.new()
  for id in ["a", "b", "c"] { deck.add(id) }
  expect deck.set_aside(["a", "x"]) fails :unknown_id
  expect deck.queue(march(1)).ready == ["a", "b", "c"]

  deck.set_aside(["c", "a", "a"])
  expect deck.bring_back(["a", "x"]) fails :unknown_id
  expect deck.list_set_aside() == ["a", "c"]
  for id in ["a", "c"] { expect deck.items[id].set_aside is some(:by_hand) }
  expect deck.queue(march(1)).ready == ["b"]

  deck.bring_back(["a", "b"])
  expect deck.queue(march(1)).ready == ["a", "b"]
  expect deck.list_set_aside() == ["c"]
}

test "the list has the most lapses first, and ties in the order of adding" {
  var deck = learned(["z", "y", "x", "w"])
  for id in ["w", "y"] { _ = deck.review(id, :failed, march(2)) }
  deck.set_aside(["w", "x", "y", "z"])
  expect deck.list_set_aside() == ["y", "w", "z", "x"]
}

test "an item that's set aside can be regrouped, saved and removed" {
  var deck = learned(["a"])
  before = deck.items["a"]
  deck.set_aside(["a"])
  deck.set_group("a", "cat")
  deck = json.decode<Deck>(json.encode(deck))
  expect deck.items["a"] == Item { ..before, group: "cat", set_aside: :by_hand }
  deck.remove(["a"])
  expect deck.list_set_aside().is_empty()
}
