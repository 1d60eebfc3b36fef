// The daily limit, and the limit on new items.

import spacing { Deck, Item, Refusal, Settings }
import ../helpers { at, deck_of, due_on, learned_siblings, march, on_step, queue_of }

test "after a long absence, each day has the limit, and the rest keep their due dates" {
  var items: List<(Text, Item)> = [("new", Item {})]
  for interval in reverse 1..=5 { items.push(("{interval}", due_on("2020-01-01", interval))) }
  var deck = deck_of(items, Settings { daily_limit: 2 })

  today = deck.queue(march(1))
  expect today.ready == ["1", "2"] and today.postponed == ["3", "4", "5"]
  for id in today.ready { _ = deck.review(id, :easy, march(1)) }
  expect deck.queue(march(1, "23:59")).ready.is_empty()
  expect deck.review("3", :easy, march(1, "23:59")) fails :daily_limit
  expect deck.due("3") == at("2020-01-01 00:00")

  // New items wait until the backlog leaves room for them.
  expect deck.queue(march(2, "00:00")).ready == ["3", "4"]
  for id in ["3", "4"] { _ = deck.review(id, :easy, march(2, "00:00")) }
  expect deck.queue(march(3)).ready == ["5", "new"]
}

test "learning steps that were left unfinished count toward a later day's limit" {
  item = on_step(0, at("2027-01-01 09:00"))
  deck = deck_of([("a", item), ("b", item), ("c", item)], Settings { daily_limit: 2 })
  today = deck.queue(march(1))
  expect today.ready == ["a", "b"] and today.postponed == ["c"]
}

test "an item can finish its steps when the day is full, even if the limit is lowered" {
  var deck = Deck.new(Settings { daily_limit: 1 })
  for id in ["cat", "dog"] { deck.add(id) }
  _ = deck.review("cat", :failed, march(1))
  deck.set_settings(Settings { daily_limit: each(0, 1) })
  expect deck.queue(march(1, "09:01")).ready == ["cat"]
  expect deck.review("cat", :easy, march(1, "09:01")) succeeds
}

test "new items have their own limit, which removing them doesn't reset" {
  var deck = Deck.new(Settings { new_limit: 2 })
  for id in ["a", "b", "c"] { deck.add(id) }
  expect deck.queue(march(1)) == queue_of(["a", "b"])

  for id in ["a", "b"] { _ = deck.review(id, :easy, march(1)) }
  deck.remove(["a", "b"])
  expect deck.review("c", :easy, march(1)) fails :new_limit
  expect deck.queue(march(2)).ready == ["c"]
}

test "a clock that jumps far ahead and back neither resets the limit nor blocks the deck" {
  var deck = Deck.new(Settings { daily_limit: 1 })
  for id in ["a", "b", "c"] { deck.add(id) }
  _ = deck.review("a", :easy, march(1))
  _ = deck.review("b", :easy, at("2099-01-01 09:00"))
  expect deck.review("c", :easy, march(1, "09:05")) fails :daily_limit
  expect deck.review("c", :easy, march(2)) succeeds
}

test "a refusal for a limit names its setting" {
  expect "{Refusal.daily_limit}" == "today's daily_limit has been reached"
  expect "{Refusal.new_limit}" == "today's new_limit has been reached"
}

test "a review is refused as not due, then for a sibling, the daily limit and the new limit" {
  var deck = learned_siblings()
  deck.add("c")
  deck.set_settings(Settings { daily_limit: 1, new_limit: 0 })
  _ = deck.review("a", :easy, march(2))
  expect deck.review("b", :easy, march(2)) fails :sibling_reviewed
  expect deck.review("c", :easy, march(2)) fails :daily_limit
  expect deck.review("a", :easy, march(2)) fails :not_due
  expect deck.review("c", :easy, march(3)) fails :new_limit
}
