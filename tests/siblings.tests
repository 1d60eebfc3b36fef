// A group's one long-term review a day.

import spacing { Grade, Item, Settings }
import ../helpers { at, deck_of, deck_with_siblings, march, on_step }

test "the more overdue sibling goes first, and the other waits without using a place" {
  today = deck_with_siblings(Settings { daily_limit: 2 }).queue(march(1))
  expect today.ready == ["back", "other"] and today.postponed == ["front"]
}

test "a sibling waits all day, whatever grade the other got, and keeps its due date" {
  var deck = deck_with_siblings()
  _ = deck.review("back", each(Grade.all), march(1))
  expect deck.queue(march(1, "23:59")).postponed == ["front"]
  expect deck.review("front", :easy, march(1, "23:59")) fails :sibling_reviewed
  expect deck.due("front") == at("2027-02-27 00:00")
  expect deck.queue(march(2, "00:00")).ready.has("front")
}

test "a sibling still waits if the one that was reviewed is removed" {
  var deck = deck_with_siblings()
  _ = deck.review("back", :easy, march(1))
  deck.remove(["back"])
  expect deck.queue(march(1, "09:01")).postponed == ["front"]
}

test "an item that becomes a sibling partway through the day waits too" {
  var deck = deck_with_siblings()
  _ = deck.review("other", :easy, march(1))
  deck.set_group("other", "cat")
  expect deck.queue(march(1, "09:01")).postponed == ["back", "front"]
}

test "a sibling still waits if their group is renamed, and then the reviewed one leaves it" {
  var deck = deck_with_siblings()
  _ = deck.review("back", :easy, march(1))
  for id in ["back", "front"] { deck.set_group(id, "feline") }
  if each(true, false) { deck.remove(["back"]) } else { deck.set_group("back", none) }
  expect deck.queue(march(1, "09:01")).postponed == ["front"]
  expect deck.review("front", :easy, march(1, "09:01")) fails :sibling_reviewed
  expect deck.queue(march(2, "00:00")).ready.has("front")
}

test "an id that had a long-term review, and is added again, uses its new group's turn" {
  var deck = deck_with_siblings()
  _ = deck.review("other", :easy, march(1))
  deck.remove(["other"])
  deck.add("other", "cat")
  expect deck.queue(march(1, "09:01")).postponed == ["back", "front"]
}

test "new and learning siblings can share a day with any other" {
  var items = deck_with_siblings().items.map((id, item) => (copy id, copy item))
  items.push(("sound", Item { group: "cat" }))
  items.push(("picture", Item { ..on_step(0, march(1, "08:00")), group: "cat" }))
  var deck = deck_of(items)
  ready = deck.queue(march(1)).ready
  expect ready == ["picture", "back", "other", "sound"]
  for id in ready { _ = deck.review(id, :hard, march(1)) }
}
