test "an id can only be added once" {
  var deck = Deck.new()
  deck.add("cat", "animals")
  expect deck.add("cat") fails :duplicate_id
  expect deck.items["cat"] == Item { group: "animals", stage: :new }
}

test "an item can join and leave a group" {
  var deck = Deck.new()
  deck.add("cat")
  deck.set_group("cat", "animals")
  expect deck.items["cat"].group == "animals"
  deck.set_group("cat", none)
  expect deck.items["cat"].group is none
  expect deck.set_group("dog", "animals") fails :unknown_id
}

test "removing items keeps the others in order, and an unknown id removes nothing" {
  var deck = Deck.new()
  for id in ["a", "b", "c", "d", "e"] { deck.add(id) }
  expect deck.remove(["b", "z"]) fails :unknown_id
  deck.remove(["c", "a", "c"])
  expect deck.items.keys() == ["b", "d", "e"]
}
