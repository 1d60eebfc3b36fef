import ./helpers { at, due_on }

test "an id can only be added once" {
  var deck = Deck.new()
  deck.add("cat", "animals")
  expect deck.add("cat") fails :duplicate_id
  expect deck.items["cat"] == Item { group: "animals", stage: :new }
}

test "an item can join and leave a group" {
  var deck = Deck.new()
  deck.add("cat")
  deck.set_group("cat", "animals")
  expect deck.items["cat"].group == "animals"
  deck.set_group("cat", none)
  expect deck.items["cat"].group is none
  expect deck.set_group("dog", "animals") fails :unknown_id
}

test "removing items keeps the others in order, and an unknown id removes nothing" {
  var deck = Deck.new()
  for id in ["a", "b", "c", "d", "e"] { deck.add(id) }
  expect deck.remove(["b", "z"]) fails :unknown_id
  deck.remove(["c", "a", "c"])
  expect deck.items.keys() == ["b", "d", "e"]
}

test "a review schedules what its preview said" {
  var deck = Deck.new()
  deck.add("cat")
  expect deck.due("cat") is none
  expect deck.preview("cat", :easy, at("2027-03-01 09:00")) == at("2027-03-01 09:10")
  expect deck.review("cat", :easy, at("2027-03-01 09:00")) == at("2027-03-01 09:10")
  expect deck.review("cat", :easy, at("2027-03-01 09:10")) == at("2027-03-02 00:00")
  expect deck.due("cat") == at("2027-03-02 00:00")
}

test "a review that's early, repeated, unknown or off the calendar is refused" {
  var deck = Deck.new()
  deck.add("cat")
  _ = deck.review("cat", :easy, at("2027-03-01 09:00"))
  expect deck.review("cat", :easy, at("2027-03-01 09:00")) fails :not_due
  expect deck.review("cat", :easy, at("2027-03-01 09:09")) fails :not_due
  expect deck.review("dog", :easy, at("2027-03-01 09:10")) fails :unknown_id
  expect deck.review("cat", :easy, at("9900-01-01 00:00")) fails :time_out_of_range
  expect deck.due("dog") fails :unknown_id
}

test "items that are reviewed together are spread over the nearby days" {
  var deck = Deck.new(), counts = Map<Moment, Int>()
  for n in 0..70 { deck.items["{n}"] = due_on("2027-03-01", 12) }
  for n in 0..70 {
    counts.increment(deck.review("{n}", :easy, at("2027-03-01 09:00")))
  }

  expect counts.values() == [10, 10, 10, 10, 10, 10, 10]
  expect counts.keys().min() == at("2027-03-28 00:00")
}

test "an empty deck has an empty queue" {
  expect Deck.new().queue(at("2027-03-01 09:00")) == Queue { ready: [], next_step: none }
}

test "the queue says when to come back for a learning step, if that's today" {
  var deck = Deck.new()
  for id in ["cat", "dog"] { deck.add(id) }
  _ = deck.review("cat", :easy, at("2027-03-01 09:00"))
  _ = deck.review("dog", :failed, at("2027-03-01 09:00"))
  expect deck.queue(at("2027-03-01 09:00")).ready.is_empty()
  expect deck.queue(at("2027-03-01 09:00")).next_step == at("2027-03-01 09:01")
  expect deck.queue(at("2027-03-01 09:01")).ready == ["dog"]
  expect deck.queue(at("2027-03-01 09:01")).next_step == at("2027-03-01 09:10")

  _ = deck.review("cat", :hard, at("2027-03-01 23:55"))
  expect deck.queue(at("2027-03-01 23:55")).next_step is none
  expect deck.queue(at("2027-03-02 00:00")).ready == ["dog", "cat"]
}
