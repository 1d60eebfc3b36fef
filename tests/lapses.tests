import json
import spacing { Deck, Grade, Item, Settings }
import ../helpers { at, learned, march, pass_steps, queue_of }

// Reviews an item as soon as it's due, once with each of these grades.
fn grade_when_due(edit deck: Deck, id: Str, grades: [Grade]) {
  for grade in grades { _ = deck.review(id, grade, deck.due(id) else march(1)) }
}

test "failing a long-term review adds a lapse, and failing a step doesn't" {
  var deck = Deck.new()
  deck.add("a")
  grade_when_due(edit deck, "a", [:failed, :failed, :easy, :easy])
  expect deck.items["a"].lapses == 0
  grade_when_due(edit deck, "a", [:failed, :failed, :easy, :failed, :easy, :easy])
  expect deck.items["a"].lapses == 1
  grade_when_due(edit deck, "a", [:failed])
  expect deck.items["a"].lapses == 2
}

test "three passes in a row clear the lapses, even across a save, and steps aren't passes" {
  var deck = learned(["a"])
  for _ in 0..2 {
    grade_when_due(edit deck, "a", [:failed, :hard, :easy, :easy])
  }

  for _ in 0..3 {
    expect deck.items["a"].lapses == 2
    deck = json.decode<Deck>(json.encode(deck))
    grade_when_due(edit deck, "a", [each(Grade.hard, Grade.easy)])
  }

  expect deck.items["a"].lapses == 0
}

test "a lapse starts the row of passes again" {
  var deck = learned(["a"])
  for _ in 0..3 {
    grade_when_due(edit deck, "a", [:failed, :easy, :easy, :hard, :hard])
  }

  expect deck.items["a"].lapses == 3
  grade_when_due(edit deck, "a", [:hard])
  expect deck.items["a"].lapses == 0
}

// Takes "a" to a lapse limit of 2, and through its steps again on the 3rd.
fn deck_with_stubborn_item() -> Deck {
  var deck = learned(["a"], Settings { lapse_limit: 2 })
  for clock in ["09:00", "09:01"] { _ = deck.review("a", :failed, march(2, clock)) }
  pass_steps(edit deck, "a", march(2, "09:02"))
  expect deck.items["a"].lapses == 1 and deck.items["a"].set_aside is none

  _ = deck.review("a", :failed, march(3))
  expect deck.items["a"].lapses == 2 and deck.queue(march(3, "09:01")).ready == ["a"]
  _ = deck.review("a", :easy, march(3, "09:01"))
  expect deck.preview("a", :easy, march(3, "09:11")) == march(4, "00:00")
  expect deck.review("a", :easy, march(3, "09:11")) == march(4, "00:00")
  deck
}

test "an item that reaches the lapse limit is relearned, and then set aside as stubborn" {
  deck = deck_with_stubborn_item()
  expect deck.items["a"].set_aside is some(:stubborn) and deck.list_set_aside() == ["a"]
  expect deck.queue(march(4)) == queue_of([])
}

test "a stubborn item stays so until it's brought back, with no lapses and its true due date" {
  var deck = deck_with_stubborn_item()
  deck.set_aside(["a"])
  deck = json.decode<Deck>(json.encode(deck))
  expect deck.items["a"].set_aside is some(:stubborn) and deck.items["a"].lapses == 2

  deck.bring_back(["a"])
  expect deck.items["a"].lapses == 0
  expect deck.queue(march(12)).ready == ["a"] and deck.due("a") == march(4, "00:00")
  expect deck.review("a", :easy, march(12)) == march(22, "00:00")
}

test "a stubborn item that's brought back after a year is seen again within weeks of a pass" {
  var deck = learned(["a"], Settings { lapse_limit: 1 })
  _ = deck.review("a", :failed, march(2))
  pass_steps(edit deck, "a", march(2, "09:01"))
  expect deck.items["a"].set_aside is some(:stubborn)

  deck.bring_back(["a"])
  expect deck.preview("a", :hard, at("2028-03-02 09:00")) == at("2028-03-11 00:00")
  expect deck.preview("a", :easy, at("2028-03-02 09:00")) == at("2028-04-07 00:00")
}

test "raising the lapse limit, or turning it off, brings nothing back" {
  var deck = deck_with_stubborn_item()
  deck.set_settings(Settings { lapse_limit: each(some(3), none) })
  expect deck.list_set_aside() == ["a"]
}

test "an item that's over a new limit carries on until it next passes its last step" {
  var deck = learned(["a"])
  for _ in 0..2 { grade_when_due(edit deck, "a", [:failed, :easy, :easy]) }
  deck.set_settings(Settings { lapse_limit: 1 })
  grade_when_due(edit deck, "a", [:easy, :hard, :failed, :easy, :hard])
  expect deck.list_set_aside().is_empty()
  grade_when_due(edit deck, "a", [:easy])
  expect deck.items["a"].set_aside is some(:stubborn) and deck.items["a"].lapses == 3
}

test "setting an item aside by hand while it's relearned doesn't get it past the lapse limit" {
  var deck = learned(["a"], Settings { lapse_limit: 1 })
  grade_when_due(edit deck, "a", [:failed])
  before = deck.items["a"]
  if each(true, false) { deck.set_aside(["a"]) }
  deck.bring_back(["a"])
  expect deck.items["a"] == before
  grade_when_due(edit deck, "a", [:easy, :easy])
  expect deck.items["a"].set_aside is some(:stubborn)
}

test "a stubborn item gets the schedule that it would have had, even from a step that's gone" {
  var deck = learned(["a"])
  grade_when_due(edit deck, "a", [:easy, :easy, :easy, :failed, :easy])
  var limited = copy deck
  limited.set_settings(Settings { lapse_limit: 1, step_minutes: [5] })
  grade_when_due(edit deck, "a", [:easy])
  grade_when_due(edit limited, "a", [:easy])
  expect limited.items["a"] == Item { ..deck.items["a"], set_aside: :stubborn }
}
