import json
import spacing { Deck, Grade }
import ../helpers { learned, march }

// Reviews an item as soon as it's due, once with each of these grades.
fn grade_when_due(edit deck: Deck, id: Str, grades: [Grade]) {
  for grade in grades { _ = deck.review(id, grade, deck.due(id) else march(1)) }
}

test "failing a long-term review adds a lapse, and failing a step doesn't" {
  var deck = Deck.new()
  deck.add("a")
  grade_when_due(edit deck, "a", [:failed, :failed, :easy, :easy])
  expect deck.items["a"].lapses == 0
  grade_when_due(edit deck, "a", [:failed, :failed, :easy, :failed, :easy, :easy])
  expect deck.items["a"].lapses == 1
  grade_when_due(edit deck, "a", [:failed])
  expect deck.items["a"].lapses == 2
}

test "three passes in a row clear the lapses, even across a save, and steps aren't passes" {
  var deck = learned(["a"])
  for _ in 0..2 {
    grade_when_due(edit deck, "a", [:failed, :hard, :easy, :easy])
  }

  for _ in 0..3 {
    expect deck.items["a"].lapses == 2
    deck = json.decode<Deck>(json.encode(deck))
    grade_when_due(edit deck, "a", [each(Grade.hard, Grade.easy)])
  }

  expect deck.items["a"].lapses == 0
}

test "a lapse starts the row of passes again" {
  var deck = learned(["a"])
  for _ in 0..3 {
    grade_when_due(edit deck, "a", [:failed, :easy, :easy, :hard, :hard])
  }

  expect deck.items["a"].lapses == 3
  grade_when_due(edit deck, "a", [:hard])
  expect deck.items["a"].lapses == 0
}
