// The helpers that more than one file of tests may need.

import json
import time { Date }
import ./spacing { Days, Deck, Grade, Item, Learning, LongTerm, Queue, Settings, Weekday }

// Reads a time in UTC, such as "2028-03-01 09:00".
pub fn at(text: Str) -> Moment { time.parse("{text}:00Z") else panic("not a time: {text}") }

// Reads a time in March 2027, which begins on a Monday, such as `march(2, "09:10")`.
pub fn march(day: Int, clock: Str = "09:00") -> Moment { at("2027-03-{day.zero_pad(2)} {clock}") }

pub fn date(text: Str) -> Date { Date.parse(text) else panic("not a date: {text}") }

pub fn weekends_off() -> Settings { Settings { days_off: Set.of([:saturday, :sunday]) } }

// Only this day of the week is a working day.
pub fn working_on(working: Weekday) -> Settings {
  Settings { days_off: Set.of(Weekday.all.filter(day => day != working)) }
}

// An item in long-term review.
pub fn due_on(due: Str, interval: Days, take group: Text? = none) -> Item {
  Item { group, stage: :long_term(LongTerm { due: date(due), interval }) }
}

// An item in the learning steps.
pub fn on_step(step: Size, due: Moment, interval: Days = 1) -> Item {
  Item { stage: :learning(Learning { step, due, interval }) }
}

// A queue with no learning step still to come.
pub fn queue_of(take ready: List<Text>, take postponed: List<Text> = []) -> Queue {
  Queue { ready, postponed, next_step: none }
}

// Returns a deck that has these items, in this order, and no logs. Only a save can give a deck an
// item that isn't new, so it's loaded from one.
pub fn deck_of(take items: List<(Text, Item)>, take settings: Settings = Settings {}) -> Deck {
  saved = `{"settings":{},"history":{},"items":` + json.encode(Map.of_pairs(items)) + "}"
  var deck = json.decode<Deck>(saved)
  deck.set_settings(settings)
  deck
}

// Returns an item as a review leaves it, in a deck that has no others.
pub fn reviewed(item: Item, grade: Grade, now: Moment, settings: Settings = Settings {}) -> Item {
  var deck = deck_of([("a", item)], settings)
  _ = deck.review("a", grade, now)
  deck.items["a"]
}

// Grades an item easy on both of the default steps, at this time and ten minutes later.
pub fn pass_steps(edit deck: Deck, id: Str, start: Moment) {
  for now in [start, start + 10m] { _ = deck.review(id, :easy, now) }
}

// Returns a deck whose items have all passed their steps on one day of March 2027, and so are due
// on the next working day.
pub fn learned(ids: [Text], take settings: Settings = Settings {}, day: Int = 1) -> Deck {
  var deck = Deck.new(settings)
  for id in ids {
    deck.add(id)
    pass_steps(edit deck, id, march(day))
  }

  deck
}

// "a" and "b" are in the group "cat", and were learned on the 1st.
pub fn learned_siblings() -> Deck {
  var deck = learned(["a", "b"])
  for id in ["a", "b"] { deck.set_group(id, "cat") }
  deck
}

// On the 1st, "back" is the most overdue, and is a sibling of "front".
pub fn deck_with_siblings(take settings: Settings = Settings {}) -> Deck {
  items: List<(Text, Item)> = [
    ("front", due_on("2027-02-27", 10, "cat")),
    ("back", due_on("2027-02-25", 10, "cat")),
    ("other", due_on("2027-03-01", 10)),
  ]

  deck_of(items, settings)
}
