import time { Date }
import ./spacing { Days, Deck, Item, Learning, LongTerm, Settings }

// Reads a time in UTC, such as "2027-03-01 09:00".
pub fn at(text: Str) -> Moment { time.parse("{text}:00Z") else panic("not a time: {text}") }

pub fn date(text: Str) -> Date { Date.parse(text) else panic("not a date: {text}") }

// An item in long-term review.
pub fn due_on(due: Str, interval: Days, take group: Text? = none) -> Item {
  Item { group, stage: :long_term(LongTerm { due: date(due), interval }) }
}

// An item in the learning steps.
pub fn on_step(step: Size, due: Str, interval: Days = 1) -> Item {
  Item { stage: :learning(Learning { step, due: at(due), interval }) }
}

// Reads a time in March 2027, such as `march(2, "09:10")`.
pub fn march(day: Int, clock: Str = "09:00") -> Moment { at("2027-03-{day.zero_pad(2)} {clock}") }

// Returns a deck whose items have all passed their steps on one day of March 2027, and so are due
// on the next working day.
pub fn learned(ids: [Text], take settings: Settings = Settings {}, day: Int = 1) -> Deck {
  var deck = Deck.new(settings)
  for id in ids {
    deck.add(id)
    for clock in ["09:00", "09:10"] { _ = deck.review(id, :easy, march(day, clock)) }
  }

  deck
}
