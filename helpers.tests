import time { Date }
import ./spacing { Days, Item, Learning, LongTerm }

// Reads a time in UTC, such as "2027-03-01 09:00".
pub fn at(text: Str) -> Moment { time.parse("{text}:00Z") else panic("not a time: {text}") }

pub fn date(text: Str) -> Date { Date.parse(text) else panic("not a date: {text}") }

// An item in long-term review.
pub fn due_on(due: Str, interval: Days, take group: Text? = none) -> Item {
  Item { group, stage: :long_term(LongTerm { due: date(due), interval }) }
}

// An item in the learning steps.
pub fn on_step(step: Size, due: Str, interval: Days = 1) -> Item {
  Item { stage: :learning(Learning { step, due: at(due), interval }) }
}
