// A learner studies 120 flash cards, with a front and a back for each of 60 words. They go away
// for two months, and come back to a backlog. Each line of output is one day.

import random
import spacing { Deck, Grade, Settings }
import time

fn main() {
  var deck = Deck.new(Settings { daily_limit: 30, new_limit: 10 })
  for word in 1..=60 {
    deck.add("word {word}, front", group: "word {word}")
    deck.add("word {word}, back", group: "word {word}")
  }

  var learner = random.new(1)
  first_morning = time.parse("2027-03-01T09:00:00Z") else panic("that's a time")
  for day in 0..20 { study(edit deck, first_morning + 24h * day, edit learner) }
  Console.print("(two months away)")
  for day in 80..90 { study(edit deck, first_morning + 24h * day, edit learner) }
}

// A real program would show each card, ask for its grade and read the time from `Clock.now()`.
fn study(edit deck: Deck, morning: Moment, edit learner: random.Rng) {
  var now = morning
  loop {
    queue = deck.queue(now)
    if queue.ready.first() is some(id) {
      _ = deck.review(id, some_grade(edit learner), now)
      now += 10s
    } else {
      now = queue.next_step else break
    }
  }

  date = deck.date_at(morning)
  log = deck.log(date)
  bar = "+".repeat(log.new.size) + "#".repeat(log.reviewed.size - log.new.size)
  postponed = deck.queue(now).postponed.size
  Console.print("{date} {bar.pad_end(30)} {log.reviewed.size} reviewed, {postponed} postponed")
}

fn some_grade(edit learner: random.Rng) -> Grade {
  match learner.below(10) {
    0 => :failed
    1 => :hard
    else => :easy
  }
}
