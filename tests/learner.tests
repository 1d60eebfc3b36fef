// Follows a learner for months, and looks only at what they're shown.

import random
import spacing { Deck, Grade, Settings }

// Reviews until the day is done, and returns how many different items the day's queues offered.
fn study(edit deck: Deck, start: Moment, edit rng: random.Rng) -> Int {
  var now = start, offered = Set<Text>(), long_term_by_group = Map<Text, Text>()
  loop {
    queue = deck.queue(now)
    for id in queue.ready {
      offered.add(id)
      if deck.items[id].stage is :long_term(..) and deck.items[id].group is some(group) {
        expect long_term_by_group.get_or_insert(group, id) == id
      }
    }

    if queue.ready.first() is some(id) {
      grade: Grade = match rng.below(10) {
        0 => :failed
        1 => :hard
        else => :easy
      }

      _ = deck.review(id, grade, now)
      now += 10s
    } else {
      now = queue.next_step else return offered.size
    }
  }
}

test "a learner who stays away for a year never sees more than the limit, and catches up" {
  var rng = random.new(each(1, 2, 3)), now = Moment.from_seconds(1_800_000_000)
  var deck = Deck.new(Settings { daily_limit: 20, new_limit: 6 })
  for n in 0..120 { deck.add("item {n}", "group {n / 3}") }
  for _ in 0..60 {
    expect study(edit deck, now, edit rng) <= 20
    now += 24h
  }

  expect deck.items.all((_, item) => item.stage is :long_term(..))

  now += 24h * 365
  before = copy deck.items
  expect deck.queue(now).postponed.size == 100

  // Six full days would be enough, but forgotten items come back, and siblings take turns.
  for day in 0..10 {
    offered = study(edit deck, now, edit rng)
    expect if day < 5 { offered == 20 } else { offered <= 20 }
    expect deck.items.count((id, item) => item != before[id]) <= 20 * (day + 1)
    now += 24h
  }

  expect deck.items.all((id, item) => item != before[id])
}
