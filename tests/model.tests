// Runs a deck beside a plain diary of reviews, through the calls that a user has. The diary works
// out what the queue should be from the rules' words, and uses none of the package's helpers.

import json
import random
import spacing { Deck, Grade, Item, Settings }

const ids: List<Text> = ["a", "b", "c", "d", "e", "f", "g", "h"]

data Entry { day: Int, id: Text, was: Item }
data Diary { entries: List<Entry> = [] }

fn day_of(deck: Deck, now: Moment) -> Int {
  local = now + 1m * deck.settings.utc_offset_minutes - 1h * deck.settings.day_start_hour
  local.seconds().floor_div(86_400)
}

fn is_due(deck: Deck, id: Str, now: Moment) -> Bool { deck.due(id) is some(due) and due <= now }

// Whether one more review would leave a day within the rules.
fn allows(deck: Deck, today: [Entry], id: Str) -> Bool {
  item = deck.items[id]
  if item.stage is :long_term(..) and item.group is not none {
    for entry in today {
      is_sibling = entry.was.group == item.group or deck.items.get(entry.id)?.group == item.group
      if is_sibling and entry.was.stage is :long_term(..) { return false }
    }
  }

  seen = Set.of(today.map(entry => entry.id))
  started = Set.of(today.filter(entry => entry.was.stage is :new).map(entry => entry.id))
  (seen.has(id) or seen.size < deck.settings.daily_limit)
    and (item.stage is not :new or started.has(id) or started.size < deck.settings.new_limit)
}

fn is_more_urgent(a: Item, b: Item, day: Int) -> Bool {
  match (a.stage, b.stage) {
    (:learning(x), :learning(y)) => x.due < y.due
    (:long_term(x), :long_term(y)) => {
      x_late = F64(day - x.due.day_number()) / F64(x.interval)
      y_late = F64(day - y.due.day_number()) / F64(y.interval)
      x_late > y_late or (x_late == y_late and x.interval < y.interval)
    }
    (:learning(_), _) | (:long_term(_), :new) => true
    else => false
  }
}

// Plays out the day: takes the most urgent item that's left, and reviews it if the rules allow.
fn Diary.check_queue(self, deck: Deck, now: Moment) {
  day = day_of(deck, now)
  var today = @entries.filter(entry => entry.day == day)
  var left = deck.items.keys().filter(id => deck.items[id].stage is :new or is_due(deck, id, now))
  var ready = List<Text>(), postponed = List<Text>()
  while not left.is_empty() {
    var best = 0
    for at, id in left {
      if is_more_urgent(deck.items[id], deck.items[left[best]], day) { best = at }
    }

    id = left.remove(best)
    if allows(deck, today, id) {
      today.push(Entry { day, id, was: deck.items[id] })
      ready.push(id)
    } else if is_due(deck, id, now) {
      postponed.push(id)
    }
  }

  queue = deck.queue(now)
  expect queue.ready == ready
  expect queue.postponed == postponed
}

// Tries a review, which may be of an item that isn't in the queue.
fn Diary.review(edit self, edit deck: Deck, id: Str, grade: Grade, now: Moment) {
  day = day_of(deck, now)
  before = copy deck.items
  is_allowed = before.get(id) is some(item)
    and (item.stage is :new or is_due(deck, id, now))
    and allows(deck, @entries.filter(entry => entry.day == day), id)

  if is_allowed {
    due_times = Grade.all.map(each_grade => deck.preview(id, each_grade, now))
    expect now < due_times[0] and due_times.is_sorted()
    expect deck.review(id, grade, now) == due_times[Int(grade)]
    @entries.push(Entry { day, id, was: before[id] })
  } else {
    expect deck.review(id, grade, now) fails _
  }

  expect before.all((other, item) => (is_allowed and other == id) or deck.items[other] == item)
}

fn some_settings(edit rng: random.Rng) -> Settings {
  Settings {
    daily_limit: rng.below(7),
    new_limit: rng.below(4),
    step_minutes: match rng.below(3) {
      0 => [1, 10]
      1 => [1440]
      else => [5, 5, 600]
    },
    max_interval_days: [1, 4, 30, 36_500][rng.below(4)],
    day_start_hour: rng.below(24),
    utc_offset_minutes: rng.below(2161) - 1080,
  }
}

fn some_group(edit rng: random.Rng) -> Text? {
  match rng.below(3) {
    0 => none
    1 => "red"
    else => "blue"
  }
}

// A run has to be long for siblings to reach long-term review, so its steps come from a seed.
test "a deck agrees with a diary, whatever the user and the clock do" (seed: u64) {
  var rng = random.new(seed), diary = Diary {}, now = Moment.from_seconds(1_800_000_000)
  var deck = Deck.new(some_settings(edit rng))
  for _ in 0..300 {
    id = ids[rng.below(ids.size)]
    grade = [Grade.failed, :hard, :easy, :easy, :easy][rng.below(5)]
    match rng.below(40) {
      0..=5 => if not deck.items.has(id) { deck.add(id, some_group(edit rng)) }
      6..=7 => if deck.items.has(id) { deck.set_group(id, some_group(edit rng)) }
      8 => if deck.items.has(id) { deck.remove([id]) }
      9 => deck.set_settings(some_settings(edit rng))
      10 => deck = json.decode<Deck>(json.encode(deck))
      11 => now -= 1h * rng.below(72)
      12 => now += 24h * rng.below(400)
      13..=16 => now += 1h * rng.below(48)
      17..=21 => now += 1m * rng.below(20)
      22..=26 => diary.review(edit deck, id, grade, now)
      else => if deck.queue(now).ready.first() is some(first) {
        diary.review(edit deck, first, grade, now)
      }
    }

    diary.check_queue(deck, now)
  }
}
