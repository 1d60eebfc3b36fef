// Runs a deck beside two plain models, through the calls that a user has. model_diary.tests works
// out the queue, the logs and the refusals, and model_dates.tests the long-term due dates.

import json
import random
import spacing { DaysOff, Deck, Grade, LapseLimit, Settings, Weekday }
import ./model_dates { next_review }
import ./model_diary { Diary, day_of }

const ids: List<Text> = ["a", "b", "c", "d", "e", "f", "g", "h"]

// A third of the time there are none. Otherwise it's any set of days that's allowed.
fn some_days_off(edit rng: random.Rng) -> DaysOff {
  bits = if rng.below(3) == 0 { 0 } else { rng.below(127) }
  Set.of(Weekday.all.filter(day => ((bits >> Int(day)) & 1) == 1))
}

fn some_settings(edit rng: random.Rng) -> Settings {
  Settings {
    daily_limit: rng.below(7),
    new_limit: rng.below(4),
    step_minutes: match rng.below(3) {
      0 => [1, 10]
      1 => [1440]
      else => [5, 5, 600]
    },
    max_interval_days: [1, 4, 30, 36_500][rng.below(4)],
    day_start_hour: rng.below(24),
    utc_offset_minutes: rng.below(2161) - 1080,
    lapse_limit: LapseLimit.of(rng.below(3)),  // It's off if that's 0.
    days_off: some_days_off(edit rng),
  }
}

fn some_ids(edit rng: random.Rng, most: Size) -> List<Text> {
  List.filled_by(rng.below(most + 1), _ => ids[rng.below(ids.size)])
}

fn some_group(edit rng: random.Rng) -> Text? {
  match rng.below(3) {
    0 => none
    1 => "red"
    else => "blue"
  }
}

// A run has to be long for siblings to reach long-term review, so its steps come from a seed.
test "a deck agrees with a diary, whatever the user and the clock do" (seed: u64) {
  var rng = random.new(seed), now = Moment.from_seconds(1_800_000_000)
  var diary = Diary { settings: some_settings(edit rng) }
  var deck = Deck.new(diary.settings)
  for _ in 0..345 {
    id = ids[rng.below(ids.size)]
    grade = [Grade.failed, :hard, :easy, :easy, :easy][rng.below(5)]
    match rng.below(48) {
      0..=5 => diary.add(edit deck, id, some_group(edit rng))
      6..=7 => diary.set_group(edit deck, id, some_group(edit rng))
      8 => diary.remove(edit deck, id)
      9 => {
        diary.settings = some_settings(edit rng)
        deck.set_settings(diary.settings)
      }
      10 => deck = json.decode<Deck>(json.encode(deck))
      11 => now -= 1h * rng.below(72)
      12 => now += 24h * rng.below(400)
      13..=16 => now += 1h * rng.below(48)
      17..=21 => now += 1m * rng.below(20)
      22..=26 => diary.review(edit deck, id, grade, now)
      27 => diary.forget_before(edit deck, day_of(deck, now) + rng.below(7) - 4)
      28 => now += 1us * rng.below(1_000_000)
      29 => diary.call_on_list(edit deck, :set_aside, some_ids(edit rng, 3), now)
      30..=32 => diary.call_on_list(edit deck, :bring_back, some_ids(edit rng, 4), now)
      33..=34 => diary.call_on_list(edit deck, :bring_forward, some_ids(edit rng, 3), now)
      else => if deck.queue(now).ready.first() is some(first) {
        diary.review(edit deck, first, grade, now)
      }
    }

    diary.check_state(deck, now)
    diary.check_queue(deck, now)
  }
}

// The diary's few items seldom crowd a nudge's range, so this has many that fall due together.
test "a crowded deck gets the due dates that the rules give, for any days off" (seed: u64) {
  var rng = random.new(seed), now = Moment.from_seconds(1_800_000_000)
  var deck = Deck.new(Settings {
    new_limit: 30,
    step_minutes: [1],
    max_interval_days: [2, 5, 13, 14, 25, 36_500][rng.below(6)],
  })

  for n in 0..30 {
    deck.add("{n}", if n < 12 { "group {n / 3}" } else { none })
  }

  for _ in 0..12 {
    deck.set_settings(Settings { ..deck.settings, days_off: some_days_off(edit rng) })
    for id in deck.queue(now).ready {
      expect Grade.all.map(grade => deck.preview(id, grade, now)).is_sorted()
      grade = [Grade.failed, :hard, :hard, :easy, :easy][rng.below(5)]
      expected = next_review(deck, id, grade, day_of(deck, now))
      _ = deck.review(id, grade, now)
      if deck.items[id].stage is :long_term(next) { expect next == expected }
    }

    now += 24h * (1 + rng.below(8))
  }
}
