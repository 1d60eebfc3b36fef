// Follows someone who rechecks records on every working day, and always passes them.

import spacing { DaysOff, Deck, Settings, Weekday }
import ../helpers { march, weekends_off }

// Starts on Monday the 1st, and returns each working day's mean reviews in the later half of the
// weeks.
fn mean_reviews(settings: Settings, records: Size, weeks: Size) -> List<F64> {
  var deck = Deck.new(settings), totals = Map<Weekday, Int>()
  for n in 0..records { deck.add("{n}") }
  for day in 0..7 * weeks {
    weekday = Weekday.all[day % 7]
    if settings.days_off.has(weekday) { continue }

    for clock in ["09:00", "09:10"] {
      now = march(1, clock) + 24h * day
      ready = deck.queue(now).ready
      for id in ready { _ = deck.review(id, :easy, now) }
      if day / 7 >= weeks / 2 { totals.get_or_insert(weekday, 0) += ready.size }
    }
  }

  totals.values().map(total => F64(total) / F64(weeks - weeks / 2))
}

test "with weekends off, 500 records at the maximum are spread over all five weekdays" {
  (max_interval_days, least, most) = each((30, 24.0, 26.0), (23, 32.0, 35.0))
  settings = Settings { ..weekends_off(), max_interval_days }
  means = mean_reviews(settings, records: 500, weeks: 104)
  expect means.size == 5 and means.all(mean => least <= mean <= most)
}

type SomeDaysOff = DaysOff where not it.is_empty()

// A longer maximum would leave these records too few reviews a day to tell a crowded one by.
type Maximum = Int where 14 <= it <= 60

test "working days are within two reviews of each other, for any days off and a maximum from 14" (
  days_off: SomeDaysOff,
  max_interval_days: Maximum,
) {
  means = mean_reviews(Settings { max_interval_days, days_off }, records: 100, weeks: 104)
  expect means.all(mean => mean > 0.0 and means.all(other => mean - other <= 2.0))
}
