// Days off. even_week.tests follows what they add up to over two years.

import json
import spacing { DaysOff, Deck, Grade, Item, Queue, Settings, Weekday }
import ../helpers {
  at, deck_of, due_on, learned, march, on_step, pass_steps, queue_of, reviewed, weekends_off,
  working_on,
}

test "a nudge passes over the weekend, in a deck that has been saved and loaded too" {
  var deck = learned(["a"], weekends_off(), day: 2)
  if each(false, true) { deck = json.decode<Deck>(json.encode(deck)) }
  expect deck.review("a", :easy, march(3)) == march(5, "00:00")
  expect deck.items["a"].stage == due_on("2027-03-05", 2).stage

  deck = learned(["a"], day: 2)
  expect deck.review("a", :easy, march(3)) == march(6, "00:00")
  expect deck.items["a"].stage == due_on("2027-03-06", 3).stage
}

test "an interval that's too short to be nudged is kept, and its date moves back to Friday" {
  var deck = learned(["a"], weekends_off(), day: 3)
  expect deck.preview("a", :easy, march(4)) == march(8, "00:00")
  expect deck.preview("a", :hard, march(4)) == march(5, "00:00")
  expect deck.review("a", :hard, march(4)) == march(5, "00:00")
  expect deck.items["a"].stage == due_on("2027-03-05", 2).stage

  expect deck.queue(march(5)).ready == ["a"]
  expect deck.review("a", :hard, march(5)) == march(8, "00:00")
  expect deck.items["a"].stage == due_on("2027-03-08", 3).stage
}

test "items are spread over the working days, however light a day off is" {
  var deck = learned(["a", "b", "c"], Settings { days_off: Set.of([:friday]) })
  expect deck.review("a", :easy, march(2)) == march(4, "00:00")
  expect deck.review("b", :easy, march(2)) == march(6, "00:00")
  expect deck.review("c", :easy, march(2)) == march(4, "00:00")
}

test "if every day in the range is off, the interval is nudged as if none were" {
  var deck = learned(["a", "b"], day: 2)
  expect deck.review("a", :easy, march(3)) == march(6, "00:00")
  deck.set_settings(Settings { days_off: Set.of([:friday, :saturday, :sunday]) })

  // Saturday already has a review, so this would have gone to Friday.
  expect deck.review("b", :easy, march(3)) == march(4, "00:00")
  expect deck.items["b"].stage == due_on("2027-03-04", 2).stage
}

test "an item that's learned on Friday is due on Monday, and is late only from then" {
  var deck = learned(["a"], weekends_off(), day: 5)
  expect deck.items["a"] == due_on("2027-03-08", 1)
  expect deck.queue(march(each(5, 6, 7), "23:59")).ready.is_empty()

  // Two days late, easy would aim for 5 days.
  expect deck.review("a", :easy, march(8)) == march(11, "00:00")
}

test "a weekday goes by the user's time zone and start of day" {
  var deck = Deck.new(Settings { ..weekends_off(), utc_offset_minutes: 600 })
  deck.add("a")
  pass_steps(edit deck, "a", march(2, "22:00"))
  expect deck.review("a", :hard, march(3, "22:00")) == march(4, "14:00")

  // The user's Thursday lasts until 10:00 on Friday.
  late_riser = learned(["a"], Settings { ..weekends_off(), day_start_hour: 10 }, day: 5)
  expect late_riser.due("a") == march(5, "10:00")
}

test "new days off move no due date, and the item can be reviewed on its day off" {
  var deck = learned(["a"], day: 2)
  _ = deck.review("a", :easy, march(3))
  deck.set_settings(weekends_off())
  expect deck.due("a") == march(6, "00:00") and deck.queue(march(6)).ready == ["a"]
  expect deck.preview("a", :failed, march(6)) == march(6, "09:01")
  expect deck.review("a", :hard, march(6)) == march(10, "00:00")
}

test "giving up days off doesn't move a date back to where it would have been" {
  var deck = learned(["a"], weekends_off(), day: 5)
  deck.set_settings(Settings {})
  expect deck.due("a") == march(8, "00:00")
}

test "a day off has the usual queue and limits" {
  var deck = learned(["a", "b"], Settings { ..weekends_off(), daily_limit: 2 })
  for id in ["c", "d"] { deck.add(id) }
  expect deck.queue(march(6)) == queue_of(["a", "b"])
  for id in ["a", "c"] { _ = deck.review(id, :easy, march(6)) }
  expect deck.queue(march(6)) == Queue { ready: [], postponed: ["b"], next_step: march(6, "09:10") }
  expect deck.review("b", :easy, march(6)) fails :daily_limit
}

test "a stubborn item's due date is on a working day too" {
  var deck = learned(["a"], Settings { ..weekends_off(), lapse_limit: 1 }, day: 4)
  _ = deck.review("a", :failed, march(5))
  pass_steps(edit deck, "a", march(5, "09:01"))
  expect deck.list_set_aside() == ["a"] and deck.due("a") == march(8, "00:00")
}

test "any days can be off, short of all seven" {
  expect DaysOff.of(Set()) is not none
  expect DaysOff.of(working_on(each(Weekday.all)).days_off) is not none
  expect DaysOff.of(Set.of(Weekday.all)) is none
}

test "a date that can't be nudged off a day off moves back, or else on, and keeps its interval" {
  // On Monday the 1st, these aim for the 2nd, the 3rd, the 4th to the 6th, and the 10th to the
  // 12th.
  (interval, working, due) = each(
    (1, Weekday.monday, "2027-03-08"),
    (1, Weekday.wednesday, "2027-03-03"),
    (2, Weekday.tuesday, "2027-03-02"),
    (4, Weekday.tuesday, "2027-03-02"),
    (4, Weekday.monday, "2027-03-08"),
    (10, Weekday.saturday, "2027-03-06"),
  )

  item = on_step(1, march(1), interval)
  expect reviewed(item, :easy, march(1), working_on(working)) == due_on(due, interval)
}

test "a date goes past the maximum interval if no working day comes sooner" {
  settings = Settings { ..working_on(:friday), max_interval_days: 2 }
  after = reviewed(due_on("2027-03-01", 2), each(:hard, :easy), march(1), settings)
  expect after.stage == due_on("2027-03-05", 2).stage
}

test "a learning step isn't moved, even if it ends as a day off begins" {
  item = on_step(1, march(1, "23:55"))
  expect reviewed(item, :hard, march(1, "23:55"), working_on(:monday))
    == on_step(1, march(2, "00:00"))
}

test "the last week is shared out from a maximum of 14, and only by a long-term pass" {
  // On Monday the 1st, an ordinary nudge of 13 or 14 days can't reach Wednesday the 10th.
  (max_interval_days, item, interval) = each(
    (14, due_on("2027-03-01", 8), 9),
    (14, due_on("2027-03-01", 400), 9),
    (14, due_on("2027-03-01", 7), 14),
    (14, on_step(1, march(1), 14), 14),
    (13, due_on("2027-03-01", 13), 13),
  )

  settings = Settings { ..working_on(:wednesday), max_interval_days }
  expect reviewed(item, :easy, march(1), settings).stage == due_on("2027-03-10", interval).stage
}

test "with days off, a pass near the maximum may shorten an interval to reach a lighter day" {
  var deck = deck_of([("a", due_on("2027-03-05", 29)), ("b", due_on("2027-04-02", 30))])
  deck.set_settings(Settings { ..weekends_off(), max_interval_days: 30 })
  grade = each(Grade.hard, Grade.easy)

  var without = copy deck
  without.set_settings(Settings { max_interval_days: 30 })
  expect without.review("a", grade, march(5)) == at("2027-04-04 00:00")

  _ = deck.review("a", grade, march(5))
  expect deck.items["a"].stage == due_on("2027-04-01", 27).stage
}

test "with days off, the maximum's last week begins six days short of it" {
  (interval, due) = each((24, 31), (23, 29))
  settings = Settings { ..weekends_off(), max_interval_days: 30 }
  var deck = deck_of([("a", due_on("2027-03-01", interval))], settings)
  expect deck.review("a", :hard, march(1)) == march(due, "00:00")
}

test "in the maximum's last week, a sibling's day is the worst, unless that sibling is set aside" {
  var items: List<(Text, Item)> = [
    ("a", due_on("2027-03-01", 30, "cat")),
    ("b", due_on("2027-03-31", 30, "cat")),
  ]

  for day in [25, 26, 29, 30] {
    for n in 0..2 { items.push(("{day}, {n}", due_on("2027-03-{day}", 30))) }
  }

  var deck = deck_of(items, Settings { ..weekends_off(), max_interval_days: 30 })
  grade = each(Grade.hard, Grade.easy)
  expect deck.preview("a", grade, march(1)) == march(30, "00:00")
  deck.set_aside(["b"])
  expect deck.preview("a", grade, march(1)) == march(31, "00:00")
}

test "an item that's failed in the maximum's last week resumes at a quarter of its interval" {
  settings = Settings { ..weekends_off(), max_interval_days: 30 }
  var deck = deck_of([("a", due_on("2027-03-01", 28))], settings)
  _ = deck.review("a", :failed, march(1))
  pass_steps(edit deck, "a", march(1, "09:01"))
  expect deck.items["a"].stage == due_on("2027-03-08", 7).stage and deck.items["a"].lapses == 1
}
