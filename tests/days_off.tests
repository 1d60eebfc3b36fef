import json
import spacing { Deck, Queue, Settings }
import ../helpers { due_on, learned, march, pass_steps, queue_of, weekends_off }

test "a nudge passes over the weekend, in a deck that has been saved and loaded too" {
  var deck = learned(["a"], weekends_off(), day: 2)
  if each(false, true) { deck = json.decode<Deck>(json.encode(deck)) }
  expect deck.review("a", :easy, march(3)) == march(5, "00:00")
  expect deck.items["a"].stage == due_on("2027-03-05", 2).stage

  deck = learned(["a"], day: 2)
  expect deck.review("a", :easy, march(3)) == march(6, "00:00")
  expect deck.items["a"].stage == due_on("2027-03-06", 3).stage
}

test "an interval that's too short to be nudged is kept, and its date moves back to Friday" {
  var deck = learned(["a"], weekends_off(), day: 3)
  expect deck.preview("a", :easy, march(4)) == march(8, "00:00")
  expect deck.preview("a", :hard, march(4)) == march(5, "00:00")
  expect deck.review("a", :hard, march(4)) == march(5, "00:00")
  expect deck.items["a"].stage == due_on("2027-03-05", 2).stage

  expect deck.queue(march(5)).ready == ["a"]
  expect deck.review("a", :hard, march(5)) == march(8, "00:00")
  expect deck.items["a"].stage == due_on("2027-03-08", 3).stage
}

test "items are spread over the working days, however light a day off is" {
  var deck = learned(["a", "b", "c"], Settings { days_off: Set.of([:friday]) })
  expect deck.review("a", :easy, march(2)) == march(4, "00:00")
  expect deck.review("b", :easy, march(2)) == march(6, "00:00")
  expect deck.review("c", :easy, march(2)) == march(4, "00:00")
}

test "if every day in the range is off, the interval is nudged as if none were" {
  var deck = learned(["a", "b"], day: 2)
  expect deck.review("a", :easy, march(3)) == march(6, "00:00")
  deck.set_settings(Settings { days_off: Set.of([:friday, :saturday, :sunday]) })

  // Saturday already has a review, so this would have gone to Friday.
  expect deck.review("b", :easy, march(3)) == march(4, "00:00")
  expect deck.items["b"].stage == due_on("2027-03-04", 2).stage
}

test "an item that's learned on Friday is due on Monday, and is late only from then" {
  var deck = learned(["a"], weekends_off(), day: 5)
  expect deck.items["a"] == due_on("2027-03-08", 1)
  expect deck.queue(march(each(5, 6, 7), "23:59")).ready.is_empty()

  // Two days late, easy would aim for 5 days.
  expect deck.review("a", :easy, march(8)) == march(11, "00:00")
}

test "a weekday goes by the user's time zone and start of day" {
  var deck = Deck.new(Settings { ..weekends_off(), utc_offset_minutes: 600 })
  deck.add("a")
  pass_steps(edit deck, "a", march(2, "22:00"))
  expect deck.review("a", :hard, march(3, "22:00")) == march(4, "14:00")

  // The user's Thursday lasts until 10:00 on Friday.
  late_riser = learned(["a"], Settings { ..weekends_off(), day_start_hour: 10 }, day: 5)
  expect late_riser.due("a") == march(5, "10:00")
}

test "new days off move no due date, and the item can be reviewed on its day off" {
  var deck = learned(["a"], day: 2)
  _ = deck.review("a", :easy, march(3))
  deck.set_settings(weekends_off())
  expect deck.due("a") == march(6, "00:00") and deck.queue(march(6)).ready == ["a"]
  expect deck.preview("a", :failed, march(6)) == march(6, "09:01")
  expect deck.review("a", :hard, march(6)) == march(10, "00:00")
}

test "giving up days off doesn't move a date back to where it would have been" {
  var deck = learned(["a"], weekends_off(), day: 5)
  deck.set_settings(Settings {})
  expect deck.due("a") == march(8, "00:00")
}

test "a day off has the usual queue and limits" {
  var deck = learned(["a", "b"], Settings { ..weekends_off(), daily_limit: 2 })
  for id in ["c", "d"] { deck.add(id) }
  expect deck.queue(march(6)) == queue_of(["a", "b"])
  for id in ["a", "c"] { _ = deck.review(id, :easy, march(6)) }
  expect deck.queue(march(6)) == Queue { ready: [], postponed: ["b"], next_step: march(6, "09:10") }
  expect deck.review("b", :easy, march(6)) fails :daily_limit
}

test "a stubborn item's due date is on a working day too" {
  var deck = learned(["a"], Settings { ..weekends_off(), lapse_limit: 1 }, day: 4)
  _ = deck.review("a", :failed, march(5))
  pass_steps(edit deck, "a", march(5, "09:01"))
  expect deck.list_set_aside() == ["a"] and deck.due("a") == march(8, "00:00")
}
