// The user's dates, the log that each has, and forgetting those logs.

import spacing { DayLog, Deck, Settings }
import ../helpers { at, date, deck_with_siblings, march }

test "the user's date follows their time zone and start of day, and finds that day's log" {
  (utc_offset_minutes, day_start_hour, moment, expected) = each(
    (-300, 0, "2027-01-16 04:59", "2027-01-15"),
    (-300, 0, "2027-01-16 05:00", "2027-01-16"),
    (330, 0, "2027-01-16 18:30", "2027-01-17"),
    (0, 4, "2027-01-16 03:59", "2027-01-15"),
    (-1080, 23, "2027-01-16 16:59", "2027-01-14"),
  )

  var deck = Deck.new(Settings { utc_offset_minutes, day_start_hour })
  deck.add("cat")
  _ = deck.review("cat", :easy, at(moment))
  expect deck.date_at(at(moment)) == date(expected)
  expect deck.log(date(expected)).reviewed == Set.of(["cat"])
}

test "a time that's off the calendar has no date and no queue" {
  moment = at(each("0000-12-31 23:59", "9900-01-01 00:00"))
  expect Deck.new().date_at(moment) fails :time_out_of_range
  expect Deck.new().queue(moment) fails :time_out_of_range
}

test "old logs can be forgotten" {
  var deck = Deck.new()
  deck.add("cat")
  for day in [1, 2] { _ = deck.review("cat", :hard, march(day)) }
  expect deck.log(date("2027-03-01")).new == Set.of(["cat"])
  deck.forget_logs_before(date("2027-03-02"))
  expect deck.log(date("2027-03-01")) == DayLog {}
  expect deck.log(date("2027-03-02")) == DayLog { reviewed: Set.of(["cat"]) }
}

test "forgetting last week's logs leaves today's limit and sibling turns" {
  var deck = deck_with_siblings(Settings { daily_limit: 1 })
  _ = deck.review("back", :easy, march(1))
  _ = deck.review("other", :easy, march(2))
  deck.forget_logs_before(date("2027-02-22"))
  expect deck.review("front", :easy, march(1, "09:01")) fails :sibling_reviewed
  expect deck.review("front", :easy, march(2, "09:01")) fails :daily_limit
}

test "forgetting the logs before the UTC date doesn't reopen the user's day" {
  var deck = Deck.new(Settings { utc_offset_minutes: -300, daily_limit: 1 })
  for id in ["cat", "dog"] { deck.add(id) }
  _ = deck.review("cat", :easy, at("2027-01-16 01:00"))
  deck.forget_logs_before(date("2027-01-16"))
  expect deck.review("dog", :easy, at("2027-01-16 01:01")) fails :daily_limit

  // Once a later day has had a review, that one is over.
  _ = deck.review("dog", :easy, at("2027-01-16 05:00"))
  deck.forget_logs_before(date("2027-01-16"))
  expect deck.log(date("2027-01-15")) == DayLog {}
}

test "forgetting every log doesn't give a sibling a second turn today" {
  var deck = deck_with_siblings()
  _ = deck.review("other", :easy, march(1))
  _ = deck.review("back", :easy, march(2))
  deck.forget_logs_before(date("9999-12-31"))
  expect deck.log(date("2027-03-01")) == DayLog {}
  expect deck.review("front", :easy, march(2, "09:01")) fails :sibling_reviewed
}

// This test and the next show the two ways in which NOTES.md lets a user get a second day's
// reviews.
test "a day starts afresh if its log is forgotten while the clock is wrongly ahead" {
  var deck = deck_with_siblings(Settings { daily_limit: 1 })
  _ = deck.review("back", :easy, march(1))
  _ = deck.review("other", :easy, at("2027-04-01 09:00"))
  deck.forget_logs_before(deck.date_at(at("2027-04-01 09:00") - 24h * 7))
  expect deck.queue(march(1, "09:05")).ready == ["front"]
}

test "settings that move the user to another date give them that date's places and turns" {
  var deck = deck_with_siblings(Settings { daily_limit: 1 })
  _ = deck.review("back", :easy, march(1, "01:00"))
  deck.set_settings(Settings { daily_limit: 1, day_start_hour: 4 })
  expect deck.review("front", :easy, march(1, "01:01")) succeeds

  // The first date is still full when it comes round again.
  expect deck.review("other", :easy, march(1, "04:00")) fails :daily_limit
}
