// March 2027 begins on a Monday.

import json
import spacing { Deck, Queue, Settings }
import ../helpers { march }

fn weekends_off() -> Settings { Settings { days_off: Set.of([:saturday, :sunday]) } }

test "days off are saved by name" {
  saved = json.encode(Deck.new(weekends_off()))
  expect saved.contains(`"days_off":["saturday","sunday"]`)
  expect json.decode<Deck>(saved).settings == weekends_off()
}

test "a saved deck with all seven days off, or with one that isn't a day, doesn't load" {
  saved = json.encode(Deck.new(weekends_off()))
  days = each(`"monday","tuesday","wednesday","thursday","friday","saturday"`, `"someday"`)
  expect json.decode<Deck>(saved.replace(`"saturday"`, days)) fails json.Error { .. }
}

test "a deck from before there were days off has none, and the same queue and due dates" {
  // That version saved this just after "a" had been graded easy on the 3rd.
  saved = `{"settings":{"daily_limit":200,"new_limit":20,"step_minutes":[1,10],`
    + `"max_interval_days":36500,"day_start_hour":0,"utc_offset_minutes":0},"items":{`
    + `"a":{"stage":{"long_term":{"due":"2027-03-06","interval":3}},"ease":255,"lapses":0,`
    + `"passes_since_lapse":0},"b":{"stage":{"long_term":{"due":"2027-03-03","interval":1}},`
    + `"ease":250,"lapses":0,"passes_since_lapse":0},"c":{"stage":"new","ease":250,"lapses":0,`
    + `"passes_since_lapse":0}},"history":{`
    + `"2027-03-02":{"reviewed":["a","b"],"new":["a","b"],"long_term":[],"groups":[]},`
    + `"2027-03-03":{"reviewed":["a"],"new":[],"long_term":["a"],"groups":[]}}}`

  deck = json.decode<Deck>(saved)
  expect deck.settings.days_off.is_empty()
  expect deck.queue(march(6)) == Queue { ready: ["b", "a", "c"], postponed: [], next_step: none }
  expect deck.due("a") == march(6, "00:00") and deck.due("b") == march(3, "00:00")
}
