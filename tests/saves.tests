// Saving and loading: today's saves, those of earlier versions, and damaged ones.

import json
import spacing { DayLog, Deck, Item, Settings }
import ../helpers {
  at, date, deck_with_siblings, due_on, learned, march, on_step, pass_steps, queue_of, weekends_off,
}

const stubborn_save = `{"settings":{"daily_limit":200,"new_limit":20,"step_minutes":[1,10],`
  + `"max_interval_days":36500,"day_start_hour":0,"utc_offset_minutes":0,"lapse_limit":1,`
  + `"days_off":["sunday"]},"items":{"a":{"group":"g",`
  + `"stage":{"long_term":{"due":"2027-03-03","interval":1}},`
  + `"ease":230,"lapses":1,"passes_since_lapse":0,"set_aside":"stubborn"}},"history":{`
  + `"2027-03-01":{"reviewed":["a"],"new":["a"],"long_term":[],"groups":[]},`
  + `"2027-03-02":{"reviewed":["a"],"new":[],"long_term":["a"],"groups":["g"]}}}`

test "a deck that uses every field is saved as exactly this line, and loads as the same" {
  var deck = Deck.new(Settings { lapse_limit: 1, days_off: Set.of([:sunday]) })
  deck.add("a", "g")
  pass_steps(edit deck, "a", march(1))
  _ = deck.review("a", :failed, march(2))
  pass_steps(edit deck, "a", march(2, "09:01"))
  expect json.encode(deck) == stubborn_save
  expect json.encode(json.decode<Deck>(stubborn_save)) == stubborn_save
}

test "a call on an empty list of ids succeeds, and leaves the save as it was" {
  var deck = json.decode<Deck>(stubborn_save)
  match each(0..4) {
    0 => deck.remove([])
    1 => deck.set_aside([])
    2 => deck.bring_back([])
    else => deck.bring_forward([], march(2))
  }

  expect json.encode(deck) == stubborn_save
}

test "a saved deck remembers the day's reviews" {
  var deck = deck_with_siblings(Settings { daily_limit: 2 })
  deck.add("new")
  _ = deck.review("back", :easy, march(1))
  _ = deck.review("new", :easy, march(1))

  var loaded = json.decode<Deck>(json.encode(deck))
  expect json.encode(loaded) == json.encode(deck)
  expect loaded.review("front", :easy, march(1, "09:10")) fails :sibling_reviewed
  expect loaded.review("other", :easy, march(1, "09:10")) fails :daily_limit
  expect loaded.review("new", :easy, march(1, "09:10")) == march(2, "00:00")
}

test "any id and group can be saved, on the first and last days too" (id: Text, group: Text?) {
  (utc_offset_minutes, moment) = each((1080, "0000-12-31 06:00"), (-1080, "9900-01-01 17:59"))
  var deck = Deck.new(Settings { utc_offset_minutes })
  deck.add(id, group)
  _ = deck.review(id, :hard, at(moment) + 1us)

  loaded = json.decode<Deck>(json.encode(deck))
  expect loaded == deck
}

test "lapses, items that are set aside and the lapse limit are saved under these names" {
  saved = `{"settings":{"lapse_limit":3},"history":{},"items":{`
    + `"a":{"stage":"new","ease":250,"lapses":2,"passes_since_lapse":1,"set_aside":"by_hand"},`
    + `"b":{"stage":"new","ease":250,"lapses":4,"set_aside":"stubborn"}}}`

  deck = json.decode<Deck>(saved)
  expect deck.settings == Settings { lapse_limit: 3 }
  expect deck.items.values() == [
    Item { lapses: 2, passes_since_lapse: 1, set_aside: :by_hand },
    Item { lapses: 4, set_aside: :stubborn },
  ]
}

test "days off are saved by name" {
  saved = json.encode(Deck.new(weekends_off()))
  expect saved.contains(`"days_off":["saturday","sunday"]`)
  expect json.decode<Deck>(saved).settings == weekends_off()
}

test "a deck that an earlier version saved still means the same" {
  saved = `{"settings":{"daily_limit":2,"new_limit":1,"step_minutes":[5,60],`
    + `"max_interval_days":90,"day_start_hour":4,"utc_offset_minutes":-300},"items":{`
    + `"z":{"group":"cat","stage":{"long_term":{"due":"2027-02-27","interval":10}},"ease":235},`
    + `"y":{"stage":{"learning":{"step":1,"due":"2027-03-01T15:00:00.000Z","interval":3}},"ease":180},`
    + `"x":{"stage":"new","ease":250}},"history":{`
    + `"2027-03-01":{"reviewed":["y","w"],"new":["y"],"long_term":["w"],"groups":["cat"]}}}`

  deck = json.decode<Deck>(saved)
  expect deck.settings == Settings {
    daily_limit: 2,
    new_limit: 1,
    step_minutes: [5, 60],
    max_interval_days: 90,
    day_start_hour: 4,
    utc_offset_minutes: -300,
  }

  expect deck.items.values() == [
    Item { ..due_on("2027-02-27", 10, "cat"), ease: 235 },
    Item { ..on_step(1, march(1, "15:00"), 3), ease: 180 },
    Item {},
  ]

  expect deck.queue(march(1, "15:00")) == queue_of(["y"], ["z"])
  expect deck.preview("z", :easy, march(1, "15:00")) fails :sibling_reviewed
}

test "a deck from before there were lapses has none, nothing set aside and no lapse limit" {
  // That version saved this just after "learning" had failed a long-term review.
  saved = `{"settings":{"daily_limit":200,"new_limit":20,"step_minutes":[1,10],`
    + `"max_interval_days":36500,"day_start_hour":0,"utc_offset_minutes":0},"items":{`
    + `"new":{"stage":"new","ease":250},"learning":{"stage":{"learning":`
    + `{"step":0,"due":"2027-03-02T09:01:00.000Z","interval":1}},"ease":230},`
    + `"long-term":{"stage":{"long_term":{"due":"2027-03-02","interval":1}},"ease":250}},"history":{`
    + `"2027-03-01":{"reviewed":["learning","long-term"],"new":["learning","long-term"],`
    + `"long_term":[],"groups":[]},`
    + `"2027-03-02":{"reviewed":["learning"],"new":[],"long_term":["learning"],"groups":[]}}}`

  deck = json.decode<Deck>(saved)
  expect deck.queue(march(2, "09:01")) == queue_of(["learning", "long-term", "new"])
  expect deck.due("new") is none
  expect deck.due("learning") == march(2, "09:01")
  expect deck.due("long-term") == march(2, "00:00")
  expect deck.items.all((_, found) => found.lapses == 0)
  expect deck.list_set_aside().is_empty() and deck.settings.lapse_limit is none
}

test "a deck from before there were days off has none, and the same queue and due dates" {
  // That version saved this just after "a" had been graded easy on the 3rd.
  saved = `{"settings":{"daily_limit":200,"new_limit":20,"step_minutes":[1,10],`
    + `"max_interval_days":36500,"day_start_hour":0,"utc_offset_minutes":0},"items":{`
    + `"a":{"stage":{"long_term":{"due":"2027-03-06","interval":3}},"ease":255,"lapses":0,`
    + `"passes_since_lapse":0},"b":{"stage":{"long_term":{"due":"2027-03-03","interval":1}},`
    + `"ease":250,"lapses":0,"passes_since_lapse":0},"c":{"stage":"new","ease":250,"lapses":0,`
    + `"passes_since_lapse":0}},"history":{`
    + `"2027-03-02":{"reviewed":["a","b"],"new":["a","b"],"long_term":[],"groups":[]},`
    + `"2027-03-03":{"reviewed":["a"],"new":[],"long_term":["a"],"groups":[]}}}`

  deck = json.decode<Deck>(saved)
  expect deck.settings.days_off.is_empty()
  expect deck.queue(march(6)) == queue_of(["b", "a", "c"])
  expect deck.due("a") == march(6, "00:00") and deck.due("b") == march(3, "00:00")
}

test "a saved deck with a value out of range, or without its logs, is refused" {
  saved = json.encode(deck_with_siblings())
  (good, bad) = each(
    (`"interval":10`, `"interval":0`),
    (`"ease":250`, `"ease":99`),
    (`"lapses":0`, `"lapses":-1`),
    (`"passes_since_lapse":0`, `"passes_since_lapse":3`),
    (`[1,10]`, `[10,1]`),
    (`[1,10]`, `[]`),
    (`"daily_limit":200`, `"daily_limit":-1`),
    ("2027-02-27", "2027-02-30"),
    (`"max_interval_days":36500`, `"max_interval_days":36501`),
    (`"day_start_hour":0`, `"day_start_hour":24`),
    (`"utc_offset_minutes":0`, `"utc_offset_minutes":1081`),
    (`"utc_offset_minutes":0`, `"utc_offset_minutes":0,"lapse_limit":0`),
    (`"ease":250`, `"ease":250,"set_aside":"lost"`),
    (`[1,10]`, `[0,10]`),
    (`[1,10]`, `[1,1441]`),
    (`,"history":{}`, ""),
  )

  expect json.decode<Deck>(saved.replace(good, bad)) fails json.Error { .. }
}

test "a saved deck with all seven days off, or with one that isn't a day, doesn't load" {
  saved = json.encode(Deck.new(weekends_off()))
  days = each(`"monday","tuesday","wednesday","thursday","friday","saturday"`, `"someday"`)
  expect json.decode<Deck>(saved.replace(`"saturday"`, days)) fails json.Error { .. }
}

test "a save doesn't load if an item lacks its stage or ease, or a day's log has been emptied" {
  saved = json.encode(learned(["a"]))
  expect json.decode<Deck>(saved).items == learned(["a"]).items

  (good, bad) = each(
    (`"stage"`, `"stge"`),
    (`"ease":250,`, ""),
    (`{"reviewed":["a"],"new":["a"],"long_term":[],"groups":[]}`, `{}`),
  )

  expect json.decode<Deck>(saved.replace(good, bad)) fails json.Error { .. }
}

test "a save doesn't load if a log lacks any one list, even an empty one" {
  name = each("reviewed", "new", "long_term", "groups")
  saved = json.encode(learned(["a"])).replace(`"` + name + `":[`, `"oops":[`)
  expect json.decode<Deck>(saved) fails json.Error { cause: :missing, .. }
}

test "other missing fields take their defaults, and unknown ones are ignored" {
  saved = `{"settings":{"later":1},"items":{"a":{"stage":"new","ease":180,"later":1}},"history":{`
    + `"2027-03-01":{"reviewed":["b"],"new":[],"long_term":[],"groups":[],"later":1}},"later":1}`

  deck = json.decode<Deck>(saved)
  expect deck.settings == Settings {} and deck.items["a"] == Item { ease: 180 }
  expect deck.log(date("2027-03-01")) == DayLog { reviewed: Set.of(["b"]) }
}

// No item's schedule is a new one's, and each of the four lists has an entry on some day.
fn deck_in_use() -> Deck {
  var deck = learned(["passed", "failed"])
  deck.set_group("passed", "cat")
  _ = deck.review("passed", :easy, march(2))
  _ = deck.review("failed", :failed, march(2))
  deck.set_aside(["failed"])
  deck
}

// Returns the path of every member in a tree, at any depth.
fn members(tree: json.Tree) -> List<List<Text>> {
  :object(fields) = tree else return []
  var paths = List<List<Text>>()
  for at, name in fields.names {
    paths.push([name])
    for inner in members(fields.values[at]) { paths.push([name] + inner) }
  }

  paths
}

type Damage = removed | misspelled | nulled | emptied

test "whichever member of a save is damaged, it's refused or keeps every schedule and log" {
  deck = deck_in_use()
  var tree = json.parse(json.encode(deck)).tree()
  names = each(members(tree))
  path = names.map(name => name[..])
  damage = each(Damage.all)

  // Without a whole item or day, it's just the save of a deck that never had one.
  is_entry = path is ["items" | "history", _]
  if (is_entry and damage is :removed) or (path is ["items" | "history"] and damage is :emptied) {
    return
  }

  value = tree.remove_at(path) else panic("it's one of the members")
  expect match damage {
    :removed => true
    :misspelled => tree.edit_at(path[..path.size - 1], parent => parent.put("oops", value)) == true
    :nulled => tree.put_at(path, :null)
    :emptied => tree.put_at(path, json.parse(`{}`).tree())
  }

  loaded = json.try_decode<Deck>(tree.json()) else return
  expect Set.of(loaded.items.map((_, item) => (item.stage, item.ease)))
    == Set.of(deck.items.map((_, item) => (item.stage, item.ease)))
  for day in [date("2027-03-01"), date("2027-03-02")] { expect loaded.log(day) == deck.log(day) }
}
