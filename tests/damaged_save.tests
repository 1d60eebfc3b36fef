import json
import spacing { DayLog, Deck, Item, Settings }
import ../helpers { date, learned, march }

test "a save doesn't load if an item lacks its stage or ease, or a day's log has been emptied" {
  saved = json.encode(learned(["a"]))
  expect json.decode<Deck>(saved).items == learned(["a"]).items

  (good, bad) = each(
    (`"stage"`, `"stge"`),
    (`"ease":250,`, ""),
    (`{"reviewed":["a"],"new":["a"],"long_term":[],"groups":[]}`, `{}`),
  )

  expect json.decode<Deck>(saved.replace(good, bad)) fails json.Error { .. }
}

test "a save doesn't load if a log lacks any one list, even an empty one" {
  name = each("reviewed", "new", "long_term", "groups")
  saved = json.encode(learned(["a"])).replace(`"` + name + `":[`, `"oops":[`)
  expect json.decode<Deck>(saved) fails json.Error { cause: :missing, .. }
}

test "other missing fields take their defaults, and unknown ones are ignored" {
  saved = `{"settings":{"later":1},"items":{"a":{"stage":"new","ease":180,"later":1}},"history":{`
    + `"2027-03-01":{"reviewed":["b"],"new":[],"long_term":[],"groups":[],"later":1}},"later":1}`

  deck = json.decode<Deck>(saved)
  expect deck.settings == Settings {} and deck.items["a"] == Item { ease: 180 }
  expect deck.log(date("2027-03-01")) == DayLog { reviewed: Set.of(["b"]) }
}

// No item's schedule is a new one's, and each of the four lists has an entry on some day.
fn deck_in_use() -> Deck {
  var deck = learned(["passed", "failed"])
  deck.set_group("passed", "cat")
  _ = deck.review("passed", :easy, march(2))
  _ = deck.review("failed", :failed, march(2))
  deck.set_aside(["failed"])
  deck
}

// Returns the path of every member in a tree, at any depth.
fn members(tree: json.Tree) -> List<List<Text>> {
  :object(fields) = tree else return []
  var paths = List<List<Text>>()
  for at, name in fields.names {
    paths.push([name])
    for inner in members(fields.values[at]) { paths.push([name] + inner) }
  }

  paths
}

type Damage = removed | misspelled | nulled | emptied

test "whichever member of a save is damaged, it's refused or keeps every schedule and log" {
  deck = deck_in_use()
  var tree = json.parse(json.encode(deck)).tree()
  names = each(members(tree))
  path = names.map(name => name[..])
  damage = each(Damage.all)

  // Without a whole item or day, it's just the save of a deck that never had one.
  is_entry = path is ["items" | "history", _]
  if (is_entry and damage is :removed) or (path is ["items" | "history"] and damage is :emptied) {
    return
  }

  value = tree.remove_at(path) else panic("it's one of the members")
  expect match damage {
    :removed => true
    :misspelled => tree.edit_at(path[..path.size - 1], parent => parent.put("oops", value)) == true
    :nulled => tree.put_at(path, :null)
    :emptied => tree.put_at(path, json.parse(`{}`).tree())
  }

  loaded = json.try_decode<Deck>(tree.json()) else return
  expect Set.of(loaded.items.map((_, item) => (item.stage, item.ease)))
    == Set.of(deck.items.map((_, item) => (item.stage, item.ease)))
  for day in [date("2027-03-01"), date("2027-03-02")] { expect loaded.log(day) == deck.log(day) }
}
