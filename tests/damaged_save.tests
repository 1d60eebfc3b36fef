import json
import spacing { Deck }
import ../helpers { learned }

test "a save doesn't load if an item lacks its stage or ease, or a day's log has been emptied" {
  saved = json.encode(learned(["a"]))
  expect json.decode<Deck>(saved).items == learned(["a"]).items

  (good, bad) = each(
    (`"stage"`, `"stge"`),
    (`"ease":250,`, ""),
    (`{"reviewed":["a"],"new":["a"],"long_term":[],"groups":[]}`, `{}`),
  )

  expect json.decode<Deck>(saved.replace(good, bad)) fails json.Error { .. }
}
