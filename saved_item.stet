// How an item is saved.
//
// JSON gives a missing field its default, so an `Item` that was read directly would load as new if
// its save had lost the stage. `Item` has to keep its defaults, since `Item {}` is a new item, here
// and in callers' code, and Stet counts the loss of a default as breaking old saves. So an item is
// written and read as a `SavedItem`, which has only the defaults that a save may rely on.
//
// To add a field:
// 1. Add it to both `Item` and `SavedItem`, with the same default, so that old saves still open.
// 2. Add it to the four lists in `put_to` and `get_from`. Check finds it missing from a pattern,
//    but not from a record that's being built, where it would silently take its default.
// 3. Set it in the test of a save's exact line, in tests/saves.tests, and keep the old line as a
//    test of an earlier version's save.
// 4. Run the `stet accept … :same` command that check prints, and commit saved/.
//
// Stet can't compare two readers that are written by hand. So after any edit to these functions,
// even one that only tidies them, callers that record a saved type with a deck in it have to run
// `stet accept` too. The same goes for moving them to another module, which is why this is a part.

part of item

import format
import json { Json }

// Every version has written the stage and the ease, so a save that lacks one is damaged.
data SavedItem is Json {
  group: Text? = none,
  stage: Stage,
  ease: Ease,
  lapses: Lapses = 0,
  passes_since_lapse: Passes = 0,
  set_aside: AsideReason? = none,
}

pub Item is Json {
  fn put_to(self, edit out: json.Out, depth: format.Levels) {
    Item { group, stage, ease, lapses, passes_since_lapse, set_aside } = self
    SavedItem { group, stage, ease, lapses, passes_since_lapse, set_aside }.put_to(edit out, depth)
  }

  fn get_from<I: format.Reader of json.In>(edit input: I, depth: format.Levels) -> Item? {
    saved = try SavedItem.get_from(edit input, depth)
    SavedItem { group, stage, ease, lapses, passes_since_lapse, set_aside } = take saved
    Item { group, stage, ease, lapses, passes_since_lapse, set_aside }
  }
}
