// How a day's log is saved. It works as an item's save does, and saved_item.stet says why, and how
// to add a field.

part of allowance

import format
import json { Json }

// Every version has written all four lists, so they have no defaults here: a save that lacks one is
// damaged, and loading it would give the day's places or turns again. `DayLog` keeps its defaults,
// so that `DayLog {}` is an empty log, here and in callers' code.
data SavedLog is Json {
  reviewed: Set<Text>,
  new: Set<Text>,
  long_term: Set<Text>,
  groups: Set<Text>,
}

pub DayLog is Json {
  fn put_to(self, edit out: json.Out, depth: format.Levels) {
    DayLog { reviewed, new, long_term, groups } = self
    SavedLog { reviewed, new, long_term, groups }.put_to(edit out, depth)
  }

  fn get_from<I: format.Reader of json.In>(edit input: I, depth: format.Levels) -> DayLog? {
    saved = try SavedLog.get_from(edit input, depth)
    SavedLog { reviewed, new, long_term, groups } = take saved
    DayLog { reviewed, new, long_term, groups }
  }
}
