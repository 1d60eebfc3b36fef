// Decides what a day still has room for. The queue and each review both ask here.

import format
import json { Json }
import ./config { Settings }
import ./item { Item }
import ./refusal { Refusal }

// What was reviewed on one day.
pub data DayLog {
  // The ids of all the items, of those that were new, and of those that were in long-term review.
  reviewed: Set<Text> = Set(),
  new: Set<Text> = Set(),
  long_term: Set<Text> = Set(),
  // The groups that those in long-term review were in at the time, and any that they've left since.
  groups: Set<Text> = Set(),
}

// A log as it's saved. Every version has written all four lists, so they have no defaults here: a
// save that lacks one is damaged, and loading it would give the day's places or turns again.
data SavedLog is Json {
  reviewed: Set<Text>,
  new: Set<Text>,
  long_term: Set<Text>,
  groups: Set<Text>,
}

pub DayLog is Json {
  fn put_to(self, edit out: json.Out, depth: format.Levels) {
    DayLog { reviewed, new, long_term, groups } = self
    SavedLog { reviewed, new, long_term, groups }.put_to(edit out, depth)
  }

  fn get_from<I: format.Reader of json.In>(edit input: I, depth: format.Levels) -> DayLog? {
    saved = try SavedLog.get_from(edit input, depth)
    SavedLog { reviewed, new, long_term, groups } = take saved
    DayLog { reviewed, new, long_term, groups }
  }
}

// Notes a review of an item, given as it was before that review.
internal fn DayLog.record(edit self, id: Str, item: Item) {
  claim @holds(id, item) and @extends(old self) and @adds_only(old self, id, item)

  @reviewed.add(id)
  if item.stage is :new { @new.add(id) }
  if item.stage is :long_term(..) { @long_term.add(id) }
  if item.exclusive_group() is some(group) { @groups.add(group) }
}

// Notes the groups of the items that had a long-term review, and are about to leave those groups.
internal fn DayLog.keep_turns(edit self, leaving: Set<Text>, items: Map<Text, Item>) {
  claim @keeps_turns_of(old self, leaving, items)

  for id in @long_term.intersection(leaving) {
    if items.get(id)?.group is some(group) { @groups.add(group) }
  }
}

// Whether the log has a review of an item that was in this state.
internal spec fn DayLog.holds(self, id: Str, item: Item) -> Bool {
  @reviewed.has(id)
    and (item.stage is not :new or @new.has(id))
    and if item.stage is :long_term(..) {
      @long_term.has(id) and if item.group is some(group) { @groups.has(group) }
    }
}

// Whether the log has nothing but an earlier one's entries, and those for a review of this item.
internal spec fn DayLog.adds_only(self, earlier: DayLog, id: Str, item: Item) -> Bool {
  is_long_term = item.stage is :long_term(..)
  (every other in @reviewed { earlier.reviewed.has(other) or other == id })
    and (every other in @new {
      earlier.new.has(other) or (other == id and item.stage is :new)
    })
    and (every other in @long_term {
      earlier.long_term.has(other) or (other == id and is_long_term)
    })
    and every group in @groups {
      earlier.groups.has(group) or (item.group == group and is_long_term)
    }
}

// Whether a day that has had these reviews has room for one of this item.
internal spec fn DayLog.allows(
  self,
  id: Str,
  item: Item,
  items: Map<Text, Item>,
  settings: Settings,
) -> Bool {
  (@reviewed.has(id) or @reviewed.size < settings.daily_limit)
    and (item.stage is not :new or @new.has(id) or @new.size < settings.new_limit)
    and if item.stage is :long_term(..) and item.group is some(group) {
      not @has_used(group, items)
    }
}

// Whether an item that was in this group, or is in it now, had a long-term review on this day.
internal spec fn DayLog.has_used(self, group: Text, items: Map<Text, Item>) -> Bool {
  @groups.has(group) or any id in @long_term { items.get(id)?.group == group }
}

internal spec fn DayLog.extends(self, earlier: DayLog) -> Bool {
  (every id in earlier.reviewed { @reviewed.has(id) })
    and (every id in earlier.new { @new.has(id) })
    and (every id in earlier.long_term { @long_term.has(id) })
    and every group in earlier.groups { @groups.has(group) }
}

// Whether the log has just an earlier one's reviews, and only groups that had used their turns.
internal spec fn DayLog.adds_no_review(self, earlier: DayLog, items: Map<Text, Item>) -> Bool {
  identical(self, DayLog { ..earlier, groups: @groups })
    and every group in @groups { earlier.has_used(group, items) }
}

// Whether the log is an earlier one, with the turns of the items that are leaving written into it.
internal spec fn DayLog.keeps_turns_of(
  self,
  earlier: DayLog,
  leaving: Set<Text>,
  items: Map<Text, Item>,
) -> Bool {
  @extends(earlier) and @adds_no_review(earlier, items) and every id in @long_term {
    if leaving.has(id) and items.get(id)?.group is some(group) { @groups.has(group) }
  }
}

// What's left of a day. The places are negative if the user has lowered a limit since using it up.
internal data Allowance { log: read DayLog, places: Int, new_places: Int, used_groups: Set<Text> }

internal fn Allowance.after(log: DayLog, items: Map<Text, Item>, settings: Settings) -> Allowance {
  claim identical(result.log, log)
  claim result.places == settings.daily_limit - log.reviewed.size
  claim result.new_places == settings.new_limit - log.new.size
  claim every group: Text { result.used_groups.has(group) == log.has_used(group, items) }

  // An item may have been moved since its review, and then it has used up both groups' turns.
  var used_groups = copy log.groups
  for id in log.long_term {
    if items.get(id)?.group is some(group) { used_groups.add(group) }
  }

  Allowance {
    log,
    places: settings.daily_limit - log.reviewed.size,
    new_places: settings.new_limit - log.new.size,
    used_groups,
  }
}

// Returns why the item has to wait for another day, if it does.
internal fn Allowance.refusal(self, id: Str, item: Item) -> Refusal? {
  if item.exclusive_group() is some(group) and @used_groups.has(group) { return :sibling_reviewed }
  if @needs_place(id) and @places <= 0 { return :daily_limit }
  if @needs_new_place(id, item) and @new_places <= 0 { return :new_limit }
  none
}

// Holds what a review of the item will use.
internal fn Allowance.reserve(edit self, id: Str, item: Item) {
  proved require @refusal(id, item) is none
  claim never panics

  if @needs_place(id) { @places -= 1 }
  if @needs_new_place(id, item) { @new_places -= 1 }
  if item.exclusive_group() is some(group) { @used_groups.add(group) }
}

// An item keeps its place all day, so that it can finish its learning steps.
fn Allowance.needs_place(self, id: Str) -> Bool { not @log.reviewed.has(id) }

fn Allowance.needs_new_place(self, id: Str, item: Item) -> Bool {
  item.stage is :new and not @log.new.has(id)
}
