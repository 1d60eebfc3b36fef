// What was reviewed on a day. It's a part of allowance.stet, and not a module of its own, because
// moving a saved type to another module would make every caller run `stet accept` again.

part of allowance

// What was reviewed on one day. It's saved as a `SavedLog`, so see saved_log.stet to add a field.
pub data DayLog {
  // The ids of all the items, of those that were new, and of those that were in long-term review.
  reviewed: Set<Text> = Set(),
  new: Set<Text> = Set(),
  long_term: Set<Text> = Set(),
  // The groups that those in long-term review were in at the time, and any that they've left since.
  groups: Set<Text> = Set(),
}

// Notes a review of an item, given as it was before that review.
internal fn DayLog.record(edit self, id: Str, item: Item) {
  claim @holds(id, item) and @extends(old self) and @adds_only(old self, id, item)

  @reviewed.add(id)
  if item.stage is :new { @new.add(id) }
  if item.stage is :long_term(..) { @long_term.add(id) }
  if item.exclusive_group() is some(group) { @groups.add(group) }
}

// Notes the groups of the items that had a long-term review, and are about to leave those groups.
internal fn DayLog.keep_turns(edit self, leaving: Set<Text>, items: Map<Text, Item>) {
  claim @keeps_turns_of(old self, leaving, items)

  for id in @long_term.intersection(leaving) {
    if items.get(id)?.group is some(group) { @groups.add(group) }
  }
}

// Whether the log has a review of an item that was in this state.
internal spec fn DayLog.holds(self, id: Str, item: Item) -> Bool {
  @reviewed.has(id)
    and (item.stage is not :new or @new.has(id))
    and if item.stage is :long_term(..) {
      @long_term.has(id) and if item.group is some(group) { @groups.has(group) }
    }
}

// Whether the log has nothing but an earlier one's entries, and those for a review of this item.
internal spec fn DayLog.adds_only(self, earlier: DayLog, id: Str, item: Item) -> Bool {
  is_long_term = item.stage is :long_term(..)
  (every other in @reviewed { earlier.reviewed.has(other) or other == id })
    and (every other in @new {
      earlier.new.has(other) or (other == id and item.stage is :new)
    })
    and (every other in @long_term {
      earlier.long_term.has(other) or (other == id and is_long_term)
    })
    and every group in @groups {
      earlier.groups.has(group) or (item.group == group and is_long_term)
    }
}

// Whether an item that was in this group, or is in it now, had a long-term review on this day.
internal spec fn DayLog.has_used(self, group: Text, items: Map<Text, Item>) -> Bool {
  @groups.has(group) or any id in @long_term { items.get(id)?.group == group }
}

internal spec fn DayLog.extends(self, earlier: DayLog) -> Bool {
  (every id in earlier.reviewed { @reviewed.has(id) })
    and (every id in earlier.new { @new.has(id) })
    and (every id in earlier.long_term { @long_term.has(id) })
    and every group in earlier.groups { @groups.has(group) }
}

// Whether the log has just an earlier one's reviews, and only groups that had used their turns.
internal spec fn DayLog.adds_no_review(self, earlier: DayLog, items: Map<Text, Item>) -> Bool {
  identical(self, DayLog { ..earlier, groups: @groups })
    and every group in @groups { earlier.has_used(group, items) }
}

// Whether the log is an earlier one, with the turns of the items that are leaving written into it.
internal spec fn DayLog.keeps_turns_of(
  self,
  earlier: DayLog,
  leaving: Set<Text>,
  items: Map<Text, Item>,
) -> Bool {
  @extends(earlier) and @adds_no_review(earlier, items) and every id in @long_term {
    if leaving.has(id) and items.get(id)?.group is some(group) { @groups.has(group) }
  }
}
