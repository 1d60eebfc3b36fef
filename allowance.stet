// Decides what a day still has room for. The queue and each review both ask here.

part day_log, saved_log

import ./config { Settings }
import ./item { Item }
import ./refusal { Refusal }

// What's left of a day. The places are negative if the user has lowered a limit since using it up.
internal data Allowance { log: read DayLog, places: Int, new_places: Int, used_groups: Set<Text> }

internal fn Allowance.after(log: DayLog, items: Map<Text, Item>, settings: Settings) -> Allowance {
  claim identical(result.log, log)
  claim result.places == settings.daily_limit - log.reviewed.size
  claim result.new_places == settings.new_limit - log.new.size
  claim every group: Text { result.used_groups.has(group) == log.has_used(group, items) }

  // An item may have been moved since its review, and then it has used up both groups' turns.
  var used_groups = copy log.groups
  for id in log.long_term {
    if items.get(id)?.group is some(group) { used_groups.add(group) }
  }

  Allowance {
    log,
    places: settings.daily_limit - log.reviewed.size,
    new_places: settings.new_limit - log.new.size,
    used_groups,
  }
}

// Returns why the item has to wait for another day, if it does.
internal fn Allowance.refusal(self, id: Str, item: Item) -> Refusal? {
  if item.exclusive_group() is some(group) and @used_groups.has(group) { return :sibling_reviewed }
  if @needs_place(id) and @places <= 0 { return :daily_limit }
  if @needs_new_place(id, item) and @new_places <= 0 { return :new_limit }
  none
}

// Holds what a review of the item will use.
internal fn Allowance.reserve(edit self, id: Str, item: Item) {
  proved require @refusal(id, item) is none
  claim never panics

  if @needs_place(id) { @places -= 1 }
  if @needs_new_place(id, item) { @new_places -= 1 }
  if item.exclusive_group() is some(group) { @used_groups.add(group) }
}

// An item keeps its place all day, so that it can finish its learning steps.
fn Allowance.needs_place(self, id: Str) -> Bool { not @log.reviewed.has(id) }

fn Allowance.needs_new_place(self, id: Str, item: Item) -> Bool {
  item.stage is :new and not @log.new.has(id)
}

// Whether a day that has had these reviews has room for one of this item.
internal spec fn DayLog.allows(
  self,
  id: Str,
  item: Item,
  items: Map<Text, Item>,
  settings: Settings,
) -> Bool {
  (@reviewed.has(id) or @reviewed.size < settings.daily_limit)
    and (item.stage is not :new or @new.has(id) or @new.size < settings.new_limit)
    and if item.stage is :long_term(..) and item.group is some(group) {
      not @has_used(group, items)
    }
}
