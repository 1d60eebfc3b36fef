// Decides what a day still has room for. The queue and each review both ask here.

import ./config { Settings }
import ./item { Item }
import ./refusal { Refusal }

// The ids of the items that were reviewed on one day, and of those that were new.
pub data DayLog { reviewed: Set<Text> = Set(), new: Set<Text> = Set() }

// Notes a review of an item, given as it was before that review.
internal fn DayLog.record(edit self, id: Str, item: Item) {
  @reviewed.add(id)
  if item.stage is :new { @new.add(id) }
}

// What's left of a day. The places are negative if the user has lowered a limit since using it up.
internal data Allowance { log: read DayLog, places: Int, new_places: Int }

internal fn Allowance.after(log: DayLog, settings: Settings) -> Allowance {
  Allowance {
    log,
    places: settings.daily_limit - log.reviewed.size,
    new_places: settings.new_limit - log.new.size,
  }
}

// Returns why the item has to wait for another day, if it does.
internal fn Allowance.refusal(self, id: Str, item: Item) -> Refusal? {
  if @needs_place(id) and @places <= 0 { return :daily_limit }
  if @needs_new_place(id, item) and @new_places <= 0 { return :new_limit }
  none
}

// Sets aside what a review of the item will use.
internal fn Allowance.reserve(edit self, id: Str, item: Item) {
  if @needs_place(id) { @places -= 1 }
  if @needs_new_place(id, item) { @new_places -= 1 }
}

// An item keeps its place all day, so that it can finish its learning steps.
fn Allowance.needs_place(self, id: Str) -> Bool { not @log.reviewed.has(id) }

fn Allowance.needs_new_place(self, id: Str, item: Item) -> Bool {
  item.stage is :new and not @log.new.has(id)
}
