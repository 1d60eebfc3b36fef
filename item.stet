// What's known about one item.

part saved_item

import time { Date }
import ./config { Days, Now, Settings }

// How much an easy review multiplies an interval by, in percent.
pub type Ease = Int where min_ease <= it <= max_ease

internal const min_ease = 130
internal const max_ease = 300

pub type Stage = new | learning(Learning) | long_term(LongTerm)

// `interval` is the one that the item will get once it has passed the last step.
pub data Learning { step: Size, due: Moment, interval: Days }

// `interval` is the number of days from the last review to the due date, unless that date was
// moved to avoid a day off, or was brought forward.
pub data LongTerm { due: Date, interval: Days }

// This many long-term passes in a row clear an item's lapses.
internal const passes_to_clear = 3

pub type Lapses = Int where it >= 0
pub type Passes = Int where 0 <= it < passes_to_clear

// Why an item is set aside.
pub type AsideReason = by_hand | stubborn

// An item is saved as a `SavedItem`, so see saved_item.stet to add a field.
pub data Item {
  // Items that have the same group are siblings.
  group: Text? = none,
  stage: Stage = :new,
  ease: Ease = 250,
  // The long-term reviews that it has failed since the count was last cleared, and those that it
  // has passed since the latest of them.
  lapses: Lapses = 0,
  passes_since_lapse: Passes = 0,
  set_aside: AsideReason? = none,
}

// Returns when the item's next review is due, or none if it's new. An item in long-term review is
// due from the start of its day.
internal fn Item.due(self, settings: Settings) -> Moment? {
  match @stage {
    :new => none
    :learning(learning) => learning.due
    :long_term(long_term) => settings.start_of(long_term.due.day_number())
  }
}

// Whether the item has a due time that's still to come, whether or not it's set aside.
internal fn Item.is_due_later(self, now: Now) -> Bool {
  match @stage {
    :new => false
    :learning(learning) => learning.due > now.moment
    :long_term(long_term) => long_term.due.day_number() > now.day
  }
}

// Whether the item is new or has come due, and isn't set aside. It's only in `Queue.ready` if the
// day also has room for it.
internal fn Item.awaits_review(self, now: Now) -> Bool {
  // The queue's claims rest on this function. proved.stet ties its other cases to the due time.
  claim if @set_aside is not none { not result } else if @stage is :new { result }

  @set_aside is none and not @is_due_later(now)
}

// An item that's already set aside keeps its reason.
internal fn Item.set_aside_by_hand(edit self) {
  if @set_aside is none { @set_aside = :by_hand }
}

// A stubborn item starts again with no lapses, and any other keeps its count.
internal fn Item.bring_back(edit self) {
  if @set_aside is some(:stubborn) { @lapses = 0 }
  @set_aside = none
}

// Makes the item due at once, if it's due later and isn't set aside.
internal fn Item.bring_forward(edit self, now: Now) {
  claim self == (old self).brought_forward(now)

  if @set_aside is not none or not @is_due_later(now) { return }
  match edit @stage {
    :new => {}
    :learning(learning) => learning.due = now.moment
    :long_term(long_term) => long_term.due = now.date()
  }
}

internal spec fn Item.brought_forward(self, now: Now) -> Item {
  match @stage {
    _ if @set_aside is not none => self
    :learning(was) if was.due > now.moment => Item {
      ..self,
      stage: :learning(Learning { ..was, due: now.moment }),
    }
    :long_term(was) if was.due.day_number() > now.day => Item {
      ..self,
      stage: :long_term(LongTerm { ..was, due: now.date() }),
    }
    else => self
  }
}

// Returns the group that the item may not share a day with. Only long-term reviews are kept apart.
internal fn Item.exclusive_group(self) -> Str? {
  if @stage is :long_term(..) { @group } else { none }
}
