// Rules about several calls. This file is only here for its proofs, and users can't import it.
//
// A rule about calls that only read is a `proof fn`, whose claim makes the calls. A claim can't
// make a call that edits a deck, so any other rule is a function that makes the real calls, and
// returns whether the rule held. Its `claim result` has the prover show that it returns true for
// every argument. Nothing calls or runs these rules. They're `pub` so that they don't count as
// unused code.
//
// So `return false` marks a way of breaking the rule, which is proved never to happen. An early
// `return true` means that the rule says nothing about this case, as when the call that it's about
// is refused. Each of those narrows the rule, so add one only for a case that the rule's comment
// leaves out too.

import time { Date }
import ./config { Now }
import ./forecast { Forecast }
import ./schedule { Scheduler, grades_keep_order }
import ./spacing { DaysOff, Deck, Grade, Item, Settings }

// From the same state, a better grade never gives an earlier next review, and none gives one that
// has already come. `Deck.review` claims to schedule just what `preview` says.
pub proof fn better_grades_never_come_sooner(deck: Deck, id: Text, now: Moment) {
  claim if deck.preview(id, :failed, now) returns after_failed {
    now < after_failed <= deck.preview(id, :hard, now) <= deck.preview(id, :easy, now)
  }

  day = deck.settings.day_of(now) else return
  item = deck.items.get(id) else return
  forecast = Forecast.of(deck.items, item.group, day)
  scheduler = Scheduler { now: Now { moment: now, day }, settings: deck.settings, forecast }
  grades_keep_order(scheduler, item)
  prove every grade: Grade {
    if deck.preview(id, grade, now) returns due {
      item.awaits_review(scheduler.now)
        and scheduler.after_review(item, grade).due(deck.settings) == due
    }
  }
}

// An item whose due time has come is either ready or postponed, unless it's set aside. No other is
// postponed, or offered unless it's new. This ties the queue's idea of what's due to the time that
// users are told.
pub proof fn queue_follows_due_times(deck: Deck, id: Text, now: Moment) {
  claim if deck.queue(now) returns queue and deck.due(id) returns due {
    match due {
      _ if deck.items[id].set_aside is not none =>
        not queue.ready.has(id) and not queue.postponed.has(id)
      some(time) if time <= now => queue.ready.has(id) != queue.postponed.has(id)
      some(_) => not queue.ready.has(id) and not queue.postponed.has(id)
      none => not queue.postponed.has(id)
    }
  }
}

// When places are scarce, none goes to a new item, or to one that's less overdue for its interval,
// while a long-term review that's in no group is postponed.
pub proof fn places_go_to_the_most_overdue(deck: Deck, chosen: Text, held: Text, now: Moment) {
  claim if deck.queue(now) returns queue
      and deck.date_at(now) returns today
      and queue.ready.has(chosen)
      and not deck.log(today).reviewed.has(chosen)
      and queue.postponed.has(held)
      and deck.items[held].stage is :long_term(waiting)
      and (deck.items[held].group is none) {
    match deck.items[chosen].stage {
      :new => false
      :learning(_) => true
      :long_term(first) => (today.day_number() - first.due.day_number()) * waiting.interval
        >= (today.day_number() - waiting.due.day_number()) * first.interval
    }
  }
}

// Whatever the queue offers can be reviewed, with any grade.
pub fn review_from_queue(edit deck: Deck, position: Size, grade: Grade, now: Moment) -> Bool {
  claim result

  queue = deck.queue(now) catch _ { return true }
  id = queue.ready.get(position) else return true
  _ = deck.review(id, grade, now) catch _ { return false }
  true
}

// Forgetting logs leaves today as it was. It takes both a date in the future and a clock that has
// gone back from a later day's review to lose today's log.
pub fn forgetting_keeps_today(edit deck: Deck, before: Date, now: Moment) -> ProofOnly<Bool> {
  claim result

  today = deck.date_at(now) catch _ { return proof_only(true) }
  spec was = deck
  deck.forget_logs_before(before)
  proof_only(
    if before <= today or not was.has_log_after(today) {
      identical(deck.log(today), was.log(today))
    },
  )
}

// Changing the days off moves no due time.
pub fn days_off_move_nothing(edit deck: Deck, days_off: DaysOff, id: Text) -> Bool {
  claim result

  before = deck.due(id) catch _ { return true }
  deck.set_settings(Settings { ..deck.settings, days_off })
  after = deck.due(id) catch _ { return false }
  after == before
}

// Bringing items forward makes none due later, and moves none that's already due. Each one that's
// named is then due, unless it's new or set aside.
pub fn bringing_forward_delays_nothing(
  edit deck: Deck,
  ids: [Text],
  now: Moment,
  id: Text,
) -> Bool {
  claim result

  was_due = deck.due(id) catch _ { return true }
  deck.bring_forward(ids, now) catch _ { return true }
  is_due = deck.due(id) catch _ { return false }
  before = was_due else return is_due is none
  after = is_due else return false
  if before <= now { return after == before }
  after <= if ids.has(id) and deck.items[id].set_aside is none { now } else { before }
}

pub data Review { id: Text, grade: Grade, at: Moment }

// Every call that edits a deck. Give a new one a case here, or the rules below won't cover it.
pub type Call =
  | review(Review)
  | add(Text, Text?)
  | set_group(Text, Text?)
  | remove(List<Text>)
  | set_aside(List<Text>)
  | bring_back(List<Text>)
  | bring_forward(List<Text>, Moment)
  | set_settings(Settings)
  | forget_logs_before(Date)

// Once an item has had a long-term review, no sibling in long-term review is offered or accepted on
// that date, whatever is called in between, short of forgetting that date's log. That goes for
// every group that the item has been in since its review.
pub fn sibling_is_held(edit deck: Deck, first: Review, between: [Call], last: Review) -> Bool {
  claim result

  today = deck.date_at(first.at) catch _ { return true }
  if deck.items.get(first.id)?.stage is not some(:long_term(_)) { return true }
  var groups = Set<Text>()
  if deck.items[first.id].group is some(group) { groups.add(group) }
  _ = deck.review(first.id, first.grade, first.at) catch _ { return true }
  for call in between {
    invariant deck.log(today).long_term.has(first.id)
    invariant every group in groups { deck.log(today).has_used(group, deck.items) }

    if call is :forget_logs_before(date) and date > today { return true }
    apply_call(edit deck, call) catch _ { continue }
    prove every group in groups { deck.log(today).has_used(group, deck.items) }
    prove deck.log(today).long_term.has(first.id)
    if deck.items.get(first.id)?.group is some(group) {
      prove deck.log(today).has_used(group, deck.items)
      groups.add(group)
    }
  }

  last_date = deck.date_at(last.at) catch _ { return true }
  last_group = long_term_group(deck, last.id) else return true
  if last_date != today or not groups.has(last_group) { return true }
  queue = deck.queue(last.at) catch _ { return false }
  if queue.ready.has(last.id) { return false }
  _ = deck.review(last.id, last.grade, last.at) catch _ { return true }
  false
}

// From a date's first review on, whatever is called, no more different items are accepted on that
// date than the highest daily limit that's been set, unless its log is forgotten.
pub fn day_stays_within_limit(edit deck: Deck, today: Date, calls: [Call], limit: Size) -> Bool {
  claim result

  if not deck.log(today).reviewed.is_empty() { return true }
  var accepted = Set<Text>()
  for call in calls {
    invariant every id in accepted { deck.log(today).reviewed.has(id) }
    invariant deck.log(today).reviewed.size <= limit

    if deck.settings.daily_limit > limit { return true }
    if call is :forget_logs_before(date) and date > today { return true }
    apply_call(edit deck, call) catch _ { continue }
    if call is :review(review) {
      date = deck.date_at(review.at) catch _ { return false }
      if date == today { accepted.add(review.id) }
    }
  }

  accepted.size <= limit
}

// Whatever is called, short of bringing it back or removing it, an item that's set aside keeps all
// but its group. It's then still in the list, isn't in the queue, and can't be reviewed.
pub fn set_aside_item_waits(edit deck: Deck, between: [Call], last: Review) -> Bool {
  claim result

  was = copy (deck.items.get(last.id) else return true)
  if was.set_aside is none { return true }
  for call in between {
    invariant deck.items.get(last.id) is some(found) and found == Item { ..was, group: found.group }

    if call is :bring_back(ids) | :remove(ids) and ids.has(last.id) { return true }
    apply_call(edit deck, call) catch _ { continue }
  }

  found = deck.items.get(last.id) else return false
  if found != Item { ..was, group: found.group } { return false }
  if not deck.list_set_aside().has(last.id) { return false }
  queue = deck.queue(last.at) catch _ { return true }
  if queue.ready.has(last.id) or queue.postponed.has(last.id) { return false }
  _ = deck.review(last.id, last.grade, last.at) catch _ { return true }
  false
}

// No item goes missing from the queue unasked. One that a call sets aside was either named to
// `set_aside`, or has just been relearned with as many lapses as a limit that the user has set.
pub fn nothing_is_set_aside_unasked(edit deck: Deck, call: Call, id: Text) -> Bool {
  claim result

  was = copy (deck.items.get(id) else Item {})
  if was.set_aside is not none { return true }
  apply_call(edit deck, call) catch _ {}
  found = deck.items.get(id) else return true
  reason = found.set_aside else return true
  match call {
    :set_aside(ids) => ids.has(id) and reason is :by_hand
    :review(review) => review.id == id
      and review.grade is :easy
      and reason is :stubborn
      and was.stage is not :long_term(..)
      and found.stage is :long_term(..)
      and deck.settings.lapse_limit is some(limit)
      and was.lapses >= limit
    else => false
  }
}

// Makes any one call on a deck. The rules about a list of calls rest on these claims, which say
// what no call can do to a day, even if it's refused.
fn apply_call(edit deck: Deck, call: Call) {
  // A day's log loses nothing, unless the call forgets that day.
  claim every day: Date {
    (call is :forget_logs_before(date) and date > day) or deck.log(day).extends((old deck).log(day))
  }

  // A group that has used its turn doesn't get it back, unless the call forgets that day.
  claim every day: Date {
    (call is :forget_logs_before(date) and date > day) or every group: Text {
      if (old deck).log(day).has_used(group, old deck.items) {
        deck.log(day).has_used(group, deck.items)
      }
    }
  }

  // A day doesn't go over the daily limit. If the limit has been lowered, it goes no further over.
  claim every day: Date {
    deck.log(day).reviewed.size
      <= max(old deck.settings.daily_limit, (old deck).log(day).reviewed.size)
  }

  match call {
    :review(review) => _ = deck.review(review.id, review.grade, review.at)
    :add(id, group) => deck.add(id, group)
    :set_group(id, group) => deck.set_group(id, group)
    :remove(ids) => deck.remove(ids)
    :set_aside(ids) => deck.set_aside(ids)
    :bring_back(ids) => deck.bring_back(ids)
    :bring_forward(ids, now) => deck.bring_forward(ids, now)
    :set_settings(settings) => deck.set_settings(settings)
    :forget_logs_before(date) => deck.forget_logs_before(date)
  }
}

fn long_term_group(deck: Deck, id: Str) -> Text? {
  item = try deck.items.get(id)
  if item.stage is :long_term(..) { item.group } else { none }
}
