// Schedules items for repeated review at growing intervals.

pub module

// A panic could cost a user their session, so every index and sum has to be proved safe.
must only panic explicitly

import json { Json }
import time { Date }
import ./allowance { Allowance }
import ./config { Now }
import ./forecast { Forecast }
import ./item
import ./queue
import ./refusal
import ./schedule { Scheduler }

pub type Settings = config.Settings
pub type Steps = config.Steps
pub type Minutes = config.Minutes
pub type Days = config.Days
pub type UtcOffset = config.UtcOffset
pub type Hour = config.Hour
pub type LapseLimit = config.LapseLimit
pub type Weekday = config.Weekday
pub type DaysOff = config.DaysOff
pub type Item = item.Item
pub type Stage = item.Stage
pub type Learning = item.Learning
pub type LongTerm = item.LongTerm
pub type Ease = item.Ease
pub type Lapses = item.Lapses
pub type Passes = item.Passes
pub type AsideReason = item.AsideReason
pub type Grade = schedule.Grade
pub type Queue = queue.Queue
pub type DayLog = allowance.DayLog
pub type Refusal = refusal.Refusal

// One person's items, each under an id that the caller chooses. The content stays with the caller.
pub type Deck {
  pub readonly settings: Settings,
  pub readonly items: Map<Text, Item>,
  // Every day has its own log, so that the limits hold even if the clock or the time zone goes
  // back.
  history: Map<Date, DayLog>,
}
  // Nothing takes a day past either limit.
  claim every pub method {
    every date, log in @history {
      log.reviewed.size
          <= max(@settings.daily_limit, (old @history).get(date)?.reviewed.size else 0)
        and log.new.size <= max(@settings.new_limit, (old @history).get(date)?.new.size else 0)
    }
  }
  // A day's reviews are remembered until the user asks to forget them.
  claim every pub method except [forget_logs_before] {
    every date, was in old @history { @history.get(date) is some(log) and log.extends(was) }
  }
  // Nothing gives a group a second turn on a date, however it came to use its first.
  claim every pub method except [forget_logs_before] {
    every date, was in old @history {
      every group: Text {
        if was.has_used(group, old @items) { @log(date).has_used(group, @items) }
      }
    }
  }
  // Only a review, or bringing an item forward, changes a due date. `bring_forward` leaves alone an
  // item that's already due, so one that's postponed keeps its own.
  claim every pub method except [review, bring_forward] {
    every id, found in @items {
      if (old @items).get(id) is some(was) { found.stage == was.stage and found.ease == was.ease }
    }
  }
  // Only a review, or bringing an item back, changes its lapses or its progress toward clearing
  // them.
  claim every pub method except [review, bring_back] {
    every id, found in @items {
      if (old @items).get(id) is some(was) {
        found.lapses == was.lapses and found.passes_since_lapse == was.passes_since_lapse
      }
    }
  }
  // Until it's brought back, nothing about an item that's set aside changes but its group.
  claim every pub method except [bring_back] {
    every id, found in @items {
      if (old @items).get(id) is some(was) and was.set_aside is not none {
        found == Item { ..was, group: found.group }
      }
    }
  }
  // No other call sets an item aside, or adds one that is. proved.stet says when a review does.
  claim every pub method except [set_aside, review] {
    every id, found in @items {
      found.set_aside is none or (old @items).get(id)?.set_aside == found.set_aside
    }
  }
  // Items stay in the deck, in the order in which they were added, until the user removes them.
  claim every pub method except [add, remove] { @items.keys() == (old @items).keys() }
  claim every pub method except [set_settings] { @settings == old @settings }
  // Only `review` uses up a place or a turn. Other calls may note a turn that's already used.
  claim every pub method except [review, forget_logs_before] {
    every date, log in @history {
      (old @history).get(date) is some(was) and log.adds_no_review(was, old @items)
    }
  }
  claim every pub method except [review, forget_logs_before, set_group, remove] {
    identical(@history, old @history)
  }

// A deck is saved with `json.encode`, and read with `json.decode<Deck>`, which checks every range.
pub Deck is Json { is_saved = true }

pub fn Deck.new(take settings: Settings = Settings {}) -> Deck {
  claim result.settings == old settings and result.items.is_empty() and result.history.is_empty()

  Deck { settings, items: Map(), history: Map() }
}

// New limits count what has already been reviewed today. The rest applies from each item's next
// review, except that the time zone and the start of the day move every day at once.
pub fn Deck.set_settings(edit self, take settings: Settings) {
  claim @settings == old settings and identical(@items, old @items)

  @settings = settings
}

// Adds a new item. It's a sibling of any others in its group.
pub fn Deck.add(edit self, id: Str, take group: Text? = none) fails Refusal {
  claim fails == (old @items).has(id)
  claim if fails { identical(self, old self) } else { @items.get(id) == Item { group: old group } }
  claim every other: Text { other == id or @items.get(other) == (old @items).get(other) }
  claim if succeeds { @items.keys() == (old @items).keys() + [id] }

  if @items.has(id) { fail :duplicate_id }
  @items[id] = Item { group }
}

// Moves an item to a group, or out of its group if that's none. Its schedule stays as it is.
pub fn Deck.set_group(edit self, id: Str, take group: Text?) fails Refusal {
  claim succeeds == (old @items).has(id)
  claim if fails { identical(self, old self) }
  claim if succeeds {
    @items.get(id) == Item { ..(old @items)[id], group: old group }
  }

  claim every other: Text { other == id or @items.get(other) == (old @items).get(other) }

  if not @items.has(id) { fail :unknown_id }
  @keep_turns(Set.of([id]))
  @items[id].group = group
}

// Removes the items that have these ids, in one pass over the deck.
pub fn Deck.remove(edit self, ids: [Text]) fails Refusal {
  claim succeeds == every id in ids { (old @items).has(id) }
  claim if fails { identical(self, old self) }
  claim if succeeds {
    @items.entry_list() == (old @items).entry_list().filter(entry => not ids.has(entry.key))
  }

  @check_ids(ids)
  removed = Set.of(ids)
  @keep_turns(removed)

  // Unlike `swap_remove`, this keeps the order in which new items will be started.
  @items.retain((id, _) => not removed.has(id))
}

// Stops offering these items until they're brought back. Their schedules stay as they are.
pub fn Deck.set_aside(edit self, ids: [Text]) fails Refusal {
  claim succeeds == every id in ids { (old @items).has(id) }
  claim if fails { identical(self, old self) }
  claim if succeeds {
    every id, was in old @items {
      @items.get(id)
        == if ids.has(id) and was.set_aside is none {
          Item { ..was, set_aside: :by_hand }
        } else {
          was
        }
    }
  }

  @check_ids(ids)
  for id in ids { @items[id].set_aside_by_hand() }
}

// Offers these items again, each from its true due date. A stubborn one starts with no lapses.
pub fn Deck.bring_back(edit self, ids: [Text]) fails Refusal {
  claim succeeds == every id in ids { (old @items).has(id) }
  claim if fails { identical(self, old self) }
  claim if succeeds {
    every id, was in old @items {
      @items.get(id) == match was.set_aside {
        some(:by_hand) if ids.has(id) => Item { ..was, set_aside: none }
        some(:stubborn) if ids.has(id) => Item { ..was, set_aside: none, lapses: 0 }
        else => was
      }
    }
  }

  @check_ids(ids)
  for id in ids { @items[id].bring_back() }
}

// Makes each of these items that's due later due at once, as after a review under a wrong clock. It
// then waits for limits and siblings like any other. Items that are set aside stay as they are.
pub fn Deck.bring_forward(edit self, ids: [Text], moment: Moment) fails Refusal {
  claim succeeds
    == (old @settings.day_of(moment) is not none and every id in ids { (old @items).has(id) })
  claim if fails { identical(self, old self) }
  claim if succeeds {
    every id, was in old @items {
      @items.get(id) == if ids.has(id) { was.brought_forward(@now_at(moment)) } else { was }
    }
  }

  now = @now_at(moment)
  @check_ids(ids)
  for at, id in ids {
    invariant every other, was in old @items {
      @items.get(other) == if ids[..at].has(other) { was.brought_forward(now) } else { was }
    }

    @items[id].bring_forward(now)
  }
}

// Returns the ids of the items that are set aside, with the most lapses first. Items that tie stay
// in the order in which they were added.
pub fn Deck.list_set_aside(self) -> List<Text> {
  claim every id in result { @items.has(id) and @items[id].set_aside is not none }
  claim every id, found in @items {
    if found.set_aside is not none { result.has(id) }
  }

  claim result.all_distinct(id => id)
  claim every j in 0..result.size {
    every i in 0..j { @items[result[i]].lapses >= @items[result[j]].lapses }
  }

  // Those that tie are in the order of the deck.
  claim keeps_ties(
    result,
    @items.keys().filter(id => @is_set_aside(id)),
    (a, b) => -@items[a].lapses < -@items[b].lapses,
  )

  var ids = @items.keys().filter(id => @items[id].set_aside is not none)
  ids.sort_by(id => -@items[id].lapses)
  ids
}

// Returns when an item's next review is due, which may be in the past. A new item has no due time.
// One that's set aside still has its own.
pub fn Deck.due(self, id: Str) -> Moment? fails Refusal {
  claim succeeds == @items.has(id)
  claim if succeeds {
    match @items[id].stage {
      :new => result is none
      :learning(learning) => result == learning.due
      :long_term(long_term) => result == @settings.start_of(long_term.due.day_number())
    }
  }

  found = @items.get(id) else fail :unknown_id
  found.due(@settings)
}

// Returns what's left to review today. Ask again after each review, since learning steps come back.
pub fn Deck.queue(self, moment: Moment) -> Queue fails Refusal {
  claim succeeds == (@settings.day_of(moment) is not none)
  claim if succeeds {
    queue.is_right(result, @items, @log(@now_at(moment).date()), @now_at(moment), @settings)
  }

  now = @now_at(moment)
  queue.build(@items, @log(now.date()), now, @settings)
}

// Returns when the item would next be due if it were given this grade now, as for a button's label.
pub fn Deck.preview(self, id: Str, grade: Grade, moment: Moment) -> Moment fails Refusal {
  claim succeeds == (@settings.day_of(moment) is some(day) and @accepts(id, Now { moment, day }))
  claim if @settings.day_of(moment) is not none and @is_set_aside(id) { fails :set_aside }

  @item_after(id, grade, @now_at(moment)).due(@settings) else panic("a graded item isn't new")
}

// Records a review, and returns when the item is next due. If that was its last step, and it has
// reached the lapse limit, it's then set aside as stubborn.
pub fn Deck.review(edit self, id: Str, grade: Grade, moment: Moment) -> Moment fails Refusal {
  claim succeeds
    == (old @settings.day_of(moment) is some(day) and (old self).accepts(id, Now { moment, day }))
  claim if old @settings.day_of(moment) is not none and (old self).is_set_aside(id) {
    fails :set_aside
  }

  claim if fails { identical(self, old self) }
  claim if succeeds {
    result == (old self).preview(id, grade, moment) and @due(id) == result
  }

  claim every other: Text { other == id or @items.get(other) == (old @items).get(other) }
  claim if succeeds { (old self).schedules(id, grade, @now_at(moment), @items[id]) }
  claim if succeeds { @log(@now_at(moment).date()).holds(id, (old @items)[id]) }

  // Nothing is given a long-term due date on a day off.
  claim if succeeds and @items[id].stage is :long_term(next) {
    not @settings.days_off.has(Weekday.all[next.due.weekday() - 1])
  }

  // A review uses up nothing but its own place and its own group's turn, on its own day.
  claim if succeeds {
    today = @date_at(moment)
    @log(today).adds_only((old self).log(today), id, (old @items)[id])
  }

  claim if succeeds {
    every date: Date {
      date == @date_at(moment) or identical(@history.get(date), (old @history).get(date))
    }
  }

  now = @now_at(moment)
  after = @item_after(id, grade, now)
  @history.get_or_insert(now.date(), DayLog {}).record(id, @items[id])
  @items[id] = after
  after.due(@settings) else panic("a graded item isn't new")
}

// Returns the user's date at a moment, which is what `log` and `forget_logs_before` take. It
// follows the time zone and the start of the day in the settings, so it may not be the UTC date.
pub fn Deck.date_at(self, moment: Moment) -> Date fails Refusal {
  spec minutes_ahead = @settings.utc_offset_minutes - 60 * @settings.day_start_hour
  spec day = (moment.micros() + minutes_ahead * 60_000_000).floor_div(86_400_000_000)

  claim succeeds == (@settings.day_of(moment) is not none)
  claim succeeds == (-719_162 <= day <= 2_896_372)  // 0001-01-01 to 9899-12-31
  claim if succeeds {
    result.day_number() == day and result == @now_at(moment).date()
  }

  @now_at(moment).date()
}

// Returns what was reviewed on one of the user's days.
pub fn Deck.log(self, date: Date) -> DayLog {
  claim identical(result, @history.get(date) else DayLog {})

  @history.get(date) else DayLog {}
}

// Frees the logs of the days before one of the user's dates. The newest log is always kept: the
// deck has no clock, so that day may not be over, and its limits and sibling turns depend on its
// log.
pub fn Deck.forget_logs_before(edit self, date: Date) {
  claim identical(@items, old @items)
  claim every day: Date {
    if day < date and (old self).has_log_after(day) {
      not @history.has(day)
    } else {
      identical(@history.get(day), (old @history).get(day))
    }
  }

  newest = @history.keys().max() else return
  @history.retain((day, _) => day >= min(date, newest))
}

// A call on a list asks this before it changes anything, so that one unknown id refuses all of it.
fn Deck.check_ids(self, ids: [Text]) fails Refusal {
  if not ids.all(id => @items.has(id)) { fail :unknown_id }
}

// Has the logs remember the groups that these items are about to leave. The deck has no clock, so
// any log may be today's.
fn Deck.keep_turns(edit self, leaving: Set<Text>) {
  claim identical(self, Deck { ..old self, history: @history })
  claim every date, _ in @history { (old @history).has(date) }
  claim every date, was in old @history {
    @history.get(date) is some(log) and log.keeps_turns_of(was, leaving, @items)
  }

  for _, edit log in @history { log.keep_turns(leaving, @items) }
}

fn Deck.item_after(self, id: Str, grade: Grade, now: Now) -> Item fails Refusal {
  claim succeeds == @accepts(id, now)
  claim if @is_set_aside(id) { fails :set_aside }
  claim if succeeds { @schedules(id, grade, now, result) }

  found = @items.get(id) else fail :unknown_id
  if found.set_aside is not none { fail :set_aside }
  if found.is_due_later(now) { fail :not_due }
  log = @log(now.date())
  if Allowance.after(log, @items, @settings).refusal(id, found) is some(reason) { fail reason }

  forecast = Forecast.of(@items, found.group, now.day)
  Scheduler { now, settings: @settings, forecast }.after_review(found, grade)
}

fn Deck.now_at(self, moment: Moment) -> Now fails Refusal {
  day = @settings.day_of(moment) else fail :time_out_of_range
  Now { moment, day }
}

spec fn Deck.is_set_aside(self, id: Str) -> Bool {
  @items.get(id) is some(found) and found.set_aside is not none
}

spec fn Deck.accepts(self, id: Str, now: Now) -> Bool {
  @items.get(id) is some(found)
    and found.awaits_review(now)
    and @log(now.date()).allows(id, found, @items, @settings)
}

// Whether a review may leave the item like this, given how busy the deck's days are, and which of
// them have the item's siblings.
spec fn Deck.schedules(self, id: Str, grade: Grade, now: Now, after: Item) -> Bool {
  was = @items.get(id) else return false
  forecast = Forecast.of(@items, was.group, now.day)
  Scheduler { now, settings: @settings, forecast }.is_right(was, grade, after)
}

internal spec fn Deck.has_log_after(self, date: Date) -> Bool {
  any day, _ in @history { day > date }
}
