// A plain diary of items and reviews, for model.tests. Each of its calls makes the same call on a
// deck, and says what that should do. It follows the rules' words, with its own numbers, and uses
// none of the package's helpers.

import spacing { AsideReason, DayLog, Deck, Grade, Item, Refusal, Settings }
import time { Date }
import ./model_dates { is_working, next_review }

// `left` has the groups that the id has been taken out of since this review.
pub data Entry { day: Int, id: Text, was: Item, left: Set<Text> = Set() }

// The diary keeps its own settings and items, so that it notices a call that changes too much.
// `recalls` says whether each of an item's long-term reviews was passed, from the first.
pub data Diary {
  settings: Settings,
  items: List<(Text, Item)> = [],
  entries: List<Entry> = [],
  recalls: Map<Text, List<Bool>> = Map(),
}

// Counts the failures since the last three passes in a row.
fn Diary.lapses(self, id: Str) -> Int {
  var recalls = copy @recalls[id], lapses = 0
  while recalls.last_items(3) != [true, true, true] {
    if not (recalls.pop() else break) { lapses += 1 }
  }

  lapses
}

pub fn day_of(deck: Deck, now: Moment) -> Int {
  local = now + 1m * deck.settings.utc_offset_minutes - 1h * deck.settings.day_start_hour
  local.seconds().floor_div(86_400)
}

fn is_due(deck: Deck, id: Str, now: Moment) -> Bool { deck.due(id) is some(due) and due <= now }

// Returns the rule that one more review would break, if any.
fn broken_rule(deck: Deck, today: [Entry], id: Str) -> Refusal? {
  item = deck.items[id]
  if item.stage is :long_term(..) and item.group is some(group) {
    for entry in today {
      is_sibling = entry.left.has(group) or deck.items.get(entry.id)?.group == group
      if is_sibling and entry.was.stage is :long_term(..) { return :sibling_reviewed }
    }
  }

  seen = Set.of(today.map(entry => entry.id))
  started = Set.of(today.filter(entry => entry.was.stage is :new).map(entry => entry.id))
  if not seen.has(id) and seen.size >= deck.settings.daily_limit { return :daily_limit }
  if item.stage is :new and not started.has(id) and started.size >= deck.settings.new_limit {
    return :new_limit
  }

  none
}

fn is_more_urgent(a: Item, b: Item, day: Int) -> Bool {
  match (a.stage, b.stage) {
    (:learning(x), :learning(y)) => x.due < y.due
    (:long_term(x), :long_term(y)) => {
      x_late = F64(day - x.due.day_number()) / F64(x.interval)
      y_late = F64(day - y.due.day_number()) / F64(y.interval)
      x_late > y_late or (x_late == y_late and x.interval < y.interval)
    }
    (:learning(_), _) | (:long_term(_), :new) => true
    else => false
  }
}

// Plays out the day: takes the most urgent item that's left, and reviews it if the rules allow.
pub fn Diary.check_queue(self, deck: Deck, now: Moment) {
  day = day_of(deck, now)
  var today = @entries.filter(entry => entry.day == day)
  in_use = deck.items.keys().filter(id => deck.items[id].set_aside is none)
  var left = in_use.filter(id => deck.items[id].stage is :new or is_due(deck, id, now))
  var ready = List<Text>(), postponed = List<Text>()
  while not left.is_empty() {
    var best = 0
    for at, id in left {
      if is_more_urgent(deck.items[id], deck.items[left[best]], day) { best = at }
    }

    id = left.remove(best)
    if broken_rule(deck, today, id) is none {
      today.push(Entry { day, id, was: deck.items[id] })
      ready.push(id)
    } else if is_due(deck, id, now) {
      postponed.push(id)
    }
  }

  queue = deck.queue(now)
  expect queue.ready == ready
  expect queue.postponed == postponed

  due_times = in_use.filter_map(id => deck.due(id))
  expect queue.next_step == due_times.filter(due => due > now and day_of(deck, due) == day).min()
}

fn Diary.list_set_aside(self) -> List<Text> {
  aside = @items.filter(entry => entry.1.set_aside is not none).map(entry => entry.0)
  var listed = List<Text>()
  for lapses in reverse 0..=(aside.map(id => @lapses(id)).max() else 0) {
    listed += aside.filter(id => @lapses(id) == lapses)
  }

  listed
}

pub fn Diary.check_state(self, deck: Deck, now: Moment) {
  expect deck.settings == @settings
  expect deck.items.map((id, item) => (copy id, copy item)) == @items
  for id, item in deck.items { expect item.lapses == @lapses(id) }
  expect deck.list_set_aside() == @list_set_aside()
  expect deck.date_at(now).day_number() == day_of(deck, now)

  for day in day_of(deck, now) - 2..=day_of(deck, now) + 2 {
    var log = DayLog {}
    for entry in @entries {
      if entry.day != day { continue }
      log.reviewed.add(entry.id)
      if entry.was.stage is :new { log.new.add(entry.id) }
      if entry.was.stage is :long_term(..) {
        log.long_term.add(entry.id)
        if entry.was.group is some(group) { log.groups.add(group) }
        log.groups.add_all(entry.left)
      }
    }

    expect deck.log(Date.from_day_number(day)) == log
  }
}

fn Diary.refusal(self, deck: Deck, id: Str, now: Moment) -> Refusal? {
  item = deck.items.get(id) else return :unknown_id
  if item.set_aside is not none { return :set_aside }
  if item.stage is not :new and not is_due(deck, id, now) { return :not_due }
  broken_rule(deck, @entries.filter(entry => entry.day == day_of(deck, now)), id)
}

// Tries a review, which may be of an item that isn't in the queue.
pub fn Diary.review(edit self, edit deck: Deck, id: Str, grade: Grade, now: Moment) {
  if @refusal(deck, id, now) is some(reason) {
    expect deck.preview(id, grade, now) fails reason
    expect deck.review(id, grade, now) fails reason
    return
  }

  due_times = Grade.all.map(each_grade => deck.preview(id, each_grade, now))
  expect now < due_times[0] and due_times.is_sorted()
  @entries.push(Entry { day: day_of(deck, now), id, was: deck.items[id] })
  if deck.items[id].stage is :long_term(..) { @recalls[id].push(grade is not :failed) }
  was_on_step = deck.items[id].stage is not :long_term(..)
  expected = next_review(deck, id, grade, day_of(deck, now))
  expect deck.review(id, grade, now) == due_times[Int(grade)]
  if deck.items[id].stage is :long_term(next) {
    expect next == expected
    expect is_working(deck, day_of(deck, due_times[Int(grade)]))
  }

  has_left_steps = was_on_step and deck.items[id].stage is :long_term(..)
  is_stubborn = has_left_steps and @settings.lapse_limit is some(limit) and @lapses(id) >= limit
  set_aside: AsideReason? = if is_stubborn { :stubborn } else { none }

  // The diary doesn't follow the steps or the ease, so it takes those from the deck.
  for edit entry in @items {
    if entry.0 == id {
      entry.1 = Item { ..deck.items[id], group: entry.1.group, set_aside }
    }
  }
}

pub fn Diary.add(edit self, edit deck: Deck, id: Str, group: Text?) {
  if deck.items.has(id) {
    expect deck.add(id, group) fails :duplicate_id
  } else {
    deck.add(id, group)
    @items.push((id, Item { group, stage: :new, ease: 250 }))
    @recalls[id] = []
  }
}

fn Diary.leave_group(edit self, deck: Deck, id: Str) {
  group = deck.items.get(id)?.group else return
  for edit entry in @entries {
    if entry.id == id { entry.left.add(group) }
  }
}

pub fn Diary.set_group(edit self, edit deck: Deck, id: Str, group: Text?) {
  @leave_group(deck, id)
  if edit @items.first_where(entry => entry.0 == id) is some(entry) {
    deck.set_group(id, group)
    entry.1.group = group
  } else {
    expect deck.set_group(id, group) fails :unknown_id
  }
}

pub fn Diary.remove(edit self, edit deck: Deck, id: Str) {
  @leave_group(deck, id)
  if deck.items.has(id) {
    deck.remove([id])
    @items.retain(entry => entry.0 != id)
  } else {
    expect deck.remove([id]) fails :unknown_id
  }
}

pub fn Diary.set_aside(edit self, edit deck: Deck, chosen: [Text]) {
  if chosen.any(id => not deck.items.has(id)) {
    expect deck.set_aside(chosen) fails :unknown_id
    return
  }

  deck.set_aside(chosen)
  for edit entry in @items {
    if chosen.has(entry.0) and entry.1.set_aside is none { entry.1.set_aside = :by_hand }
  }
}

pub fn Diary.bring_back(edit self, edit deck: Deck, chosen: [Text]) {
  if chosen.any(id => not deck.items.has(id)) {
    expect deck.bring_back(chosen) fails :unknown_id
    return
  }

  deck.bring_back(chosen)
  for edit entry in @items {
    if not chosen.has(entry.0) { continue }
    if entry.1.set_aside is some(:stubborn) {
      entry.1.lapses = 0
      @recalls[entry.0] = []
    }

    entry.1.set_aside = none
  }
}

pub fn Diary.bring_forward(edit self, edit deck: Deck, chosen: [Text], now: Moment) {
  if chosen.any(id => not deck.items.has(id)) {
    expect deck.bring_forward(chosen, now) fails :unknown_id
    return
  }

  for edit entry in @items {
    if not chosen.has(entry.0) or entry.1.set_aside is not none { continue }
    if is_due(deck, entry.0, now) { continue }
    if edit entry.1.stage is :learning(step) { step.due = now }
    if edit entry.1.stage is :long_term(next) { next.due = Date.from_day_number(day_of(deck, now)) }
  }

  deck.bring_forward(chosen, now)
}

pub fn Diary.forget_before(edit self, edit deck: Deck, day: Int) {
  deck.forget_logs_before(Date.from_day_number(day))
  newest = @entries.map(entry => entry.day).max()
  @entries.retain(entry => entry.day >= day or entry.day == newest)
}
