// A plain diary of items and reviews, for model.tests. Each of its calls makes the same call on a
// deck, and says what that should do. It follows the rules' words, with its own numbers, and uses
// none of the package's helpers.

import spacing { AsideReason, DayLog, Deck, Grade, Item, Refusal, Settings }
import time { Date }
import ./model_dates { is_working, next_review }

// One accepted review, of an item that `was` as given. `former_groups` has the groups that the id
// has been taken out of since.
pub data Review { day: Int, id: Text, was: Item, former_groups: Set<Text> = Set() }

// One item. `recalls` says whether each of its long-term reviews was passed, from the first.
pub data Entry { id: Text, item: Item, recalls: List<Bool> = [] }

// The diary keeps its own settings and items, so that it notices a call that changes too much.
pub data Diary { settings: Settings, entries: List<Entry> = [], reviews: List<Review> = [] }

pub type ListCall = set_aside | bring_back | bring_forward

// Tries a review, which may be of an item that isn't in the queue.
pub fn Diary.review(edit self, edit deck: Deck, id: Str, grade: Grade, now: Moment) {
  if @refusal(deck, id, now) is some(reason) {
    expect deck.preview(id, grade, now) fails reason
    expect deck.review(id, grade, now) fails reason
    return
  }

  due_times = Grade.all.map(each_grade => deck.preview(id, each_grade, now))
  expect now < due_times[0] and due_times.is_sorted()
  @reviews.push(Review { day: day_of(deck, now), id, was: deck.items[id] })
  was_on_step = deck.items[id].stage is not :long_term(..)
  expected = next_review(deck, id, grade, day_of(deck, now))
  expect deck.review(id, grade, now) == due_times[Int(grade)]
  if deck.items[id].stage is :long_term(next) {
    expect next == expected
    expect is_working(deck, day_of(deck, due_times[Int(grade)]))
  }

  edit entry = @entries.first_where(found => found.id == id) else panic("the diary lost {id}")
  if not was_on_step { entry.recalls.push(grade is not :failed) }
  has_left_steps = was_on_step and deck.items[id].stage is :long_term(..)
  is_stubborn = has_left_steps and @settings.lapse_limit is some(limit) and entry.lapses() >= limit
  set_aside: AsideReason? = if is_stubborn { :stubborn } else { none }

  // The diary doesn't follow the steps or the ease, so it takes those from the deck.
  entry.item = Item { ..deck.items[id], group: entry.item.group, set_aside }
}

pub fn Diary.add(edit self, edit deck: Deck, id: Str, group: Text?) {
  if deck.items.has(id) {
    expect deck.add(id, group) fails :duplicate_id
  } else {
    deck.add(id, group)
    @entries.push(Entry { id, item: Item { group, stage: :new, ease: 250 } })
  }
}

pub fn Diary.set_group(edit self, edit deck: Deck, id: Str, group: Text?) {
  @leave_group(deck, id)
  if edit @entries.first_where(entry => entry.id == id) is some(entry) {
    deck.set_group(id, group)
    entry.item.group = group
  } else {
    expect deck.set_group(id, group) fails :unknown_id
  }
}

pub fn Diary.remove(edit self, edit deck: Deck, id: Str) {
  @leave_group(deck, id)
  if deck.items.has(id) {
    deck.remove([id])
    @entries.retain(entry => entry.id != id)
  } else {
    expect deck.remove([id]) fails :unknown_id
  }
}

pub fn Diary.call_on_list(edit self, edit deck: Deck, call: ListCall, chosen: [Text], now: Moment) {
  if chosen.any(id => not deck.items.has(id)) {
    expect call.apply_to(edit deck, chosen, now) fails :unknown_id
    return
  }

  for edit entry in @entries {
    if not chosen.has(entry.id) { continue }
    match call {
      :set_aside => entry.set_aside()
      :bring_back => entry.bring_back()
      :bring_forward => entry.bring_forward(deck, now)
    }
  }

  call.apply_to(edit deck, chosen, now)
}

pub fn Diary.forget_before(edit self, edit deck: Deck, day: Int) {
  deck.forget_logs_before(Date.from_day_number(day))
  newest = @reviews.map(review => review.day).max()
  @reviews.retain(review => review.day >= day or review.day == newest)
}

pub fn Diary.check_state(self, deck: Deck, now: Moment) {
  expect deck.settings == @settings
  expect deck.items.keys() == @entries.map(entry => entry.id)
  for entry in @entries {
    expect deck.items[entry.id] == entry.item and entry.item.lapses == entry.lapses()
  }

  expect deck.list_set_aside() == @list_set_aside()
  expect deck.date_at(now).day_number() == day_of(deck, now)

  for day in day_of(deck, now) - 2..=day_of(deck, now) + 2 {
    var log = DayLog {}
    for review in @reviews {
      if review.day != day { continue }
      log.reviewed.add(review.id)
      if review.was.stage is :new { log.new.add(review.id) }
      if review.was.stage is :long_term(..) {
        log.long_term.add(review.id)
        if review.was.group is some(group) { log.groups.add(group) }
        log.groups.add_all(review.former_groups)
      }
    }

    expect deck.log(Date.from_day_number(day)) == log
  }
}

// Plays out the day: takes the most urgent item that's left, and reviews it if the rules allow.
pub fn Diary.check_queue(self, deck: Deck, now: Moment) {
  day = day_of(deck, now)
  var today = @reviews.filter(review => review.day == day)
  in_use = deck.items.keys().filter(id => deck.items[id].set_aside is none)
  var remaining = in_use.filter(id => deck.items[id].stage is :new or is_due(deck, id, now))
  var ready = List<Text>(), postponed = List<Text>()
  while not remaining.is_empty() {
    var best = 0
    for at, id in remaining {
      if is_more_urgent(deck.items[id], deck.items[remaining[best]], day) { best = at }
    }

    id = remaining.remove(best)
    if broken_rule(deck, today, id) is none {
      today.push(Review { day, id, was: deck.items[id] })
      ready.push(id)
    } else if is_due(deck, id, now) {
      postponed.push(id)
    }
  }

  queue = deck.queue(now)
  expect queue.ready == ready
  expect queue.postponed == postponed

  due_times = in_use.filter_map(id => deck.due(id))
  expect queue.next_step == due_times.filter(due => due > now and day_of(deck, due) == day).min()
}

fn Diary.list_set_aside(self) -> List<Text> {
  aside = @entries.filter(entry => entry.item.set_aside is not none)
  var listed = List<Text>()
  for lapses in reverse 0..=(aside.map(entry => entry.lapses()).max() else 0) {
    listed += aside.filter(entry => entry.lapses() == lapses).map(entry => entry.id)
  }

  listed
}

fn Diary.refusal(self, deck: Deck, id: Str, now: Moment) -> Refusal? {
  item = deck.items.get(id) else return :unknown_id
  if item.set_aside is not none { return :set_aside }
  if item.stage is not :new and not is_due(deck, id, now) { return :not_due }
  broken_rule(deck, @reviews.filter(review => review.day == day_of(deck, now)), id)
}

fn Diary.leave_group(edit self, deck: Deck, id: Str) {
  group = deck.items.get(id)?.group else return
  for edit review in @reviews {
    if review.id == id { review.former_groups.add(group) }
  }
}

fn ListCall.apply_to(self, edit deck: Deck, chosen: [Text], now: Moment) {
  match self {
    :set_aside => deck.set_aside(chosen)
    :bring_back => deck.bring_back(chosen)
    :bring_forward => deck.bring_forward(chosen, now)
  }
}

fn Entry.set_aside(edit self) {
  if @item.set_aside is none { @item.set_aside = :by_hand }
}

fn Entry.bring_back(edit self) {
  if @item.set_aside is some(:stubborn) {
    @item.lapses = 0
    @recalls = []
  }

  @item.set_aside = none
}

fn Entry.bring_forward(edit self, deck: Deck, now: Moment) {
  if @item.set_aside is not none or is_due(deck, @id, now) { return }
  if edit @item.stage is :learning(step) { step.due = now }
  if edit @item.stage is :long_term(next) { next.due = Date.from_day_number(day_of(deck, now)) }
}

// Counts the failures since the last three passes in a row.
fn Entry.lapses(self) -> Int {
  var recalls = copy @recalls, lapses = 0
  while recalls.last_items(3) != [true, true, true] {
    if not (recalls.pop() else break) { lapses += 1 }
  }

  lapses
}

pub fn day_of(deck: Deck, now: Moment) -> Int {
  local = now + 1m * deck.settings.utc_offset_minutes - 1h * deck.settings.day_start_hour
  local.seconds().floor_div(86_400)
}

fn is_due(deck: Deck, id: Str, now: Moment) -> Bool { deck.due(id) is some(due) and due <= now }

// Returns the rule that one more review would break, if any.
fn broken_rule(deck: Deck, today: [Review], id: Str) -> Refusal? {
  item = deck.items[id]
  if item.stage is :long_term(..) and item.group is some(group) {
    for review in today {
      is_sibling = review.former_groups.has(group) or deck.items.get(review.id)?.group == group
      if is_sibling and review.was.stage is :long_term(..) { return :sibling_reviewed }
    }
  }

  seen = Set.of(today.map(review => review.id))
  started = Set.of(today.filter(review => review.was.stage is :new).map(review => review.id))
  if not seen.has(id) and seen.size >= deck.settings.daily_limit { return :daily_limit }
  if item.stage is :new and not started.has(id) and started.size >= deck.settings.new_limit {
    return :new_limit
  }

  none
}

fn is_more_urgent(a: Item, b: Item, day: Int) -> Bool {
  match (a.stage, b.stage) {
    (:learning(x), :learning(y)) => x.due < y.due
    (:long_term(x), :long_term(y)) => {
      x_late = F64(day - x.due.day_number()) / F64(x.interval)
      y_late = F64(day - y.due.day_number()) / F64(y.interval)
      x_late > y_late or (x_late == y_late and x.interval < y.interval)
    }
    (:learning(_), _) | (:long_term(_), :new) => true
    else => false
  }
}
