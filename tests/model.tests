// Runs a deck beside a plain diary of reviews, through the calls that a user has. The diary works
// out the queue and the long-term due dates from the rules' words, and uses none of the package's
// helpers.

import json
import random
import spacing {
  AsideReason, DayLog, DaysOff, Deck, Grade, Item, LapseLimit, LongTerm, Refusal, Settings, Weekday,
}
import time { Date }

const ids: List<Text> = ["a", "b", "c", "d", "e", "f", "g", "h"]

// `left` has the groups that the id has been taken out of since this review.
data Entry { day: Int, id: Text, was: Item, left: Set<Text> = Set() }

// The diary keeps its own settings and items, so that it notices a call that changes too much.
// `recalls` says whether each of an item's long-term reviews was passed, from the first.
data Diary {
  settings: Settings,
  items: List<(Text, Item)> = [],
  entries: List<Entry> = [],
  recalls: Map<Text, List<Bool>> = Map(),
}

// Counts the failures since the last three passes in a row.
fn Diary.lapses(self, id: Str) -> Int {
  var recalls = copy @recalls[id], lapses = 0
  while recalls.last_items(3) != [true, true, true] {
    if not (recalls.pop() else break) { lapses += 1 }
  }

  lapses
}

fn day_of(deck: Deck, now: Moment) -> Int {
  local = now + 1m * deck.settings.utc_offset_minutes - 1h * deck.settings.day_start_hour
  local.seconds().floor_div(86_400)
}

fn is_due(deck: Deck, id: Str, now: Moment) -> Bool { deck.due(id) is some(due) and due <= now }

// Returns the rule that one more review would break, if any.
fn broken_rule(deck: Deck, today: [Entry], id: Str) -> Refusal? {
  item = deck.items[id]
  if item.stage is :long_term(..) and item.group is some(group) {
    for entry in today {
      is_sibling = entry.left.has(group) or deck.items.get(entry.id)?.group == group
      if is_sibling and entry.was.stage is :long_term(..) { return :sibling_reviewed }
    }
  }

  seen = Set.of(today.map(entry => entry.id))
  started = Set.of(today.filter(entry => entry.was.stage is :new).map(entry => entry.id))
  if not seen.has(id) and seen.size >= deck.settings.daily_limit { return :daily_limit }
  if item.stage is :new and not started.has(id) and started.size >= deck.settings.new_limit {
    return :new_limit
  }

  none
}

fn is_more_urgent(a: Item, b: Item, day: Int) -> Bool {
  match (a.stage, b.stage) {
    (:learning(x), :learning(y)) => x.due < y.due
    (:long_term(x), :long_term(y)) => {
      x_late = F64(day - x.due.day_number()) / F64(x.interval)
      y_late = F64(day - y.due.day_number()) / F64(y.interval)
      x_late > y_late or (x_late == y_late and x.interval < y.interval)
    }
    (:learning(_), _) | (:long_term(_), :new) => true
    else => false
  }
}

// Plays out the day: takes the most urgent item that's left, and reviews it if the rules allow.
fn Diary.check_queue(self, deck: Deck, now: Moment) {
  day = day_of(deck, now)
  var today = @entries.filter(entry => entry.day == day)
  in_use = deck.items.keys().filter(id => deck.items[id].set_aside is none)
  var left = in_use.filter(id => deck.items[id].stage is :new or is_due(deck, id, now))
  var ready = List<Text>(), postponed = List<Text>()
  while not left.is_empty() {
    var best = 0
    for at, id in left {
      if is_more_urgent(deck.items[id], deck.items[left[best]], day) { best = at }
    }

    id = left.remove(best)
    if broken_rule(deck, today, id) is none {
      today.push(Entry { day, id, was: deck.items[id] })
      ready.push(id)
    } else if is_due(deck, id, now) {
      postponed.push(id)
    }
  }

  queue = deck.queue(now)
  expect queue.ready == ready
  expect queue.postponed == postponed

  due_times = in_use.filter_map(id => deck.due(id))
  expect queue.next_step == due_times.filter(due => due > now and day_of(deck, due) == day).min()
}

fn Diary.list_set_aside(self) -> List<Text> {
  aside = @items.filter(entry => entry.1.set_aside is not none).map(entry => entry.0)
  var listed = List<Text>()
  for lapses in reverse 0..=(aside.map(id => @lapses(id)).max() else 0) {
    listed += aside.filter(id => @lapses(id) == lapses)
  }

  listed
}

fn Diary.check_state(self, deck: Deck, now: Moment) {
  expect deck.settings == @settings
  expect deck.items.map((id, item) => (copy id, copy item)) == @items
  for id, item in deck.items { expect item.lapses == @lapses(id) }
  expect deck.list_set_aside() == @list_set_aside()
  expect deck.date_at(now).day_number() == day_of(deck, now)

  for day in day_of(deck, now) - 2..=day_of(deck, now) + 2 {
    var log = DayLog {}
    for entry in @entries {
      if entry.day != day { continue }
      log.reviewed.add(entry.id)
      if entry.was.stage is :new { log.new.add(entry.id) }
      if entry.was.stage is :long_term(..) {
        log.long_term.add(entry.id)
        if entry.was.group is some(group) { log.groups.add(group) }
        log.groups.add_all(entry.left)
      }
    }

    expect deck.log(Date.from_day_number(day)) == log
  }
}

fn Diary.refusal(self, deck: Deck, id: Str, now: Moment) -> Refusal? {
  item = deck.items.get(id) else return :unknown_id
  if item.set_aside is not none { return :set_aside }
  if item.stage is not :new and not is_due(deck, id, now) { return :not_due }
  broken_rule(deck, @entries.filter(entry => entry.day == day_of(deck, now)), id)
}

fn is_working(deck: Deck, day: Int) -> Bool {
  not deck.settings.days_off.has(Weekday.all[Date.from_day_number(day).weekday() - 1])
}

// Returns how many of an item's siblings are due on a day, and how many items in all.
fn load(deck: Deck, id: Str, day: Int) -> (Int, Int) {
  due = deck.items.values().filter(item => {
    item.set_aside is none and item.stage is :long_term(next) and next.due.day_number() == day
  })

  (due.count(item => item.group is not none and item.group == deck.items[id].group), due.size)
}

// Returns the interval that a grade aims for, and the shortest that it may be nudged to.
fn aim(deck: Deck, id: Str, grade: Grade, today: Int) -> (Int, Int) {
  match deck.items[id].stage {
    :new => (1, 1)
    :learning(was) => (was.interval, 1)
    :long_term(was) => {
      var late = today - was.due.day_number()
      if late > 30 and late > was.interval { late = max(30, was.interval) }
      hard = max((was.interval + late / 4) * 12 / 10, was.interval + 1)
      easy = max((was.interval + late / 2) * deck.items[id].ease / 100, hard + 1)
      shortest = if was.interval < deck.settings.max_interval_days { was.interval + 1 } else { 1 }
      (if grade is :hard { hard } else { easy }, shortest)
    }
  }
}

// Returns the interval that a nudge stays closest to, and all those that it may choose.
fn nudge_range(deck: Deck, id: Str, grade: Grade, today: Int) -> (Int, List<Int>) {
  maximum = deck.settings.max_interval_days
  has_reached = deck.items[id].stage is :long_term(was) and was.interval >= maximum - 6
  if has_reached and maximum >= 14 and not deck.settings.days_off.is_empty() {
    return (maximum, List.filled_by(7, n => maximum - n))
  }

  (wanted, shortest) = aim(deck, id, grade, today)
  target = min(wanted, maximum)
  slack = if target <= 2 { 0 } else { (target / 10).clamp(1, 7) }
  around = List.filled_by(2 * slack + 1, n => target - slack + n)
  (target, around.filter(days => shortest <= days <= maximum))
}

// Returns the due date and the interval for a grade that leaves an item in long-term review.
fn next_review(deck: Deck, id: Str, grade: Grade, today: Int) -> LongTerm {
  (target, range) = nudge_range(deck, id, grade, today)
  choices = range.sorted_by(days => (load(deck, id, today + days), (days - target).abs(), days))
  if choices.first_where(days => is_working(deck, today + days)) is some(interval) {
    return LongTerm { due: Date.from_day_number(today + interval), interval }
  }

  var due = today + choices[0]
  while not is_working(deck, due) { due -= 1 }
  while due <= today or not is_working(deck, due) { due += 1 }
  LongTerm { due: Date.from_day_number(due), interval: choices[0] }
}

// Tries a review, which may be of an item that isn't in the queue.
fn Diary.review(edit self, edit deck: Deck, id: Str, grade: Grade, now: Moment) {
  if @refusal(deck, id, now) is some(reason) {
    expect deck.preview(id, grade, now) fails reason
    expect deck.review(id, grade, now) fails reason
    return
  }

  due_times = Grade.all.map(each_grade => deck.preview(id, each_grade, now))
  expect now < due_times[0] and due_times.is_sorted()
  @entries.push(Entry { day: day_of(deck, now), id, was: deck.items[id] })
  if deck.items[id].stage is :long_term(..) { @recalls[id].push(grade is not :failed) }
  was_on_step = deck.items[id].stage is not :long_term(..)
  expected = next_review(deck, id, grade, day_of(deck, now))
  expect deck.review(id, grade, now) == due_times[Int(grade)]
  if deck.items[id].stage is :long_term(next) {
    expect next == expected
    expect is_working(deck, day_of(deck, due_times[Int(grade)]))
  }

  has_left_steps = was_on_step and deck.items[id].stage is :long_term(..)
  is_stubborn = has_left_steps and @settings.lapse_limit is some(limit) and @lapses(id) >= limit
  set_aside: AsideReason? = if is_stubborn { :stubborn } else { none }

  // The diary doesn't follow the steps or the ease, so it takes those from the deck.
  for edit entry in @items {
    if entry.0 == id {
      entry.1 = Item { ..deck.items[id], group: entry.1.group, set_aside }
    }
  }
}

fn Diary.add(edit self, edit deck: Deck, id: Str, group: Text?) {
  if deck.items.has(id) {
    expect deck.add(id, group) fails :duplicate_id
  } else {
    deck.add(id, group)
    @items.push((id, Item { group, stage: :new, ease: 250 }))
    @recalls[id] = []
  }
}

fn Diary.leave_group(edit self, deck: Deck, id: Str) {
  group = deck.items.get(id)?.group else return
  for edit entry in @entries {
    if entry.id == id { entry.left.add(group) }
  }
}

fn Diary.set_group(edit self, edit deck: Deck, id: Str, group: Text?) {
  @leave_group(deck, id)
  if edit @items.first_where(entry => entry.0 == id) is some(entry) {
    deck.set_group(id, group)
    entry.1.group = group
  } else {
    expect deck.set_group(id, group) fails :unknown_id
  }
}

fn Diary.remove(edit self, edit deck: Deck, id: Str) {
  @leave_group(deck, id)
  if deck.items.has(id) {
    deck.remove([id])
    @items.retain(entry => entry.0 != id)
  } else {
    expect deck.remove([id]) fails :unknown_id
  }
}

fn Diary.set_aside(edit self, edit deck: Deck, chosen: [Text]) {
  if chosen.any(id => not deck.items.has(id)) {
    expect deck.set_aside(chosen) fails :unknown_id
    return
  }

  deck.set_aside(chosen)
  for edit entry in @items {
    if chosen.has(entry.0) and entry.1.set_aside is none { entry.1.set_aside = :by_hand }
  }
}

fn Diary.bring_back(edit self, edit deck: Deck, chosen: [Text]) {
  if chosen.any(id => not deck.items.has(id)) {
    expect deck.bring_back(chosen) fails :unknown_id
    return
  }

  deck.bring_back(chosen)
  for edit entry in @items {
    if not chosen.has(entry.0) { continue }
    if entry.1.set_aside is some(:stubborn) {
      entry.1.lapses = 0
      @recalls[entry.0] = []
    }

    entry.1.set_aside = none
  }
}

fn Diary.bring_forward(edit self, edit deck: Deck, chosen: [Text], now: Moment) {
  if chosen.any(id => not deck.items.has(id)) {
    expect deck.bring_forward(chosen, now) fails :unknown_id
    return
  }

  for edit entry in @items {
    if not chosen.has(entry.0) or entry.1.set_aside is not none { continue }
    if is_due(deck, entry.0, now) { continue }
    if edit entry.1.stage is :learning(step) { step.due = now }
    if edit entry.1.stage is :long_term(next) { next.due = Date.from_day_number(day_of(deck, now)) }
  }

  deck.bring_forward(chosen, now)
}

fn Diary.forget_before(edit self, edit deck: Deck, day: Int) {
  deck.forget_logs_before(Date.from_day_number(day))
  newest = @entries.map(entry => entry.day).max()
  @entries.retain(entry => entry.day >= day or entry.day == newest)
}

// A third of the time there are none. Otherwise it's any set of days that's allowed.
fn some_days_off(edit rng: random.Rng) -> DaysOff {
  bits = if rng.below(3) == 0 { 0 } else { rng.below(127) }
  Set.of(Weekday.all.filter(day => ((bits >> Int(day)) & 1) == 1))
}

fn some_settings(edit rng: random.Rng) -> Settings {
  Settings {
    daily_limit: rng.below(7),
    new_limit: rng.below(4),
    step_minutes: match rng.below(3) {
      0 => [1, 10]
      1 => [1440]
      else => [5, 5, 600]
    },
    max_interval_days: [1, 4, 30, 36_500][rng.below(4)],
    day_start_hour: rng.below(24),
    utc_offset_minutes: rng.below(2161) - 1080,
    lapse_limit: LapseLimit.of(rng.below(3)),  // It's off if that's 0.
    days_off: some_days_off(edit rng),
  }
}

fn some_ids(edit rng: random.Rng, most: Size) -> List<Text> {
  List.filled_by(rng.below(most + 1), _ => ids[rng.below(ids.size)])
}

fn some_group(edit rng: random.Rng) -> Text? {
  match rng.below(3) {
    0 => none
    1 => "red"
    else => "blue"
  }
}

// A run has to be long for siblings to reach long-term review, so its steps come from a seed.
test "a deck agrees with a diary, whatever the user and the clock do" (seed: u64) {
  var rng = random.new(seed), now = Moment.from_seconds(1_800_000_000)
  var diary = Diary { settings: some_settings(edit rng) }
  var deck = Deck.new(diary.settings)
  for _ in 0..345 {
    id = ids[rng.below(ids.size)]
    grade = [Grade.failed, :hard, :easy, :easy, :easy][rng.below(5)]
    match rng.below(48) {
      0..=5 => diary.add(edit deck, id, some_group(edit rng))
      6..=7 => diary.set_group(edit deck, id, some_group(edit rng))
      8 => diary.remove(edit deck, id)
      9 => {
        diary.settings = some_settings(edit rng)
        deck.set_settings(diary.settings)
      }
      10 => deck = json.decode<Deck>(json.encode(deck))
      11 => now -= 1h * rng.below(72)
      12 => now += 24h * rng.below(400)
      13..=16 => now += 1h * rng.below(48)
      17..=21 => now += 1m * rng.below(20)
      22..=26 => diary.review(edit deck, id, grade, now)
      27 => diary.forget_before(edit deck, day_of(deck, now) + rng.below(7) - 4)
      28 => now += 1us * rng.below(1_000_000)
      29 => diary.set_aside(edit deck, some_ids(edit rng, 3))
      30..=32 => diary.bring_back(edit deck, some_ids(edit rng, 4))
      33..=34 => diary.bring_forward(edit deck, some_ids(edit rng, 3), now)
      else => if deck.queue(now).ready.first() is some(first) {
        diary.review(edit deck, first, grade, now)
      }
    }

    diary.check_state(deck, now)
    diary.check_queue(deck, now)
  }
}

// The diary's few items seldom crowd a nudge's range, so this has many that fall due together.
test "a crowded deck gets the due dates that the rules give, for any days off" (seed: u64) {
  var rng = random.new(seed), now = Moment.from_seconds(1_800_000_000)
  var deck = Deck.new(Settings {
    new_limit: 30,
    step_minutes: [1],
    max_interval_days: [2, 5, 13, 14, 25, 36_500][rng.below(6)],
  })

  for n in 0..30 {
    deck.add("{n}", if n < 12 { "group {n / 3}" } else { none })
  }

  for _ in 0..12 {
    deck.set_settings(Settings { ..deck.settings, days_off: some_days_off(edit rng) })
    for id in deck.queue(now).ready {
      expect Grade.all.map(grade => deck.preview(id, grade, now)).is_sorted()
      grade = [Grade.failed, :hard, :hard, :easy, :easy][rng.below(5)]
      expected = next_review(deck, id, grade, day_of(deck, now))
      _ = deck.review(id, grade, now)
      if deck.items[id].stage is :long_term(next) { expect next == expected }
    }

    now += 24h * (1 + rng.below(8))
  }
}
