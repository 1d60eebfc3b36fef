// A plain model of long-term due dates, for model.tests. It follows the rules' words, with its own
// numbers, and uses none of the package's helpers.

import spacing { Deck, Grade, LongTerm, Weekday }
import time { Date }

pub fn is_working(deck: Deck, day: Int) -> Bool {
  not deck.settings.days_off.has(Weekday.all[Date.from_day_number(day).weekday() - 1])
}

// Returns how many of an item's siblings are due on a day, and how many items in all.
fn load(deck: Deck, id: Str, day: Int) -> (Int, Int) {
  due = deck.items.values().filter(item => {
    item.set_aside is none and item.stage is :long_term(next) and next.due.day_number() == day
  })

  (due.count(item => item.group is not none and item.group == deck.items[id].group), due.size)
}

// Returns the interval that a grade aims for, and the shortest that it may be nudged to.
fn aim(deck: Deck, id: Str, grade: Grade, today: Int) -> (Int, Int) {
  match deck.items[id].stage {
    :new => (1, 1)
    :learning(was) => (was.interval, 1)
    :long_term(was) => {
      var late = today - was.due.day_number()
      if late > 30 and late > was.interval { late = max(30, was.interval) }
      hard = max((was.interval + late / 4) * 12 / 10, was.interval + 1)
      easy = max((was.interval + late / 2) * deck.items[id].ease / 100, hard + 1)
      shortest = if was.interval < deck.settings.max_interval_days { was.interval + 1 } else { 1 }
      (if grade is :hard { hard } else { easy }, shortest)
    }
  }
}

// Returns the interval that a nudge stays closest to, and all those that it may choose.
fn nudge_range(deck: Deck, id: Str, grade: Grade, today: Int) -> (Int, List<Int>) {
  maximum = deck.settings.max_interval_days
  has_reached = deck.items[id].stage is :long_term(was) and was.interval >= maximum - 6
  if has_reached and maximum >= 14 and not deck.settings.days_off.is_empty() {
    return (maximum, List.filled_by(7, n => maximum - n))
  }

  (wanted, shortest) = aim(deck, id, grade, today)
  target = min(wanted, maximum)
  slack = if target <= 2 { 0 } else { (target / 10).clamp(1, 7) }
  around = List.filled_by(2 * slack + 1, n => target - slack + n)
  (target, around.filter(days => shortest <= days <= maximum))
}

// Returns the due date and the interval for a grade that leaves an item in long-term review.
pub fn next_review(deck: Deck, id: Str, grade: Grade, today: Int) -> LongTerm {
  (target, range) = nudge_range(deck, id, grade, today)
  choices = range.sorted_by(days => (load(deck, id, today + days), (days - target).abs(), days))
  if choices.first_where(days => is_working(deck, today + days)) is some(interval) {
    return LongTerm { due: Date.from_day_number(today + interval), interval }
  }

  var due = today + choices[0]
  while not is_working(deck, due) { due -= 1 }
  while due <= today or not is_working(deck, due) { due += 1 }
  LongTerm { due: Date.from_day_number(due), interval: choices[0] }
}
