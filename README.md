# spacing

A Stet package that schedules items for repeated review: shaky ones often, and solid ones rarely.
It suits flash cards, or records that have to be rechecked. You keep the content, and pass in ids,
grades and the time. The package reads no clock and no files.

Add it to a project with `stet add PATH/TO/THIS/FOLDER local/spacing`.

```stet
import json
import local/spacing { Deck, Settings }

fn main() {
  var deck = Deck.new(Settings { daily_limit: 50, utc_offset_minutes: 60, day_start_hour: 4 })
  deck.add("cat to gato", group: "cat")  // Items in one group are siblings.
  deck.add("gato to cat", group: "cat")

  // Ask for the queue again after each review, since learning steps come back within minutes.
  while deck.queue(Clock.now()).ready.first() is some(id) {
    due = deck.review(id, :easy, Clock.now())  // Or :hard, or :failed.
    Console.print("{id} is next due at {due}")
  }

  if deck.queue(Clock.now()).next_step is some(time) { Console.print("Come back at {time}") }

  saved = json.encode(deck)  // Store this wherever you like.
  Console.print("{json.decode<Deck>(saved).items.size} items saved")
}
```

demo/main.stet follows a learner through a two-month absence. Build it with
`stet build demo/main.stet -o tmp/demo`, and run `tmp/demo`.

## Calls

| On a `Deck` | What it does |
|-|-|
| `add(id, group)` | Adds a new item. The group is optional. |
| `set_group(id, group)`, `remove(ids)` | Regroups an item, or removes some. |
| `queue(now)` | Returns the ids that are `ready`, those that are due but `postponed`, and the time of today's `next_step`. |
| `review(id, grade, now)` | Records a review, and returns when the item is next due. |
| `preview(id, grade, now)` | Returns what `review` would, and changes nothing. |
| `set_aside(ids)`, `bring_back(ids)` | Stops offering some items, or offers them again. They keep their schedules. |
| `bring_forward(ids, now)` | Makes those that are due later due at once. |
| `list_set_aside()` | Returns the ids that are set aside, with the most lapses first, and ties in the order of adding. |
| `due(id)`, `items` | An item's true due time, and each item's group, stage, ease, `lapses` and reason for being `set_aside`. |
| `settings`, `set_settings(settings)` | Reads or changes the settings. |
| `date_at(now)` | The user's date, by their time zone and start of day. It may not be the UTC date. |
| `log(date)`, `forget_logs_before(date)` | What was reviewed on a day. Logs are kept until you forget them, and the newest is never forgotten. |

A call that's refused fails with a `Refusal`, and changes nothing. A review is refused if the item
is set aside or isn't due, or if it would break a limit or the rule for siblings.

A day's limits and sibling turns are counted from its log. So take the dates for `log` and
`forget_logs_before` from `date_at`, as in `deck.forget_logs_before(deck.date_at(now - 24h * 7))`,
and keep a few days in case the clock or the time zone goes back. A day whose log has been forgotten
starts afresh if the clock returns to it. Limits and turns go by date, so settings that move the user
to another date give them whatever that date has left, even minutes after a full session.

| Setting | Default | Meaning |
|-|-|-|
| `daily_limit` | 200 | Different items in a day. Repeating an item's learning steps is free. |
| `new_limit` | 20 | How many of those may be new. |
| `step_minutes` | `[1, 10]` | The learning steps: at least one, up to 1440 each, none shorter than the one before. |
| `max_interval_days` | 36,500 | The longest interval, from 1 to 36,500. |
| `utc_offset_minutes`, `day_start_hour` | 0, 0 | When the user's day begins. |
| `lapse_limit` | none, which is off | How many lapses make an item stubborn, from 1 up. |
| `days_off` | none | The days of the week to keep long-term due dates off. Any but all seven. |

A setting that's out of range is a panic, so check what people type with `Minutes.of`, `Steps.of`,
`Days.of`, `UtcOffset.of`, `Hour.of`, `LapseLimit.of`, `DaysOff.of` or `Size.of`, which return none
for a bad value.

## Days off

```stet
import local/spacing { Deck, Settings }

fn take_weekends_off(edit deck: Deck) {
  deck.set_settings(Settings { ..deck.settings, days_off: Set.of([:saturday, :sunday]) })
}
```

From then on, no review gives an item a long-term due date on a day off. Weekdays go by the user's
own date, as `date_at` gives it.

- A nudge chooses among the working days in its range.
- If there are none, or the interval is too short to be nudged, the item gets the interval that it
  would with no days off, and only its due date moves, to the last working day before.
- If that would be today or earlier, it moves to the first working day after, even if that's further
  off than `max_interval_days`. So an item that's learned on Friday is due on Monday.

With any day off and a `max_interval_days` of 14 or more, an item whose interval is at least that
maximum less six has reached it. A long-term pass, hard or easy, then nudges it over the seven
intervals that end at the maximum (24 to 30, for 30), even if that shortens it. It goes to the working
day with the fewest siblings, then the fewest reviews, and then the closest to the maximum. That keeps
the working days about equally busy. A maximum under 14 can still leave the week uneven.

Days late count from the date that the item is given. Dates that are already set stay where they
are, and learning steps aren't moved. On a day off, the queue and the limits work as on any other.
A deck that was saved before there were days off opens with none.

## Stubborn items

Failing a long-term review adds a lapse, and three long-term passes in a row put the count back to
zero. If you set a `lapse_limit`, an item that has reached it is first relearned. As it passes its
last step it gets its usual due date, and is set aside as `:stubborn`. `review` still returns that
date, so look at the item afterward:

```stet
import local/spacing { Deck, Grade }

// The deck has settings such as `Settings { lapse_limit: 4 }`.
fn answer(edit deck: Deck, id: Str, grade: Grade) {
  due = deck.review(id, grade, Clock.now())
  if deck.items[id].set_aside is some(:stubborn) {
    Console.print("{id} is set aside after {deck.items[id].lapses} lapses. Try rewording it.")
  } else {
    Console.print("{id} is next due at {due}")
  }
}

// The list also has the items that were set aside `:by_hand`, which this leaves where they are.
fn retry_stubborn_items(edit deck: Deck) {
  stubborn = deck.list_set_aside().filter(id => deck.items[id].set_aside is some(:stubborn))
  deck.bring_back(stubborn)
}
```

An item that's set aside isn't in the queue, takes no place and holds no sibling back, though a place
or a turn that it has already used stays used. Once it's back, it's as overdue as it really is. A
stubborn one comes back with no lapses, and one that was set aside by hand keeps its count.

A deck that was saved before there were lapses opens with none, with nothing set aside and with the
limit off.

## After a wrong clock

An item that's reviewed with the clock a year ahead is due a year too late, and is in no list until
then. Nothing can tell which clock was right, so let the user bring items forward:

```stet
import local/spacing { Deck }

fn review_now(edit deck: Deck, ids: [Text]) { deck.bring_forward(ids, Clock.now()) }
```

Each that's due later becomes due at once: a learning item at that time, and a long-term one on that
date, even if it's a day off. Nothing else about it changes, and it waits for limits and siblings like
any other. Items that are new, already due or set aside are left exactly as they are, and repeated ids
are fine. A time off the calendar, or else an unknown id, refuses the whole call.

## How it schedules

| Grade | New or learning | In long-term review |
|-|-|-|
| failed | Back to the first step | Back to the first step, and then a quarter of its interval |
| hard | The same step again | The interval × 1.2 |
| easy | The next step, or after the last, long-term review, which starts at one day | The interval × the item's ease, which starts at 2.5 |

A due date may be nudged by about a tenth of its interval, and at most a week. It goes to the
working day with the fewest of the item's siblings, and then with the fewest reviews. Items that are
set aside don't count. With days off, an item at the maximum has a range of its own, as above.

The queue has learning steps first, then long-term reviews by days late ÷ interval, and then new
items. So after an absence, the items most at risk come first, the rest wait with their true due
dates, and new items only get the places that are left. An item that's recalled late gets a longer
interval for it, which keeps the backlog from coming straight back. That counts at most 30 days late,
or as many as the item's interval if that's more. The queue's order goes by all the days late.

`queue`, `review` and `list_set_aside` each look at the whole deck. With 100,000 items, all overdue,
a queue took about 50 ms, a review about 1.5 ms, and setting them all aside and listing them about
40 ms. `set_group` and `remove` look at every log that's kept. With ten years of full days,
`set_group` took about 0.3 ms.

## What's proved

Grades and due dates:
- From the same state, a better grade never gives an earlier next review, and `review` schedules
  what `preview` said.
- A review changes the step, the ease and the interval as described above and in NOTES.md.
- A failed item is due again by the end of the day. Passing a long-term review makes the interval
  longer, unless it has already reached the maximum. With days off and a maximum of 14 or more, that
  includes the six intervals under it, and a pass then gives one of those or the maximum.
- However late it is, a pass gives an interval of at most five times the old one, plus seven weeks.
- A nudge stays in its range, and within the maximum interval. It takes the working day with the
  fewest siblings, and then the fewest reviews. If the whole range is off, it chooses among those
  days in the same way.
- No review gives a long-term due date on a day off. That each weekday's name, such as `:saturday`,
  goes with the right dates is only tested.
- A review makes a long-term item due on the day that its interval ends. If that's a day off, it's due
  on the last working day before. If that would be today or earlier, it's due on the first working day
  after, which can be further off than the maximum interval.
- Changing the days off moves no due date.

Limits and siblings:
- No review takes a day past either limit, and a queue offers no more than the day has room for.
  The limits count ids, so an id that's removed and added again counts once.
- A queue never has two long-term siblings `ready`.
- A long-term review uses up its group's turn for the day, and that of any group that the item is
  then moved to. No other long-term review from those groups is offered or accepted that day,
  whatever you edit in between. An item that leaves those groups is no longer held back by them.
- A review adds only itself to the day's log. Only `forget_logs_before` removes anything: whole days
  before the date that you give it, and never the newest log.
- `date_at` follows the time zone and the start of the day, and gives the date that the limits use.
  It works for any date in the years 1 to 9899.

These limits and turns hold for each of the user's dates, for as long as its log is kept. So a user
can get more in one sitting if a new time zone or start of day moves them to another date, or if
today's log is forgotten. Taking the date from `date_at` doesn't always protect that log: it can be
lost if the clock is wrongly ahead both for a review and for `forget_logs_before`.

The queue:
- Every item that's due is ready, postponed or set aside. Only due items are postponed, only due or
  new ones are ready, and no id is listed twice. Whatever is ready can be reviewed.
- Both lists have learning steps first, then the most overdue for their interval, and then any new
  items.
- A new or due item that isn't set aside waits only if there's no place for it, or its group's turn
  is taken. What it lacks went to an earlier review that day, or to a ready item that's at least as
  urgent.
- `next_step` is the earliest learning step that's still to come today, of an item that isn't set
  aside.

Setting aside and lapses:
- An item that's set aside is neither ready nor postponed, can't be reviewed or previewed, and is in
  `list_set_aside`. Nothing about it changes but its group, until it's brought back or removed.
- That list has each such item once and no other, with the most lapses first, and ties in the order
  of adding.
- An item is set aside when you ask, or when it passes its last step at or over the lapse limit, and
  at no other time. Its `set_aside` says which.
- `set_aside` and `bring_back` change no log, so the limits and sibling turns above hold through
  them. They change only whether the items that you name are set aside, and clear the lapses of a
  stubborn one that's brought back. They're refused only if an id is unknown.
- A failed long-term review adds a lapse, and the third long-term pass in a row clears them. Nothing
  else changes the count, apart from bringing back a stubborn item.

Edits:
- Only an item's own review changes its step, interval or ease, and only that or `bring_forward`
  changes its due date. A new time zone or start of day leaves a long-term review on its date, and
  moves the time at which that date begins.
- `bring_forward` changes only the due dates of the items that you name, as described above, and
  never makes one due later. It changes no log, so the limits and sibling turns above hold through it.
  It's refused only if the time is off the calendar or an id is unknown.
- `add`, `set_group`, `remove` and `set_settings` make the change that they're asked for and no
  other, except that the logs may note a group whose turn is already used. `forget_logs_before`
  changes only logs. A call that's refused changes nothing.

The proofs cover a deck in memory, and say nothing of a call that panics. No index can be out of
range, and no sum can overflow. The count of lapses is checked at run time instead: failing an item
whose saved count has been edited to the largest Int is a panic.

These are only tested:
- How ties are broken, in the queue and between equally light days. So it's also only tested that,
  when a nudge's whole range is off, the interval is exactly what it would be with no days off.
- Which `Refusal` a call gives, other than `:set_aside` for an item that's set aside.
- The default settings, and a new item's ease of 2.5.
- Saving and loading, and that a damaged save never loads with a default in place of a schedule.
- That a backlog clears, and that records at the maximum end up spread evenly over the working days.

The tests include a comparison with a plain model, under random edits, reloads, days off and clock
changes.

Ranges are checked at run time, when settings are made and when a deck is loaded. A save doesn't load
if an item lacks its `stage` or its `ease`, or if a day's log lacks any of its four lists. Other
changes to a save may go unnoticed, such as a whole item or day that's gone, an id that's taken out of
a log, or another field that's missing and takes its default. Store a save exactly as it is, since
sorting its keys loses the order in which items were added.
