# spacing

This Stet package decides when each of a person's items should next be reviewed, so that they see
shaky ones often and solid ones rarely. It suits flash cards, or records that have to be rechecked.
You keep the content, and pass in ids, grades and the time. The package reads no clock and no files.

## A first program

Add the package to a project with `stet add PATH/TO/THIS/FOLDER local/spacing`. Put this in
src/main.stet, and run it with `stet run src/main.stet`. It follows one item for two weeks.

```stet
import json
import local/spacing { Deck }
import time

fn main() {
  var deck = Deck.new()
  deck.add("cat")

  // A real program would take the time from `Clock.now()`.
  first_morning = time.parse("2027-03-01T09:00:00Z") else panic("that's a time")
  for day in 0..14 { study(edit deck, first_morning + 24h * day) }

  saved = json.encode(deck)  // Store this text exactly as it is.
  Console.print("The save has {json.decode<Deck>(saved).items.size} item.")
}

// Asks for the queue again after each review, since an item can come back within minutes.
fn study(edit deck: Deck, morning: Moment) {
  var now = morning
  loop {
    queue = deck.queue(now)
    if queue.ready.first() is some(id) {
      due = deck.review(id, :easy, now)  // The other grades are :hard and :failed.
      Console.print("{now}: {id} was easy, and is next due at {due}")
    } else {
      now = queue.next_step else break
    }
  }
}
```

It prints this:

```text
2027-03-01T09:00:00.000Z: cat was easy, and is next due at 2027-03-01T09:10:00.000Z
2027-03-01T09:10:00.000Z: cat was easy, and is next due at 2027-03-02T00:00:00.000Z
2027-03-02T09:00:00.000Z: cat was easy, and is next due at 2027-03-05T00:00:00.000Z
2027-03-05T09:00:00.000Z: cat was easy, and is next due at 2027-03-12T00:00:00.000Z
2027-03-12T09:00:00.000Z: cat was easy, and is next due at 2027-03-30T00:00:00.000Z
The save has 1 item.
```

demo/main.stet follows a learner with 120 cards through a two-month absence. Run it from this folder
with `stet run demo/main.stet`.

## How it schedules

A new item first goes through *learning steps*, which are minutes apart. Once it has passed the last,
it's in *long-term review*, where the wait is an *interval* of whole days, starting at one. A
long-term review that's graded hard or easy is a *pass*.

| Grade | A new or learning item | An item in long-term review |
|-|-|-|
| failed | It goes back to the first step. | It goes back to the first step, and later resumes at a quarter of its interval. |
| hard | It repeats its step. | Its interval is multiplied by 1.2. |
| easy | It goes on to the next step, or to long-term review. | Its interval is multiplied by its *ease*, which starts at 2.5. |

An item that's passed late gets a longer interval for it, which keeps a backlog from coming straight
back. That counts at most 30 days late, or as many as its interval if that's more.

Items that you put in one group are *siblings*, such as the two sides of a card. A group gets one
long-term review a day, which is its *turn*.

To even out the days, an interval may be *nudged* by about a tenth, and by at most a week. It goes to
the day in that range with the fewest of the item's siblings, and then with the fewest reviews.

Each day's *queue* has learning steps first, then long-term reviews by days late ÷ interval, and then
new items. An item that's due is *postponed* if the day's limit is reached or its group's turn is
taken, and keeps its true due date. So after an absence, the items most at risk come first, and new
items only get the places that are left.

## Calls and settings

| On a `Deck` | What it does |
|-|-|
| `add(id, group)` | Adds a new item. The group is optional. |
| `set_group(id, group)`, `remove(ids)` | Regroups an item, or removes some. |
| `queue(now)` | Returns the ids that are `ready`, those that are `postponed`, and the time of today's `next_step`. |
| `review(id, grade, now)` | Records a review, and returns when the item is next due. |
| `preview(id, grade, now)` | Returns what `review` would, and changes nothing. |
| `set_aside(ids)`, `bring_back(ids)` | Stops offering some items, or offers them again. |
| `list_set_aside()` | Returns the ids that are set aside. |
| `bring_forward(ids, now)` | Makes those that are due later due at once. |
| `due(id)`, `items` | Gives an item's true due time, and all that's known of each item. |
| `settings`, `set_settings(settings)` | Reads or changes the settings. |
| `date_at(now)` | Returns the user's date, by their time zone and start of day. It may not be the UTC date. |
| `log(date)`, `forget_logs_before(date)` | Returns what was reviewed on a date, or forgets older logs. The newest is never forgotten. |

A call that's refused fails with a `Refusal`, and changes nothing. A review is refused if the item is
set aside or isn't due, or if it would break a limit or take a second turn. One unknown id refuses a
whole list, and a repeated id is fine.

Pass settings to a new deck as in `Deck.new(Settings { daily_limit: 50 })`.

| Setting | Default | Meaning |
|-|-|-|
| `daily_limit` | 200 | How many different items a day may have. Repeating an item's steps is free. |
| `new_limit` | 20 | How many of those may be new. |
| `step_minutes` | `[1, 10]` | The learning steps: at least one, up to 1440 each, none shorter than the one before. |
| `max_interval_days` | 36,500 | The maximum interval, from 1 to 36,500. |
| `utc_offset_minutes`, `day_start_hour` | 0, 0 | When the user's day begins. |
| `lapse_limit` | none, which is off | How many lapses make an item stubborn, from 1 up (see below). |
| `days_off` | none | Any days of the week but all seven, as in `Set.of([:saturday, :sunday])` (see below). |

A setting that's out of range is a panic, so check what people type with `Minutes.of`, `Steps.of`,
`Days.of`, `UtcOffset.of`, `Hour.of`, `LapseLimit.of`, `DaysOff.of` or `Size.of`, which return none for
a bad value.

### Setting items aside
An item that's set aside isn't in the queue, takes no place, holds no sibling back and doesn't count
in nudges, though a place or a turn that it has used stays used. It keeps its schedule, so once it's
back, it's as overdue as it really is.

Failing a long-term review adds a *lapse*, and three passes in a row clear the count. An item that has
reached the `lapse_limit` is first relearned, and is set aside as *stubborn* as it passes its last
step. `review` still returns its usual due date, so look at `deck.items[id].set_aside` afterward, which
is `:stubborn`, `:by_hand` or none. `list_set_aside` has both kinds, with the most lapses first, and
ties in the order of adding. A stubborn item comes back with no lapses, and any other keeps its count.

### Days off
No review gives an item a long-term due date on one of the user's days off, since a nudge chooses
among the working days. If its range has none, or the interval is too short to be nudged, the item
keeps the interval that it would have had, and is due on the last working day before. If that would be
today or earlier, it's due on the first working day after, even if that's further off than the
maximum. So with weekends off, an item that's learned on Friday is due on Monday.

With any day off and a maximum of 14 or more, the seven intervals that end at the maximum (24 to 30,
for 30) are its *last week*. A pass of an item whose interval is in that week, or longer, nudges it over
the whole week, even if that shortens it. That keeps the working days about equally busy. A maximum
under 14 can still leave them uneven.

Dates that are already set stay where they are, and learning steps aren't moved. On a day off, the
queue and the limits work as on any other.

### After a wrong clock
An item that's reviewed with the clock a year ahead is due a year too late, and is in no list until
then. Nothing can tell which clock was right, so let the user call `bring_forward`. Each item that's due
later becomes due at once, even on a day off, and waits for limits and siblings like any other. Items
that are new, already due or set aside are left as they are.

An item that's brought forward keeps its interval, so its next pass grows that as if it had been waited
out. If it has no group, it can be passed twice in a day, and takes just one place.

## Limits

- **Limits and turns go by date, and are counted from that date's log.** So a new time zone or start
  of day that moves the user to another date gives them whatever that date has left, even minutes after
  a full session. An id that's removed and added again counts once.
- **Logs are kept until you forget them, and a forgotten day starts afresh** if the clock returns to
  it. So keep a few days, and take the date from `date_at`, as in
  `deck.forget_logs_before(deck.date_at(now - 24h * 7))`. Even then, today's log can be lost if the clock
  is wrongly ahead both for a review and for that call.
- **Times** outside the years 1 to 9899 are refused.
- **Some damage to a save goes unnoticed.** A save doesn't load if a value is out of range, if an item
  lacks its `stage` or its `ease`, or if a log lacks any of its four lists. It does load if a whole item
  or day is gone, if an id has been taken out of a log, or if another field is missing, which takes its
  default. That's how saves from before lapses or days off still open. Sorting a save's keys loses the
  order in which items were added.
- **`queue`, `review` and `list_set_aside` each look at the whole deck.** With 100,000 items, all
  overdue, a queue took about 50 ms, a review about 1.5 ms, and setting them all aside and listing them
  about 40 ms. `set_group` and `remove` look at every log that's kept. With ten years of full days,
  `set_group` took about 0.3 ms.

## What's proved, and what's only tested

These are proved:
- From the same state, a better grade never gives an earlier next review, and `review` does what
  `preview` said.
- A review changes the step, the ease, the interval, the lapses and the due date as this page and
  NOTES.md say, apart from the ties below. It never gives a long-term due date on a day off, and no pass
  gives more than five times the old interval plus seven weeks.
- No review takes a day past either limit, or gives a group a second turn, whatever you edit in
  between. That holds for each date, for as long as its log is kept. The queue offers no more than
  those rules allow, and all that it offers can be reviewed.
- Every item that's due is ready, postponed or set aside. One is postponed only for a place or a turn
  that went to an earlier review, or to a ready item that's at least as urgent. The queue has the order
  given above, and `next_step` is the earliest step still to come today that isn't set aside.
- An item is set aside only when you ask, or as stubborn. It's then in `list_set_aside`, in the
  order given, and can't be offered or reviewed. Only its group can change until it's brought back
  or removed.
- Only an item's own review changes its step, interval or ease. Only that or `bring_forward` moves its
  due date, and `bring_forward` never makes it later. A new time zone or start of day leaves a
  long-term review on its date, and moves the time at which that date begins.
- Each edit makes the change that it's asked for and no other, except that a log may note a turn that's
  already used. A call that's refused changes nothing.
- `date_at` follows the time zone and the start of the day, and gives the date that the limits use.

The proofs cover a deck in memory, and say nothing of a call that panics. No index can be out of range,
and no sum can overflow. The count of lapses is checked at run time instead, so failing an item whose
saved count has been edited to the largest Int is a panic. The ranges of settings and saves are checked
at run time too.

These are only tested, in part by comparing a deck with a plain model under random edits, reloads and
clock changes:
- How ties are broken, in the queue and between equally light days. That includes the exact interval
  that an item gets when a nudge's whole range is off.
- That each weekday's name, such as `:saturday`, goes with the right dates.
- Which `Refusal` a call gives, other than `:set_aside` for an item that's set aside.
- The default settings, and a new item's ease of 2.5.
- Saving and loading, and that a damaged save never loads with a default in place of a schedule.
- That a backlog clears, and that items at the maximum end up spread evenly over the working days.
