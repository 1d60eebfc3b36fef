// Takes a deck of 100,000 items through a ten-year absence in the built package, and prints how
// long the calls take. Another size can be given as an argument.

import json
import spacing { Deck, Settings }

fn main() {
  size = Env.args().first()?.to_int() else 100_000
  var started = Clock.monotonic()

  // Reviewing every item would take too long, so the deck is made as a save file.
  var items = List<Text>()
  for n in 0..size {
    due = "{2027 + n % 3}-0{1 + n % 7}-{10 + n % 17}"
    stage = `{"long_term":{"due":"` + due + `","interval":` + "{1 + n % 997}" + "}}"
    rest = `,"ease":250,"lapses":` + "{n % 11}"
    items.push(`"item ` + "{n}" + `":{"group":"` + "{n / 2}" + `","stage":` + stage + rest + "}")
  }

  var deck = json.decode<Deck>(`{"history":{},"settings":{},"items":{` + items.join(",") + "}}")
  report("make and load", edit started)

  deck.set_settings(Settings { days_off: Set.of([:saturday, :sunday]) })
  now = Moment.from_seconds(2_200_000_000)
  today = deck.queue(now)
  report("queue", edit started)
  if today.ready.size != 200 or today.postponed.size != size - 200 { panic("wrong first queue") }

  for id in today.ready {
    if deck.date_at(deck.review(id, :easy, now)).weekday() > 5 { panic("due at a weekend") }
  }

  report("200 reviews", edit started)
  after = deck.queue(now)
  if not after.ready.is_empty() or after.postponed != today.postponed { panic("wrong last queue") }
  report("queue", edit started)

  deck.set_aside(after.postponed)
  if deck.list_set_aside().size != size - 200 { panic("wrong list") }
  report("set aside and list the rest", edit started)
  if not deck.queue(now).postponed.is_empty() { panic("postponed while set aside") }
  deck.bring_back(after.postponed)
  report("queue, and bring them back", edit started)
  if deck.queue(now) != after { panic("wrong queue once they're back") }
  report("queue", edit started)

  deck.bring_forward(deck.items.keys(), now)
  report("bring them all forward", edit started)
  if deck.queue(now).postponed.size != size { panic("a group got a second turn") }
  report("queue", edit started)

  saved = json.encode(deck)
  report("save {saved.size.with_commas()} bytes", edit started)

  for n in 0..size { deck.add("new {n}") }
  deck.remove(after.postponed)
  if deck.items.size != size + 200 { panic("wrong size") }
  report("add and remove as many again", edit started)
}

fn report(job: Str, edit started: MonotonicTime) {
  Console.print("{job}: {(Clock.monotonic() - started).ms()} ms")
  started = Clock.monotonic()
}
