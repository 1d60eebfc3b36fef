// What a queue holds. order.tests has its order, and tests/ has its limits and siblings.

import ./helpers { march, queue_of }
import ./spacing { Deck }

test "an empty deck has an empty queue" { expect Deck.new().queue(march(1)) == queue_of([]) }

test "the queue says when to come back for a learning step, if that's today" {
  var deck = Deck.new()
  for id in ["cat", "dog"] { deck.add(id) }
  _ = deck.review("cat", :easy, march(1))
  _ = deck.review("dog", :failed, march(1))
  expect deck.queue(march(1)).ready.is_empty()
  expect deck.queue(march(1)).next_step == march(1, "09:01")
  expect deck.queue(march(1, "09:01")).ready == ["dog"]
  expect deck.queue(march(1, "09:01")).next_step == march(1, "09:10")

  _ = deck.review("cat", :hard, march(1, "23:55"))
  expect deck.queue(march(1, "23:55")).next_step is none
  expect deck.queue(march(2, "00:00")).ready == ["dog", "cat"]
}
