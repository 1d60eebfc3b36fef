// Rules about several calls. This file is only here for its proofs, and users can't import it.

import ./spacing { Deck }

// From the same state, a better grade never gives an earlier next review, and none gives one that
// has already come. `Deck.review` claims to schedule just what `preview` says.
pub proof fn better_grades_never_come_sooner(deck: Deck, id: Text, now: Moment) {
  claim if deck.preview(id, :failed, now) returns after_failed {
    now < after_failed <= deck.preview(id, :hard, now) <= deck.preview(id, :easy, now)
  }
}
