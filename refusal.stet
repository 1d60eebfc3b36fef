// Why a call was refused. A call that's refused changes nothing.
pub type Refusal =
  | duplicate_id
  | unknown_id
  | not_due
  | daily_limit
  | new_limit
  | sibling_reviewed
  | time_out_of_range
  | set_aside

Refusal is Shown {
  fn text(self) -> Text {
    match self {
      :duplicate_id => "the deck already has an item with that id"
      :unknown_id => "the deck has no item with that id"
      :not_due => "that item isn't due yet"
      :daily_limit => "today's daily_limit has been reached"
      :new_limit => "today's new_limit has been reached"
      :sibling_reviewed => "a sibling of that item has had its review today"
      :time_out_of_range => "the time has to be in the years 1 to 9899"
      :set_aside => "that item has been set aside"
    }
  }
}
