// When a print is put forward for the shelf, and on what terms. ranking.stet decides what's kept.
import ../caption { Caption }
import ../labels { Label }

// A plate's offers have the same `attempt` unless it was taken back between them. One that
// `needs_room` can take no other picture's place.
pub data Offer { label: Label, attempt: Int, needs_room: Bool }

// The print has been left alone for a while, or is about to be left in one of two ways.
pub type Occasion = waited | going_back | moving_on

// A finish gets one chance to take another picture's place, and then has no more until it's moved
// on from. Going back, or waiting where it has led, never turns the studio's ending into the
// person's.
pub fn offer_for(
  occasion: Occasion,
  shown: Caption,
  attempt: Int,
  has_just_finished: Bool,
) -> Offer? {
  if occasion != :moving_on and not shown.is_finished() { return none }
  (label, needs_room) = match occasion {
    :moving_on => (shown.label(), false)
    :waited if has_just_finished => (shown.label(), false)
    :waited | :going_back => (shown.label_as_finished(), not has_just_finished)
  }

  Offer { label, attempt, needs_room }
}
