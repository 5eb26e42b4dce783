// Which pictures the shelf keeps. A shelf is a list with its newest picture first, and `saved` has
// the label of each print that has a file.
import ../labels { Label }
import ./offers { Offer }

const shelf_size = 4

// A picture on the shelf, with the label and attempt that it was offered with.
pub data Kept<T> { label: Label, attempt: Int, picture: T }

// ## What a print is worth

// How much it would hurt to lose the print.
table worth_of(has_water: Bool, is_own: Bool, is_saved: Bool, is_finished: Bool) -> Int {
  true | true  | false | true  => 4
  true | true  | false | false => 3
  true | true  | true  | _     => 2
  true | false | _     | true  => 1
  _    | _     | _     | _     => 0
}

fn worth(label: Label, saved: [Label]) -> Int {
  worth_of(label.injected > 0, label.is_own, label.is_among(saved), label.is_finished)
}

// This goes only by whose the print is, and whether it's finished.
fn worth_if_unsaved(label: Label) -> Int {
  worth_of(label.injected > 0, label.is_own, false, label.is_finished)
}

fn is_worth_a_picture(label: Label) -> Bool { worth_if_unsaved(label) > 0 }

// ## Taking an offer

// Whether the picture should be taken.
pub fn wants<T>(shelf: [Kept<T>], offer: Offer) -> Bool {
  if offer.needs_room and shelf.size >= shelf_size { return false }
  is_worth_a_picture(offer.label) and not is_shelved(shelf, offer)
}

// Whether the shelf has this ending already. The studio's picture of a design doesn't count once
// it's offered as the person's own, if that offer can take its place.
fn is_shelved<T>(shelf: [Kept<T>], offer: Offer) -> Bool {
  shelf.any(kept => {
    gives_way =
      not offer.needs_room and worth_if_unsaved(kept.label) < worth_if_unsaved(offer.label)
    kept.label.is_same_ending(offer.label) and not gives_way
  })
}

// Whether it's a print of the person's own, with no file to show for it.
spec fn is_precious(label: Label, saved: [Label]) -> Bool {
  label.is_own and label.injected > 0 and every file in saved { not file.is_same_ending(label) }
}

// The picture has arrived. The shelf may have changed while it was being taken.
pub fn receive<T: Copy>(edit shelf: List<Kept<T>>, offer: Offer, take picture: T, saved: [Label]) {
  // An unsaved print of yours never loses its place to a design or a saved print.
  claim is_precious(offer.label, saved) or every earlier in old shelf {
    not is_precious(earlier.label, saved) or any kept in shelf { kept.label == earlier.label }
  }

  // One that needs room removes nothing, and reorders nothing.
  claim if offer.needs_room {
    identical(shelf, old shelf) or (shelf.size > 0 and identical(shelf[1..], (old shelf)[..]))
  }

  // While there's room, any print that's worth a picture has one afterward.
  claim if (old shelf).size < shelf_size and is_worth_a_picture(offer.label) {
    any kept in shelf { kept.label.is_same_ending(offer.label) }
  }

  // No picture is lost to one that's worth less.
  claim every earlier in old shelf {
    worth(earlier.label, saved) <= worth(offer.label, saved)
      or any kept in shelf { kept.label == earlier.label }
  }

  // The new one is kept, unless it's there already or the shelf is full of pictures worth more.
  claim if is_worth_a_picture(offer.label) and not offer.needs_room {
    is_shelved(old shelf, offer)
      or shelf[0].label == offer.label
      or ((old shelf).size >= shelf_size
        and every kept in shelf { worth(kept.label, saved) > worth(offer.label, saved) })
  }

  // No ending is there twice.
  claim if is_shelved(old shelf, offer) {
    identical(shelf, old shelf)
  } else {
    shelf.count(kept => kept.label.is_same_ending(offer.label)) <= 1
  }

  // While there's room, a print that ends differently after going back goes beside the first.
  claim every earlier in old shelf {
    (old shelf).size >= shelf_size
      or earlier.attempt == offer.attempt
      or earlier.label.is_same_ending(offer.label)
      or any kept in shelf { kept.label == earlier.label }
  }

  if not wants(shelf, offer) { return }
  if not offer.needs_room { shelf.retain(earlier => not replaces(offer, earlier, saved)) }
  shelf.insert(0, Kept { label: offer.label, attempt: offer.attempt, picture })
  if shelf.size > shelf_size { _ = shelf.remove(first_to_go(shelf, saved)) }
}

// A plate that's unsealed may finish a second time, and then replaces its earlier picture. So does
// a design that's been made the person's own.
fn replaces<T>(offer: Offer, earlier: Kept<T>, saved: [Label]) -> Bool {
  if not is_same_print(offer, earlier) { return false }

  // Even if it's been saved, a finished picture doesn't give way to an unfinished one, nor the
  // person's to the studio's.
  if worth_if_unsaved(earlier.label) > worth_if_unsaved(offer.label) { return false }

  // Nor does an unsaved one give way to a saved one.
  worth(earlier.label, saved) <= worth(offer.label, saved)
}

// A plate that's taken back and then ends differently is another print.
fn is_same_print<T>(offer: Offer, earlier: Kept<T>) -> Bool {
  earlier.label.is_same_ending(offer.label)
    or (earlier.label.plate_number == offer.label.plate_number and earlier.attempt == offer.attempt)
}

// The place of the oldest picture among those that are worth least.
fn first_to_go<T>(shelf: [Kept<T>], saved: [Label]) -> Int {
  require not shelf.is_empty()

  var least = 0
  for k, kept in shelf {
    invariant 0 <= least < shelf.size
      and worth(shelf[least].label, saved) <= worth(shelf[0].label, saved)

    if worth(kept.label, saved) <= worth(shelf[least].label, saved) { least = k }
  }

  least
}
