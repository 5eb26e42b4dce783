// What's written on a picture of a print, and which pictures the shelf keeps.

const shelf_size = 4

// Two pictures with the same `plate_number`, `injected` and `fingerprint` show the same water.
pub data Label {
  plate_number: Int,
  injected: Int,
  fingerprint: u64,
  title: Text,
  is_own: Bool,
  is_finished: Bool,
}

// What tells one print from another, whoever's it was.
pub fn Label.ending(self) -> (Int, Int, u64, Bool) {
  (@plate_number, @injected, @fingerprint, @is_finished)
}

pub fn Label.is_same_ending(self, other: Label) -> Bool { @ending() == other.ending() }

// How much it would hurt to lose the print, once those in `saved` have files. It's 0 for one that
// isn't worth a picture.
pub fn Label.worth(self, saved: [Label]) -> Int {
  worth_of(@injected > 0, @is_own, @is_among(saved), @is_finished)
}

table worth_of(has_water: Bool, is_own: Bool, is_saved: Bool, is_finished: Bool) -> Int {
  true | true  | false | true  => 4
  true | true  | false | false => 3
  true | true  | true  | _     => 2
  true | false | _     | true  => 1
  _    | _     | _     | _     => 0
}

pub fn Label.is_unsaved_work(self, saved: [Label]) -> Bool {
  @is_own and @injected > 0 and not @is_among(saved)
}

fn Label.is_among(self, others: [Label]) -> Bool { others.any(other => other.is_same_ending(self)) }

// A plate's pictures have the same `attempt` unless it was taken back between them.
pub data Labeled<T> { label: Label, attempt: Int = 0, picture: T }

// Whether the shelf has this ending already, and ranks it no lower.
fn has<T>(shelf: [Labeled<T>], label: Label) -> Bool {
  shelf.any(kept => kept.label.is_same_ending(label) and kept.label.worth([]) >= label.worth([]))
}

// Whether it's a print of the person's own, with no file to show for it.
spec fn is_precious(label: Label, saved: [Label]) -> Bool {
  label.is_own and label.injected > 0 and every file in saved { not file.is_same_ending(label) }
}

// The shelf has its newest picture first.
fn put_on<T: Copy>(edit shelf: List<Labeled<T>>, take new: Labeled<T>, saved: [Label]) {
  // No picture is lost to one that's worth less.
  claim every earlier in old shelf {
    earlier.label.worth(saved) <= new.label.worth(saved)
      or any kept in shelf { kept.label == earlier.label }
  }

  // The new one is kept, unless it's there already or the shelf is full of pictures worth more.
  claim has(old shelf, new.label)
    or shelf[0].label == new.label
    or ((old shelf).size >= shelf_size
      and every kept in shelf { kept.label.worth(saved) > new.label.worth(saved) })

  // No ending is there twice.
  claim if has(old shelf, new.label) {
    identical(shelf, old shelf)
  } else {
    shelf.count(kept => kept.label.is_same_ending(new.label)) <= 1
  }

  // While there's room, a print that ends differently after going back goes beside the first.
  claim every earlier in old shelf {
    (old shelf).size >= shelf_size
      or earlier.attempt == new.attempt
      or earlier.label.is_same_ending(new.label)
      or any kept in shelf { kept.label == earlier.label }
  }

  if has(shelf, new.label) { return }

  // A plate that's unsealed may finish a second time, and then replaces its earlier picture. That
  // stays if it's worth more, either by itself or for being unsaved.
  shelf.retain(earlier => {
    earlier.label.plate_number != new.label.plate_number
      or earlier.label.worth([]) > new.label.worth([])
      or earlier.label.worth(saved) > new.label.worth(saved)
      or (earlier.attempt != new.attempt and not earlier.label.is_same_ending(new.label))
  })

  shelf.insert(0, new)
  if shelf.size <= shelf_size { return }

  // Of those that are worth least, the oldest goes.
  var least = 0
  for k, kept in shelf {
    invariant 0 <= least < shelf.size
      and shelf[least].label.worth(saved) <= shelf[0].label.worth(saved)

    if kept.label.worth(saved) <= shelf[least].label.worth(saved) { least = k }
  }

  _ = shelf.remove(least)
}

// ## Offers

// A print that's put forward for the shelf. One that `needs_room` can take no other's place.
pub data Offer { label: Label, attempt: Int, needs_room: Bool }

// Whether it's worth taking the picture.
pub fn wants<T>(shelf: [Labeled<T>], offer: Offer) -> Bool {
  if offer.label.worth([]) == 0 { return false }
  if not offer.needs_room { return not has(shelf, offer.label) }
  shelf.size < shelf_size and not shelf.any(kept => kept.label.is_same_ending(offer.label))
}

// The shelf may have changed while the picture was being taken.
pub fn receive<T: Copy>(
  edit shelf: List<Labeled<T>>,
  offer: Offer,
  take picture: T,
  saved: [Label],
) {
  // An unsaved print of yours never loses its place to a design or a saved print.
  claim is_precious(offer.label, saved) or every earlier in old shelf {
    not is_precious(earlier.label, saved) or any kept in shelf { kept.label == earlier.label }
  }

  // One that needs room removes nothing, and reorders nothing.
  claim if offer.needs_room {
    identical(shelf, old shelf) or (shelf.size > 0 and identical(shelf[1..], (old shelf)[..]))
  }

  // While there's room, any print that's worth a picture has one afterward.
  claim if (old shelf).size < shelf_size and offer.label.worth([]) > 0 {
    any kept in shelf { kept.label.is_same_ending(offer.label) }
  }

  if not wants(shelf, offer) { return }
  new = Labeled { label: offer.label, attempt: offer.attempt, picture }
  if offer.needs_room { shelf.insert(0, new) } else { put_on(edit shelf, new, saved) }
}
