// What's written on a picture of a print, and which pictures the shelf keeps.

const shelf_size = 4

// Two pictures with the same `plate_number` and `injected` show the same water.
pub data Label { plate_number: Int, injected: Int, title: Text, is_own: Bool, is_finished: Bool }

// How much it would hurt to lose the print. It's 0 for one that isn't worth a picture.
pub fn Label.worth(self) -> Int { worth_of(@injected > 0, @is_own, @is_finished) }

table worth_of(has_water: Bool, is_own: Bool, is_finished: Bool) -> Int {
  true | true  | true  => 3
  true | true  | false => 2
  true | false | true  => 1
  _    | _     | _     => 0
}

pub data Labeled<T> { label: Label, picture: T }

// The shelf has its newest picture first.
pub fn put_on<T: Copy>(edit shelf: List<Labeled<T>>, take new: Labeled<T>) {
  // No picture is lost to one that's worth less.
  claim every earlier in old shelf {
    earlier.label.worth() <= new.label.worth() or any kept in shelf { kept.label == earlier.label }
  }

  // The new one is kept, unless the shelf is full of pictures that are worth more.
  claim shelf[0].label == new.label
    or ((old shelf).size >= shelf_size
      and every kept in shelf { kept.label.worth() > new.label.worth() })

  // A plate that's unsealed may finish a second time, and then replaces its earlier picture.
  shelf.retain(earlier => {
    earlier.label.plate_number != new.label.plate_number
      or earlier.label.worth() > new.label.worth()
  })

  shelf.insert(0, new)
  if shelf.size <= shelf_size { return }

  // Of those that are worth least, the oldest goes.
  var least = 0
  for k, kept in shelf {
    invariant 0 <= least < shelf.size and shelf[least].label.worth() <= shelf[0].label.worth()

    if kept.label.worth() <= shelf[least].label.worth() { least = k }
  }

  _ = shelf.remove(least)
}
