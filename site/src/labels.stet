// What's written on a picture of a print, and which pictures the shelf keeps.

const shelf_size = 4

// Two pictures with the same `plate_number` and `injected` show the same water.
pub data Label { plate_number: Int, injected: Int, title: Text, is_own: Bool, is_finished: Bool }

// How much it would hurt to lose the print. It's 0 for one that isn't worth a picture.
pub fn Label.worth(self) -> Int { worth_of(@injected > 0, @is_own, @is_finished) }

table worth_of(has_water: Bool, is_own: Bool, is_finished: Bool) -> Int {
  true | true  | true  => 3
  true | true  | false => 2
  true | false | true  => 1
  _    | _     | _     => 0
}

pub data Labeled<T> { label: Label, picture: T }

// The shelf has its newest picture first.
pub fn put_on<T: Copy>(edit shelf: List<Labeled<T>>, take new: Labeled<T>) {
  // No picture is lost to one that's worth less.
  claim every earlier in old shelf {
    earlier.label.worth() <= new.label.worth() or any kept in shelf { kept.label == earlier.label }
  }

  shelf.retain(earlier => earlier.label.plate_number != new.label.plate_number)
  shelf.insert(0, new)
  if shelf.size > shelf_size { shelf.truncate(shelf_size) }
}
