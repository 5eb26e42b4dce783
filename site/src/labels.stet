// What's written on a picture of a print, which tells it from other prints.

// Two pictures with the same `plate_number`, `injected` and `fingerprint` show the same water.
pub data Label {
  plate_number: Int,
  injected: Int,
  fingerprint: u64,
  title: Text,
  is_own: Bool,
  is_finished: Bool,
}

// What tells one print from another, whoever's it was.
pub fn Label.ending(self) -> (Int, Int, u64, Bool) {
  (@plate_number, @injected, @fingerprint, @is_finished)
}

pub fn Label.is_same_ending(self, other: Label) -> Bool { @ending() == other.ending() }

// Those in `saved` have files.
pub fn Label.is_unsaved_work(self, saved: [Label]) -> Bool {
  @is_own and @injected > 0 and not @is_among(saved)
}

pub fn Label.is_among(self, others: [Label]) -> Bool {
  others.any(other => other.is_same_ending(self))
}
