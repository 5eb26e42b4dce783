// What can be said of a moment without working out its print.
import ./designs { Design }
import ./flow/etchings { Etching }
import ./flow/syrups { Syrup }
import ./layout { Layout }
import ./tally { Tally }

// The studio is making its `design`, unless the plate is the person's own.
pub data Setting {
  layout: Layout,
  syrup: Syrup,
  seed: u32,
  etching: Etching = :smooth,
  design: Design = :corals,
  is_own: Bool = true,
}

pub data Caption { plate_number: Int, setting: Setting, strokes: Int = 0, tally: Tally = Tally {} }
