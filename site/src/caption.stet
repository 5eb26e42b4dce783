// What can be said of a moment without working out its print.
import ./designs { Design }
import ./flow/patterns { Pattern }
import ./flow/forces { Force }
import ./flow/syrups { Syrup }
import ./labels { Label }
import ./layout { Layout }
import ./print { Print }
import ./tally { Tally }

// The studio is making its `design`, unless the plate is the person's own.
pub data Setting {
  layout: Layout,
  syrup: Syrup,
  seed: u32,
  pattern: Pattern = :smooth,
  force: Force = :steady,
  design: Design = :corals,
  is_own: Bool = true,
}

// The `fingerprint` is the print's as its water last moved, so later handwork doesn't change it.
// Nor does that change `is_studios_ending`, which says that the water then finished a design.
pub data Caption {
  plate_number: Int,
  setting: Setting,
  strokes: Size = 0,
  tally: Tally = Tally {},
  fingerprint: u64 = 0,
  is_studios_ending: Bool = false,
}

pub fn Caption.catch_up_with(edit self, print: Print) {
  tally = print.tally()
  if tally.injected != @tally.injected {
    @fingerprint = print.fingerprint()
    @is_studios_ending = tally.is_finished() and not @setting.is_own
  }

  (@tally, @strokes) = (tally, print.strokes)
}

pub fn Caption.title(self) -> Text {
  if @setting.is_own { "Your own print" } else { @setting.design.title }
}

pub fn Caption.is_finished(self) -> Bool { @tally.is_finished() }

pub fn Caption.label(self) -> Label {
  Label {
    plate_number: @plate_number,
    injected: @tally.injected,
    fingerprint: @fingerprint,
    title: @title(),
    is_own: @setting.is_own,
    is_finished: @is_finished(),
  }
}

// A design that was made yours after it had finished is still the studio's here.
pub fn Caption.label_as_finished(self) -> Label {
  is_own = @setting.is_own and not @is_studios_ending
  Caption { ..self, setting: Setting { ..@setting, is_own } }.label()
}
