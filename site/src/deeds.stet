// Everything that can happen to a print. The same deeds in the same order make the same print.
import ./flow/patterns { Pattern }
import ./flow/forces { Force }
import ./print { Print }
import ./tools { Dab, Outcome, Tool }

// A `stroke` is a step in which water can move. In any other, the islands set and the glass
// relaxes.
pub type Deed =
  | dab(Dab)
  | pattern(Pattern)
  | polish
  | force(Force)
  | stroke
  | idle(is_pumping: Bool)

pub fn Deed.do_to(self, edit print: Print) -> Outcome {
  claim (result == :changed and @can_change_tally()) or print.has_plate_of(old print)

  match self {
    :dab(dab) => return print.apply(dab)
    :pattern(pattern) => print.set_pattern(pattern)
    :polish => print.polish()
    :force(force) => print.set_force(force)
    :stroke => print.step()
    :idle(is_pumping) => print.step(is_pumping: is_pumping)
  }

  :changed
}

pub fn Deed.can_change_tally(self) -> Bool {
  match self {
    :dab(dab) => dab.tool is :inject | :seal | :unseal
    :stroke | :idle(true) => true
    :pattern(_) | :polish | :force(_) | :idle(false) => false
  }
}

pub const stroke_effort = 100

// Roughly how long it takes, where a stroke takes 100.
pub fn Deed.effort(self) -> Int {
  match self {
    :stroke | :pattern(_) => stroke_effort
    :idle(true) => 10
    :idle(false) | :polish => 3
    :force(_) => 1
    :dab(dab) => if dab.tool is :press | :etch { 1 } else { 20 }
  }
}

// The last deed, and how many times in a row it's been done.
pub data Streak { deed: Deed? = none, length: Int = 0 }

pub fn Streak.length_of(self, deed: Deed) -> Int {
  if @deed == deed { @length } else { 0 }
}

pub fn Streak.after(self, deed: Deed) -> Streak { Streak { deed, length: @length_of(deed) + 1 } }
