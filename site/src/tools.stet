// What a hand can do to the plate. Each tool has its button's name, and what it leaves has another:
// a drop, a dent, a scratch or wax.
import shading { Vec2 }
import ./inks { Ink }

// A drag uses its tool once for each `spacing` cells that it travels.
pub table Tool | label: Str | spacing: F32 | hint: Str {
  inject       | "Inject"   | 26           | "Touch the syrup to start a bloom, or drag to sow a row."
  press        | "Press"    | 3            | "Hold or rub to narrow the gap. Fingers turn aside until the glass springs back."
  etch         | "Etch"     | 0.4          | "Drag to scratch a groove. A finger that finds it will race along it."
  seal         | "Seal"     | 16           | "Wax the nearest edge shut. Syrup with no other way out sets where it is."
  unseal       | "Unseal"   | 16           | "Peel the wax off the nearest edge, and free the syrup behind it."
}

// One use of a tool, at a place on the plate.
pub data Dab { tool: Tool, at: Vec2, ink: Ink = :indigo }

// What came of a dab. A drop that finds no room is refused, for one of the last two reasons.
pub type Outcome = changed | unchanged | only_water | no_way_out

pub fn Outcome.is_accepted(self) -> Bool { self is :changed | :unchanged }

// The dabs that come after this one, on the way to `goal`.
pub fn Dab.trail_to(self, goal: Vec2) -> List<Dab> {
  stride = (goal - @at).normalize_or_zero() * @tool.spacing
  count = ((goal - @at).length() / @tool.spacing).to_int_clamped(0, 10_000)
  List.filled_by(count, k => Dab { ..self, at: @at + stride * F32(k + 1) })
}
