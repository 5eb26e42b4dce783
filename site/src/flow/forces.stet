// How hard the pump pushes. The `strength` scales the drive all along the water's edge. The syrup's
// grip stays the same, so a gentle push leaves more of the edge stuck, and a hard one frees it.
// The strengths were found by trial, for two thirds and one and a half times the fingers' pace.
pub table Force | label: Str | strength: F32 {
  gentle        | "Gentle"   | 0.66
  steady        | "Steady"   | 1.0
  hard          | "Hard"     | 1.6
}
