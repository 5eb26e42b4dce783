// Each syrup grows fingers of its own shape.
// - `tension` is how hard the water's surface pulls back a bulge. More of it makes fatter fingers.
// - `grip` is the drive that it takes to move that surface at all. More leaves wider channels.
// - `give` is how much pressure fades in each cell, as if the glass flexed. More of it lets fingers
//   crowd together, and with less, a few leaders starve the rest.
// - `slant_bonus` speeds up slanting edges. Square cells favor fingers that follow their rows and
//   columns, and this much was found by trial to cancel that.
pub table Syrup | label: Str | tension: F32 | grip: F32 | give: F32 | slant_bonus: F32 {
  nectar        | "Nectar"   | 7.0          | 0.15      | 0.002     | 0.24
  honey         | "Honey"    | 4.2          | 0.26      | 0.002     | 0.36
  treacle       | "Treacle"  | 2.0          | 0.27      | 0.0014    | 0.42
}
