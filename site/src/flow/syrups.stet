// Each syrup grows fingers of its own shape.
// - `tension` is how hard the water's surface pulls back a bulge. More of it makes fatter fingers.
// - `grip` is the drive that it takes to move that surface at all. More leaves wider channels.
// - `give` is how much pressure fades in each cell, as if the glass flexed. More of it lets fingers
//   crowd together, and with less, a few leaders starve the rest.
pub table Syrup | label: Str | tension: F32 | grip: F32 | give: F32 {
  nectar        | "Nectar"   | 7.0          | 0.14      | 0.002
  honey         | "Honey"    | 4.5          | 0.25      | 0.0018
  treacle       | "Treacle"  | 2.6          | 0.26      | 0.0005
}
