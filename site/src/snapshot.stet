// All that the page needs to draw a print. It's copied out of Wasm at every step, so it's kept in
// lists of plain numbers.
import ./beads { Bead }
import ./flow/syrups { Syrup }
import ./inks { Ink }
import ./islands { Level }
import ./layout { Layout }
import ./rules/plate { full }

// `cells` holds packed Contents, and `seconds` is how long the pump has run. Each of the
// `pressures` is a share of the pump's.
pub data Snapshot {
  layout: Layout,
  syrup: Syrup,
  seconds: F32,
  cells: List<u32>,
  reached: List<F32>,
  pressures: List<F32>,
  dents: List<F32>,
  beads: List<Bead>,
}

pub data Contents {
  water: u16,
  ink: Ink,
  firmness: Level,
  shade: Level,
  groove: u8,
  is_outlet: Bool,
}

pub inline fn Contents.pack(self) -> u32 {
  claim if @water <= full { Contents.unpack(result) == self }

  u32(@water)
    | (u32.wrap(Int(@ink)) << 10)
    | (u32(@firmness) << 12)
    | (u32(@shade) << 17)
    | (u32(@groove) << 22)
    | (u32(@is_outlet) << 30)
}

pub inline fn Contents.unpack(bits: u32) -> Contents {
  ink: Ink = match (bits >> 10) & 3 {
    0 => :indigo
    1 => :madder
    2 => :jade
    else => :violet
  }

  Contents {
    water: u16(bits & 1023),
    ink,
    firmness: u8((bits >> 12) & 31),
    shade: u8((bits >> 17) & 31),
    groove: u8.wrap(bits >> 22),
    is_outlet: (bits >> 30) == 1,
  }
}

// How much of the cell is water, from 0.0 to 1.0.
pub inline fn Contents.wetness(self) -> F32 { F32(@water) / full }
