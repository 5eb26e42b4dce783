// One print in the making: the plate, and everything that moves the water across it.
import shading { Vec2, saturate }
import ./beads
import ./flow/etchings { Etching }
import ./flow/glass { Glass }
import ./flow/outline { Outline }
import ./flow/pump { Pump }
import ./flow/syrups { Syrup }
import ./history { History }
import ./inks { Ink }
import ./islands { Islands }
import ./layout { Layout }
import ./rules/plate { Plate, Push, full }
import ./snapshot { Contents, Snapshot }
import ./tally { Tally }
import ./tools { Dab }

pub const steps_per_second = 30
const drop_radius: F32 = 4.5
const wax_radius: F32 = 20

pub unique type Print {
  layout: Layout,
  syrup: Syrup,
  plate: Plate,
  glass: Glass,
  outline: Outline,
  pump: Pump,
  history: History,
  islands: Islands,
  strokes: Int = 0,
}

export fn Print.new(layout: Layout, syrup: Syrup, seed: u32) -> Print {
  Print {
    layout,
    syrup,
    plate: Plate(layout.width, layout.height),
    glass: Glass(layout, seed),
    outline: Outline(layout),
    pump: Pump(layout),
    history: History(layout),
    islands: Islands(layout),
  }
}

export fn Print.etch(edit self, etching: Etching) { @glass.etch(etching) }

// Returns false if the plate refused the dab.
export fn Print.apply(edit self, dab: Dab) -> Bool {
  match dab.tool {
    :inject => return @inject(dab.at, dab.ink)
    :press => @glass.press(dab.at)
    :etch => @glass.scratch(dab.at)
    :seal => @set_edge(dab.at, false)
    :unseal => @set_edge(dab.at, true)
  }

  true
}

// Injects a drop, which the pump feeds from then on. Returns false if no syrup could make room.
fn Print.inject(edit self, at: Vec2, ink: Ink) -> Bool {
  var pushes = List<Push>()
  @layout.each_within(drop_radius, @layout.center_of(@layout.cell_near(at)), (cell, distance) => {
    pushes.push(Push {
      cell,
      units: u16(((drop_radius - distance) * full).to_int_clamped(0, full)),
    })
  })

  before = @plate.injected
  @push_water(pushes, ink)
  @plate.injected > before
}

fn Print.set_edge(edit self, at: Vec2, is_open: Bool) {
  var cells = List<Size>()
  @layout.each_within(wax_radius, @layout.edge_near(at), (cell, _) => cells.push(cell))
  @plate.set_outlets(cells, is_open)
}

export fn Print.step(edit self, is_pumping: Bool = true) {
  if is_pumping { @pump_once() }
  @islands.step(@plate)

  // Thumbprints would spoil a finished print.
  if @tally().is_stopped() { @glass.relax() }
}

// The print's clock stands still unless water moves, so dents can be made ahead of time.
fn Print.pump_once(edit self) {
  pushes = @pump.plan_stroke(@plate, @glass, @outline, @syrup)
  if pushes.is_empty() { return }
  @strokes += 1
  @push_water(pushes, none)
  @glass.spring_back()
}

// The plate may refuse some of a push, so this goes by how much water really arrived.
fn Print.push_water(edit self, pushes: [Push], drop: Ink?) {
  before = pushes.map(push => @plate.water[push.cell])
  @plate.inject(pushes)
  for k, push in pushes {
    units = @plate.water[push.cell] - before[k]
    if units == 0 { continue }
    @outline.add(push.cell, F32(units) / full)
    @history.note_arrival(@plate, push.cell, units, drop, @seconds())
  }
}

fn Print.seconds(self) -> F32 { F32(@strokes) / steps_per_second }

export fn Print.tally(self) -> Tally { Tally.of(@plate) }

export fn Print.snapshot(self) -> Snapshot {
  Snapshot {
    layout: @layout,
    syrup: @syrup,
    seconds: @seconds(),
    cells: List.filled_by(@layout.cell_count(), cell => @contents_of(cell).pack()),
    reached: @history.reached,
    pressures: @pump.pressures(@plate),
    dents: @glass.dents,
    beads: beads.gather(@plate),
  }
}

inline fn Print.contents_of(self, cell: Size) -> Contents {
  Contents {
    water: @plate.water[cell],
    ink: @history.inks[cell],
    firmness: @islands.firmness[cell],
    shade: @islands.shades[cell],
    groove: @glass.grooves[cell],
    is_outlet: @plate.is_outlet[cell],
  }
}
