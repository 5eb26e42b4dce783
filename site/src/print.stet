// One print in the making: the plate, and everything that moves the water across it.
import shading { Vec2, saturate }
import ./flow/glass { Glass }
import ./flow/outline { Outline }
import ./flow/pump { Pump }
import ./flow/syrups { Syrup }
import ./layout { Layout }
import ./rules/plate { Plate, Push, full }

const drop_radius: F32 = 4.5

pub unique type Print {
  layout: Layout,
  syrup: Syrup,
  plate: Plate,
  glass: Glass,
  outline: Outline,
  pump: Pump,
}

export fn Print.new(layout: Layout, syrup: Syrup, seed: u32) -> Print {
  Print {
    layout,
    syrup,
    plate: Plate(layout.width, layout.height),
    glass: Glass(layout, seed),
    outline: Outline(layout),
    pump: Pump(layout),
  }
}

// Injects a drop, which the pump feeds from then on. Returns false if no syrup could make room.
export fn Print.inject(edit self, at: Vec2) -> Bool {
  var pushes = List<Push>()
  @layout.each_within(drop_radius, @layout.center_of(@layout.cell_near(at)), (cell, distance) => {
    pushes.push(Push {
      cell,
      units: u16(((drop_radius - distance) * full).to_int_clamped(0, full)),
    })
  })

  before = @plate.injected
  @push_water(pushes)
  @plate.injected > before
}

// One stroke of the pump.
export fn Print.step(edit self) {
  @push_water(@pump.plan_stroke(@plate, @glass, @outline, @syrup))
}

// The plate may refuse some of a push, so this goes by how much water really arrived.
fn Print.push_water(edit self, pushes: [Push]) {
  before = pushes.map(push => @plate.water[push.cell])
  @plate.inject(pushes)
  for k, push in pushes {
    @outline.add(push.cell, F32(@plate.water[push.cell] - before[k]) / full)
  }
}
