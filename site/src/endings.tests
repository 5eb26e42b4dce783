// It's proved that the water stops when nothing has a way out. These tests check that it doesn't
// stall before then, however hard it's made to flow.
import shading { Vec2, vec2 }
import ./designs { Design }
import ./flow/patterns { Pattern }
import ./flow/forces { Force }
import ./flow/syrups { Syrup }
import ./layout { Layout }
import ./print { Print }
import ./snapshot { Contents }
import ./tools { Dab, Tool }

const small = Layout { width: 60, height: 40 }

// A minute of the page's time.
const most_steps = 1800

// The `thumbs` stay on the glass throughout.
fn finish(edit sheet: Print, thumbs: [Vec2] = []) {
  for _ in 0..most_steps {
    if sheet.tally().is_stopped() { break }
    use_at(edit sheet, :press, thumbs)
    sheet.step()
  }

  expect sheet.tally().loose == 0
}

fn use_at(edit sheet: Print, tool: Tool, places: [Vec2]) {
  for at in places { expect sheet.apply(Dab { tool, at }).is_accepted() }
}

fn everywhere(spacing: Int) -> List<Vec2> {
  var places = List<Vec2>()
  for y in 0..=small.height by spacing {
    for x in 0..=small.width by spacing { places.push(vec2(F32(x), F32(y))) }
  }

  places
}

fn open_outlets(sheet: Print) -> Int {
  sheet.snapshot().cells.count(bits => Contents.unpack(bits).is_outlet)
}

test "a print ends when wax has left it just one outlet" {
  set_time_limit(2m)
  var sheet = Print(small, each(Syrup.nectar, :honey, :treacle), 1)
  sheet.set_force(each(Force.gentle, :steady, :hard))
  use_at(edit sheet, :seal, [
    vec2(10, 0), vec2(51, 0), vec2(0, 20), vec2(60, 20), vec2(15, 40), vec2(45, 40),
  ])
  expect open_outlets(sheet) == 1

  use_at(edit sheet, :inject, [vec2(8, 32)])
  finish(edit sheet)
  expect Contents.unpack(sheet.snapshot().cells[small.cell_near(vec2(30, 0))]).wetness() == 1
}

test "a print ends under thumbs that never lift" {
  set_time_limit(2m)
  var sheet = Print(small, each(Syrup.nectar, :honey, :treacle), 1)
  sheet.set_force(each(Force.gentle, :steady, :hard))

  // They're on the drop, on the last corner that it will reach, or all over the plate.
  thumbs: List<Vec2> = each([vec2(8, 32)], [vec2(58, 2)], everywhere(10))
  for _ in 0..20 { use_at(edit sheet, :press, thumbs) }
  use_at(edit sheet, :inject, [vec2(8, 32)])
  finish(edit sheet, thumbs: thumbs)
}

test "a finished print starts again when it's unsealed, and ends again" {
  set_time_limit(2m)
  var sheet = Print(small, each(Syrup.nectar, :honey, :treacle), 1)
  use_at(edit sheet, :seal, everywhere(10))
  use_at(edit sheet, :unseal, [vec2(0, 20)])
  use_at(edit sheet, :inject, [vec2(8, 20)])
  finish(edit sheet)

  // Its islands have time to set.
  first = sheet.tally()
  for _ in 0..60 { sheet.step() }
  expect sheet.tally() == first

  use_at(edit sheet, :unseal, [vec2(60, 20)])
  freed = sheet.tally().loose
  expect freed > 200_000 and sheet.tally().stranded == first.stranded - freed

  // It needs no new drop.
  finish(edit sheet)
  expect first.injected < sheet.tally().injected <= first.injected + freed
}

test "every design ends, so the studio can go on to the next" {
  set_time_limit(2m)
  design = Design.all[each(0..Design.all.size)]
  layout = each(Layout { width: 40, height: 70 }, Layout { width: 100, height: 60 })
  var sheet = Print(layout, design.syrup, 1)
  sheet.set_pattern(design.pattern)
  for dab in design.dabs(layout.size()) { _ = sheet.apply(dab) }
  finish(edit sheet)
  expect sheet.tally().injected > 0
}

test "a print ends however often the force is changed" {
  set_time_limit(2m)
  var sheet = Print(small, each(Syrup.nectar, :honey, :treacle), 1)
  strokes_between = each(1, 7, 45)
  use_at(edit sheet, :inject, [vec2(8, 32)])
  for step in 0..most_steps {
    if sheet.tally().is_stopped() { break }
    sheet.set_force(if step / strokes_between % 2 == 0 { :hard } else { :gentle })
    sheet.step()
  }

  expect sheet.tally().loose == 0 and sheet.tally().injected == sheet.tally().drained
}

type Column = Int where 0 <= it <= 60
type Row = Int where 0 <= it <= 40

// A tool is used, and then the pump runs for some steps at a force.
data Move { tool: Tool, x: Column, y: Row, steps: u8, force: Force }
type Moves = List<Move> where it.size <= 10

test "a print ends whatever was done to it" (
  syrup: Syrup,
  pattern: Pattern,
  seed: u32,
  moves: Moves,
) {
  set_time_limit(2m)
  var sheet = Print(small, syrup, seed)
  sheet.set_pattern(pattern)
  use_at(edit sheet, :inject, [vec2(20, 20)])
  for move in moves {
    _ = sheet.apply(Dab { tool: move.tool, at: vec2(F32(move.x), F32(move.y)) })
    sheet.set_force(move.force)
    for _ in 0..move.steps { sheet.step() }
  }

  finish(edit sheet)
}
