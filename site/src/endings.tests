// It's proved that the water stops when nothing has a way out. These tests check that it doesn't
// stall before then, however hard it's made to flow.
import shading { Vec2, vec2 }
import ./designs { Design }
import ./flow/patterns { Pattern }
import ./flow/forces { Force }
import ./flow/syrups { Syrup }
import ./layout { Layout }
import ./print { Print }
import ./snapshot { Contents }
import ./tools { Dab, Tool }

const small = Layout { width: 60, height: 40 }

// A minute of the page's time.
const most_steps = 1800

// The `thumbs` stay on the glass throughout.
fn finish(edit print: Print, thumbs: [Vec2] = []) {
  for _ in 0..most_steps {
    if print.tally().is_stopped() { break }
    use_at(edit print, :press, thumbs)
    print.step()
  }

  expect print.tally().loose == 0
}

fn use_at(edit print: Print, tool: Tool, places: [Vec2]) {
  for at in places { expect print.apply(Dab { tool, at }).is_accepted() }
}

fn everywhere(spacing: Int) -> List<Vec2> {
  var places = List<Vec2>()
  for y in 0..=small.height by spacing {
    for x in 0..=small.width by spacing { places.push(vec2(F32(x), F32(y))) }
  }

  places
}

fn open_outlets(print: Print) -> Int {
  print.snapshot().cells.count(bits => Contents.unpack(bits).is_outlet)
}

test "a print ends when wax has left it just one outlet" {
  set_time_limit(2m)
  var print = Print(small, each(Syrup.nectar, :honey, :treacle), 1)
  print.set_force(each(Force.gentle, :steady, :hard))
  use_at(edit print, :seal, [
    vec2(10, 0), vec2(51, 0), vec2(0, 20), vec2(60, 20), vec2(15, 40), vec2(45, 40),
  ])
  expect open_outlets(print) == 1

  use_at(edit print, :inject, [vec2(8, 32)])
  finish(edit print)
  expect Contents.unpack(print.snapshot().cells[small.cell_near(vec2(30, 0))]).wetness() == 1
}

test "a print ends under thumbs that never lift" {
  set_time_limit(2m)
  var print = Print(small, each(Syrup.nectar, :honey, :treacle), 1)
  print.set_force(each(Force.gentle, :steady, :hard))

  // They're on the drop, on the last corner that it will reach, or all over the plate.
  thumbs: List<Vec2> = each([vec2(8, 32)], [vec2(58, 2)], everywhere(10))
  for _ in 0..20 { use_at(edit print, :press, thumbs) }
  use_at(edit print, :inject, [vec2(8, 32)])
  finish(edit print, thumbs: thumbs)
}

test "a finished print starts again when it's unsealed, and ends again" {
  set_time_limit(2m)
  var print = Print(small, each(Syrup.nectar, :honey, :treacle), 1)
  use_at(edit print, :seal, everywhere(10))
  use_at(edit print, :unseal, [vec2(0, 20)])
  use_at(edit print, :inject, [vec2(8, 20)])
  finish(edit print)

  // Its islands have time to set.
  first = print.tally()
  for _ in 0..60 { print.step() }
  expect print.tally() == first

  use_at(edit print, :unseal, [vec2(60, 20)])
  freed = print.tally().loose
  expect freed > 200_000 and print.tally().stranded == first.stranded - freed

  // It needs no new drop.
  finish(edit print)
  expect first.injected < print.tally().injected <= first.injected + freed
}

test "every design ends, so the studio can go on to the next" {
  set_time_limit(2m)
  design = Design.all[each(0..Design.all.size)]
  layout = each(Layout { width: 40, height: 70 }, Layout { width: 100, height: 60 })
  var print = Print(layout, design.syrup, 1)
  print.set_pattern(design.pattern)
  for dab in design.dabs(layout.size()) { _ = print.apply(dab) }
  finish(edit print)
  expect print.tally().injected > 0
}

test "a print ends however often the force is changed" {
  set_time_limit(2m)
  var print = Print(small, each(Syrup.nectar, :honey, :treacle), 1)
  strokes_between = each(1, 7, 45)
  use_at(edit print, :inject, [vec2(8, 32)])
  for step in 0..most_steps {
    if print.tally().is_stopped() { break }
    print.set_force(if step / strokes_between % 2 == 0 { :hard } else { :gentle })
    print.step()
  }

  expect print.tally().loose == 0 and print.tally().injected == print.tally().drained
}

type Column = Int where 0 <= it <= 60
type Row = Int where 0 <= it <= 40

// A tool is used, and then the pump runs for some steps at a force.
data Move { tool: Tool, x: Column, y: Row, steps: u8, force: Force }
type Moves = List<Move> where it.size <= 10

test "a print ends whatever was done to it" (
  syrup: Syrup,
  pattern: Pattern,
  seed: u32,
  moves: Moves,
) {
  set_time_limit(2m)
  var print = Print(small, syrup, seed)
  print.set_pattern(pattern)
  use_at(edit print, :inject, [vec2(20, 20)])
  for move in moves {
    _ = print.apply(Dab { tool: move.tool, at: vec2(F32(move.x), F32(move.y)) })
    print.set_force(move.force)
    for _ in 0..move.steps { print.step() }
  }

  finish(edit print)
}
