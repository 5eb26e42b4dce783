import shading { vec2 }
import ../layout { Layout }
import ../print { Print }
import ../snapshot { Contents }
import ../tools { Dab }
import ./syrups { Syrup }

// This is the plate of a window that's 1200 by 720.
const full_size = Layout { width: 417, height: 329 }

fn with_drop(syrup: Syrup, force: Force) -> Print {
  var print = Print(full_size, syrup, 1)
  print.set_force(force)
  expect print.apply(Dab { tool: :inject, at: full_size.size() / 2 }) == :changed
  print
}

fn finish(edit print: Print) {
  for _ in 0..120 * 30 {
    if print.tally().is_stopped() { break }
    print.step()
  }

  expect print.tally().is_stopped() and print.tally().injected == print.tally().drained
}

// How many cells the leading finger moved in a second, between these times. The growth rings show
// the same times, so this is also how far apart they lie.
fn pace(print: Print, from: F32, to: F32) -> F32 {
  shown = print.snapshot()
  var near: F32 = 0, far: F32 = 0
  for cell, bits in shown.cells {
    if Contents.unpack(bits).wetness() < 1 { continue }
    distance = (full_size.center_of(cell) - full_size.size() / 2).length()
    if shown.reached[cell] <= from { near = max(near, distance) }
    if shown.reached[cell] <= to { far = max(far, distance) }
  }

  (far - near) / (to - from)
}

test "Gentle is slower and leaves more syrup, and Hard is faster and leaves less" {
  set_time_limit(20m)
  syrup = each(Syrup.nectar, :honey, :treacle)
  [gentle, steady, hard] = [Force.gentle, :steady, :hard].map(force => {
    var print = with_drop(syrup, force)
    finish(edit print)
    print
  }) else panic("there are three")

  expect gentle.strokes * 3 >= steady.strokes * 4 and hard.strokes * 4 <= steady.strokes * 3
  expect gentle.tally().stranded * 10 >= steady.tally().stranded * 11
  expect hard.tally().stranded * 10 <= steady.tally().stranded * 9

  // In each of these times, the leading finger crosses most of the way to the nearest edge.
  expect 0.58 < pace(gentle, 3, 36) / pace(steady, 2, 24) < 0.75
  expect 1.35 < pace(hard, 1.33, 16) / pace(steady, 2, 24) < 1.65
}

test "Hard after five seconds of Gentle leaves what's there, spreads the rings and ends sooner" {
  set_time_limit(20m)
  var gentle = with_drop(:honey, :gentle)
  for _ in 0..5 * 30 { gentle.step() }
  var changed = copy gentle
  at_five = gentle.snapshot()
  changed.set_force(:hard)
  expect changed.snapshot() == at_five

  finish(edit gentle)
  finish(edit changed)
  expect changed.strokes < gentle.strokes and pace(changed, 7, 11) > 1.8 * pace(changed, 1, 5)

  ending = changed.snapshot()
  for cell, bits in at_five.cells {
    if Contents.unpack(bits).wetness() < 1 { continue }
    expect Contents.unpack(ending.cells[cell]).ink == Contents.unpack(bits).ink
    expect ending.reached[cell] == at_five.reached[cell]
  }
}

test "a drop is the same at every force, on a dry plate or beside a bloom" (
  x: u8,
  y: u8,
  steps: u8,
) {
  var steady = Print(Layout { width: 30, height: 30 }, :honey, 1)
  if steps > 0 { _ = steady.apply(Dab { tool: :inject, at: vec2(8, 8) }) }
  for _ in 0..steps { steady.step() }

  var other = copy steady
  other.set_force(each(Force.gentle, :hard))
  drop = Dab { tool: :inject, at: vec2(F32(x % 30), F32(y % 30)) }
  expect other.apply(drop) == steady.apply(drop) and other.snapshot() == steady.snapshot()
}
