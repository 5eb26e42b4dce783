import shading { vec2 }
import ../print { Print }
import ../snapshot { Contents }
import ../tools { Dab, Tool }

const small = Layout { width: 30, height: 24 }

type Column = Int where 0 <= it <= 30
type Row = Int where 0 <= it <= 24
type Move = scratch(Column, Row) | dab(Tool, Column, Row) | pattern(Pattern) | polish | pump
type Moves = List<Move> where it.size <= 16

fn grooves_of(print: Print) -> List<u8> {
  print.snapshot().cells.map(bits => Contents.unpack(bits).groove)
}

// Each is cut by itself in a plate of its own, and the deepest counts.
fn model_grooves(pattern: Pattern, scratches: [Dab]) -> List<u8> {
  var patterned = Print(small, :honey, 1)
  patterned.set_pattern(pattern)
  var deepest = grooves_of(patterned)
  for scratch in scratches {
    var scratched = Print(small, :honey, 1)
    expect scratched.apply(scratch).is_accepted()
    for cell, depth in grooves_of(scratched) { deepest[cell] = max(deepest[cell], depth) }
  }

  deepest
}

test "the grooves are the last pattern, and the scratches since the last polish" (moves: Moves) {
  set_time_limit(2m)
  var print = Print(small, :honey, 1), pattern = Pattern.smooth, dabs = List<Dab>()
  for move in moves {
    match move {
      :scratch(x, y) => {
        dab = Dab { tool: :etch, at: vec2(F32(x), F32(y)) }
        expect print.apply(dab).is_accepted()
        dabs.push(dab)
      }
      :dab(tool, x, y) => {
        dab = Dab { tool, at: vec2(F32(x), F32(y)) }
        if print.apply(dab).is_accepted() { dabs.push(dab) }
      }
      :pattern(choice) => {
        print.set_pattern(choice)
        pattern = choice
      }
      :polish => {
        print.polish()
        dabs.clear()
      }
      :pump => for _ in 0..15 { print.step() }
    }

    expect grooves_of(print) == model_grooves(pattern, dabs.filter(dab => dab.tool == :etch))
  }
}
