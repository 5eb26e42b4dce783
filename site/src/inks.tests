import shading { Rgb }

// CIE lightness, from 0 for black to 100 for white. The eye can just tell a step of 1.
fn lightness(color: Rgb) -> F32 {
  (color.r * 0.2126 + color.g * 0.7152 + color.b * 0.0722).pow(1.0 / 3) * 116 - 16
}

fn lightness_at(ink: Ink, seconds: F32) -> F32 { lightness(ink.color_at(seconds)) }

test "an ink doesn't turn back in a long print" {
  ink = Ink.all[each(0..Ink.all.size)]
  expect lightness_at(ink, 68) > lightness_at(ink, 34)
  expect lightness_at(ink, each(136.0, 600.0)) >= lightness_at(ink, 68)
}

// The lightness of the water from each stroke of the pump, over this stretch of a print.
fn strokes(ink: Ink, from: Int, seconds: Int) -> List<F32> {
  List.filled_by(seconds * 30 + 1, k => lightness_at(ink, F32(from) + F32(k) / 30))
}

test "water from the first 90 seconds is darker than all that comes 10 or more seconds after it" {
  shades = strokes(Ink.all[each(0..Ink.all.size)], 0, 600)
  var darkest_later: F32 = 100
  for stroke in reverse 0..shades.size - 300 {
    darkest_later = min(darkest_later, shades[stroke + 300])
    if stroke <= 90 * 30 { expect shades[stroke] < darkest_later }
  }
}

test "however long a print runs, its ink stays within a band of its last color" (
  ink: Ink,
  later: u32,
) {
  shade = lightness_at(ink, 100 + F32(later) / 30)
  expect lightness(ink.last) - 4 < shade < lightness(ink.last) + 0.01
  expect strokes(ink, 0, 90).all(earlier => earlier < shade)
}

test "an ink starts at its first color, and has reached its middle one by 30 seconds" {
  ink = Ink.all[each(0..Ink.all.size)]
  expect (lightness_at(ink, 0) - lightness(ink.first)).abs() < 1
  expect strokes(ink, 30, 60).all(shade => shade >= lightness(ink.middle))
}

test "an ink has bands that the eye can tell, early in a print and late" {
  shades = strokes(Ink.all[each(0..Ink.all.size)], each(0, 30, 60, 90, 120, 600, 3600), 30)

  // A band is a shade that's darker than the one two seconds before it.
  expect List.filled_by(shades.size - 60, k => shades[k] - shades[k + 60]).any(dip => dip > 1)
}
