import shading { Rgb }

// CIE lightness, from 0 for black to 100 for white. The eye can just tell a step of 1.
fn lightness(color: Rgb) -> F32 {
  (color.r * 0.2126 + color.g * 0.7152 + color.b * 0.0722).pow(1.0 / 3) * 116 - 16
}

fn lightness_at(ink: Ink, seconds: F32) -> F32 { lightness(ink.color_at(seconds)) }

test "an ink doesn't turn back in a long print" {
  ink = Ink.all[each(0..Ink.all.size)]
  expect lightness_at(ink, 68) > lightness_at(ink, 34)
  expect lightness_at(ink, each(136.0, 600.0)) >= lightness_at(ink, 68)
}
