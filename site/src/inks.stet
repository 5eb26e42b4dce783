import shading { Rgb, abs, modulo, noise, saturate, sqrt, srgb, vec2 }

// Each ink drifts through three colors as the pump runs.
pub table Ink | label: Str | first: Rgb     | middle: Rgb    | last: Rgb {
  indigo      | "Indigo"   | srgb(0x1b2a8a) | srgb(0x1668d0) | srgb(0x3fd0e8)
  madder      | "Madder"   | srgb(0x8c0f3f) | srgb(0xe3283c) | srgb(0xff8a4c)
  jade        | "Jade"     | srgb(0x07565e) | srgb(0x0b9c84) | srgb(0x8fdc6a)
  violet      | "Violet"   | srgb(0x47209a) | srgb(0xa832c0) | srgb(0xff7fb4)
}

// The color of the water that's injected this many seconds into a print. It goes from first to last
// and back, and wavers on the way, which leaves bands like an agate's.
pub fn Ink.color_at(self, seconds: F32) -> Rgb {
  waver = (noise(vec2(seconds * 0.6, 0.5)) - 0.5) * 0.5
  drift = 2 - abs(modulo(seconds / 17, 4) - 2) + waver

  // Mixing the square roots makes the steps look even.
  root = @first.map(sqrt)
    .mix(@middle.map(sqrt), saturate(drift))
    .mix(@last.map(sqrt), saturate(drift - 1))
  root * root
}
