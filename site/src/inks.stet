import shading { Rgb, noise, saturate, smoothstep, sqrt, srgb, vec2 }

// Each ink drifts through three colors as the pump runs.
pub table Ink | label: Str | first: Rgb     | middle: Rgb    | last: Rgb {
  indigo      | "Indigo"   | srgb(0x1b2a8a) | srgb(0x1668d0) | srgb(0x3fd0e8)
  madder      | "Madder"   | srgb(0x8c0f3f) | srgb(0xe3283c) | srgb(0xff8a4c)
  jade        | "Jade"     | srgb(0x07565e) | srgb(0x0b9c84) | srgb(0x8fdc6a)
  violet      | "Violet"   | srgb(0x47209a) | srgb(0xa832c0) | srgb(0xff7fb4)
}

// How many seconds of pumping it takes to reach those colors.
const middle_at: F32 = 17
const last_at: F32 = 105

// A band is water whose shade runs up to this many seconds early or late. It's less than 5, so that
// bands can't put moments that are 10 seconds apart in the wrong order.
const most_waver: F32 = 4.9

// The color of the water that's injected this many seconds into a print. It goes from first to
// last, and wavers on the way, which leaves bands like an agate's.
pub fn Ink.color_at(self, seconds: F32) -> Rgb {
  waver = (smoothstep(0.2, 0.8, noise(vec2(seconds * 0.6, 0.5))) * 2 - 1) * most_waver

  // The drift stops just short of the last color, which leaves room for the bands to go on.
  drift = min(seconds, last_at - most_waver) + waver

  // Mixing the square roots makes the steps look even.
  root = @first.map(sqrt)
    .mix(@middle.map(sqrt), saturate(drift / middle_at))
    .mix(@last.map(sqrt), saturate((drift - middle_at) / (last_at - middle_at)))
  root * root
}
