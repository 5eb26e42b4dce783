// The inks' shades, as a person sees them. inks.tests checks the colors themselves.
import test_tabs { TestColor }
import ./bench { color, open_studio, run_for, status, touch }
import ./pictures { save_by }
import ./png_reader { Image }

with test_tabs

fn average_gray(colors: [TestColor]) -> Int {
  colors.sum(seen => seen.r * 21 + seen.g * 72 + seen.b * 7) / 100 / colors.size
}

// Unlike `is_blue`, this holds of all the ink's shades.
fn is_indigo(seen: TestColor) -> Bool { seen.b > seen.r + 20 }

// What a picture has for this pixel of a canvas that's 904 by 720, and so 345 cells high.
fn full_size_color(picture: Image, x: F64, y: F64) -> TestColor {
  scale = 345.0 * 4 / 720
  column = F64(picture.width) / 2 + (x - 452) * scale
  row = F64(picture.height) / 2 + (y - 360) * scale
  picture.color_at(column.to_int() else panic("it's finite"), row.to_int() else panic("so is this"))
}

test "a full-size print gets plainly lighter to its end, on the screen and in its picture" {
  set_time_limit(40m)
  tab = open_studio()
  tab.resize(1200, 720)
  tab.click("Nectar")
  tab.click("Indigo")
  run_for(tab, 0s)
  touch(tab, 20, 360)

  // These are the places that the water reaches within two seconds of 5, 25, 45 and 65.
  grid = List.filled_by(36 * 5, k => (30.0 + F64(k % 36) * 24, 312.0 + F64(k / 36) * 24))
  stages = [3s, 16s, 16s, 16s].map(time => {
    run_for(tab, time - 100ms)
    dry = grid.filter(((x, y)) => not is_indigo(color(tab, x, y)))
    run_for(tab, 4s - 100ms)
    dry.filter(((x, y)) => is_indigo(color(tab, x, y)))
  })

  run_for(tab, 3s)
  expect status(tab) == "The pump is running."
  run_for(tab, 20s)
  expect status(tab) == "Nothing has a way out."

  picture = save_by(tab, "Save")
  shown = stages.map(stage => average_gray(stage.map(((x, y)) => color(tab, x, y))))
  kept = stages.map(stage => average_gray(stage.map(((x, y)) => full_size_color(picture, x, y))))
  for k in 1..4 {
    expect shown[k] > shown[k - 1] + 12 and kept[k] > kept[k - 1] + 12
  }
}
