import test_tabs { css }
import ./bench { color, difference, figures, open_fresh_plate, run_for }

with test_tabs

test "a held thumb shows colored rings around itself, and moves no liquid" {
  tab = open_fresh_plate()
  (near, far) = (color(tab, 90, 140), color(tab, 190, 100))
  tab.click("Press")
  expect tab.has_text(css(".hint"), "narrow the gap")
  tab.point_at(css("canvas"), 90, 140)
  tab.pointer_down()
  run_for(tab, 500ms)

  rings = List.filled_by(12, k => color(tab, 90.0 + F64(k) * 2, 140))
  expect rings.any(seen => seen.g > seen.r + 10) and rings.any(seen => seen.r > seen.g + 30)
  expect difference(rings[0], near) > 20 and color(tab, 190, 100) == far
  expect figures(tab) == ["0", "0", "0"]
}
