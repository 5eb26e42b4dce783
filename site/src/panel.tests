import test_tabs { css }
import ./bench { color, difference, drag, figures, open_fresh_plate, run_for }

with test_tabs

test "a held thumb shows colored rings around itself, and moves no liquid" {
  tab = open_fresh_plate()
  (near, far) = (color(tab, 90, 140), color(tab, 190, 100))
  tab.click("Press")
  expect tab.has_text(css(".hint"), "narrow the gap")
  tab.point_at(css("canvas"), 90, 140)
  tab.pointer_down()
  run_for(tab, 500ms)

  rings = List.filled_by(12, k => color(tab, 90.0 + F64(k) * 2, 140))
  expect rings.any(seen => seen.g > seen.r + 10) and rings.any(seen => seen.r > seen.g + 30)
  expect difference(rings[0], near) > 20 and color(tab, 190, 100) == far
  expect figures(tab) == ["0", "0", "0"]
}

test "scratches and patterns show where they're cut, and smooth glass has neither" {
  tab = open_fresh_plate()
  (scratched, ruled, clear) = (color(tab, 85, 59), color(tab, 139, 140), color(tab, 122, 120))
  tab.click("Frost")
  tab.click("Etch")
  drag(tab, [(50, 60), (120, 60)])
  expect difference(color(tab, 85, 59), scratched) > 20
    and difference(color(tab, 139, 140), ruled) > 10
  expect color(tab, 122, 120) == clear

  tab.click("Smooth")
  run_for(tab, 0s)
  expect color(tab, 85, 59) == scratched and color(tab, 139, 140) == ruled
}
