import test_tabs { BrowserTab, TestColor, becomes_true, css }
import ./bench {
  color, difference, drag, figures, is_chosen, is_dark, is_honey, is_red, open_fresh_plate,
  open_studio, run_for, seal_rim, status, touch,
}
import ./pictures { shelf_size }

with test_tabs

test "a held thumb shows colored rings around itself, and moves no liquid" {
  set_time_limit(3m)
  tab = open_fresh_plate()
  (near, far) = (color(tab, 90, 140), color(tab, 190, 100))
  tab.click("Press")
  expect tab.has_text(css(".hint"), "narrow the gap")
  tab.point_at(css("canvas"), 90, 140)
  tab.pointer_down()
  run_for(tab, 500ms)

  rings = List.filled_by(12, k => color(tab, 120.0 + F64(k) * 2, 140))
  expect rings.any(seen => seen.g > seen.r + 10) and rings.any(seen => seen.r > seen.g + 30)
  expect difference(color(tab, 90, 140), near) > 20 and color(tab, 190, 100) == far
  expect figures(tab) == ["0", "0", "0"]
}

test "scratches and patterns show where they're cut, and a scratch shows under every pattern" {
  set_time_limit(3m)
  tab = open_fresh_plate()
  (scratched, ruled, clear) = (color(tab, 85, 59), color(tab, 144, 137), color(tab, 152, 132))
  tab.click("Frost")
  tab.click("Etch")
  drag(tab, [(50, 60), (120, 60)])
  expect difference(color(tab, 85, 59), scratched) > 20
    and difference(color(tab, 144, 137), ruled) > 10
  expect color(tab, 152, 132) == clear

  for pattern in ["Web", "Smooth"] {
    tab.click(pattern)
    run_for(tab, 0s)
    expect difference(color(tab, 85, 59), scratched) > 20
  }

  expect color(tab, 144, 137) == ruled
}

test "syrup beads up at the edge that's nearest to the water" {
  set_time_limit(3m)
  tab = open_fresh_plate()
  expect is_dark(color(tab, 16, 115))
  touch(tab, 40, 115)
  run_for(tab, 1s)
  bead = color(tab, 16, 115)
  expect bead.r > 150 and bead.r > bead.g > bead.b and is_dark(color(tab, 264, 115))
}

test "wax all round turns the whole plate into an island, until some is peeled off" {
  set_time_limit(3m)
  tab = open_fresh_plate()
  tab.click("Seal")
  touch(tab, 25, 120)
  expect is_red(color(tab, 14, 120))
    and is_dark(color(tab, 14, 40))
    and is_dark(color(tab, 265, 120))

  seal_rim(tab)
  run_for(tab, 1s)
  expect status(tab) == "Nothing has a way out." and figures(tab) == ["0", "0", "12,444,000"]
  expect is_dark(color(tab, 140, 120))

  tab.click("Unseal")
  touch(tab, 25, 120)
  run_for(tab, 1s)
  expect figures(tab) == ["0", "0", "0"]
  expect is_honey(color(tab, 140, 120)) and is_dark(color(tab, 14, 120))
}

// ## Polishing

fn scratch(tab: BrowserTab, y: F64) {
  tab.click("Etch")
  drag(tab, [(50, y), (120, y)])
}

fn colors_along(tab: BrowserTab, y: F64) -> List<TestColor> {
  List.filled_by(14, k => color(tab, 52.0 + F64(k) * 5, y - 1))
}

test "Polish removes a scratch, and leaves the pattern, the water, the dent and the wax" {
  set_time_limit(3m)
  tab = open_fresh_plate()
  tab.click("Weave")
  touch(tab, 200, 70)
  run_for(tab, 1s)
  tab.click("Pause")
  tab.click("Press")
  touch(tab, 180, 180)
  tab.click("Seal")
  touch(tab, 25, 120)

  others = [(200.0, 70.0), (212.0, 70.0), (180.0, 180.0), (200.0, 180.0), (14.0, 120.0)]
  before = (figures(tab), others.map(((x, y)) => color(tab, x, y)), colors_along(tab, 60))
  expect is_red(color(tab, 200, 70)) and is_red(color(tab, 14, 120))
  scratch(tab, 60)
  expect colors_along(tab, 60) != before.2

  tab.click("Polish")
  run_for(tab, 0s)
  expect (figures(tab), others.map(((x, y)) => color(tab, x, y)), colors_along(tab, 60)) == before
  expect is_chosen(tab, "Weave") and status(tab) == "The pump is paused."
}

test "Polish removes the scratches from before it and no others, however late they're cut" {
  set_time_limit(3m)
  tab = open_fresh_plate()
  (upper, lower) = (colors_along(tab, 60), colors_along(tab, 160))

  // The print takes no steps while there's no GPU.
  tab.lose_gpu(missing_for: 1s)
  scratch(tab, 60)
  tab.click("Polish")
  scratch(tab, 160)
  run_for(tab, 2500ms)
  expect colors_along(tab, 60) == upper and colors_along(tab, 160) != lower
}

test "Polish leaves a design to the studio" {
  set_time_limit(3m)
  tab = open_studio()
  tab.click("Polish")
  run_for(tab, 0s)
  expect tab.is_visible("Three Corals") and status(tab) == "The pump is running."
}

test "a fresh plate has the chosen pattern, and no scratch" {
  set_time_limit(3m)
  tab = open_fresh_plate()
  tab.click("Frost")
  tab.click("Treacle")
  run_for(tab, 0s)
  frost = colors_along(tab, 60)

  tab.click("Honey")
  run_for(tab, 0s)
  scratch(tab, 60)
  tab.click("Treacle")
  run_for(tab, 0s)
  expect colors_along(tab, 60) == frost and is_chosen(tab, "Frost")

  tab.click("Smooth")
  run_for(tab, 0s)
  expect colors_along(tab, 60) != frost
}

test "a scratch that's under way as the plate is changed doesn't go on across the new one" {
  set_time_limit(3m)
  way_on = each("Treacle", "Next")
  tab = open_fresh_plate()
  tab.click("Etch")
  tab.finger_down(css("canvas"), 50, 60)
  tab.click(way_on)
  tab.click("Pause")
  tab.finger_move(css("canvas"), 120, 60)
  run_for(tab, 0s)
  before = colors_along(tab, 60)
  tab.click("Polish")
  run_for(tab, 0s)
  expect colors_along(tab, 60) == before
}

// ## What's in view

// Whether all of it is in the window, and it isn't among the choices, which may be scrolled.
fn is_in_view(tab: BrowserTab, target: Str, width: Int, height: Int) -> Bool {
  choices = tab.bounding_box(css(".choices"))
  tab.bounding_boxes(target).all(box => {
    0 <= box.x <= F64(width) - box.width
      and choices.y + choices.height <= box.y <= F64(height) - box.height
  })
}

test "the pump's controls, the status and the figures need no scrolling, even with a full shelf" {
  set_time_limit(6m)
  tab = open_fresh_plate()
  for _ in 0..4 {
    tab.press("d")
    tab.click("Honey")
  }

  run_for(tab, 0s)
  expect becomes_true(2s, () => shelf_size(tab) == 4)
  tab.set_gpu_drawing(false)
  for (width, height) in [(1200, 720), (390, 780)] {
    tab.resize(width, height)
    for target in ["Pause", "Undo", "Redo", "Save", "Time", css("footer p"), css("footer dd")] {
      expect is_in_view(tab, target, width, height)
    }

    expect not tab.overflows_horizontally(css("html, aside, aside button"))
  }
}

test "How it works opens at its beginning, though it's longer than the window" {
  set_time_limit(3m)
  tab = open_studio()
  tab.click("How it works")
  expect tab.bounding_box(css("dialog h2")).y > 0
  expect tab.bounding_box(css("dialog footer")).y > 400
}
