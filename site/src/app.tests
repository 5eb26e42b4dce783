import test_tabs { BrowserTab, TestColor, becomes_true, css, open_tab, wait }
import ./bench {
  color, drag, draw_for, figures, is_blue, is_chosen, is_dark, is_green, is_honey, is_red,
  open_fresh_plate, open_studio, run_for, status, title, touch, wait_for_end,
}
import ./pictures { has_drop, save_by, shelf_size }

with test_tabs

test "README.md's first print can be made and saved as it says" {
  set_time_limit(6m)
  tab = open_studio()
  tab.click("Honey")
  expect status(tab) == "Waiting for a drop."
  tab.click("Frost")
  touch(tab, 140, 120)
  wait_for_end(tab)
  expect has_drop(save_by(tab, "Save"), 140)
  expect tab.downloads().map(file => file.name) == ["Your own print.png"]
}

test "left alone, the studio finishes a design, shelves it and goes on to the next" {
  set_time_limit(12m)
  tab = open_studio()
  expect tab.is_visible("Fingers Between Glass Plates") and tab.is_visible("Three Corals")
  expect is_blue(color(tab, 105, 128))
    and is_red(color(tab, 199, 72))
    and is_green(color(tab, 212, 180))

  wait_for_end(tab)
  expect tab.is_visible("Three Corals")

  // The shelf needs frames that are really drawn, though not many.
  tab.set_frame_rate(2)
  wait(10s)
  expect tab.is_visible("Hoarfrost") and is_chosen(tab, "Frost")
  expect is_blue(color(tab, 140, 120)) and is_dark(color(tab, 60, 60))

  tab.click("Save Three Corals")
  tab.click("Save")
  expect becomes_true(2s, () => tab.downloads().size == 2)
  expect tab.downloads().map(file => file.name) == ["Three Corals.png", "Hoarfrost.png"]

  // A blank picture would compress to far less than this.
  expect tab.downloads().all(file => file.body[1..].starts_with("PNG") and file.body.size > 20_000)
}

test "a finished design stays while the pump is paused, and for eight seconds once it runs" {
  set_time_limit(6m)
  tab = open_studio()
  wait_for_end(tab)
  tab.click("Pause")
  draw_for(tab, 4s)
  tab.set_frame_rate(2)
  run_for(tab, 16s)
  expect title(tab) == "Three Corals" and shelf_size(tab) == 1

  tab.click("Pump")
  run_for(tab, 7s)
  expect title(tab) == "Three Corals"
  run_for(tab, 1800ms)
  expect title(tab) == "Hoarfrost" and tab.is_disabled("Undo")
}

test "choosing an ink takes up Inject, and leaves a design to the studio" {
  set_time_limit(3m)
  tab = open_studio()
  for button in ["Seal", "Jade"] { tab.click(button) }
  expect is_chosen(tab, "Inject") and is_chosen(tab, "Jade") and not is_chosen(tab, "Seal")
  expect title(tab) == "Three Corals" and tab.is_disabled("Undo")
}

test "a touch puts a drop of the chosen ink under the pointer" {
  set_time_limit(3m)
  tab = open_fresh_plate()
  expect status(tab) == "Waiting for a drop." and figures(tab) == ["0", "0", "0"]
  expect is_honey(color(tab, 60, 70)) and is_dark(color(tab, 3, 70))

  touch(tab, 60, 70)
  tab.click("Jade")
  drag(tab, [(150, 190), (210, 190)])
  expect is_red(color(tab, 60, 70)) and is_honey(color(tab, 220, 70))
  expect is_green(color(tab, 150, 190)) and is_green(color(tab, 202, 190))
  expect status(tab) == "The pump is running."
  expect figures(tab)[0] != "0" and figures(tab)[0] == figures(tab)[1]
}

// Where the plate's 122 by 102 cells of syrup should be, once the window has this size.
data Fit { window: (Int, Int), pixel_ratio: F64, left: F64, top: F64, cell_size: F64 }

const wide = Fit { window: (900, 300), pixel_ratio: 1, left: 149.5, top: 22.5, cell_size: 2.5 }
const tall = Fit { window: (210, 700), pixel_ratio: 2, left: 13.5, top: 133.5, cell_size: 1.5 }

fn Fit.color(self, tab: BrowserTab, column: F64, row: F64) -> TestColor {
  color(tab, @left + column * @cell_size, @top + row * @cell_size)
}

test "when the window changes shape, the print is refitted and a touch still lands under the pointer" {
  set_time_limit(3m)
  fit = each(wide, tall)
  tab = open_fresh_plate()
  tab.click("Pause")
  touch(tab, 60, 70)
  before = figures(tab)

  tab.resize(fit.window.0, fit.window.1, pixel_ratio: fit.pixel_ratio)
  run_for(tab, 0s)
  expect figures(tab) == before and is_red(fit.color(tab, 21, 26))
  expect is_honey(fit.color(tab, 2, 2)) and is_honey(fit.color(tab, 120, 100))
  for (column, row) in [(-2.0, 90.0), (124.0, 90.0), (100.0, -2.0), (100.0, 104.0)] {
    expect is_dark(fit.color(tab, column, row))
  }

  // A drop reaches four cells from its middle.
  tab.click("Jade")
  touch(tab, fit.left + 100.5 * fit.cell_size, fit.top + 85.5 * fit.cell_size)
  for (across, down) in [(1.0, 0.0), (-1.0, 0.0), (0.0, 1.0), (0.0, -1.0)] {
    expect is_green(fit.color(tab, 100.5 + across * 2.5, 85.5 + down * 2.5))
    expect is_honey(fit.color(tab, 100.5 + across * 6, 85.5 + down * 6))
  }
}

test "two fingers can inject at once" {
  set_time_limit(3m)
  tab = open_fresh_plate()
  tab.finger_down(css("canvas"), 60, 60, finger: 1)
  tab.finger_down(css("canvas"), 200, 60, finger: 2)
  tab.finger_move(css("canvas"), 60, 120, finger: 1)
  tab.finger_move(css("canvas"), 200, 120, finger: 2)
  run_for(tab, 0s)
  expect is_red(color(tab, 60, 112)) and is_red(color(tab, 200, 112))
  expect is_honey(color(tab, 150, 80))
}

test "pausing holds the water still" {
  set_time_limit(3m)
  tab = open_fresh_plate()
  touch(tab, 140, 120)
  tab.click("Pause")
  before = figures(tab)
  run_for(tab, 500ms)
  expect figures(tab) == before and status(tab) == "The pump is paused."

  tab.click("Pump")
  run_for(tab, 500ms)
  expect figures(tab) != before
}

test "pausing also holds a design whose first steps are being hurried" {
  set_time_limit(3m)
  tab = open_studio()
  tab.click("Pause")
  before = figures(tab)
  run_for(tab, 500ms)
  expect figures(tab) == before and before[0] != "0"
}

test "a fresh plate leaves the pump paused, and the next design starts it" {
  set_time_limit(3m)
  tab = open_studio()
  for button in ["Pause", "Treacle"] { tab.click(button) }
  expect status(tab) == "The pump is paused."
  tab.click("Next")
  expect title(tab) == "Hoarfrost" and status(tab) == "The pump is running."
}

test "a print lightens as it grows, and ends with all its honey set into dark islands" {
  set_time_limit(12m)
  tab = open_fresh_plate()
  tab.click("Indigo")
  touch(tab, 140, 120)
  run_for(tab, 25s)
  expect status(tab) == "Nothing has a way out."

  row = List.filled_by(24, k => color(tab, 36.0 + F64(k) * 9, 45))
  expect row.count(is_dark) >= 2 and row.count(is_blue) >= 8 and not row.any(is_honey)
  oldest = color(tab, 140, 120)
  expect row.count(seen => seen.b > oldest.b + 20) >= 4

  before = figures(tab)
  touch(tab, 60, 60)
  expect figures(tab) == before and tab.is_visible("There's only water there.")

  island = row.find_where(is_dark) else panic("there are at least two")
  touch(tab, 36.0 + F64(island) * 9, 45)
  expect figures(tab) == before
  expect tab.is_visible("No syrup there has a way out, so there's no room for water.")

  tab.set_frame_rate(4)
  run_for(tab, 10s)
  expect tab.is_visible("Your own print") and figures(tab) == before
}

// How many times the picture turns from getting lighter to getting darker, along a line of pixels.
fn count_bands(line: [TestColor]) -> Int {
  var bands = 0, is_rising = false
  for k in 1..line.size {
    change = line[k].b - line[k - 1].b
    if is_rising and change < -2 { bands += 1 }
    if change.abs() > 2 { is_rising = change > 0 }
  }

  bands
}

test "a bloom has growth rings inside it, and lines of pressure around it" {
  set_time_limit(3m)
  tab = open_fresh_plate()
  touch(tab, 80, 120)
  run_for(tab, 7s)

  // This line follows a finger, since rings are too crowded to show in a bay.
  inside = List.filled_by(32, k => color(tab, 90.0 + F64(k), 114.0 - F64(k) * 0.6))
  outside = List.filled_by(40, k => color(tab, 165.0 + F64(k), 120))
  expect inside.all(is_red) and count_bands(inside) >= 2
  expect outside.all(is_honey) and count_bands(outside) >= 2
}

test "a print outlasts a lost GPU" {
  set_time_limit(3m)
  tab = open_fresh_plate()
  touch(tab, 60, 70)
  tab.lose_gpu(missing_for: 1s)
  run_for(tab, 2500ms)
  expect is_red(color(tab, 60, 70))
}

test "a browser with no GPU is told so" {
  tab = open_tab("/")
  wait(100ms)
  expect tab.is_visible("This page needs WebGPU.")
}
