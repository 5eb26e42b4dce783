// What a picture shows, whether it's for Save or for the shelf.
import test_tabs { TestColor, wait }
import ../bench {
  drag, draw_for, go, is_blue, is_dark, is_green, is_honey, is_red, look_over, open_fresh_plate,
  pump_to_end, reading, reload_asks, run_for, seal_in_drop, seal_rim, slide_to, slide_to_end,
  status, touch,
}
import ../pictures {
  differences, drops_in, save_by, save_from_shelf, save_whole_shelf, saved_color, shelf_size,
  wait_for_shelving,
}
import ../png_reader { read_png }

with test_tabs

const paper = TestColor { r: 0xfd, g: 0xfb, b: 0xf6, a: 255 }

test "a saved picture is the whole print, the right way round and in its own colors, on paper" {
  set_time_limit(3m)
  tab = open_fresh_plate()
  touch(tab, 60, 60)
  tab.click("Jade")
  touch(tab, 220, 60)
  tab.click("Indigo")
  touch(tab, 60, 180)
  tab.click("Press")
  drag(tab, [(140, 120), (160, 120)])
  run_for(tab, 3s)
  tab.click("Pause")
  run_for(tab, 0s)

  picture = save_by(tab, "Save")
  expect (picture.width, picture.height) == (624, 544)
  expect is_red(saved_color(picture, 60, 60)) and is_green(saved_color(picture, 220, 60))
  expect is_blue(saved_color(picture, 60, 180)) and is_honey(saved_color(picture, 220, 180))

  // The 122 by 102 cells are four pixels each, with 68 pixels of paper on every side.
  for y in 0..picture.height {
    for x in 0..picture.width {
      seen = picture.color_at(x, y)
      expect seen.a == 255 and (seen != paper) == (68 <= x < 556 and 68 <= y < 476)
    }
  }

  // Pressure lines and outlines are a pixel wide in both, so they're finer in the picture.
  // Everywhere else, the two differ only by rounding.
  gaps = differences(picture, tab)
  expect gaps.count(gap => gap <= 3) >= 66 and gaps.all(gap => gap <= 60)
}

test "Save gives the moment shown, and a scratch there drops the later part until it's undone" {
  set_time_limit(24m)
  tab = open_fresh_plate()
  touch(tab, 80, 120)
  pump_to_end(tab)
  wait_for_shelving(tab)
  (ending, at_end) = (look_over(tab), reading(tab))
  whole = save_by(tab, "Save")

  // Save is pressed before the page has got there.
  tab.type("Time", "5")
  expect status(tab) == "Working…"
  early = save_by(tab, "Save")
  expect early == save_by(tab, "Save") and differences(early, tab).count(gap => gap <= 3) >= 66
  expect is_red(saved_color(early, 80, 120))
  expect is_honey(saved_color(early, 200, 120)) and not is_honey(saved_color(whole, 200, 120))

  at_five = look_over(tab)
  tab.click("Etch")
  drag(tab, [(185, 69), (245, 69)])
  expect reading(tab) == "5.0 of 5.0 s" and look_over(tab) != at_five
  go(tab, "Undo")
  expect look_over(tab) == at_five
  slide_to_end(tab)
  expect (look_over(tab), reading(tab)) == (ending, at_end) and shelf_size(tab) == 1

  slide_to(tab, 0)
  expect reload_asks(tab)
}

test "a finished print's picture has its islands set, however soon it's left" {
  set_time_limit(6m)
  way_on = each("Undo", "Honey", "Next", "hide")
  tab = open_fresh_plate()
  touch(tab, 140, 120)
  run_for(tab, 2s)
  tab.click("Pause")
  seal_rim(tab)
  tab.click("Save")
  match way_on {
    "Undo" => for button in ["Undo", "Redo"] { tab.click(button) }
    "hide" => {
      tab.hide()
      wait(5s)
      tab.show()
    }
    else => for button in [way_on, "Undo"] { tab.click(button) }
  }

  // The plate is back, and has time to set.
  draw_for(tab, 1s)
  run_for(tab, 9s)
  expect shelf_size(tab) == 1
  picture = save_from_shelf(tab, 1)
  expect is_dark(saved_color(picture, 50, 50)) and picture == save_by(tab, "Save")
  expect is_honey(saved_color(read_png(tab.downloads()[0].body), 50, 50))
}

// What keeps the page from drawing.
type Delay = next_frame | lost_gpu | hidden_tab

test "a picture is of the print that it was meant for, however late it's drawn" {
  set_time_limit(6m)
  (delay, way_on) = (each(Delay.next_frame, :lost_gpu, :hidden_tab), each("Honey", "Next"))
  tab = open_fresh_plate()
  seal_in_drop(tab, 40)
  if delay == :lost_gpu { tab.lose_gpu(missing_for: 1s) }
  tab.click("Save")
  tab.click(way_on)
  if delay == :hidden_tab {
    tab.hide()
    wait(1m)
    tab.show()
  }

  draw_for(tab, if delay == :lost_gpu { 3s } else { 1s })
  expect tab.downloads().map(file => file.name) == ["Your own print.png"]
  expect is_red(saved_color(read_png(tab.downloads()[0].body), 40, 120))
  expect drops_in(save_whole_shelf(tab)) == [[40]]
}
