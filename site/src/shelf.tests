import test_tabs { BrowserTab, TestColor, becomes_true, css, wait }
import ./bench {
  arrive, color, drag, draw_for, figures, go, is_blue, is_dark, is_green, is_honey, is_red,
  look_over, open_fresh_plate, open_studio, pump_to_end, reading, reload_asks, run_for,
  seal_in_drop, seal_rim, slide_to, slide_to_end, status, title, touch, use_button, wait_for_end,
}
import ./pictures {
  differences, drops_in, has_drop, places, save_by, save_from_shelf, save_whole_shelf, saved_color,
  shelf_size, shelve_prints, wait_for_shelving,
}
import ./png_reader { Image, read_png }

with test_tabs

const paper = TestColor { r: 0xfd, g: 0xfb, b: 0xf6, a: 255 }

test "a saved picture is the whole print, the right way round and in its own colors, on paper" {
  set_time_limit(3m)
  tab = open_fresh_plate()
  touch(tab, 60, 60)
  tab.click("Jade")
  touch(tab, 220, 60)
  tab.click("Indigo")
  touch(tab, 60, 180)
  tab.click("Press")
  drag(tab, [(140, 120), (160, 120)])
  run_for(tab, 3s)
  tab.click("Pause")
  run_for(tab, 0s)

  picture = save_by(tab, "Save")
  expect (picture.width, picture.height) == (624, 544)
  expect is_red(saved_color(picture, 60, 60)) and is_green(saved_color(picture, 220, 60))
  expect is_blue(saved_color(picture, 60, 180)) and is_honey(saved_color(picture, 220, 180))

  // The 122 by 102 cells are four pixels each, with 68 pixels of paper on every side.
  for y in 0..picture.height {
    for x in 0..picture.width {
      seen = picture.color_at(x, y)
      expect seen.a == 255 and (seen != paper) == (68 <= x < 556 and 68 <= y < 476)
    }
  }

  // Pressure lines and outlines are a pixel wide in both, so they're finer in the picture.
  // Everywhere else, the two differ only by rounding.
  gaps = differences(picture, tab)
  expect gaps.count(gap => gap <= 3) >= 66 and gaps.all(gap => gap <= 60)
}

test "the shelf keeps the last four prints, with the newest first" {
  set_time_limit(6m)
  tab = open_fresh_plate()
  for x in places {
    seal_in_drop(tab, x)
    wait_for_shelving(tab)
    tab.click("Honey")
    run_for(tab, 300ms)
  }

  expect drops_in(save_whole_shelf(tab)) == [[240], [190], [140], [90]]
}

test "a print that's unsealed and finished again replaces its picture on the shelf" {
  set_time_limit(3m)
  tab = open_fresh_plate()
  seal_in_drop(tab, 40)
  wait_for_shelving(tab)
  expect status(tab) == "Nothing has a way out." and drops_in(save_whole_shelf(tab)) == [[40]]

  before = figures(tab)
  tab.click("Unseal")
  touch(tab, 255, 120)
  run_for(tab, 500ms)
  expect status(tab) == "The pump is running." and figures(tab)[0] != before[0]

  seal_in_drop(tab, 190)
  wait_for_shelving(tab)
  expect drops_in(save_whole_shelf(tab)) == [[40, 190]]

  // Left unfinished, it goes beside the finished picture.
  tab.click("Unseal")
  touch(tab, 255, 120)
  tab.click("Inject")
  touch(tab, 90, 120)
  tab.click("Honey")
  draw_for(tab, 1s)
  expect drops_in(save_whole_shelf(tab)) == [[40, 90, 190], [40, 190]]
}

test "a finished print is shelved even if a fresh plate follows at once" {
  set_time_limit(3m)
  tab = open_fresh_plate()
  seal_in_drop(tab, 40)
  tab.click("Honey")
  draw_for(tab, 1s)
  expect drops_in(save_whole_shelf(tab)) == [[40]]
}

test "a design that finishes as its tab is hidden is shelved, and the next one isn't" {
  set_time_limit(3m)
  tab = open_studio()
  wait_for_end(tab)
  tab.hide()
  wait(1m)
  tab.show()
  draw_for(tab, 1s)
  expect tab.is_visible("Hoarfrost")
  expect tab.attribute(css(".shelf button"), "aria-label") == "Save Three Corals"
}

// What keeps the page from drawing.
type Delay = next_frame | lost_gpu | hidden_tab

test "a picture is of the print that it was meant for, however late it's drawn" {
  set_time_limit(6m)
  (delay, way_on) = (each(Delay.next_frame, :lost_gpu, :hidden_tab), each("Honey", "Next"))
  tab = open_fresh_plate()
  seal_in_drop(tab, 40)
  if delay == :lost_gpu { tab.lose_gpu(missing_for: 1s) }
  tab.click("Save")
  tab.click(way_on)
  if delay == :hidden_tab {
    tab.hide()
    wait(1m)
    tab.show()
  }

  draw_for(tab, if delay == :lost_gpu { 3s } else { 1s })
  expect tab.downloads().map(file => file.name) == ["Your own print.png"]
  expect is_red(saved_color(read_png(tab.downloads()[0].body), 40, 120))
  expect drops_in(save_whole_shelf(tab)) == [[40]]
}

test "the studio's designs don't push a person's print off the shelf" {
  set_time_limit(24m)
  tab = open_fresh_plate()
  seal_in_drop(tab, 40)
  wait_for_shelving(tab)
  for _ in 0..4 {
    tab.click("Next")
    draw_for(tab, 500ms)
    wait_for_end(tab)
  }

  tab.click("Next")
  draw_for(tab, 1s)
  expect shelf_size(tab) == 4 and tab.is_visible("Save Moon in a Thicket")
  expect tab.is_visible("Save Your own print")
}

test "a stray key doesn't destroy a person's unfinished print" {
  set_time_limit(3m)
  tab = open_fresh_plate()
  touch(tab, 90, 120)

  // The design that the second press cuts short isn't worth keeping.
  for _ in 0..2 {
    tab.press("n")
    draw_for(tab, 1s)
    expect drops_in(save_whole_shelf(tab)) == [[90]]
  }
}

test "a reload asks just when it would lose a person's print that they haven't saved" {
  set_time_limit(6m)
  (steps, asks) = each(
    ("Next", false),
    ("Honey", false),
    ("Nectar,Gentle", false),
    ("Next,Hard", true),
    ("drop", true),
    ("drop,Next", true),
    ("drop,Save", false),
    ("drop,Save,Next", false),
    ("drop,Save,Hard", false),
    ("drop,Save,Frost", false),
    ("drop,Undo", false),
    ("drop,Save,Pump", true),
    ("drop,Next,Save Your own print", false),
  )
  tab = open_fresh_plate()
  tab.click("Pause")
  for step in steps.split(',') {
    if step == "drop" { tab.press("d") } else { tab.click(step) }
    draw_for(tab, 750ms)
  }

  expect reload_asks(tab) == asks
}

test "a reload asks before it loses the handwork on a dry plate, which is never shelved" {
  set_time_limit(6m)
  (steps, asks) = each(
    ("Etch", true),
    ("Press", true),
    ("Seal", true),
    ("Etch,Save", true),
    ("Etch,Frost,Smooth", true),
    ("Press,Seal,Unseal,Polish", true),
    ("Frost", false),
    ("Etch,Polish", false),
    ("Seal,Unseal", false),
    ("Etch,Honey", false),
  )
  tab = open_fresh_plate()
  for step in steps.split(',') { use_button(tab, step) }
  expect tab.downloads().size == Int(steps.ends_with("Save")) and not tab.is_visible(css(".shelf"))

  expect reload_asks(tab) == asks
}

test "with no GPU to draw a dry plate's new scratch, a reload after Save still asks" {
  set_time_limit(3m)
  tab = open_fresh_plate()
  tab.lose_gpu(missing_for: 1m)
  for step in ["Etch", "Save"] { use_button(tab, step) }
  expect tab.downloads().is_empty() and reload_asks(tab)
}

fn average_gray(colors: [TestColor]) -> Int {
  colors.sum(seen => seen.r * 21 + seen.g * 72 + seen.b * 7) / 100 / colors.size
}

// Unlike `is_blue`, this holds of all the ink's shades.
fn is_indigo(seen: TestColor) -> Bool { seen.b > seen.r + 20 }

// What a picture has for this pixel of a canvas that's 904 by 720, and so 345 cells high.
fn full_size_color(picture: Image, x: F64, y: F64) -> TestColor {
  scale = 345.0 * 4 / 720
  column = F64(picture.width) / 2 + (x - 452) * scale
  row = F64(picture.height) / 2 + (y - 360) * scale
  picture.color_at(column.to_int() else panic("it's finite"), row.to_int() else panic("so is this"))
}

test "a full-size print gets plainly lighter to its end, on the screen and in its picture" {
  set_time_limit(40m)
  tab = open_studio()
  tab.resize(1200, 720)
  tab.click("Nectar")
  tab.click("Indigo")
  run_for(tab, 0s)
  touch(tab, 20, 360)

  // These are the places that the water reaches within two seconds of 5, 25, 45 and 65.
  grid = List.filled_by(36 * 5, k => (30.0 + F64(k % 36) * 24, 312.0 + F64(k / 36) * 24))
  stages = [3s, 16s, 16s, 16s].map(time => {
    run_for(tab, time - 100ms)
    dry = grid.filter(((x, y)) => not is_indigo(color(tab, x, y)))
    run_for(tab, 4s - 100ms)
    dry.filter(((x, y)) => is_indigo(color(tab, x, y)))
  })

  run_for(tab, 3s)
  expect status(tab) == "The pump is running."
  run_for(tab, 20s)
  expect status(tab) == "Nothing has a way out."

  picture = save_by(tab, "Save")
  shown = stages.map(stage => average_gray(stage.map(((x, y)) => color(tab, x, y))))
  kept = stages.map(stage => average_gray(stage.map(((x, y)) => full_size_color(picture, x, y))))
  for k in 1..4 {
    expect shown[k] > shown[k - 1] + 12 and kept[k] > kept[k - 1] + 12
  }
}

// ## Going back

test "a print that's pumped again from five seconds ends the same, and is shelved once" {
  set_time_limit(6m)
  tab = open_fresh_plate()
  touch(tab, 140, 120)
  pump_to_end(tab)
  wait_for_shelving(tab)
  ending = look_over(tab)
  _ = save_by(tab, "Save")

  slide_to(tab, 5)
  expect status(tab) == "The pump is paused." and look_over(tab) != ending
  slide_to_end(tab)
  expect status(tab) == "Nothing has a way out." and look_over(tab) == ending

  slide_to(tab, 5)
  pump_to_end(tab)
  wait_for_shelving(tab)
  expect look_over(tab) == ending and shelf_size(tab) == 1
  expect not reload_asks(tab)
}

test "a print that ends differently only in its ink is shelved beside the first, and is unsaved" {
  set_time_limit(24m)
  tab = open_fresh_plate()
  tab.click("Pause")
  tab.click("Indigo")
  touch(tab, 140, 120)
  pump_to_end(tab)
  wait_for_shelving(tab)
  first = figures(tab)
  _ = save_by(tab, "Save")

  go(tab, "Undo")
  tab.click("Madder")
  touch(tab, 140, 120)
  pump_to_end(tab)
  wait_for_shelving(tab)
  expect figures(tab) == first and shelf_size(tab) == 2
  expect is_blue(saved_color(save_from_shelf(tab, 2), 140, 120))
  if each(true, false) {
    expect reload_asks(tab)
  } else {
    expect is_red(saved_color(save_from_shelf(tab, 1), 140, 120))
    expect not reload_asks(tab)
  }
}

test "Save gives the moment shown, and a scratch there drops the later part until it's undone" {
  set_time_limit(24m)
  tab = open_fresh_plate()
  touch(tab, 80, 120)
  pump_to_end(tab)
  wait_for_shelving(tab)
  (ending, at_end) = (look_over(tab), reading(tab))
  whole = save_by(tab, "Save")

  // Save is pressed before the page has got there.
  tab.type("Time", "5")
  expect status(tab) == "Working…"
  early = save_by(tab, "Save")
  expect early == save_by(tab, "Save") and differences(early, tab).count(gap => gap <= 3) >= 66
  expect is_red(saved_color(early, 80, 120))
  expect is_honey(saved_color(early, 200, 120)) and not is_honey(saved_color(whole, 200, 120))

  at_five = look_over(tab)
  tab.click("Etch")
  drag(tab, [(185, 69), (245, 69)])
  expect reading(tab) == "5.0 of 5.0 s" and look_over(tab) != at_five
  go(tab, "Undo")
  expect look_over(tab) == at_five
  slide_to_end(tab)
  expect (look_over(tab), reading(tab)) == (ending, at_end) and shelf_size(tab) == 1

  slide_to(tab, 0)
  expect reload_asks(tab)
}

test "a reload asks about the slider's end too, and that's the print that's shelved on moving on" {
  set_time_limit(6m)
  (steps, asks) = each(
    ("look,Save", true),
    ("Save,look,Save", false),
    ("look,Save,Next", true),
    ("Save,look,Next", false),
  )
  tab = open_fresh_plate()
  touch(tab, 40, 120)
  run_for(tab, 1s)
  touch(tab, 190, 120)
  tab.click("Pause")
  for step in steps.split(',') {
    if step == "look" { slide_to(tab, 1) } else { tab.click(step) }
    draw_for(tab, 750ms)
  }

  if steps == "Save,look,Next" { expect drops_in(save_whole_shelf(tab)) == [[40, 190]] }
  expect reload_asks(tab) == asks
}

test "a print that has just finished is shelved even if it's undone at once" {
  set_time_limit(3m)
  tab = open_fresh_plate()
  seal_in_drop(tab, 40)
  go(tab, "Undo")
  draw_for(tab, 1s)
  expect drops_in(save_whole_shelf(tab)) == [[40]]
}

test "going back to a print that has left a full shelf pushes no other off" {
  set_time_limit(6m)
  tab = open_fresh_plate()
  for x in places {
    if x != 40 { tab.click("Honey") }
    seal_in_drop(tab, x)
  }

  // Each of the later plates took three acts.
  for _ in 0..12 { tab.press("ctrl+z") }
  arrive(tab)
  expect is_red(color(tab, 40, 120)) and status(tab) == "Nothing has a way out."
  draw_for(tab, 4s)
  tab.press("ctrl+z")
  draw_for(tab, 1s)
  expect drops_in(save_whole_shelf(tab)) == [[240], [190], [140], [90]]
}

test "a force makes the opening design a print of yours, unless a fresh plate comes first" {
  set_time_limit(3m)
  (buttons, is_kept) = each((["Gentle", "Nectar"], true), (["Nectar", "Gentle"], false))
  tab = open_studio()
  for button in buttons { tab.click(button) }
  draw_for(tab, 1s)
  expect shelf_size(tab) == Int(is_kept) and tab.is_visible("Save Your own print") == is_kept
  expect reload_asks(tab) == is_kept
}

test "wax makes a saved print unsaved only if it finishes it" {
  set_time_limit(3m)
  is_whole_rim = each(false, true)
  tab = open_fresh_plate()
  tab.click("Pause")
  touch(tab, 140, 120)
  _ = save_by(tab, "Save")
  tab.click("Seal")
  if is_whole_rim { seal_rim(tab) } else { touch(tab, 25, 120) }
  expect reload_asks(tab) == is_whole_rim
}

// ## Saved prints

test "a second ending replaces the unsaved first, unless it's saved before its picture is taken" {
  set_time_limit(6m)
  is_saved = each(false, true)
  tab = open_fresh_plate()
  seal_in_drop(tab, 140)
  wait_for_shelving(tab)
  expect shelf_size(tab) == 1
  tab.click("Unseal")
  touch(tab, 255, 120)
  run_for(tab, 1s)
  seal_rim(tab)
  if is_saved { tab.click("Save") }
  draw_for(tab, 5s)
  expect shelf_size(tab) == 1 + Int(is_saved) and reload_asks(tab)
}

test "saved prints leave a full shelf before an unsaved one does" {
  set_time_limit(6m)
  tab = open_fresh_plate()
  for x in places {
    shelve_prints(tab, [x])
    if x != 40 { expect has_drop(save_from_shelf(tab, 1), x) }
  }

  if each(true, false) {
    expect shelf_size(tab) == 4 and reload_asks(tab)
  } else {
    // The first look saves the last of them, and that moves nothing.
    for _ in 0..2 {
      expect drops_in(save_whole_shelf(tab)) == [[240], [190], [140], [40]]
    }

    expect not reload_asks(tab)
  }
}

test "saved prints keep a design off a full shelf, but not an unfinished print" {
  set_time_limit(12m)
  tab = open_fresh_plate()
  for x in places[..4] {
    shelve_prints(tab, [x])
    expect has_drop(save_from_shelf(tab, 1), x)
  }

  tab.click("Next")
  wait_for_end(tab)
  draw_for(tab, 4s)
  expect drops_in(save_whole_shelf(tab)) == [[190], [140], [90], [40]]

  tab.click("Honey")
  tab.click("Inject")
  touch(tab, 240, 120)
  tab.click("Honey")
  draw_for(tab, 500ms)
  if each(true, false) {
    expect reload_asks(tab)
  } else {
    expect drops_in(save_whole_shelf(tab)) == [[240], [190], [140], [90]]
  }
}

test "a print that's saved before it's shelved doesn't push an unsaved one off" {
  set_time_limit(6m)
  tab = open_fresh_plate()
  shelve_prints(tab, places[..4])
  seal_in_drop(tab, 240)
  tab.click("Save")
  tab.click("Honey")
  draw_for(tab, 1s)
  expect drops_in(save_whole_shelf(tab)) == [[190], [140], [90], [40]]
}

test "a saved design is still saved once a pattern or a force has made it yours" {
  set_time_limit(6m)
  tab = open_studio()
  wait_for_end(tab)
  tab.click("Pause")
  _ = save_by(tab, "Save")
  for button in ["Hard", "Web", "Honey"] {
    tab.click(button)
    draw_for(tab, 500ms)
  }

  expect tab.is_visible("Save Your own print") and not reload_asks(tab)
}

// ## What going back leaves on the shelf

test "a print that's undone as soon as it's finished takes its place on a full shelf" {
  set_time_limit(6m)
  tab = open_fresh_plate()
  shelve_prints(tab, places[..4])
  seal_in_drop(tab, 240)
  go(tab, "Undo")
  draw_for(tab, 1s)
  expect drops_in(save_whole_shelf(tab)) == [[240], [190], [140], [90]]
}

test "going back from a finished design that's been made yours pushes no print off" {
  set_time_limit(12m)
  (act, way_back) = each(("Hard", "Undo"), ("Etch", "Undo"), ("Hard", "slider"))
  tab = open_fresh_plate()
  shelve_prints(tab, places[..4])
  tab.click("Next")
  wait_for_end(tab)
  draw_for(tab, 4s)
  tab.click("Pause")
  use_button(tab, act)
  expect title(tab) == "Your own print"
  if way_back == "Undo" { go(tab, "Undo") } else { slide_to(tab, 5) }
  draw_for(tab, 1s)
  expect title(tab) == "Hoarfrost" and drops_in(save_whole_shelf(tab)) == [[190], [140], [90], [40]]
}

test "going back from a finished design that's been made yours shelves it as the studio's" {
  set_time_limit(6m)
  is_shelved_first = each(true, false)
  tab = open_studio()
  wait_for_end(tab)
  if is_shelved_first { draw_for(tab, 4s) }
  expect shelf_size(tab) == Int(is_shelved_first)
  for button in ["Pause", "Hard"] { tab.click(button) }
  go(tab, "Undo")
  draw_for(tab, 4s)
  expect shelf_size(tab) == 1 and tab.is_visible("Save Three Corals") and not reload_asks(tab)
}

test "quick Undos through two finishes of a plate push no print off" {
  set_time_limit(6m)
  tab = open_fresh_plate()
  shelve_prints(tab, places[..3])
  seal_in_drop(tab, 190)
  tab.click("Unseal")
  touch(tab, 255, 120)
  run_for(tab, 500ms)
  tab.click("Seal")
  touch(tab, 255, 120)
  expect status(tab) == "Nothing has a way out."
  for _ in 0..3 { tab.press("ctrl+z") }
  draw_for(tab, 1s)
  expect drops_in(save_whole_shelf(tab)) == [[190], [140], [90], [40]]
}

// ## What a picture shows

test "handwork on a shelved print doesn't renew its picture, or make it unsaved" {
  set_time_limit(6m)
  tab = open_fresh_plate()
  seal_in_drop(tab, 40)
  wait_for_shelving(tab)
  picture = save_from_shelf(tab, 1)
  for step in ["Etch", "Web", "Honey"] { use_button(tab, step) }
  expect shelf_size(tab) == 1 and save_from_shelf(tab, 1) == picture and not reload_asks(tab)
}

test "a finished print's picture has its islands set, however soon it's left" {
  set_time_limit(6m)
  way_on = each("Undo", "Honey", "Next", "hide")
  tab = open_fresh_plate()
  touch(tab, 140, 120)
  run_for(tab, 2s)
  tab.click("Pause")
  seal_rim(tab)
  tab.click("Save")
  match way_on {
    "Undo" => for button in ["Undo", "Redo"] { tab.click(button) }
    "hide" => {
      tab.hide()
      wait(5s)
      tab.show()
    }
    else => for button in [way_on, "Undo"] { tab.click(button) }
  }

  // The plate is back, and has time to set.
  draw_for(tab, 1s)
  run_for(tab, 9s)
  expect shelf_size(tab) == 1
  picture = save_from_shelf(tab, 1)
  expect is_dark(saved_color(picture, 50, 50)) and picture == save_by(tab, "Save")
  expect is_honey(saved_color(read_png(tab.downloads()[0].body), 50, 50))
}
