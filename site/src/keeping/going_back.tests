// What Undo, Redo and the slider do to the shelf, on the page. offers.tests generates such
// sessions.
import test_tabs
import ../bench {
  arrive, color, draw_for, figures, go, is_blue, is_red, look_over, open_fresh_plate, open_studio,
  pump_to_end, reload_asks, run_for, seal_in_drop, slide_to, slide_to_end, status, title, touch,
  use_button, wait_for_end,
}
import ../pictures {
  drops_in, places, save_by, save_from_shelf, save_whole_shelf, saved_color, shelf_size,
  shelve_prints, wait_for_shelving,
}

with test_tabs

// ## A print that ends again

test "a print that's pumped again from five seconds ends the same, and is shelved once" {
  set_time_limit(6m)
  tab = open_fresh_plate()
  touch(tab, 140, 120)
  pump_to_end(tab)
  wait_for_shelving(tab)
  ending = look_over(tab)
  _ = save_by(tab, "Save")

  slide_to(tab, 5)
  expect status(tab) == "The pump is paused." and look_over(tab) != ending
  slide_to_end(tab)
  expect status(tab) == "Nothing has a way out." and look_over(tab) == ending

  slide_to(tab, 5)
  pump_to_end(tab)
  wait_for_shelving(tab)
  expect look_over(tab) == ending and shelf_size(tab) == 1
  expect not reload_asks(tab)
}

test "a print that ends differently only in its ink is shelved beside the first, and is unsaved" {
  set_time_limit(24m)
  tab = open_fresh_plate()
  tab.click("Pause")
  tab.click("Indigo")
  touch(tab, 140, 120)
  pump_to_end(tab)
  wait_for_shelving(tab)
  first = figures(tab)
  _ = save_by(tab, "Save")

  go(tab, "Undo")
  tab.click("Madder")
  touch(tab, 140, 120)
  pump_to_end(tab)
  wait_for_shelving(tab)
  expect figures(tab) == first and shelf_size(tab) == 2
  expect is_blue(saved_color(save_from_shelf(tab, 2), 140, 120))
  if each(true, false) {
    expect reload_asks(tab)
  } else {
    expect is_red(saved_color(save_from_shelf(tab, 1), 140, 120))
    expect not reload_asks(tab)
  }
}

// ## A print that has just finished

test "a print that has just finished is shelved even if it's undone at once" {
  set_time_limit(3m)
  tab = open_fresh_plate()
  seal_in_drop(tab, 40)
  go(tab, "Undo")
  draw_for(tab, 1s)
  expect drops_in(save_whole_shelf(tab)) == [[40]]
}

test "a print that's undone as soon as it's finished takes its place on a full shelf" {
  set_time_limit(6m)
  tab = open_fresh_plate()
  shelve_prints(tab, places[..4])
  seal_in_drop(tab, 240)
  go(tab, "Undo")
  draw_for(tab, 1s)
  expect drops_in(save_whole_shelf(tab)) == [[240], [190], [140], [90]]
}

// ## A print that had finished before

test "going back to a print that has left a full shelf pushes no other off" {
  set_time_limit(6m)
  tab = open_fresh_plate()
  for x in places {
    if x != 40 { tab.click("Honey") }
    seal_in_drop(tab, x)
  }

  // Each of the later plates took three acts.
  for _ in 0..12 { tab.press("ctrl+z") }
  arrive(tab)
  expect is_red(color(tab, 40, 120)) and status(tab) == "Nothing has a way out."
  draw_for(tab, 4s)
  tab.press("ctrl+z")
  draw_for(tab, 1s)
  expect drops_in(save_whole_shelf(tab)) == [[240], [190], [140], [90]]
}

test "going back from a finished design that's been made yours pushes no print off" {
  set_time_limit(12m)
  (act, way_back) = each(("Hard", "Undo"), ("Etch", "Undo"), ("Hard", "slider"))
  tab = open_fresh_plate()
  shelve_prints(tab, places[..4])
  tab.click("Next")
  wait_for_end(tab)
  draw_for(tab, 4s)
  tab.click("Pause")
  use_button(tab, act)
  expect title(tab) == "Your own print"
  if way_back == "Undo" { go(tab, "Undo") } else { slide_to(tab, 5) }
  draw_for(tab, 1s)
  expect title(tab) == "Hoarfrost" and drops_in(save_whole_shelf(tab)) == [[190], [140], [90], [40]]
}

test "going back from a finished design that's been made yours shelves it as the studio's" {
  set_time_limit(6m)
  is_shelved_first = each(true, false)
  tab = open_studio()
  wait_for_end(tab)
  if is_shelved_first { draw_for(tab, 4s) }
  expect shelf_size(tab) == Int(is_shelved_first)
  for button in ["Pause", "Hard"] { tab.click(button) }
  go(tab, "Undo")
  draw_for(tab, 4s)
  expect shelf_size(tab) == 1 and tab.is_visible("Save Three Corals") and not reload_asks(tab)
}

test "quick Undos through two finishes of a plate push no print off" {
  set_time_limit(6m)
  tab = open_fresh_plate()
  shelve_prints(tab, places[..3])
  seal_in_drop(tab, 190)
  tab.click("Unseal")
  touch(tab, 255, 120)
  run_for(tab, 500ms)
  tab.click("Seal")
  touch(tab, 255, 120)
  expect status(tab) == "Nothing has a way out."
  for _ in 0..3 { tab.press("ctrl+z") }
  draw_for(tab, 1s)
  expect drops_in(save_whole_shelf(tab)) == [[190], [140], [90], [40]]
}
