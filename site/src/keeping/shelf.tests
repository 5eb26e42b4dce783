// The shelf, as a person meets it. ranking.tests compares its rules with a model.
import test_tabs { css, wait }
import ../bench {
  draw_for, figures, open_fresh_plate, open_studio, reload_asks, run_for, seal_in_drop, seal_rim,
  status, touch, use_button, wait_for_end,
}
import ../pictures {
  drops_in, has_drop, places, save_from_shelf, save_whole_shelf, shelf_size, shelve_prints,
  wait_for_shelving,
}

with test_tabs

// ## What reaches it

test "a finished print is shelved even if a fresh plate follows at once" {
  set_time_limit(3m)
  tab = open_fresh_plate()
  seal_in_drop(tab, 40)
  tab.click("Honey")
  draw_for(tab, 1s)
  expect drops_in(save_whole_shelf(tab)) == [[40]]
}

test "a design that finishes as its tab is hidden is shelved, and the next one isn't" {
  set_time_limit(3m)
  tab = open_studio()
  wait_for_end(tab)
  tab.hide()
  wait(1m)
  tab.show()
  draw_for(tab, 1s)
  expect tab.is_visible("Hoarfrost")
  expect tab.attribute(css(".shelf button"), "aria-label") == "Save Three Corals"
}

test "a stray key doesn't destroy a person's unfinished print" {
  set_time_limit(3m)
  tab = open_fresh_plate()
  touch(tab, 90, 120)

  // The design that the second press cuts short isn't worth keeping.
  for _ in 0..2 {
    tab.press("n")
    draw_for(tab, 1s)
    expect drops_in(save_whole_shelf(tab)) == [[90]]
  }
}

// ## A second picture of the same plate

test "a print that's unsealed and finished again replaces its picture on the shelf" {
  set_time_limit(3m)
  tab = open_fresh_plate()
  seal_in_drop(tab, 40)
  wait_for_shelving(tab)
  expect status(tab) == "Nothing has a way out." and drops_in(save_whole_shelf(tab)) == [[40]]

  before = figures(tab)
  tab.click("Unseal")
  touch(tab, 255, 120)
  run_for(tab, 500ms)
  expect status(tab) == "The pump is running." and figures(tab)[0] != before[0]

  seal_in_drop(tab, 190)
  wait_for_shelving(tab)
  expect drops_in(save_whole_shelf(tab)) == [[40, 190]]

  // Left unfinished, it goes beside the finished picture.
  tab.click("Unseal")
  touch(tab, 255, 120)
  tab.click("Inject")
  touch(tab, 90, 120)
  tab.click("Honey")
  draw_for(tab, 1s)
  expect drops_in(save_whole_shelf(tab)) == [[40, 90, 190], [40, 190]]
}

test "a second ending replaces the unsaved first, unless it's saved before its picture is taken" {
  set_time_limit(6m)
  is_saved = each(false, true)
  tab = open_fresh_plate()
  seal_in_drop(tab, 140)
  wait_for_shelving(tab)
  expect shelf_size(tab) == 1
  tab.click("Unseal")
  touch(tab, 255, 120)
  run_for(tab, 1s)
  seal_rim(tab)
  if is_saved { tab.click("Save") }
  draw_for(tab, 5s)
  expect shelf_size(tab) == 1 + Int(is_saved) and reload_asks(tab)
}

test "handwork on a shelved print doesn't renew its picture, or make it unsaved" {
  set_time_limit(6m)
  tab = open_fresh_plate()
  seal_in_drop(tab, 40)
  wait_for_shelving(tab)
  picture = save_from_shelf(tab, 1)
  for step in ["Etch", "Web", "Honey"] { use_button(tab, step) }
  expect shelf_size(tab) == 1 and save_from_shelf(tab, 1) == picture and not reload_asks(tab)
}

// ## What leaves a full shelf

test "the shelf keeps the last four prints, with the newest first" {
  set_time_limit(6m)
  tab = open_fresh_plate()
  for x in places {
    seal_in_drop(tab, x)
    wait_for_shelving(tab)
    tab.click("Honey")
    run_for(tab, 300ms)
  }

  expect drops_in(save_whole_shelf(tab)) == [[240], [190], [140], [90]]
}

test "the studio's designs don't push a person's print off the shelf" {
  set_time_limit(24m)
  tab = open_fresh_plate()
  seal_in_drop(tab, 40)
  wait_for_shelving(tab)
  for _ in 0..4 {
    tab.click("Next")
    draw_for(tab, 500ms)
    wait_for_end(tab)
  }

  tab.click("Next")
  draw_for(tab, 1s)
  expect shelf_size(tab) == 4 and tab.is_visible("Save Moon in a Thicket")
  expect tab.is_visible("Save Your own print")
}

test "saved prints leave a full shelf before an unsaved one does" {
  set_time_limit(6m)
  tab = open_fresh_plate()
  for x in places {
    shelve_prints(tab, [x])
    if x != 40 { expect has_drop(save_from_shelf(tab, 1), x) }
  }

  if each(true, false) {
    expect shelf_size(tab) == 4 and reload_asks(tab)
  } else {
    // The first look saves the last of them, and that moves nothing.
    for _ in 0..2 {
      expect drops_in(save_whole_shelf(tab)) == [[240], [190], [140], [40]]
    }

    expect not reload_asks(tab)
  }
}

test "saved prints keep a design off a full shelf, but not an unfinished print" {
  set_time_limit(12m)
  tab = open_fresh_plate()
  for x in places[..4] {
    shelve_prints(tab, [x])
    expect has_drop(save_from_shelf(tab, 1), x)
  }

  tab.click("Next")
  wait_for_end(tab)
  draw_for(tab, 4s)
  expect drops_in(save_whole_shelf(tab)) == [[190], [140], [90], [40]]

  tab.click("Honey")
  tab.click("Inject")
  touch(tab, 240, 120)
  tab.click("Honey")
  draw_for(tab, 500ms)
  if each(true, false) {
    expect reload_asks(tab)
  } else {
    expect drops_in(save_whole_shelf(tab)) == [[240], [190], [140], [90]]
  }
}

test "a print that's saved before it's shelved doesn't push an unsaved one off" {
  set_time_limit(6m)
  tab = open_fresh_plate()
  shelve_prints(tab, places[..4])
  seal_in_drop(tab, 240)
  tab.click("Save")
  tab.click("Honey")
  draw_for(tab, 1s)
  expect drops_in(save_whole_shelf(tab)) == [[190], [140], [90], [40]]
}
