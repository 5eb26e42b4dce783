// When the browser asks before the page is left.
import test_tabs { css }
import ../bench {
  draw_for, open_fresh_plate, open_studio, reload_asks, run_for, seal_rim, slide_to, touch,
  use_button, wait_for_end,
}
import ../pictures { drops_in, save_by, save_whole_shelf, shelf_size }

with test_tabs

// ## Prints

test "a reload asks just when it would lose a person's print that they haven't saved" {
  set_time_limit(6m)
  (steps, asks) = each(
    ("Next", false),
    ("Honey", false),
    ("Nectar,Gentle", false),
    ("Next,Hard", true),
    ("drop", true),
    ("drop,Next", true),
    ("drop,Save", false),
    ("drop,Save,Next", false),
    ("drop,Save,Hard", false),
    ("drop,Save,Frost", false),
    ("drop,Undo", false),
    ("drop,Save,Pump", true),
    ("drop,Next,Save Your own print", false),
  )
  tab = open_fresh_plate()
  tab.click("Pause")
  for step in steps.split(',') {
    if step == "drop" { tab.press("d") } else { tab.click(step) }
    draw_for(tab, 750ms)
  }

  expect reload_asks(tab) == asks
}

test "a reload asks about the slider's end too, and that's the print that's shelved on moving on" {
  set_time_limit(6m)
  (steps, asks) = each(
    ("look,Save", true),
    ("Save,look,Save", false),
    ("look,Save,Next", true),
    ("Save,look,Next", false),
  )
  tab = open_fresh_plate()
  touch(tab, 40, 120)
  run_for(tab, 1s)
  touch(tab, 190, 120)
  tab.click("Pause")
  for step in steps.split(',') {
    if step == "look" { slide_to(tab, 1) } else { tab.click(step) }
    draw_for(tab, 750ms)
  }

  if steps == "Save,look,Next" { expect drops_in(save_whole_shelf(tab)) == [[40, 190]] }
  expect reload_asks(tab) == asks
}

test "a force makes the opening design a print of yours, unless a fresh plate comes first" {
  set_time_limit(3m)
  (buttons, is_kept) = each((["Gentle", "Nectar"], true), (["Nectar", "Gentle"], false))
  tab = open_studio()
  for button in buttons { tab.click(button) }
  draw_for(tab, 1s)
  expect shelf_size(tab) == Int(is_kept) and tab.is_visible("Save Your own print") == is_kept
  expect reload_asks(tab) == is_kept
}

test "a saved design is still saved once a pattern or a force has made it yours" {
  set_time_limit(6m)
  tab = open_studio()
  wait_for_end(tab)
  tab.click("Pause")
  _ = save_by(tab, "Save")
  for button in ["Hard", "Web", "Honey"] {
    tab.click(button)
    draw_for(tab, 500ms)
  }

  expect tab.is_visible("Save Your own print") and not reload_asks(tab)
}

test "wax makes a saved print unsaved only if it finishes it" {
  set_time_limit(3m)
  is_whole_rim = each(false, true)
  tab = open_fresh_plate()
  tab.click("Pause")
  touch(tab, 140, 120)
  _ = save_by(tab, "Save")
  tab.click("Seal")
  if is_whole_rim { seal_rim(tab) } else { touch(tab, 25, 120) }
  expect reload_asks(tab) == is_whole_rim
}

// ## Dry plates

test "a reload asks before it loses the handwork on a dry plate, which is never shelved" {
  set_time_limit(6m)
  (steps, asks) = each(
    ("Etch", true),
    ("Press", true),
    ("Seal", true),
    ("Etch,Save", true),
    ("Etch,Frost,Smooth", true),
    ("Press,Seal,Unseal,Polish", true),
    ("Frost", false),
    ("Etch,Polish", false),
    ("Seal,Unseal", false),
    ("Etch,Honey", false),
  )
  tab = open_fresh_plate()
  for step in steps.split(',') { use_button(tab, step) }
  expect tab.downloads().size == Int(steps.ends_with("Save")) and not tab.is_visible(css(".shelf"))

  expect reload_asks(tab) == asks
}

test "with no GPU to draw a dry plate's new scratch, a reload after Save still asks" {
  set_time_limit(3m)
  tab = open_fresh_plate()
  tab.lose_gpu(missing_for: 1m)
  for step in ["Etch", "Save"] { use_button(tab, step) }
  expect tab.downloads().is_empty() and reload_asks(tab)
}
