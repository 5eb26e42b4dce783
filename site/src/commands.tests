import test_tabs { role }
import ./bench { color, figures, is_red, open_fresh_plate, run_for, status }

with test_tabs

test "the studio can be worked from the keyboard" {
  set_time_limit(180s)
  tab = open_fresh_plate()
  for key in ["p", "d", "3"] { tab.press(key) }
  run_for(tab, 0s)
  expect status(tab) == "The pump is paused." and figures(tab)[0] != "0"
  expect tab.attribute("Etch", "aria-pressed") == "true"

  tab.press("n")
  expect tab.is_visible("Hoarfrost")

  tab.press("?")
  expect tab.has_text(role(:dialog), "Each unit of water pushes one unit of syrup out")
  tab.click("Close")
  expect not tab.is_visible(role(:dialog))
}

test "holding a shortcut's key does no more than pressing it" {
  set_time_limit(180s)
  tab = open_fresh_plate()
  for command in commands {
    tab.key_down(command.keys)
    run_for(tab, 0s)
    if status(tab) != "The pump is paused." { tab.click("Pause") }
    before = (tab.screen(), tab.downloads().size)

    tab.key_repeat(command.keys)
    tab.key_up(command.keys)
    run_for(tab, 0s)
    expect (tab.screen(), tab.downloads().size) == before
  }

  expect tab.downloads().size == 1
}

test "the keyboard can choose where a drop goes" {
  set_time_limit(180s)
  tab = open_fresh_plate()
  tab.press_in("Inject", "shift+tab")
  for key in ["left", "left", "left", "up", "up", "space"] { tab.press(key) }
  run_for(tab, 0s)
  expect is_red(color(tab, 110, 100))
}
