import test_tabs { BrowserTab, TestColor, css, role }
import ./bench { color, drag, figures, is_chosen, is_red, open_fresh_plate, run_for, status }

with test_tabs

test "the studio can be worked from the keyboard" {
  set_time_limit(3m)
  tab = open_fresh_plate()
  for key in ["p", "d", "3"] { tab.press(key) }
  run_for(tab, 0s)
  expect status(tab) == "The pump is paused." and figures(tab)[0] != "0"
  expect is_chosen(tab, "Etch")

  tab.press("n")
  expect tab.is_visible("Hoarfrost")

  tab.press("?")
  expect tab.has_text(role(:dialog), "Each unit of water pushes one unit of syrup out")
  expect tab.has_text(role(:dialog), "The force is how hard the pump pushes")
  tab.click("Close")
  expect not tab.is_visible(role(:dialog))
}

test "holding a shortcut's key does no more than pressing it" {
  set_time_limit(3m)
  tab = open_fresh_plate()
  for command in commands {
    keys = command.keys.replace("mod", "ctrl").split('+').list()
    for key in keys { tab.key_down(key) }
    run_for(tab, 0s)
    if status(tab) != "The pump is paused." { tab.click("Pause") }
    before = (tab.screen(), tab.downloads().size)

    tab.key_repeat(keys[keys.size - 1])
    for key in keys { tab.key_up(key) }
    run_for(tab, 0s)
    expect (tab.screen(), tab.downloads().size) == before
  }

  expect tab.downloads().size == 1
}

test "the keyboard can choose where a drop goes" {
  set_time_limit(3m)
  tab = open_fresh_plate()
  tab.press_in("Inject", "shift+tab")
  for key in ["left", "left", "left", "up", "up", "space"] { tab.press(key) }
  run_for(tab, 0s)
  expect is_red(color(tab, 110, 100))
}

// The figures, and the colors down the left edge's wax and down a line near it.
fn look(tab: BrowserTab) -> (List<Text>, List<TestColor>) {
  (
    figures(tab),
    List.filled_by(20, k => color(tab, if k < 10 { 14 } else { 58 }, F64(k % 10 * 20 + 25))),
  )
}

test "each tool does the same from the keyboard as from the mouse" {
  set_time_limit(6m)
  tool = Tool.all[each(0..Tool.all.size)]
  tab = open_fresh_plate()
  tab.click("Pause")
  [by_mouse, by_keys] = [true, false].map(has_mouse => {
    tab.click("Honey")
    run_for(tab, 0s)
    if tool == :unseal {
      tab.click("Seal")
      drag(tab, [(17, 17), (17, 223)])
    }

    before = look(tab)
    tab.click(tool.label)
    if has_mouse {
      drag(tab, List.filled_by(7, k => (58.0, 120.0 - F64(k) * 10)))
    } else {
      tab.focus(css("canvas"))
      for _ in 0..8 { tab.press("left") }
      tab.press("shift+left")
      tab.key_down("space")
      for _ in 0..6 { tab.press("up") }
      tab.key_up("space")
      for _ in 0..6 { tab.press("up") }
      run_for(tab, 0s)
    }

    expect look(tab) != before
    look(tab)
  }) else panic("there are two ways")

  expect by_keys == by_mouse
}

test "the keyboard's tool is lifted if the focus leaves the plate" {
  set_time_limit(3m)
  tab = open_fresh_plate()
  tab.click("Pause")
  tab.press_in("Inject", "shift+tab")
  tab.key_down("space")
  run_for(tab, 0s)
  before = figures(tab)
  expect tab.is_visible(css(".aim")) and before[0] != "0"

  tab.press("tab")
  expect not tab.is_visible(css(".aim"))
  tab.press("shift+tab")
  for _ in 0..8 { tab.press("left") }
  run_for(tab, 0s)
  expect figures(tab) == before
}
