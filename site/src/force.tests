// The force, as a person meets it. flow/forces.tests measures what it does to a full-size print.
import test_tabs { BrowserTab, css }
import ./bench {
  arrive, figures, go, is_chosen, open_fresh_plate, open_studio, pump_to_end, reading, run_for,
  slide_to, slide_to_end, status, title, touch,
}

with test_tabs

fn marked(tab: BrowserTab) -> List<Str> {
  ["Gentle", "Steady", "Hard"].filter(force => is_chosen(tab, force))
}

fn choose(tab: BrowserTab, button: Str) {
  tab.click(button)
  run_for(tab, 0s)
}

fn water_in(tab: BrowserTab) -> Int {
  figures(tab)[0].replace(",", "").to_int() else panic("it's a number")
}

test "another force makes a design mine, a fresh plate keeps it, and the next design doesn't" {
  set_time_limit(5m)
  tab = open_studio()
  expect tab.is_visible(css("legend", text: "Force")) and marked(tab) == ["Steady"]
  choose(tab, "Steady")
  expect title(tab) == "Three Corals" and tab.is_disabled("Undo")

  choose(tab, "Hard")
  expect title(tab) == "Your own print" and marked(tab) == ["Hard"]
  expect status(tab) == "The pump is running."

  choose(tab, "Treacle")
  expect marked(tab) == ["Hard"] and status(tab) == "Waiting for a drop."
  choose(tab, "Next")
  expect marked(tab) == ["Steady"] and title(tab) == "Hoarfrost"

  for (force, name) in [
    ("Hard", "Your own print"), ("Hard", "Your own print"), ("Steady", "Three Corals"),
  ] {
    go(tab, "Undo")
    expect marked(tab) == [force] and title(tab) == name
  }
}

test "choosing a force moves no liquid, in a print that's paused or finished" {
  set_time_limit(5m)
  tab = open_fresh_plate()
  touch(tab, 140, 120)
  run_for(tab, 2s)
  tab.click("Pause")
  paused = figures(tab)
  for force in ["Hard", "Gentle", "Steady"] {
    choose(tab, force)
    expect marked(tab) == [force] and status(tab) == "The pump is paused."
    expect figures(tab) == paused
  }

  pump_to_end(tab)
  finished = figures(tab)
  tab.click("Hard")
  run_for(tab, 2s)
  expect marked(tab) == ["Hard"] and status(tab) == "Nothing has a way out."
  expect figures(tab) == finished
}

test "a fresh plate's drop is the same at each force, and then grows at the one that's marked" {
  set_time_limit(5m)
  tab = open_studio()
  tab.click("Pause")
  [gentle, steady, hard] = ["Gentle", "Steady", "Hard"].map(force => {
    tab.click(force)
    choose(tab, "Nectar")
    touch(tab, 140, 120)
    dropped = water_in(tab)
    tab.click("Pump")
    run_for(tab, 3s)
    tab.click("Pause")
    (dropped, water_in(tab))
  }) else panic("there are three")

  expect gentle.0 == steady.0 == hard.0 and steady.0 > 0
  expect gentle.1 * 4 < steady.1 * 3 and steady.1 * 4 < hard.1 * 3
}

test "the slider shows the force of each moment, and changing it there can be undone" {
  set_time_limit(5m)
  tab = open_fresh_plate()
  tab.click("Gentle")
  touch(tab, 140, 120)
  run_for(tab, 4400ms)
  tab.click("Hard")
  run_for(tab, 1400ms)
  expect status(tab) == "The pump is running."
  (at_end, length) = (figures(tab), reading(tab))

  for (second, force) in [(5, "Hard"), (4, "Gentle"), (0, "Gentle")] {
    slide_to(tab, second)
    expect marked(tab) == [force]
  }

  // This is chosen before the page has got there.
  tab.type("Time", "3")
  tab.click("Steady")
  expect status(tab) == "Working…"
  arrive(tab)
  expect marked(tab) == ["Steady"] and reading(tab) == "3.0 of 3.0 s"
  expect status(tab) == "The pump is paused."

  go(tab, "Undo")
  expect marked(tab) == ["Gentle"]
  slide_to_end(tab)
  expect marked(tab) == ["Hard"] and (figures(tab), reading(tab)) == (at_end, length)
}
