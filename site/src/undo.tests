// Undo, Redo and the slider, as a person meets them. session.tests compares them with a model, cell
// by cell.
import test_tabs { BrowserTab, TestColor, css, wait }
import ./bench {
  reading, slide_to, slide_to_end, arrive, color, difference, drag, figures, go, is_dark, is_green,
  is_honey, is_red, look_over, open_fresh_plate, open_studio, pump_to_end, run_for, seal_rim,
  status, touch, is_chosen, title,
}

with test_tabs

// The figures are read as the drop lands, with no frame between.
fn put_stray_drop(tab: BrowserTab) -> List<Text> {
  tab.click("Jade")
  tab.point_at(css("canvas"), 230, 190)
  before = figures(tab)
  tab.pointer_down()
  tab.pointer_up()
  before
}

test "Undo takes back a stray drop and the growth since, and the print ends as if it hadn't been" {
  set_time_limit(20m)
  tab = open_fresh_plate()
  touch(tab, 80, 90)
  run_for(tab, 4800ms)
  at_five = put_stray_drop(tab)
  run_for(tab, 2900ms)
  at_eight = figures(tab)

  go(tab, "Undo")
  expect figures(tab) == at_five and status(tab) == "The pump is paused."
  expect is_red(color(tab, 80, 90)) and is_honey(color(tab, 230, 190)) and is_chosen(tab, "Jade")
  go(tab, "Redo")
  expect figures(tab) == at_eight and status(tab) == "The pump is paused."
  expect is_red(color(tab, 80, 90)) and is_green(color(tab, 230, 190)) and tab.is_disabled("Redo")

  go(tab, "Undo")
  expect tab.is_enabled("Redo")
  pump_to_end(tab)
  run_for(tab, 2s)
  ending = look_over(tab)
  expect tab.is_disabled("Redo")

  // The same plate is dry again, and gets just the first drop.
  go(tab, "Undo")
  expect figures(tab) == ["0", "0", "0"]
  tab.click("Madder")
  touch(tab, 80, 90)
  pump_to_end(tab)
  run_for(tab, 2s)
  expect look_over(tab) == ending
}

test "Undo goes back across a change of plate, and the buttons follow" {
  set_time_limit(5m)
  tab = open_fresh_plate()
  smooth = grooves(tab)
  tab.click("Etch")
  drag(tab, [(50, 60), (120, 60), (220, 60)])
  scratched = grooves(tab)
  tab.click("Frost")
  run_for(tab, 0s)
  both = grooves(tab)
  for _ in 0..2 { tab.click("Polish") }
  run_for(tab, 0s)
  frost = grooves(tab)
  expect Set.of([smooth, scratched, both, frost]).size == 4

  tab.resize(280, 560)
  tab.click("Treacle")
  tab.resize(280, 400)
  run_for(tab, 0s)
  treacle = grooves(tab)

  for (seen, pattern) in [
    (frost, "Frost"),
    (both, "Frost"),
    (scratched, "Smooth"),
    (smooth, "Smooth"),
  ] {
    go(tab, "Undo")
    expect grooves(tab) == seen and is_chosen(tab, pattern) and is_chosen(tab, "Honey")
  }

  for _ in 0..4 { go(tab, "Redo") }
  expect grooves(tab) == treacle and is_chosen(tab, "Treacle") and is_chosen(tab, "Frost")
  expect tab.is_disabled("Redo") and is_chosen(tab, "Etch")
}

// The colors along the scratch, from one edge of the plate to the other.
fn grooves(tab: BrowserTab) -> List<TestColor> {
  List.filled_by(17, k => color(tab, 22.0 + F64(k) * 14.5, 59))
}

test "one Undo removes a whole drag of wax, and a drop on water is no act" {
  set_time_limit(5m)
  tab = open_fresh_plate()
  touch(tab, 140, 120)
  run_for(tab, 2s)
  tab.click("Pause")
  before = figures(tab)
  seal_rim(tab)
  expect status(tab) == "Nothing has a way out." and figures(tab)[2] != before[2]

  go(tab, "Undo")
  expect figures(tab) == before and status(tab) == "The pump is paused."
  expect [(14.0, 60.0), (266.0, 60.0), (60.0, 14.0), (60.0, 226.0)].all(
    ((x, y)) => is_dark(color(tab, x, y))
  )

  tab.click("Pump")
  run_for(tab, 1s)
  expect figures(tab)[0] != before[0]
  tab.click("Inject")
  touch(tab, 140, 120)
  expect tab.is_visible("There's only water there.")
  go(tab, "Undo")
  expect figures(tab) == ["0", "0", "0"] and is_honey(color(tab, 140, 120))
}

test "a drag of drops on a sealed plate is refused with one notice, and is no act" {
  set_time_limit(5m)
  tab = open_fresh_plate()
  seal_rim(tab)
  tab.click("Inject")
  drag(tab, [(30, 120), (140, 120), (250, 120)])
  notice = "No syrup there has a way out, so there's no room for water."
  expect tab.screen().lines().count(line => line.contains(notice)) == 1 and figures(tab)[0] == "0"

  go(tab, "Undo")
  expect figures(tab) == ["0", "0", "0"] and is_dark(color(tab, 14, 120))
}

test "the studio's own moving on is no act, and Undo gives a design back to it" {
  set_time_limit(5m)
  tab = open_studio()
  expect tab.is_disabled("Undo") and tab.is_disabled("Redo")
  tab.press("ctrl+z")
  expect status(tab) == "The pump is running."

  slide_to(tab, 0)
  expect status(tab) == "The pump is paused." and title(tab) == "Three Corals"
  expect tab.is_disabled("Undo")
  corals = figures(tab)
  touch(tab, 40, 200)
  mine = look_over(tab)
  expect title(tab) == "Your own print"

  tab.click("Next")
  pump_to_end(tab)
  tab.set_frame_rate(4)
  run_for(tab, 8s)
  tab.set_frame_rate(60)
  expect title(tab) == "Peony with Thumbprints"

  go(tab, "Undo")
  expect title(tab) == "Your own print" and look_over(tab) == mine
  go(tab, "Undo")
  expect title(tab) == "Three Corals" and figures(tab) == corals and tab.is_disabled("Undo")
  tab.click("Next")
  expect title(tab) == "Hoarfrost"
}

fn count_scratches(tab: BrowserTab, plain: [TestColor]) -> Int {
  run_for(tab, 0s)
  List
    .filled_by(31, k => difference(color(tab, F64(35 + k * 7), 61), plain[k]))
    .count(gap => gap > 20)
}

test "the last 30 acts can be undone and redone, by Ctrl or Command" {
  set_time_limit(5m)
  tab = open_fresh_plate()
  plain = List.filled_by(31, k => color(tab, F64(35 + k * 7), 61))
  tab.click("Etch")
  for k in 0..31 {
    tab.point_at(css("canvas"), F64(35 + k * 7), 55)
    tab.pointer_down()
    tab.point_at(css("canvas"), F64(35 + k * 7), 67)
    tab.pointer_up()
  }

  expect count_scratches(tab, plain) == 31
  for k in 0..30 {
    expect tab.is_enabled("Undo")
    tab.press(if k % 2 == 0 { "ctrl+z" } else { "meta+z" })
  }

  expect tab.is_disabled("Undo") and count_scratches(tab, plain) == 1
  expect difference(color(tab, 35, 61), plain[0]) > 20

  // The keys still work when the button that has the focus is disabled.
  for _ in 0..30 { tab.click("Redo") }
  expect tab.is_disabled("Redo") and count_scratches(tab, plain) == 31
  tab.press("ctrl+z")
  expect count_scratches(tab, plain) == 30
  tab.press("meta+shift+z")
  expect count_scratches(tab, plain) == 31
}

test "fingers that are down together are one act, and Undo ends their touch" {
  set_time_limit(5m)
  tab = open_fresh_plate()
  tab.click("Pause")
  tab.press("d")
  one_drop = figures(tab)

  tab.finger_down(css("canvas"), 60, 60, finger: 1)
  tab.finger_down(css("canvas"), 200, 60, finger: 2)
  tab.finger_up(finger: 1)
  tab.finger_move(css("canvas"), 200, 120, finger: 2)
  tab.finger_down(css("canvas"), 60, 180, finger: 1)
  expect figures(tab) != one_drop
  tab.press("ctrl+z")
  tab.finger_move(css("canvas"), 200, 200, finger: 2)
  arrive(tab)
  expect figures(tab) == one_drop and tab.is_enabled("Redo")

  go(tab, "Undo")
  expect figures(tab) == ["0", "0", "0"]
}

test "the slider shows the plate as it was at each whole second, and works by keyboard" {
  set_time_limit(5m)
  tab = open_fresh_plate()
  expect reading(tab) == "0.0 of 0.0 s"
  tab.click("Pause")
  touch(tab, 140, 120)
  at_zero = look_over(tab)

  // The slider's step changes with the first stroke after a whole second.
  tab.click("Pump")
  tab.set_gpu_drawing(false)
  wait(4800ms)
  var at_five = figures(tab)
  while tab.value("Time") == "5" {
    at_five = figures(tab)
    wait(10ms)
  }

  run_for(tab, 1400ms)
  at_end = figures(tab)
  slide_to(tab, 5)
  expect figures(tab) == at_five and status(tab) == "The pump is paused."
  expect reading(tab) == "5.0 of 6.5 s" and tab.attribute("Time", "aria-valuetext") == reading(tab)

  readings = ["left", "right", "right", "right", "left", "home"].map(key => {
    tab.press_in("Time", key)
    arrive(tab)
    reading(tab).replace(" of 6.5 s", "")
  })

  expect readings == ["4.0", "5.0", "6.0", "6.5", "6.0", "0.0"] and look_over(tab) == at_zero

  // Pumping from here is an act, and the keys work while the slider has the focus.
  tab.press("p")
  run_for(tab, 900ms)
  expect reading(tab) == "1.0 of 1.0 s"
  tab.press("ctrl+z")
  arrive(tab)
  expect reading(tab) == "0.0 of 6.5 s"
  slide_to_end(tab)
  expect figures(tab) == at_end
}

test "what's done during a wait is done in order, once the page is there" {
  set_time_limit(5m)
  tab = open_fresh_plate()
  touch(tab, 60, 60)
  run_for(tab, 4s)
  tab.type("Time", "3")
  tab.click("Jade")
  tab.point_at(css("canvas"), 200, 180)
  tab.pointer_down()
  tab.pointer_up()
  tab.click("Weave")
  tab.click("Undo")
  expect status(tab) == "Working…" and is_chosen(tab, "Jade")

  arrive(tab)
  expect reading(tab) == "3.0 of 3.0 s" and is_green(color(tab, 200, 180))
  expect is_chosen(tab, "Smooth") and tab.is_enabled("Redo")
}

test "Pump is no act until the page is there, so an Undo during the wait takes back the one before" {
  set_time_limit(5m)
  tab = open_fresh_plate()
  touch(tab, 140, 120)
  run_for(tab, 4s)
  at_end = figures(tab)
  tab.type("Time", "3")
  tab.click("Pump")
  expect status(tab) == "Working…"
  go(tab, "Undo")
  expect figures(tab) == ["0", "0", "0"]

  go(tab, "Redo")
  expect reading(tab) == "3.0 of 4.2 s"
  slide_to_end(tab)
  expect figures(tab) == at_end

  slide_to(tab, 3)
  tab.click("Pump")
  run_for(tab, 400ms)
  expect reading(tab) == "3.5 of 3.5 s"
  go(tab, "Undo")
  expect reading(tab) == "3.0 of 4.2 s"
}
