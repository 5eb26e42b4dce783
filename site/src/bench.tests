// Helpers for the page's tests. Their canvas is 280 by 240 pixels, so the plate has 122 by 102
// cells of syrup, each two pixels wide, which reach from (18, 18) to (262, 222).
import test_tabs { BrowserTab, TestColor, becomes_true, css, open_blank_tab, wait }

pub fn open_studio() -> BrowserTab {
  tab = open_blank_tab()
  tab.add_gpu()
  tab.resize(280, 400)
  tab.visit("/")
  run_for(tab, 0s)
  tab
}

pub fn open_fresh_plate() -> BrowserTab {
  tab = open_studio()
  tab.click("Honey")
  run_for(tab, 0s)
  tab
}

// Drawing is slow without a real GPU, so only the last few frames are drawn.
pub fn run_for(tab: BrowserTab, time: Duration) {
  tab.set_gpu_drawing(false)
  wait(time)
  tab.set_gpu_drawing(true)
  wait(100ms)
}

// A picture needs frames that are really drawn, though not many.
pub fn draw_for(tab: BrowserTab, time: Duration) {
  tab.set_frame_rate(4)
  wait(time)
  tab.set_frame_rate(60)
}

pub fn drag(tab: BrowserTab, points: [(F64, F64)]) {
  for k, (x, y) in points {
    tab.point_at(css("canvas"), x, y)
    if k == 0 { tab.pointer_down() }
  }

  tab.pointer_up()
  run_for(tab, 0s)
}

pub fn touch(tab: BrowserTab, x: F64, y: F64) { drag(tab, [(x, y)]) }

pub fn is_chosen(tab: BrowserTab, button: Str) -> Bool {
  tab.attribute(button, "aria-pressed") == "true"
}

pub fn title(tab: BrowserTab) -> Text { tab.texts(css("footer h2")).join("") }

pub fn status(tab: BrowserTab) -> Text { tab.texts(css("footer p")).join("") }

// Water in, syrup out and syrup in islands.
pub fn figures(tab: BrowserTab) -> List<Text> { tab.texts(css("footer dd")) }

pub fn color(tab: BrowserTab, x: F64, y: F64) -> TestColor { tab.color_at(css("canvas"), x, y) }

pub fn is_blue(seen: TestColor) -> Bool { seen.b > seen.r + 50 and seen.b > seen.g + 30 }
pub fn is_red(seen: TestColor) -> Bool { seen.r > seen.g + 80 and seen.r > seen.b + 30 }
pub fn is_green(seen: TestColor) -> Bool { seen.g > seen.r + 50 and seen.g > seen.b - 20 }
pub fn is_honey(seen: TestColor) -> Bool { seen.r > 200 and seen.g > 170 and seen.b < seen.r - 45 }
pub fn is_dark(seen: TestColor) -> Bool { seen.r + seen.g + seen.b < 150 }

pub fn difference(a: TestColor, b: TestColor) -> Int {
  (a.r - b.r).abs() + (a.g - b.g).abs() + (a.b - b.b).abs()
}

// Presses Undo or Redo, and waits until the page has got there and drawn it.
pub fn go(tab: BrowserTab, button: Str) {
  tab.click(button)
  arrive(tab)
}

pub fn slide_to(tab: BrowserTab, second: Int) {
  tab.type("Time", "{second}")
  arrive(tab)
}

pub fn slide_to_end(tab: BrowserTab) {
  tab.press_in("Time", "end")
  arrive(tab)
}

// What the slider says, such as "5.0 of 12.3 s".
pub fn reading(tab: BrowserTab) -> Text { tab.texts(css(".time span")).join("") }

pub fn arrive(tab: BrowserTab) {
  expect becomes_true(3s, () => status(tab) != "Working…")
  run_for(tab, 0s)
}

// Lets a pump that's running go on, without drawing, until nothing has a way out.
pub fn wait_for_end(tab: BrowserTab, most_seconds: Int = 30) {
  tab.set_gpu_drawing(false)
  for _ in 0..most_seconds {
    if status(tab) == "The pump is running." { wait(1s) }
  }

  tab.set_gpu_drawing(true)
  expect status(tab) == "Nothing has a way out."
}

// Starts the pump if it's paused. A single drop may take longer than a design.
pub fn pump_to_end(tab: BrowserTab) {
  if status(tab) == "The pump is paused." { tab.click("Pump") }
  wait_for_end(tab, most_seconds: 40)
}

// The figures, and the colors at 48 places all over the plate.
pub fn look_over(tab: BrowserTab) -> (List<Text>, List<TestColor>) {
  (figures(tab), List.filled_by(48, k => color(tab, F64(35 + k % 8 * 30), F64(35 + k / 8 * 34))))
}

pub fn seal_rim(tab: BrowserTab) {
  tab.click("Seal")
  drag(tab, [(17, 17), (263, 17), (263, 223), (17, 223), (17, 17)])
}

// A drop that's sealed in is the quickest way to finish a print.
pub fn seal_in_drop(tab: BrowserTab, x: Int) {
  tab.click("Madder")
  touch(tab, F64(x), 120)
  seal_rim(tab)
}

// Presses a button, and if that's a tool other than Inject, uses it by the plate's left edge.
pub fn use_button(tab: BrowserTab, button: Str) {
  tab.click(button)
  if ["Etch", "Press", "Seal", "Unseal"].has(button) {
    touch(tab, 25, 121)
  } else {
    draw_for(tab, 500ms)
  }
}

pub fn reload_asks(tab: BrowserTab) -> Bool {
  tab.reload()
  tab.browser_messages().has("Leave site?")
}
