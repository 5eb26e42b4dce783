import test_tabs { BrowserTab, TestColor, css, open_blank_tab, wait }

with test_tabs

fn open_studio() -> BrowserTab {
  tab = open_blank_tab()
  tab.add_gpu()
  tab.resize(272, 232)
  tab.visit("/")
  wait(100ms)
  tab
}

// Drawing is slow without a real GPU, so only the last few frames are drawn.
fn run_for(tab: BrowserTab, time: Duration) {
  tab.set_gpu_drawing(false)
  wait(time)
  tab.set_gpu_drawing(true)
  wait(100ms)
}

fn color(tab: BrowserTab, x: F64, y: F64) -> TestColor { tab.color_at(css("canvas"), x, y) }

fn is_blue(seen: TestColor) -> Bool { seen.b > seen.r + 50 and seen.b > seen.g + 30 }
fn is_honey(seen: TestColor) -> Bool { seen.r > 200 and seen.g > 170 and seen.b < seen.r - 45 }
fn is_dark(seen: TestColor) -> Bool { seen.r + seen.g + seen.b < 150 }

test "a drop of indigo lies in the middle of the honey" {
  tab = open_studio()
  expect is_blue(color(tab, 136, 116)) and is_honey(color(tab, 60, 116))
}

test "in the end, all the honey has set into dark islands" {
  set_time_limit(120s)
  tab = open_studio()
  run_for(tab, 20s)
  row = List.filled_by(40, k => color(tab, 36.0 + F64(k) * 5, 70))
  expect row.count(is_dark) > 3 and row.count(is_blue) > 10 and not row.any(is_honey)
}
