// Helpers for the page's tests of saved pictures and the shelf. The only way that they have to look
// at a picture is to save it, which lowers its rank and stops leaving from asking about it.
import test_tabs { BrowserTab, TestColor, becomes_true, css }
import ./bench { color, difference, draw_for, is_red, run_for, seal_in_drop, use_button }
import ./png_reader { Image, read_png }

pub fn save_by(tab: BrowserTab, button: Str) -> Image {
  count = tab.downloads().size
  tab.click(button)
  expect becomes_true(2s, () => tab.downloads().size == count + 1)
  read_png(tab.downloads()[count].body)
}

// What a picture has for this pixel of the canvas. It's twice as large, and has a wider border.
pub fn saved_color(picture: Image, x: Int, y: Int) -> TestColor {
  four = [(32, 32), (33, 32), (32, 33), (33, 33)].map(
    ((left, top)) => picture.color_at(left + x * 2, top + y * 2)
  )
  TestColor {
    r: four.sum(seen => seen.r) / 4,
    g: four.sum(seen => seen.g) / 4,
    b: four.sum(seen => seen.b) / 4,
  }
}

// How a picture differs from the canvas at 99 places, which keep clear of the glass's bright edge.
pub fn differences(picture: Image, tab: BrowserTab) -> List<Int> {
  List.filled_by(99, k => {
    (x, y) = (25 + k % 11 * 23, 24 + k / 11 * 24)
    difference(saved_color(picture, x, y), color(tab, F64(x), F64(y)))
  })
}

// ## The shelf

// Prints are told apart by which of these places, across the middle of the canvas, have a red drop.
pub const places = [40, 90, 140, 190, 240]

pub fn has_drop(picture: Image, x: Int) -> Bool { is_red(saved_color(picture, x, 120)) }

pub fn drops_in(pictures: [Image]) -> List<List<Int>> {
  pictures.map(picture => places.filter(x => has_drop(picture, x)))
}

pub fn shelf_size(tab: BrowserTab) -> Int { tab.count(css(".shelf button")) }

// The newest picture is number 1.
pub fn save_from_shelf(tab: BrowserTab, number: Int) -> Image {
  save_by(tab, css(".shelf button:nth-of-type({number})"))
}

pub fn save_whole_shelf(tab: BrowserTab) -> List<Image> {
  List.filled_by(shelf_size(tab), k => save_from_shelf(tab, k + 1))
}

// A print's picture is taken three seconds after it finishes. That may have been up to a second
// ago, so the frames are drawn from two seconds on, until the picture has had time to arrive.
pub fn wait_for_shelving(tab: BrowserTab) {
  run_for(tab, 2s)
  draw_for(tab, 1500ms)
}

// Shelves a finished print for each place, without the wait, by moving on to fresh Honey.
pub fn shelve_prints(tab: BrowserTab, drops: [Int]) {
  for x in drops {
    seal_in_drop(tab, x)
    use_button(tab, "Honey")
  }
}
