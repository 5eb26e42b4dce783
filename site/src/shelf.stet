// Pictures of prints: the one that's asked for now, and a shelf of the last few that were finished.
import browser
import graphics { Texture }
import ./drawing/scene
import ./labels { Label }
import ./snapshot { Snapshot }

const shelf_size = 4

// A print as it was on the screen.
data Sight { label: Label, print: Snapshot }

// A picture that has yet to be drawn. It carries its print, since the plate may have been changed
// by the time that there's a frame and a GPU to draw with.
data Order { sight: Sight, purpose: Purpose }
type Purpose = download | shelve

data Picture { label: Label, file: File }

var latest: Sight? = none
var orders = List<Order>()
var pictures = List<Picture>()

// Hears of each frame's print. One that has just been replaced gets a last chance to be shelved.
pub fn watch(take label: Label, take print: Snapshot) {
  if @latest?.label.plate_number != label.plate_number { shelve_latest() }
  @latest = Sight { label, print }
}

pub fn save_picture() {
  @orders.push(Order { sight: @latest else return, purpose: :download })
}

// The wait lets the last islands set.
task shelve_when_finished {
  run while @latest?.label.is_finished == true

  await sleep(3s)
  shelve_latest()
}

fn shelve_latest() {
  sight = @latest else return
  if not sight.label.is_finished or @pictures.any(picture => picture.label == sight.label) {
    return
  }

  @orders.push(Order { sight, purpose: :shelve })
}

pub fn fill_orders(canvas: HTMLCanvasElement) {
  for order in replace(edit @orders, []) {
    sheet = scene.draw_with_sheet(canvas, order.sight.print)
    match order.purpose {
      :download => download(sheet, order.sight.label)
      :shelve => shelve(sheet, order.sight.label)
    }
  }
}

action download(sheet: Texture, label: Label) {
  overlap if running

  Files.download(await to_png(sheet, label.title))
}

// A plate that's unsealed may finish a second time, and then replaces its earlier picture.
action shelve(sheet: Texture, label: Label) {
  queue if running

  file = await to_png(sheet, label.title)
  @pictures.retain(picture => picture.label.plate_number != label.plate_number)
  @pictures.insert(0, Picture { label, file })
  if @pictures.size > shelf_size { @pictures.truncate(shelf_size) }
}

fn to_png(sheet: Texture, title: Text) -> File {
  pixels = await sheet.read()
  var bytes = List<u8>()
  for pixel in pixels { bytes.put_le32(pixel) }

  canvas = OffscreenCanvas(sheet.width, sheet.height)
  pen = canvas.get_context("2d") else panic("a new canvas has a pen")
  pen.put_image_data(ImageData(Uint8ClampedArray(bytes), sheet.width), 0, 0)
  File([await canvas.convert_to_blob(type: "image/png")], "{title}.png", type: "image/png")
}

pub view Shelf() {
  if @pictures.is_empty() { return }
  <fieldset class="shelf">
    <legend>"Finished prints"</legend>
    for picture in @pictures key picture.label.plate_number {
      <button
        aria-label="Save {picture.label.title}"
        data-tip="Save {picture.label.title}"
        on.click={Files.download(picture.file)}
      >
        <img file={picture.file} alt=""/>
      </button>
    }
  </fieldset>
}
