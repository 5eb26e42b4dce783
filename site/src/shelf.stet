// Pictures of prints: the one that's asked for now, and a shelf of the last few.
import browser
import graphics { Texture }
import router
import ./drawing/scene
import ./labels { Label, Labeled, Offer }
import ./session { Standing }
import ./snapshot { Snapshot }

// A print as it was on the screen.
data Sight { standing: Standing, print: Snapshot }

fn Sight.label(self) -> Label { @standing.shown.label() }

// A picture that has yet to be drawn. It carries its print, since the plate may have been changed
// by the time that there's a frame and a GPU to draw with.
data Order { print: Snapshot, purpose: Purpose }
type Purpose = download(Label) | shelve(Offer)

var latest: Sight? = none
var orders = List<Order>()
var pictures = List<Labeled<File>>()
var saved = List<Label>()

// Hears of each frame's print.
pub fn watch(take standing: Standing, take print: Snapshot) { @latest = Sight { standing, print } }

pub fn save_picture() {
  sight = @latest else return
  @orders.push(Order { print: sight.print, purpose: :download(sight.label()) })
}

pub fn wants(offer: Offer) -> Bool { labels.wants(@pictures, offer) }

pub fn add_picture(take offer: Offer, take print: Snapshot) {
  @orders.push(Order { print, purpose: :shelve(offer) })
}

pub fn fill_orders(canvas: HTMLCanvasElement) {
  for order in replace(edit @orders, []) {
    sheet = scene.draw_with_sheet(canvas, order.print)
    match order.purpose {
      :download(label) => download(sheet, label)
      :shelve(offer) => shelve(sheet, offer)
    }
  }
}

action download(sheet: Texture, label: Label) {
  overlap if running

  save(Labeled { label, picture: await to_png(sheet, label.title) })
}

fn save(file: Labeled<File>) {
  Files.download(file.picture)
  @saved.push(file.label)
}

action shelve(sheet: Texture, offer: Offer) {
  queue if running

  picture = await to_png(sheet, offer.label.title)
  labels.receive(edit @pictures, offer, picture, @saved)
}

fn to_png(sheet: Texture, title: Text) -> File {
  pixels = await sheet.read()
  var bytes = List<u8>()
  for pixel in pixels { bytes.put_le32(pixel) }

  canvas = OffscreenCanvas(sheet.width, sheet.height)
  pen = canvas.get_context("2d") else panic("a new canvas has a pen")
  pen.put_image_data(ImageData(Uint8ClampedArray(bytes), sheet.width), 0, 0)
  File([await canvas.convert_to_blob(type: "image/png")], "{title}.png", type: "image/png")
}

fn is_unsaved_work(label: Label) -> Bool { label.is_unsaved_work(@saved) }

// A picture can't stand in for a set-up, so saving one makes no difference.
fn Sight.has_unsaved_work(self) -> Bool {
  @print.is_set_up or is_unsaved_work(@label()) or is_unsaved_work(@standing.end.label())
}

// Neither the plate nor the shelf outlasts the page.
task ask_before_leaving {
  run while @pictures.any(kept => is_unsaved_work(kept.label))
    or (@latest is some(sight) and sight.has_unsaved_work())

  await router.ask_before_leaving("Leave without saving your prints?")
}

pub view Shelf() {
  if @pictures.is_empty() { return }
  <fieldset class="shelf">
    <legend>"Recent prints"</legend>
    for kept in @pictures key kept.label.ending() {
      <button
        aria-label="Save {kept.label.title}"
        data-tip="Save {kept.label.title}"
        on.click={save(kept)}
      >
        <img file={kept.picture} alt=""/>
      </button>
    }
  </fieldset>
}
