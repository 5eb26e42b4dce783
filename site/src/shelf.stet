// Pictures of prints: the one that's asked for now, and a shelf of the last few.
import browser
import graphics { Texture }
import router
import ./drawing/scene
import ./labels { Label, Labeled }
import ./session { Standing }
import ./snapshot { Snapshot }

// A print as it was on the screen.
data Sight { standing: Standing, print: Snapshot }

fn Sight.label(self) -> Label { @standing.shown.label() }

// A picture that has yet to be drawn. It carries its print, since the plate may have been changed
// by the time that there's a frame and a GPU to draw with.
data Order { sight: Sight, purpose: Purpose }
type Purpose = download | shelve

var latest: Sight? = none
var orders = List<Order>()
var pictures = List<Labeled<File>>()
var saved = List<Label>()

// Hears of each frame's print.
pub fn watch(take standing: Standing, take print: Snapshot) { @latest = Sight { standing, print } }

pub fn save_picture() {
  @orders.push(Order { sight: @latest else return, purpose: :download })
}

// The wait lets the last islands set.
task shelve_when_finished {
  run while @latest?.label().is_finished == true
  restart on @latest?.standing.shown.fingerprint

  await sleep(3s)
  shelve_if_finished()
}

// Merely going back to a finished print mustn't push another off the shelf.
pub fn shelve_if_finished() {
  sight = @latest else return
  if sight.standing.is_revisited and labels.is_full(@pictures) { return }
  if sight.label().is_finished { shelve_latest() }
}

pub fn shelve_latest() {
  sight = @latest else return
  if sight.label().worth([]) == 0 or labels.has(@pictures, sight.label()) { return }

  @orders.push(Order { sight, purpose: :shelve })
}

pub fn fill_orders(canvas: HTMLCanvasElement) {
  for order in replace(edit @orders, []) {
    sheet = scene.draw_with_sheet(canvas, order.sight.print)
    match order.purpose {
      :download => download(sheet, order.sight.label())
      :shelve => shelve(sheet, order.sight.label(), order.sight.standing.attempt)
    }
  }
}

action download(sheet: Texture, label: Label) {
  overlap if running

  save(Labeled { label, picture: await to_png(sheet, label.title) })
}

fn save(file: Labeled<File>) {
  Files.download(file.picture)
  @saved.push(file.label)
}

action shelve(sheet: Texture, label: Label, attempt: Int) {
  queue if running

  picture = await to_png(sheet, label.title)
  labels.put_on(edit @pictures, Labeled { label, attempt, picture }, @saved)
}

fn to_png(sheet: Texture, title: Text) -> File {
  pixels = await sheet.read()
  var bytes = List<u8>()
  for pixel in pixels { bytes.put_le32(pixel) }

  canvas = OffscreenCanvas(sheet.width, sheet.height)
  pen = canvas.get_context("2d") else panic("a new canvas has a pen")
  pen.put_image_data(ImageData(Uint8ClampedArray(bytes), sheet.width), 0, 0)
  File([await canvas.convert_to_blob(type: "image/png")], "{title}.png", type: "image/png")
}

fn is_unsaved_work(label: Label) -> Bool { label.is_unsaved_work(@saved) }

// A picture can't stand in for a set-up, so saving one makes no difference.
fn Sight.has_unsaved_work(self) -> Bool {
  @print.is_set_up or is_unsaved_work(@label()) or is_unsaved_work(@standing.end.label())
}

// Neither the plate nor the shelf outlasts the page.
task ask_before_leaving {
  run while @pictures.any(kept => is_unsaved_work(kept.label))
    or (@latest is some(sight) and sight.has_unsaved_work())

  await router.ask_before_leaving("Leave without saving your prints?")
}

pub view Shelf() {
  if @pictures.is_empty() { return }
  <fieldset class="shelf">
    <legend>"Recent prints"</legend>
    for kept in @pictures key (kept.label.plate_number, kept.attempt, kept.label.worth([])) {
      <button
        aria-label="Save {kept.label.title}"
        data-tip="Save {kept.label.title}"
        on.click={save(kept)}
      >
        <img file={kept.picture} alt=""/>
      </button>
    }
  </fieldset>
}
