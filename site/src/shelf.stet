// Pictures of prints: the one that's asked for now, and a shelf of the last few.
import browser
import graphics { Texture }
import router
import ./drawing/scene
import ./keeping/offers { Offer }
import ./keeping/ranking { Kept }
import ./labels { Label }
import ./session { Standing }
import ./snapshot { Snapshot }

// A print as it was on the screen.
data Sight { standing: Standing, print: Snapshot }

fn Sight.label(self) -> Label { @standing.shown.label() }

// A picture that has yet to arrive. It carries its print until then, since the plate may be changed
// meanwhile, and the GPU may be lost with all that it has drawn.
data Order { id: Int, print: Snapshot, purpose: Purpose, is_drawn: Bool = false }
type Purpose = download(Label) | shelve(Offer)

fn Order.label(self) -> Label {
  match @purpose {
    :download(label) => label
    :shelve(offer) => offer.label
  }
}

var latest: Sight? = none
var orders = List<Order>()
var orders_made = 0
var pictures = List<Kept<File>>()
var saved = List<Label>()

// Hears of each frame's print.
pub fn watch(take standing: Standing, take print: Snapshot) { @latest = Sight { standing, print } }

pub fn save_picture() {
  sight = @latest else return
  place_order(sight.print, :download(sight.label()))
}

pub fn wants(offer: Offer) -> Bool { ranking.wants(@pictures, offer) }

pub fn add_picture(take offer: Offer, take print: Snapshot) { place_order(print, :shelve(offer)) }

fn place_order(take print: Snapshot, take purpose: Purpose) {
  @orders.push(Order { id: @orders_made, print, purpose })
  @orders_made += 1
}

pub fn fill_orders(canvas: HTMLCanvasElement) {
  while @orders.find_where(order => not order.is_drawn) is some(k) {
    @orders[k].is_drawn = true
    deliver(
      @orders[k].id,
      scene.draw_with_sheet(canvas, @orders[k].print),
      @orders[k].label().title,
    )
  }
}

// This is for when the GPU has been lost.
pub fn start_orders_over() {
  deliver.stop()
  for edit order in @orders { order.is_drawn = false }
}

// They arrive in order, so a print that's saved and then shelved is ranked as saved.
action deliver(id: Int, sheet: Texture, title: Text) {
  queue if running

  picture = await to_png(sheet, title)
  k = @orders.find_where(order => order.id == id) else panic("an order stays until it's delivered")
  match @orders.remove(k).purpose {
    :download(label) => save(label, picture)
    :shelve(offer) => ranking.receive(edit @pictures, offer, picture, @saved)
  }
}

fn save(label: Label, picture: File) {
  Files.download(picture)
  @saved.push(label)
}

fn to_png(sheet: Texture, title: Text) -> File {
  pixels = await sheet.read()
  var bytes = List<u8>()
  for pixel in pixels { bytes.put_le32(pixel) }

  canvas = OffscreenCanvas(sheet.width, sheet.height)
  pen = canvas.get_context("2d") else panic("a new canvas has a pen")
  pen.put_image_data(ImageData(Uint8ClampedArray(bytes), sheet.width), 0, 0)
  File([await canvas.convert_to_blob(type: "image/png")], "{title}.png", type: "image/png")
}

fn is_unsaved_work(label: Label) -> Bool { label.is_unsaved_work(@saved) }

// A picture can't stand in for a set-up, so saving one makes no difference.
fn Sight.has_unsaved_work(self) -> Bool {
  @print.is_set_up or is_unsaved_work(@label()) or is_unsaved_work(@standing.end.label())
}

// Neither the plate nor the shelf outlasts the page.
task ask_before_leaving {
  run while @pictures.any(kept => is_unsaved_work(kept.label))
    or @orders.any(order => is_unsaved_work(order.label()))
    or (@latest is some(sight) and sight.has_unsaved_work())

  await router.ask_before_leaving("Leave without saving your prints?")
}

pub view Shelf() {
  if @pictures.is_empty() { return }
  <fieldset class="shelf">
    <legend>"Recent prints"</legend>
    for kept in @pictures key kept.label.ending() {
      <button
        aria-label="Save {kept.label.title}"
        data-tip="Save {kept.label.title}"
        on.click={save(kept.label, kept.picture)}
      >
        <img file={kept.picture} alt=""/>
      </button>
    }
  </fieldset>
}
