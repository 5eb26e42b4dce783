// The queue of pictures to be taken, for Save or for the shelf.
import browser
import graphics { Texture }
import ../drawing/scene
import ../labels { Label }
import ../snapshot { Snapshot }
import ./offers { Offer }
import ./png { to_png }
import ./saves
import ./shelf

// A picture that has yet to arrive. It carries its print until then, since the plate may be changed
// meanwhile, and the GPU may be lost with all that it has drawn.
data Order { id: Int, print: Snapshot, purpose: Purpose, is_drawn: Bool = false }
pub type Purpose = download(Label) | shelve(Offer)

fn Order.label(self) -> Label {
  match @purpose {
    :download(label) => label
    :shelve(offer) => offer.label
  }
}

var orders = List<Order>()
var orders_made = 0

pub live has_unsaved_work = @orders.any(order => order.label().is_unsaved_work(saves.saved))

pub fn place(take print: Snapshot, take purpose: Purpose) {
  @orders.push(Order { id: @orders_made, print, purpose })
  @orders_made += 1
}

pub fn fill(canvas: HTMLCanvasElement) {
  while @orders.find_where(order => not order.is_drawn) is some(k) {
    @orders[k].is_drawn = true
    deliver(
      @orders[k].id,
      scene.draw_with_sheet(canvas, @orders[k].print),
      @orders[k].label().title,
    )
  }
}

// This is for when the GPU has been lost.
pub fn start_over() {
  deliver.stop()
  for edit order in @orders { order.is_drawn = false }
}

// They arrive in order, so a print that's saved and then shelved is ranked as saved.
action deliver(id: Int, sheet: Texture, title: Text) {
  queue if running

  picture = await to_png(sheet, title)
  k = @orders.find_where(order => order.id == id) else panic("an order stays until it's delivered")
  match @orders.remove(k).purpose {
    :download(label) => saves.save(label, picture)
    :shelve(offer) => shelf.receive(offer, picture)
  }
}
