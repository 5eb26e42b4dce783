// The keyboard as one more pointer. The arrows move a ring over the plate, and Space is its button.
import page
import ./studio

// No real pointer has this id.
const id = -2

// These run from 0.0 to 1.0 over the canvas.
var across = 0.5
var down = 0.5

// A browser may not show that the canvas has the focus, if a click put it there.
var is_in_use = false

pub fn press(key: KeyEvent) {
  if key.ctrl or key.alt or key.meta { return }
  pixels = if key.shift { 2.0 } else { 10.0 }
  match key.key {
    "ArrowLeft" => move_by(-pixels, 0)
    "ArrowRight" => move_by(pixels, 0)
    "ArrowUp" => move_by(0, -pixels)
    "ArrowDown" => move_by(0, pixels)
    " " => if not key.repeat { studio.touch(pointer()) }
    else => return
  }

  @is_in_use = true
  key.prevent_default()
}

pub fn release(key: KeyEvent) {
  if key.key == " " { lift() }
}

pub fn lift() { studio.lift(pointer()) }

pub fn put_away() { @is_in_use = false }

fn move_by(x: F64, y: F64) {
  from = pointer()
  @across = ((from.x + x) / from.width).clamp(0, 1)
  @down = ((from.y + y) / from.height).clamp(0, 1)
  studio.drag(pointer())
}

fn pointer() -> PointerEvent {
  canvas = page.rect("canvas") else panic("the canvas has just had an event")
  (width, height) = (max(canvas.width, 1), max(canvas.height, 1))
  PointerEvent { id, x: @across * width, y: @down * height, width, height }
}

pub view Ring() {
  <div class="aim" class.in-use={@is_in_use}>
    <span style.left="{@across * 100}%" style.top="{@down * 100}%"></span>
    <p>"The arrows aim, finely with Shift. Space uses the tool, and drags it while it's held."</p>
  </div>
}
