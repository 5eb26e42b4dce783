// The pointers that are down on the plate, and the dabs that they make.
import browser
import shading { Vec2, vec2 }
import widgets/toasts
import ./drawing/scene
import ./inks { Ink }
import ./layout { Layout }
import ./session { Session }
import ./tools { Dab, Tool }

pub type Gesture =
  | land(PointerEvent, Tool, Ink)
  | drag(PointerEvent)
  | lift(id: Int)
  | dab_somewhere(Tool, Ink)

// The latest dab of each pointer that's down.
var down = Map<Int, Dab>()

pub fn follow(edit session: Session, gesture: Gesture) {
  layout = session.standing().shown.setting.layout
  match gesture {
    :land(event, tool, ink) => {
      dab = Dab { tool, at: place_of(event, layout), ink }
      @down[event.id] = dab
      apply(edit session, dab)
    }
    :drag(event) => {
      last = @down.get(event.id) else return
      for dab in last.trail_to(place_of(event, layout)) {
        @down[event.id] = dab
        apply(edit session, dab)
      }
    }
    :lift(id) => _ = @down.swap_remove(id)
    :dab_somewhere(tool, ink) => {
      cell = Random.below(layout.cell_count())
      apply(edit session, Dab { tool, at: layout.center_of(cell), ink })
    }
  }

  if @down.is_empty() { session.lift() }
}

// A thumb goes on pressing for as long as it's down.
pub fn keep_pressing(edit session: Session) {
  for _, dab in @down {
    if dab.tool == :press { _ = session.touch(dab) }
  }
}

// A pointer that's still down does nothing more until it lands again.
pub fn lift_all(edit session: Session) {
  @down.clear()
  session.lift()
}

fn place_of(event: PointerEvent, layout: Layout) -> Vec2 {
  window = vec2(F32(event.width), F32(event.height)).max(vec2(1, 1))
  camera = scene.camera_for(layout, window)
  camera.top_left + vec2(F32(event.x), F32(event.y)) / window * camera.size
}

fn apply(edit session: Session, dab: Dab) {
  match session.touch(dab) {
    :only_water => explain_refusal("There's only water there.")
    :no_way_out => explain_refusal("No syrup there has a way out, so there's no room for water.")
    :changed | :unchanged => {}
  }
}

// A drag may be refused many times, and one notice is enough.
action explain_refusal(reason: Text) {
  skip if running for reason

  toasts.show(reason, duration: 4s)
  await sleep(4s)
}
