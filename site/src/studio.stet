// What the person has chosen, and what they've asked for. app.stet owns the session, and lends it
// to `serve` and `step`.
import browser
import shading { Vec2, vec2 }
import widgets/toasts
import ./caption { Caption, Setting }
import ./designs { Design }
import ./drawing/scene
import ./film { Limits }
import ./flow/etchings { Etching }
import ./flow/forces { Force }
import ./flow/syrups { Syrup }
import ./inks { Ink }
import ./keeping/leaving
import ./keeping/offers { Occasion }
import ./keeping/orders
import ./keeping/shelf
import ./layout { Layout }
import ./session { Session, Standing }
import ./tools { Dab, Tool }

pub var tool = Tool.inject
pub var ink = Ink.madder
pub var is_paused = false

// This is none until the canvas has been measured for the first plate.
pub var standing: Standing? = none
var has_stepped = false

pub live syrup = @standing?.shown.setting.syrup
pub live etching = @standing?.shown.setting.etching
pub live force = @standing?.shown.setting.force

// There's nothing to report if the browser has never had a GPU.
pub live report: Standing? = if @has_stepped { @standing } else { none }

// A design's first steps are hurried, so that there's soon something to see.
var steps_to_hurry = 0

// The latest dab of each pointer that's down.
var hands = Map<Int, Dab>()

type Request =
  | land(PointerEvent, Tool, Ink)
  | drag(PointerEvent)
  | lift(id: Int)
  | dab_somewhere(Tool, Ink)
  | etch(Etching)
  | polish
  | force(Force)
  | fresh_plate(Syrup)
  | next_design(is_act: Bool)
  | begin(Setting)
  | toggle_pump
  | save
  | shelve
  | undo
  | redo
  | seek(second: Size)

// The rest can be done while the session is still on its way to a moment.
fn Request.needs_print(self) -> Bool {
  self is :land(..) | :dab_somewhere(..) | :etch(_) | :polish | :force(_) | :begin(_) | :save
}

var waiting = Deque<Request>()
pub live has_requests = not @waiting.is_empty()

// ## Choices

pub fn choose_tool(choice: Tool) { @tool = choice }

pub fn choose_ink(choice: Ink) { (@ink, @tool) = (choice, :inject) }

pub fn choose_syrup(choice: Syrup) { @waiting.push_back(:fresh_plate(choice)) }

pub fn choose_etching(choice: Etching) { @waiting.push_back(:etch(choice)) }

pub fn polish() { @waiting.push_back(:polish) }

pub fn choose_force(choice: Force) { @waiting.push_back(:force(choice)) }

pub fn show_next_design() { @waiting.push_back(:next_design(is_act: true)) }

// A person's own print stays for as long as they like.
task move_on {
  run while not @is_paused
    and @standing is some(now)
    and now.shown.is_finished()
    and not now.shown.setting.is_own

  await sleep(8s)
  @waiting.push_back(:next_design(is_act: false))
}

// The wait lets the last dents go.
task shelve_when_finished {
  run while @standing is some(now) and now.shown.is_finished() and not now.is_working
  restart on @standing?.shown.plate_number, @standing?.shown.fingerprint

  await sleep(3s)
  @waiting.push_back(:shelve)
}

pub fn toggle_pump() { @waiting.push_back(:toggle_pump) }

pub fn save_picture() { @waiting.push_back(:save) }

pub fn undo() { @waiting.push_back(:undo) }

pub fn redo() { @waiting.push_back(:redo) }

pub fn seek(second: Size) { @waiting.push_back(:seek(second)) }

// ## Hands

pub fn touch(event: PointerEvent) {
  if event.button == 0 { @waiting.push_back(:land(event, @tool, @ink)) }
}

pub fn drag(event: PointerEvent) { @waiting.push_back(:drag(event)) }

pub fn lift(event: PointerEvent) { @waiting.push_back(:lift(event.id)) }

pub fn dab_somewhere() { @waiting.push_back(:dab_somewhere(@tool, @ink)) }

fn place_of(event: PointerEvent, layout: Layout) -> Vec2 {
  window = vec2(F32(event.width), F32(event.height)).max(vec2(1, 1))
  camera = scene.camera_for(layout, window)
  camera.top_left + vec2(F32(event.x), F32(event.y)) / window * camera.size
}

// ## The session

pub fn open(canvas: HTMLCanvasElement) -> Session {
  @steps_to_hurry = 60
  Session(setting_of(:corals, canvas), Limits {})
}

fn setting_of(design: Design, canvas: HTMLCanvasElement) -> Setting {
  Setting {
    layout: scene.layout_for(vec2(F32(canvas.client_width), F32(canvas.client_height))),
    syrup: design.syrup,
    seed: u32(Random.below(1_000_000)),
    etching: design.etching,
    design,
    is_own: false,
  }
}

// Does what has been asked for, in order, as far as it can without waiting.
pub fn serve(edit session: Session, canvas: HTMLCanvasElement) {
  while @waiting.pop_front() is some(request) {
    if request.needs_print() and session.standing().is_working {
      @waiting.push_front(request)
      break
    }

    perform(edit session, request, canvas)
  }

  @standing = session.standing()
}

fn perform(edit session: Session, request: Request, canvas: HTMLCanvasElement) {
  setting = session.standing().shown.setting
  match request {
    :land(event, tool, ink) => {
      dab = Dab { tool, at: place_of(event, setting.layout), ink }
      @hands[event.id] = dab
      apply(edit session, dab)
    }
    :drag(event) => {
      last = @hands.get(event.id) else return
      for dab in last.trail_to(place_of(event, setting.layout)) {
        @hands[event.id] = dab
        apply(edit session, dab)
      }
    }
    :lift(id) => _ = @hands.swap_remove(id)
    :dab_somewhere(tool, ink) => {
      cell = Random.below(setting.layout.cell_count())
      apply(edit session, Dab { tool, at: setting.layout.center_of(cell), ink })
    }
    :etch(etching) => session.etch(etching)
    :polish => session.polish()
    :force(force) => session.set_force(force)
    :fresh_plate(syrup) => {
      session.leave_plate()
      fitted = setting_of(setting.design, canvas)
      @waiting.push_front(:begin(Setting {
        ..fitted,
        syrup,
        etching: setting.etching,
        force: setting.force,
        is_own: true,
      }))
    }
    :next_design(is_act) => {
      if is_act { session.leave_plate() }
      @is_paused = false
      @waiting.push_front(:begin(setting_of(setting.design.next(), canvas)))
    }
    :begin(next) => {
      offer_print(edit session, :moving_on)

      // Nothing that was under way on the old plate may reach the new one.
      @hands.clear()
      @steps_to_hurry = if next.is_own { 0 } else { 60 }
      session.begin_plate(next)
    }
    :toggle_pump => @is_paused = not @is_paused
    :save => save_print(session)
    :shelve => offer_print(edit session, :waited)
    :undo => if session.standing().can_undo {
      stop_everything(edit session)
      session.undo()
    }
    :redo => if session.standing().can_redo {
      stop_everything(edit session)
      session.redo()
    }
    :seek(second) => {
      stop_everything(edit session)
      session.seek(second)
    }
  }

  if @hands.is_empty() { session.lift() }
}

// This comes before going back. A print that has only just finished may not be on the shelf yet.
fn stop_everything(edit session: Session) {
  (@is_paused, @steps_to_hurry) = (true, 0)
  @hands.clear()
  offer_print(edit session, :going_back)
}

fn save_print(session: Session) {
  orders.place(session.snapshot(), :download(session.standing().shown.label()))

  // With no GPU there are no frames to do this, and leaving has to ask about a set-up even so.
  leaving.note_plate(session)
}

fn offer_print(edit session: Session, occasion: Occasion) {
  offer = session.take_offer(occasion) else return
  if shelf.wants(offer) { orders.place(session.picture(), :shelve(offer)) }
}

pub fn step(edit session: Session) {
  // A thumb goes on pressing for as long as it's down.
  for _, dab in @hands {
    if dab.tool == :press { _ = session.touch(dab) }
  }

  if @steps_to_hurry > 0 and not @is_paused {
    @steps_to_hurry -= 1
    session.step(true)
  }

  session.step(not @is_paused)
  (@standing, @has_stepped) = (session.standing(), true)
}

fn apply(edit session: Session, dab: Dab) {
  match session.touch(dab) {
    :only_water => explain_refusal("There's only water there.")
    :no_way_out => explain_refusal("No syrup there has a way out, so there's no room for water.")
    :changed | :unchanged => {}
  }
}

// A drag may be refused many times, and one notice is enough.
action explain_refusal(reason: Text) {
  skip if running for reason

  toasts.show(reason, duration: 4s)
  await sleep(4s)
}
