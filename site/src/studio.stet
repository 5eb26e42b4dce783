// What the person has chosen, and what they've asked for. app.stet owns the session, and lends it
// to `serve` and `step`.
import browser
import shading { vec2 }
import ./caption { Caption, Setting }
import ./designs { Design }
import ./drawing/scene
import ./film { Limits }
import ./flow/patterns { Pattern }
import ./flow/forces { Force }
import ./flow/syrups { Syrup }
import ./hands { Gesture }
import ./inks { Ink }
import ./keeping/leaving
import ./keeping/offers { Occasion }
import ./keeping/orders
import ./keeping/shelf
import ./session { Session, Standing }
import ./tools { Tool }

pub var tool = Tool.inject
pub var ink = Ink.madder
pub var is_paused = false

// This is none until the canvas has been measured for the first plate.
pub var standing: Standing? = none
var has_stepped = false

pub live syrup = @standing?.shown.setting.syrup
pub live pattern = @standing?.shown.setting.pattern
pub live force = @standing?.shown.setting.force

// There's nothing to report if the browser has never had a GPU.
pub live report: Standing? = if @has_stepped { @standing } else { none }

// A design's first steps are hurried, so that there's soon something to see.
const hurried_steps = 60
var steps_to_hurry = 0

type WayBack = undo | redo | seek(second: Size)

type Request =
  | hand(Gesture)
  | pattern(Pattern)
  | polish
  | force(Force)
  | fresh_plate(Syrup)
  | next_design(is_act: Bool)
  | begin(Setting)
  | toggle_pump
  | save
  | shelve
  | go_back(WayBack)

// The rest can be done while the session is still on its way to a moment.
fn Request.needs_print(self) -> Bool {
  self is :hand(:land(..) | :dab_somewhere(..))
    | :pattern(_)
    | :polish
    | :force(_)
    | :begin(_)
    | :save
}

var waiting = Deque<Request>()
pub live has_requests = not @waiting.is_empty()

// ## Choices

pub fn choose_tool(choice: Tool) { @tool = choice }

pub fn choose_ink(choice: Ink) { (@ink, @tool) = (choice, :inject) }

pub fn choose_syrup(choice: Syrup) { @waiting.push_back(:fresh_plate(choice)) }

pub fn choose_pattern(choice: Pattern) { @waiting.push_back(:pattern(choice)) }

pub fn polish() { @waiting.push_back(:polish) }

pub fn choose_force(choice: Force) { @waiting.push_back(:force(choice)) }

pub fn show_next_design() { @waiting.push_back(:next_design(is_act: true)) }

// A person's own print stays for as long as they like.
task move_on {
  run while not @is_paused
    and @standing is some(now)
    and now.shown.is_finished()
    and not now.shown.setting.is_own

  await sleep(8s)
  @waiting.push_back(:next_design(is_act: false))
}

// The wait lets the last dents go.
task shelve_when_finished {
  run while @standing is some(now) and now.shown.is_finished() and not now.is_working
  restart on @standing?.shown.plate_number, @standing?.shown.fingerprint

  await sleep(3s)
  @waiting.push_back(:shelve)
}

pub fn toggle_pump() { @waiting.push_back(:toggle_pump) }

pub fn save_picture() { @waiting.push_back(:save) }

pub fn undo() { @waiting.push_back(:go_back(:undo)) }

pub fn redo() { @waiting.push_back(:go_back(:redo)) }

pub fn seek(second: Size) { @waiting.push_back(:go_back(:seek(second))) }

// ## Hands

pub fn touch(event: PointerEvent) {
  if event.button == 0 { @waiting.push_back(:hand(:land(event, @tool, @ink))) }
}

pub fn drag(event: PointerEvent) { @waiting.push_back(:hand(:drag(event))) }

pub fn lift(event: PointerEvent) { @waiting.push_back(:hand(:lift(event.id))) }

pub fn dab_somewhere() { @waiting.push_back(:hand(:dab_somewhere(@tool, @ink))) }

// ## The session

pub fn open(canvas: HTMLCanvasElement) -> Session {
  @steps_to_hurry = hurried_steps
  Session(setting_of(:corals, canvas), Limits {})
}

// Does what has been asked for, in order, as far as it can without waiting.
pub fn serve(edit session: Session, canvas: HTMLCanvasElement) {
  while @waiting.pop_front() is some(request) {
    if request.needs_print() and session.standing().is_working {
      @waiting.push_front(request)
      break
    }

    perform(edit session, request, canvas)
  }

  @standing = session.standing()
}

fn perform(edit session: Session, request: Request, canvas: HTMLCanvasElement) {
  match request {
    :hand(gesture) => hands.follow(edit session, gesture)
    :pattern(pattern) => session.set_pattern(pattern)
    :polish => session.polish()
    :force(force) => session.set_force(force)
    :fresh_plate(syrup) => leave_for_fresh_plate(edit session, syrup, canvas)
    :next_design(is_act) => leave_for_next_design(edit session, is_act, canvas)
    :begin(next) => begin_plate(edit session, next)
    :toggle_pump => @is_paused = not @is_paused
    :save => save_print(session)
    :shelve => offer_print(edit session, :waited)
    :go_back(way) => go_back(edit session, way)
  }
}

pub fn step(edit session: Session) {
  hands.keep_pressing(edit session)
  if @steps_to_hurry > 0 and not @is_paused {
    @steps_to_hurry -= 1
    session.step(true)
  }

  session.step(not @is_paused)
  (@standing, @has_stepped) = (session.standing(), true)
}

// ## Changing plates

// It takes two requests to change plates. Leaving one may start a replay to the slider's end, and
// `:begin` waits for that, since it offers that print to the shelf.
fn leave_for_fresh_plate(edit session: Session, syrup: Syrup, canvas: HTMLCanvasElement) {
  shown = session.standing().shown.setting
  session.leave_plate()
  @waiting.push_front(:begin(Setting {
    ..setting_of(shown.design, canvas),
    syrup,
    pattern: shown.pattern,
    force: shown.force,
    is_own: true,
  }))
}

fn leave_for_next_design(edit session: Session, is_act: Bool, canvas: HTMLCanvasElement) {
  design = session.standing().shown.setting.design.next()
  if is_act { session.leave_plate() }
  @is_paused = false
  @waiting.push_front(:begin(setting_of(design, canvas)))
}

fn begin_plate(edit session: Session, next: Setting) {
  offer_print(edit session, :moving_on)

  // Nothing that was under way on the old plate may reach the new one.
  hands.lift_all(edit session)
  @steps_to_hurry = if next.is_own { 0 } else { hurried_steps }
  session.begin_plate(next)
}

fn setting_of(design: Design, canvas: HTMLCanvasElement) -> Setting {
  Setting {
    layout: scene.layout_for(vec2(F32(canvas.client_width), F32(canvas.client_height))),
    syrup: design.syrup,
    seed: u32(Random.below(1_000_000)),
    pattern: design.pattern,
    design,
    is_own: false,
  }
}

// ## Going back

fn go_back(edit session: Session, way: WayBack) {
  if way == :undo and not session.standing().can_undo { return }
  if way == :redo and not session.standing().can_redo { return }

  // A print that has only just finished may not be on the shelf yet.
  offer_print(edit session, :going_back)
  match way {
    :undo => session.undo()
    :redo => session.redo()
    :seek(second) => session.seek(second)
  }

  stop_everything(edit session)
}

fn stop_everything(edit session: Session) {
  (@is_paused, @steps_to_hurry) = (true, 0)
  hands.lift_all(edit session)
}

// ## Pictures

fn save_print(session: Session) {
  orders.place(session.snapshot(), :download(session.standing().shown.label()))

  // With no GPU there are no frames to do this, and leaving has to ask about a set-up even so.
  leaving.note_plate(session)
}

fn offer_print(edit session: Session, occasion: Occasion) {
  offer = session.take_offer(occasion) else return
  if shelf.wants(offer) { orders.place(session.picture(), :shelve(offer)) }
}
