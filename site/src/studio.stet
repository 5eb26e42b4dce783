// What the person has chosen, and what their hands are doing. app.stet owns the print, and lends it
// to `step`.
import shading { Vec2, vec2 }
import widgets/toasts
import ./designs { Design }
import ./drawing/scene
import ./flow/etchings { Etching }
import ./flow/syrups { Syrup }
import ./inks { Ink }
import ./labels { Label }
import ./layout { Layout }
import ./print { Print }
import ./tally { Tally }
import ./tools { Dab, Tool }

pub var tool = Tool.inject
pub var ink = Ink.madder
pub var syrup = Syrup.honey
pub var etching = Etching.smooth
pub var is_paused = false
pub var figures: Tally? = none

// The studio is making its `design` unless the person has taken over.
pub var design = Design.corals
pub var is_taken_over = false

pub live title: Text = if @is_taken_over { "Your own print" } else { @design.title }
live is_finished = @figures is some(now) and now.is_stopped() and now.injected > 0

pub live label = Label {
  plate_number: @plate_number,
  injected: @figures?.injected else 0,
  title: @title,
  is_own: @is_taken_over,
  is_finished: @is_finished,
}

// A design's first steps are hurried, so that there's soon something to see.
var steps_to_hurry = 0

// The print starts over whenever this changes.
pub var plate_number = 0
var plate_layout: Layout? = none
var needs_etching = false
var needs_polishing = false

// The latest dab of each pointer that's down, and the dabs that wait for the next step.
var hands = Map<Int, Dab>()
var waiting = List<Dab>()

// ## Choices

pub fn choose_tool(choice: Tool) { @tool = choice }

pub fn choose_ink(choice: Ink) { (@ink, @tool) = (choice, :inject) }

pub fn choose_syrup(choice: Syrup) {
  (@syrup, @is_taken_over) = (choice, true)
  change_plate()
}

pub fn choose_etching(choice: Etching) {
  @etching = choice
  (@needs_etching, @is_taken_over) = (true, true)
}

// A design has no scratches, so this doesn't take one over.
pub fn polish() {
  @waiting.retain(dab => dab.tool != :etch)
  @needs_polishing = true
}

pub fn show_next_design() {
  @design = @design.next()
  (@is_taken_over, @is_paused) = (false, false)
  change_plate()
}

// The new print begins a frame later, and nothing that was under way on the old one may reach it.
fn change_plate() {
  @hands.clear()
  @waiting.clear()
  @plate_number += 1
}

// A person's own print stays for as long as they like.
task move_on {
  run while not @is_taken_over and not @is_paused and @is_finished

  await sleep(8s)
  show_next_design()
}

pub fn toggle_pump() { @is_paused = not @is_paused }

// ## Hands

pub fn touch(event: PointerEvent) {
  if event.button != 0 { return }
  dab = Dab { tool: @tool, at: place_of(event) else return, ink: @ink }
  @is_taken_over = true
  @hands[event.id] = dab
  @waiting.push(dab)
}

pub fn drag(event: PointerEvent) {
  last = @hands.get(event.id) else return
  for dab in last.trail_to(place_of(event) else return) {
    @hands[event.id] = dab
    @waiting.push(dab)
  }
}

pub fn lift(event: PointerEvent) { _ = @hands.swap_remove(event.id) }

pub fn dab_somewhere() {
  fitted = @plate_layout else return
  @is_taken_over = true
  @waiting.push(Dab {
    tool: @tool,
    at: fitted.center_of(Random.below(fitted.cell_count())),
    ink: @ink,
  })
}

fn place_of(event: PointerEvent) -> Vec2? {
  window = vec2(F32(event.width), F32(event.height)).max(vec2(1, 1))
  camera = scene.camera_for(try @plate_layout, window)
  camera.top_left + vec2(F32(event.x), F32(event.y)) / window * camera.size
}

// ## The print

pub fn begin_print(window: Vec2) -> Print {
  fitted = scene.layout_for(window)
  @plate_layout = fitted
  @needs_etching = true
  @steps_to_hurry = if @is_taken_over { 0 } else { 60 }
  if not @is_taken_over {
    (@syrup, @etching) = (@design.syrup, @design.etching)
    @waiting = @design.dabs(fitted.size())
  }

  Print(fitted, @syrup, u32(Random.below(1_000_000)))
}

pub fn step(edit print: Print) {
  if replace(edit @needs_etching, false) { print.etch(@etching) }
  if replace(edit @needs_polishing, false) { print.polish() }
  for dab in replace(edit @waiting, []) { apply(edit print, dab) }

  // A thumb goes on pressing for as long as it's down.
  for _, dab in @hands {
    if dab.tool == :press { _ = print.apply(dab) }
  }

  if @steps_to_hurry > 0 and not @is_paused {
    @steps_to_hurry -= 1
    print.step()
  }

  print.step(is_pumping: not @is_paused)
  @figures = print.tally()
}

fn apply(edit print: Print, dab: Dab) {
  match print.apply(dab) {
    :only_water => explain_refusal("There's only water there.")
    :no_way_out => explain_refusal("No syrup there has a way out, so there's no room for water.")
    :changed | :unchanged => {}
  }
}

// A drag may be refused many times, and one notice is enough.
action explain_refusal(reason: Text) {
  skip if running for reason

  toasts.show(reason, duration: 4s)
  await sleep(4s)
}
