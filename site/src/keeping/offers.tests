// Generated sessions, in which the shelf is offered prints as studio.stet does it, and each picture
// takes any time to arrive.
import shading { vec2 }
import ../caption { Setting }
import ../film { Limits }
import ../layout { Layout }
import ../session { Session }
import ../tools { Dab, Tool }
import ./ranking { Kept }

const tiny = Setting { layout: Layout { width: 24, height: 14 }, syrup: :honey, seed: 1 }

type Place = Int where 0 <= it <= 3

type Event =
  | finish_own
  | finish_design
  | seal
  | unseal
  | pump
  | harden
  | scratch
  | wait
  | save
  | save_shelved(Place)
  | picture_arrives
  | undo
  | redo
  | slide_back

// A picture `is_harmless` unless its print has just finished, or is being moved on from.
data Pending { offer: Offer, is_harmless: Bool }

// `pumped_out` has each label that the pump has ended a print with.
unique type Page {
  session: Session,
  pending: List<Pending> = [],
  shelf: List<Kept<Int>> = [],
  saved: List<Label> = [],
  has_just_finished: Bool = false,
  pumped_out: List<Label> = [],
}

fn Page.shown(self) -> Label { @session.standing().shown.label() }

fn Page.offer(edit self, occasion: Occasion) {
  is_due = replace(edit @has_just_finished, false) or occasion == :moving_on
  made = @session.take_offer(occasion)
  expect (made is not none) == (@shown().is_finished or occasion == :moving_on)
  offer = made else return
  expect offer.label.is_same_ending(@shown()) and not (is_due and offer.needs_room)

  // An ending that only the studio has come to stays the studio's, when it's gone back to or from.
  endings = @pumped_out.filter(label => label.is_same_ending(offer.label))
  if occasion != :going_back and is_due or endings.all(label => label.is_own) {
    expect offer.label == @shown()
  } else if endings.all(label => not label.is_own) {
    expect offer.label == endings[0]
  }

  if ranking.wants(@shelf, offer) { @pending.push(Pending { offer, is_harmless: not is_due }) }
}

fn Page.receive(edit self) {
  if @pending.is_empty() { return }
  next = @pending.remove(0)
  before = @shelf.map(kept => kept.label)
  ranking.receive(edit @shelf, next.offer, 0, @saved)
  if not next.is_harmless { return }

  fits = before.size < 4 and not before.any(label => label.is_same_ending(next.offer.label))
  expect @shelf.map(kept => kept.label) == if fits { [next.offer.label] + before } else { before }
}

fn Page.move_on(edit self, setting: Setting) {
  @session.leave_plate()
  @arrive()
  @offer(:moving_on)
  @session.begin_plate(setting)
}

fn Page.arrive(edit self) {
  while @session.standing().is_working { @session.work() }
}

fn Page.use(edit self, tool: Tool) {
  before = @shown()
  for x in [6, 18] { _ = @session.touch(Dab { tool, at: vec2(F32(x), 6) }) }
  @session.lift()
  if @shown().is_finished != before.is_finished { @has_just_finished = @shown().is_finished }
}

fn Page.pump(edit self, steps: Int) {
  before = @shown()
  for _ in 0..steps { @session.step(true) }
  if @shown().is_finished and not before.is_finished {
    @has_just_finished = true
    @pumped_out.push(@shown())
  }
}

fn Page.take(edit self, event: Event) {
  if event is :undo | :redo | :slide_back { @offer(:going_back) }
  match event {
    :finish_own => {
      @move_on(tiny)
      for tool in [Tool.inject, :seal] { @use(tool) }
      expect @has_just_finished
    }
    :finish_design => {
      @move_on(Setting { ..tiny, design: :hoarfrost, is_own: false })
      @pump(300)
      expect @has_just_finished
    }
    :seal => @use(:seal)
    :unseal => @use(:unseal)
    :pump => @pump(10)
    :harden => @session.set_force(:hard)
    :scratch => @use(:etch)
    :wait => @offer(:waited)
    :save => @saved.push(@shown())
    :save_shelved(place) => if @shelf.get(place) is some(kept) { @saved.push(kept.label) }
    :picture_arrives => @receive()
    :undo => @session.undo()
    :redo => @session.redo()
    :slide_back => @session.seek(0)
  }

  @arrive()
}

// Begins with this many unsaved prints on the shelf, and ends by going back and forth.
fn go_through(prints: Int, events: [Event]) -> List<Label> {
  var page = Page { session: Session(tiny, Limits {}) }
  for _ in 0..prints {
    for event in [Event.finish_own, :wait, :picture_arrives] { page.take(event) }
  }

  for event in events + List.filled(4, :undo) + List.filled(4, :redo) + [:wait] { page.take(event) }
  while not page.pending.is_empty() { page.receive() }
  page.shelf.map(kept => kept.label)
}

type Prints = Int where 0 <= it <= 4
type Events = List<Event> where it.size <= 24

test "going back shelves a print that has just finished, and otherwise only fills a free place" (
  prints: Prints,
  events: Events,
) {
  set_time_limit(2m)
  _ = go_through(prints, events)
}

test "a print that a full shelf has refused gets no second chance from going back" {
  shelf = go_through(4, [:finish_own, :save, :wait, :picture_arrives, :save_shelved(3)])
  expect shelf.map(label => label.plate_number) == [4, 3, 2, 1]
}

test "a design that's made yours as it finishes is shelved as yours only if it's left alone" {
  (event, title) = each((Event.wait, "Your own print"), (:undo, "Hoarfrost"))
  expect go_through(0, [:finish_design, :harden, event]).map(label => label.title) == [title]
}

test "a finished design that you unseal and finish again is yours" {
  layout = Layout { width: 100, height: 60 }
  var page = Page {
    session: Session(Setting { ..tiny, layout, design: :thicket, is_own: false }, Limits {}),
  }

  page.pump(1800)
  for x in 0..=100 by 20 {
    _ = page.session.touch(Dab { tool: :unseal, at: vec2(F32(x), 60) })
  }

  page.pump(1800)
  expect page.pumped_out.map(label => label.is_own) == [false, true]
  expect page.session.take_offer(:going_back)?.label.title == "Your own print"
}
