import shading { vec2 }
import ./designs { Design }
import ./flow/syrups { Syrup }
import ./inks { Ink }
import ./labels { Label }
import ./layout { Layout }
import ./tools { Tool }

// A drop at one end takes about ten seconds to cross it.
const strip = Layout { width: 60, height: 12 }
const honey = Setting { layout: strip, syrup: :honey, seed: 1 }

fn arrive(edit session: Session) {
  while session.standing().is_working { session.work() }
}

// ## A plain model, which keeps a whole copy of every moment

data Copied { print: Print, setting: Setting }

// The `stops` are the plate just before the pump went on from each whole second.
data Bench { shown: Copied, stops: List<Frozen<Copied>> = [], later: Copied? = none }

// `landing` is where the touch that's under way began, until it has changed something.
type Model {
  bench: Bench,
  undos: List<Bench> = [],
  redos: List<(Bench, Bench)> = [],
  is_touching: Bool = false,
  landing: Bench? = none,
}

fn new_bench(setting: Setting) -> Bench {
  var print = Print(setting.layout, setting.syrup, setting.seed)
  print.set_pattern(setting.pattern)
  print.set_force(setting.force)
  if not setting.is_own {
    for dab in setting.design.dabs(setting.layout.size()) { _ = print.apply(dab) }
  }

  Bench { shown: Copied { print, setting } }
}

fn Model.act(edit self, before: Bench) {
  @undos.push(before)
  if @undos.size > 30 { _ = @undos.remove(0) }
  @redos = []
  @bench.later = none
  @bench.stops.retain(stop => stop.print.strokes < @bench.shown.print.strokes)
  if @landing.take() is not none { @is_touching = false }
}

fn Model.lift(edit self) { (@is_touching, @landing) = (false, none) }

fn Model.touch(edit self, dab: Dab) {
  if not @is_touching { (@is_touching, @landing) = (true, @bench) }
  @bench.shown.setting.is_own = true
  before = copy @bench.shown.print
  _ = @bench.shown.print.apply(dab)
  if @bench.shown.print != before and @landing.take() is some(landing) { @act(landing) }
}

fn Model.step(edit self, is_pumping: Bool) {
  if @bench.later is not none {
    if not is_pumping { return }
    @act(copy @bench)
  }

  before = copy @bench.shown
  @bench.shown.print.step(is_pumping: is_pumping)
  if @bench.shown.print.strokes == before.print.strokes { return }
  @redos = []
  if before.print.strokes % 30 == 0 { @bench.stops.push(Frozen.of(before)) }
}

type Column = Int where -5 <= it <= 65
type Row = Int where 0 <= it <= 12
type Second = Int where 0 <= it <= 6

type Move =
  | dab(Tool, Ink, Column, Row)
  | lift
  | pattern(Pattern)
  | polish
  | force(Force)
  | fresh(Syrup, Force)
  | next(Design)
  | move_on(Design)
  | pump(u8)
  | pause(u8)
  | undo
  | redo
  | seek(Second)

fn Model.make(edit self, move: Move) {
  match move {
    :dab(tool, ink, x, y) => @touch(Dab { tool, ink, at: vec2(F32(x), F32(y)) })
    :pattern(pattern) => {
      if pattern != @bench.shown.setting.pattern { @act(copy @bench) }
      @bench.shown.print.set_pattern(pattern)
      @bench.shown.setting = Setting { ..@bench.shown.setting, pattern, is_own: true }
    }
    :polish => {
      before = copy @bench
      @bench.shown.print.polish()
      if @bench.shown.print != before.shown.print { @act(before) }
    }
    :force(force) => if force != @bench.shown.print.force {
      @act(copy @bench)
      @bench.shown.print.set_force(force)
      @bench.shown.setting = Setting { ..@bench.shown.setting, force, is_own: true }
    }
    :fresh(..) | :next(_) | :move_on(_) => {
      if move is not :move_on(_) { @act(copy @bench) }
      @bench = new_bench(setting_for(move))
    }
    :pump(steps) | :pause(steps) => for _ in 0..steps { @step(move is :pump(_)) }
    :undo => {
      before = @undos.pop() else return
      @redos.push((before, replace(edit @bench, before)))
    }
    :redo => {
      (before, pressed_at) = @redos.pop() else return
      @undos.push(before)
      @bench = pressed_at
    }
    :seek(second) => {
      end = @bench.later.take() else copy @bench.shown
      if @bench.stops.get(second) is some(stop) {
        (@bench.shown, @bench.later) = (stop.value, end)
      } else {
        @bench.shown = end
      }
    }
    :lift => {}
  }

  if move is not :dab(..) | :pattern(_) | :polish | :force(_) | :pump(_) | :pause(_) { @lift() }
}

fn setting_for(move: Move) -> Setting {
  match move {
    :fresh(syrup, force) => Setting {
      layout: Layout { width: 50, height: 14 },
      syrup,
      force,
      seed: 2,
    }
    :next(design) | :move_on(design) => Setting {
      ..honey,
      syrup: design.syrup,
      pattern: design.pattern,
      design,
      is_own: false,
    }
    else => panic("only those change the plate")
  }
}

// Like the page, this waits for a replay unless it's only going somewhere else.
fn make(edit session: Session, move: Move) {
  if move is not :undo | :redo | :seek(_) { arrive(edit session) }
  match move {
    :dab(tool, ink, x, y) => _ = session.touch(Dab { tool, ink, at: vec2(F32(x), F32(y)) })
    :lift => session.lift()
    :pattern(pattern) => session.set_pattern(pattern)
    :polish => session.polish()
    :force(force) => session.set_force(force)
    :fresh(..) | :next(_) | :move_on(_) => {
      if move is not :move_on(_) { session.leave_plate() }
      session.begin_plate(setting_for(move))
    }
    :pump(steps) | :pause(steps) => for _ in 0..steps { session.step(move is :pump(_)) }
    :undo => session.undo()
    :redo => session.redo()
    :seek(second) => session.seek(second)
  }
}

fn compare(edit session: Session, model: Model) {
  arrive(edit session)
  (standing, shown) = (session.standing(), model.bench.shown)
  expect session.snapshot() == shown.print.snapshot()
  expect session.is_set_up() == shown.print.is_set_up()
  expect standing.shown.setting == shown.setting and standing.shown.tally == shown.print.tally()
  expect standing.shown.strokes == shown.print.strokes and session.print.force == shown.print.force
  expect standing.end.strokes == (model.bench.later else shown).print.strokes
  expect (standing.can_undo, standing.can_redo) == (model.undos.size > 0, model.redos.size > 0)
}

const seal: List<Move> =
  [10, 30, 50].flat_map(x => [Move.dab(:seal, :jade, x, 0), :dab(:seal, :jade, x, 12)])

const drop = Move.dab(:inject, :indigo, 2, 6)

// After the moves, this visits every stop, pumps on from one, and undoes and redoes all that it
// can.
fn agree_on(moves: [Move], limits: Limits = Limits {}) {
  var session = Session(honey, limits), model = Model { bench: new_bench(honey) }
  tour: List<Move> = [:seek(6), :seek(4), :seek(3), :seek(2), :seek(0), :seek(1), :pump(40)]
  count = min(moves.size + 2, 31)
  for move in moves + tour + List.filled(count, :undo) + List.filled(count, :redo) {
    make(edit session, move)
    model.make(move)
    compare(edit session, model)
  }
}

type Moves = List<Move> where it.size <= 14

test "a session agrees with a model that copies every moment" (moves: Moves) {
  set_time_limit(5m)
  limits = Limits { key_effort: 30 * stroke_effort, stills: 6, stretch_bytes: 3000 }
  agree_on([drop, :lift, :pump(100)] + moves, limits: limits)
}

test "they also agree in the cases that a generated session seldom meets" {
  set_time_limit(2m)
  (stray, refused) = (Move.dab(:inject, :jade, 50, 6), Move.dab(:inject, :jade, 2, 6))
  moves: List<Move> = each(
    // The slider is moved between an Undo and its Redo.
    [stray, :lift, :pump(60), :undo, :seek(1), :redo, :undo],
    // A touch is refused at first, and goes on to change something.
    [refused, :pump(20), stray, :lift, :undo],
    [refused, :pattern(:web), stray, :lift, :undo, :undo],
    // Nothing is lost to a refused drop at an earlier moment, or to a pump with nothing to move.
    [:seek(1), refused, :lift, :pause(9), :seek(6)],
    [:undo, :pump(9), :redo],
    // The slider goes back to before a design was taken over.
    [:next(:hoarfrost), :pump(45), :pattern(:web), :pump(30), :seek(1), :pump(9), :undo],
    // Dents relax and islands set for longer than it's worth recording.
    [:dab(:press, :jade, 30, 6)] + seal + [:lift, :pause(200), :pump(200), :seek(1), :seek(6)],
    // The force changes between two stops, or at one.
    [:force(:hard), :pump(40), :force(:gentle), :pump(40), :seek(4), :pump(20), :undo, :undo],
    [:fresh(:nectar, :gentle), drop, :lift, :pump(70), :seek(1), :force(:hard), :pump(20)],
    // Choosing the force in use loses neither the later part nor a Redo.
    [:force(:hard), :undo, :seek(1), :force(:steady), :redo],
    // There are more acts than can be undone.
    List.filled_by(32, k => Move.pattern(if k % 2 == 0 { :web } else { :frost })),
  )
  agree_on([drop, :lift, :pump(100)] + moves)
}

test "pumped on from any stop, a print ends exactly as it did" {
  var session = Session(honey, Limits {})
  for move in [drop, :lift, :pump(255), :pump(255), :pump(255)] { make(edit session, move) }
  (ending, caption) = (session.snapshot(), session.standing().shown)
  expect caption.tally.is_stopped() and caption.strokes > 200

  for move in [Move.seek(each(0..7)), :pump(255), :pump(255), :pump(255)] {
    make(edit session, move)
  }

  expect session.snapshot() == ending and session.standing().shown == caption
}

test "a print whose force was changed grows again as it did, up to the next change" {
  var session = Session(honey, Limits {})
  for move in [Move.force(:gentle), drop, :lift, :pump(75)] { make(edit session, move) }
  at_change = session.snapshot()
  for move in [Move.force(:hard), :pump(255), :pump(255)] { make(edit session, move) }
  ending = session.snapshot()

  session.seek(each(0..3))
  arrive(edit session)
  while session.standing().shown.strokes < 75 { session.step(true) }
  expect session.snapshot() == at_change

  for move in [Move.force(:hard), :pump(255), :pump(255), :seek(3), :pump(255), :pump(255)] {
    make(edit session, move)
  }

  expect session.snapshot() == ending and session.standing().shown.is_finished()
}

// The label and the attempt that the print ends with, after these moves.
fn ending_after(edit session: Session, moves: [Move]) -> (Label, Int) {
  for move in moves + [:lift, :pump(255), :pump(255), :pump(255)] { make(edit session, move) }
  (session.standing().shown.label(), session.present.attempt)
}

test "an ending is told from another by its ink or its grooves, and not by what's done afterward" {
  var session = Session(honey, Limits {})
  (first, attempt) = ending_after(edit session, [drop])
  scratch = Move.dab(:etch, :jade, 2, 6)
  expect first.is_finished
  for move in [scratch, :lift, :undo, :redo, :seek(1)] { make(edit session, move) }
  session.seek(30)
  expect ending_after(edit session, []) == (first, attempt)

  (same, second_attempt) = ending_after(edit session, [:seek(2)])
  expect same == first and second_attempt != attempt

  // The water has already passed this place, so the scratch changes nothing else.
  (scratched, _) = ending_after(edit session, [:seek(2), scratch])
  expect scratched != first and Label { ..scratched, fingerprint: first.fingerprint } == first

  undo_all = List.filled(4, Move.undo)
  (red, _) = ending_after(edit session, undo_all + [:dab(:inject, :madder, 2, 6)])
  expect red != first and Label { ..red, fingerprint: first.fingerprint } == first
}

test "the shelf's picture is the moment shown, or if that's finished, what waiting would show" (
  earlier: Moves,
  later: Moves,
) {
  set_time_limit(2m)
  var session = Session(honey, Limits {})
  for move in [drop, :lift, :pump(60)] + earlier + seal + later {
    make(edit session, move)
    arrive(edit session)
    var waited = copy session.print
    if session.standing().shown.is_finished() {
      for _ in 0..settling_steps { waited.step(is_pumping: false) }
    }

    expect session.picture() == waited.snapshot()
  }
}

// ## Speed and memory

// Here a key comes every two seconds, so a strip has five, and there's room for two strips' keys.
const tight = Limits { key_effort: 60 * stroke_effort, stills: 13 }

fn make_print(edit session: Session) {
  for move in [Move.fresh(:honey, :steady), drop, :lift, :pump(255), :pump(60)] {
    make(edit session, move)
  }
}

// The most strokes that have to be played again to reach a stop.
fn longest_replay(session: Session) -> Int {
  List
      .filled_by(11, second => {
        stop = session.film.stop_at(second * 30, session.present.later else session.present.mark)
        session.film.caption(stop).strokes - session.film.replay_to(stop).print.strokes
      })
      .max()
    else panic("there are stops")
}

test "after many prints, the slider is still quick on this plate and on the first Undo's" {
  var session = Session(honey, tight)
  for _ in 0..20 { make_print(edit session) }
  expect longest_replay(session) == 30

  // The studio is then left alone for a long time.
  make(edit session, :next(:hoarfrost))
  for _ in 0..20 {
    for move in [Move.pump(255), :move_on(:hoarfrost), :pump(255)] { make(edit session, move) }
  }

  session.undo()
  expect not session.standing().is_working and longest_replay(session) == 30
}

test "a plate from long ago gets its stills back while it's paused" {
  var session = Session(honey, tight)
  for _ in 0..10 { make_print(edit session) }
  for _ in 0..4 { make(edit session, :undo) }
  arrive(edit session)
  before = session.snapshot()
  expect longest_replay(session) > 60

  make(edit session, :pause(10))
  expect longest_replay(session) == 30 and session.refill is none
  expect session.snapshot().reached == before.reached and session.standing().can_redo
}

// Each of these frames changes the plate, as long as the pump runs and the print is finished.
fn lean_on(edit session: Session, frames: Int) {
  for _ in 0..frames {
    for move in [Move.dab(:press, :jade, 30, 6), :pump(1)] { make(edit session, move) }
  }
}

test "a thumb that never lifts costs no more as time goes on, and loses nothing" {
  set_time_limit(2m)
  var session = Session(honey, Limits { stretch_bytes: 50_000, bytes: 200_000 })
  for move in [drop, :lift, :pump(255), :pump(255)] { make(edit session, move) }
  before = session.snapshot()
  lean_on(edit session, 20_000)
  after = session.snapshot()
  expect not session.film.is_overfull() and after != before

  for (move, seen) in [(Move.undo, before), (Move.redo, after)] {
    make(edit session, move)
    arrive(edit session)
    expect session.snapshot() == seen
  }

  session.seek(0)
  expect session.standing().shown.strokes == 0
}

test "when there's more handwork than there's room for, the oldest Undos go, and then the past" {
  var session = Session(honey, Limits { bytes: 60_000 })
  for _ in 0..12 { make_print(edit session) }
  expect not session.film.is_overfull() and 6 < session.acts.done.size < 24

  lean_on(edit session, 3000)
  after = session.snapshot()
  expect not session.film.is_overfull() and not session.standing().can_undo

  // The earliest moment that's left is partway through that touch.
  session.seek(0)
  arrive(edit session)
  expect session.snapshot().reached == after.reached
  session.seek(30)
  arrive(edit session)
  expect session.snapshot() == after
}
