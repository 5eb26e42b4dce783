// The print that's on the bench, and every moment that can be gone back to. It runs as Wasm.
import ./acts { Acts }
import ./caption { Caption, Setting }
import ./deeds { Deed, Streak, stroke_effort }
import ./film { Film, Limits, MarkId, Replay, Wanted }
import ./flow/patterns { Pattern }
import ./flow/forces { Force }
import ./keeping/offers { Occasion, Offer, offer_for }
import ./print { Print, steps_per_second }
import ./snapshot { Snapshot }
import ./tools { Dab, Outcome }

// After this many idle steps, the islands have set and the dents have gone, so more do nothing.
const settling_steps = 120

// A long touch is marked now and then, so that the film's limits cover it.
const deeds_per_mark = 2000

// A slice of a replay works on this many cells, which is two strokes of a full-size plate.
const cells_per_slice = 300_000

// The mark that's shown, and the slider's end if that's later. Each time that a print is taken back
// to be tried again, that's another `attempt`.
data Moment { mark: MarkId, later: MarkId?, attempt: Int }

// A touch only becomes an act once it has changed something, but the act begins where it `landed`.
type Touch = lifted | landed(Moment) | acting

// What's shown is the `present` moment's mark, and then the `recent` deeds. While there's a
// `replay` on its way there, `print` is out of date. A `refill` is a replay that's only run for the
// stills that it leaves. A print `has_just_finished` until it's been offered to the shelf.
pub unique type Session {
  film: Film,
  acts: Acts<Moment> = Acts(),
  refill: Replay? = none,
  plates_made: Int = 1,
  attempts_made: Int = 1,
  print: Print,
  replay: Replay? = none,
  present: Moment,
  caption: Caption,
  recent: List<Deed> = [],
  streak: Streak = Streak {},
  touch: Touch = :lifted,
  has_just_finished: Bool = false,
}
  // At every moment that can be reached, the figures are those of the plate that's there.
  claim @replay is not none or @caption.tally == @print.tally()

// What the page shows besides the print. `end` is the end of the slider.
pub data Standing { shown: Caption, end: Caption, can_undo: Bool, can_redo: Bool, is_working: Bool }

export fn Session.new(setting: Setting, limits: Limits) -> Session {
  var film = Film(limits)
  print = Print(setting.layout, setting.syrup, setting.seed)
  caption = Caption { plate_number: 0, setting, tally: print.tally() }
  mark = film.mark(none, [], caption, print)
  var session = Session { film, print, caption, present: Moment { mark, later: none, attempt: 0 } }
  session.set_up()
  session
}

export fn Session.standing(self) -> Standing {
  claim result.is_working or result.shown.tally == @print.tally()

  Standing {
    shown: @caption,
    end: if @present.later is some(end) { @film.caption(end) } else { @caption },
    can_undo: not @acts.done.is_empty(),
    can_redo: not @acts.undone.is_empty(),
    is_working: @replay is not none,
  }
}

export fn Session.snapshot(self) -> Snapshot {
  require @replay is none

  @print.snapshot()
}

export fn Session.is_set_up(self) -> Bool {
  require @replay is none

  @print.is_set_up()
}

// ## The shelf

// What the shelf should have of the moment shown. Once that's taken, a finish is no longer new.
export fn Session.take_offer(edit self, occasion: Occasion) -> Offer? {
  if @replay is not none { return none }
  offer = try offer_for(occasion, @caption, @present.attempt, @has_just_finished)
  @has_just_finished = false
  offer
}

// What's drawn for an offer.
export fn Session.picture(self) -> Snapshot {
  require @replay is none

  if @caption.is_finished() { @print.snapshot_when_set() } else { @print.snapshot() }
}

// ## Going forward

// The act of changing plates. It goes to the slider's end, since that's the print that's being
// left.
export fn Session.leave_plate(edit self) {
  before = @mark_present()
  @acts.record(before)
  @touch = :lifted
  if before.later is some(end) { @go_to(Moment { ..before, mark: end, later: none }) }
}

// This is no act by itself, so the studio can move on without one.
export fn Session.begin_plate(edit self, setting: Setting) {
  @print = Print(setting.layout, setting.syrup, setting.seed)
  @caption = Caption { plate_number: @plates_made, setting, tally: @print.tally() }
  @replay = none
  @plates_made += 1
  start = @film.mark(none, [], @caption, @print)
  @start_from(Moment { ..@present, mark: start, later: none })
  @set_up()
  @tidy()
}

// Nothing that was under way carries over to a new plate, or to a moment that's gone back to.
fn Session.start_from(edit self, moment: Moment) {
  @present = moment
  @recent = []
  @streak = Streak {}
  @touch = :lifted
  @has_just_finished = false
}

fn Session.set_up(edit self) {
  setting = @caption.setting
  _ = @do(:pattern(setting.pattern))
  _ = @do(:force(setting.force))
  if setting.is_own { return }
  for dab in setting.design.dabs(setting.layout.size()) { _ = @do(:dab(dab)) }
}

// All the dabs until the next `lift` are one act.
export fn Session.touch(edit self, dab: Dab) -> Outcome {
  if @touch is :lifted { @touch = :landed(@mark_present()) }
  @caption.setting.is_own = true
  outcome = @do(:dab(dab))
  if outcome == :changed and @touch is :landed(before) {
    @begin_act(before)
    @touch = :acting
  }

  outcome
}

export fn Session.lift(edit self) { @touch = :lifted }

export fn Session.set_pattern(edit self, pattern: Pattern) {
  if pattern != @caption.setting.pattern {
    @begin_act(@mark_present())
    @caption.setting.pattern = pattern
    _ = @do(:pattern(pattern))
  }

  @caption.setting.is_own = true
}

export fn Session.polish(edit self) {
  if not @print.is_scratched() { return }
  @begin_act(@mark_present())
  _ = @do(:polish)
}

export fn Session.set_force(edit self, force: Force) {
  // Choosing the one in use does nothing, and no choice moves any liquid.
  claim if force == old @caption.setting.force {
    identical(self, old self)
  } else {
    @print.force == force and @caption.setting.force == force and @caption.setting.is_own
  }

  claim @print.has_plate_of(old @print) and @caption.tally == old @caption.tally

  if force == @caption.setting.force { return }
  @begin_act(@mark_present())
  (@caption.setting.force, @caption.setting.is_own) = (force, true)
  _ = @do(:force(force))
}

export fn Session.step(edit self, is_pumping: Bool) {
  if not is_pumping and @touch is :lifted { @refill_stills() }
  if @present.later is not none {
    // An earlier moment holds quite still, so that it goes on exactly as it did.
    if not is_pumping { return }
    @begin_act(@mark_present())
  }

  tally = @caption.tally
  if is_pumping and tally.injected > 0 and not tally.is_stopped() {
    if @caption.strokes % steps_per_second == 0 { @cut(is_stop: true) }
    _ = @do(:stroke)
    if @caption.tally.injected > tally.injected { @acts.forget_undone() }
  } else if @streak.length_of(:idle(is_pumping)) < settling_steps {
    _ = @do(:idle(is_pumping))
  }
}

fn Session.begin_act(edit self, before: Moment) {
  @acts.record(before)
  if @present.later.take() is not none { @begin_attempt() }

  // If a touch is under way and has done nothing yet, its act will come after this one.
  if @touch is :landed(_) { @touch = :lifted }
}

fn Session.begin_attempt(edit self) {
  @present.attempt = @attempts_made
  @attempts_made += 1
}

// The print changes only here, so the film misses nothing.
fn Session.do(edit self, deed: Deed) -> Outcome {
  require @replay is none

  outcome = deed.do_to(edit @print)
  if outcome != :changed { return outcome }

  if deed.can_change_tally() {
    before = @caption.tally
    @caption.catch_up_with(@print)
    if @caption.tally != before { @has_just_finished = @caption.is_finished() }
  }

  @record(deed)
  outcome
}

fn Session.record(edit self, deed: Deed) {
  @recent.push(deed)
  @streak = @streak.after(deed)
  if @recent.size >= deeds_per_mark { @cut() }
}

fn Session.cut(edit self, is_stop: Bool = false) {
  @present.mark = @film.mark(@present.mark, @recent, @caption, @print, is_stop: is_stop)
  @recent = []
  @tidy()

  // This takes over a million dabs. The oldest Undos go first, and then the slider's past.
  while @film.is_overfull() and @acts.forget_oldest() { @tidy() }
  if @film.is_overfull() {
    @film.fold(@present.mark, none, @print)
    @tidy()
  }
}

// It gets a still too, so that it's quick to come back to.
fn Session.mark_present(edit self) -> Moment {
  if not @recent.is_empty() or @caption != @film.caption(@present.mark) { @cut() }
  if @replay is none { @film.keep_still(@present.mark, @print) }
  @tidy()
  @present
}

// ## Going back

export fn Session.undo(edit self) {
  now = @mark_present()
  @go_to(@acts.undo(now) else return)
  @begin_attempt()
}

export fn Session.redo(edit self) { @go_to(@acts.redo() else return) }

// Goes to a stop of the slider, or to its end if the pump never went on from that second.
export fn Session.seek(edit self, second: Size) {
  end = @present.later else @mark_present().mark
  stop = @film.stop_at(second * steps_per_second, end)
  @go_to(Moment { ..@present, mark: stop, later: if stop == end { none } else { end } })
}

fn Session.go_to(edit self, moment: Moment) {
  @replay = @film.replay_to(moment.mark)
  @caption = @film.caption(moment.mark)
  @start_from(moment)
  @work()
}

// Does a slice of the replay that's under way.
export fn Session.work(edit self) {
  var replay = @replay.take() else return
  @film.play(edit replay, slice_for(@caption))
  if replay.has_arrived() {
    @print = take replay.print
    @caption.tally = @print.tally()
  } else {
    @replay = replay
  }

  @tidy()
}

fn slice_for(caption: Caption) -> Int {
  stroke_effort * cells_per_slice / caption.setting.layout.cell_count()
}

// ## Memory

// A plate from long ago has lost most of its stills. They're made again while it's looked at, so
// that its slider is soon quick again.
fn Session.refill_stills(edit self) {
  begun = @refill.take()
  gap = @film.first_gap(@present.later else @present.mark) else return
  var replay = match take begun {
    some(replay) if replay.goal() == gap => replay
    else => @film.replay_to(gap)
  }

  @film.play(edit replay, slice_for(@caption))
  if not replay.has_arrived() { @refill = replay }
  @tidy()
}

fn Session.tidy(edit self) {
  var wanted = marks_of(@present, 0)
  if @touch is :landed(before) { wanted += marks_of(before, 0) }
  for k, before in @acts.done { wanted += marks_of(before, @acts.done.size - k) }
  for k, act in @acts.undone {
    distance = @acts.undone.size - k + 1
    wanted += marks_of(act.before, distance) + marks_of(act.pressed_at, distance)
  }

  @film.keep_only(wanted.sorted_by(mark => mark.distance))
}

fn marks_of(moment: Moment, distance: Size) -> List<Wanted> {
  [some(moment.mark), moment.later].filter_map(id => Wanted { id: try id, distance })
}
