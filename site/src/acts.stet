// What can be undone and redone. Each T is a moment.

pub const most_acts = 30

// An act that's been undone, with the moment just before it and the one at which Undo was pressed.
pub data Undone<T> { before: T, pressed_at: T }

// `done` has the moment just before each act. Both lists have their next one last.
pub type Acts<T> { pub readonly done: List<T>, pub readonly undone: List<Undone<T>> }
  claim @done.size + @undone.size <= most_acts

pub fn Acts.new<T>() -> Acts<T> { Acts { done: [], undone: [] } }

pub fn Acts.record<T>(edit self, take before: T) {
  claim identical(@done, (old @done)[max((old @done).size - 29, 0)..] + [before])
  claim @undone.is_empty()

  @undone.clear()
  if @done.size == most_acts { _ = @done.remove(0) }
  @done.push(before)
}

pub fn Acts.forget_undone<T>(edit self) { @undone.clear() }

// Returns false if there's none.
pub fn Acts.forget_oldest<T>(edit self) -> Bool {
  if @done.is_empty() { return false }
  _ = @done.remove(0)
  true
}

// Returns the moment to go to, if there's an act to undo.
pub fn Acts.undo<T: Copy>(edit self, take now: T) -> T? {
  claim identical(result, (old @done).last())
  claim result is not none or identical(self, old self)

  before = try @done.pop()
  @undone.push(Undone { before, pressed_at: now })
  before
}

// The act can then be undone to the same moment as before, wherever the slider has been since.
pub fn Acts.redo<T: Copy>(edit self) -> T? {
  claim (result is none) == (old @undone).is_empty()

  act = try @undone.pop()
  @done.push(act.before)
  act.pressed_at
}

// Undo and then Redo comes back to the same moment, with the same to undo and to redo.
pub proof fn redo_takes_back_undo(acts: Acts<Int>, now: Int) {
  require not acts.done.is_empty()

  claim identical(undone_and_redone(acts, now), (acts, some(now)))
}

fn undone_and_redone(take acts: Acts<Int>, now: Int) -> (Acts<Int>, Int?) {
  _ = acts.undo(now)
  back = acts.redo()
  (acts, back)
}
