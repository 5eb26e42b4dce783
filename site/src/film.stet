// The record of all that has happened, from which any marked moment can be played again. Its marks
// form a tree for each plate, since a print may be taken back and tried another way.
import ./caption { Caption }
import ./deeds { Deed, stroke_effort }
import ./print { Print, Still, steps_per_second }

// - A stop is a key if it would take `key_effort` to replay from the key before.
// - A full-size still takes about 4 MB, and there are enough `stills` for the keys of two prints of
//   two minutes each.
// - Handwork that takes over `stretch_bytes` while the clock stands still is folded into a still.
// - The marks take no more than `bytes` in all.
pub data Limits {
  key_effort: Int = 4 * steps_per_second * stroke_effort,
  stills: Size = 64,
  stretch_bytes: Int = 6_000_000,
  bytes: Int = 24_000_000,
}

const bytes_per_deed = 16
const bytes_per_mark = 400

// This is a still's own 25 bytes and the 4 that it shares, since it may be the last to hold them.
const bytes_per_cell = 29

pub type MarkId = Int

// A moment, and the `deeds` that led to it from the `earlier` one, or else from a fresh plate.
// There are `keys` up to here, and it has taken `effort` to come from the last of them. The
// `stretch` is the bytes of the marks since the clock last moved. A mark that's `folded` needs no
// deeds.
data Mark {
  earlier: MarkId?,
  deeds: List<Deed>,
  caption: Caption,
  is_key: Bool = false,
  keys: Int = 0,
  effort: Int = 0,
  stretch: Int = 0,
  folded: Box<Still>? = none,
}

fn Mark.bytes(self) -> Int {
  still = if @folded is none { 0 } else { @caption.setting.layout.cell_count() * bytes_per_cell }
  bytes_per_mark + @deeds.size * bytes_per_deed + still
}

// The `stills` only save time. A replay begins at the nearest one.
pub type Film {
  limits: Limits,
  marks: Map<MarkId, Mark> = Map(),
  stills: Map<MarkId, Still> = Map(),
  next_id: MarkId = 0,
}

pub fn Film.new(limits: Limits) -> Film { Film { limits } }

pub fn Film.caption(self, id: MarkId) -> Caption { @marks[id].caption }

// Marks the moment that `print` has come to. It `is_stop` if the slider will stop there.
pub fn Film.mark(
  edit self,
  earlier: MarkId?,
  deeds: [Deed],
  caption: Caption,
  print: Print,
  is_stop: Bool = false,
) -> MarkId {
  var mark = Mark { earlier, deeds, caption, effort: deeds.sum(deed => deed.effort()) }
  mark.stretch = mark.bytes()
  if earlier is some(id) {
    if @marks[id].caption.strokes == caption.strokes { mark.stretch += @marks[id].stretch }
    mark.keys = @marks[id].keys
    mark.effort += @marks[id].effort
  }

  id = @next_id
  @next_id += 1
  if is_stop and mark.effort >= @limits.key_effort {
    (mark.is_key, mark.keys, mark.effort) = (true, mark.keys + 1, 0)
    @keep_still(id, print)
  }

  @marks[id] = mark
  if @marks[id].stretch > @limits.stretch_bytes {
    // The slider has no stop among the marks that this passes over.
    before = @stop_at(caption.strokes - 1, id)
    @fold(id, if @marks[before].caption.strokes < caption.strokes { before } else { none }, print)
  }

  id
}

// Has a mark hold its print for good, so that it needs none of the marks since `earlier`.
pub fn Film.fold(edit self, id: MarkId, earlier: MarkId?, print: Print) {
  (caption, keys) = (@marks[id].caption, @marks[id].keys)
  @marks[id] = Mark { earlier, deeds: [], caption, keys, folded: Box.of(print.pack()) }
}

pub fn Film.keep_still(edit self, id: MarkId, print: Print) {
  if not @stills.has(id) { @stills[id] = print.pack() }
}

// The last mark on the way to `end` at which the pump hadn't gone past this many strokes.
pub fn Film.stop_at(self, strokes: Int, end: MarkId) -> MarkId {
  var id = end
  while @marks[id].caption.strokes > strokes { id = @marks[id].earlier else break }
  id
}

// ## Playing again

// The `route` has the marks that are still to be reached, with the next one last.
pub type Replay { pub print: Print, route: List<MarkId>, next_deed: Size = 0 }

pub fn Replay.has_arrived(self) -> Bool { @route.is_empty() }

pub fn Replay.goal(self) -> MarkId? { @route.first() }

pub fn Film.replay_to(self, goal: MarkId) -> Replay {
  var id = goal, route = List<MarkId>()
  loop {
    if @stills.get(id) is some(still) { return Replay { print: still.unpack(), route } }
    if @marks[id].folded is some(still) { return Replay { print: still.unpack(), route } }
    route.push(id)
    id = @marks[id].earlier else break
  }

  setting = @marks[id].caption.setting
  Replay { print: Print(setting.layout, setting.syrup, setting.seed), route }
}

// Plays on until that has taken this much effort, or the replay has arrived.
pub fn Film.play(edit self, edit replay: Replay, effort: Int) {
  var spent = 0
  while spent < effort {
    id = replay.route.last() else return
    if @marks[id].deeds.get(replay.next_deed) is some(deed) {
      _ = deed.do_to(edit replay.print)
      spent += deed.effort()
      replay.next_deed += 1
    } else {
      if @marks[id].is_key { @keep_still(id, replay.print) }
      _ = replay.route.pop()
      replay.next_deed = 0
    }
  }
}

// ## Forgetting

pub fn Film.is_overfull(self) -> Bool {
  @marks.map((_, mark) => mark.bytes()).sum() > @limits.bytes
}

// A mark that can be gone to. Its `distance` is 0 for the present, 1 for the first Undo, and so on.
pub data Wanted { id: MarkId, distance: Size }

// Forgets the marks that lead to none of these, and the stills that there's no room for. The
// nearest have to come first.
pub fn Film.keep_only(edit self, wanted: [Wanted]) {
  claim @stills.size <= @limits.stills

  var distances = Map<MarkId, Size>(), worths = Map<MarkId, Int>()
  for goal in wanted {
    // A quick slider matters more than a quick tenth Undo.
    own = worth(if goal.distance <= 1 { most_reach } else { 4 }, goal.distance)
    worths[goal.id] = max(worths.get(goal.id) else 0, own)
    var id = goal.id
    while not distances.has(id) {
      distances[id] = goal.distance
      if @marks[id].is_key {
        reach = if goal.distance == 0 and @is_early_key(id) { most_reach } else { @reach_of(id) }
        worths[id] = max(worths.get(id) else 0, worth(reach, goal.distance))
      }

      id = @marks[id].earlier else break
    }
  }

  @marks.retain((id, _) => distances.has(id))
  @stills.retain((id, _) => worths.has(id))
  while @stills.size > @limits.stills {
    least = @stills.keys().min_by(id => worths[id]) else panic("there are too many")
    @stills.swap_remove(least)
  }
}

const most_reach = 32

// Every other key goes first, then every other one that's left, so a print is thinned evenly.
fn Film.reach_of(self, key: MarkId) -> Int { 1 << min(@marks[key].keys.trailing_zeros(), 4) }

// All that the present needs outranks all that the first Undo does, and that outranks the rest.
fn worth(reach: Int, distance: Size) -> Int {
  match distance {
    0 => reach * 1_000_000
    1 => reach * 10_000
    else => reach * 100 / distance
  }
}

// There's always room for these on the plate that's shown.
fn Film.is_early_key(self, id: MarkId) -> Bool {
  @marks[id].is_key and @marks[id].keys <= @limits.stills / 2
}

// The first early key on the way to `end` that has lost its still.
pub fn Film.first_gap(self, end: MarkId) -> MarkId? {
  var id = end, gap: MarkId? = none
  loop {
    if @is_early_key(id) and not @stills.has(id) { gap = id }
    id = @marks[id].earlier else return gap
  }
}
