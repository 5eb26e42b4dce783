import shading { vec2 }
import ./caption { Setting }
import ./layout { Layout }
import ./snapshot { Snapshot }
import ./tools { Dab }

const setting = Setting { layout: Layout { width: 60, height: 14 }, syrup: :honey, seed: 1 }

// Films ten seconds of one drop, with a stop at each, and returns what was seen at the stops.
fn shoot(edit film: Film) -> List<(MarkId, Snapshot)> {
  var print = Print(setting.layout, setting.syrup, setting.seed)
  var deeds: List<Deed> = [:pattern(:weave), :dab(Dab { tool: :inject, at: vec2(2, 7) })]
  var stops = List<(MarkId, Snapshot)>()
  for second in 0..10 {
    for deed in deeds { _ = deed.do_to(edit print) }
    caption = Caption { plate_number: 0, setting, strokes: second * 30 }
    id = film.mark(stops.last()?.0, deeds, caption, print, is_stop: true)
    stops.push((id, print.snapshot()))
    deeds = List.filled(30, :stroke)
  }

  stops
}

test "each stop is played again as it was, from no more than three seconds before" {
  var film = Film(Limits {})
  stops = shoot(edit film)
  for second, (id, seen) in stops {
    expect film.stop_at(second * 30, stops[9].0) == id
    var replay = film.replay_to(id), slices = 0
    while not replay.has_arrived() {
      film.play(edit replay, 10 * stroke_effort)
      slices += 1
    }

    expect replay.print.snapshot() == seen and slices <= 10
  }

  expect film.stills.keys() == [stops[4].0, stops[8].0]
}

test "a replay with no still to begin at starts on a fresh plate, and keeps the keys that it passes" {
  var film = Film(Limits {})
  stops = shoot(edit film)
  film.stills.clear()
  var replay = film.replay_to(stops[9].0)
  film.play(edit replay, 1_000_000)
  expect replay.print.snapshot() == stops[9].1 and film.stills.size == 2
}

test "marks that lead nowhere are forgotten, and stills are thinned evenly" {
  var film = Film(Limits { key_effort: 30 * stroke_effort, stills: 5 })
  for _ in 0..3 { _ = shoot(edit film) }
  stops = shoot(edit film)
  film.keep_only([Wanted { id: stops[9].0, distance: 1 }])
  expect film.marks.size == 10
  expect film.stills.keys().sorted() == [2, 4, 6, 8, 9].map(second => stops[second].0)
}
