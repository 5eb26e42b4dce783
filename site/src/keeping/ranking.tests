const own = Label {
  plate_number: 0,
  injected: 1,
  fingerprint: 1,
  title: "",
  is_own: true,
  is_finished: true,
}

const unfinished = Label { ..own, is_finished: false }
const design = Label { ..own, is_own: false }

// An offer that's ranked with the rest.
fn offer_of(label: Label, attempt: Int = 0) -> Offer { Offer { label, attempt, needs_room: false } }

// Which of these prints are left, by their positions, once each has been shelved in turn.
fn kept_of(prints: [Label]) -> List<Int> {
  var shelf = List<Kept<Int>>()
  for k, label in prints {
    receive(edit shelf, offer_of(Label { ..label, plate_number: k }), Int(k), [])
  }

  shelf.map(kept => kept.picture)
}

test kept_of {
  [design, design, design, design, design]   => [4, 3, 2, 1]
  [own, design, design, design, design]      => [4, 3, 2, 0]
  [own, unfinished, design, own, unfinished] => [4, 3, 1, 0]
  [own, unfinished, own, own, unfinished]    => [4, 3, 2, 0]
  [own, own, own, own, design]               => [3, 2, 1, 0]
  [own, own, own, own, own]                  => [4, 3, 2, 1]
}

test "a print that's unsealed and left unfinished keeps its finished picture too" {
  var shelf = List<Kept<Int>>()
  for label in [own, unfinished] { receive(edit shelf, offer_of(label), 0, []) }
  expect shelf.map(kept => kept.label) == [unfinished, own]
}

test "after going back, another ending goes beside the first, and the same one doesn't" {
  other = Label { ..own, fingerprint: 2 }
  (first, attempt, second, kept): (Label, Int, Label, List<Label>) = each(
    (own, 1, other, [other, own]),
    (own, 0, other, [other]),
    (own, 1, own, [own]),
    (own, 1, design, [own]),
    (design, 1, own, [own]),
    (unfinished, 1, other, [other, unfinished]),
  )
  var shelf = List<Kept<Int>>()
  receive(edit shelf, offer_of(first), 0, [])
  receive(edit shelf, offer_of(second, attempt: attempt), 0, [])
  expect shelf.map(picture => picture.label) == kept
}

test "what's been saved doesn't change which picture of a plate stays, unless that's unsaved" {
  (again, left) = (Label { ..own, fingerprint: 2 }, Label { ..unfinished, fingerprint: 2 })
  (second, saved, kept): (Label, List<Label>, List<Label>) = each(
    (again, [own], [again]),
    (again, [own, again], [again]),
    (left, [own], [left, own]),
    (left, [own, left], [left, own]),
    (again, [again], [again, own]),
  )
  var shelf = List<Kept<Int>>()
  for label in [own, second] { receive(edit shelf, offer_of(label), 0, saved) }
  expect shelf.map(picture => picture.label) == kept
}

// ## A plain model of a full shelf

// These are in the order that they go in.
type Kind = studios | saved | unsaved_unfinished | unsaved_finished

data Shelved { label: Label, is_saved: Bool }

fn Shelved.kind(self) -> Kind {
  if not @label.is_own { return :studios }
  if @is_saved { return :saved }
  if @label.is_finished { :unsaved_finished } else { :unsaved_unfinished }
}

type Sort = finished | unfinished | design
type Place = Int where 0 <= it <= 3

// Each print is on a plate of its own, and may have been saved before it's shelved.
type Event = shelve(Sort, is_saved: Bool) | save(Place)

test "the shelf agrees with a plain model of what goes first" (events: List<Event>) {
  var shelf = List<Kept<Int>>(), saved = List<Label>(), model = List<Shelved>()
  for plate_number, event in events {
    match event {
      :shelve(sort, is_saved) => {
        label = Label { ..[own, unfinished, design][Int(sort)], plate_number }
        if is_saved { saved.push(label) }
        receive(edit shelf, offer_of(label), 0, saved)
        model.insert(0, Shelved { label, is_saved })
        if model.size > 4 {
          going = Kind.all.filter_map(kind => model.find_last_where(kept => kept.kind() == kind))
          _ = model.remove(going[0])
        }
      }
      :save(place) => if place < model.size {
        saved.push(model[place].label)
        model[place].is_saved = true
      }
    }

    expect shelf.map(kept => kept.label) == model.map(kept => kept.label)
  }
}
