// Compares the planner with a model that tries every set of hires and every seating. The model is
// written from SPEC.md, and shares nothing with the program: its concerts go in as text.
import ./drawn { Chair, Model, Person, Piece, Scale, draw_model, model_text }
import ./helpers { concert_of, plan_for }

pub fn may_take(person: Person, piece: Piece, at: Int) -> Bool {
  not person.is_away and not piece.resting.has(person.name) and fits(person, piece.chairs[at])
}

// Whether the person may take the chair, unless they're absent.
pub fn fits(person: Person, chair: Chair) -> Bool {
  if not is_qualified(person, chair) { return false }
  if chair.seated is not none { return chair.seated == person.name }
  sections = person.sits else return true
  sections.has(chair.section)
}

pub fn is_qualified(person: Person, chair: Chair) -> Bool {
  chair.marks.instruments.all(instrument => person.plays.has(instrument))
    and (not chair.marks.is_principal or person.leads.has(chair.section))
}

pub fn has_walk(piece: Piece, a: Int, b: Int) -> Bool {
  piece.walks.any(
    walk => (walk.left.has(a) and walk.right.has(b)) or (walk.left.has(b) and walk.right.has(a))
  )
}

// `taken` has each person's chairs so far, and `left` the chairs that are still empty.
fn can_finish(piece: Piece, left: [Int], people: [Person], edit taken: List<List<Int>>) -> Bool {
  next = left.first() else return true
  for who, person in people {
    if not may_take(person, piece, next) { continue }
    if not taken[who].all(earlier => has_walk(piece, earlier, next)) { continue }

    // Two extras of one kind who have no chair yet would fare the same.
    if who > 0 and taken[who - 1].is_empty() and people[who - 1] == person { continue }
    taken[who].push(next)
    if can_finish(piece, left[1..], people, edit taken) { return true }
    _ = taken[who].pop()
  }

  false
}

pub fn can_cover(piece: Piece, chairs: [Int], people: [Person]) -> Bool {
  hardest_first = chairs.sorted_by(at => people.count(person => may_take(person, piece, at)))
  var taken = List.filled(people.size, List<Int>())
  can_finish(piece, hardest_first, people, edit taken)
}

pub fn all_chairs(piece: Piece) -> List<Int> { List.filled_by(piece.chairs.size, at => at) }

pub fn can_play_concert(model: Model, people: [Person]) -> Bool {
  model.pieces.all(piece => can_cover(piece, all_chairs(piece), people))
}

// Whether `budget` more extras, of the kinds from `first` on, could be enough.
fn is_enough(model: Model, people: [Person], first: Int, budget: Int) -> Bool {
  kind = model.kinds.get(first) else return can_play_concert(model, people)
  for count in 0..=min(budget, kind.limit else budget) {
    hired = List.filled(count, kind.person)
    if is_enough(model, people + hired, first + 1, budget - count) { return true }
  }

  false
}

// An extra for every chair of the concert is as many of a kind as could help.
pub fn everyone_available(model: Model) -> List<Person> {
  chairs = model.pieces.sum(piece => piece.chairs.size)
  model.regulars + model.kinds.flat_map(kind => List.filled(kind.limit else chairs, kind.person))
}

pub fn fewest_by_model(model: Model) -> Int? {
  if not can_play_concert(model, everyone_available(model)) { return none }
  var budget = 0
  while not is_enough(model, model.regulars, 0, budget) { budget += 1 }
  budget
}

fn fewest_by_planner(model: Model, seed: u32) -> Int? {
  plan = plan_for(concert_of(model_text(model, seed)), model) catch _ { return none }
  plan.hires.size
}

fn has_double_seat(piece: Piece) -> Bool {
  names = piece.chairs.filter_map(chair => chair.seated)
  Set.of(names).size < names.size
}

test "the planner hires as few as the model" (seed: u32, scale: Scale) {
  model = draw_model(seed, scale)
  expect fewest_by_planner(model, seed) == fewest_by_model(model)
}

test "they agree on a run of concerts, which has every kind of outcome" {
  set_time_limit(120s)
  (scale, concerts) = each(
    (Scale.small, 5000),
    (Scale.large, 2000),
    (Scale.small_managed, 5000),
    (Scale.large_managed, 3000),
    (Scale.cued, 2000),
    (Scale.cued_managed, 2000),
  )
  var impossible = 0, large = 0, saved_by_walks = 0
  for at in 0..concerts {
    seed = u32(at)
    model = draw_model(seed, scale)
    fewest = fewest_by_model(model)
    expect (seed, fewest_by_planner(model, seed)) == (seed, fewest)

    without_walks = Model {
      ..model,
      pieces: model.pieces.map(piece => Piece { ..piece, walks: [] }),
    }

    if fewest is none { impossible += 1 }
    if fewest is some(count) and count >= 3 { large += 1 }

    // Without its walk, someone's second seat would be a mistake in the input.
    if model.pieces.any(piece => has_double_seat(piece)) { continue }
    if fewest_by_planner(without_walks, seed) != fewest { saved_by_walks += 1 }
  }

  expect impossible > 200 and large > 200 and saved_by_walks > 200
}
