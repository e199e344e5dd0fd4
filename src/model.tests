// The slow model, which tries every set of hires and every assignment. It's written from SPEC.md,
// and shares nothing with the program.
import ./records { Chair, DrawnConcert, Person, Piece }

pub fn may_take(person: Person, piece: Piece, at: Int) -> Bool {
  not person.is_away and not piece.resting.has(person.name) and fits(person, piece.chairs[at])
}

// Whether the person may take the chair, unless they're absent.
pub fn fits(person: Person, chair: Chair) -> Bool {
  if not is_qualified(person, chair) { return false }
  if chair.seated is not none { return chair.seated == person.name }
  sections = person.sits else return true
  sections.has(chair.section)
}

pub fn is_qualified(person: Person, chair: Chair) -> Bool {
  chair.marks.instruments.all(instrument => person.plays.has(instrument))
    and (not chair.marks.is_principal or person.leads.has(chair.section))
}

pub fn has_walk(piece: Piece, a: Int, b: Int) -> Bool {
  piece.walks.any(
    walk => (walk.left.has(a) and walk.right.has(b)) or (walk.left.has(b) and walk.right.has(a))
  )
}

// A word from the reason that a seat can't be added to those that the piece has, if there is one.
pub fn seat_problem(piece: Piece, at: Int, person: Person) -> Text? {
  chair = piece.chairs[at]
  if not is_qualified(person, chair) { return "qualified" }
  if person.is_away { return "away" }
  if piece.resting.has(person.name) { return "rests" }
  if chair.seated is some(name) and name != person.name { return "already" }
  for other, taken in piece.chairs {
    if other != at and taken.seated == person.name and not has_walk(piece, at, other) {
      return "walk"
    }
  }

  none
}

// `taken` has each person's chairs so far, and `left` the chairs that are still empty.
fn can_finish(piece: Piece, left: [Int], people: [Person], edit taken: List<List<Int>>) -> Bool {
  next = left.first() else return true
  for who, person in people {
    if not may_take(person, piece, next) { continue }
    if not taken[who].all(earlier => has_walk(piece, earlier, next)) { continue }

    // Two extras of one kind who have no chair yet would fare the same.
    if who > 0 and taken[who - 1].is_empty() and people[who - 1] == person { continue }
    taken[who].push(next)
    if can_finish(piece, left[1..], people, edit taken) { return true }
    _ = taken[who].pop()
  }

  false
}

pub fn can_cover(piece: Piece, chairs: [Int], people: [Person]) -> Bool {
  hardest_first = chairs.sorted_by(at => people.count(person => may_take(person, piece, at)))
  var taken = List.filled(people.size, List<Int>())
  can_finish(piece, hardest_first, people, edit taken)
}

pub fn all_chairs(piece: Piece) -> List<Int> { List.filled_by(piece.chairs.size, at => at) }

pub fn can_play_concert(drawn: DrawnConcert, people: [Person]) -> Bool {
  drawn.pieces.all(piece => can_cover(piece, all_chairs(piece), people))
}

// Whether `budget` more extras, of the kinds from `first` on, could be enough.
fn is_enough(drawn: DrawnConcert, people: [Person], first: Int, budget: Int) -> Bool {
  kind = drawn.kinds.get(first) else return can_play_concert(drawn, people)
  for count in 0..=min(budget, kind.limit else budget) {
    hired = List.filled(count, kind.person)
    if is_enough(drawn, people + hired, first + 1, budget - count) { return true }
  }

  false
}

// An extra for every chair of the concert is as many of a kind as could help.
pub fn everyone_available(drawn: DrawnConcert) -> List<Person> {
  chairs = drawn.pieces.sum(piece => piece.chairs.size)
  drawn.regulars + drawn.kinds.flat_map(kind => List.filled(kind.limit else chairs, kind.person))
}

pub fn fewest_by_model(drawn: DrawnConcert) -> Int? {
  if not can_play_concert(drawn, everyone_available(drawn)) { return none }
  var budget = 0
  while not is_enough(drawn, drawn.regulars, 0, budget) { budget += 1 }
  budget
}
