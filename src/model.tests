// Compares the planner with a model that tries every set of hires and every seating. The model is
// written from SPEC.md, and shares nothing with the program: its concerts go in as text.
import random { Rng }
import ./helpers { concert_of }
import ./planner

// The model's instruments and sections are positions in this list.
const names: List<Text> = ["fl", "ob", "cl", "bn"]

type Person { plays: List<Int>, leads: List<Int> }
type Kind { person: Person, limit: Int? }
type Chair { section: Int, number: Int, doubles: Int?, is_principal: Bool, is_offstage: Bool }
type Piece { chairs: List<Chair>, walks: List<(Int, Int)> }
type Model { regulars: List<Person>, kinds: List<Kind>, pieces: List<Piece> }

fn may_take(person: Person, chair: Chair) -> Bool {
  if chair.doubles is some(other) and not person.plays.has(other) { return false }
  person.plays.has(chair.section) and (not chair.is_principal or person.leads.has(chair.section))
}

// `seated` has the person in each of the first chairs.
fn can_finish(piece: Piece, people: [Person], edit seated: List<Int>) -> Bool {
  next = seated.size
  if next == piece.chairs.size { return true }
  for who, person in people {
    var is_free = true
    for earlier, occupant in seated {
      if occupant == who and not piece.walks.has((earlier, next)) { is_free = false }
    }

    if is_free and may_take(person, piece.chairs[next]) {
      seated.push(who)
      if can_finish(piece, people, edit seated) { return true }
      _ = seated.pop()
    }
  }

  false
}

// Whether `budget` more extras, of the kinds from `first` on, could be enough.
fn is_enough(model: Model, people: [Person], first: Int, budget: Int) -> Bool {
  kind = model.kinds.get(first) else return model.pieces.all(piece => {
    var seated = List<Int>()
    can_finish(piece, people, edit seated)
  })

  for count in 0..=min(budget, kind.limit else budget) {
    hired = List.filled(count, kind.person)
    if is_enough(model, people + hired, first + 1, budget - count) { return true }
  }

  false
}

fn fewest_by_model(model: Model) -> Int? {
  // An extra for every chair of the concert is as many as could help.
  for budget in 0..=model.pieces.sum(piece => piece.chairs.size) {
    if is_enough(model, model.regulars, 0, budget) { return budget }
  }

  none
}

fn draw_person(edit rng: Rng) -> Person {
  var person = Person { plays: [], leads: [] }
  for _ in 0..=rng.below(5) { person.plays.push_unique(rng.below(names.size)) }
  for section in person.plays {
    if rng.below(3) > 0 { person.leads.push(section) }
  }

  person
}

fn draw_piece(edit rng: Rng) -> Piece {
  var sections = List<Int>(), piece = Piece { chairs: [], walks: [] }
  for _ in 0..rng.below(6) { sections.push(rng.below(names.size)) }
  for section in sections.sorted() {
    other = rng.below(4 * names.size)
    piece.chairs.push(Chair {
      section,
      number: piece.chairs.count(chair => chair.section == section) + 1,
      doubles: if other < names.size and other != section { other } else { none },
      is_principal: rng.below(4) == 0,
      is_offstage: rng.below(2) == 0,
    })
  }

  tendency = rng.below(5)
  for b, later in piece.chairs {
    for a, earlier in piece.chairs[..b] {
      if (earlier.is_offstage or later.is_offstage) and rng.below(4) < tendency {
        piece.walks.push((a, b))
      }
    }
  }

  piece
}

fn draw_model(seed: u32) -> Model {
  var rng = random.new(seed), model = Model { regulars: [], kinds: [], pieces: [] }
  for _ in 0..rng.below(4) { model.regulars.push(draw_person(edit rng)) }
  for _ in 0..rng.below(5) {
    limit = rng.below(8)
    model.kinds.push(Kind {
      person: draw_person(edit rng),
      limit: if limit < 3 { limit } else { none },
    })
  }

  for _ in 0..=rng.below(3) { model.pieces.push(draw_piece(edit rng)) }
  model
}

fn skills_text(person: Person) -> Text {
  plays = person.plays.map(at => names[at]).join(", ")
  if person.leads.is_empty() { return plays }
  "{plays}; leads {person.leads.map(at => names[at]).join(", ")}"
}

fn section_text(chairs: [Chair]) -> Text {
  var annotations = List<Text>()
  for chair in chairs {
    var marks = "p".repeat(Int(chair.is_principal))
    if chair.doubles is some(other) { marks += "/{names[other]}" }
    if chair.is_offstage { marks += " off" }
    if marks != "" { annotations.push("{chair.number}{marks}") }
  }

  if annotations.is_empty() { "{chairs.size}" } else { "{chairs.size}[{annotations.join(", ")}]" }
}

fn model_text(model: Model) -> Text {
  var lines = List<Text>()
  for at, person in model.regulars { lines.push("musician {at}: {skills_text(person)}") }
  for at, kind in model.kinds {
    limit = kind.limit.map(most => "; up to {most}") else ""
    lines.push("extra {at}: {skills_text(kind.person)}{limit}")
  }

  for piece in model.pieces {
    sections = List.filled_by(
      names.size,
      at => section_text(piece.chairs.filter(chair => chair.section == at)),
    )
    lines.push("work Piece: {sections.join(".")}")
    parts = piece.chairs.map(chair => "{names[chair.section]} {chair.number}")
    for (a, b) in piece.walks { lines.push("walk {parts[a]} with {parts[b]}") }
  }

  lines.join("\n")
}

fn fewest_by_planner(model: Model) -> Int? {
  plan = planner.plan_concert(concert_of(model_text(model))) catch _ { return none }
  plan.hires.size
}

test "the planner hires as few as the model" (seed: u32) {
  model = draw_model(seed)
  expect fewest_by_planner(model) == fewest_by_model(model)
}

test "they agree on a run of concerts, which has every kind of outcome" {
  set_time_limit(120s)
  var impossible = 0, large = 0, saved_by_walks = 0
  for seed in 0..5000 {
    model = draw_model(u32(seed))
    fewest = fewest_by_model(model)
    expect (seed, fewest_by_planner(model)) == (seed, fewest)

    without_walks = Model {
      ..model,
      pieces: model.pieces.map(piece => Piece { ..piece, walks: [] }),
    }

    if fewest is none { impossible += 1 }
    if fewest is some(count) and count >= 3 { large += 1 }
    if fewest_by_planner(without_walks) != fewest { saved_by_walks += 1 }
  }

  expect impossible > 200 and large > 200 and saved_by_walks > 200
}
