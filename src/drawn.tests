// Draws concerts at random, and writes them as the manager would.
import random { Rng }
import ./model { seat_problem }
import ./records { Chair, DrawnConcert, Kind, Marks, Person, Piece, Walk }

// The most of each thing that a concert has. A small one has so few sections that its players
// nearly always compete, and a large one has room for ranges of chairs. In a managed one, the
// manager also says who may play where. In a cued one, most chairs are in short offstage cues.
pub table Scale | sections: Int | chairs: Int | regulars: Int | kinds: Int | pieces: Int {
  small         | 4             | 5           | 3             | 4          | 3
  large         | 5             | 9           | 7             | 5          | 4
  small_managed | 3             | 5           | 5             | 4          | 3
  large_managed | 4             | 8           | 9             | 5          | 3
  cued          | 3             | 9           | 4             | 4          | 2
  cued_managed  | 3             | 9           | 6             | 4          | 2
}

// How many concerts to draw in a long run.
pub table run_length(scale: Scale) -> Int {
  :small or :small_managed         => 5000
  :large_managed                   => 3000
  :large or :cued or :cued_managed => 2000
}

fn Scale.is_managed(self) -> Bool { self is :small_managed | :large_managed | :cued_managed }

fn Scale.has_cues(self) -> Bool { self is :cued | :cued_managed }

const woodwind: List<Text> = ["flute", "oboe", "clarinet", "bassoon"]
const brass: List<Text> = ["horn", "trumpet", "trombone", "tuba"]
const others: List<Text> = ["timpani", "percussion", "harp"]
const strings: List<Text> = ["first-violin", "second-violin", "viola", "cello", "double-bass"]

// These never have a section of their own here.
const auxiliaries: List<Text> = ["piccolo", "english-horn"]

const abbreviations: Map<Text, Text> = Map.of_pairs([
  ("flute", "fl"),
  ("oboe", "ob"),
  ("clarinet", "cl"),
  ("bassoon", "bn"),
  ("horn", "hn"),
  ("trumpet", "tpt"),
  ("trombone", "tbn"),
  ("timpani", "timp"),
  ("percussion", "perc"),
  ("harp", "hp"),
  ("violin", "vn"),
  ("viola", "va"),
  ("cello", "vc"),
  ("double-bass", "db"),
  ("piccolo", "picc"),
  ("english-horn", "eh"),
])

pub fn usual_instrument(section: Str) -> Text {
  if section.ends_with("-violin") { "violin" } else { section }
}

pub fn pick(edit rng: Rng, choices: [Text]) -> Text { choices[rng.below(choices.size)] }

// The few sections and instruments that one concert uses. Its sections are in score order.
type Palette { sections: List<Text>, instruments: List<Text> }

fn draw_palette(edit rng: Rng, scale: Scale) -> Palette {
  score_order = woodwind + brass + others + strings
  var chosen: List<Text> = if rng.below(3) == 0 { copy strings[..2] } else { [] }
  count = if scale is :small { scale.sections } else { 1 + rng.below(scale.sections) }
  while chosen.size < count { chosen.push_unique(pick(edit rng, score_order)) }

  var instruments = chosen.map(section => usual_instrument(section))
  if rng.below(2) == 0 { instruments.push(pick(edit rng, auxiliaries)) }
  Palette { sections: score_order.filter(section => chosen.has(section)), instruments }
}

fn draw_person(edit rng: Rng, name: Str, palette: Palette) -> Person {
  var person = Person { name, plays: [], leads: [] }
  for _ in 0..=rng.below(5) {
    person.plays.push_unique(pick(edit rng, palette.instruments))
  }

  for section in palette.sections {
    if person.plays.has(usual_instrument(section)) and rng.below(3) > 0 {
      person.leads.push(section)
    }
  }

  person
}

fn draw_marks(edit rng: Rng, section: Str, palette: Palette) -> Marks {
  var instruments: List<Text> = [usual_instrument(section)]
  substitute = pick(edit rng, palette.instruments)

  // README.md doesn't let "=" name an instrument that's among the others.
  if rng.below(6) == 0 and not others.has(substitute) { instruments = [substitute] }
  while rng.below(5) == 0 { instruments.push_unique(pick(edit rng, palette.instruments)) }
  Marks { instruments, is_principal: rng.below(4) == 0, is_offstage: rng.below(2) == 0 }
}

// Widens a chair into a range, now and then.
fn draw_side(edit rng: Rng, chairs: [Chair], first: Int) -> List<Int> {
  var side: List<Int> = [first]
  for at in first + 1..chairs.size {
    if chairs[at].section != chairs[first].section or rng.below(2) == 0 { break }
    side.push(at)
  }

  side
}

fn is_allowed(walk: Walk, chairs: [Chair]) -> Bool {
  walk.left.all(
    a => walk.right.all(
      b => a != b and (chairs[a].marks.is_offstage or chairs[b].marks.is_offstage)
    )
  )
}

fn draw_piece(edit rng: Rng, scale: Scale, palette: Palette) -> Piece {
  var sections = List<Int>(), chairs = List<Chair>(), walks = List<Walk>()
  for _ in 0..rng.below(scale.chairs + 1) { sections.push(rng.below(palette.sections.size)) }
  for at in sections.sorted() {
    section = palette.sections[at]
    number = chairs.count(chair => chair.section == section) + 1
    is_like_previous = number > 1 and rng.below(3) == 0
    marks = if is_like_previous {
      chairs[chairs.size - 1].marks
    } else {
      draw_marks(edit rng, section, palette)
    }

    chairs.push(Chair { section, number, marks })
  }

  tendency = rng.below(5)
  for b in 0..chairs.size {
    for a in 0..b {
      if rng.below(max(4, chairs.size - 1)) >= tendency { continue }
      (left, right) = if rng.below(2) == 0 { (a, b) } else { (b, a) }
      wide = Walk {
        left: draw_side(edit rng, chairs, left),
        right: draw_side(edit rng, chairs, right),
      }

      narrow = Walk { left: [left], right: [right] }
      if is_allowed(wide, chairs) {
        walks.push(wide)
      } else if is_allowed(narrow, chairs) {
        walks.push(narrow)
      }
    }
  }

  Piece { chairs, walks }
}

// Spreads the chairs over the stage, which is cue 0, and four cues. There's time between most of
// those, and a walk is left out now and then.
fn draw_cues(edit rng: Rng, edit piece: Piece) {
  cues = List.filled_by(piece.chairs.size, _ => rng.below(5))
  has_time = List.filled_by(5, later => List.filled_by(later, _ => rng.below(5) > 0))
  piece.walks.clear()
  for b, later in cues {
    piece.chairs[b].marks.is_offstage = later > 0
    for a, earlier in cues {
      if earlier < later and has_time[later][earlier] and rng.below(20) > 0 {
        piece.walks.push(Walk { left: [a], right: [b] })
      }
    }
  }
}

fn draw_absences(edit rng: Rng, edit drawn: DrawnConcert) {
  for edit person in drawn.regulars {
    person.is_away = rng.below(8) == 0
    for edit piece in drawn.pieces {
      if rng.below(8) == 0 { piece.resting.push(person.name) }
    }
  }
}

fn draw_sits(edit rng: Rng, person: Person, palette: Palette) -> List<Text>? {
  sections = palette.sections.filter(section => person.leads.has(section) or rng.below(2) == 0)
  if sections.is_empty() or rng.below(3) == 0 { none } else { sections }
}

// Draws only seats that can be kept.
fn draw_seats(edit rng: Rng, edit piece: Piece, regulars: [Person]) {
  for at in 0..piece.chairs.size {
    suitable = regulars.filter(person => seat_problem(piece, at, person) is none)
    if suitable.is_empty() or rng.below(4) > 0 { continue }
    piece.chairs[at].seated = suitable[rng.below(suitable.size)].name
  }
}

pub fn draw_concert(seed: u32, scale: Scale) -> DrawnConcert {
  var rng = random.new(seed)
  var drawn = DrawnConcert { regulars: [], kinds: [], pieces: [] }
  palette = draw_palette(edit rng, scale)
  for at in 0..rng.below(scale.regulars + 1) {
    drawn.regulars.push(draw_person(edit rng, "Regular {at}", palette))
  }

  for at in 0..rng.below(scale.kinds + 1) {
    limit = rng.below(8)
    drawn.kinds.push(Kind {
      person: draw_person(edit rng, "Kind {at}", palette),
      limit: if limit < 3 { limit } else { none },
    })
  }

  for _ in 0..=rng.below(scale.pieces) { drawn.pieces.push(draw_piece(edit rng, scale, palette)) }
  if scale.has_cues() {
    drawn.forces_factoring = true
    for edit piece in drawn.pieces { draw_cues(edit rng, edit piece) }
  }

  if not scale.is_managed() { return drawn }
  for edit person in drawn.regulars {
    person.leads.retain(_ => rng.below(3) > 0)  // Or else few could be kept out of a section.
    person.sits = draw_sits(edit rng, person, palette)
  }

  draw_absences(edit rng, edit drawn)
  for edit piece in drawn.pieces { draw_seats(edit rng, edit piece, drawn.regulars) }
  drawn
}

// Where README.md has several ways to write a thing, the functions below choose one at random.
fn name_text(edit rng: Rng, name: Str) -> Text {
  pick(edit rng, [name, name.upper_ascii(), abbreviations.get(name) else name])
}

fn names_text(edit rng: Rng, names: [Text]) -> Text {
  names.map(name => name_text(edit rng, name)).join(", ")
}

fn person_text(edit rng: Rng, person: Person) -> Text {
  var text = "{person.name}: {names_text(edit rng, person.plays)}"
  if not person.leads.is_empty() { text += "; leads {names_text(edit rng, person.leads)}" }
  if person.sits is some(sections) { text += "; sits {names_text(edit rng, sections)}" }
  text
}

fn range_text(first: Chair, last: Chair) -> Text {
  if first == last { "{first.number}" } else { "{first.number}-{last.number}" }
}

fn section_text(edit rng: Rng, section: Str, piece: Piece) -> Text {
  var chairs = piece.chairs.filter(chair => chair.section == section), text = "{chairs.size}"
  if not chairs.is_empty() and chairs[0].marks.is_principal and rng.below(2) == 0 {
    chairs[0].marks.is_principal = false
    text += "p"
  }

  if others.has(section) { text += " {name_text(edit rng, section)}" }
  var annotations = List<Text>()
  for run in chairs.chunks_by(chair => chair.marks) {
    Marks { instruments, is_principal, is_offstage } = run[0].marks
    var marks = "p".repeat(Int(is_principal))
    if instruments[0] != usual_instrument(section) {
      marks += "={name_text(edit rng, instruments[0])}"
    }

    for doubling in instruments[1..] { marks += "/{name_text(edit rng, doubling)}" }
    if is_offstage { marks += " off" }
    if marks != "" {
      annotations.push(range_text(run[0], run[run.size - 1]) + marks)
    }
  }

  rng.shuffle(edit annotations)
  if annotations.is_empty() { text } else { "{text}[{annotations.join(", ")}]" }
}

fn shorthand_text(edit rng: Rng, piece: Piece) -> Text {
  var groups = List<Text>()
  for sections in [woodwind, brass, others, strings] {
    used = sections.filter(section => piece.chairs.any(chair => chair.section == section))
    groups.push(
      if used.is_empty() and (sections == others or rng.below(2) == 0) {
        "0"
      } else if sections == others {
        used.map(section => section_text(edit rng, section, piece)).join(", ")
      } else {
        sections.map(section => section_text(edit rng, section, piece)).join(".")
      }
    )
  }

  if groups[2] == "0" and rng.below(2) == 0 { _ = groups.remove(2) }
  while groups.size > 1 and groups.last() == "0" and rng.below(4) > 0 { _ = groups.pop() }
  groups.join(pick(edit rng, [" - ", "-", " – ", "—"]))
}

fn side_text(edit rng: Rng, side: [Int], chairs: [Chair]) -> Text {
  first = chairs[side[0]]
  "{name_text(edit rng, first.section)} {range_text(first, chairs[side[side.size - 1]])}"
}

// Puts a line that ends with a name anywhere from `first` on, and now and then repeats it.
fn scatter(edit rng: Rng, edit lines: List<Text>, first: Int, opening: Str, name: Str) {
  for _ in 0..=Int(rng.below(4) == 0) {
    spelling = pick(edit rng, [name, name.upper_ascii(), name.replace(" ", "  ")])
    lines.insert(first + rng.below(lines.size - first + 1), "{opening} {spelling}")
  }
}

pub fn concert_text(drawn: DrawnConcert, seed: u32) -> Text {
  var rng = random.new(~seed), lines = List<Text>()
  for person in drawn.regulars { lines.push("musician {person_text(edit rng, person)}") }
  for kind in drawn.kinds {
    limit = kind.limit.map(most => "; up to {most}") else ""
    lines.push("extra {person_text(edit rng, kind.person)}{limit}")
  }

  for piece in drawn.pieces {
    lines.push("work Piece: {shorthand_text(edit rng, piece)}")
    below_work = lines.size
    for walk in piece.walks {
      left = side_text(edit rng, walk.left, piece.chairs)
      lines.push("walk {left} with {side_text(edit rng, walk.right, piece.chairs)}")
    }

    for name in piece.resting { scatter(edit rng, edit lines, below_work, "rest", name) }
    for chair in piece.chairs {
      name = chair.seated else continue
      opening = "seat {name_text(edit rng, chair.section)} {chair.number}:"
      scatter(edit rng, edit lines, below_work, opening, name)
    }
  }

  for person in drawn.regulars {
    if person.is_away {
      scatter(edit rng, edit lines, drawn.regulars.size, "away", person.name)
    }
  }

  lines.join("\n")
}

pub fn drawn_text(seed: u32, scale: Scale) -> Text { concert_text(draw_concert(seed, scale), seed) }

test "the drawn concerts have every mark, ranges in walks, and both violin sections" {
  var texts = List<Text>(), two_violin_leaders = 0, range_walks = 0
  for seed in 0..500 {
    drawn = draw_concert(u32(seed), :large)
    texts.push(concert_text(drawn, u32(seed)))
    for piece in drawn.pieces {
      led = piece.chairs.filter(chair => chair.marks.is_principal).map(chair => chair.section)
      if led.has("first-violin") and led.has("second-violin") { two_violin_leaders += 1 }
      if piece.walks.any(walk => walk.left.size > 1 and walk.right.size > 1) { range_walks += 1 }
    }
  }

  expect two_violin_leaders > 20 and range_walks > 20
  for mark in ["=", "/", "p[", "[1-2", " off", "; up to", "—"] {
    expect texts.count(text => text.contains(mark)) > 20
  }
}

test "the managed concerts have seats outside someone's sections, and two for one person" {
  var outside = 0, doubled = 0
  for seed in 0..500 {
    drawn = draw_concert(u32(seed), :large_managed)
    for piece in drawn.pieces {
      for person in drawn.regulars {
        seats = piece.chairs.filter(chair => chair.seated == person.name)
        if seats.size > 1 { doubled += 1 }
        if person.sits is some(sections) {
          outside += seats.count(chair => not sections.has(chair.section))
        }
      }
    }
  }

  expect outside > 20 and doubled > 20
}
