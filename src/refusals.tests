// Reads back what the manager is told when a drawn concert can't be staffed, and checks that it
// names the right parts and players.
import ./drawn { Scale, concert_text, draw_concert }
import ./helpers { concert_of, plan_for }
import ./model { all_chairs, can_cover, everyone_available, fits, may_take }
import ./printed { remarks_on }
import ./records { Chair, DrawnConcert, Person, Piece }
import ./report

fn described(chair: Chair) -> Text {
  remarks = remarks_on(chair)
  if remarks.is_empty() { chair.name() } else { "{chair.name()} ({remarks.join(", ")})" }
}

fn could_take_any(person: Person, piece: Piece, chairs: [Int]) -> Bool {
  chairs.any(at => may_take(person, piece, at))
}

fn qualified_for(drawn: DrawnConcert, piece: Piece, chairs: [Int]) -> List<Text> {
  regulars = drawn.regulars.filter(person => could_take_any(person, piece, chairs))
  kinds = drawn.kinds.filter(kind => could_take_any(kind.person, piece, chairs))
  regulars.map(person => person.name) + kinds.map(kind => {
    "extra {kind.person.name}{kind.limit.map(most => " (up to {most})") else ""}"
  })
}

fn unavailable_for(drawn: DrawnConcert, piece: Piece, chairs: [Int]) -> List<Text> {
  drawn.regulars
    .filter(person => person.is_away or piece.resting.has(person.name))
    .filter(person => chairs.any(at => fits(person, piece.chairs[at])))
    .map(person => "{person.name} ({if person.is_away { "away" } else { "resting" }})")
}

// The chairs that each of a work's shortages names. Its other words have to follow from those.
fn read_shortages(lines: [Str], drawn: DrawnConcert, piece: Piece) -> List<List<Int>> {
  var shortages = List<List<Int>>(), at = 0
  while at < lines.size {
    line = lines[at]
    chairs = all_chairs(piece).filter(chair => line.contains(" {piece.chairs[chair].name()}"))
    parts = chairs.map(chair => described(piece.chairs[chair])).join(", ")
    qualified = qualified_for(drawn, piece, chairs)
    if qualified.is_empty() {
      expect line == "  Nobody is qualified for {parts}."
      at += 1
    } else {
      expect line == "  Too few players for {parts}."
      names = lines[at + 1].trim_prefix("    Qualified: ").split_text("; ").map(name => "{name}")
      expect names.sorted() == qualified.sorted()
      at += 2
    }

    // Nobody is called qualified while a seat that isn't named might be keeping them away.
    for other, chair in piece.chairs {
      if chair.seated is some(name) and qualified.has(name) { expect chairs.has(other) }
    }

    unavailable = unavailable_for(drawn, piece, chairs)
    if not unavailable.is_empty() {
      expect lines[at] == "    Unavailable: {unavailable.join("; ")}"
      at += 1
    }

    shortages.push(chairs)
  }

  shortages
}

// The chairs that compete with `first` for the same players, directly or by way of others.
fn rivals_of(first: Int, drawn: DrawnConcert, piece: Piece) -> List<Int> {
  people = drawn.regulars + drawn.kinds.map(kind => kind.person)
  var rivals: List<Int> = [first]
  for _ in piece.chairs {
    wanted = people.filter(person => could_take_any(person, piece, rivals))
    for at in all_chairs(piece) {
      if wanted.any(person => may_take(person, piece, at)) { rivals.push_unique(at) }
    }
  }

  rivals
}

// Returns how many shortages there are.
fn expect_right_shortages(seed: u32, scale: Scale) -> Int {
  drawn = draw_concert(seed, scale)
  concert = concert_of(concert_text(drawn, seed))
  var text = "", count = 0
  _ = plan_for(concert, drawn) catch e { text = report.gaps_text(concert, e.gaps) }
  blocks = text.split_text("\n\n").map(block => block.lines())
  everyone = everyone_available(drawn)
  for at, piece in drawn.pieces {
    block = blocks.first_where(lines => lines.first() == "Work {at + 1}: Piece")
    shortages = if block is some(lines) { read_shortages(lines[1..], drawn, piece) } else { [] }
    expect (block is none) == shortages.is_empty()
    count += shortages.size

    // Each is real, even if the rest of the work were left out.
    for chairs in shortages { expect not can_cover(piece, chairs, everyone) }

    // There's one for each set of rivals that can't be covered, and none for the rest.
    for chair in all_chairs(piece) {
      rivals = rivals_of(chair, drawn, piece)
      named = shortages.filter(chairs => chairs.any(each => rivals.has(each)))
      expect named.size == Int(not can_cover(piece, rivals, everyone))

      // A part that nobody could play is never listed with one that has players.
      is_unplayable = qualified_for(drawn, piece, [chair]).is_empty()
      for chairs in named {
        expect if is_unplayable {
          qualified_for(drawn, piece, chairs).is_empty()
        } else {
          chairs.all(each => rivals.has(each))
        }
      }
    }
  }

  count
}

test "a refusal names the parts that can't be covered" (seed: u32, scale: Scale) {
  _ = expect_right_shortages(seed, scale)
}

test "so do those for a run of concerts" {
  set_time_limit(120s)
  scale = each(Scale.all)
  var shortages = 0
  for seed in 0..1000 { shortages += expect_right_shortages(u32(seed), scale) }
  expect shortages > 500
}
