// Draws works in which a small band plays cue after cue. They're too large for the model, so each
// is written for its players, and needs them all at one moment. That gives its minimum.
import random { Rng }
import ./drawn { pick }
import ./printed { printed_plan }
import ./records { Chair, DrawnConcert, Kind, Marks, Person, Piece, Walk }

// What keeps someone from playing in every cue.
type Hindrance =
  | nothing
  | pit         // Half of the players are in the pit, and can't leave it.
  | pit_leaves  // The same, but in most cues there's one part that each of those may walk to.
  | next_cue    // There's no time between one cue and the next.
  | some_cues   // Nor is there between some others.

const trumpets: List<Text> = ["trumpet", "cornet", "flugelhorn", "bass-trumpet"]

fn draw_trumpeter(edit rng: Rng, name: Str) -> Person {
  plays = trumpets.filter(each => each == "trumpet" or rng.below(3) > 0)
  Person { name, plays, leads: if rng.below(2) == 0 { ["trumpet"] } else { [] } }
}

// Cue 0 is the pit, if there is one. Between them, cues 0 and 1 have a part for everyone.
fn has_part(edit rng: Rng, hindrance: Hindrance, cue: Int, player: Int) -> Bool {
  is_free = match hindrance {
    :nothing => true
    :pit_leaves if cue > 1 => true
    :pit | :pit_leaves => player % 2 == min(cue, 1)
    :next_cue | :some_cues => player % 2 == cue % 2
  }

  is_free and (cue <= 1 or rng.below(6) > 0)
}

fn has_time(edit rng: Rng, hindrance: Hindrance, earlier: Int, later: Int) -> Bool {
  match hindrance {
    :nothing => true
    :pit | :pit_leaves => earlier > 0
    :next_cue => later - earlier > 1
    :some_cues => later - earlier > 1 and ((later - earlier) % 2 == 0 or rng.below(6) > 0)
  }
}

fn draw_opera(edit rng: Rng, hindrance: Hindrance, cues: Int, band: [Person]) -> Piece {
  has_pit = hindrance is :pit | :pit_leaves
  var piece = Piece { chairs: [], walks: [] }, by_cue = List<List<Int>>()
  for cue in 0..cues + Int(has_pit) {
    var positions = List<Int>()
    for player, person in band {
      if not has_part(edit rng, hindrance, cue, player) { continue }
      marks = Marks {
        instruments: [pick(edit rng, person.plays)],
        is_principal: positions.is_empty() and not person.leads.is_empty(),
        is_offstage: cue > 0 or not has_pit,
      }

      at = piece.chairs.size
      positions.push(at)
      piece.chairs.push(Chair { section: "trumpet", number: at + 1, marks })
      if has_pit and cue > 1 and player % 2 == 0 {
        piece.walks.push(Walk { left: [at], right: [player / 2] })
      }
    }

    for earlier, others in by_cue {
      if positions.size > 0 and others.size > 0 and has_time(edit rng, hindrance, earlier, cue) {
        piece.walks.push(Walk { left: positions, right: others })
      }
    }

    by_cue.push(positions)
  }

  piece
}

// The limit on a test's time is what fails this, if each cue multiplies the work.
test "a small band gets its minimum, with as many as sixteen cues" {
  (hindrance, cues) = (each(Hindrance.all), each(16, 9, 5))
  for seed in 0..6 {
    var rng = random.new(u32(seed)), band = List<Person>()
    for at in 0..4 + rng.below(4) { band.push(draw_trumpeter(edit rng, "Player {at}")) }
    extras = rng.below(4)
    drawn = DrawnConcert {
      regulars: band[extras..],
      kinds: band[..extras].map(person => Kind { person, limit: none }),
      pieces: [draw_opera(edit rng, hindrance, cues, band)],
    }

    expect (seed, printed_plan(drawn, u32(seed))?.hires.size) == (seed, some(extras))
    if extras > 0 {
      expect printed_plan(DrawnConcert { ..drawn, kinds: [] }, u32(seed)) is none
    }
  }
}
