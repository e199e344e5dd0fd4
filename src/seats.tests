import random
import ./drawn { concert_text, draw_concert }
import ./helpers { mistakes_in }
import ./model { seat_problem }

const flutes = """
  musician Ana: fl, picc; leads fl
  musician Ben: fl; sits oboe
  work W: 3p[2/picc, 3 off].0.0.0

  """

test "a seat never excuses an instrument or approval to lead" {
  expect mistakes_in(flutes + "seat fl 1: Ben\nseat fl 2: Ben") == """
    4:1: Ben isn't qualified for flute 1: isn't approved to lead flute
    5:1: Ben isn't qualified for flute 2: doesn't play piccolo
    """
}

test "an absence is reported at the seat, whichever comes first" {
  (absence, reason) = each(("away Ana", "Ana is away"), ("rest Ana", "Ana rests in this work"))
  expect mistakes_in(flutes + "seat fl 1: Ana\n{absence}") == "4:1: {reason}"
  expect mistakes_in(flutes + "{absence}\nseat fl 1: Ana") == "5:1: {reason}"
}

test "a rest or a seat in another work is no obstacle" {
  others = "work X: 1.0.0.0\nrest Ana\nseat fl 1: Ben\nwork Y: 2.0.0.0\nseat fl 2: Ana"
  expect mistakes_in(flutes + "seat fl 1: Ana\n{others}") == ""
}

test "of two people in one part the later is reported, and a repeat adds nothing" {
  expect mistakes_in(flutes + "seat fl 3: Ana\nseat fl 3: Ben\n".repeat(2))
    == "5:1: Ana is already seated in flute 3"
}

test "one person's seats need a walk between every two" {
  seats = "seat fl 1: Ana\nseat fl 3: Ana\nwalk fl 3 with fl 1-2\n"
  expect mistakes_in(flutes + seats) == ""
  expect mistakes_in(flutes + seats + "seat fl 2: Ana")
    == "7:1: Ana is seated in flute 1 too, with no walk between that and flute 2"
}

test "one more seat in a drawn concert is a mistake just when it can't be kept" {
  var outcomes = Set<Text?>()
  for seed in 0..1000 {
    var rng = random.new(seed)
    drawn = draw_concert(u32(seed), :large_managed)
    piece = drawn.pieces[drawn.pieces.size - 1]
    person = rng.choice(drawn.regulars) else continue
    chair = rng.choice(piece.chairs) else continue
    problem = seat_problem(piece, piece.chairs.find(chair) else panic("it's a chair"), person)
    text = "{concert_text(drawn, u32(seed))}\nseat {chair.name()}: {person.name}"
    found = mistakes_in(text)
    if problem is some(word) {
      expect found.lines().size == 1 and found.starts_with("{text.lines().size}:1: ")
      expect found.contains(word)
    } else {
      expect found == ""
    }

    outcomes.add(problem)
  }

  expect outcomes.size == 6
}
