import ./helpers { concert_of }

fn report_on(text: Str) -> Text {
  concert = concert_of(text)
  plan_text(concert, planner.plan_concert(concert)) catch e { gaps_text(concert, e.gaps) }
}

test "the hires come first, and then each work's assignment" {
  report = report_on("""
    musician Zoë: fl; leads fl
    musician Tom: tpt
    extra Piccolo: fl, picc
    extra Harp: hp
    work Overture: 2p[2/picc].0.0.0 - 0.2[2 off].0.0
    walk tpt 2 with tpt 1
    work Motet: 0
    work Encore: 1[1=picc].0.0.0 - 0 - 1 hp
    """)

  expect report == """
    Hire 2 extras:
      Extra 1  Piccolo  works 1, 3
      Extra 2  Harp     work 3

    Work 1: Overture
      flute 1    Zoë                principal
      flute 2    Extra 1 (Piccolo)  flute/piccolo
      trumpet 1  Tom                also trumpet 2
      trumpet 2  Tom                offstage, also trumpet 1

    Work 2: Motet
      no parts

    Work 3: Encore
      flute 1  Extra 1 (Piccolo)  piccolo
      harp 1   Extra 2 (Harp)

    """
}

expect report_on("musician A: fl\nwork W: 1.0.0.0")
  == "No extras are needed.\n\nWork 1: W\n  flute 1  A\n"

test "every gap is explained" {
  report = report_on("""
    musician Ana: fl
    extra Flute: fl; up to 1
    work Fine: 2.0.0.0
    work Short: 3.1p[1/eh].0.0
    """)

  expect report == """
    This concert can't be staffed, even with all the available extras.

    Work 2: Short
      Too few players for flute 1, flute 2, flute 3.
        Qualified: Ana; extra Flute (up to 1)
      Nobody is qualified for oboe 1 (principal, oboe/english-horn).
    """
}

test "someone may rest in a work that has no parts" {
  expect report_on("musician A: fl\nmusician B: fl\nwork W: 0\nrest B\nrest A")
    == "No extras are needed.\n\nWork 1: W\n  no parts\n  Resting: A; B\n"
}

test "a refusal names the seat that keeps someone from other parts" {
  report = report_on("""
    musician Ana: fl, picc
    musician Ben: fl
    musician Cy: fl
    away Cy
    work W: 3[2-3=picc].0.0.0
    seat fl 1: Ana
    """)

  expect report.lines()[3..] == [
    "  Too few players for flute 1 (seated), flute 2 (piccolo), flute 3 (piccolo).",
    "    Qualified: Ana",
  ]
}
