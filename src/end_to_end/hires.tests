// Who is hired, and what's said when no hires would do.
import server/scenarios
import ./command { refusal, run_on, success }

with scenarios

test "an extra who could serve two works is only hired up to their kind's limit" {
  input = """
    extra Flute: flute
    extra Oboe: oboe
    extra Reeds: flute, oboe; up to 1
    work Duo: 2.0.0.0
    work Pastoral: 0.2.0.0
    """

  expect run_on(input) == success("""
    Hire 3 extras:
      Extra 1  Flute  work 1
      Extra 2  Oboe   work 2
      Extra 3  Reeds  works 1, 2

    Work 1: Duo
      flute 1  Extra 1 (Flute)
      flute 2  Extra 3 (Reeds)

    Work 2: Pastoral
      oboe 1  Extra 2 (Oboe)
      oboe 2  Extra 3 (Reeds)

    """)
}

test "a concert that can't be staffed" {
  expect run_on("work Solo: 0.1.0.0") == refusal(1, """
    This concert can't be staffed, even with all the available extras.

    Work 1: Solo
      Nobody is qualified for oboe 1.
    """)
}

test "a refusal says who is qualified, and how many may be hired" {
  input = """
    musician Ida: trombone
    extra Trombone: trombone; up to 1
    work Equale: 0 - 0.0.3.0
    """

  expect run_on(input) == refusal(1, """
    This concert can't be staffed, even with all the available extras.

    Work 1: Equale
      Too few players for trombone 1, trombone 2, trombone 3.
        Qualified: Ida; extra Trombone (up to 1)
    """)
}

test "a refusal says whom to call back" {
  input = """
    musician Ana Ruiz: flute; leads flute
    musician Ben Cho: flute; leads flute
    extra Flute: flute
    away Ana Ruiz
    work Overture: 2p.0.0.0
    rest Ben Cho
    """

  expect run_on(input) == refusal(1, """
    This concert can't be staffed, even with all the available extras.

    Work 1: Overture
      Nobody is qualified for flute 1 (principal).
        Unavailable: Ana Ruiz (away); Ben Cho (resting)
    """)
}
