// A work's title and its shorthand.
import server/scenarios
import ../helpers { title_warning }
import ./command { refusal, run_on, success }

with scenarios

test "a title keeps its colon, and a trombone chair may play a second tuba" {
  input = """
    musician Ida: trombone
    musician Tom: tuba
    extra Tuba: tuba
    work Tchaikovsky: 1812: 0 - 0.0.2[2=tuba].1
    """

  expect run_on(input) == success("""
    Hire 1 extra:
      Extra 1  Tuba  work 1

    Work 1: Tchaikovsky: 1812
      trombone 1  Ida
      trombone 2  Tom             tuba
      tuba 1      Extra 1 (Tuba)

    """)
}

test "a title may have a movement's number, a date or a duration" {
  title = each(
    "Beethoven: Symphony No. 5, Op. 67. 1. Allegro",
    "Sinfonie Nr. 5. 1. Satz",
    "Symphony No. 9 (Choral). 4. Finale",
    "Slavonic Dance No.8,Op.46,B.83",
    "Gala 31.12.2026. Overture",
    "Fanfare (duration: 0:45)",
    "Bruckner: 0th Symphony",
    "Cage: 0’00”",
    "Suite (mvts 1.2.3.4)",
    "Firebird (1919",
  )

  expect run_on("musician Ana: fl\nwork {title}: 1.0.0.0\n")
    == success("No extras are needed.\n\nWork 1: {title}\n  flute 1  Ana\n")
}

test "an open bracket in a title doesn't lose the brass" {
  work = each("Firebird (1919: 2.2.2.2: 4.2.3.1", "Firebird [1919: 2[2/picc].2[2/eh].2.2: 4.2.3.1")
  input = "extra Any: fl, ob, cl, bn, hn, tpt, tbn, tuba\nwork {work}\n"
  expect run_on(input) == refusal(2, "standard input:2:6: {title_warning}")
}

test "two works may share a title, have no parts or use a declared instrument" {
  input = """
    instrument ondes-martenot
    musician Tia: timp, perc; leads timp
    musician Raj: perc, cel
    extra Ondes: ondes-martenot
    work Interlude: 0
    work Interlude: 0 – 0 — 1p timp, 1 perc[1/cel], 1 Ondes-Martenot
    """

  expect run_on(input) == success("""
    Hire 1 extra:
      Extra 1  Ondes  work 2

    Work 1: Interlude
      no parts

    Work 2: Interlude
      timpani 1         Tia              principal
      percussion 1      Raj              percussion/celesta
      ondes-martenot 1  Extra 1 (Ondes)

    """)
}

test "a piccolo that might be counted twice is rejected" {
  input = """
    extra Doubler: flute, piccolo
    work Overture: 2[2=picc].0.0.0 - 0 - 1 picc
    """

  expect run_on(input)
    == refusal(2, "standard input:2:40: piccolo is counted elsewhere, so this count is ambiguous")
}
