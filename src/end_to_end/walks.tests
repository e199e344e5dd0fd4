// Players who walk between parts, from one offstage band to many cues.
import server/scenarios
import ./command { run_on, success }

with scenarios

test "nobody takes a third part on an instrument that they lack, whatever the walks" {
  input = """
    musician Kit: horn, wtuba; leads horn
    extra Wagner: wtuba
    work Chain: 0 - 3p[2 off, 3=wtuba off].0.0.0
    walk horn 2 with horn 1
    walk horn 3 with horn 2
    work Ring: 0 - 3p[2 off, 3=wtuba off].0.0.0
    walk horn 2 with horn 1
    walk horn 3 with horn 1-2
    """

  expect run_on(input) == success("""
    Hire 1 extra:
      Extra 1  Wagner  works 1, 2

    Work 1: Chain
      horn 1  Kit               principal, also horn 2
      horn 2  Kit               offstage, also horn 1
      horn 3  Extra 1 (Wagner)  wagner-tuba, offstage

    Work 2: Ring
      horn 1  Kit               principal, also horn 2
      horn 2  Kit               offstage, also horn 1
      horn 3  Extra 1 (Wagner)  wagner-tuba, offstage

    """)
}

// The table for a work in which each of the band has every fourth trumpet part.
fn rows_for(band: [Str], parts: Int) -> Text {
  var rows = ""
  for number in 1..=parts {
    rows += "  trumpet {"{number}".pad_end(4)}{band[(number - 1) % 4]}"
    for other in 1..=parts {
      if other != number and other % 4 == number % 4 { rows += ", also trumpet {other}" }
    }

    rows += "\n"
  }

  rows
}

test "a quartet plays ten offstage cues, with one extra" {
  firsts = List.filled_by(10, cue => 4 * cue + 1)
  marks = firsts.map(n => "{n}p off, {n + 1} off, {n + 2}=crt off, {n + 3}=flugelhorn off")
  walks = firsts[1..].map(n => "walk trumpet {n}-{n + 3} with trumpet 1-{n - 1}")
  input = """
    musician Max: tpt, crt, flugelhorn; leads tpt
    musician Nina: tpt, crt
    musician Omar: tpt, crt, flugelhorn
    extra Trumpet: tpt
    extra Cornet: tpt, crt
    work Opera: 0 - 0.40[{marks.join(", ")}].0.0
    {walks.join("\n")}
    """

  quartet = [
    "Max                principal, offstage",
    "Extra 1 (Trumpet)  offstage",
    "Nina               cornet, offstage",
    "Omar               flugelhorn, offstage",
  ]

  hires = "Hire 1 extra:\n  Extra 1  Trumpet  work 1\n"
  expect run_on(input) == success("{hires}\nWork 1: Opera\n{rows_for(quartet, 40)}")
}

test "two pairs take turns at sixteen cues, with no time between one and the next" {
  firsts = List.filled_by(8, turn => 4 * turn + 1)
  marks = firsts.map(n => "{n}p off, {n + 1}=crt off, {n + 2}p off, {n + 3}=flugelhorn off")
  walks =
    List.filled_by(14, at => 2 * at + 5).map(n => "walk trumpet {n}-{n + 1} with trumpet 1-{n - 3}")
  input = """
    musician Max: tpt, crt, flugelhorn; leads tpt
    musician Nina: tpt, crt, flugelhorn; leads tpt
    musician Omar: crt
    extra Trumpet: tpt
    extra Flugel: flugelhorn
    work Masque: 0 - 0.32[{marks.join(", ")}].0.0
    {walks.join("\n")}
    """

  pairs = [
    "Max               principal, offstage",
    "Omar              cornet, offstage",
    "Nina              principal, offstage",
    "Extra 1 (Flugel)  flugelhorn, offstage",
  ]

  hires = "Hire 1 extra:\n  Extra 1  Flugel  work 1\n"
  expect run_on(input) == success("{hires}\nWork 1: Masque\n{rows_for(pairs, 32)}")
}
