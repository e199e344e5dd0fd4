// Who is hired, and what's said when no hires would do.
import server/scenarios
import ./command { refusal, run_on, success }

with scenarios

test "a concert that can't be staffed" {
  expect run_on("work Solo: 0.1.0.0") == refusal(1, """
    This concert can't be staffed, even with all the available extras.

    Work 1: Solo
      Nobody is qualified for oboe 1.
    """)
}

test "a refusal says whom to call back" {
  input = """
    musician Ana Ruiz: flute; leads flute
    musician Ben Cho: flute; leads flute
    extra Flute: flute
    away Ana Ruiz
    work Overture: 2p.0.0.0
    rest Ben Cho
    """

  expect run_on(input) == refusal(1, """
    This concert can't be staffed, even with all the available extras.

    Work 1: Overture
      Nobody is qualified for flute 1 (principal).
        Unavailable: Ana Ruiz (away); Ben Cho (resting)
    """)
}

test "a quartet plays ten offstage cues, with one extra" {
  firsts = List.filled_by(10, cue => 4 * cue + 1)
  marks = firsts.map(n => "{n}p off, {n + 1} off, {n + 2}=crt off, {n + 3}=flugelhorn off")
  walks = firsts[1..].map(n => "walk trumpet {n}-{n + 3} with trumpet 1-{n - 1}")
  input = """
    musician Max: tpt, crt, flugelhorn; leads tpt
    musician Nina: tpt, crt
    musician Omar: tpt, crt, flugelhorn
    extra Trumpet: tpt
    extra Cornet: tpt, crt
    work Opera: 0 - 0.40[{marks.join(", ")}].0.0
    {walks.join("\n")}
    """

  quartet = [
    "Max                principal, offstage",
    "Extra 1 (Trumpet)  offstage",
    "Nina               cornet, offstage",
    "Omar               flugelhorn, offstage",
  ]

  var stdout = "Hire 1 extra:\n  Extra 1  Trumpet  work 1\n\nWork 1: Opera\n"
  for first in firsts {
    for at, row in quartet {
      also = firsts.filter(n => n != first).map(n => ", also trumpet {n + at}")
      chair = "trumpet {first + at}"
      stdout += "  {chair.pad_end(12)}{row}{also.join("")}\n"
    }
  }

  expect run_on(input) == success(stdout)
}
