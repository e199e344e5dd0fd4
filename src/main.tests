// How the command reads its files and reports on them. The rest of its tests are in end_to_end/.
import server/scenarios
import ./end_to_end/command { refusal, run, run_on, success }

with scenarios

const orchestra = """
  instrument theremin
  musician Ana: flute, piccolo; leads flute
  extra Flute: flute, theremin; up to 1

  """

const programme = """
  # Every part of the format is here, for the runs that damage it.
  work Duet: 3p[2/theremin, 3=picc off].0.0.0 - 0 - 0 hp - 0.0.0.0.0
  walk flute 3 with flute 1-2
  """

const duet_plan = """
  Hire 1 extra:
    Extra 1  Flute  work 1

  Work 1: Duet
    flute 1  Ana              principal, also flute 3
    flute 2  Extra 1 (Flute)  flute/theremin
    flute 3  Ana              piccolo, offstage, also flute 1

  """

const duet_files: [(Str, [u8])] = [("orchestra", orchestra), ("programme", programme)]

test "a concert comes from several files, or from standard input" {
  expect run("orchestra programme", duet_files) == success(duet_plan)
  expect run_on(orchestra + programme) == success(duet_plan)
}

test "every mistake is reported, and no plan is printed" {
  files = duet_files + [("bad", "work A: 3222\n\nmusician B: tr\n")]
  expect run("orchestra programme bad missing", files) == refusal(2, """
    bad:1:9: "3222" is ambiguous: put a dot between counts, as in 3.2.2.2
    bad:3:13: "tr" is ambiguous: write trumpet or trombone
    roster: "missing": no such file or folder
    """)
}

test "input that has no concert in it" {
  expect run("binary", [("binary", [u8(255)])])
    == refusal(2, "roster: binary: this isn't UTF-8 text")
  expect run("orchestra", duet_files) == refusal(2, "roster: the concert has no works")
}

test "a seat is reported at its own line, even if a later file is what spoils it" {
  files: [(Str, [u8])] = [
    ("roster.txt", "musician Ana: flute\nextra Flute: flute\n"),
    ("concert.txt", "work Overture: 1.0.0.0\nseat flute 1: Ana\n"),
    ("leave.txt", "away Ana\n"),
    ("bad", "work Overture: 1.0.0.0\nseat flute 1: Ana\nrest Ben\n"),
  ]

  expect run("roster.txt concert.txt leave.txt", files)
    == refusal(2, "concert.txt:2:1: Ana is away")
  expect run("roster.txt missing bad leave.txt roster.txt", files) == refusal(2, """
    roster: "missing": no such file or folder
    bad:2:1: Ana is away
    bad:3:6: no musician "Ben" is listed before this line
    roster.txt:1:10: musician "Ana" is already listed
    roster.txt:2:7: extra "Flute" is already listed
    """)
}
