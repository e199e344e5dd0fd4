import ./helpers { commented_out, concert_of, mistakes_in, title_warning }

test "every kind of line" {
  concert = concert_of("""
    # The roster
    instrument theremin
    musician  Ana   Ruiz : fl, piccolo, flute; leads flute

    extra Violin: vn, theremin; leads first-violin, second-violin; up to 2
    extra Horn: horn
    work Mahler: Symphony in C# minor: 1.0.0.0 - 3[3 off].0.0.0 - 1 theremin
      walk horn 3 with hn 1-2
    """)

  ana = Skills { plays: ["flute", "piccolo"], leads: ["flute"] }
  violin = Skills { plays: ["violin", "theremin"], leads: ["first-violin", "second-violin"] }
  expect concert.regulars == [Musician { name: "Ana Ruiz", skills: ana }]
  expect concert.kinds == [
    ExtraKind { name: "Violin", skills: violin, limit: 2 },
    ExtraKind { name: "Horn", skills: Skills { plays: ["horn"] } },
  ]
  expect concert.works.map(work => work.title) == ["Mahler: Symphony in C# minor"]
  expect concert.works[0].parts.size == 5
  expect concert.works[0].walks.keys() == [(3, 1), (3, 2)]
}

test "a file from Windows" {
  expect concert_of("\u{feff}musician A: fl\r\nwork B: 1.0.0.0\r\n").works.size == 1
}

test "only one byte-order mark is ignored, at the very start of a line, besides the file's own" {
  message = "expected musician, extra, work, walk or instrument, or else away, rest or seat"
  expect mistakes_in("\n\u{feff}\u{feff}work A: 0") == "2:1: {message}"
  expect mistakes_in("\n \u{feff}work A: 0") == "2:2: {message}"
  expect mistakes_in("\u{feff}\u{feff}work A: 0") == ""
  expect mistakes_in("\u{feff}\u{feff}\u{feff}work A: 0") == "1:1: {message}"
}

test "a byte-order mark in a comment is a mistake, once more than signs and spaces came before it" {
  message = "two files seem to have run together here: end the first with a line break"
  after = each("", "work A: 0", "# The concert")
  expect mistakes_in("# End\u{feff}{after}") == "1:6: {message}"
  expect mistakes_in(" #\u{feff}x\u{feff}{after}") == "1:5: {message}"
  expect mistakes_in("#\u{feff}\u{feff}{after}") == "1:3: {message}"
  expect mistakes_in("\n{each("#", " ## #\t", "#\u{a0}", "\u{feff}# ")}\u{feff}{after}") == ""
}

expect mistakes_in("\u{c}\n\u{c}# A new page\r\r\nmusician A: fl\r") == ""

test "a file whose lines end in CR alone isn't skipped as one long comment" {
  expect mistakes_in("# The roster\rmusician A: fl\rmusician B: fl\r")
    == "1:13: this line break is ambiguous: end each line with LF or CR LF"
}

test "mistakes in the roster" {
  expect mistakes_in("player A: fl")
    == "1:1: expected musician, extra, work, walk or instrument, or else away, rest or seat"
  expect mistakes_in("musician A flute") == "1:10: expected a name and a colon"
  expect mistakes_in("musician {each("", "\u{200b}")}: flute")
    == "1:10: expected a name before the colon"
  expect mistakes_in("musician A\u{1b}: fl") == "1:10: a name can't have a control character in it"
  expect mistakes_in("musician A:") == "1:12: expected an instrument"
  expect mistakes_in("musician A: fl picc") == "1:16: expected the end of the line"
  expect mistakes_in("musician A b: fl\nmusician a  B: ob")
    == "2:10: musician \"a B\" is already listed"
  expect mistakes_in("musician A: picc; leads fl")
    == "1:25: someone who leads flute has to play flute"
  expect mistakes_in("musician A: fl; up to 2")
    == "1:16: expected \"leads\" and the sections, just once, or else \"sits\" and the sections"
  expect mistakes_in("extra A: fl; up to {each("", "-1", "99999999999999999999")}")
    .ends_with("expected the number that are available")
}

test "someone may sit in a section whose usual instrument they don't play" {
  concert = concert_of("musician A: picc, vn; leads first-violin; SITS fl, first-violin, flute")
  expect concert.regulars[0].sits == ["flute", "first-violin"]
}

test "mistakes in where someone sits" {
  expect mistakes_in("musician A: fl; sits") == "1:21: expected an instrument"
  expect mistakes_in("musician A: vn; sits vn")
    == "1:22: \"vn\" is ambiguous here: write first-violin or second-violin"
  expect mistakes_in("musician A: fl; sits fl; {each("leads", "sits")} fl")
    == "1:24: \"sits\" comes last on the line, just once"
  expect mistakes_in("musician A: fl, ob; leads fl, ob; sits fl")
    == "1:40: someone who leads oboe has to sit in oboe"
  expect mistakes_in("extra A: fl; sits fl")
    == "1:14: expected \"leads\" and the sections, or else \"up to\" and a number"
}

test "a no-break space doesn't make one musician into two" {
  expect mistakes_in("musician Ana Ruiz: fl\nmusician Ana\u{a0}Ruiz: fl")
    == "2:10: musician \"Ana Ruiz\" is already listed"
}

test "mistakes in the kinds of extras" {
  expect mistakes_in("extra A: fl\nextra a: ob") == "2:7: extra \"a\" is already listed"
  expect mistakes_in("extra A: fl; 2")
    == "1:14: expected \"leads\" and the sections, or else \"up to\" and a number"
}

test "a second colon doesn't turn someone's skills into their name" {
  expect mistakes_in("musician Ana: flute, piccolo; leads: flute") == "1:36: expected an instrument"
  expect mistakes_in("extra A: fl; up to 1 # or: fl") == "1:22: expected the end of the line"
}

test "a second colon doesn't turn a work's shorthand into its title" {
  shorthand = each(
    "2.2.2.2: 4.2.3.1",
    "2.2.2.2 - brass: 4.2.3.1",
    "3.2.2.2 # was: 2.2.2.2",
    "0: 4.2.3.1",
    "0:4.2.3.1",
    "0 - brass: 4.2.3.1",
    "2.2.2.:0 - 4.2.3.1",
  )

  expect mistakes_in("work Symphony: {shorthand}") == "1:6: {title_warning}"
}

test "whatever comes before the last colon is title, unless it looks like shorthand" {
  work = concert_of("work A: 2222: 4.2.3.1").works[0]
  expect work.title == "A: 2222"
  expect work.parts == concert_of("work A: 4.2.3.1").works[0].parts
}

test "a count is always of a section's parts" {
  concert = concert_of("work A: 0 - 0 - 1 timp, 1 perc[1/timp]\nwork B: 0 - 0.0.2[2=tuba].1")
  played = concert.works.map(work => work.parts.map(part => part.instruments.join("/")).join(", "))
  expect played == ["timpani, percussion/timpani", "trombone, tuba, tuba"]
}

test "mistakes in a walk" {
  work = "work A: 0 - 3[3 off].0.0.0\nwalk "
  expect mistakes_in(work + "hn 2-3 with hn 1") == "2:6: neither horn 2 nor horn 1 is offstage"
  expect mistakes_in(work + "hn 3 with hn 1-3") == "2:6: horn 3 is on both sides"
  expect mistakes_in(work + "hn 3 with hn 4") == "2:19: there's no horn 4: the section has 3 chairs"
  expect mistakes_in(work + "hn 3 with tpt 1") == "2:16: this work has no trumpet section"
  expect mistakes_in(work + "hn 3 hn 1") == "2:10: expected \"with\""
}

test "a walk never joins a work that it wasn't written for" {
  var reader = Reader.new()
  walk = "walk hn 2 with hn 1"
  expect reader.read("work A: 0 - 2[2 off].0.0.0\nwork B: 2\n{walk}").map(each => each.line) == [2]
  expect reader.read("work C: 0 - 2[2 off].0.0.0").is_empty()
  expect reader.read(walk).map(each => each.message) == ["a walk has to come after its work"]
  expect reader.concert.works.all(work => work.walks.is_empty())
}

test "a walk below a commented-out work is a mistake, whatever it names and whatever is between" {
  above = each("", "work A: 0 - 2[2 off].0.0.0")
  between = each("", "# A remark", "musician A: hn", "extra A: hn", "instrument theremin")
  walk = each("walk hn 2 with hn 1", "WALK tuba 9 with tuba 9", "walk")
  expect mistakes_in("{above}\n# work B: 0\n{between}\n{walk}") == "4:1: {commented_out(2)}"
}

test "a line with a mistake still counts as a work, whether it's real or commented out" {
  (work, walk) = ("work A: 0 - 2[2 off].0.0.0", "walk hn 2 with hn 1")
  broken = each("work C: 2", "work C: 0\rmore")
  expect not mistakes_in("{work}\n# work B: 0\n{broken}\n{walk}").contains("\n")
  expect mistakes_in("work B: 2\n# {broken}\n{walk}").ends_with("\n3:1: {commented_out(2)}")
}

test "below a work with a doubtful line break, a walk is checked against the real work before" {
  lines = "# work B: 0\nwork C: 0\rmore\nwalk hn 2 with hn 1"
  expect mistakes_in("work A: 0\n{lines}").ends_with("\n4:6: this work has no horn section")
  expect mistakes_in(lines).ends_with("\n3:1: a walk has to come after its work")
}

test "a commented-out work has no effect on the next file" {
  var reader = Reader.new()
  expect reader.read("# work A: 0").is_empty()
  expect reader.read("walk hn 2 with hn 1").map(each => each.message)
    == ["a walk has to come after its work"]
}

test "an absence names a musician as a repeated name is matched" {
  name = each("Voss, Clara #2", "  VOSS,\u{a0} cla\u{200b}ra #2\t")
  roster = "musician Ana: fl\nmusician Voss, Clara #2: fl"
  concert = concert_of("{roster}\nwork A: 0\nwork B: 0\nREST {name}\nwork C: 0\nAway {name}")
  expect concert.regulars.map(regular => regular.is_away) == [false, true]
  expect concert.works.map(work => work.resting.size) == [0, 1, 0]
}

test "mistakes in an absence" {
  line = "musician Ana: fl\nextra Flute: fl\nwork A: 0\n{each("away", "rest")}"
  expect mistakes_in(line) == "4:5: expected a musician's name"
  for name in ["Flute", "Ben", "Ana, Ben", "Ana # ill"] {
    expect mistakes_in("{line} {name}\nmusician Ben: fl")
      == "4:6: no musician \"{name}\" is listed before this line"
  }
}

test "mistakes in a seat's own line" {
  seat = "musician A: hn\nextra Horn: hn\nwork W: 0 - 2.0.0.0\nseat "
  expect mistakes_in(seat + "hn 3: A") == "4:9: there's no horn 3: the section has 2 chairs"
  expect mistakes_in(seat + "tpt 1: A") == "4:6: this work has no trumpet section"
  expect mistakes_in(seat + "hn 1-2: A") == "4:6: a seat is for one part, and not a range"
  expect mistakes_in(seat + "hn 1 A") == "4:11: expected a colon and a musician's name"
  expect mistakes_in(seat + "hn 1:") == "4:11: expected a musician's name"
  expect mistakes_in(seat + "hn 1: Horn") == "4:12: no musician \"Horn\" is listed before this line"
}

test "a musician's mistake isn't reported again where they're named" {
  line = each("away A", "rest A", "seat fl 1: A")
  expect mistakes_in("musician A: fl picc\nwork W: 1[1=picc].0.0.0\n{line}")
    == "1:16: expected the end of the line"
}

test "a rest or a seat never joins a work that it wasn't written for" {
  (keyword, line) = each(("rest", "rest A"), ("seat", "seat fl 1: A"))
  var reader = Reader.new()
  expect reader.read("musician A: fl\nwork A: 1.0.0.0\nwork B: 2\n{line}").map(each => each.line)
    == [3]
  expect reader.read("work C: 1.0.0.0\n# work D: 0\n{line}").map(each => each.message)
    == [commented_out(2, keyword)]
  expect reader.read(line).map(each => each.message) == ["a {keyword} has to come after its work"]
  expect reader.concert == concert_of("musician A: fl\nwork A: 1.0.0.0\nwork C: 1.0.0.0")
}

expect concert_of("musician A: fl\n# work B: 0\naway A").regulars[0].is_away

expect mistakes_in("one\nmusician A: fl\ntwo").lines().size == 2
