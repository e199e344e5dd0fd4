fn parse(text: Str) -> List<Part> {
  var input = scan.new(text)
  read_parts(edit input, Catalog.new())
}

fn names(text: Str) -> Text { parse(text).map(part => part.name()).join(", ") }

// The error's column and message.
fn rejection(text: Str) -> Text {
  _ = parse(text) catch e { return "{e.column}: {e.message}" }
  "accepted"
}

expect names("3.2.2.2")
  == "flute 1, flute 2, flute 3, oboe 1, oboe 2, clarinet 1, clarinet 2, bassoon 1, bassoon 2"

expect names("0.1.0.0 - 1.1.1.1 - 1 timp, 2hp - 1.1.1.1.1")
  == "oboe 1, horn 1, trumpet 1, trombone 1, tuba 1, timpani 1, harp 1, harp 2, "
    + "first-violin 1, second-violin 1, viola 1, cello 1, double-bass 1"

expect names(each("0 - 0 - 0.0.0.1.0", "0-0-0-0.0.0.1.0", "0.0.0.0 — 0 – 0.0.0.1.0")) == "cello 1"
expect names("0") == ""

expect parse("0 - 0 - 0.1.0.0.0")
  == [Part { section: "second-violin", chair: 1, instruments: ["violin"] }]

expect parse("999.0.0.0").size == 999

test "a group needs all of its counts, in its own place" {
  woodwind = "expected 4 counts for the woodwind (flute.oboe.clarinet.bassoon)"
  expect rejection("3.2.2") == "6: {woodwind}"
  expect rejection("8.6.4.4.2") == "8: {woodwind}"
  expect rejection("0 - 8.6.4.4.2")
    == "12: expected 4 counts for the brass (horn.trumpet.trombone.tuba)"
  expect rejection("0 - 0 - 8.4.4.2").starts_with("16: expected 5 counts for the strings")
  expect rejection("0 - 0 - 0 - 0 - 0") == "15: expected the end of the group"
  expect rejection("2.2.2.2 4.3.3.1") == "9: expected the end of the group"
  expect rejection("2.2.2.2 -") == "10: expected a number"
  expect rejection("") == "1: expected a number"
}

test "other publishers' shorthand is rejected" {
  expect rejection("3222") == "1: \"3222\" is ambiguous: put a dot between counts, as in 3.2.2.2"
  marked = each("*3.2.2.2", "+3.2.2.2", "=3.2.2.2", "2+1.2.2.2", "3(picc).2.2.2", "2.2.2.2+1")
  expect rejection(marked).contains("this mark is ambiguous")
  expect rejection(each("0 - 0 - perc", "0 - 0 - str"))
    == "9: a name with no count is ambiguous: give the players, as in 3 perc or 8.6.4.4.2"
}

test "an instrument is only counted once" {
  expect rejection("0 - 0 - 2 hn") == "11: horn is counted elsewhere, so this count is ambiguous"
  expect rejection("0 - 0 - 1 vn").starts_with("11: violin is counted elsewhere")
  expect rejection("0 - 0 - 1 hp, 1 harp").starts_with("17: harp is counted elsewhere")
}

test "an instrument among the others isn't also another section's chair, before it or after" {
  expect rejection("2[2=picc].0.0.0 - 0 - 1 picc")
    == "25: piccolo is counted elsewhere, so this count is ambiguous"
  expect rejection("2[2=picc/fl].0.0.0 - 0 - 0 picc").starts_with("28: piccolo is counted")
  expect rejection("0 - 0 - 2 perc[2=timp], 1 timp").starts_with("27: timpani is counted")
  expect rejection("0 - 0 - 1 timp, 2 perc[2=timp]").starts_with("26: timpani is counted")
  expect rejection("0 - 0 - 1 gtr - 2[2=gtr].0.0.0.0").starts_with("21: guitar is counted")
}

test "a doubling isn't a count, and a section may name its own instrument" {
  expect chairs("0 - 0 - 1 timp, 1 perc[1/timp]") == "timpani percussion/timpani"
  expect chairs("1[1/picc].0.0.0 - 0 - 1 picc[1=picc]") == "flute/piccolo piccolo"
}

// Each part's instruments, with a ! if it's a principal chair and a ^ if it's offstage.
fn chairs(text: Str) -> Text {
  parse(text)
    .map(part => {
      marks = "!".repeat(Int(part.is_principal)) + "^".repeat(Int(part.is_offstage))
      part.instruments.join("/") + marks
    })
    .join(" ")
}

expect chairs("3p[3/picc].2[2=eh].0.0") == "flute! flute flute/piccolo oboe english-horn"

expect chairs("3p[1-2/picc/afl, 3p=picc/fl off].0.0.0")
  == "flute/piccolo/alto-flute! flute/piccolo/alto-flute piccolo/flute!^"

expect chairs("0 - 4[3-4 off].0.0.0") == "horn horn horn^ horn^"

expect chairs("0 - 0 - 1p timp, 2perc[2/cel], 1 pno")
  == "timpani! percussion percussion/celesta piano"

expect chairs("0 - 0 - 2p[2/mandolin].1p.0.0.0") == "violin! violin/mandolin violin!"

test "an annotation names chairs that exist, once each, and says something of them" {
  expect rejection("2[3/picc].2.2.2") == "3: there's no flute 3: the section has 2 chairs"
  expect rejection("2[0-1/picc].2.2.2") == "3: there's no flute 0: the section has 2 chairs"
  expect rejection("2[2-1/picc].2.2.2") == "3: a range of chairs has to go upward"
  expect rejection("2[1-2 off, 2p].2.2.2") == "12: flute 2 has two annotations: write them as one"
  expect rejection("2[picc].2.2.2") == "3: expected a number"
  expect rejection("2[2/fl].2.2.2") == "5: this chair already plays flute"
  expect rejection("2[2/picc.2.2.2") == "9: expected \",\" or \"]\""
  expect rejection("0p.2.2.2") == "1: a section with no chairs can't have a principal"
  expect rejection(each("3[1.2.picc].2.2.2", "3[3picc].2.2.2"))
    == "4: expected p, =INSTRUMENT, /INSTRUMENT or off after the chair"
}

table Doubling | text: Str  | instruments: [Text] {
  plain        | ""         | ["flute"]
  doubles      | "/picc"    | ["flute", "piccolo"]
  replaced     | "=afl"     | ["alto-flute"]
  both         | "=picc/fl" | ["piccolo", "flute"]
}

type Chair { doubling: Doubling, is_principal: Bool, is_offstage: Bool }

test "a section reads back as it was written" (written: List<Chair>) {
  var annotations = List<Text>(), expected = List<Part>()
  for at, Chair { doubling, is_principal, is_offstage } in written {
    marks = "p".repeat(Int(is_principal)) + doubling.text + " off".repeat(Int(is_offstage))
    if marks != "" { annotations.push("{at + 1}{marks}") }
    expected.push(Part {
      section: "flute",
      chair: at + 1,
      instruments: doubling.instruments,
      is_principal,
      is_offstage,
    })
  }

  brackets = if annotations.is_empty() { "" } else { "[{annotations.join(",")}]" }
  expect parse("{written.size}{brackets}.0.0.0") == expected
}

expect rejection("2.2.2.2 # revised") == "9: a comment needs a line of its own"
