fn parse(text: Str) -> List<Part> {
  var input = scan.new(text)
  read_parts(edit input, Catalog.new())
}

fn names(text: Str) -> Text { parse(text).map(part => part.name()).join(", ") }

// The error's column and message.
fn rejection(text: Str) -> Text {
  _ = parse(text) catch e { return "{e.column}: {e.message}" }
  "accepted"
}

expect names("3.2.2.2")
  == "flute 1, flute 2, flute 3, oboe 1, oboe 2, clarinet 1, clarinet 2, bassoon 1, bassoon 2"

expect names("0.1.0.0 - 1.1.1.1 - 1 timp, 2hp - 1.1.1.1.1")
  == "oboe 1, horn 1, trumpet 1, trombone 1, tuba 1, timpani 1, harp 1, harp 2, "
    + "first-violin 1, second-violin 1, viola 1, cello 1, double-bass 1"

expect names(each("0 - 0 - 0.0.0.1.0", "0-0-0-0.0.0.1.0", "0.0.0.0 — 0 – 0.0.0.1.0")) == "cello 1"
expect names("0") == ""

expect parse("0 - 0 - 0.1.0.0.0")
  == [Part { section: "second-violin", chair: 1, instruments: ["violin"] }]

expect parse("999.0.0.0").size == 999

test "a group needs all of its counts, in its own place" {
  woodwind = "expected 4 counts for the woodwind (flute.oboe.clarinet.bassoon)"
  expect rejection("3.2.2") == "6: {woodwind}"
  expect rejection("8.6.4.4.2") == "8: {woodwind}"
  expect rejection("0 - 8.6.4.4.2")
    == "12: expected 4 counts for the brass (horn.trumpet.trombone.tuba)"
  expect rejection("0 - 0 - 8.4.4.2").starts_with("16: expected 5 counts for the strings")
  expect rejection("0 - 0 - 0 - 0 - 0") == "15: expected the end of the group"
  expect rejection("2.2.2.2 4.3.3.1") == "9: expected the end of the group"
  expect rejection("2.2.2.2 -") == "10: expected a number"
  expect rejection("") == "1: expected a number"
}

test "other publishers' shorthand is rejected" {
  expect rejection("3222") == "1: \"3222\" is ambiguous: put a dot between counts, as in 3.2.2.2"
  marked = each("*3.2.2.2", "+3.2.2.2", "=3.2.2.2", "2+1.2.2.2", "3(picc).2.2.2", "2.2.2.2+1")
  expect rejection(marked).contains("this mark is ambiguous")
  expect rejection(each("0 - 0 - perc", "0 - 0 - str")) == "9: expected a number"
}

test "an instrument is only counted once" {
  expect rejection("0 - 0 - 2 hn") == "11: horn is counted elsewhere, so this count is ambiguous"
  expect rejection("0 - 0 - 1 vn").starts_with("11: violin is counted elsewhere")
  expect rejection("0 - 0 - 1 hp, 1 harp").starts_with("17: harp is counted elsewhere")
}
