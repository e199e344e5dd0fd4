fn instrument(text: Str, catalog: Catalog = Catalog.new()) -> Text {
  var input = scan.new(text)
  catalog.read_instrument(edit input) catch e { e.message }
}

fn section(text: Str) -> Text {
  var input = scan.new(text)
  Catalog.new().read_section(edit input) catch e { e.message }
}

fn declaring(text: Str) -> Catalog {
  var catalog = Catalog.new(), input = scan.new(text)
  catalog.declare(edit input)
  catalog
}

expect instrument(each("bcl", " Bass-Clarinet", "bcl-8", "BCL/cl")) == "bass-clarinet"
expect instrument("tr") == "\"tr\" is ambiguous: write trumpet or trombone"
expect instrument("picolo").starts_with("\"picolo\" isn't a known instrument")
expect instrument("first-violin") == "\"first-violin\" is a section, whose instrument is violin"
expect instrument(each("", "3", "-fl")) == "expected an instrument"

expect section("hn") == "horn"
expect section("Second-Violin") == "second-violin"
expect section("vn") == "\"vn\" is ambiguous here: write first-violin or second-violin"

expect instrument("güiro", declaring("Güiro")) == "güiro"
expect declaring(each("fl", "flute", "cor", "off", "first-violin", "")) fails scan.ParseError { .. }

test "every word that README.md calls ambiguous is rejected, and can't be declared" {
  word = each("bass", "bs", "cb", "cor", "tr", "tb", "tp", "vl", "alto", "sax", "kbd")
  expect instrument(word).starts_with("\"{word}\" is ambiguous: write ")
  expect section(word) == instrument(word)
  expect declaring(word) fails scan.ParseError { .. }
}

test "no standard name has two meanings" {
  var seen = Set.of(reserved_words + violin_sections)
  for names in standard_names {
    for name in names.words() { expect seen.add(name) and possible_meanings(name) is none }
  }
}
