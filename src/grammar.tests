// Holds the reader to README.md's definition of the shorthand: it accepts just what that defines,
// and with the same meaning. The plain reader here shares no code with it, and splits a list of
// tokens from the outside in.
import scan
import ./concert { Part }
import ./instruments { Catalog }
import ./shorthand

// Every mark of our shorthand, and some from other publishers.
const vocabulary = "0 1 2 3 3222 . - , [ ] p = / off fl picc hn vn timp perc tr str * + ( )"

table full_name(token: Str) -> Str? {
  "fl"   => "flute"
  "picc" => "piccolo"
  "hn"   => "horn"
  "vn"   => "violin"
  "timp" => "timpani"
  "perc" => "percussion"
  else   => none
}

fn tokens_of(text: Str) -> List<Text> { text.words().map(word => "{word}") }

fn number_in(token: Str) -> Int? {
  if token.size <= 3 { token.parse_digits(10) } else { none }
}

// Splits at each separator that isn't in brackets.
fn split_at(tokens: [Text], separator: Str) -> List<List<Text>> {
  var pieces: List<List<Text>> = [[]], depth = 0
  for token in tokens {
    depth += Int(token == "[") - Int(token == "]")
    if token == separator and depth == 0 {
      pieces.push([])
    } else {
      pieces[pieces.size - 1].push(token)
    }
  }

  pieces
}

// Removes the first token if it's `mark`.
fn drop(edit tokens: List<Text>, mark: Str) -> Bool {
  if tokens.first() != mark { return false }
  _ = tokens.remove(0)
  true
}

fn next(edit tokens: List<Text>) -> Text {
  if tokens.is_empty() { "" } else { tokens.remove(0) }
}

// Applies marks such as "p = picc / fl off" to a chair.
fn marked(take part: Part, take marks: List<Text>) -> Part? {
  if marks.is_empty() { return none }
  if drop(edit marks, "p") { part.is_principal = true }
  if drop(edit marks, "=") { part.instruments = [try full_name(next(edit marks))] }
  while drop(edit marks, "/") { part.instruments.push(try full_name(next(edit marks))) }
  part.is_offstage = drop(edit marks, "off")
  if marks.is_empty() and Set.of(part.instruments).size == part.instruments.size {
    part
  } else {
    none
  }
}

// Reads a count and its annotations, without the instrument that the others have between them.
fn section_of(take tokens: List<Text>, section: Str) -> List<Part>? {
  count = try number_in(next(edit tokens))
  instrument = if section.ends_with("-violin") { "violin" } else { section }
  var parts =
    List.filled_by(count, at => Part { section, chair: at + 1, instruments: [instrument] })
  if drop(edit tokens, "p") {
    if count == 0 { return none }
    parts[0].is_principal = true
  }

  if tokens.is_empty() { return parts }
  if not drop(edit tokens, "[") or tokens.pop() != "]" { return none }
  var annotated = Set<Int>()
  for annotation in split_at(tokens, ",") {
    var marks = copy annotation
    first = try number_in(next(edit marks))
    last = if drop(edit marks, "-") { try number_in(next(edit marks)) } else { first }
    if not (1 <= first <= last <= count) { return none }
    for chair in first..=last {
      if not annotated.add(chair) { return none }
      parts[chair - 1] = try marked(parts[chair - 1], marks)
    }
  }

  parts
}

fn is_zero(group: [Text]) -> Bool { group is ["0"] }

fn dotted_group(tokens: [Text], sections: Str) -> List<Part>? {
  var parts = List<Part>()
  if is_zero(tokens) { return parts }
  counts = split_at(tokens, ".")
  names = tokens_of(sections)
  if counts.size != names.size { return none }
  for at, count in counts { parts += try section_of(count, names[at]) }
  parts
}

fn parts_by_definition(tokens: [Text]) -> List<Part>? {
  var groups = split_at(tokens, "-")
  if groups.size == 3 and split_at(groups[2], ".").size > 1 { groups.insert(2, ["0"]) }
  groups.grow_to(4, ["0"])
  [woodwind, brass, others, strings] = groups else return none

  var parts = try dotted_group(woodwind, "flute oboe clarinet bassoon"), listed = List<Text>()
  parts += try dotted_group(brass, "horn trumpet trombone tuba")
  if not is_zero(others) {
    for item in split_at(others, ",") {
      var count = copy item
      name_at = if item.get(1) == "p" { 2 } else { 1 }
      section = try full_name(try item.get(name_at))
      if section is "flute" | "horn" | "violin" or listed.has(section) { return none }
      _ = count.remove(name_at)
      if count.get(name_at) == "p" { return none }
      listed.push(section)
      parts += try section_of(count, section)
    }
  }

  parts += try dotted_group(strings, "first-violin second-violin viola cello double-bass")
  is_counted_twice =
    parts.any(part => listed.has(part.instruments[0]) and part.instruments[0] != part.section)
  if is_counted_twice { none } else { parts }
}

fn parts_by_reader(text: Str, catalog: Catalog) -> List<Part>? {
  var input = scan.new(text)
  shorthand.read_parts(edit input, catalog) catch _ { return none }
}

// Returns whether the tokens are accepted. A range has no spaces in it, so no dash gets any.
fn expect_agreement(tokens: [Text], catalog: Catalog) -> Bool {
  text = tokens.join(" ").replace(" - ", "-")
  defined = parts_by_definition(tokens)
  expect (text, parts_by_reader(text, catalog)) == (text, defined)
  defined is not none
}

const samples: List<Text> = [
  "0",
  "3 . 2 . 2 . 2",
  "0 - 0 - 0 - 0",
  "3 p [ 1 - 2 / picc , 3 p = picc / fl off ] . 0 . 0 . 1",
  "2 [ 2 = picc ] . 0 . 0 . 0 - 3 [ 2 - 3 off ] . 1 p . 0 . 0 - 1 timp",
  "0 - 0 - 1 p timp , 3 perc [ 2 = picc , 3 / timp ] - 2 p [ 2 = fl ] . 1 . 0 . 0 . 1",
  "0 - 0 - 2 p [ 1 off ] . 1 p . 1 . 1 . 1",
]

test "a sample with any one token added, changed or left out is read as README.md defines" {
  set_time_limit(120s)
  catalog = Catalog.new()
  for sample in samples {
    tokens = tokens_of(sample)
    expect expect_agreement(tokens, catalog)
    for at in 0..=tokens.size {
      for removed in 0..=min(1, tokens.size - at) {
        for added in tokens_of(vocabulary) + [""] {
          _ = expect_agreement(tokens[..at] + tokens_of(added) + tokens[at + removed..], catalog)
        }
      }
    }
  }
}

// Replaces a few tokens by a few from some sample, which is likelier to make sense than noise is.
type Splice { at: u8, removed: u8, sample: u8, from: u8, added: u8 }
type Splices = List<Splice> where it.size <= 3

test "so are samples that are spliced together" (first: u8, splices: Splices) {
  catalog = Catalog.new()
  var tokens = tokens_of(samples[first % samples.size])
  for splice in splices {
    source = tokens_of(samples[splice.sample % samples.size])
    at = splice.at % (tokens.size + 1)
    added = source[splice.from % source.size..].first_items(splice.added % 8)
    tokens = tokens[..at] + added + tokens[min(at + splice.removed % 4, tokens.size)..]
    _ = expect_agreement(tokens, catalog)
  }
}
