// The names of instruments and sections. Only known names are read, because a misspelled one would
// otherwise look like an instrument that nobody plays, and cost the orchestra a hire.
import scan { Scanner }
import ./scanning { read_word, token_start }

// Each instrument's full name, followed by its abbreviation if it has one.
const standard_names: List<Text> = [
  "flute fl",
  "piccolo picc",
  "alto-flute afl",
  "bass-flute bfl",
  "oboe ob",
  "english-horn eh",
  "oboe-damore",
  "bass-oboe",
  "heckelphone",
  "clarinet cl",
  "e-flat-clarinet ebcl",
  "bass-clarinet bcl",
  "contrabass-clarinet",
  "basset-horn",
  "bassoon bn",
  "contrabassoon cbn",
  "soprano-sax ssax",
  "alto-sax asax",
  "tenor-sax tsax",
  "baritone-sax barsax",
  "horn hn",
  "wagner-tuba wtuba",
  "trumpet tpt",
  "piccolo-trumpet",
  "bass-trumpet",
  "cornet crt",
  "flugelhorn",
  "trombone tbn",
  "alto-trombone atbn",
  "bass-trombone btbn",
  "contrabass-trombone",
  "tuba",
  "euphonium euph",
  "cimbasso",
  "timpani timp",
  "percussion perc",
  "drum-kit",
  "harp hp",
  "piano pno",
  "celesta cel",
  "organ org",
  "harpsichord hpd",
  "guitar gtr",
  "mandolin",
  "violin vn",
  "viola va",
  "cello vc",
  "double-bass db",
]

// Every other section is named after its instrument.
const violin_sections: List<Text> = ["first-violin", "second-violin"]

// What publishers may mean by a word that we refuse to guess at.
table possible_meanings(word: Str) -> Str? {
  "bass" or "bs" => "double-bass, bassoon, bass-clarinet or bass-trombone"
  "cb"           => "double-bass or contrabassoon"
  "cor"          => "horn, cornet or english-horn"
  "tr"           => "trumpet or trombone"
  "tb"           => "trombone or tuba"
  "tp"           => "trumpet or timpani"
  "vl"           => "violin, viola or cello"
  "alto"         => "viola, alto-flute, alto-sax or alto-trombone"
  "sax"          => "soprano-sax, alto-sax, tenor-sax or baritone-sax"
  "kbd"          => "piano, celesta, organ or harpsichord"
  else           => none
}

// The shorthand gives these words meanings of their own.
const reserved_words: List<Text> = ["p", "off", "str", "strings"]

pub type Catalog { full_names: Map<Text, Text> }

pub fn Catalog.new() -> Catalog {
  var full_names = Map<Text, Text>()
  for names in standard_names {
    (full_name, _) = names.cut(' ')
    for name in names.words() { full_names[name] = full_name }
  }

  Catalog { full_names }
}

// Reads a name that isn't standard, and knows it from then on.
pub fn Catalog.declare(edit self, edit input: Scanner) {
  start = token_start(edit input)
  name = read_word(edit input)
  if name.is_empty() { fail input.error("expected an instrument") }
  is_taken = @full_names.has(name) or violin_sections.has(name) or reserved_words.has(name)
  if is_taken or possible_meanings(name) is not none {
    fail input.error_at(start, "\"{name}\" already has a meaning")
  }

  @full_names[name] = name
}

pub fn Catalog.read_instrument(self, edit input: Scanner) -> Text {
  start = token_start(edit input)
  word = read_word(edit input)
  if @full_names.get(word) is some(full_name) { return full_name }
  fail input.error_at(start, why_unknown(word))
}

pub fn Catalog.read_section(self, edit input: Scanner) -> Text {
  start = token_start(edit input)
  var ahead = copy input
  word = read_word(edit ahead)
  if violin_sections.has(word) {
    input = ahead
    return word
  }

  section = @read_instrument(edit input)
  if section == "violin" {
    fail input.error_at(start, "\"{word}\" is ambiguous here: write first-violin or second-violin")
  }

  section
}

pub fn instrument_of(section: Str) -> Text {
  if violin_sections.has(section) { "violin" } else { section }
}

fn why_unknown(word: Str) -> Text {
  if word.is_empty() { return "expected an instrument" }
  if possible_meanings(word) is some(meanings) {
    return "\"{word}\" is ambiguous: write {meanings}"
  }

  if violin_sections.has(word) { return "\"{word}\" is a section, whose instrument is violin" }
  if reserved_words.has(word) { return "expected an instrument, but found \"{word}\"" }
  "\"{word}\" isn't a known instrument: check its spelling, write hyphens for spaces as in "
    + "english-horn, or declare it above with \"instrument {word}\""
}
