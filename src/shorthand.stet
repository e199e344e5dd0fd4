// Reads a work's instrumentation shorthand, as README.md defines it, into a list of parts.
import scan { Scanner }
import ./concert { Part }
import ./instruments { Catalog, token_start }

// The groups whose counts go by position.
table Group | sections: [Text] {
  woodwind  | ["flute", "oboe", "clarinet", "bassoon"]
  brass     | ["horn", "trumpet", "trombone", "tuba"]
  strings   | ["first-violin", "second-violin", "viola", "cello", "double-bass"]
}

const digits = ascii_set("0123456789")

// With four digits, a count could be another publisher's way to write a whole group, as in 3222.
type Number = Int where 0 <= it <= 999

// Reads up to the end of the input.
pub fn read_parts(edit input: Scanner, catalog: Catalog) -> List<Part> {
  var parts = read_group(edit input, :woodwind)
  if eat_dash(edit input) {
    parts += read_group(edit input, :brass)
    var has_more = eat_dash(edit input)
    if has_more and not is_at_dotted_group(input) {
      parts += read_others(edit input, catalog)
      has_more = eat_dash(edit input)
    }

    if has_more { parts += read_group(edit input, :strings) }
  }

  if input.skip_to_token() is not none { fail unexpected(input, "the end of the group") }
  parts
}

fn eat_dash(edit input: Scanner) -> Bool { ["-", "–", "—"].any(dash => input.eat_token(dash)) }

// Reads a 0 that stands for a whole group.
fn eat_empty_group(edit input: Scanner) -> Bool {
  var ahead = copy input
  if ahead.eat_word(digits) != "0" { return false }
  after_zero = copy ahead
  if ahead.skip_to_token() is not none and not eat_dash(edit ahead) { return false }
  input = after_zero
  true
}

// Tells the strings from the other instruments, which may be left out before them.
fn is_at_dotted_group(input: Scanner) -> Bool {
  var ahead = copy input
  _ = read_number(edit ahead) catch _ { return false }
  ahead.eat_token(".")
}

fn read_group(edit input: Scanner, group: Group) -> List<Part> {
  var parts = List<Part>()
  if eat_empty_group(edit input) { return parts }
  for at, section in group.sections {
    if at > 0 and not input.eat_token(".") { fail unexpected(input, layout_of(group)) }
    count = read_number(edit input)
    parts += plain_parts(section, count)
  }

  if input.skip_to_token() == '.' { fail unexpected(input, layout_of(group)) }
  parts
}

fn layout_of(group: Group) -> Text {
  "{group.sections.size} counts for the {group.name} ({group.sections.join(".")})"
}

// Reads a list such as "1 timp, 3 perc".
fn read_others(edit input: Scanner, catalog: Catalog) -> List<Part> {
  var parts = List<Part>(), seen = Set<Text>()
  if eat_empty_group(edit input) { return parts }
  loop {
    count = read_number(edit input)
    start = token_start(edit input)
    section = catalog.read_instrument(edit input)
    if is_counted_by_position(section) or not seen.add(section) {
      fail input.error_at(start, "{section} is counted elsewhere, so this count is ambiguous")
    }

    parts += plain_parts(section, count)
    if not input.eat_token(",") { return parts }
  }
}

fn is_counted_by_position(instrument: Str) -> Bool {
  Group.all.any(group => group.sections.any(each => instruments.instrument_of(each) == instrument))
}

fn plain_parts(section: Str, count: Number) -> List<Part> {
  instrument = instruments.instrument_of(section)
  List.filled_by(count, at => Part { section, chair: at + 1, instruments: [instrument] })
}

fn read_number(edit input: Scanner) -> Number {
  start = token_start(edit input)
  text = input.eat_word(digits)
  if text.is_empty() { fail unexpected(input, "a number") }
  if text.size > 3 {
    fail input.error_at(start, "\"{text}\" is ambiguous: put a dot between counts, as in 3.2.2.2")
  }

  Number(text.to_int() else panic("three digits are a number"))
}

// Marks from other versions of the shorthand get an explanation.
fn unexpected(input: Scanner, expected: Str) -> scan.ParseError {
  input.error(match input.peek() {
    some('*' | '+' | '=' | '(' | '/' | '#') =>
      "this mark is ambiguous: say which chair plays what, as in 3[3/picc] or 3[3=picc]"
    else => "expected {expected}"
  })
}
