// Reads a work's instrumentation shorthand, as README.md defines it, into a list of parts.
import scan { Scanner }
import unicode
import ./concert { Part }
import ./instruments { Catalog }
import ./scanning { digits, eat_marker, read_list, read_word, token_start }

// The groups whose counts go by position.
table Group | sections: [Text] {
  woodwind  | ["flute", "oboe", "clarinet", "bassoon"]
  brass     | ["horn", "trumpet", "trombone", "tuba"]
  strings   | ["first-violin", "second-violin", "viola", "cello", "double-bass"]
}

// With four digits, a count could be another publisher's way to write a whole group, as in 3222.
type Number = Int where 0 <= it <= 999

// Reads up to the end of the input.
pub fn read_parts(edit input: Scanner, catalog: Catalog) -> List<Part> {
  var others = Set<Text>()  // The instruments that have been listed among the others.
  var parts = read_group(edit input, :woodwind, catalog, others)
  if eat_dash(edit input) {
    parts += read_group(edit input, :brass, catalog, others)
    var has_more = eat_dash(edit input)
    if has_more and not is_at_dotted_group(input) {
      read_others(edit input, catalog, edit parts, edit others)
      has_more = eat_dash(edit input)
    }

    if has_more { parts += read_group(edit input, :strings, catalog, others) }
  }

  if input.skip_to_token() is not none { fail unexpected(input, "the end of the group") }
  parts
}

fn eat_dash(edit input: Scanner) -> Bool { ["-", "–", "—"].any(dash => input.eat_token(dash)) }

// Reads a 0 that stands for a whole group.
fn eat_empty_group(edit input: Scanner) -> Bool {
  var ahead = copy input
  if ahead.eat_word(digits) != "0" { return false }
  after_zero = copy ahead
  if ahead.skip_to_token() is not none and not eat_dash(edit ahead) { return false }
  input = after_zero
  true
}

// Tells the strings from the other instruments, which may be left out before them.
fn is_at_dotted_group(input: Scanner) -> Bool {
  var ahead = copy input
  ahead.eat_word(digits).size > 0
    and read_word(edit ahead) is "" | "p"
    and ahead.skip_to_token() is some('.' | '[')
}

fn read_group(
  edit input: Scanner,
  group: Group,
  catalog: Catalog,
  others: Set<Text>,
) -> List<Part> {
  var parts = List<Part>()
  if eat_empty_group(edit input) { return parts }
  for at, section in group.sections {
    if at > 0 and not input.eat_token(".") { fail unexpected(input, layout_of(group)) }
    count = read_count(edit input)
    parts += read_section_parts(edit input, section, count, catalog, others)
  }

  if input.skip_to_token() == '.' { fail unexpected(input, layout_of(group)) }
  parts
}

fn layout_of(group: Group) -> Text {
  "{group.sections.size} counts for the {group.name} ({group.sections.join(".")})"
}

// Reads a list such as "1 timp, 3 perc", and adds to the work's parts so far.
fn read_others(
  edit input: Scanner,
  catalog: Catalog,
  edit parts: List<Part>,
  edit others: Set<Text>,
) {
  if eat_empty_group(edit input) { return }
  read_list(edit input, (edit item) => {
    count = read_count(edit item)
    start = token_start(edit item)
    section = catalog.read_instrument(edit item)

    // A chair counts as the first of its instruments, which "=" may have changed.
    has_chair = parts.any(part => part.instruments[0] == section)
    if has_chair or is_counted_by_position(section) or others.has(section) {
      fail counted_twice(item, start, section)
    }

    parts += read_section_parts(edit item, section, count, catalog, others)
    others.add(section)
  })
}

fn counted_twice(input: Scanner, at: Size, instrument: Str) -> scan.ParseError {
  input.error_at(at, "{instrument} is counted elsewhere, so this count is ambiguous")
}

fn is_counted_by_position(instrument: Str) -> Bool {
  Group.all.any(group => group.sections.any(each => instruments.instrument_of(each) == instrument))
}

// A section's size. A "p" after it makes the first chair a principal chair.
type Count { chairs: Number, has_principal: Bool }

fn read_count(edit input: Scanner) -> Count {
  start = token_start(edit input)
  if input.peek() is some(next) and unicode.is_letter(next) {
    fail input.error(
      "a name with no count is ambiguous: give the players, as in 3 perc or 8.6.4.4.2"
    )
  }

  chairs = read_number(edit input)
  has_principal = eat_marker(edit input, "p")
  if has_principal and chairs == 0 {
    fail input.error_at(start, "a section with no chairs can't have a principal")
  }

  Count { chairs, has_principal }
}

// Makes a section's parts, and applies the annotations in brackets if any come next.
fn read_section_parts(
  edit input: Scanner,
  section: Str,
  count: Count,
  catalog: Catalog,
  others: Set<Text>,
) -> List<Part> {
  instrument = instruments.instrument_of(section)
  var parts = List.filled_by(count.chairs, at => Part {
    section,
    chair: at + 1,
    instruments: [instrument],
    is_principal: at == 0 and count.has_principal,
  })

  if not input.eat_token("[") { return parts }
  var annotated = Set<Int>()
  read_list(edit input, (edit item) => {
    start = token_start(edit item)
    chairs = read_chairs(edit item, section, count.chairs)
    annotation = read_annotation(edit item, instrument, catalog, others)
    for chair in chairs {
      if not annotated.add(chair) {
        fail item.error_at(start, "{section} {chair} has two annotations: write them as one")
      }

      edit part = parts[chair - 1]
      part.instruments = annotation.instruments
      part.is_principal = part.is_principal or annotation.is_principal
      part.is_offstage = annotation.is_offstage
    }
  })

  if not input.eat_token("]") { fail input.error("expected \",\" or \"]\"") }
  parts
}

// Reads a chair such as "3", or a range such as "3-4", of a section that has `count` chairs.
pub fn read_chairs(edit input: Scanner, section: Str, count: Int) -> List<Int> {
  start = token_start(edit input)
  first = read_number(edit input)
  last = if input.eat("-") { read_number(edit input) } else { first }
  if first > last {
    fail input.error_at(start, "a range of chairs has to go upward")
  }

  for chair in [first, last] {
    if not (1 <= chair <= count) {
      fail input.error_at(
        start,
        "there's no {section} {chair}: the section has {count.with_noun("chair")}",
      )
    }
  }

  List.filled_by(last - first + 1, at => first + at)
}

type Annotation { instruments: List<Text>, is_principal: Bool, is_offstage: Bool }

// Reads what follows the chairs, such as "p=picc/fl off". `usual` is the section's instrument.
fn read_annotation(
  edit input: Scanner,
  usual: Str,
  catalog: Catalog,
  others: Set<Text>,
) -> Annotation {
  start = token_start(edit input)
  is_principal = eat_marker(edit input, "p")
  var played: List<Text> = [usual]
  if input.eat_token("=") {
    name_start = token_start(edit input)
    played[0] = catalog.read_instrument(edit input)
    if others.has(played[0]) { fail counted_twice(input, name_start, played[0]) }
  }

  while input.eat_token("/") {
    name_start = token_start(edit input)
    doubling = catalog.read_instrument(edit input)
    if played.has(doubling) {
      fail input.error_at(name_start, "this chair already plays {doubling}")
    }

    played.push(doubling)
  }

  is_offstage = eat_marker(edit input, "off")
  if token_start(edit input) == start {
    fail input.error("expected p, =INSTRUMENT, /INSTRUMENT or off after the chair")
  }

  Annotation { instruments: played, is_principal, is_offstage }
}

fn read_number(edit input: Scanner) -> Number {
  start = token_start(edit input)
  text = input.eat_word(digits)
  if text.is_empty() { fail unexpected(input, "a number") }
  if text.size > 3 {
    fail input.error_at(start, "\"{text}\" is ambiguous: put a dot between counts, as in 3.2.2.2")
  }

  Number(text.to_int() else panic("three digits are a number"))
}

// Marks from other versions of the shorthand get an explanation.
fn unexpected(input: Scanner, expected: Str) -> scan.ParseError {
  input.error(match input.peek() {
    some('*' | '+' | '=' | '(' | '/') =>
      "this mark is ambiguous: say which chair plays what, as in 3[3/picc] or 3[3=picc]"
    some('#') => "a comment needs a line of its own"
    else => "expected {expected}"
  })
}
