// A work's title runs to its line's last colon. If a colon strays into the shorthand, or into a
// remark after it, the counts before it would pass for part of the title, and nobody would play
// them.
import scan
import unicode
import ./scanning { digits, read_word }

// Whether the title seems to have a group of counts in it. `after_colon` is the rest of its line.
pub fn has_shorthand(title: Str, after_colon: Str) -> Bool {
  if has_group(title) { return true }

  // In "2.2.2.:0", the colon has cut off a group's last count, which would pass for a whole group.
  // Any other count would be rejected as too short a group, so only a 0 has to be put back.
  without_open_brackets(title).trim_end().ends_with(".")
    and begins_with_empty_group(after_colon)
    and has_group("{title}0")
}

// A bracket that's never closed may be a stray one, so the title is read without it. It may also
// begin an annotation that has lost its end, so the title is read with it too.
fn has_group(title: Str) -> Bool {
  balanced = without_open_brackets(title)
  has_empty_group(balanced) or has_dotted_group(balanced) or has_dotted_group(title)
}

// Whether there are four counts in a row, with dots between them. The first may end some other
// text, and the last may begin some, as in "winds 2.2.2.2, brass". Those in closed brackets are
// left out, since they're an annotation's or a remark's, as in "Suite (mvts 1.2.3.4)".
fn has_dotted_group(title: Str) -> Bool {
  pieces = without_closed_brackets(title).split('.').list()
  first_open = pieces.find_where(piece => opens_annotation(piece)) else pieces.size
  var in_a_row = 0
  for at, piece in pieces {
    if in_a_row >= 3 and begins_with_count(piece) { return true }
    in_a_row = match kind_of(piece) {
      :count => in_a_row + 1
      :text_then_open_count => 1
      // Nothing shows where an open annotation ends, so any later text may belong to it and can't
      // break the row, as "picc" doesn't in "2.3[1.picc.2.2".
      :text | :text_then_count if at > first_open => in_a_row
      :text_then_count => 1
      :text => 0
    }
  }

  false
}

// What lies between two dots.
type Piece =
  | count                 // "2p", or "3[3=picc" with its annotation left open
  | text_then_open_count  // "winds 3[3=picc"
  | text_then_count       // "winds 3"
  | text                  // "Allegro"

fn kind_of(piece: Str) -> Piece {
  if is_count(piece) { return :count }
  if opens_annotation(piece) {
    before_bracket = piece.split_in(opening_brackets)[0]
    return if is_count(before_bracket) { :count } else { :text_then_open_count }
  }

  if ends_with_count(piece) { :text_then_count } else { :text }
}

const opening_brackets = ascii_set("([")

// An annotation's bracket follows a count. It either touches that, or has a chair after it, so the
// one in "No. 2 (1919" is only a remark's.
fn opens_annotation(text: Str) -> Bool {
  sides = text.split_in(opening_brackets)
  for at in 1..sides.size {
    (before, after) = (sides[at - 1], sides[at])
    if ends_with_count(before) and (not before.ends_with(" ") or begins_with_count(after)) {
      return true
    }
  }

  false
}

// For each bracket that's closed by one of its own kind, its offset and that one's.
fn closed_brackets(text: Str) -> Map<Int, Int> {
  var ends = Map<Int, Int>()
  for pair in ["()", "[]"] {
    var starts = List<Int>()
    for at, byte in text.bytes {
      if byte == pair[0] { starts.push(at) }
      if byte == pair[1] and starts.pop() is some(start) { ends[start] = at }
    }
  }

  ends
}

// Leaves out what's inside them too, since annotations may have dots and spaces of their own.
fn without_closed_brackets(text: Str) -> Text {
  ends = closed_brackets(text)
  var outside = "", hidden_to = -1
  for (at, c) in unicode.char_indices(text) {
    if at <= hidden_to { continue }
    if ends.get(at) is some(end) { hidden_to = end } else { outside.push_char(c) }
  }

  outside
}

fn without_open_brackets(text: Str) -> Text {
  ends = closed_brackets(text)
  var balanced = ""
  for (at, c) in unicode.char_indices(text) {
    if c is not '(' | '[' or ends.has(at) { balanced.push_char(c) }
  }

  balanced
}

// Anything may be attached to the number, since other publishers write "*3" and "2+picc". But
// "18 No" and "8,Op" are two words.
fn is_count(text: Str) -> Bool {
  words_in(text).size == 1 and begins_with_count(text) and ends_with_count(text)
}

fn begins_with_count(text: Str) -> Bool {
  words_in(text).first() is some(word) and numbers_in(word).first() == :count
}

fn ends_with_count(text: Str) -> Bool {
  words_in(text.replace(" + ", "+")).last() is some(word) and numbers_in(word).last() == :count
}

// This leaves out a "p", which may stand apart from its count.
fn words_in(text: Str) -> List<Text> {
  unicode
    .split_where(text, c => c is ',' | ';' | ':' or c.is_space())
    .map(word => word.lower_ascii())
    .filter(word => word is not "" | "p")
}

// Neither "2026" nor "2nd" is a count.
type Number = count | other

fn numbers_in(word: Str) -> List<Number> {
  var input = scan.new(word), numbers = List<Number>()
  loop {
    _ = input.eat_until_one_of(digits)
    if input.is_at_end() { return numbers }
    is_short = input.eat_while(digits).size <= 3
    is_ordinal = input.eat_chars_while(unicode.is_letter) is "st" | "nd" | "rd" | "th"
    numbers.push(if is_short and not is_ordinal { :count } else { :other })
  }
}

// A 0 stands for a whole group, but is too common in titles to suspect unless it follows a colon.
fn has_empty_group(title: Str) -> Bool {
  unicode.char_indices(title)
    .any(((at, c)) => c == ':' and begins_with_empty_group(title[at + 1..]))
}

// A 0 that goes on, as in "0. Sinfonie", "0th", "0'00" or "0:45", doesn't stand for a group.
fn begins_with_empty_group(text: Str) -> Bool {
  var input = scan.new(text)
  if not input.eat_token("0") { return false }
  if input.eat(":") { return input.eat_while(digits).size != 2 }
  if input.eat(",") { return input.eat_while(digits).is_empty() }
  match input.peek() {
    some('0'..='9' | '.' | '\'' | '‘' | '’' | '"' | '”' | '\u{2032}' | '\u{2033}' | '°' | '%') =>
      false
    // Another work's line may have run on from this one.
    some(next) if unicode.is_letter(next) => read_word(edit input) == "work"
    else => true
  }
}
