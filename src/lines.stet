// Tells a statement from a comment, and deals with what a line may have that can't be seen:
// byte-order marks, non-breaking spaces and unusual line breaks.
import scan { ParseError, Scanner }
import unicode
import ./scanning { eat_marker }

pub type Content = statement | commented_work | nothing

pub data Line {
  text: Text,        // What columns are counted in, and a statement is read from.
  content: Content,  // It's known even if there's a mistake.
  mistake: ParseError?,
}

const byte_order_mark = "\u{feff}"

pub fn Line.new(written: Str) -> Line {
  // Where files were joined, any line may begin with a byte-order mark.
  text = with_ordinary_spaces(written.trim_prefix(byte_order_mark))
  var input = scan.new(text)
  first = input.skip_to_token()
  inner_break = find_inner_break(input)
  (content, joined_file): (Content, ParseError?) = match first {
    none => (:nothing, none)
    some('#') => read_comment(input)
    else => (:statement, none)
  }

  Line { text, content, mistake: inner_break else joined_file }
}

// Pasted text often has non-breaking spaces. Columns count characters, so none of them moves.
fn with_ordinary_spaces(line: Str) -> Text { line.replace("\u{a0}", " ").replace("\u{202f}", " ") }

// Editors differ on whether these end a line, so what follows one may or may not be meant as a line
// of its own.
const doubtful_breaks: List<Char> = ['\r', '\u{b}', '\u{c}', '\u{85}', '\u{2028}', '\u{2029}']

fn find_inner_break(take input: Scanner) -> ParseError? {
  _ = input.eat_chars_while(c => not doubtful_breaks.has(c))
  if unicode.trim(input.rest).is_empty() { return none }
  input.error("this line break is ambiguous: end each line with LF or CR LF")
}

// Returns what the comment holds, and its mistake if it has one.
fn read_comment(take input: Scanner) -> (Content, ParseError?) {
  // One mark is allowed before the text, where a # that's typed in front of a line leaves it.
  _ = input.eat_chars_while(c => c == '#' or c.is_space())
  _ = input.eat(byte_order_mark)

  // Any other means that a file ended in this comment with no line break, and the next ran on.
  var ahead = copy input, mistake: ParseError? = none
  _ = ahead.eat_until_text(byte_order_mark)
  if not ahead.is_at_end() {
    mistake =
      ahead.error("two files seem to have run together here: end the first with a line break")
  }

  _ = input.eat_chars_while(c => c is '#' | '\u{feff}' or c.is_space())
  is_work = eat_marker(edit input, "work") and input.rest.has(':')
  (if is_work { :commented_work } else { :nothing }, mistake)
}
