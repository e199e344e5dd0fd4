// Reads the words and lists that all kinds of lines are made of.
import scan { Scanner }
import unicode

pub const digits = ascii_set("0123456789")

// Skips spaces and returns the offset of what follows, for an error to point at.
pub fn token_start(edit input: Scanner) -> Size {
  _ = input.skip_to_token()
  input.offset()
}

// Reads letters and the hyphens between them, in lower case. The result may be empty.
pub fn read_word(edit input: Scanner) -> Text {
  _ = input.skip_to_token()
  start = input.offset()
  _ = input.eat_chars_while(unicode.is_letter)
  while input.offset() > start {
    var ahead = copy input
    if not ahead.eat("-") or ahead.eat_chars_while(unicode.is_letter).is_empty() { break }
    input = ahead
  }

  unicode.name_key(input.text_since(start))
}

// Reads `marker` if it's the whole of the next word.
pub fn eat_marker(edit input: Scanner, marker: Str) -> Bool {
  var ahead = copy input
  if read_word(edit ahead) != marker { return false }
  input = ahead
  true
}

// Reads one or more items, with commas between them.
pub fn read_list<E>(edit input: Scanner, read_item: fn(edit Scanner) fails E) {
  loop {
    read_item(edit input)
    if not input.eat_token(",") { return }
  }
}
