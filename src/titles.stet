// A work's title runs to its line's last colon. If a colon strays into the shorthand, or into a
// remark after it, the counts before it would pass for part of the title, and nobody would play
// them.
import unicode

pub fn has_shorthand(title: Str) -> Bool {
  has_dotted_group(title) or title.split(':').list()[1..].any(text => begins_with_empty_group(text))
}

// A group has at least four counts, so two in a row have a dot on both sides. A date has only one.
fn has_dotted_group(title: Str) -> Bool {
  outside = without_brackets(title)
  pieces = outside.split('.').list()
  for at in 2..pieces.size - 1 {
    if is_count(pieces[at - 1]) and is_count(pieces[at]) { return true }
  }

  false
}

// Annotations may have dots and spaces of their own.
fn without_brackets(text: Str) -> Text {
  var outside = "", depth = 0
  for c in text.chars {
    match c {
      '[' | '(' => depth += 1
      ']' | ')' if depth > 0 => depth -= 1
      else => if depth == 0 { outside.push_char(c) }
    }
  }

  outside
}

// This takes in other publishers' counts, such as "*3" and "2+picc", but not "18 No".
fn is_count(text: Str) -> Bool {
  unicode.words(text).filter(word => word.lower_ascii() != "p") is [word]
    and word.bytes.any(byte => byte.is_digit())
}

// A 0 that goes on, as in "0. Sinfonie", "0'00" or "05", doesn't stand for a group.
fn begins_with_empty_group(text: Str) -> Bool {
  rest = text.trim_start().strip_prefix("0") else return false
  rest.get(0) is not some('.' | '\'' | '0'..='9')
}
