// Makes a typist's slips in drawn concerts. The plan is only as good as what was read, so a slip
// has to be reported, unless it leaves the players and the parts as they were.
import random
import unicode
import ./concert { Concert, Work }
import ./concert_file
import ./drawn { Scale, drawn_text, pick }
import ./helpers { commented_out, concert_of, mistakes_in }

// Returns none if there's a mistake. Titles are left out, since they can't change the hires.
fn reading_of(text: Str) -> Concert? {
  var reader = concert_file.Reader.new()
  if not reader.read(text).is_empty() { return none }
  Concert { ..reader.concert, works: reader.concert.works.map(work => Work { ..work, title: "" }) }
}

fn expect_not_misread(slipped: Str, meant: Str) {
  meaning = reading_of(meant) else panic("what was meant has no mistakes")
  expect (slipped, reading_of(slipped) else meaning) == (slipped, meaning)
}

// The keyword of a line that belongs to the work above it.
fn keyword_below_work(line: Str) -> Text? {
  keyword = line.cut(' ').0
  if keyword is "walk" | "rest" | "seat" { keyword } else { none }
}

// The lines that make sense alone.
fn drawn_lines(seed: u32, scale: Scale) -> List<Text> {
  lines = drawn_text(seed, scale).lines().map(line => "{line}")
  lines.filter(line => keyword_below_work(line) is none and not line.starts_with("away"))
}

test "a stray colon after a line's name isn't misread" (seed: u32, scale: Scale) {
  for line in drawn_lines(seed, scale) {
    (name, some(rest)) = line.cut(':') else panic("a drawn line has a name")
    for (at, _) in unicode.char_indices(rest) {
      expect_not_misread("{name}:{rest[..at]}:{rest[at..]}", line)
    }
  }
}

test "two lines that are run together aren't misread" (seed: u32, scale: Scale) {
  lines = drawn_lines(seed, scale)
  for at in 1..lines.size {
    (first, second) = (lines[at - 1], lines[at])
    for between in ["", " ", "; "] {
      expect_not_misread("{first}{between}{second}", "{first}\n{second}")
    }

    expect_not_misread("{first} # {second}", first)
  }
}

// These are all that Unicode says must end a line.
test "no line break lets a comment hide the next line" (seed: u32, scale: Scale) {
  for line in drawn_lines(seed, scale) {
    for line_break in ["\n", "\r\n", "\r", "\u{b}", "\u{c}", "\u{85}", "\u{2028}", "\u{2029}"] {
      expect_not_misread("# A remark{line_break}{line}", line)
    }
  }
}

test "a file's last comment doesn't hide a line from Windows" (seed: u32, scale: Scale) {
  for line in drawn_lines(seed, scale) {
    for comment in asides[1..] { expect_not_misread("{comment}\u{feff}{line}", line) }
  }
}

test "no character that can't be seen lets someone be listed twice" {
  (keyword, name) = (each("musician", "extra"), "Ana Ruiz")
  var tried = 0
  for code in 0..=0x10ffff {
    c = Char.of(u32(code)) else continue
    lookalikes: List<Text> = if c.is_space() {
      ["Ana{c}Ruiz", "Ana {c}Ruiz{c}"]
    } else if unicode.is_default_ignorable(c) {
      ["A{c}na Ruiz", "{c} Ana {c} Ruiz{c}"]
    } else {
      continue
    }

    first = "{keyword} {name}: fl"
    for other in lookalikes { expect_not_misread("{first}\n{keyword} {other}: fl", first) }
    tried += 1
  }

  expect tried > 4000
}

const apostrophes: List<Text> = ["'", "‘", "’"]

// Gives each name two apostrophes, drawn afresh wherever it's written.
fn with_apostrophes(edit rng: random.Rng, text: Str, marks: [Text]) -> Text {
  lines = text.lines().map(line => {
    name = "{pick(edit rng, marks)}t O{pick(edit rng, marks)}Neil"
    line.replace("Regular", name).replace("REGULAR", name.upper_ascii()).replace("Kind", name)
  })

  lines.join("\n")
}

test "which apostrophe is in a name changes only its spelling" (seed: u32, scale: Scale) {
  var rng = random.new(seed)
  text = drawn_text(seed, scale)
  var mixed = concert_of(with_apostrophes(edit rng, text, apostrophes))
  for at, edit regular in mixed.regulars { regular.name = "'t O'Neil {at}" }
  for at, edit kind in mixed.kinds { kind.name = "'t O'Neil {at}" }
  expect mixed == concert_of(with_apostrophes(edit rng, text, ["'"]))
}

test "no apostrophe lets a musician or a kind be listed twice" (seed: u32, scale: Scale) {
  var rng = random.new(seed)
  for line in drawn_lines(seed, scale).filter(each => not each.starts_with("work")) {
    twice = with_apostrophes(edit rng, "{line}\n{line}", apostrophes)
    expect mistakes_in(twice).ends_with("is already listed")
  }
}

const comment_signs: List<Text> = ["#", "# ", "  ##", "\t# # ", "#\t", "#\u{a0}", "# \u{feff}"]

// The two works have the same chairs, so that the walk would fit the wrong one.
test "a dropped work's walk, rest or seat never counts in another" (seed: u32, scale: Scale) {
  var roster = "", work = ""
  for line in drawn_text(seed, scale).lines() {
    if line.starts_with("work") { work = line }
    if line.starts_with("musician") { roster += "{line}\n" }
    if keyword_below_work(line) is none { continue }
    for sign in comment_signs {
      expect_not_misread("{roster}{work}\n{sign}{work}\n{line}", roster + work)
    }
  }
}

// None of these is a work, whether real or commented out.
const asides: List<Text> = [
  "",
  "# By the stage door.",
  "# works well: 40 bars' rest",
  "# work in progress",
  "# work-in-progress: ask Ana",
  "# Note: work on this: soon",
  "# walk horn 2 with horn 1",
]

// Some works are dropped, and some of their walks are left behind. Others get an old version above.
test "each work has just the walks that were written for it" (seed: u32, scale: Scale) {
  var rng = random.new(seed), written = List<Text>(), meant = List<Text>()
  var dropped_at: Int? = none, left_behind = List<(Int, Text)>()
  for line in drawn_text(seed, scale).lines() {
    sign = pick(edit rng, comment_signs)
    written.push(pick(edit rng, asides))
    if line.strip_prefix("work") is some(rest) {
      keyword = pick(edit rng, ["work", "Work", "WORK"])
      ending = pick(edit rng, [rest, " Piece: to be confirmed", "2: 0", ":"])
      if rng.below(3) > 0 { written.push("{sign}{keyword}{ending}") }
      dropped_at = none
      if rng.below(2) == 0 {
        written.push("{sign}{keyword}{ending}")
        dropped_at = written.size
        continue
      }
    }

    match (dropped_at, keyword_below_work(line)) {
      (none, _) | (_, none) => {
        written.push(line)
        meant.push(line)
      }
      (some(at), some(keyword)) if rng.below(3) == 0 => {
        written.push(line)
        left_behind.push((written.size, commented_out(at, keyword)))
      }
      else => written.push("{sign}{line}")
    }
  }

  expect_not_misread(written.join("\n"), meant.join("\n"))
  var reader = concert_file.Reader.new()
  expect reader.read(written.join("\n")).map(each => (each.line, each.message)) == left_behind
}

// The two have the same mistakes, at the same places, and the same concert besides.
fn expect_read_alike(text: Str, plain: Str) {
  var reader = concert_file.Reader.new(), plain_reader = concert_file.Reader.new()
  expect reader.read(text) == plain_reader.read(plain)
  expect reader.concert == plain_reader.concert
}

test "a byte-order mark at the start of a line changes nothing" (seed: u32, scale: Scale) {
  var rng = random.new(seed), plain = "", marked = ""
  others = asides + ["# work Piece: 0", "  work Piece: 3222", "player A: fl", "# A\rB"]
  for drawn_line in drawn_text(seed, scale).lines() {
    line = if rng.below(6) == 0 { pick(edit rng, others) } else { drawn_line }
    ending = pick(edit rng, ["\n", "\r\n"])
    plain += "{line}{ending}"
    marked += "{pick(edit rng, ["", "\u{feff}"])}{line}{ending}"
  }

  expect_read_alike(marked, plain)
}

// Some lines get one more space, wherever it falls, so the mistakes have to match as well.
test "a non-breaking space means what an ordinary one would" (seed: u32, scale: Scale) {
  var rng = random.new(seed), plain = "", pasted = ""
  others = asides + [" ", " # work Piece: 0", "work A: 0 : 0", "work A: 2 p . 2 . 2 . 2: 0"]
  for line in drawn_text(seed, scale).lines() {
    head = line.first_bytes(rng.below(2 * line.size))
    plain += "{head} {line[head.size..]}\n"
    if rng.below(6) == 0 { plain += "{pick(edit rng, others)}\n" }
  }

  for c in plain.chars {
    pasted += if c == ' ' { pick(edit rng, [" ", "\u{a0}", "\u{202f}"]) } else { "{c}" }
  }

  expect_read_alike(pasted, plain)
}
