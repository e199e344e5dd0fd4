import random { Rng }
import unicode
import ./drawn { pick }
import ./helpers { mistakes_in, title_warning }

test "real titles have colons, dots and numbers in them" {
  expect not has_shorthand(
    each(
      "Beethoven: Leonore Overture No. 3",
      "Beethoven: Op. 18, No. 1, mvt. 3",
      "Beethoven: Op.18 No.1 mvt.3",
      "Mahler: 2. Sinfonie, 1. Satz, 2. Fassung",
      "Bruckner: 0. Sinfonie",
      "Bruckner: Symphony No. 0",
      "Tchaikovsky: 1812",
      "Haydn: Hob. I:104",
      "J. S. Bach: BWV 244.2",
      "Janáček: 1.X.1905",
      "Cage: 0'00\"",
      "Gala, 31.12.2027, 20:00",
      "Gala 31.12.2026-1.1.2027",
      "Sonatas Op. 1 + Op. 2 + Op. 3 + Op. 4",
      "0",
    ),
    " 4.2.3.1",
  )
}

test "counts are found in any publisher's shorthand" {
  expect has_shorthand(
    each(
      "2.2.2.2",
      "A: winds 2 p . 2 p . 2 p . 2 p, brass",
      "A: 2p[2/picc].2[1p, 2/eh off].2[2 off].2",
      "A: *3.*3.+3.*3",
      "A: *3.2+1.2.2",
      "A: 2 + picc.2.2.2",
      "Firebird 1919-2.2.2.2/4231",
      "A: 2+picc.2+eh.2.2",
      "A: 3[1.2.picc].2[1.eh].2[1.bcl].2",
      "A: 2(II=picc).2(II=cor anglais).2.2",
      "B: A: 0 - brass",
    ),
    " 4.2.3.1",
  )
}

const warning = "1:6: " + title_warning

fn expect_verdict(title: Str, is_rejected: Bool) {
  expect (title, mistakes_in("work {title}: 4.2.3.1"))
    == (title, if is_rejected { warning } else { "" })
}

const counts: List<Text> = [
  "1", "12", "999", "2p", "2 p", "*3", "+3", "2+1", "2+alto-flute", "3d1", "3/picc", "3[3/picc]",
  "2 [1p, 2/eh off]", "3[1.2.picc]", "2(II=cor anglais)",
]

const other_words: List<Text> = ["Op", "No", "Allegro", "X", "2026", "2nd", "Finale (1.2.3.4)"]

// Words and counts with dots between them, and the most counts that it has in a row.
fn draw_title(edit rng: Rng) -> (Text, Int) {
  var pieces = List<Text>(), run = 0, longest = 0
  for _ in 0..=rng.below(8) {
    is_a_count = rng.below(3) > 0
    pieces.push(pick(edit rng, if is_a_count { counts } else { other_words }))
    run = if is_a_count { run + 1 } else { 0 }
    longest = max(longest, run)
    if rng.below(8) == 0 {
      pieces[pieces.size - 1] += pick(edit rng, [",Op", ", Op", " No", ";K"])
      run = 0
    }
  }

  opening = pick(edit rng, ["", "Suite ", "Bach: ", "Bach:", "Suite (1919) "])
  ending = pick(edit rng, ["", ".", " - brass", ", strings", ": brass"])
  (opening + pieces.join(pick(edit rng, [".", ". ", " . "])) + ending, longest)
}

test "a title with dots is rejected just if it has four counts in a row" {
  var rng = random.new(1), rejected = 0
  for _ in 0..3000 {
    (title, longest) = draw_title(edit rng)
    expect_verdict(title, is_rejected: longest >= 4)
    rejected += Int(longest >= 4)
  }

  expect 300 < rejected < 2700
}

const lone_zeros: List<Text> = [
  "0", "0 - brass", "0-brass", "0–4", "0, brass", "0; brass", "0: brass", "0:0", "0:1 timp",
  "0 (tacet)",
]

const other_zeros: List<Text> = [
  "0th",
  "0te",
  "0ème",
  "0. Sinfonie",
  "0'00",
  "0’00”",
  "0′00\u{2033}",
  "0:45",
  "0:04:33",
  "0,5",
  "0°",
  "007",
]

test "a 0 is rejected just if it's by itself, and just after a colon" {
  (opening, has_colon) = each(("A: ", true), ("A:", true), ("A (0:45): B: ", true), ("No. ", false))
  for zero in other_zeros { expect_verdict(opening + zero, is_rejected: false) }
  for zero in lone_zeros {
    expect_verdict(opening + zero, is_rejected: has_colon or zero == "0:0")
  }
}

// The title with a bracket left open at each place in turn, apart from those inside its own.
fn with_open_bracket(title: Str, bracket: Str) -> List<Text> {
  unicode.char_indices("{title} ")
    .map(((at, _)) => (title[..at], title[at..]))
    .filter(
      ((head, _)) => head.count("(") == head.count(")") and head.count("[") == head.count("]")
    )
    .map(((head, tail)) => "{head}{bracket}{tail}")
}

test "an open bracket hides no shorthand, wherever it is, and is no mistake by itself" {
  bracket = each("(", "[", "([")
  var rng = random.new(2), rejected = lone_zeros.map(zero => "A: {zero}")
  for _ in 0..300 {
    (title, longest) = draw_title(edit rng)
    if longest >= 4 { rejected.push(title) }
    expect_verdict("No. 2 {bracket}1919, {title}", is_rejected: longest >= 4)
    expect_verdict("{title} {bracket}rev. 2", is_rejected: longest >= 4)
  }

  for title in rejected.flat_map(each => with_open_bracket(each, bracket)) {
    expect_verdict(title, is_rejected: true)
  }
}

test "a bracket isn't closed by the other kind, or by one that closes a later bracket" {
  title = each("A (1919: 2.2.2.2]", "A [1919: 2.2.2.2)", "A (1919: 2.2.2.2 (rev)", "A) (2.2.2.2")
  expect_verdict(title, is_rejected: true)
}

expect mistakes_in("work A: 2.2.2.(:0") == warning

expect has_shorthand("2.3[1.picc.2.2", " 0") and not has_shorthand("2.3.1.picc.2.2", " 0")

test "an annotation that's left open hides none of its group" {
  (count, left_open) = (each(counts), each(0..4))
  var group = List.filled(4, count)
  group[left_open] = count.trim_suffix("]").trim_suffix(")")
  expect_verdict("A: {group.join(".")}", is_rejected: true)
}
