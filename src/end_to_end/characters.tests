// Byte-order marks, apostrophes and spaces, which vary with how the text was typed or saved.
import server/scenarios
import ../helpers { title_warning }
import ./command { refusal, run_on, success }

with scenarios

test "files that were saved on Windows can be joined" {
  input = [
    "\u{feff}musician Max: trumpet\r\n",
    "\u{feff}# The extras\r\nextra Trumpet: trumpet\r\n",
    "\u{feff}\r\n",
    "\u{feff}work Fanfare: 0 - 0.2.0.0\r\n",
  ].join("")

  expect run_on(input) == success("""
    Hire 1 extra:
      Extra 1  Trumpet  work 1

    Work 1: Fanfare
      trumpet 1  Max
      trumpet 2  Extra 1 (Trumpet)

    """)
}

test "a last comment with no line break doesn't swallow the next file's work" {
  input = [
    "\u{feff}musician Ana: flute\r\nextra Flute: flute\r\n# End of the roster",
    "\u{feff}work Symphony: 3.0.0.0\r\nwork Encore: 1.0.0.0\r\n",
  ].join("")

  message = "two files seem to have run together here: end the first with a line break"
  expect run_on(input) == refusal(2, "standard input:3:20: {message}")
}

test "a curly apostrophe doesn't make one musician into two" {
  input = "musician Pat O'Neil: fl\nmusician Pat O’Neil: fl\nwork Overture: 2.0.0.0\n"
  expect run_on(input)
    == refusal(2, "standard input:2:10: musician \"Pat O’Neil\" is already listed")
}

test "any apostrophe names a musician, and the report has the roster's" {
  input = """
    musician Pat O'Neil: fl
    musician Lia D’Amato: fl
    musician Zoë: fl
    musician Zoe: fl
    musician Jan van 't Hoff: fl
    away Pat O’Neil
    work Overture: 3.0.0.0
    rest Lia D'Amato
    seat flute 1: Jan van ‘t Hoff
    """

  expect run_on(input) == success("""
    No extras are needed.
    Away: Pat O'Neil

    Work 1: Overture
      flute 1  Jan van 't Hoff  seated
      flute 2  Zoë
      flute 3  Zoe
      Resting: Lia D’Amato

    """)
}

test "pasted text may have non-breaking spaces" {
  input = """
    musician Ana:\u{a0}fl,\u{a0}picc
    extra Horn: hn;\u{a0}up\u{a0}to\u{202f}1
    \u{a0}
    work Nocturne:\u{a0}1[1/picc].0.0.0\u{a0}–\u{202f}2[2\u{a0}off].0.0.0\u{a0}
    \u{a0}walk\u{a0}horn\u{a0}2 with horn\u{202f}1
    """

  expect run_on(input) == success("""
    Hire 1 extra:
      Extra 1  Horn  work 1

    Work 1: Nocturne
      flute 1  Ana             flute/piccolo
      horn 1   Extra 1 (Horn)  also horn 2
      horn 2   Extra 1 (Horn)  offstage, also horn 1

    """)

  stray_colon = "extra Any: fl, ob, cl, bn\nwork Fanfare (duration: 0:45):\u{a0}0:4.2.3.1\n"
  expect run_on(stray_colon) == refusal(2, "standard input:2:6: {title_warning}")
}

test "an instrument's name can't have a combining mark" {
  expect run_on("instrument gu\u{308}iro\nwork Interlude: 0\n")
    == refusal(2, "standard input:1:14: expected the end of the line")
}
