// These tests run the real main on a simulated machine.
import server/scenarios { CommandResult, run_command, write_file }
import ./helpers { commented_out }

const orchestra = """
  instrument theremin
  musician Ana: flute, piccolo; leads flute
  extra Flute: flute, theremin; up to 1

  """

const programme = """
  # Every part of the format is here, for the runs that damage it.
  work Duet: 3p[2/theremin, 3=picc off].0.0.0 - 0 - 0 hp - 0.0.0.0.0
  walk flute 3 with flute 1-2
  """

const duet_plan = """
  Hire 1 extra:
    Extra 1  Flute  work 1

  Work 1: Duet
    flute 1  Ana              principal, also flute 3
    flute 2  Extra 1 (Flute)  flute/theremin
    flute 3  Ana              piccolo, offstage, also flute 1

  """

fn with_tool(scene: fn()) {
  files = [("orchestra", orchestra), ("programme", programme)]
  scenarios.run(main, autostart: false, files: files.map(x => (x.0, x.1.bytes)), scene)
}

fn refusal(exit_code: u8, message: Str) -> CommandResult {
  CommandResult { exit_code, stderr: "{message}\n" }
}

test "a concert comes from several files, or from standard input" with scenarios {
  with_tool(() => {
    expect run_command("orchestra programme") == CommandResult { stdout: duet_plan }
    expect run_command("", input: orchestra + programme) == CommandResult { stdout: duet_plan }
  })
}

test "every mistake is reported, and no plan is printed" with scenarios {
  with_tool(() => {
    write_file("bad", "work A: 3222\n\nmusician B: tr\n")
    expect run_command("orchestra programme bad missing") == refusal(2, """
      bad:1:9: "3222" is ambiguous: put a dot between counts, as in 3.2.2.2
      bad:3:13: "tr" is ambiguous: write trumpet or trombone
      roster: "missing": no such file or folder
      """)
  })
}

test "input that has no concert in it" with scenarios {
  with_tool(() => {
    write_file("binary", [u8(255)])
    expect run_command("binary") == refusal(2, "roster: binary: this isn't UTF-8 text")
    expect run_command("orchestra") == refusal(2, "roster: the concert has no works")
  })
}

test "a concert that can't be staffed" with scenarios {
  with_tool(() => {
    expect run_command("", input: "work Solo: 0.1.0.0") == refusal(1, """
      This concert can't be staffed, even with all the available extras.

      Work 1: Solo
        Nobody is qualified for oboe 1.
      """)
  })
}

const trumpeters = "musician Max: trumpet\nextra Trumpet: trumpet\n"

test "a commented-out work's walk isn't given to the work before it" with scenarios {
  mark = each("", "\u{feff}")
  with_tool(() => {
    input = trumpeters + """
      work Overture: 0 - 0.2[2 off].0.0
      {mark}# work Symphony: 0 - 0.2[2 off].0.0
      walk trumpet 2 with trumpet 1
      """

    expect run_command("", input: input) == refusal(2, "standard input:5:1: {commented_out(4)}")
  })
}

test "a walk that's left behind is reported by its own file and line" with scenarios {
  with_tool(() => {
    write_file("roster.txt", trumpeters)
    write_file(
      "concert.txt",
      """
        work Overture: 0 - 0.2[2 off].0.0

          ##Work Symphony: to be confirmed

        # By the stage door.
        walk horn 5 with horn 4
        """,
    )

    expect run_command("roster.txt concert.txt")
      == refusal(2, "concert.txt:6:1: {commented_out(3)}")
  })
}

test "a work can be commented out along with its walk" with scenarios {
  with_tool(() => {
    input = trumpeters + """
      work Overture: 0 - 0.2[2 off].0.0
      # work Symphony: 0 - 0.2[2 off].0.0
      # walk trumpet 2 with trumpet 1
      """

    expect run_command("", input: input) == CommandResult {
      stdout: """
        Hire 1 extra:
          Extra 1  Trumpet  work 1

        Work 1: Overture
          trumpet 1  Max
          trumpet 2  Extra 1 (Trumpet)  offstage

        """,
    }
  })
}

test "a real work keeps its walks, among old versions and ordinary comments" with scenarios {
  with_tool(() => {
    input = trumpeters + """
      # work Overture: 0 - 0.3[3 off].0.0
      work Overture: 0 - 0.2[2 off].0.0
      # works well: 40 bars' rest
      # work in progress
      walk trumpet 2 with trumpet 1
      # work Symphony: 0 - 0.2[2 off].0.0
      work Encore: 0 - 0.2[2 off].0.0
      walk trumpet 1 with trumpet 2
      """

    expect run_command("", input: input) == CommandResult {
      stdout: """
        No extras are needed.

        Work 1: Overture
          trumpet 1  Max  also trumpet 2
          trumpet 2  Max  offstage, also trumpet 1

        Work 2: Encore
          trumpet 1  Max  also trumpet 2
          trumpet 2  Max  offstage, also trumpet 1

        """,
    }
  })
}

test "files that were saved on Windows can be joined" with scenarios {
  with_tool(() => {
    input = [
      "\u{feff}musician Max: trumpet\r\n",
      "\u{feff}# The extras\r\nextra Trumpet: trumpet\r\n",
      "\u{feff}\r\n",
      "\u{feff}work Fanfare: 0 - 0.2.0.0\r\n",
    ].join("")

    expect run_command("", input: input) == CommandResult {
      stdout: """
        Hire 1 extra:
          Extra 1  Trumpet  work 1

        Work 1: Fanfare
          trumpet 1  Max
          trumpet 2  Extra 1 (Trumpet)

        """,
    }
  })
}

test "a last comment with no line break doesn't swallow the next file's work" with scenarios {
  with_tool(() => {
    input = [
      "\u{feff}musician Ana: flute\r\nextra Flute: flute\r\n# End of the roster",
      "\u{feff}work Symphony: 3.0.0.0\r\nwork Encore: 1.0.0.0\r\n",
    ].join("")

    message = "two files seem to have run together here: end the first with a line break"
    expect run_command("", input: input) == refusal(2, "standard input:3:20: {message}")
  })
}

test "a title keeps its colon, and a trombone chair may play a second tuba" with scenarios {
  with_tool(() => {
    input = """
      musician Ida: trombone
      musician Tom: tuba
      extra Tuba: tuba
      work Tchaikovsky: 1812: 0 - 0.0.2[2=tuba].1
      """

    expect run_command("", input: input) == CommandResult {
      stdout: """
        Hire 1 extra:
          Extra 1  Tuba  work 1

        Work 1: Tchaikovsky: 1812
          trombone 1  Ida
          trombone 2  Tom             tuba
          tuba 1      Extra 1 (Tuba)

        """,
    }
  })
}

test "those who are away or resting don't play, and are listed" with scenarios {
  with_tool(() => {
    write_file(
      "roster.txt",
      """
        musician Ana Ruiz: flute; leads flute
        musician Ben Cho: flute; leads flute
        musician Voss, Clara: flute
        musician Dev Patel: oboe
        extra Flute: flute
        """,
    )
    write_file(
      "concert.txt",
      """
        away Dev Patel
        work Overture: 2p.0.0.0
        rest voss,  CLARA
        rest Ana Ruiz
        work Symphony: 2p.0.0.0
        away ana ruiz
        away Dev Patel
        """,
    )

    expect run_command("roster.txt concert.txt") == CommandResult {
      stdout: """
        Hire 1 extra:
          Extra 1  Flute  work 1
        Away: Ana Ruiz; Dev Patel

        Work 1: Overture
          flute 1  Ben Cho          principal
          flute 2  Extra 1 (Flute)
          Resting: Voss, Clara

        Work 2: Symphony
          flute 1  Ben Cho      principal
          flute 2  Voss, Clara

        """,
    }
  })
}

test "a commented-out work's rest isn't given to the work before it" with scenarios {
  with_tool(() => {
    input = """
      musician Ana: flute
      extra Flute: flute
      work Overture: 1.0.0.0
      # work Symphony: 1.0.0.0
      rest Ana
      """

    expect run_command("", input: input)
      == refusal(2, "standard input:5:1: {commented_out(4, "rest")}")
  })
}

test "a refusal says whom to call back" with scenarios {
  with_tool(() => {
    input = """
      musician Ana Ruiz: flute; leads flute
      musician Ben Cho: flute; leads flute
      extra Flute: flute
      away Ana Ruiz
      work Overture: 2p.0.0.0
      rest Ben Cho
      """

    expect run_command("", input: input) == refusal(1, """
      This concert can't be staffed, even with all the available extras.

      Work 1: Overture
        Nobody is qualified for flute 1 (principal).
          Unavailable: Ana Ruiz (away); Ben Cho (resting)
      """)
  })
}

test "players keep to their sections, even if that takes a hire" with scenarios {
  with_tool(() => {
    input = """
      musician Pia: violin; leads first-violin; sits first-violin
      musician Rosa: violin; sits first-violin
      musician Sam: violin; sits first-violin
      musician Quinn: violin; leads second-violin; sits second-violin
      musician Uri: violin; sits second-violin
      musician Ben: piccolo; sits flute, oboe
      extra Violin: violin
      work Mozart: 0 - 0 - 2p.2p.0.0.0
      work Mahler: 1[1=picc].0.0.0 - 0 - 4p.1p.0.0.0
      """

    expect run_command("", input: input) == CommandResult {
      stdout: """
        Hire 1 extra:
          Extra 1  Violin  work 2

        Work 1: Mozart
          first-violin 1   Pia    principal
          first-violin 2   Rosa
          second-violin 1  Quinn  principal
          second-violin 2  Uri

        Work 2: Mahler
          flute 1          Ben               piccolo
          first-violin 1   Pia               principal
          first-violin 2   Rosa
          first-violin 3   Sam
          first-violin 4   Extra 1 (Violin)
          second-violin 1  Quinn             principal

        """,
    }
  })
}

test "a seat is kept, even if that costs a hire or is outside the player's sections"
    with scenarios {
  with_tool(() => {
    input = """
      musician Ana: flute, piccolo
      musician Ben: flute
      musician Dev: oboe, flute; sits oboe
      extra Piccolo: piccolo
      work Overture: 2[2=picc].0.0.0
      seat flute 1: Ana
      work Nocturne: 2.0.0.0
      seat fl 1: Dev
      """

    expect run_command("", input: input) == CommandResult {
      stdout: """
        Hire 1 extra:
          Extra 1  Piccolo  work 1

        Work 1: Overture
          flute 1  Ana                seated
          flute 2  Extra 1 (Piccolo)  piccolo

        Work 2: Nocturne
          flute 1  Dev  seated
          flute 2  Ana

        """,
    }
  })
}

test "a seated player may walk, by a line that comes after the seat" with scenarios {
  with_tool(() => {
    input = """
      musician Max: trumpet; leads trumpet
      musician Nina: trumpet
      musician Omar: trumpet
      extra Trumpet: trumpet
      away Omar
      work Leonore: 0 - 0.3p[3 off].0.0
      seat trumpet 3: Max
      walk trumpet 3 with trumpet 1-2
      work Pines: 0 - 0.2[2 off].0.0
      seat trumpet 1: Nina
      seat trumpet 2: Nina
      seat trumpet 2: Nina
      walk trumpet 2 with trumpet 1
      """

    expect run_command("", input: input) == CommandResult {
      stdout: """
        No extras are needed.
        Away: Omar

        Work 1: Leonore
          trumpet 1  Max   principal, also trumpet 3
          trumpet 2  Nina
          trumpet 3  Max   offstage, seated, also trumpet 1

        Work 2: Pines
          trumpet 1  Nina  seated, also trumpet 2
          trumpet 2  Nina  offstage, seated, also trumpet 1

        """,
    }
  })
}

test "a seat is reported at its own line, even if a later file is what spoils it" with scenarios {
  with_tool(() => {
    write_file("roster.txt", "musician Ana: flute\nextra Flute: flute\n")
    write_file("concert.txt", "work Overture: 1.0.0.0\nseat flute 1: Ana\n")
    write_file("leave.txt", "away Ana\n")
    expect run_command("roster.txt concert.txt leave.txt")
      == refusal(2, "concert.txt:2:1: Ana is away")

    write_file("bad", "work Overture: 1.0.0.0\nseat flute 1: Ana\nrest Ben\n")
    expect run_command("roster.txt missing bad leave.txt roster.txt") == refusal(2, """
      roster: "missing": no such file or folder
      bad:2:1: Ana is away
      bad:3:6: no musician "Ben" is listed before this line
      roster.txt:1:10: musician "Ana" is already listed
      roster.txt:2:7: extra "Flute" is already listed
      """)
  })
}

test "the first on the roster leads, though they could have played the piccolo" with scenarios {
  with_tool(() => {
    input = """
      musician Ana: flute, piccolo; leads flute
      musician Ben: flute; leads flute
      musician Clara: flute, piccolo
      work Overture: 2p[2=picc].0.0.0
      """

    expect run_command("", input: input) == CommandResult {
      stdout: """
        No extras are needed.

        Work 1: Overture
          flute 1  Ana    principal
          flute 2  Clara  piccolo

        """,
    }
  })
}

test "the senior leader of the seconds leads them, and the junior joins the firsts" with scenarios {
  with_tool(() => {
    input = """
      musician Pia: violin; leads first-violin
      musician Quinn: violin; leads second-violin
      musician Rosa: violin; leads second-violin
      musician Sam: violin
      work Serenade: 0 - 0 - 2p.2p.0.0.0
      """

    expect run_command("", input: input) == CommandResult {
      stdout: """
        No extras are needed.

        Work 1: Serenade
          first-violin 1   Pia    principal
          first-violin 2   Rosa
          second-violin 1  Quinn  principal
          second-violin 2  Sam

        """,
    }
  })
}

test "the line leaves out anyone who's absent or lacks an instrument, and a seat overrides it"
    with scenarios {
  with_tool(() => {
    input = """
      musician Dev: flute, piccolo; leads flute
      musician Ana: flute; leads flute
      musician Ben: flute, piccolo; leads flute
      musician Clara: flute, piccolo; leads flute
      away Dev
      work Overture: 2p[1/picc].0.0.0
      work Concerto: 2p.0.0.0
      rest Ana
      work Symphony: 2p.0.0.0
      seat flute 1: Clara
      """

    expect run_command("", input: input) == CommandResult {
      stdout: """
        No extras are needed.
        Away: Dev

        Work 1: Overture
          flute 1  Ben  principal, flute/piccolo
          flute 2  Ana

        Work 2: Concerto
          flute 1  Ben    principal
          flute 2  Clara
          Resting: Ana

        Work 3: Symphony
          flute 1  Clara  principal, seated
          flute 2  Ana

        """,
    }
  })
}

test "who leads comes before keeping an extra out of a work" with scenarios {
  with_tool(() => {
    input = """
      musician Ana: flute, piccolo; leads flute
      musician Ben: flute; leads flute
      extra Flute: flute
      extra Doubler: flute, piccolo
      work Symphony: 3p[3/picc].0.0.0
      work Encore: 2p[2=picc].0.0.0
      """

    expect run_command("", input: input) == CommandResult {
      stdout: """
        Hire 1 extra:
          Extra 1  Doubler  works 1, 2

        Work 1: Symphony
          flute 1  Ana                principal
          flute 2  Ben
          flute 3  Extra 1 (Doubler)  flute/piccolo

        Work 2: Encore
          flute 1  Ana                principal
          flute 2  Extra 1 (Doubler)  piccolo

        """,
    }
  })
}

test "who leads comes before saving a walk" with scenarios {
  with_tool(() => {
    input = """
      musician Max: trumpet, cornet; leads trumpet
      musician Nina: trumpet; leads trumpet
      musician Omar: trumpet, cornet
      work Suite: 0 - 0.3p[2=crt, 3=crt off].0.0
      walk trumpet 3 with trumpet 2
      """

    expect run_command("", input: input) == CommandResult {
      stdout: """
        No extras are needed.

        Work 1: Suite
          trumpet 1  Max   principal
          trumpet 2  Omar  cornet, also trumpet 3
          trumpet 3  Omar  cornet, offstage, also trumpet 2

        """,
    }
  })
}

test "someone who has a seat or an earlier principal chair goes to the back of the line"
    with scenarios {
  with_tool(() => {
    input = """
      musician Max: trumpet; leads trumpet
      musician Nina: trumpet; leads trumpet
      musician Omar: trumpet
      work Leonore: 0 - 0.3p[3 off].0.0
      seat trumpet 3: Max
      walk trumpet 3 with trumpet 1
      work Pines: 0 - 0.3p[3 off].0.0
      seat trumpet 3: Max
      walk trumpet 3 with trumpet 1
      rest Nina
      work Fanfare: 0 - 0.3[1p, 3p off].0.0
      walk trumpet 3 with trumpet 1
      """

    expect run_command("", input: input) == CommandResult {
      stdout: """
        No extras are needed.

        Work 1: Leonore
          trumpet 1  Nina  principal
          trumpet 2  Omar
          trumpet 3  Max   offstage, seated

        Work 2: Pines
          trumpet 1  Max   principal, also trumpet 3
          trumpet 2  Omar
          trumpet 3  Max   offstage, seated, also trumpet 1
          Resting: Nina

        Work 3: Fanfare
          trumpet 1  Max   principal
          trumpet 2  Omar
          trumpet 3  Nina  principal, offstage

        """,
    }
  })
}

test "an extra only leads if no regular can" with scenarios {
  with_tool(() => {
    input = """
      musician Kit: horn; leads horn
      musician Lea: horn
      extra Guest: horn; leads horn
      work Trio: 0 - 3[3p].0.0.0
      work Nocturne: 0 - 2p.0.0.0
      rest Kit
      """

    expect run_command("", input: input) == CommandResult {
      stdout: """
        Hire 1 extra:
          Extra 1  Guest  works 1, 2

        Work 1: Trio
          horn 1  Lea
          horn 2  Extra 1 (Guest)
          horn 3  Kit              principal

        Work 2: Nocturne
          horn 1  Extra 1 (Guest)  principal
          horn 2  Lea
          Resting: Kit

        """,
    }
  })
}

test "a title may have a movement's number, a date or a duration" with scenarios {
  title = each(
    "Beethoven: Symphony No. 5, Op. 67. 1. Allegro",
    "Sinfonie Nr. 5. 1. Satz",
    "Symphony No. 9 (Choral). 4. Finale",
    "Slavonic Dance No.8,Op.46,B.83",
    "Gala 31.12.2026. Overture",
    "Fanfare (duration: 0:45)",
    "Bruckner: 0th Symphony",
    "Cage: 0’00”",
    "Suite (mvts 1.2.3.4)",
    "Firebird (1919",
  )

  with_tool(() => {
    expect run_command("", input: "musician Ana: fl\nwork {title}: 1.0.0.0\n")
      == CommandResult { stdout: "No extras are needed.\n\nWork 1: {title}\n  flute 1  Ana\n" }
  })
}

const shorthand_in_title = "standard input:2:6: this title seems to have shorthand in it: only what follows the last colon is counted"

test "an open bracket in a title doesn't lose the brass" with scenarios {
  work = each("Firebird (1919: 2.2.2.2: 4.2.3.1", "Firebird [1919: 2[2/picc].2[2/eh].2.2: 4.2.3.1")
  with_tool(() => {
    input = "extra Any: fl, ob, cl, bn, hn, tpt, tbn, tuba\nwork {work}\n"
    expect run_command("", input: input) == refusal(2, shorthand_in_title)
  })
}

test "a curly apostrophe doesn't make one musician into two" with scenarios {
  with_tool(() => {
    input = "musician Pat O'Neil: fl\nmusician Pat O’Neil: fl\nwork Overture: 2.0.0.0\n"
    expect run_command("", input: input)
      == refusal(2, "standard input:2:10: musician \"Pat O’Neil\" is already listed")
  })
}

test "any apostrophe names a musician, and the report has the roster's" with scenarios {
  with_tool(() => {
    input = """
      musician Pat O'Neil: fl
      musician Lia D’Amato: fl
      musician Zoë: fl
      musician Zoe: fl
      musician Jan van 't Hoff: fl
      away Pat O’Neil
      work Overture: 3.0.0.0
      rest Lia D'Amato
      seat flute 1: Jan van ‘t Hoff
      """

    expect run_command("", input: input) == CommandResult {
      stdout: """
        No extras are needed.
        Away: Pat O'Neil

        Work 1: Overture
          flute 1  Jan van 't Hoff  seated
          flute 2  Zoë
          flute 3  Zoe
          Resting: Lia D’Amato

        """,
    }
  })
}

test "pasted text may have non-breaking spaces" with scenarios {
  with_tool(() => {
    input = """
      musician Ana:\u{a0}fl,\u{a0}picc
      extra Horn: hn;\u{a0}up\u{a0}to\u{202f}1
      \u{a0}
      work Nocturne:\u{a0}1[1/picc].0.0.0\u{a0}–\u{202f}2[2\u{a0}off].0.0.0\u{a0}
      \u{a0}walk\u{a0}horn\u{a0}2 with horn\u{202f}1
      """

    expect run_command("", input: input) == CommandResult {
      stdout: """
        Hire 1 extra:
          Extra 1  Horn  work 1

        Work 1: Nocturne
          flute 1  Ana             flute/piccolo
          horn 1   Extra 1 (Horn)  also horn 2
          horn 2   Extra 1 (Horn)  offstage, also horn 1

        """,
    }

    stray_colon = "extra Any: fl, ob, cl, bn\nwork Fanfare (duration: 0:45):\u{a0}0:4.2.3.1\n"
    expect run_command("", input: stray_colon) == refusal(2, shorthand_in_title)
  })
}

test "a quartet plays ten offstage cues, with one extra" with scenarios {
  firsts = List.filled_by(10, cue => 4 * cue + 1)
  marks = firsts.map(n => "{n}p off, {n + 1} off, {n + 2}=crt off, {n + 3}=flugelhorn off")
  walks = firsts[1..].map(n => "walk trumpet {n}-{n + 3} with trumpet 1-{n - 1}")
  input = """
    musician Max: tpt, crt, flugelhorn; leads tpt
    musician Nina: tpt, crt
    musician Omar: tpt, crt, flugelhorn
    extra Trumpet: tpt
    extra Cornet: tpt, crt
    work Opera: 0 - 0.40[{marks.join(", ")}].0.0
    {walks.join("\n")}
    """

  quartet = [
    "Max                principal, offstage",
    "Extra 1 (Trumpet)  offstage",
    "Nina               cornet, offstage",
    "Omar               flugelhorn, offstage",
  ]

  var stdout = "Hire 1 extra:\n  Extra 1  Trumpet  work 1\n\nWork 1: Opera\n"
  for first in firsts {
    for at, row in quartet {
      also = firsts.filter(n => n != first).map(n => ", also trumpet {n + at}")
      chair = "trumpet {first + at}"
      stdout += "  {chair.pad_end(12)}{row}{also.join("")}\n"
    }
  }

  with_tool(() => {
    expect run_command("", input: input) == CommandResult { stdout }
  })
}
