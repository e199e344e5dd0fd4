// What becomes of the lines below a work that's commented out.
import server/scenarios
import ../helpers { commented_out }
import ./command { refusal, run_on, run_on_files, success }

with scenarios

const trumpeters = "musician Max: trumpet\nextra Trumpet: trumpet\n"

test "a commented-out work's walk isn't given to the work before it" {
  mark = each("", "\u{feff}")
  input = trumpeters + """
    work Overture: 0 - 0.2[2 off].0.0
    {mark}# work Symphony: 0 - 0.2[2 off].0.0
    walk trumpet 2 with trumpet 1
    """

  expect run_on(input) == refusal(2, "standard input:5:1: {commented_out(4)}")
}

test "a commented-out work's rest isn't given to the work before it" {
  input = """
    musician Ana: flute
    extra Flute: flute
    work Overture: 1.0.0.0
    # work Symphony: 1.0.0.0
    rest Ana
    """

  expect run_on(input) == refusal(2, "standard input:5:1: {commented_out(4, "rest")}")
}

test "a walk that's left behind is reported by its own file and line" {
  concert = """
    work Overture: 0 - 0.2[2 off].0.0

      ##Work Symphony: to be confirmed

    # By the stage door.
    walk horn 5 with horn 4
    """

  expect run_on_files(trumpeters, concert) == refusal(2, "concert.txt:6:1: {commented_out(3)}")
}

test "a work can be commented out along with its walk" {
  input = trumpeters + """
    work Overture: 0 - 0.2[2 off].0.0
    # work Symphony: 0 - 0.2[2 off].0.0
    # walk trumpet 2 with trumpet 1
    """

  expect run_on(input) == success("""
    Hire 1 extra:
      Extra 1  Trumpet  work 1

    Work 1: Overture
      trumpet 1  Max
      trumpet 2  Extra 1 (Trumpet)  offstage

    """)
}

test "a real work keeps its walks, among old versions and ordinary comments" {
  input = trumpeters + """
    # work Overture: 0 - 0.3[3 off].0.0
    work Overture: 0 - 0.2[2 off].0.0
    # works well: 40 bars' rest
    # work in progress
    walk trumpet 2 with trumpet 1
    # work Symphony: 0 - 0.2[2 off].0.0
    work Encore: 0 - 0.2[2 off].0.0
    walk trumpet 1 with trumpet 2
    """

  expect run_on(input) == success("""
    No extras are needed.

    Work 1: Overture
      trumpet 1  Max  also trumpet 2
      trumpet 2  Max  offstage, also trumpet 1

    Work 2: Encore
      trumpet 1  Max  also trumpet 2
      trumpet 2  Max  offstage, also trumpet 1

    """)
}
