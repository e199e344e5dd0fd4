// Reads back what the manager is shown for a drawn concert, and holds it to the rules in NOTES.md.
// It's compared with the records that were drawn, so this covers the reader and the report too.
import server/scenarios { run_command }
import ./drawn { Scale, concert_text, draw_concert, usual_instrument }
import ./helpers { concert_of, plan_for }
import ./main as command
import ./model { all_chairs, fewest_by_model, has_walk, may_take }
import ./records { Chair, DrawnConcert, Person, Piece }
import ./report

pub data PrintedPlan {
  hires: List<Int>,              // The position of each extra's kind.
  people: List<Person>,          // The regulars, and then the extras.
  assignments: List<List<Int>>,  // For each piece, the position of the person in each chair.
}

fn cells_of(line: Str) -> List<Text> {
  line.split_text("  ").map(cell => "{cell.trim()}").filter(cell => not cell.is_empty())
}

// A chair's remarks, before any that name its player's other parts.
pub fn remarks_on(chair: Chair) -> List<Text> {
  var remarks: List<Text> = if chair.marks.is_principal { ["principal"] } else { [] }
  instruments = chair.marks.instruments.join("/")
  if instruments != usual_instrument(chair.section) { remarks.push(instruments) }
  if chair.marks.is_offstage { remarks.push("offstage") }
  if chair.seated is not none { remarks.push("seated") }
  remarks
}

// Returns who is in each chair. The rest of each row has to follow from that.
fn read_assignment(rows: [List<Text>], piece: Piece, names: [Text]) -> List<Int> {
  if piece.chairs.is_empty() {
    expect rows is [["no parts"]]
    return []
  }

  expect rows.map(row => row[0]) == piece.chairs.map(chair => chair.name())
  assignment = rows.map(row => Int(names.find(row[1]) else panic("{row[1]} is listed or hired")))
  for at, row in rows {
    also = all_chairs(piece).filter(other => other != at and assignment[other] == assignment[at])
    remarks = remarks_on(piece.chairs[at]) + also.map(other => "also {piece.chairs[other].name()}")
    expect row[2..].join("|") == remarks.join(", ")
  }

  assignment
}

// Returns the rows before the list of these people, which ends the block unless it's empty.
fn rows_before_list(block: [List<Text>], label: Str, people: [Person]) -> List<List<Text>> {
  if people.is_empty() { return block[1..] }
  expect block[block.size - 1] == ["{label}: {people.map(person => person.name).join("; ")}"]
  block[1..block.size - 1]
}

fn read_plan(text: Str, drawn: DrawnConcert) -> PrintedPlan {
  blocks = text.split_text("\n\n").map(block => block.lines().map(line => cells_of(line)))
  expect blocks.size == drawn.pieces.size + 1
  hire_rows = rows_before_list(blocks[0], "Away", drawn.regulars.filter(person => person.is_away))
  heading = match hire_rows.size {
    0 => "No extras are needed."
    1 => "Hire 1 extra:"
    else => "Hire {hire_rows.size} extras:"
  }

  expect blocks[0][0] == [heading]
  var plan = PrintedPlan { hires: [], people: drawn.regulars, assignments: [] }
  var names = drawn.regulars.map(person => person.name)
  for at, row in hire_rows {
    kind =
      drawn.kinds.find_where(each => each.person.name == row[1]) else panic("{row[1]} is a kind")
    plan.hires.push(kind)
    plan.people.push(drawn.kinds[kind].person)
    names.push("Extra {at + 1} ({row[1]})")
  }

  for at, piece in drawn.pieces {
    expect blocks[at + 1][0] == ["Work {at + 1}: Piece"]
    resting = drawn.regulars.filter(each => piece.resting.has(each.name) and not each.is_away)
    rows = rows_before_list(blocks[at + 1], "Resting", resting)
    plan.assignments.push(read_assignment(rows, piece, names))
  }

  for at, row in hire_rows {
    var works = List<Text>()
    for piece, assignment in plan.assignments {
      if assignment.has(drawn.regulars.size + at) { works.push("{piece + 1}") }
    }

    noun = if works.size == 1 { "work" } else { "works" }
    expect row == ["Extra {at + 1}", row[1], "{noun} {works.join(", ")}"]
  }

  plan
}

// Rules 1 to 5, 9 and 10.
fn expect_rules_kept(drawn: DrawnConcert, plan: PrintedPlan) {
  for at, piece in drawn.pieces {
    assignment = plan.assignments[at]
    for b, chair in piece.chairs {
      expect may_take(plan.people[assignment[b]], piece, b)
      if chair.seated is some(name) { expect plan.people[assignment[b]].name == name }
      for a, earlier in piece.chairs[..b] {
        if assignment[a] != assignment[b] { continue }
        expect has_walk(piece, a, b) and (earlier.marks.is_offstage or chair.marks.is_offstage)
      }
    }
  }

  expect plan.hires.size == fewest_by_model(drawn)
  for at, kind in drawn.kinds {
    if kind.limit is some(limit) { expect plan.hires.count(hire => hire == at) <= limit }
  }
}

// The plan that's printed for a drawn concert, or none if it's refused.
pub fn printed_plan(drawn: DrawnConcert, seed: u32) -> PrintedPlan? {
  concert = concert_of(concert_text(drawn, seed))
  plan = plan_for(concert, drawn) catch _ { return none }
  read_plan(report.plan_text(concert, plan), drawn)
}

test "the plans that are printed for a run of concerts keep the rules" {
  set_time_limit(120s)
  var plans = 0
  scale = each(Scale.all)
  for seed in 0..1500 {
    drawn = draw_concert(u32(seed), scale)
    plan = printed_plan(drawn, u32(seed)) else continue
    expect_rules_kept(drawn, plan)
    plans += 1
  }

  expect plans > 500
}

test "the command prints a plan that keeps the rules, if there is one" (seed: u32, scale: Scale)
    with scenarios {
  drawn = draw_concert(seed, scale)
  scenarios.run(command.main, autostart: false, () => {
    ran = run_command("", input: concert_text(drawn, seed))
    if fewest_by_model(drawn) is none {
      expect ran.exit_code == 1 and ran.stdout == ""
    } else {
      expect ran.exit_code == 0 and ran.stderr == ""
      expect_rules_kept(drawn, read_plan(ran.stdout, drawn))
    }
  })
}
