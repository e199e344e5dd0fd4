// Words a plan, or the reasons that there's none, for the personnel manager.
import unicode
import ./concert { Concert, Part, Plan, Player, Work }
import ./instruments
import ./planner { Gap }
import ./pools { Members }
import ./rules

pub fn plan_text(concert: Concert, plan: Plan) -> Text {
  var text = hires_text(concert, plan)
  away = concert.regulars.filter(regular => regular.is_away).map(regular => regular.name)
  if not away.is_empty() { text += "Away: {away.join("; ")}\n" }
  for at, work in concert.works {
    text += "\nWork {at + 1}: {work.title}\n"
    text += assignment_text(concert, plan, work, plan.assignments[at])
    text += resting_text(concert, work)
  }

  text
}

fn resting_text(concert: Concert, work: Work) -> Text {
  resting =
    work.resting.keys().sorted().filter(at => rules.absence_of(concert, work, at) == :resting)
  if resting.is_empty() { return "" }
  "  Resting: {resting.map(at => concert.regulars[at].name).join("; ")}\n"
}

fn hires_text(concert: Concert, plan: Plan) -> Text {
  if plan.hires.is_empty() { return "No extras are needed.\n" }
  var works_played = List.filled(plan.hires.size, List<Int>())
  for at, assignment in plan.assignments {
    for player in assignment {
      if player is :extra(hire) { works_played[hire].push_unique(at + 1) }
    }
  }

  var rows = List<List<Text>>()
  for hire, works in works_played {
    noun = if works.size == 1 { "work" } else { "works" }
    numbers = works.map(number => "{number}").join(", ")
    rows.push(["Extra {hire + 1}", concert.kinds[plan.hires[hire]].name, "{noun} {numbers}"])
  }

  "Hire {plan.hires.size.with_noun("extra")}:\n{indented_table(rows)}"
}

fn assignment_text(concert: Concert, plan: Plan, work: Work, assignment: [Player]) -> Text {
  if work.parts.is_empty() { return "  no parts\n" }
  parts_of = List.filled_by(assignment.size, at => at).group_by(at => assignment[at])
  var rows = List<List<Text>>()
  for at, part in work.parts {
    var remarks = remarks_on(part)
    for other in parts_of.get(assignment[at]) else panic("every player has a part") {
      if other != at { remarks.push("also {work.parts[other].name()}") }
    }

    var row: List<Text> = [part.name(), player_name(concert, plan, assignment[at])]
    if not remarks.is_empty() { row.push(remarks.join(", ")) }
    rows.push(row)
  }

  indented_table(rows)
}

fn remarks_on(part: Part) -> List<Text> {
  var remarks = List<Text>()
  if part.is_principal { remarks.push("principal") }
  if part.instruments != [instruments.instrument_of(part.section)] {
    remarks.push(part.instruments.join("/"))
  }

  if part.is_offstage { remarks.push("offstage") }
  if part.seated is not none { remarks.push("seated") }
  remarks
}

fn player_name(concert: Concert, plan: Plan, player: Player) -> Text {
  match player {
    :regular(at) => concert.regulars[at].name
    :extra(at) => "Extra {at + 1} ({concert.kinds[plan.hires[at]].name})"
  }
}

fn indented_table(rows: [List<Text>]) -> Text {
  unicode.format_table(rows, []).lines().map(line => "  {line}\n").join("")
}

pub fn gaps_text(concert: Concert, gaps: [Gap]) -> Text {
  var lines: List<Text> = ["This concert can't be staffed, even with all the available extras."]
  for at, work_gaps in gaps.group_by(gap => gap.work) {
    work = concert.works[at]
    lines += ["", "Work {at + 1}: {work.title}"]
    for gap in work_gaps {
      parts = gap.parts.map(part => part_with_remarks(work.parts[part])).join(", ")
      players = gap.players.flat_map(members => member_names(concert, members))
      if players.is_empty() {
        lines.push("  Nobody is qualified for {parts}.")
      } else {
        lines += ["  Too few players for {parts}.", "    Qualified: {players.join("; ")}"]
      }

      absent = unavailable_for(concert, work, gap.parts)
      if not absent.is_empty() { lines.push("    Unavailable: {absent.join("; ")}") }
    }
  }

  lines.join("\n")
}

// Those who could be called back for one of these parts, each with the reason that they're absent.
fn unavailable_for(concert: Concert, work: Work, parts: [Int]) -> List<Text> {
  var names = List<Text>()
  for at, regular in concert.regulars {
    absence = rules.absence_of(concert, work, at) else continue
    if parts.any(part => rules.can_take_if_present(concert, at, work.parts[part])) {
      names.push("{regular.name} ({absence.name})")
    }
  }

  names
}

fn part_with_remarks(part: Part) -> Text {
  remarks = remarks_on(part)
  if remarks.is_empty() { part.name() } else { "{part.name()} ({remarks.join(", ")})" }
}

fn member_names(concert: Concert, members: Members) -> List<Text> {
  match members {
    :regulars(regulars) => regulars.map(at => concert.regulars[at].name)
    :extras(at) => {
      kind = concert.kinds[at]
      limit = kind.limit.map(most => " (up to {most})") else ""
      ["extra {kind.name}{limit}"]
    }
  }
}
