import ./concert { Concert, Plan }
import ./concert_file
import ./planner
import ./records { DrawnConcert }

pub fn concert_of(text: Str) -> Concert {
  var reader = concert_file.Reader.new()
  expect reader.read(text).is_empty() and reader.seat_mistakes().is_empty()
  reader.concert
}

pub fn plan_for(concert: Concert, drawn: DrawnConcert) -> Plan {
  planner.plan_concert(concert, if drawn.forces_factoring { :always } else { :if_shorter })
}

pub fn mistakes_in(text: Str) -> Text {
  var reader = concert_file.Reader.new()
  mistakes = reader.read(text)
  (mistakes + reader.seat_mistakes())
    .map(each => "{each.line}:{each.column}: {each.message}")
    .join("\n")
}

// The message for a walk, or another such line, whose work, on this line, has a # before it.
pub fn commented_out(line: Int, keyword: Str = "walk") -> Text {
  advice = "comment this {keyword} out too, or move it up to its own work"
  "the work on line {line} is commented out: {advice}"
}

pub const title_warning =
  "this title seems to have shorthand in it: only what follows the last colon is counted"

// Two trios of offstage parts, with a walk between every two parts of a trio. Three regulars each
// play a different pair from both trios. That would be enough if each could take half of both
// pairs, but a trio really takes two players, so one extra is needed.
pub const two_trios = """
  musician A: fl, ob, hn, tpt
  musician B: ob, cl, tpt, tbn
  musician C: cl, fl, tbn, hn
  extra Horn: hn
  work Two trios: 1[1 off].1[1 off].1[1 off].0 - 1[1 off].1[1 off].1[1 off].0
  walk fl 1 with ob 1
  walk ob 1 with cl 1
  walk cl 1 with fl 1
  walk hn 1 with tpt 1
  walk tpt 1 with tbn 1
  walk tbn 1 with hn 1
  """
