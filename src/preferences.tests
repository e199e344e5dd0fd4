// Holds printed plans to NOTES.md's rules for choosing among equally few hires and their seatings.
import ./drawn { Model, Person, Piece, Scale, draw_model }
import ./model { all_chairs, can_play_concert, has_walk, may_take }
import ./printed { PrintedPlan, printed_plan }

fn skills_of(person: Person) -> Set<Text> {
  Set.of(person.plays + person.leads.map(section => "leads {section}"))
}

fn could_hire_plainer(model: Model, plan: PrintedPlan) -> Bool {
  for hire, hired in plan.hires {
    skills = skills_of(model.kinds[hired].person)
    for at, kind in model.kinds {
      fewer = skills_of(kind.person)
      is_available = kind.limit != plan.hires.count(each => each == at)
      if not (is_available and fewer.size < skills.size and skills.has_all(fewer)) { continue }
      var people = copy plan.people
      people[model.regulars.size + hire] = kind.person
      if can_play_concert(model, people) { return true }
    }
  }

  false
}

// Extras come after all the regulars among a plan's people.
fn could_replace_junior(piece: Piece, seating: [Int], regular: Int, person: Person) -> Bool {
  all_chairs(piece).any(at => seating[at] > regular and may_take(person, piece, at))
}

fn are_alike(piece: Piece, a: Int, b: Int) -> Bool {
  (first, second) = (piece.chairs[a], piece.chairs[b])
  first.marks == second.marks
    and (first.section == second.section or not first.marks.is_principal)
    and all_chairs(piece).all(other => has_walk(piece, a, other) == has_walk(piece, b, other))
}

fn is_in_roster_order(piece: Piece, seating: [Int]) -> Bool {
  all_chairs(piece).all(
    b => all_chairs(piece)[..b].all(a => not are_alike(piece, a, b) or seating[a] < seating[b])
  )
}

// The most of `people` who could each have a chair. No seating has more of them playing.
fn most_who_could_play(piece: Piece, people: [Person]) -> Int {
  var fillable = Set.of([u32(0)])  // Sets of chairs, with a bit for each.
  for person in people {
    for filled in fillable.keys() {
      for at in all_chairs(piece) {
        if may_take(person, piece, at) { fillable.add(filled | (1 << at)) }
      }
    }
  }

  fillable.map(filled => Int(filled.count_ones())).max() else 0
}

// Names a rule that the plan for a drawn concert breaks, if there is one.
fn broken_rule(seed: u32, scale: Scale) -> Text? {
  model = draw_model(seed, scale)
  plan = try printed_plan(model, seed)
  if could_hire_plainer(model, plan) { return "a plainer kind would do" }
  for at, piece in model.pieces {
    seating = plan.seatings[at]
    if not is_in_roster_order(piece, seating) { return "like chairs are out of order" }
    for regular, person in model.regulars {
      if not seating.has(regular) and could_replace_junior(piece, seating, regular, person) {
        return "{person.name} sits out"
      }
    }

    playing = Set.of(seating)
    if playing.size < most_who_could_play(piece, plan.people) { return "a walk is needless" }
    if playing.count(who => who < model.regulars.size)
        < most_who_could_play(piece, model.regulars) {
      return "an extra is needless"
    }
  }

  none
}

test "a plan is the preferred one" (seed: u32, scale: Scale) {
  expect broken_rule(seed, scale) is none
}

test "so are those for a run of concerts" {
  set_time_limit(120s)
  (scale, concerts) = each(
    (Scale.small, 3000),
    (Scale.large, 1000),
    (Scale.small_managed, 3000),
    (Scale.large_managed, 2000),
  )
  for seed in 0..concerts { expect (seed, broken_rule(u32(seed), scale)) == (seed, none) }
}
