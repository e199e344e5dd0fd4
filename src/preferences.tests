// Holds printed plans to NOTES.md's rules for choosing among equally few hires and their
// assignments.
import random
import ./drawn { Scale, draw_concert, run_length }
import ./model { all_chairs, can_play_concert, has_walk, may_take }
import ./printed { PrintedPlan, printed_plan }
import ./records { Chair, DrawnConcert, Kind, Marks, Person, Piece }

fn skills_of(person: Person) -> Set<Text> {
  Set.of(person.plays + person.leads.map(section => "leads {section}"))
}

fn could_hire_plainer(drawn: DrawnConcert, plan: PrintedPlan) -> Bool {
  for hire, hired in plan.hires {
    skills = skills_of(drawn.kinds[hired].person)
    for at, kind in drawn.kinds {
      fewer = skills_of(kind.person)
      is_available = kind.limit != plan.hires.count(each => each == at)
      if not (is_available and fewer.size < skills.size and skills.has_all(fewer)) { continue }
      var people = copy plan.people
      people[drawn.regulars.size + hire] = kind.person
      if can_play_concert(drawn, people) { return true }
    }
  }

  false
}

// Extras come after all the regulars among a plan's people.
fn could_replace_junior(piece: Piece, assignment: [Int], regular: Int, person: Person) -> Bool {
  all_chairs(piece).any(at => assignment[at] > regular and may_take(person, piece, at))
}

fn are_alike(piece: Piece, a: Int, b: Int) -> Bool {
  (first, second) = (piece.chairs[a], piece.chairs[b])
  first.marks == second.marks
    and first.seated == second.seated
    and (first.section == second.section or not first.marks.is_principal)
    and all_chairs(piece).all(other => has_walk(piece, a, other) == has_walk(piece, b, other))
}

// The first way to fill the chairs from `people`, if the ways are tried in the order of that list.
fn first_order(piece: Piece, chairs: [Int], people: [Int], plan: PrintedPlan) -> List<Int>? {
  chair = chairs.first() else return []
  for who in people {
    if not may_take(plan.people[who], piece, chair) { continue }
    rest = first_order(piece, chairs[1..], people.filter(other => other != who), plan) else continue
    return [who] + rest
  }

  none
}

fn chairs_like(piece: Piece, first: Int) -> List<Int> {
  all_chairs(piece).filter(other => are_alike(piece, first, other))
}

fn is_in_roster_order(piece: Piece, assignment: [Int], plan: PrintedPlan) -> Bool {
  all_chairs(piece).all(first => {
    chairs = chairs_like(piece, first)
    sitters = chairs.map(at => assignment[at])
    first_order(piece, chairs, sitters.sorted(), plan) == sitters
  })
}

// Whether a junior could be left out for this regular, if those in like chairs changed places.
fn could_make_room(piece: Piece, assignment: [Int], regular: Int, plan: PrintedPlan) -> Bool {
  all_chairs(piece).any(junior => {
    chairs = chairs_like(piece, junior)
    others = chairs.filter(at => at != junior).map(at => assignment[at])
    assignment[junior] > regular
      and first_order(piece, chairs, [regular] + others, plan) is not none
  })
}

// The most of `people` who could each have a chair. No assignment has more of them playing.
fn most_who_could_play(piece: Piece, people: [Person]) -> Int {
  var fillable = Set.of([u32(0)])  // Sets of chairs, with a bit for each.
  for person in people {
    for filled in fillable.keys() {
      for at in all_chairs(piece) {
        if may_take(person, piece, at) { fillable.add(filled | (1 << at)) }
      }
    }
  }

  fillable.map(filled => Int(filled.count_ones())).max() else 0
}

// Who leads comes before the other choices, which are made as if those regulars had been seated.
fn with_leaders_seated(take drawn: DrawnConcert, plan: PrintedPlan) -> DrawnConcert {
  for at, assignment in plan.assignments {
    for nth, who in assignment {
      edit chair = drawn.pieces[at].chairs[nth]
      if chair.marks.is_principal and who < drawn.regulars.size {
        chair.seated = plan.people[who].name
      }
    }
  }

  drawn
}

// Names a rule that the plan for a drawn concert breaks, if there is one.
pub fn broken_rule(drawn: DrawnConcert, seed: u32) -> Text? {
  plan = try printed_plan(drawn, seed)
  led = with_leaders_seated(drawn, plan)
  if could_hire_plainer(led, plan) { return "a plainer kind would do" }
  for at, piece in drawn.pieces {
    assignment = plan.assignments[at]
    if not is_in_roster_order(led.pieces[at], assignment, plan) {
      return "like chairs are out of order"
    }

    for regular, person in drawn.regulars {
      if not assignment.has(regular) and could_replace_junior(piece, assignment, regular, person) {
        return "{person.name} sits out"
      }

      if not assignment.has(regular) and could_make_room(piece, assignment, regular, plan) {
        return "nobody makes room for {person.name}"
      }
    }

    playing = Set.of(assignment)
    if playing.size < most_who_could_play(led.pieces[at], plan.people) {
      return "a walk is needless"
    }

    if playing.count(who => who < drawn.regulars.size)
        < most_who_could_play(led.pieces[at], drawn.regulars) {
      return "an extra is needless"
    }
  }

  none
}

test "a plan is the preferred one" (seed: u32, scale: Scale) {
  expect broken_rule(draw_concert(seed, scale), seed) is none
}

test "so are those for a run of concerts" {
  set_time_limit(120s)
  scale = each(Scale.all)
  for seed in 0..run_length(scale) {
    expect (seed, broken_rule(draw_concert(u32(seed), scale), u32(seed))) == (seed, none)
  }
}

// Every chair is for piccolo, so only `sits` tells them apart, and room may take several moves.
fn draw_piccolo_choir(seed: u32) -> DrawnConcert {
  sections: List<Text> = ["flute", "oboe", "clarinet", "bassoon"]
  marks = Marks { instruments: ["piccolo"], is_principal: false, is_offstage: false }
  anyone = Person { name: "Kind", plays: ["piccolo"], leads: [] }
  var rng = random.new(seed), chairs = List<Chair>()
  for section in sections {
    for number in 1..=rng.below(3) { chairs.push(Chair { section, number, marks }) }
  }

  regulars = List.filled_by(rng.below(9), at => {
    sits = sections.filter(_ => rng.below(2) == 0)
    Person { ..anyone, name: "Regular {at}", sits: if sits.is_empty() { none } else { sits } }
  })

  DrawnConcert {
    regulars,
    kinds: [Kind { person: anyone, limit: none }],
    pieces: [Piece { chairs, walks: [] }],
  }
}

test "like chairs in four sections are filled in the order of the roster, as far as sits allows" {
  set_time_limit(120s)
  for seed in 0..1500 {
    expect (seed, broken_rule(draw_piccolo_choir(u32(seed)), u32(seed))) == (seed, none)
  }
}
