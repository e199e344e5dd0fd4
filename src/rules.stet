// Who may play what. The spec functions state the rules, and the code beside them is proved to
// decide exactly those.
import ./concert { Candidate, Concert, Musician, Part, Plan, Player, Skills, Work }

pub spec fn is_qualified(skills: Skills, part: Part) -> Bool {
  (every instrument in part.instruments { skills.plays.has(instrument) })
    and (if part.is_principal { skills.leads.has(part.section) } else { true })
}

// A seat keeps everyone else out of its part, and overrides the sections of the one who's named.
spec fn is_open_to(regular: Musician, at: Size, part: Part) -> Bool {
  if part.seated is some(named) { return named == at }
  if regular.sits is some(sections) { sections.has(part.section) } else { true }
}

pub spec fn is_eligible(concert: Concert, work: Work, candidate: Candidate, part: Part) -> Bool {
  match candidate {
    :regular(at) => at < concert.regulars.size
      and not concert.regulars[at].is_away
      and not work.resting.has(at)
      and is_open_to(concert.regulars[at], at, part)
      and is_qualified(concert.regulars[at].skills, part)
    :kind(at) => at < concert.kinds.size
      and part.seated is none
      and is_qualified(concert.kinds[at].skills, part)
  }
}

pub spec fn is_allowed_pair(work: Work, a: Size, b: Size) -> Bool {
  a < work.parts.size
    and b < work.parts.size
    and (work.parts[a].is_offstage or work.parts[b].is_offstage)
    and (work.walks.has((a, b)) or work.walks.has((b, a)))
}

// The player is on the roster or is hired, and is eligible for the part.
spec fn is_suited(concert: Concert, hires: [Size], work: Work, player: Player, part: Part) -> Bool {
  match player {
    :regular(at) => is_eligible(concert, work, :regular(at), part)
    :extra(at) => at < hires.size and is_eligible(concert, work, :kind(hires[at]), part)
  }
}

pub spec fn is_staffed(concert: Concert, hires: [Size], work: Work, assignment: [Player]) -> Bool {
  assignment.size == work.parts.size
    and (every at in 0..assignment.size {
      is_suited(concert, hires, work, assignment[at], work.parts[at])
    })
    and every b in 0..assignment.size {
      every a in 0..b {
        if assignment[a] == assignment[b] { is_allowed_pair(work, a, b) }
      }
    }
}

spec fn is_available(concert: Concert, hires: [Size]) -> Bool {
  (every kind in hires { kind < concert.kinds.size }) and every at in 0..concert.kinds.size {
    if concert.kinds[at].limit is some(limit) { hires.count(kind => kind == at) <= limit }
  }
}

pub spec fn is_valid(concert: Concert, plan: Plan) -> Bool {
  is_available(concert, plan.hires)
    and plan.assignments.size == concert.works.size
    and every at in 0..concert.works.size {
      is_staffed(concert, plan.hires, concert.works[at], plan.assignments[at])
    }
}

pub fn can_play(skills: Skills, part: Part) -> Bool {
  claim result == is_qualified(skills, part)

  if part.is_principal and not skills.leads.has(part.section) { return false }
  part.instruments.all(instrument => skills.plays.has(instrument))
}

pub type Absence = away | resting

pub fn absence_of(concert: Concert, work: Work, regular: Size) -> Absence? {
  require regular < concert.regulars.size

  if concert.regulars[regular].is_away { return :away }
  if work.resting.has(regular) { :resting } else { none }
}

// Whether the regular at this position may take the part, so long as they're there.
pub fn can_take_if_present(concert: Concert, at: Size, part: Part) -> Bool {
  regular = concert.regulars.get(at) else return false
  is_open = match (part.seated, regular.sits) {
    (some(named), _) => named == at
    (none, some(sections)) => sections.has(part.section)
    (none, none) => true
  }

  is_open and can_play(regular.skills, part)
}

pub fn can_take(concert: Concert, work: Work, candidate: Candidate, part: Part) -> Bool {
  claim result == is_eligible(concert, work, candidate, part)

  match candidate {
    :regular(at) => can_take_if_present(concert, at, part) and absence_of(concert, work, at) is none
    :kind(at) =>
      part.seated is none and concert.kinds.get(at) is some(kind) and can_play(kind.skills, part)
  }
}

// Whether one player may cover the parts at both positions.
pub fn can_share(work: Work, a: Size, b: Size) -> Bool {
  require a < work.parts.size, b < work.parts.size
  claim result == is_allowed_pair(work, a, b)

  // Nobody is ever wanted in two chairs on the stage.
  claim if result { work.parts[a].is_offstage or work.parts[b].is_offstage }

  if not work.parts[a].is_offstage and not work.parts[b].is_offstage { return false }
  work.walks.has((a, b)) or work.walks.has((b, a))
}

pub fn accepts(concert: Concert, plan: Plan) -> Bool {
  claim result == is_valid(concert, plan)

  if not can_book(concert, plan.hires) or plan.assignments.size != concert.works.size {
    return false
  }

  for at, work in concert.works {
    if not accepts_assignment(concert, plan.hires, work, plan.assignments[at]) { return false }
  }

  true
}

fn can_book(concert: Concert, hires: [Size]) -> Bool {
  claim result == is_available(concert, hires)

  for at, kind in concert.kinds {
    if kind.limit is some(limit) and hires.count(hire => hire == at) > limit { return false }
  }

  hires.all(hire => hire < concert.kinds.size)
}

fn accepts_assignment(concert: Concert, hires: [Size], work: Work, assignment: [Player]) -> Bool {
  claim result == is_staffed(concert, hires, work, assignment)

  if assignment.size != work.parts.size { return false }
  for at, player in assignment {
    if not can_assign(concert, hires, work, player, work.parts[at]) { return false }
    for earlier in 0..at {
      if assignment[earlier] == player and not can_share(work, earlier, at) { return false }
    }
  }

  true
}

fn can_assign(concert: Concert, hires: [Size], work: Work, player: Player, part: Part) -> Bool {
  claim result == is_suited(concert, hires, work, player, part)

  match player {
    :regular(at) => can_take(concert, work, :regular(at), part)
    :extra(at) => hires.get(at) is some(kind) and can_take(concert, work, :kind(kind), part)
  }
}
