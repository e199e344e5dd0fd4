// A crew's combinations are either listed or factored. This module has all that's done differently
// for the two, and no other asks which a crew has. The differences are there for speed. They never
// change the number of hires, but they do decide among plans that are equally good.
import ./castings { Role }
import ./choices { Choice, combinable_with, factored, listing }
import ./concert { Work }
import ./pools { Crew, Pool }
import ./simplex { Pricing }

// The Devex rule saves most of the pivots in a work with many cues. Such a work may have a shortage
// in every cue, and each would take a long search to find, so hiring doesn't look for them.
pub table Form | pricing: Pricing | seeks_shortages: Bool {
  listed       | :furthest        | true
  factored     | :devex           | false
}

fn form_of_crew(crew: Crew) -> Form {
  if crew.choices.size > 1 { :factored } else { :listed }
}

// A pool counts as factored if any of its crews is.
pub fn form_of(pool: Pool) -> Form {
  if pool.crews.any(crew => form_of_crew(crew) is :factored) { :factored } else { :listed }
}

// So does a system of inequalities, once any of the pools that were added to it is.
pub fn Form.after_adding(self, pool: Pool) -> Form {
  if self is :factored { :factored } else { form_of(pool) }
}

const walk_cost = 8.0

fn extra_cost(crew: Crew) -> F64 {
  if crew.members is :extras(_) { 2.0 } else { 0.0 }
}

// What the search is charged for each player who takes this role. That steers its choice among
// castings that need the same hires.
pub fn reluctance(pool: Pool, role: Role) -> F64 {
  match form_of_crew(pool.crews[role.crew]) {
    :listed => listed_reluctance(pool, role)
    :factored => factored_reluctance(pool, role)
  }
}

// The duty is all that its player does. This steers away from walks first, then from extras, and
// then from giving the first chairs to those who are further down the roster.
fn listed_reluctance(pool: Pool, role: Role) -> F64 {
  (crew, groups) = (pool.crews[role.crew], role.duty.groups)
  walks = walk_cost * F64(groups.size - 1 + Int(crew.is_leading))
  juniority = F64(role.crew + 1) / F64(pool.crews.size)
  prominence = 1.0 - F64(groups[0]) / F64(pool.groups.size)
  walks + extra_cost(crew) + juniority * prominence
}

// The duty is only one step of its player's route, so any of its parts may be a walk, and each is
// charged as one. The search is quicker if it keeps versatile players back.
fn factored_reluctance(pool: Pool, role: Role) -> F64 {
  crew = pool.crews[role.crew]
  versatility = F64(crew.playable_groups().size) / F64(pool.groups.size)
  F64(role.duty.groups.size) * (walk_cost + extra_cost(crew) + versatility)
}

// What else someone in the crew could do, once they have a part in the group. A list only has to be
// filtered, but factored choices are worked out again.
pub fn choices_beside(pool: Pool, group: Int, crew: Crew, work: Work) -> List<Choice> {
  match form_of_crew(crew) {
    :listed => {
      rests = crew.choices[0].duties
        .filter(duty => duty.groups.has(group))
        .map(duty => duty.groups.filter(other => other != group))
      [listing(Set.of(rests.join([])).keys().sorted(), rests.filter(rest => rest.size > 1))]
    }
    :factored => {
      unfilled = crew.playable_groups().filter(other => not pool.groups[other].is_empty())
      factored(combinable_with(group, unfilled, pool.groups, work), pool.groups, work)
    }
  }
}
