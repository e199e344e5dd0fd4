// Decides whether a pool can be staffed with given hires, and if it can't, says what's lacking.
part proofs/requirement, proofs/tally

import ./castings {
  Casting, Role, has_players_for, has_role, headcount, is_casting, is_enough, roles_in,
}
import ./choices { Choice, Combination, Duty }
import ./forms { Form, reluctance }
import ./inequalities { Bounds, Row, Term, has_variables_below, is_solution, is_within, total_of }
import ./pools { Crew, Pool, has_kinds_below }
import ./search
import ./simplex { Tableau }

// The first variables are the number of hires of each kind.
pub data System { rows: List<Row>, bounds: List<Bounds>, costs: List<F64>, form: Form = :listed }

pub spec fn System.allows(self, hires: [Int]) -> Bool {
  any point: [Int] { is_witness(self, hires, point) }
}

// A solution that begins with these hires. The rows leave any later variables alone.
pub spec fn is_witness(system: System, hires: [Int], point: [Int]) -> Bool {
  hires.is_prefix_of(point)
    and is_solution(system.rows, system.bounds, point)
    and has_variables_below(system.rows, system.bounds.size)
}

pub fn System.for_hires(take bounds: List<Bounds>) -> System {
  claim result.bounds == bounds and result.rows.is_empty()
  claim every hires: [Int] {
    if is_within(bounds, hires) { result.allows(hires) }
  }

  System { rows: [], costs: List.filled(bounds.size, 1.0), bounds }
}

pub fn System.solve(self) -> List<Int>? {
  claim if result is some(point) { is_solution(@rows, @bounds, point) }
  claim if result is none {
    every hires: [Int] { not @allows(hires) }
  }

  search.find_solution(@rows, @bounds, @costs, @form.pricing)
}

// Adds a variable for how many players take each of the pool's roles. Then it adds a row for each
// group, which has to be covered, and one for each choice, where a player takes at most one role.
pub fn System.add_pool(edit self, pool: Pool, cost_of: fn(Role) -> F64) {
  claim every hires: [Int] {
    if (old self).allows(hires) and has_kinds_below(pool, hires.size) and is_enough(pool, hires) {
      @allows(hires)
    }
  }

  spec before = self
  all_roles = roles_in(pool)
  first = @bounds.size
  bounds = bounds_for(pool, all_roles, @bounds)
  rows = rows_for(pool, all_roles, first)
  @bounds += bounds
  @costs += all_roles.map(role => cost_of(role))
  @rows += rows
  @form = @form.after_adding(pool)

  prove every hires: [Int], point: [Int], casting: Casting {
    if is_witness(before, hires, point)
        and has_kinds_below(pool, hires.size)
        and is_casting(pool, hires, casting) {
      @allows(hires)
    }
  } by {
    tally_extends(pool, all_roles, before, self, rows, bounds, hires, point, casting)
  }
}

fn bounds_for(pool: Pool, all_roles: [Role], bounds: [Bounds]) -> List<Bounds> {
  claim has_room_for_crews(result, pool, all_roles, bounds)

  all_roles.map(role => Bounds {
    low: 0,
    high: match pool.crews[role.crew].members {
      :regulars(regulars) => regulars.size
      :extras(kind) => bounds[kind].high
    },
  })
}

// The variables for `all_roles` begin at `first`.
fn rows_for(pool: Pool, all_roles: [Role], first: Size) -> List<Row> {
  claim every row in result { suits_castings(row, pool, all_roles, first) }

  var rows = List<Row>()
  for at, group in pool.groups {
    rows.push(Row { terms: terms_for(all_roles, first, :group(at)), least: group.size })
  }

  for at, crew in pool.crews {
    for choice in 0..crew.choices.size {
      var row = Row { terms: terms_for(all_roles, first, :taken(at, choice)), least: 0 }
      if choice < crew.start() {
        row.terms += terms_for(all_roles, first, :offered(at, choice))
      } else {
        match crew.members {
          :regulars(regulars) => row.least = -regulars.size
          :extras(kind) => row.terms.push(Term { variable: kind, coefficient: 1 })
        }
      }

      rows.push(row)
    }
  }

  rows
}

// The roles that a row counts, by position: those that cover a group, offer a choice or take it.
type Topic = group(Int) | offered(crew: Int, choice: Int) | taken(crew: Int, choice: Int)

fn Topic.involves(self, role: Role) -> Bool {
  match self {
    :group(at) => role.duty.groups.has(at)
    :offered(crew, choice) => role.offers(crew, choice)
    :taken(crew, choice) => role.is_from(crew, choice)
  }
}

// A role adds one to each group that it covers and choice that it offers, and takes one from its
// own.
fn terms_for(all_roles: [Role], first: Size, topic: Topic) -> List<Term> {
  claim every term in result { term.variable < first + all_roles.size }
  claim every casting: Casting, point: [Int] {
    if is_tallied(point, first, casting, all_roles) {
      total_of(result, point) == match topic {
        :group(at) => casting.roles.count(role => role.duty.groups.has(at))
        :offered(crew, choice) => casting.roles.count(role => role.offers(crew, choice))
        :taken(crew, choice) => -casting.roles.count(role => role.is_from(crew, choice))
      }
    }
  }

  coefficient = if topic is :taken(_, _) { -1 } else { 1 }
  var terms = List<Term>()
  for at, role in all_roles {
    invariant every casting: Casting, point: [Int] {
      if is_tallied(point, first, casting, all_roles) {
        total_of(terms, point) == coefficient * count_among(casting, all_roles[..at], topic)
      }
    }

    prove every casting: Casting {
      count_among(casting, all_roles[..at + 1], topic)
        == count_among(casting, all_roles[..at], topic)
          + if topic.involves(role) { takers(casting, all_roles, at) } else { 0 }
    }

    if topic.involves(role) { terms.push(Term { variable: first + at, coefficient }) }
  }

  prove every casting: Casting, point: [Int] {
    if is_tallied(point, first, casting, all_roles) {
      count_among(casting, all_roles, topic) == match topic {
        :group(at) => casting.roles.count(role => role.duty.groups.has(at))
        :offered(crew, choice) => casting.roles.count(role => role.offers(crew, choice))
        :taken(crew, choice) => casting.roles.count(role => role.is_from(crew, choice))
      }
    }
  }

  terms
}

fn system_with(pool: Pool, hires: [Int]) -> System {
  claim if has_kinds_below(pool, hires.size) and is_enough(pool, hires) { result.allows(hires) }

  var system = System.for_hires(hires.map(count => Bounds { low: count, high: count }))
  system.add_pool(pool, role => reluctance(pool, role))
  system
}

// Returns, for each crew, the groups of each member who plays. `hires` has a count for each kind.
pub fn share_out(pool: Pool, hires: [Int]) -> List<List<Combination>>? {
  counts = try system_with(pool, hires).solve()
  var taken = pool.crews.map(crew => List.filled(crew.choices.size, List<Duty>()))
  for at, role in roles_in(pool) {
    taken[role.crew][role.choice].grow_by(counts[hires.size + at], role.duty)
  }

  var shares = List<List<Combination>>()
  for edit by_choice in taken {
    starts = by_choice.pop() else panic("every crew has a choice")
    shares.push(starts.map(duty => follow_offers(duty, edit by_choice)))
  }

  shares
}

// Adds to a duty's groups by handing out one of those taken from each choice that it offers, for as
// long as they last. Any will do, since they all go with the rest of it.
fn follow_offers(duty: Duty, edit by_choice: List<List<Duty>>) -> Combination {
  var groups = copy duty.groups
  for choice in duty.offers {
    if by_choice[choice].pop() is some(further) { groups += follow_offers(further, edit by_choice) }
  }

  groups
}

pub fn can_staff(pool: Pool, hires: [Int]) -> Bool {
  claim if has_kinds_below(pool, hires.size) and is_enough(pool, hires) { result }

  system_with(pool, hires).solve() is not none
}

// Some of a pool's groups have more parts than the players can cover. Any hires that are enough for
// the pool meet `requirement`, and those that were tried don't.
pub data Shortage { groups: List<Int>, requirement: Row }

// The row is only about hires, and any that are enough for the pool meet it.
pub spec fn is_required(row: Row, pool: Pool) -> Bool {
  every hires: [Int] {
    if has_kinds_below(pool, hires.size) and is_enough(pool, hires) {
      total_of(row.terms, hires) >= row.least
        and every term in row.terms { term.variable < hires.size }
    }
  }
}

// Without walks, the weights that show a shortage are all 0 or 1. With them, small fractions turn
// up.
const finest_scale = 12

// A shortage explains nearly every pool that can't be staffed. The exception is one that could be,
// if players could divide themselves among duties.
pub fn find_shortage(pool: Pool, hires: [Int]) -> Shortage? {
  claim if result is some(shortage) { is_required(shortage.requirement, pool) }

  system = system_with(pool, hires)
  var tableau = Tableau.new(system.rows, system.costs, system.form.pricing)
  :weights(suggested) = tableau.solve(system.rows, system.bounds) else return none
  for scale in 1..=finest_scale {
    weights = search.scaled(suggested[..pool.groups.size], scale)
    requirement = requirement_for(pool, weights)
    if not requirement.is_met_by(hires) {
      groups = List.filled_by(weights.size, at => at).filter(at => weights[at] > 0)
      return Shortage { groups, requirement }
    }
  }

  none
}

// Gives each part its group's weight. No player can carry more than their heaviest duty, and the
// hires have to carry what the regulars can't. That's true of any weights, however they were found.
fn requirement_for(pool: Pool, weights: [Size]) -> Row {
  claim is_required(result, pool)

  var requirement = Row { terms: [], least: 0 }
  for at, group in pool.groups {
    invariant requirement.terms.is_empty()
      and requirement.least == weight_of_parts(pool, weights, at)

    requirement.least += weights[at] * group.size
  }

  for at, crew in pool.crews {
    invariant every hires: [Int], casting: Casting {
      if is_casting(pool, hires, casting) {
        total_of(requirement.terms, hires) - requirement.least
          >= weight_carried(casting, weights, at) - weight_of_parts(pool, weights, pool.groups.size)
      }
    }

    invariant every hires: [Int] {
      if has_kinds_below(pool, hires.size) {
        every term in requirement.terms { term.variable < hires.size }
      }
    }

    by_choice = weigh_choices(crew, weights)
    heaviest = by_choice[crew.start()]
    prove every hires: [Int], casting: Casting {
      if is_casting(pool, hires, casting) {
        weight_carried(casting, weights, at + 1)
          <= weight_carried(casting, weights, at) + heaviest * headcount(crew.members, hires)
      }
    } by {
      crew_carries_at_most(pool, hires, casting, weights, at, by_choice)
    }

    match crew.members {
      :regulars(regulars) => requirement.least -= heaviest * regulars.size
      :extras(kind) => if heaviest > 0 {
        requirement.terms.push(Term { variable: kind, coefficient: heaviest })
      }
    }
  }

  prove every hires: [Int], casting: Casting {
    if is_casting(pool, hires, casting) {
      weight_carried(casting, weights, pool.crews.size)
        >= weight_of_parts(pool, weights, pool.groups.size)
    }
  } by {
    casting_carries_every_part(pool, hires, casting, weights, pool.groups.size)
  }

  requirement
}

// A choice weighs as much as its heaviest duty, and a duty as all of its groups and offers.
fn weigh_choices(crew: Crew, weights: [Size]) -> List<Size> {
  claim outweighs_duties(result, crew.choices, weights)

  var by_choice = List<Size>()
  for choice in crew.choices {
    var heaviest = 0
    for duty in choice.duties {
      weight = total_weight(duty.groups, weights) + total_weight(duty.offers, by_choice)
      heaviest = max(heaviest, weight)
    }

    by_choice.push(Size(heaviest))
  }

  by_choice
}

fn total_weight(positions: [Int], weights: [Size]) -> Int {
  claim result == weight_of(positions, weights)

  var total = 0
  for at in positions { total += weights[at] }

  total
}
