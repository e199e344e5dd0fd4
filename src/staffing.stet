// Decides whether a pool can be staffed with given hires, and if it can't, says what's lacking.
part proofs/requirement

import ./inequalities { Bounds, Row, Term, total_of }
import ./pools { Crew, Duty, Members, Pool, Role, headcount, is_casting, is_enough }
import ./search
import ./simplex { Tableau }

// The first variables are the number of hires of each kind.
pub data System { rows: List<Row>, bounds: List<Bounds>, costs: List<F64> }

pub fn System.for_hires(take bounds: List<Bounds>) -> System {
  System { rows: [], costs: List.filled(bounds.size, 1.0), bounds }
}

pub fn System.solve(self) -> List<Int>? { search.find_solution(@rows, @bounds, @costs) }

// Adds a variable for how many of each crew take each of its duties. Then it adds a row for each
// group, which has to be covered, and one for each crew, whose members take at most one duty each.
pub fn System.add_pool(edit self, pool: Pool, cost_of: fn(Int, Duty) -> F64) {
  var group_rows = pool.groups.map(group => Row { terms: [], least: group.size })
  var crew_rows = List<Row>()
  for crew_at, crew in pool.crews {
    var (crew_row, most) = match crew.members {
      :regulars(regulars) => (Row { terms: [], least: -regulars.size }, regulars.size)
      :extras(kind) =>
        (Row { terms: [Term { variable: kind, coefficient: 1 }], least: 0 }, @bounds[kind].high)
    }

    for duty in crew.duties {
      variable = @bounds.size
      @bounds.push(Bounds { low: 0, high: most })
      @costs.push(cost_of(crew_at, duty))
      crew_row.terms.push(Term { variable, coefficient: -1 })
      for group in duty {
        group_rows[group].terms.push(Term { variable, coefficient: 1 })
      }
    }

    crew_rows.push(crew_row)
  }

  @rows += group_rows + crew_rows
}

fn system_with(pool: Pool, hires: [Int]) -> System {
  var system = System.for_hires(hires.map(count => Bounds { low: count, high: count }))
  system.add_pool(pool, (crew_at, duty) => reluctance(pool, crew_at, duty))
  system
}

// Steers the choice among seatings that need the same hires: away from walks first, then from
// extras, and then from giving the first chairs to those who are further down the roster.
fn reluctance(pool: Pool, crew_at: Int, duty: Duty) -> F64 {
  walks = 8.0 * F64(duty.size - 1)
  extras = if pool.crews[crew_at].members is :extras(_) { 2.0 } else { 0.0 }
  juniority = F64(crew_at + 1) / F64(pool.crews.size)
  prominence = 1.0 - F64(duty[0]) / F64(pool.groups.size)
  walks + extras + juniority * prominence
}

// Returns, for each crew, the duty of each member who plays. `hires` has a count for each kind.
pub fn share_out(pool: Pool, hires: [Int]) -> List<List<Duty>>? {
  counts = try system_with(pool, hires).solve()
  var variable = hires.size, shares = List<List<Duty>>()
  for crew in pool.crews {
    var share = List<Duty>()
    for duty in crew.duties {
      share.grow_by(counts[variable], duty)
      variable += 1
    }

    shares.push(share)
  }

  shares
}

pub fn can_staff(pool: Pool, hires: [Int]) -> Bool { system_with(pool, hires).solve() is not none }

// Some of a pool's groups have more parts than the players can cover. Any hires that are enough for
// the pool meet `requirement`, and those that were tried don't.
pub data Shortage { groups: List<Int>, requirement: Row }

// Without walks, the weights that show a shortage are all 0 or 1. With them, small fractions turn
// up.
const finest_scale = 12

// A shortage explains nearly every pool that can't be staffed. The exception is one that could be,
// if players could divide themselves among duties.
pub fn find_shortage(pool: Pool, hires: [Int]) -> Shortage? {
  claim if result is some(shortage) {
    every other: [Int] {
      if is_enough(pool, other) {
        total_of(shortage.requirement.terms, other) >= shortage.requirement.least
      }
    }
  }

  system = system_with(pool, hires)
  var tableau = Tableau.new(system.rows, system.costs)
  :weights(suggested) = tableau.solve(system.rows, system.bounds) else return none
  for scale in 1..=finest_scale {
    weights = search.scaled(suggested[..pool.groups.size], scale)
    requirement = requirement_for(pool, weights)
    if not requirement.is_met_by(hires) {
      groups = List.filled_by(weights.size, at => at).filter(at => weights[at] > 0)
      return Shortage { groups, requirement }
    }
  }

  none
}

// Gives each part its group's weight. No player can carry more than their heaviest duty, and the
// hires have to carry what the regulars can't. That's true of any weights, however they were found.
fn requirement_for(pool: Pool, weights: [Size]) -> Row {
  claim every hires: [Int] {
    if is_enough(pool, hires) { total_of(result.terms, hires) >= result.least }
  }

  var requirement = Row { terms: [], least: 0 }
  for at, group in pool.groups {
    invariant requirement.terms.is_empty()
      and requirement.least == weight_of_parts(pool, weights, at)

    requirement.least += weights[at] * group.size
  }

  for at, crew in pool.crews {
    invariant every hires: [Int], casting: [Role] {
      if is_casting(pool, hires, casting) {
        total_of(requirement.terms, hires) - requirement.least
          >= weight_carried(casting, weights, at) - weight_of_parts(pool, weights, pool.groups.size)
      }
    }

    heaviest = heaviest_duty(crew, weights)
    prove every hires: [Int], casting: [Role] {
      if is_casting(pool, hires, casting) {
        weight_carried(casting, weights, at + 1)
          <= weight_carried(casting, weights, at) + heaviest * headcount(crew.members, hires)
      }
    } by {
      crew_carries_at_most(casting, weights, at, heaviest)
    }

    match crew.members {
      :regulars(regulars) => requirement.least -= heaviest * regulars.size
      :extras(kind) => if heaviest > 0 {
        requirement.terms.push(Term { variable: kind, coefficient: heaviest })
      }
    }
  }

  prove every hires: [Int], casting: [Role] {
    if is_casting(pool, hires, casting) {
      weight_carried(casting, weights, pool.crews.size)
        >= weight_of_parts(pool, weights, pool.groups.size)
    }
  } by {
    casting_carries_every_part(pool, hires, casting, weights, pool.groups.size)
  }

  requirement
}

fn heaviest_duty(crew: Crew, weights: [Size]) -> Int {
  claim result >= 0
  claim every duty in crew.duties { weight_of(duty, weights) <= result }

  var heaviest = 0
  for duty in crew.duties {
    var weight = 0
    for at, group in duty {
      invariant weight == weight_of(duty[..at], weights)

      weight += weights[group]
    }

    heaviest = max(heaviest, weight)
  }

  heaviest
}
