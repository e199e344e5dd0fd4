// Finds the fewest hires that are enough for every work at once.
import graph
import ./concert { ExtraKind, Skills }
import ./inequalities { Bounds, Row, Term }
import ./pools { Pool }
import ./staffing { System }

// Returns how many of each kind to hire. Hiring all that are `available` has to be enough.
pub fn fewest_hires(all_pools: [Pool], available: [Int]) -> List<Int> {
  require all_pools.all(pool => pool.kinds().all(kind => kind < available.size))

  var hires = List.filled(available.size, 0)
  for family in families_of(all_pools) {
    for kind, count in fewest_for_family(family, available) { hires[kind] += count }
  }

  hires
}

// Pools are in one family if the same kinds of extras could serve them, in any of the works. Hiring
// for one family can't help another, so each has a minimum of its own.
fn families_of(all_pools: [Pool]) -> List<List<Pool>> {
  open_to_extras = all_pools.filter(pool => not pool.kinds().is_empty())
  var linked = graph.UnionFind.new()
  for pool in open_to_extras {
    kinds = pool.kinds()
    for kind in kinds { _ = linked.union(kinds[0], kind) }
  }

  open_to_extras.group_by(pool => linked.find(pool.kinds()[0])).values()
}

// `known` only ever holds what any sufficient hires must satisfy. So when nothing within the budget
// satisfies it, the budget is too small, and the first hires that suit every pool are the fewest.
fn fewest_for_family(family: [Pool], available: [Int]) -> List<Int> {
  kinds = Set.of(family.flat_map(pool => pool.kinds()))
  var known = System.for_hires(List.filled_by(available.size, kind => {
    Bounds { low: 0, high: if kinds.has(kind) { available[kind] } else { 0 } }
  }))

  // The first row says that the hires add up to no more than the budget.
  known.rows.push(Row {
    terms: kinds.map(kind => Term { variable: kind, coefficient: -1 }),
    least: 0,
  })

  for budget in 0..=available.sum() {
    known.rows[0].least = -budget
    while known.solve() is some(solution) {
      hires = solution[..available.size]
      lacking = family.filter(pool => not staffing.can_staff(pool, hires))
      if lacking.is_empty() { return hires }
      for pool in lacking { learn_from(edit known, pool, hires) }
    }
  }

  panic("all the available extras are enough")
}

// Rules out `hires`, which aren't enough for the pool, without ruling out any that are.
fn learn_from(edit known: System, pool: Pool, hires: [Int]) {
  if staffing.find_shortage(pool, hires) is some(shortage) {
    known.rows.push_unique(shortage.requirement)
  } else {
    // No one row will do, so later proposals have to come with a way to staff this pool.
    known.add_pool(pool, _ => 0.0)
  }
}

// Many sets of hires may be equally few. This swaps hires, one for one, so that the manager isn't
// sent looking for a principal or a doubler where a plainer player would do.
pub fn prefer_plainer(
  edit hires: List<Int>,
  kinds: [ExtraKind],
  all_pools: [Pool],
  available: [Int],
) {
  claim hires.sum() == old hires.sum()

  while find_plainer_swap(hires, kinds, all_pools, available) is some((from, to)) {
    hires[from] -= 1
    hires[to] += 1
  }
}

fn find_plainer_swap(
  hires: [Int],
  kinds: [ExtraKind],
  all_pools: [Pool],
  available: [Int],
) -> (Int, Int)? {
  for from, hired in kinds {
    if hires[from] == 0 { continue }
    for to, other in kinds {
      if hires[to] == available[to] or not is_plainer(other.skills, hired.skills) { continue }
      var swapped = copy hires
      swapped[from] -= 1
      swapped[to] += 1
      if all_pools.all(pool => not pool.kinds().has(from) or staffing.can_staff(pool, swapped)) {
        return (from, to)
      }
    }
  }

  none
}

fn is_plainer(a: Skills, b: Skills) -> Bool { includes(b, a) and not includes(a, b) }

fn includes(wider: Skills, narrower: Skills) -> Bool {
  narrower.plays.all(instrument => wider.plays.has(instrument))
    and narrower.leads.all(section => wider.leads.has(section))
}
