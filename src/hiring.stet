// Finds the fewest hires that are enough for every work at once.
part proofs/families

import graph
import ./castings { is_enough }
import ./concert { ExtraKind, Skills }
import ./forms { form_of }
import ./inequalities { Bounds, Row, Term }
import ./pools { Pool, has_kinds_below }
import ./search
import ./staffing { System }

// `hires` has a count for each kind, from 0 up to those `available`, and is enough for all of the
// pools.
pub spec fn would_do(hires: [Int], all_pools: [Pool], available: [Int]) -> Bool {
  hires.size == available.size
    and (every kind in 0..available.size { 0 <= hires[kind] <= available[kind] })
    and every pool in all_pools {
      has_kinds_below(pool, available.size) and is_enough(pool, hires)
    }
}

// Returns how many of each kind to hire. Hiring all that are `available` has to be enough.
pub fn fewest_hires(all_pools: [Pool], available: [Int]) -> List<Int> {
  require all_pools.all(pool => pool.kinds().all(kind => kind < available.size))
  claim every other: [Int] {
    if would_do(other, all_pools, available) { result.sum() <= other.sum() }
  }

  family_of = link_kinds(all_pools, available.size)
  families = all_pools.group_by(pool => pool.kinds().first().map(kind => family_of[kind]))
  var hires = List.filled(available.size, 0)
  for label in 0..available.size {
    invariant every other: [Int] {
      if would_do(other, all_pools, available) {
        hires.sum() <= total_before(label, other, family_of)
      }
    }

    prove every other: [Int] {
      total_before(label + 1, other, family_of)
        == total_before(label, other, family_of) + share_of(label, other, family_of).sum()
    }

    family = families.get(label) else continue
    available_to_family = List.filled_by(available.size, kind => if family_of[kind] == label {
      available[kind]
    } else {
      0
    })

    prove every pool in family { all_pools.has(pool) and is_in_family(pool, label, family_of) }
    prove every other: [Int] {
      if would_do(other, all_pools, available) {
        would_do(share_of(label, other, family_of), family, available_to_family)
      }
    } by {
      prove every pool in family { is_enough(pool, share_of(label, other, family_of)) } by {
        share_is_enough(pool, label, other, family_of)
      }
    }

    counts = fewest_for_family(family, available_to_family)
    prove every other: [Int] {
      if would_do(other, all_pools, available) {
        counts.sum() <= share_of(label, other, family_of).sum()
      }
    }

    add_counts(edit hires, counts)
  }

  // The families' shares of any other hires add up to no more than those hires.
  prove every other: [Int] {
    if would_do(other, all_pools, available) {
      total_before(available.size, other, family_of) <= other.sum()
    }
  }

  hires
}

fn add_counts(edit hires: List<Int>, counts: [Int]) {
  claim hires.sum() == old hires.sum() + counts.sum()

  for kind, count in counts { hires[kind] += count }
}

// Kinds are in one family if they could serve the same pool, in any of the works. Hiring from one
// family can't help another's pools, so each has a minimum of its own. Returns each kind's label.
fn link_kinds(all_pools: [Pool], count: Size) -> List<Size> {
  claim result.size == count
  claim every pool in all_pools {
    every a in pool.crews {
      every b in pool.crews {
        if a.members is :extras(first) and b.members is :extras(second) {
          result.get(first) == result.get(second) or not has_kinds_below(pool, count)
        }
      }
    }
  }

  var linked = graph.UnionFind.new()
  for at, pool in all_pools {
    invariant every done in all_pools[..at] { is_linked(linked, done) }

    kinds = pool.kinds()
    for nth, kind in kinds {
      invariant every done in kinds[..nth] {
        linked.smallest_in_set(done) == linked.smallest_in_set(kinds[0])
      }

      _ = linked.union(kinds[0], kind)
    }
  }

  linked.labels(count)
}

// `known` only ever holds what any sufficient hires must satisfy. So when nothing within the budget
// satisfies it, the budget is too small, and the first hires that suit every pool are the fewest.
fn fewest_for_family(family: [Pool], available: [Int]) -> List<Int> {
  claim every other: [Int] {
    if would_do(other, family, available) { result.sum() <= other.sum() }
  }

  var known = System.for_hires(available.map(high => Bounds { low: 0, high }))
  for budget in 0..available.sum() + 1 {
    invariant every other: [Int] {
      if would_do(other, family, available) { known.allows(other) and other.sum() >= budget }
    }

    loop {
      invariant every other: [Int] {
        if would_do(other, family, available) { known.allows(other) }
      }

      hires = propose(known, available.size, budget) else break
      lacking = family.filter(pool => not staffing.can_staff(pool, hires))
      if lacking.is_empty() { return hires }
      for pool in lacking { learn_from(edit known, pool, hires) }
    }
  }

  panic("all the available extras are enough")
}

// Finds hires that are allowed by what's known, and add up to no more than the budget.
fn propose(known: System, kinds: Size, budget: Int) -> List<Int>? {
  claim if result is some(hires) { hires.sum() <= budget }
  claim if result is none {
    every other: [Int] {
      if other.size == kinds and known.allows(other) { other.sum() > budget }
    }
  }

  terms = List.filled_by(kinds, kind => Term { variable: kind, coefficient: -1 })
  rows = [Row { terms, least: -budget }] + known.rows
  solution = try search.find_solution(rows, known.bounds, known.costs, known.form.pricing)
  solution[..kinds]
}

// Rules out `hires`, which aren't enough for the pool, without ruling out any that are.
fn learn_from(edit known: System, pool: Pool, hires: [Int]) {
  claim every other: [Int] {
    if (old known).allows(other) and has_kinds_below(pool, other.size) and is_enough(pool, other) {
      known.allows(other)
    }
  }

  if form_of(pool).seeks_shortages and staffing.find_shortage(pool, hires) is some(shortage) {
    known.rows.push_unique(shortage.requirement)
  } else {
    // No one row will do, so later proposals have to come with a way to staff this pool.
    known.add_pool(pool, _ => 0.0)
  }
}

// For each family, by its label, what's known of the hires that are enough for its pools.
pub type Lessons = Map<Size, System>

// Finds hires that are no more than `hires`, and are enough for all of the pools and for
// `stricter`, which is one of them with another leader. `hires` has to be the fewest, so that no
// other family has one to spare. `lessons` may be passed again, so long as the pools only get
// stricter.
pub fn exchange(
  hires: [Int],
  stricter: Pool,
  all_pools: [Pool],
  available: [Int],
  edit lessons: Lessons,
) -> List<Int>? {
  claim if result is some(others) { others.sum() <= hires.sum() }

  if staffing.can_staff(stricter, hires) { return hires }
  member = try stricter.kinds().first()
  family_of = link_kinds(all_pools, available.size)
  label = family_of[member]
  var kept = copy hires, bounds = List.filled(hires.size, Bounds { low: 0, high: 0 })
  for kind, high in available {
    if family_of[kind] == label { (kept[kind], bounds[kind]) = (0, Bounds { low: 0, high }) }
  }

  // What's learned from `stricter` isn't kept, since the caller may have to do without it.
  edit known = lessons.get_or_insert(label, System.for_hires(bounds))
  var supposed = copy known
  loop {
    proposal = try propose(supposed, hires.size, hires.sum() - kept.sum())
    if not staffing.can_staff(stricter, proposal) {
      learn_from(edit supposed, stricter, proposal)
      continue
    }

    lacking = all_pools.filter(pool => {
      pool.kinds().any(kind => family_of[kind] == label) and not staffing.can_staff(pool, proposal)
    })

    if lacking.is_empty() {
      add_counts(edit kept, proposal)
      return kept
    }

    for pool in lacking {
      learn_from(edit known, pool, proposal)
      learn_from(edit supposed, pool, proposal)
    }
  }
}

// Many sets of hires may be equally few. This swaps hires, one for one, so that the manager isn't
// sent looking for a principal or a doubler where a plainer player would do.
pub fn prefer_plainer(
  edit hires: List<Int>,
  kinds: [ExtraKind],
  all_pools: [Pool],
  available: [Int],
) {
  claim hires.sum() == old hires.sum()

  while find_plainer_swap(hires, kinds, all_pools, available) is some((from, to)) {
    hires[from] -= 1
    hires[to] += 1
  }
}

fn find_plainer_swap(
  hires: [Int],
  kinds: [ExtraKind],
  all_pools: [Pool],
  available: [Int],
) -> (Int, Int)? {
  for from, hired in kinds {
    if hires[from] == 0 { continue }
    for to, other in kinds {
      if hires[to] == available[to] or not is_plainer(other.skills, hired.skills) { continue }
      var swapped = copy hires
      swapped[from] -= 1
      swapped[to] += 1
      if all_pools.all(pool => not pool.kinds().has(from) or staffing.can_staff(pool, swapped)) {
        return (from, to)
      }
    }
  }

  none
}

fn is_plainer(a: Skills, b: Skills) -> Bool { includes(b, a) and not includes(a, b) }

fn includes(wider: Skills, narrower: Skills) -> Bool {
  narrower.plays.all(instrument => wider.plays.has(instrument))
    and narrower.leads.all(section => wider.leads.has(section))
}
