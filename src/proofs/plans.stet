// Why the search misses no plan: the hires of any plan that keeps the rules, counted by kind, are
// among those that it considers.
part of planner

spec fn has_all_who_could_play(available: [Int], concert: Concert) -> Bool {
  available.size == concert.kinds.size and every at, kind in concert.kinds {
    available[at] >= 0 and every work in concert.works {
      available[at] >= min(kind.limit else work.parts.size, work.parts.size)
    }
  }
}

// How many of each kind are hired, leaving out any that are too many to play.
spec fn counts_in(hires: [Size], available: [Int]) -> [Int] {
  claim result.size == available.size
  claim every kind in 0..available.size {
    result[kind] == min(hires.count(hire => hire == kind), available[kind])
  }

  last = available.last() else return []
  kind = available.size - 1
  counts_in(hires, available[..kind]) + [min(hires.count(hire => hire == kind), last)]
}

proof fn counts_add_up(hires: [Size], available: [Int]) {
  claim counts_in(hires, available).sum() <= hires.count(hire => hire < available.size)

  if available.size > 0 {
    spec kind = available.size - 1
    counts_add_up(hires, available[..kind])
    prove hires.count(hire => hire < available.size)
      == hires.count(hire => hire < kind) + hires.count(hire => hire == kind)
  }
}

proof fn plan_would_do(concert: Concert, plan: Plan, all_pools: [Pool], available: [Int]) {
  require rules.is_valid(concert, plan), has_all_who_could_play(available, concert)
  require every pool in all_pools {
    any work in concert.works { pools.is_faithful(pool, concert, work) }
  }

  claim hiring.would_do(counts_in(plan.hires, available), all_pools, available)
  claim counts_in(plan.hires, available).sum() <= plan.hires.size

  spec counts = counts_in(plan.hires, available)
  counts_add_up(plan.hires, available)
  prove every pool in all_pools, at in 0..concert.works.size {
    if pools.is_faithful(pool, concert, concert.works[at]) { castings.is_enough(pool, counts) }
  } by {
    castings.assignment_is_casting(
      pool,
      concert,
      concert.works[at],
      plan.hires,
      plan.assignments[at],
      counts,
    )
  }
}
