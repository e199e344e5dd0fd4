// Why any hires that are enough for a pool meet its requirement: a casting carries the weight of
// every part, and each player carries no more than their crew's heaviest duty.
part of staffing

spec fn weight_of(duty: [Int], weights: [Size]) -> Int {
  duty.sum(group => weights.get(group) else 0)
}

// Of the parts in the first `groups` groups.
spec fn weight_of_parts(pool: Pool, weights: [Size], groups: Int) -> Int {
  if groups <= 0 or groups > pool.groups.size { return 0 }
  weight_of_parts(pool, weights, groups - 1)
    + (weights.get(groups - 1) else 0) * pool.groups[groups - 1].size
}

// By the members of the first `crews` crews.
spec fn weight_carried(casting: [Role], weights: [Size], crews: Int) -> Int {
  casting.sum(role => if role.crew < crews { weight_of(role.duty, weights) } else { 0 })
}

proof fn crew_carries_at_most(casting: [Role], weights: [Size], crew: Int, heaviest: Int) {
  require every role in casting {
    role.crew != crew or weight_of(role.duty, weights) <= heaviest
  }

  claim weight_carried(casting, weights, crew + 1)
    <= weight_carried(casting, weights, crew) + heaviest * casting.count(role => role.crew == crew)

  if casting.size > 0 {
    crew_carries_at_most(casting[..casting.size - 1], weights, crew, heaviest)
  }
}

// Of a duty's parts in the first `groups` groups.
spec fn weight_below(duty: [Int], weights: [Size], groups: Int) -> Int {
  duty.sum(group => if group < groups { weights.get(group) else 0 } else { 0 })
}

proof fn casting_carries_group(casting: [Role], weights: [Size], group: Int) {
  claim casting.sum(role => weight_below(role.duty, weights, group + 1))
    >= casting.sum(role => weight_below(role.duty, weights, group))
      + (weights.get(group) else 0) * casting.count(role => role.duty.has(group))

  if casting.last() is some(last) {
    casting_carries_group(casting[..casting.size - 1], weights, group)
  }
}

proof fn casting_carries_every_part(
  pool: Pool,
  hires: [Int],
  casting: [Role],
  weights: [Size],
  groups: Int,
) {
  require is_casting(pool, hires, casting), 0 <= groups <= pool.groups.size
  claim casting.sum(role => weight_below(role.duty, weights, groups))
    >= weight_of_parts(pool, weights, groups)
  claim weight_carried(casting, weights, pool.crews.size) >= weight_of_parts(pool, weights, groups)

  if groups > 0 {
    casting_carries_every_part(pool, hires, casting, weights, groups - 1)
    casting_carries_group(casting, weights, groups - 1)
  }

  prove every role in casting {
    0 <= weight_below(role.duty, weights, groups) <= weight_of(role.duty, weights)
  }
}
