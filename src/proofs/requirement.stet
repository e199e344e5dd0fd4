// Why any hires that are enough for a pool meet its requirement: a casting carries the weight of
// every part, and each player carries no more than the weight of the choice that they start with.
part of staffing

spec fn weight_of(positions: [Int], weights: [Size]) -> Int {
  positions.sum(at => weights.get(at) else 0)
}

// Of the parts in the first `groups` groups.
spec fn weight_of_parts(pool: Pool, weights: [Size], groups: Int) -> Int {
  if groups <= 0 or groups > pool.groups.size { return 0 }
  weight_of_parts(pool, weights, groups - 1)
    + (weights.get(groups - 1) else 0) * pool.groups[groups - 1].size
}

// By the members of the first `crews` crews.
spec fn weight_carried(casting: Casting, weights: [Size], crews: Int) -> Int {
  casting.roles.sum(role => if role.crew < crews {
    weight_of(role.duty.groups, weights)
  } else {
    0
  })
}

// Of the positions that are below `end`.
spec fn weight_below(positions: [Int], weights: [Size], end: Int) -> Int {
  positions.sum(at => if at < end { weights.get(at) else 0 } else { 0 })
}

// Each choice weighs at least as much as any of its duties, which offer only earlier choices.
spec fn outweighs_duties(by_choice: [Size], choices: [Choice], weights: [Size]) -> Bool {
  by_choice.size == choices.size and every at in 0..choices.size, duty in choices[at].duties {
    weight_of(duty.groups, weights) + weight_of(duty.offers, by_choice[..at]) <= by_choice[at]
      and every offer in duty.offers { offer < at }
  }
}

// Of the crew's choices below `end`, for each time that one is taken.
spec fn weight_taken(casting: Casting, by_choice: [Size], crew: Int, end: Int) -> Int {
  casting.roles.sum(role => if role.crew == crew and role.choice < end {
    by_choice.get(role.choice) else 0
  } else {
    0
  })
}

// The same, for each time that one is offered.
spec fn weight_offered(casting: Casting, by_choice: [Size], crew: Int, end: Int) -> Int {
  casting.roles.sum(role => if role.crew == crew {
    weight_below(role.duty.offers, by_choice, end)
  } else {
    0
  })
}

spec fn without_last(casting: Casting) -> Casting {
  require casting.roles.size > 0

  Casting { roles: casting.roles[..casting.roles.size - 1] }
}

proof fn choice_adds_weight(casting: Casting, by_choice: [Size], crew: Size, choice: Size) {
  require choice < by_choice.size
  decreases casting.roles.size
  claim weight_taken(casting, by_choice, crew, choice + 1)
    == weight_taken(casting, by_choice, crew, choice)
      + by_choice[choice] * casting.roles.count(role => role.is_from(crew, choice))
  claim weight_offered(casting, by_choice, crew, choice + 1)
    >= weight_offered(casting, by_choice, crew, choice)
      + by_choice[choice] * casting.roles.count(role => role.offers(crew, choice))

  if casting.roles.size > 0 {
    choice_adds_weight(without_last(casting), by_choice, crew, choice)
  }
}

proof fn no_more_is_taken_than_offered(casting: Casting, by_choice: [Size], crew: Size, end: Size) {
  require end <= by_choice.size,
    every choice in 0..end {
      casting.roles.count(role => role.is_from(crew, choice))
        <= casting.roles.count(role => role.offers(crew, choice))
    }

  claim weight_taken(casting, by_choice, crew, end) <= weight_offered(casting, by_choice, crew, end)

  if end > 0 {
    no_more_is_taken_than_offered(casting, by_choice, crew, end - 1)
    choice_adds_weight(casting, by_choice, crew, end - 1)
  }
}

proof fn no_more_is_carried_than_taken(
  pool: Pool,
  casting: Casting,
  weights: [Size],
  crew: Size,
  by_choice: [Size],
) {
  require crew < pool.crews.size, outweighs_duties(by_choice, pool.crews[crew].choices, weights)
  require every role in casting.roles { has_role(pool, role) }
  decreases casting.roles.size
  claim weight_carried(casting, weights, crew + 1)
      + weight_offered(casting, by_choice, crew, by_choice.size - 1)
    <= weight_carried(casting, weights, crew)
      + weight_taken(casting, by_choice, crew, by_choice.size)

  if casting.roles.last() is some(last) {
    no_more_is_carried_than_taken(pool, without_last(casting), weights, crew, by_choice)
  }
}

proof fn crew_carries_at_most(
  pool: Pool,
  hires: [Int],
  casting: Casting,
  weights: [Size],
  crew: Size,
  by_choice: [Size],
) {
  require is_casting(pool, hires, casting), crew < pool.crews.size, by_choice.size > 0
  require outweighs_duties(by_choice, pool.crews[crew].choices, weights)
  claim weight_carried(casting, weights, crew + 1)
    <= weight_carried(casting, weights, crew)
      + by_choice[by_choice.size - 1] * headcount(pool.crews[crew].members, hires)

  spec start = by_choice.size - 1
  no_more_is_carried_than_taken(pool, casting, weights, crew, by_choice)
  no_more_is_taken_than_offered(casting, by_choice, crew, start)
  choice_adds_weight(casting, by_choice, crew, start)
}

proof fn casting_carries_group(casting: Casting, weights: [Size], group: Int) {
  decreases casting.roles.size
  claim casting.roles.sum(role => weight_below(role.duty.groups, weights, group + 1))
    >= casting.roles.sum(role => weight_below(role.duty.groups, weights, group))
      + (weights.get(group) else 0) * casting.roles.count(role => role.duty.groups.has(group))

  if casting.roles.last() is some(last) {
    casting_carries_group(without_last(casting), weights, group)
  }
}

proof fn casting_carries_every_part(
  pool: Pool,
  hires: [Int],
  casting: Casting,
  weights: [Size],
  groups: Int,
) {
  require is_casting(pool, hires, casting), 0 <= groups <= pool.groups.size
  claim casting.roles.sum(role => weight_below(role.duty.groups, weights, groups))
    >= weight_of_parts(pool, weights, groups)
  claim weight_carried(casting, weights, pool.crews.size) >= weight_of_parts(pool, weights, groups)

  if groups > 0 {
    casting_carries_every_part(pool, hires, casting, weights, groups - 1)
    casting_carries_group(casting, weights, groups - 1)
  }

  prove every role in casting.roles {
    0 <= weight_below(role.duty.groups, weights, groups) <= weight_of(role.duty.groups, weights)
  }
}
