// Why grouping parts and players loses no seating: the players of any seating that keeps the rules
// make a casting for each of the work's pools.
part of pools

// `counts` has all who were hired, or else more of a kind than the work has parts for.
pub spec fn has_all_who_play(counts: [Int], hires: [Size], kinds: Int, work: Work) -> Bool {
  counts.size == kinds and every kind in 0..kinds {
    counts[kind] >= min(hires.count(hire => hire == kind), work.parts.size)
  }
}

pub proof fn seating_is_casting(
  pool: Pool,
  concert: Concert,
  work: Work,
  hires: [Size],
  seating: [Player],
  counts: [Int],
) {
  require is_faithful(pool, concert, work), rules.is_staffed(concert, hires, work, seating)
  require has_all_who_play(counts, hires, concert.kinds.size, work)
  claim is_enough(pool, counts)

  spec players = players_in(pool, hires, seating, seating)
  spec casting = players.map(player => role_of(pool, hires, seating, player) else no_role())
  prove every at in 0..pool.crews.size {
    casting.count(role => role.crew == at) <= headcount(pool.crews[at].members, counts)
  } by {
    spec members =
      players.filter(player => (role_of(pool, hires, seating, player) else no_role()).crew == at)
    crew_is_not_exceeded(pool.crews[at].members, hires, members)
  }

  prove every at in 0..pool.groups.size {
    casting.count(role => role.duty.has(at)) >= pool.groups[at].size
  } by {
    spec covering =
      players.filter(player => (role_of(pool, hires, seating, player) else no_role()).duty.has(at))
    prove every part in pool.groups[at] { covering.has(seating[part]) } by {
      player_has_role(pool, concert, work, hires, seating, at, part)
    }

    group_is_covered(pool.groups[at], concert, work, hires, seating, covering)
  }
}

// Never used, since each of `players` has a role.
spec fn no_role() -> Role { Role { crew: 0, duty: [] } }

spec fn is_member(player: Player, members: Members, hires: [Size]) -> Bool {
  match player {
    :regular(at) => members is :regulars(regulars) and regulars.has(at)
    :extra(at) => members is :extras(kind) and at < hires.size and hires[at] == kind
  }
}

spec fn plays_in(player: Player, group: [Int], seating: [Player]) -> Bool {
  any part in group { seating.get(part) == player }
}

// The role is open to the player, and includes every group that they have a part in.
spec fn suits(role: Role, pool: Pool, hires: [Size], seating: [Player], player: Player) -> Bool {
  pool.has_role(role)
    and is_member(player, pool.crews[role.crew].members, hires)
    and has_all_parts(role.duty, pool, seating, player)
}

spec fn has_all_parts(duty: [Int], pool: Pool, seating: [Player], player: Player) -> Bool {
  every at in 0..pool.groups.size {
    if plays_in(player, pool.groups[at], seating) { duty.has(at) }
  }
}

// The first role that suits the player, if any does.
spec fn role_of(pool: Pool, hires: [Size], seating: [Player], player: Player) -> Role? {
  opaque

  claim if result is some(role) { suits(role, pool, hires, seating, player) }
  claim if result is none {
    every role: Role { not suits(role, pool, hires, seating, player) }
  }

  crew = try pool.crews.find_where(each => {
    is_member(player, each.members, hires)
      and any duty in each.duties { has_all_parts(duty, pool, seating, player) }
  })

  duties = pool.crews[crew].duties
  Role {
    crew,
    duty: duties[try duties.find_where(duty => has_all_parts(duty, pool, seating, player))],
  }
}

// Those of `seated` who have a role, once each.
spec fn players_in(pool: Pool, hires: [Size], seating: [Player], seated: [Player]) -> [Player] {
  claim result.size <= seated.size and result.all_distinct(player => player)
  claim every player: Player {
    result.has(player) == (seated.has(player) and role_of(pool, hires, seating, player) is not none)
  }

  last = seated.last() else return []
  earlier = players_in(pool, hires, seating, seated[..seated.size - 1])
  if earlier.has(last) or role_of(pool, hires, seating, last) is none {
    earlier
  } else {
    earlier + [last]
  }
}

spec fn position_of(player: Player) -> Int {
  match player {
    :regular(at) | :extra(at) => at
  }
}

proof fn crew_is_not_exceeded(members: Members, hires: [Size], players: [Player]) {
  require players.all_distinct(player => player),
    every player in players { is_member(player, members, hires) }
  claim match members {
    :regulars(regulars) => players.size <= regulars.size
    :extras(kind) => players.size <= hires.count(hire => hire == kind)
  }

  if members is :regulars(regulars) { pigeonhole(players, player => position_of(player), regulars) }
  if members is :extras(kind) {
    pigeonhole(players, player => position_of(player), hired_as(kind, hires))
  }
}

spec fn hired_as(kind: Int, hires: [Size]) -> [Int] {
  claim result.size == hires.count(hire => hire == kind)
  claim every at in 0..hires.size {
    if hires[at] == kind { result.has(at) }
  }

  last = hires.last() else return []
  earlier = hired_as(kind, hires[..hires.size - 1])
  if last == kind { earlier + [hires.size - 1] } else { earlier }
}

// Nobody may cover two parts that are alike, so each part of a group has a player of its own.
proof fn group_is_covered(
  group: [Int],
  concert: Concert,
  work: Work,
  hires: [Size],
  seating: [Player],
  covering: [Player],
) {
  require rules.is_staffed(concert, hires, work, seating), group.all_distinct(part => part)
  require every part in group {
    are_alike(concert, work, group[0], part) and covering.has(seating[part])
  }

  claim group.size <= covering.size

  // Parts that are alike have the same partners, and no part is its own partner.
  prove every b in 0..group.size {
    every a in 0..b { seating[group[a]] != seating[group[b]] }
  }

  pigeonhole(group, part => seating[part], covering)
}

// The positions of the groups that the player has a part in.
spec fn groups_of(player: Player, groups: [PartGroup], seating: [Player]) -> SpecSet<Int> {
  claim every at: Int {
    result.has(at) == (0 <= at < groups.size and plays_in(player, groups[at], seating))
  }

  last = groups.last() else return SpecSet<Int>()
  earlier = groups_of(player, groups[..groups.size - 1], seating)
  if plays_in(player, last, seating) { earlier.with_key(groups.size - 1) } else { earlier }
}

spec fn candidate_for(player: Player, hires: [Size]) -> Candidate? {
  match player {
    :regular(at) => Candidate.regular(at)
    :extra(at) => Candidate.kind(try hires.get(at))
  }
}

// Whoever has a part in a pool is in one of its crews, which has a duty for all of their parts.
proof fn player_has_role(
  pool: Pool,
  concert: Concert,
  work: Work,
  hires: [Size],
  seating: [Player],
  group: Int,
  part: Int,
) {
  require is_faithful(pool, concert, work), rules.is_staffed(concert, hires, work, seating)
  require 0 <= group < pool.groups.size, pool.groups[group].has(part)
  claim 0 <= part < seating.size
    and role_of(pool, hires, seating, seating[part]) is some(role)
    and role.duty.has(group)

  spec player = seating[part]
  spec set = groups_of(player, pool.groups, seating)
  own_groups_combine(pool.groups, concert, work, hires, seating, player)
  if candidate_for(player, hires) is some(who) {
    prove every at: Int {
      if set.has(at) { can_play_group(who, pool.groups[at], concert, work) }
    }

    prove every at in 0..pool.crews.size {
      if is_member(player, pool.crews[at].members, hires)
          and serves(pool.crews[at], who, pool.groups, concert, work) {
        role_of(pool, hires, seating, player) is not none
      }
    } by {
      prove every duty in pool.crews[at].duties {
        if is_part_of(set, duty) { suits(Role { crew: at, duty }, pool, hires, seating, player) }
      }
    }
  }
}

proof fn own_groups_combine(
  groups: [PartGroup],
  concert: Concert,
  work: Work,
  hires: [Size],
  seating: [Player],
  player: Player,
) {
  require are_groups_of(groups, concert, work), rules.is_staffed(concert, hires, work, seating)
  claim is_combination(groups_of(player, groups, seating), groups, work)

  prove every a in 0..groups.size, b in 0..groups.size, x in groups[a], y in groups[b] {
    if a != b and seating.get(x) == player and seating.get(y) == player {
      are_combinable(groups, work, a, b)
    }
  } by {
    // The player may walk between these two, and each is like the first part of its group.
    prove are_partners(work, x, y)
  }
}
