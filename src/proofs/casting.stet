// Why grouping parts and players loses no assignment: the players of any assignment that keeps the
// rules make a casting for each of the work's pools.
part of castings

// `counts` has all who were hired, or else more of a kind than the work has parts for.
pub spec fn has_all_who_play(counts: [Int], hires: [Size], kinds: Int, work: Work) -> Bool {
  counts.size == kinds and every kind in 0..kinds {
    counts[kind] >= min(hires.count(hire => hire == kind), work.parts.size)
  }
}

pub proof fn assignment_is_casting(
  pool: Pool,
  concert: Concert,
  work: Work,
  hires: [Size],
  assignment: [Player],
  counts: [Int],
) {
  require is_faithful(pool, concert, work), rules.is_staffed(concert, hires, work, assignment)
  require has_all_who_play(counts, hires, concert.kinds.size, work)
  claim is_enough(pool, counts)

  spec players = players_in(pool, work, hires, assignment, assignment)
  spec casting = cast(pool, work, hires, assignment, players)
  prove every player in players {
    is_combination(groups_of(player, pool.groups, assignment), pool.groups, work)
  } by {
    own_groups_combine(pool.groups, concert, work, hires, assignment, player)
  }

  cast_has_players(pool, work, hires, assignment, players)
  prove every at in 0..pool.crews.size {
    players.count(player => crew_for(pool, work, hires, assignment, player) == at)
      <= headcount(pool.crews[at].members, counts)
  } by {
    spec members = players.filter(player => crew_for(pool, work, hires, assignment, player) == at)
    crew_is_not_exceeded(pool.crews[at].members, hires, members)
  }

  prove every at in 0..pool.groups.size {
    casting.roles.count(role => role.duty.groups.has(at)) >= pool.groups[at].size
  } by {
    spec covering = players.filter(player => plays_in(player, pool.groups[at], assignment))
    prove every part in pool.groups[at] { covering.has(assignment[part]) } by {
      player_has_crew(pool, concert, work, hires, assignment, at, part)
    }

    group_is_covered(pool.groups[at], concert, work, hires, assignment, covering)
    cast_covers(pool, work, hires, assignment, players, at)
  }
}

// The routes of these players, one after another.
spec fn cast(
  pool: Pool,
  work: Work,
  hires: [Size],
  assignment: [Player],
  players: [Player],
) -> Casting {
  last = players.last() else return Casting { roles: [] }
  earlier = cast(pool, work, hires, assignment, players[..players.size - 1])
  crew = crew_for(pool, work, hires, assignment, last) else return earlier
  route = route_for(groups_of(last, pool.groups, assignment), pool, crew, 0)
  Casting { roles: earlier.roles + route }
}

proof fn cast_has_players(
  pool: Pool,
  work: Work,
  hires: [Size],
  assignment: [Player],
  players: [Player],
) {
  spec casting = cast(pool, work, hires, assignment, players)
  claim every role in casting.roles { has_role(pool, role) }
  claim every at in 0..pool.crews.size, choice in 0..pool.crews[at].choices.size {
    taken = casting.roles.count(role => role.is_from(at, choice))
    taken <= players.count(player => crew_for(pool, work, hires, assignment, player) == at)
      and (choice == pool.crews[at].start()
        or taken <= casting.roles.count(role => role.offers(at, choice)))
  }

  if players.size > 0 {
    cast_has_players(pool, work, hires, assignment, players[..players.size - 1])
  }
}

proof fn cast_covers(
  pool: Pool,
  work: Work,
  hires: [Size],
  assignment: [Player],
  players: [Player],
  group: Int,
) {
  require 0 <= group < pool.groups.size
  require every player in players {
    crew_for(pool, work, hires, assignment, player) is not none
      and is_combination(groups_of(player, pool.groups, assignment), pool.groups, work)
  }

  claim cast(pool, work, hires, assignment, players).roles
      .count(role => role.duty.groups.has(group))
    >= players.count(player => plays_in(player, pool.groups[group], assignment))

  if players.last() is some(last) {
    cast_covers(pool, work, hires, assignment, players[..players.size - 1], group)
    if plays_in(last, pool.groups[group], assignment)
        and crew_for(pool, work, hires, assignment, last) is some(crew) {
      route_reaches(group, groups_of(last, pool.groups, assignment), pool, work, crew, 0)
    }
  }
}

spec fn is_member(player: Player, members: Members, hires: [Size]) -> Bool {
  match player {
    :regular(at) => members is :regulars(regulars) and regulars.has(at)
    :extra(at) => members is :extras(kind) and at < hires.size and hires[at] == kind
  }
}

spec fn plays_in(player: Player, group: [Int], assignment: [Player]) -> Bool {
  any part in group { assignment.get(part) == player }
}

// The player is in the crew, which has duties for all of the groups that they have a part in.
spec fn suits(
  crew: Crew,
  pool: Pool,
  work: Work,
  hires: [Size],
  assignment: [Player],
  player: Player,
) -> Bool {
  is_member(player, crew.members, hires)
    and crew.choices.size > 0
    and are_complete(crew.choices, pool.groups, work)
    and is_part_of(
      groups_of(player, pool.groups, assignment),
      crew.choices[crew.choices.size - 1].groups,
    )
}

// The position of the first crew that suits the player, if any does.
spec fn crew_for(
  pool: Pool,
  work: Work,
  hires: [Size],
  assignment: [Player],
  player: Player,
) -> Int? {
  opaque

  claim if result is some(at) {
    0 <= at < pool.crews.size and suits(pool.crews[at], pool, work, hires, assignment, player)
  }

  claim if result is none {
    every crew in pool.crews { not suits(crew, pool, work, hires, assignment, player) }
  }

  pool.crews.find_where(crew => suits(crew, pool, work, hires, assignment, player))
}

// Those of `playing` who have a crew, once each.
spec fn players_in(
  pool: Pool,
  work: Work,
  hires: [Size],
  assignment: [Player],
  playing: [Player],
) -> [Player] {
  claim result.size <= playing.size and result.all_distinct(player => player)
  claim every player: Player {
    result.has(player)
      == (playing.has(player) and crew_for(pool, work, hires, assignment, player) is not none)
  }

  last = playing.last() else return []
  earlier = players_in(pool, work, hires, assignment, playing[..playing.size - 1])
  if earlier.has(last) or crew_for(pool, work, hires, assignment, last) is none {
    earlier
  } else {
    earlier + [last]
  }
}

spec fn position_of(player: Player) -> Int {
  match player {
    :regular(at) | :extra(at) => at
  }
}

proof fn crew_is_not_exceeded(members: Members, hires: [Size], players: [Player]) {
  require players.all_distinct(player => player),
    every player in players { is_member(player, members, hires) }
  claim match members {
    :regulars(regulars) => players.size <= regulars.size
    :extras(kind) => players.size <= hires.count(hire => hire == kind)
  }

  if members is :regulars(regulars) { pigeonhole(players, player => position_of(player), regulars) }
  if members is :extras(kind) {
    pigeonhole(players, player => position_of(player), hired_as(kind, hires))
  }
}

spec fn hired_as(kind: Int, hires: [Size]) -> [Int] {
  claim result.size == hires.count(hire => hire == kind)
  claim every at in 0..hires.size {
    if hires[at] == kind { result.has(at) }
  }

  last = hires.last() else return []
  earlier = hired_as(kind, hires[..hires.size - 1])
  if last == kind { earlier + [hires.size - 1] } else { earlier }
}

// Nobody may cover two parts that are alike, so each part of a group has a player of its own.
proof fn group_is_covered(
  group: [Int],
  concert: Concert,
  work: Work,
  hires: [Size],
  assignment: [Player],
  covering: [Player],
) {
  require rules.is_staffed(concert, hires, work, assignment), group.all_distinct(part => part)
  require every part in group {
    are_alike(concert, work, group[0], part) and covering.has(assignment[part])
  }

  claim group.size <= covering.size

  // Parts that are alike have the same partners, and no part is its own partner.
  prove every b in 0..group.size {
    every a in 0..b { assignment[group[a]] != assignment[group[b]] }
  }

  pigeonhole(group, part => assignment[part], covering)
}

// The positions of the groups that the player has a part in.
spec fn groups_of(player: Player, groups: [PartGroup], assignment: [Player]) -> SpecSet<Int> {
  claim every at: Int {
    result.has(at) == (0 <= at < groups.size and plays_in(player, groups[at], assignment))
  }

  last = groups.last() else return SpecSet<Int>()
  earlier = groups_of(player, groups[..groups.size - 1], assignment)
  if plays_in(player, last, assignment) { earlier.with_key(groups.size - 1) } else { earlier }
}

spec fn candidate_for(player: Player, hires: [Size]) -> Candidate? {
  match player {
    :regular(at) => Candidate.regular(at)
    :extra(at) => Candidate.kind(try hires.get(at))
  }
}

// Whoever has a part in a pool is in one of its crews, which has duties for all of their parts.
proof fn player_has_crew(
  pool: Pool,
  concert: Concert,
  work: Work,
  hires: [Size],
  assignment: [Player],
  group: Int,
  part: Int,
) {
  require is_faithful(pool, concert, work), rules.is_staffed(concert, hires, work, assignment)
  require 0 <= group < pool.groups.size, pool.groups[group].has(part)
  claim 0 <= part < assignment.size
    and crew_for(pool, work, hires, assignment, assignment[part]) is not none

  spec player = assignment[part]
  spec set = groups_of(player, pool.groups, assignment)
  if candidate_for(player, hires) is some(who) {
    prove every at: Int {
      if set.has(at) { can_play_group(who, pool.groups[at], concert, work) }
    }

    prove every at in 0..pool.crews.size {
      if is_member(player, pool.crews[at].members, hires)
          and serves(pool.crews[at], who, pool.groups, concert, work) {
        suits(pool.crews[at], pool, work, hires, assignment, player)
      }
    }
  }
}

proof fn own_groups_combine(
  groups: [PartGroup],
  concert: Concert,
  work: Work,
  hires: [Size],
  assignment: [Player],
  player: Player,
) {
  require are_groups_of(groups, concert, work), rules.is_staffed(concert, hires, work, assignment)
  claim is_combination(groups_of(player, groups, assignment), groups, work)

  prove every a in 0..groups.size, b in 0..groups.size, x in groups[a], y in groups[b] {
    if a != b and assignment.get(x) == player and assignment.get(y) == player {
      are_combinable(groups, work, a, b)
    }
  } by {
    // The player may walk between these two, and each is like the first part of its group.
    prove are_partners(work, x, y)
  }
}
