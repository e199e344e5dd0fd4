// Why a pool's rows rule out no hires that are enough: counting the players in each role of a
// casting gives a solution.
part of staffing

// How many players take each role. If one were listed twice, its first place would get them all.
spec fn tally(casting: Casting, all_roles: [Role]) -> [Int] {
  claim result.size == all_roles.size
  claim every at in 0..all_roles.size { result[at] == takers(casting, all_roles, at) }

  range_list(0, all_roles.size).map(at => takers(casting, all_roles, at))
}

spec fn takers(casting: Casting, all_roles: [Role], at: Int) -> Int {
  if not (0 <= at < all_roles.size) or all_roles[..at].has(all_roles[at]) { return 0 }
  casting.roles.count(role => role == all_roles[at])
}

// The variables from `first` on account for every player in the casting.
spec fn is_tallied(point: [Int], first: Int, casting: Casting, all_roles: [Role]) -> Bool {
  (every role in casting.roles { all_roles.has(role) })
    and every at in 0..all_roles.size { point.get(first + at) == takers(casting, all_roles, at) }
}

spec fn count_among(casting: Casting, all_roles: [Role], topic: Topic) -> Int {
  casting.roles.count(role => all_roles.has(role) and topic.involves(role))
}

spec fn has_room_for_crews(
  added: [Bounds],
  pool: Pool,
  all_roles: [Role],
  bounds: [Bounds],
) -> Bool {
  added.size == all_roles.size and every at in 0..all_roles.size {
    added[at].low == 0
      and all_roles[at].crew < pool.crews.size
      and match pool.crews[all_roles[at].crew].members {
        :regulars(regulars) => added[at].high == regulars.size
        :extras(kind) => 0 <= kind < bounds.size and added[at].high == bounds[kind].high
      }
  }
}

// The row is met by the tally of any casting, and has no variables after those for the roles.
spec fn suits_castings(row: Row, pool: Pool, all_roles: [Role], first: Int) -> Bool {
  (if has_kinds_below(pool, first) {
    every term in row.terms { term.variable < first + all_roles.size }
  })
    and every hires: [Int], casting: Casting, point: [Int] {
      if is_casting(pool, hires, casting)
          and has_kinds_below(pool, hires.size)
          and hires.is_prefix_of(point)
          and is_tallied(point, first, casting, all_roles) {
        total_of(row.terms, point) >= row.least
      }
    }
}

// No more players take a role than take its choice, and so no more than its crew has.
proof fn takers_are_members(
  pool: Pool,
  all_roles: [Role],
  hires: [Int],
  casting: Casting,
  at: Int,
) {
  require is_casting(pool, hires, casting), 0 <= at < all_roles.size, has_role(pool, all_roles[at])
  claim 0
    <= takers(casting, all_roles, at)
    <= headcount(pool.crews[all_roles[at].crew].members, hires)

  choice_has_members(pool, hires, casting, all_roles[at].crew, all_roles[at].choice)
}

proof fn choice_has_members(pool: Pool, hires: [Int], casting: Casting, crew: Size, choice: Size) {
  require has_players_for(pool, hires, casting)
  require crew < pool.crews.size, choice < pool.crews[crew].choices.size
  claim casting.roles.count(role => role.is_from(crew, choice))
    <= headcount(pool.crews[crew].members, hires)
}

// A solution of the system as it was, followed by the tally, solves it with the pool's rows too.
proof fn tally_extends(
  pool: Pool,
  all_roles: [Role],
  before: System,
  after: System,
  added: [Row],
  room: [Bounds],
  hires: [Int],
  point: [Int],
  casting: Casting,
) {
  require is_witness(before, hires, point),
    has_kinds_below(pool, hires.size),
    is_casting(pool, hires, casting)
  require every role: Role { all_roles.has(role) == has_role(pool, role) }
  require after.rows == before.rows + added,
    every row in added { suits_castings(row, pool, all_roles, point.size) }
  require after.bounds == before.bounds + room,
    has_room_for_crews(room, pool, all_roles, before.bounds)
  claim after.allows(hires)

  spec longer = point + tally(casting, all_roles)
  prove every at in 0..all_roles.size {
    room[at].low <= takers(casting, all_roles, at) <= room[at].high
  } by {
    takers_are_members(pool, all_roles, hires, casting, at)
  }

  prove is_tallied(longer, point.size, casting, all_roles)
  prove every row in before.rows { total_of(row.terms, longer) == total_of(row.terms, point) }
}
