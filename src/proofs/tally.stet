// Why a pool's rows rule out no hires that are enough: counting the players in each role of a
// casting gives a solution.
part of staffing

// How many players take each role. If one were listed twice, its first place would get them all.
spec fn tally(casting: [Role], roles: [Role]) -> [Int] {
  claim result.size == roles.size
  claim every at in 0..roles.size { result[at] == takers(casting, roles, at) }

  range_list(0, roles.size).map(at => takers(casting, roles, at))
}

spec fn takers(casting: [Role], roles: [Role], at: Int) -> Int {
  if not (0 <= at < roles.size) or roles[..at].has(roles[at]) { return 0 }
  casting.count(role => role == roles[at])
}

// The variables from `first` on account for every player in the casting.
spec fn is_tallied(point: [Int], first: Int, casting: [Role], roles: [Role]) -> Bool {
  (every role in casting { roles.has(role) })
    and every at in 0..roles.size { point.get(first + at) == takers(casting, roles, at) }
}

spec fn count_among(casting: [Role], roles: [Role], topic: Topic) -> Int {
  casting.count(role => roles.has(role) and topic.involves(role))
}

spec fn has_room_for_crews(added: [Bounds], pool: Pool, roles: [Role], bounds: [Bounds]) -> Bool {
  added.size == roles.size and every at in 0..roles.size {
    added[at].low == 0
      and roles[at].crew < pool.crews.size
      and match pool.crews[roles[at].crew].members {
        :regulars(regulars) => added[at].high == regulars.size
        :extras(kind) => 0 <= kind < bounds.size and added[at].high == bounds[kind].high
      }
  }
}

// The row is met by the tally of any casting, and has no variables after those for the roles.
spec fn suits_castings(row: Row, pool: Pool, roles: [Role], first: Int) -> Bool {
  (if has_kinds_below(pool, first) {
    every term in row.terms { term.variable < first + roles.size }
  })
    and every hires: [Int], casting: Casting, point: [Int] {
      if is_casting(pool, hires, casting.roles)
          and has_kinds_below(pool, hires.size)
          and hires.is_prefix_of(point)
          and is_tallied(point, first, casting.roles, roles) {
        total_of(row.terms, point) >= row.least
      }
    }
}

// No more players take a role than take its choice, and so no more than its crew has.
proof fn takers_are_members(pool: Pool, roles: [Role], hires: [Int], casting: [Role], at: Int) {
  require is_casting(pool, hires, casting), 0 <= at < roles.size, has_role(pool, roles[at])
  claim 0 <= takers(casting, roles, at) <= headcount(pool.crews[roles[at].crew].members, hires)

  choice_has_members(pool, hires, casting, roles[at].crew, roles[at].choice)
}

proof fn choice_has_members(pool: Pool, hires: [Int], casting: [Role], crew: Size, choice: Size) {
  require has_players_for(pool, hires, casting)
  require crew < pool.crews.size, choice < pool.crews[crew].choices.size
  claim casting.count(role => role.is_from(crew, choice))
    <= headcount(pool.crews[crew].members, hires)
}

// A solution of the system as it was, followed by the tally, solves it with the pool's rows too.
proof fn tally_extends(
  pool: Pool,
  roles: [Role],
  before: System,
  after: System,
  added: [Row],
  room: [Bounds],
  hires: [Int],
  point: [Int],
  casting: [Role],
) {
  require is_witness(before, hires, point),
    has_kinds_below(pool, hires.size),
    is_casting(pool, hires, casting)
  require every role: Role { roles.has(role) == has_role(pool, role) }
  require after.rows == before.rows + added,
    every row in added { suits_castings(row, pool, roles, point.size) }
  require after.bounds == before.bounds + room, has_room_for_crews(room, pool, roles, before.bounds)
  claim after.allows(hires)

  spec longer = point + tally(casting, roles)
  prove every at in 0..roles.size {
    room[at].low <= takers(casting, roles, at) <= room[at].high
  } by {
    takers_are_members(pool, roles, hires, casting, at)
  }

  prove is_tallied(longer, point.size, casting, roles)
  prove every row in before.rows { total_of(row.terms, longer) == total_of(row.terms, point) }
}
