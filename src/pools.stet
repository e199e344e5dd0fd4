// Splits a work into pools, which are sets of parts that compete for the same players, such as the
// flutes or the horns. Parts that are alike are grouped, and so are players, so that the search
// counts them and never tries them in another order.
import graph
import ./concert { Concert, Part, Skills, Work }
import ./rules

// Positions in the work, of parts that anyone could swap with each other. Nobody may cover two.
pub type PartGroup = List<Int>

// Positions in the pool, of groups from each of which one player may cover a part.
pub type Duty = List<Int>

pub type Members = regulars(List<Int>) | extras(kind: Int)

// Players who can take the same duties.
pub data Crew { members: Members, duties: List<Duty> }

pub fn Crew.playable_groups(self) -> List<Int> {
  @duties.filter_map(duty => if duty is [group] { group } else { none })
}

pub data Pool { work: Int, groups: List<PartGroup>, crews: List<Crew> }

pub fn Pool.kinds(self) -> List<Int> {
  claim every crew in @crews {
    if crew.members is :extras(kind) { result.has(kind) }
  }

  claim every kind in result {
    any crew in @crews { crew.members == :extras(kind) }
  }

  @crews.filter_map(crew => if crew.members is :extras(kind) { kind } else { none })
}

// What one player does: a member of the crew at this position takes this duty.
pub data Role { crew: Size, duty: Duty }

pub spec fn Pool.has_role(self, role: Role) -> Bool {
  role.crew < @crews.size and @crews[role.crew].duties.has(role.duty)
}

pub fn Pool.roles(self) -> List<Role> {
  claim every role: Role { result.has(role) == @has_role(role) }

  var roles = List<Role>()
  for at, crew in @crews {
    invariant every role: Role { roles.has(role) == (@has_role(role) and role.crew < at) }

    for nth, duty in crew.duties {
      invariant every role: Role {
        roles.has(role)
          == ((@has_role(role) and role.crew < at)
            or (role.crew == at and crew.duties[..nth].has(role.duty)))
      }

      roles.push(Role { crew: at, duty })
    }
  }

  roles
}

// `hires` has a count for each kind.
pub spec fn headcount(members: Members, hires: [Int]) -> Int {
  match members {
    :regulars(regulars) => regulars.size
    :extras(kind) => hires.get(kind) else 0
  }
}

// A casting has a role for each player. No crew takes more roles than it has members, and every
// group has a player for each of its parts.
pub spec fn is_casting(pool: Pool, hires: [Int], casting: [Role]) -> Bool {
  (every role in casting { pool.has_role(role) })
    and (every at in 0..pool.crews.size {
      casting.count(role => role.crew == at) <= headcount(pool.crews[at].members, hires)
    })
    and every at in 0..pool.groups.size {
      casting.count(role => role.duty.has(at)) >= pool.groups[at].size
    }
}

pub spec fn is_enough(pool: Pool, hires: [Int]) -> Bool {
  any casting: [Role] { is_casting(pool, hires, casting) }
}

// Every kind that could serve the pool is among the first `count`.
pub spec fn has_kinds_below(pool: Pool, count: Int) -> Bool {
  every crew in pool.crews {
    if crew.members is :extras(kind) { 0 <= kind < count }
  }
}

// Each part of the work is in one of its pools, and each player is in at most one.
pub fn pools_of(concert: Concert, work_at: Size) -> List<Pool> {
  require work_at < concert.works.size

  work = concert.works[work_at]
  groups = group_parts(work)
  candidates = group_players(concert, groups.map(group => work.parts[group[0]]))
  var linked = graph.UnionFind.new()
  for (_, playable) in candidates {
    for group in playable { _ = linked.union(playable[0], group) }
  }

  var pools = Map<Int, Pool>(), position_in_pool = List<Int>()
  for at, group in groups {
    edit pool = pools.get_or_insert(linked.find(at), Pool { work: work_at, groups: [], crews: [] })
    position_in_pool.push(pool.groups.size)
    pool.groups.push(group)
  }

  for (members, playable) in candidates {
    edit pool = pools.get(linked.find(playable[0])) else panic("every group has a pool")
    duties = duties_among(playable.map(group => position_in_pool[group]), pool.groups, work)
    pool.crews.push(Crew { members, duties })
  }

  pools.values()
}

// All that decides who may play a part, and what else they may play.
type Needs { instruments: List<Text>, section_to_lead: Text?, can_share_with: List<Int> }

fn group_parts(work: Work) -> List<PartGroup> {
  var partners = List.filled(work.parts.size, Set<Int>())
  for (a, b) in work.walks {
    if rules.can_share(work, a, b) {
      partners[a].add(b)
      partners[b].add(a)
    }
  }

  var groups = Map<Needs, PartGroup>()
  for at, part in work.parts {
    needs = Needs {
      instruments: part.instruments.sorted(),
      section_to_lead: if part.is_principal { part.section } else { none },
      can_share_with: partners[at].keys().sorted(),
    }

    groups.get_or_insert(needs, []).push(at)
  }

  groups.values()
}

// Pairs players with the positions of the parts that they can play, if there are any.
fn group_players(concert: Concert, parts: [Part]) -> List<(Members, List<Int>)> {
  var alike = Map<List<Int>, List<Int>>()
  for at, regular in concert.regulars {
    alike.get_or_insert(playable_by(regular.skills, parts), []).push(at)
  }

  var candidates = alike.map((playable, regulars) => (Members.regulars(regulars), playable))
  for at, kind in concert.kinds {
    candidates.push((:extras(at), playable_by(kind.skills, parts)))
  }

  candidates.retain(((_, playable)) => not playable.is_empty())
  candidates
}

fn playable_by(skills: Skills, parts: [Part]) -> List<Int> {
  var playable = List<Int>()
  for at, part in parts {
    if rules.can_play(skills, part) { playable.push(at) }
  }

  playable
}

// Lists each playable group alone, and then the combinations that nothing can be added to. A
// smaller combination needs no duty of its own, since a player can always leave a part out.
fn duties_among(playable: [Int], groups: [PartGroup], work: Work) -> List<Duty> {
  var duties: List<Duty> = playable.map(group => [group])
  add_combinations(
    [],
    playable,
    [],
    (a, b) => a != b and rules.can_share(work, groups[a][0], groups[b][0]),
    edit duties,
  )
  duties
}

// The Bron-Kerbosch algorithm for maximal cliques. Every group in `untried` and `tried` can join
// `chosen`, and the combinations with those in `tried` have been added already.
fn add_combinations(
  chosen: [Int],
  take untried: List<Int>,
  take tried: List<Int>,
  can_combine: fn(Int, Int) -> Bool,
  edit duties: List<Duty>,
) {
  joinable = untried + tried
  pivot = joinable.max_by(a => untried.count(b => can_combine(a, b))) else {
    if chosen.size > 1 { duties.push(chosen) }
    return
  }

  // A combination without any of these could still take the pivot.
  for next in untried.filter(group => not can_combine(pivot, group)) {
    add_combinations(
      chosen + [next],
      untried.filter(group => can_combine(next, group)),
      tried.filter(group => can_combine(next, group)),
      can_combine,
      edit duties,
    )
    untried.retain(group => group != next)
    tried.push(next)
  }
}
