// Splits a work into pools, which are sets of parts that compete for the same players, such as the
// flutes or the horns. Players who can play the same groups of parts make one crew, so that the
// search counts them and never tries them in another order.
part proofs/crews

import graph
import ./choices { Choice, Factoring, are_choices_among, choices_among }
import ./concert { Candidate, Concert, Work }
import ./part_groups { PartGroup, alike_among, are_groups_of, group_parts, needs_in }
import ./positions { positions_by }
import ./rules

pub type Members = regulars(List<Int>) | extras(kind: Int)

// Players who can take the same duties.
pub data Crew {
  members: Members,
  choices: List<Choice>,     // Each offers only earlier ones, and a member starts with the last.
  is_leading: Bool = false,  // They're among the pool's leaders, so any duty is a walk for them.
}

pub fn Crew.start(self) -> Int { @choices.size - 1 }

pub fn Crew.playable_groups(self) -> List<Int> { @choices[@start()].groups }

pub data Pool {
  work: Int,
  groups: List<PartGroup>,
  crews: List<Crew>,
  // Sets of two or more groups, by position, that would be one if everyone could sit anywhere.
  alike: List<List<Int>> = [],
  leaders: List<Leader> = [],  // Their chairs are no longer in the groups.
}

// By position: this regular has been given this principal chair.
pub data Leader { regular: Size, part: Size }

pub fn Pool.group_of(self, part: Int) -> Size {
  @groups.find_where(group => group.has(part)) else panic("the part is in the pool")
}

pub fn Pool.crew_of(self, regular: Int) -> Size {
  @crews.find_where(crew => crew.members is :regulars(regulars) and regulars.has(regular))
    else panic("the regular is in the pool")
}

pub fn Pool.kinds(self) -> List<Int> {
  claim every crew in @crews {
    if crew.members is :extras(kind) { result.has(kind) }
  }

  claim every kind in result {
    any crew in @crews { crew.members == :extras(kind) }
  }

  @crews.filter_map(crew => if crew.members is :extras(kind) { kind } else { none })
}

// Every kind that could serve the pool is among the first `count`.
pub spec fn has_kinds_below(pool: Pool, count: Int) -> Bool {
  every crew in pool.crews {
    if crew.members is :extras(kind) { 0 <= kind < count }
  }
}

// Each part of the work is in one of its pools, and each player is in at most one.
pub fn pools_of(concert: Concert, work_at: Size, factoring: Factoring = :if_shorter) -> List<Pool> {
  require work_at < concert.works.size
  claim every pool in result { is_faithful(pool, concert, concert.works[work_at]) }

  work = concert.works[work_at]
  needs = needs_in(work)
  groups = group_parts(concert, work, needs)
  var linked = graph.UnionFind.new()
  for at in 0..concert.regulars.size {
    link(edit linked, playable_by(:regular(at), groups, concert, work))
  }

  for at in 0..concert.kinds.size {
    link(edit linked, playable_by(:kind(at), groups, concert, work))
  }

  var pools = List<Pool>()
  for positions in positions_by(linked.labels(groups.size)) {
    rivals = positions.map(at => groups[at])
    pools.push(pool_of(concert, work_at, rivals, alike_among(rivals, needs, work), factoring))
  }

  pools
}

fn link(edit linked: graph.UnionFind, groups: [Int]) {
  for group in groups { _ = linked.union(groups[0], group) }
}

fn pool_of(
  concert: Concert,
  work_at: Size,
  take groups: List<PartGroup>,
  take alike: List<List<Int>>,
  factoring: Factoring,
) -> Pool {
  require work_at < concert.works.size
  proved require are_groups_of(groups, concert, concert.works[work_at])
  claim is_faithful(result, concert, concert.works[work_at])

  work = concert.works[work_at]
  candidates = group_players(concert, groups, work)
  var crews = List<Crew>()
  for at, (members, playable) in candidates {
    invariant crews.size == at
    invariant every done in 0..at {
      crews[done].members == candidates[done].0
        and are_choices_among(crews[done].choices, candidates[done].1, groups, work)
    }

    crews.push(Crew { members, choices: choices_among(playable, groups, work, factoring) })
  }

  Pool { work: work_at, groups, crews, alike }
}

// Pairs players with the positions of the groups that they can play, if there are any.
fn group_players(concert: Concert, groups: [PartGroup], work: Work) -> List<(Members, List<Int>)> {
  claim every at in 0..concert.regulars.size {
    every group in 0..groups.size {
      if can_play_group(:regular(at), groups[group], concert, work) {
        any candidate in result {
          candidate.0 is :regulars(regulars)
            and regulars.has(at)
            and lists_playable(candidate.1, :regular(at), groups, concert, work)
        }
      }
    }
  }

  claim every at in 0..concert.kinds.size {
    every group in 0..groups.size {
      if can_play_group(:kind(at), groups[group], concert, work) {
        any candidate in result {
          candidate.0 == :extras(at)
            and lists_playable(candidate.1, :kind(at), groups, concert, work)
        }
      }
    }
  }

  claim every candidate in result {
    if candidate.0 is :extras(kind) { 0 <= kind < concert.kinds.size }
  }

  by_regular =
    List.filled_by(concert.regulars.size, at => playable_by(:regular(at), groups, concert, work))
  var candidates =
    positions_by(by_regular).map(alike => (Members.regulars(alike), by_regular[alike[0]]))
  candidates += List.filled_by(concert.kinds.size, at => {
    (Members.extras(at), playable_by(:kind(at), groups, concert, work))
  })

  candidates.retain(((_, playable)) => not playable.is_empty())
  candidates
}

fn playable_by(who: Candidate, groups: [PartGroup], concert: Concert, work: Work) -> List<Int> {
  claim lists_playable(result, who, groups, concert, work)

  var playable = List<Int>()
  for at, group in groups {
    if rules.can_take(concert, work, who, work.parts[group[0]]) { playable.push(at) }
  }

  playable
}
