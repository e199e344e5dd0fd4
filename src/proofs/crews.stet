// What it means for a pool to be faithful to its work: its groups are of parts that really are
// alike, and its crews and duties leave out nobody, and nothing that anyone may do.
part of pools

pub spec fn is_faithful(pool: Pool, concert: Concert, work: Work) -> Bool {
  are_groups_of(pool.groups, concert, work)
    and has_kinds_below(pool, concert.kinds.size)
    and (every at in 0..concert.regulars.size {
      every group in pool.groups {
        if can_play_group(:regular(at), group, concert, work) {
          any crew in pool.crews {
            crew.members is :regulars(regulars)
              and regulars.has(at)
              and serves(crew, :regular(at), pool.groups, concert, work)
          }
        }
      }
    })
    and every at in 0..concert.kinds.size {
      every group in pool.groups {
        if can_play_group(:kind(at), group, concert, work) {
          any crew in pool.crews {
            crew.members == :extras(at) and serves(crew, :kind(at), pool.groups, concert, work)
          }
        }
      }
    }
}

pub spec fn can_play_group(who: Candidate, group: [Int], concert: Concert, work: Work) -> Bool {
  group.first() is some(first)
    and work.parts.get(first) is some(part)
    and rules.is_eligible(concert, work, who, part)
}

spec fn lists_playable(
  playable: [Int],
  who: Candidate,
  groups: [PartGroup],
  concert: Concert,
  work: Work,
) -> Bool {
  every at in 0..groups.size {
    if can_play_group(who, groups[at], concert, work) { playable.has(at) }
  }
}

// The crew has duties for whatever this candidate may cover.
pub spec fn serves(
  crew: Crew,
  who: Candidate,
  groups: [PartGroup],
  concert: Concert,
  work: Work,
) -> Bool {
  any playable: [Int] {
    lists_playable(playable, who, groups, concert, work)
      and are_choices_among(crew.choices, playable, groups, work)
  }
}
