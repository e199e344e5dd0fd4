// Groups the parts of a work that are alike, so that the search counts them and never tries them in
// another order.
part proofs/grouping

import ./concert { Candidate, Concert, Work }
import ./positions { positions_by }
import ./rules

// Positions in the work, of parts that anyone could swap with each other. Nobody may cover two.
pub type PartGroup = List<Int>

// All that decides who is qualified for a part, and what else they may play.
pub type Needs { instruments: List<Text>, section_to_lead: Text?, can_share_with: List<Int> }

pub fn needs_in(work: Work) -> List<Needs> {
  claim describes_all(result, work)

  partners = partners_in(work)
  var needs = List<Needs>()
  for at, part in work.parts {
    invariant needs.size == at and every done in 0..at { describes(needs[done], work, done) }

    needs.push(Needs {
      instruments: part.instruments.sorted(),
      section_to_lead: if part.is_principal { part.section } else { none },
      can_share_with: partners[at].keys().sorted(),
    })
  }

  needs
}

// Parts with the same needs are only kept apart where the manager's lines change who may take them.
// So the two violin sections are one group, unless some violinist sits in just one.
pub fn group_parts(concert: Concert, work: Work, needs: [Needs]) -> List<PartGroup> {
  proved require describes_all(needs, work)
  claim are_groups_of(result, concert, work)

  confined = List
    .filled_by(concert.regulars.size, at => at)
    .filter(at => concert.regulars[at].sits is not none)
  keys = List.filled_by(needs.size, at => {
    part = work.parts[at]
    (
      needs[at],
      part.seated,
      confined.filter(who => rules.can_take(concert, work, :regular(who), part)),
    )
  })

  groups = positions_by(keys)
  prove every group in groups {
    every part in group { are_alike(concert, work, group[0], part) }
  } by {
    equal_needs_are_alike(needs[part], concert, work, group[0], part)
  }

  groups
}

// A seated part is left out, since nobody can move into it or out of it.
pub fn alike_among(groups: [PartGroup], needs: [Needs], work: Work) -> List<List<Int>> {
  keys = groups.map(group => (needs[group[0]], work.parts[group[0]].seated))
  positions_by(keys).filter(set => set.size > 1)
}

// For each part, the others that its player may also cover.
fn partners_in(work: Work) -> List<Set<Int>> {
  claim result.size == work.parts.size
  claim every a in 0..result.size {
    every b: Int { result[a].has(b) == are_partners(work, a, b) }
  }

  var partners = List.filled(work.parts.size, Set<Int>())
  walks = work.walks.keys()
  for at, (a, b) in walks {
    invariant every x in 0..partners.size {
      every y: Int {
        partners[x].has(y)
          == (are_partners(work, x, y) and (walks[..at].has((x, y)) or walks[..at].has((y, x))))
      }
    }

    if a != b and rules.can_share(work, a, b) {
      partners[a].add(b)
      partners[b].add(a)
    }
  }

  partners
}
