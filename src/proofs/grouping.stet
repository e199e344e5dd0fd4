// What it means for parts to be alike, and why those with equal needs are.
part of part_groups

pub spec fn are_partners(work: Work, a: Int, b: Int) -> Bool {
  0 <= a < work.parts.size
    and 0 <= b < work.parts.size
    and a != b
    and rules.is_allowed_pair(work, a, b)
}

pub spec fn are_alike(concert: Concert, work: Work, a: Int, b: Int) -> Bool {
  0 <= a < work.parts.size
    and 0 <= b < work.parts.size
    and (every who: Candidate {
      rules.is_eligible(concert, work, who, work.parts[a])
        == rules.is_eligible(concert, work, who, work.parts[b])
    })
    and every other in 0..work.parts.size {
      are_partners(work, a, other) == are_partners(work, b, other)
    }
}

// Each group's parts are alike, and no part is listed twice.
pub spec fn are_groups_of(groups: [PartGroup], concert: Concert, work: Work) -> Bool {
  (every group in groups {
    group.size > 0
      and group.all_distinct(part => part)
      and every part in group { are_alike(concert, work, group[0], part) }
  })
    and every b in 0..groups.size {
      every a in 0..b {
        every part in groups[a] { not groups[b].has(part) }
      }
    }
}

spec fn describes(needs: Needs, work: Work, at: Int) -> Bool {
  work.parts.get(at) is some(part)
    and (every instrument: Text {
      needs.instruments.has(instrument) == part.instruments.has(instrument)
    })
    and (if part.is_principal {
      needs.section_to_lead == part.section
    } else {
      needs.section_to_lead is none
    })
    and every other: Int {
      needs.can_share_with.has(other) == are_partners(work, at, other)
    }
}

spec fn describes_all(needs: [Needs], work: Work) -> Bool {
  needs.size == work.parts.size and every at in 0..needs.size { describes(needs[at], work, at) }
}

proof fn equal_needs_are_alike(needs: Needs, concert: Concert, work: Work, a: Int, b: Int) {
  require describes(needs, work, a), describes(needs, work, b)
  require work.parts[a].seated == work.parts[b].seated
  require every at, regular in concert.regulars {
    if regular.sits is not none {
      rules.is_eligible(concert, work, :regular(at), work.parts[a])
        == rules.is_eligible(concert, work, :regular(at), work.parts[b])
    }
  }

  claim are_alike(concert, work, a, b)
}
