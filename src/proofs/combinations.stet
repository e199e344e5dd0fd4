// What it means for choices to be complete: they have a duty for every combination that one player
// may cover, whether those are listed or factored.
part of choices

pub spec fn are_combinable(groups: [PartGroup], work: Work, a: Int, b: Int) -> Bool {
  0 <= a < groups.size
    and 0 <= b < groups.size
    and groups[a].size > 0
    and groups[b].size > 0
    and are_partners(work, groups[a][0], groups[b][0])
}

// One player may cover a part from each of the groups in `set`, as far as walks go.
pub spec fn is_combination(set: SpecSet<Int>, groups: [PartGroup], work: Work) -> Bool {
  every a: Int, b: Int {
    if set.has(a) and set.has(b) and a != b { are_combinable(groups, work, a, b) }
  }
}

pub spec fn is_part_of(set: SpecSet<Int>, listed: [Int]) -> Bool {
  every group: Int {
    if set.has(group) { listed.has(group) }
  }
}

// The duty has the group itself, or offers one of these choices that's about it.
pub spec fn reaches(duty: Duty, group: Int, choices: [Choice]) -> Bool {
  duty.groups.has(group)
    or any at in duty.offers { 0 <= at < choices.size and choices[at].groups.has(group) }
}

pub spec fn reaches_all(duty: Duty, set: SpecSet<Int>, choices: [Choice]) -> Bool {
  every group: Int {
    if set.has(group) { reaches(duty, group, choices) }
  }
}

// The choice has a duty for every combination of its groups, by way of those that are `earlier`.
spec fn has_every_duty(choice: Choice, earlier: [Choice], groups: [PartGroup], work: Work) -> Bool {
  every set: SpecSet<Int>, group: Int {
    if set.has(group) and is_combination(set, groups, work) and is_part_of(set, choice.groups) {
      any duty in choice.duties { reaches_all(duty, set, earlier) }
    }
  }
}

pub spec fn are_complete(choices: [Choice], groups: [PartGroup], work: Work) -> Bool {
  every at in 0..choices.size { has_every_duty(choices[at], choices[..at], groups, work) }
}

// The choices are complete, and the last is among the playable groups.
pub spec fn are_choices_among(
  choices: [Choice],
  playable: [Int],
  groups: [PartGroup],
  work: Work,
) -> Bool {
  choices.size > 0
    and choices[choices.size - 1].groups == playable
    and are_complete(choices, groups, work)
}

spec fn is_among(set: SpecSet<Int>, chosen: [Int], untried: [Int], tried: [Int]) -> Bool {
  every group: Int {
    if set.has(group) { chosen.has(group) or untried.has(group) or tried.has(group) }
  }
}

// A lone group has its duty from the start.
spec fn is_covered(set: SpecSet<Int>, listed: [Combination]) -> Bool {
  (every a: Int, b: Int {
    if set.has(a) and set.has(b) { a == b }
  }) or any combination in listed { is_part_of(set, combination) }
}

// A combination with none of the tried groups could take the pivot too, and is then covered.
proof fn pivot_covers(
  set: SpecSet<Int>,
  pivot: Int,
  chosen: [Int],
  untried: [Int],
  tried: [Int],
  groups: [PartGroup],
  work: Work,
  listed: [Combination],
) {
  require is_combination(set, groups, work), is_among(set, chosen, untried, tried), tried.has(pivot)
  require every group in chosen { are_combinable(groups, work, group, pivot) }
  require every group in untried { are_combinable(groups, work, pivot, group) }
  require every other: SpecSet<Int> {
    if is_combination(other, groups, work)
        and is_among(other, chosen, untried, tried)
        and (any group in tried { other.has(group) }) {
      is_covered(other, listed)
    }
  }

  claim is_covered(set, listed)

  if not any group in tried { set.has(group) } {
    spec wider = set.with_key(pivot)
    prove is_combination(wider, groups, work)
  }
}

spec fn is_in_block(group: Int, blocks: [Block]) -> Bool {
  any block in blocks { block.has(group) }
}

spec fn lies_within(set: SpecSet<Int>, blocks: [Block]) -> Bool {
  every group: Int {
    if set.has(group) { is_in_block(group, blocks) }
  }
}

// One of the ways has both the group and all of its partners.
spec fn has_way_for(group: Int, partners: [Int], ways: [List<Block>]) -> Bool {
  any blocks in ways {
    is_in_block(group, blocks) and every other in partners { is_in_block(other, blocks) }
  }
}

spec fn reaches_blocks(duty: Duty, blocks: [Block], choices: [Choice]) -> Bool {
  every block in blocks, group in block { reaches(duty, group, choices) }
}
