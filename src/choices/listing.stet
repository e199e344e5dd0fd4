// Lists every combination that one player may cover, in a single choice.
part of choices

// Returns a single choice, unless there are more than `most` combinations.
fn list_up_to(most: Int, playable: [Int], groups: [PartGroup], work: Work) -> List<Choice>? {
  claim if result is some(choices) { are_choices_among(choices, playable, groups, work) }

  var listed = List<Combination>()
  if not add_combinations([], playable, [], groups, work, most, edit listed) { return none }
  [listing(playable, listed)]
}

// Lists each playable group alone, and then the combinations that nothing can be added to. A
// smaller combination needs no duty of its own, since a player can always leave a part out.
pub fn listing(playable: [Int], combinations: [Combination]) -> Choice {
  alone = playable.map(group => Duty { groups: [group] })
  Choice { groups: playable, duties: alone + combinations.map(groups => Duty { groups }) }
}

// The Bron-Kerbosch algorithm for maximal cliques. Every group in `untried` and `tried` can join
// `chosen`, and the combinations with those in `tried` have been added already. It stops, and
// returns false, once it has listed more than `most`.
fn add_combinations(
  chosen: [Int],
  take untried: List<Int>,
  take tried: List<Int>,
  groups: [PartGroup],
  work: Work,
  most: Int,
  edit listed: List<Combination>,
) -> Bool {
  proved require every a in chosen {
    every b: Int {
      if untried.has(b) or tried.has(b) { are_combinable(groups, work, a, b) }
    }
  }

  proved require every set: SpecSet<Int> {
    if is_combination(set, groups, work)
        and is_among(set, chosen, untried, tried)
        and (any group in tried { set.has(group) }) {
      is_covered(set, listed)
    }
  }

  claim every combination in old listed { listed.has(combination) }
  claim every set: SpecSet<Int> {
    if result
        and is_combination(set, groups, work)
        and is_among(set, chosen, old untried, old tried) {
      is_covered(set, listed)
    }
  }

  joinable = untried + tried
  pivot = joinable.max_by(a => untried.count(b => can_combine(groups, work, a, b))) else {
    if chosen.size > 1 { listed.push(chosen) }
    return listed.size <= most
  }

  // A combination without any of these could still take the pivot.
  branches = untried.filter(group => not can_combine(groups, work, pivot, group))
  for at, next in branches {
    invariant every combination in old listed { listed.has(combination) }
    invariant every group: Int {
      joinable.has(group) == (untried.has(group) or tried.has(group))
    }

    invariant every group in untried {
      are_combinable(groups, work, pivot, group) or branches[at..].has(group)
    }

    invariant every set: SpecSet<Int> {
      if is_combination(set, groups, work)
          and is_among(set, chosen, untried, tried)
          and (any group in tried { set.has(group) }) {
        is_covered(set, listed)
      }
    }

    longer = chosen + [next]
    still_untried = combinable_with(next, untried, groups, work)
    still_tried = combinable_with(next, tried, groups, work)
    prove every set: SpecSet<Int> {
      if is_combination(set, groups, work)
          and is_among(set, chosen, untried, tried)
          and set.has(next) {
        is_among(set, longer, still_untried, still_tried)
      }
    }

    if not add_combinations(longer, still_untried, still_tried, groups, work, most, edit listed) {
      return false
    }

    untried.retain(group => group != next)
    tried.push(next)
  }

  prove tried.has(pivot)
  prove every set: SpecSet<Int> {
    if is_combination(set, groups, work) and is_among(set, chosen, untried, tried) {
      is_covered(set, listed)
    }
  } by {
    pivot_covers(set, pivot, chosen, untried, tried, groups, work, listed)
  }

  true
}
