// Works out what one player may cover in a work, as choices among duties. A few combinations of
// parts are listed in one choice, and many are factored into several. forms.stet has all that the
// rest of the program does differently for those.
part choices/factoring, choices/listing, proofs/combinations

import graph
import ./concert { Work }
import ./part_groups { PartGroup, are_partners }
import ./positions { positions_by }
import ./rules

// Positions in the pool, of groups from each of which one player may cover a part.
pub type Combination = List<Int>

// One player may cover these groups, and take a further duty from each of the choices that this one
// offers. Those are positions among their crew's choices.
pub data Duty { groups: Combination, offers: List<Int> = [] }

// What one player may do among these groups, such as the parts of one cue.
pub data Choice { groups: List<Int>, duties: List<Duty> }

// Whether a crew's combinations are factored into several choices, or listed in one. The hires are
// as few either way, and only tests ask for `always`.
pub type Factoring = if_shorter | always

// So few combinations are quick to search, however they're written.
const few_combinations = 256

pub fn choices_among(
  playable: [Int],
  groups: [PartGroup],
  work: Work,
  factoring: Factoring,
) -> List<Choice> {
  claim are_choices_among(result, playable, groups, work)

  if factoring is :always { return factored(playable, groups, work) }
  if list_up_to(few_combinations, playable, groups, work) is some(listed) { return listed }

  // The search has a row for each choice or group, and a column for each duty. Where the walks have
  // no pattern, there are so many choices that a long list is still smaller.
  choices = factored(playable, groups, work)
  cells = choices.size * choices.sum(choice => choice.duties.size)
  list_up_to(cells / playable.size, playable, groups, work) else choices
}

pub fn combinable_with(group: Int, others: [Int], groups: [PartGroup], work: Work) -> List<Int> {
  claim every other: Int {
    result.has(other) == (others.has(other) and are_combinable(groups, work, group, other))
  }

  others.filter(other => can_combine(groups, work, group, other))
}

fn can_combine(groups: [PartGroup], work: Work, a: Int, b: Int) -> Bool {
  claim result == are_combinable(groups, work, a, b)

  groups[a][0] != groups[b][0] and rules.can_share(work, groups[a][0], groups[b][0])
}
