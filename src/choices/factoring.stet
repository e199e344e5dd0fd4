// A player may get through sixteen cues for a quartet in billions of ways. This factors those into
// one duty with sixteen choices, so that a cue adds to the search and doesn't multiply it.
part of choices

// Positions of groups. In a list of blocks, there's a walk between any two groups that are in
// different ones, so what a player takes from one block doesn't limit them in the rest.
type Block = List<Int>

pub fn factored(playable: [Int], groups: [PartGroup], work: Work) -> List<Choice> {
  claim are_choices_among(result, playable, groups, work)

  var choices = List<Choice>()
  add_choice(playable, groups, work, edit choices)
  choices
}

// Adds the choice among these groups, after any new ones that its duties offer.
fn add_choice(among: [Int], groups: [PartGroup], work: Work, edit choices: List<Choice>) {
  proved require are_complete(choices, groups, work)
  claim (old choices).is_prefix_of(choices) and are_choices_among(choices, among, groups, work)

  ways = ways_through(among, groups, work)
  var duties = List<Duty>()
  for at, blocks in ways {
    invariant duties.size == at
      and every done in 0..at { reaches_blocks(duties[done], ways[done], choices) }

    duties.push(duty_for(blocks, groups, work, edit choices))
  }

  choice = Choice { groups: among, duties }
  prove has_every_duty(choice, choices, groups, work)
  choices.push(choice)
}

fn duty_for(blocks: [Block], groups: [PartGroup], work: Work, edit choices: List<Choice>) -> Duty {
  proved require are_complete(choices, groups, work)
  claim (old choices).is_prefix_of(choices) and are_complete(choices, groups, work)
  claim reaches_blocks(result, blocks, choices)

  var duty = Duty { groups: [] }
  for block in blocks {
    if block is [group] {
      duty.groups.push(group)
    } else if choices.find_where(choice => choice.groups == block) is some(known) {
      duty.offers.push(known)
    } else {
      add_choice(block, groups, work, edit choices)
      duty.offers.push(choices.size - 1)
    }
  }

  duty
}

// Returns lists of blocks, such that any combination among these groups lies within one.
fn ways_through(among: [Int], groups: [PartGroup], work: Work) -> List<List<Block>> {
  claim every set: SpecSet<Int>, group: Int {
    if set.has(group) and is_combination(set, groups, work) and is_part_of(set, among) {
      any blocks in result { lies_within(set, blocks) }
    }
  }

  partners = among.map(group => combinable_with(group, among, groups, work))
  pivot = partners.find_max_by(each => each.size) else return []
  var ways = List<List<Block>>()

  // Groups that have the same partners, such as the parts of one cue, are taken together.
  cues = positions_by(partners)
  for nth, positions in cues {
    invariant every done in cues[..nth], at in done {
      partners[at].has(among[pivot]) or has_way_for(among[at], partners[at], ways)
    }

    (cue, rest) = (positions.map(at => among[at]), partners[positions[0]])

    // A combination of only the pivot's partners could take the pivot too.
    if rest.has(among[pivot]) { continue }
    if rest.is_empty() {
      for group in cue { ways.push([[group]]) }
    } else {
      ways.push([cue] + blocks_among(rest, groups, work))
    }
  }

  prove every set: SpecSet<Int> {
    if is_combination(set, groups, work) and is_part_of(set, among) {
      any blocks in ways { lies_within(set, blocks) }
    }
  } by {
    // Take the way for one of its groups that clashes with the pivot, or else the pivot's own.
    spec clash = among.find_where(
      group => set.has(group) and not are_combinable(groups, work, group, among[pivot])
    )
    spec at = clash else pivot
    prove has_way_for(among[at], partners[at], ways)
    prove every group: Int {
      if set.has(group) { group == among[at] or partners[at].has(group) }
    }
  }

  ways
}

// Splits these groups into as many blocks as the walks allow.
fn blocks_among(among: [Int], groups: [PartGroup], work: Work) -> List<Block> {
  claim every group in among { is_in_block(group, result) }

  var clashing = graph.UnionFind.new()
  for b in 0..among.size {
    for a in 0..b {
      if not can_combine(groups, work, among[a], among[b]) { _ = clashing.union(a, b) }
    }
  }

  positions_by(clashing.labels(among.size)).map(positions => positions.map(at => among[at]))
}
