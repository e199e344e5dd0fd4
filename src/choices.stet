// A player may get through sixteen cues for a quartet in billions of ways. This factors those into
// one duty with sixteen choices, so that a cue adds to the search and doesn't multiply it.
part of pools

// Positions of groups. In a list of blocks, there's a walk between any two groups that are in
// different ones, so what a player takes from one block doesn't limit them in the rest.
type Block = List<Int>

fn factored(playable: [Int], groups: [PartGroup], work: Work) -> List<Choice> {
  var choices = List<Choice>()
  add_choice(playable, groups, work, edit choices)
  choices
}

// Adds the choice among these groups, after any new ones that its duties offer.
fn add_choice(among: [Int], groups: [PartGroup], work: Work, edit choices: List<Choice>) {
  var duties = List<Duty>()
  for blocks in ways_through(among, groups, work) {
    duties.push(duty_for(blocks, groups, work, edit choices))
  }

  choices.push(Choice { groups: among, duties })
}

fn duty_for(blocks: [Block], groups: [PartGroup], work: Work, edit choices: List<Choice>) -> Duty {
  var duty = Duty { groups: [] }
  for block in blocks {
    if block is [group] {
      duty.groups.push(group)
    } else if choices.find_where(choice => choice.groups == block) is some(known) {
      duty.offers.push(known)
    } else {
      add_choice(block, groups, work, edit choices)
      duty.offers.push(choices.size - 1)
    }
  }

  duty
}

// Every combination among these groups lies within one of these lists of blocks.
fn ways_through(among: [Int], groups: [PartGroup], work: Work) -> List<List<Block>> {
  partners = among.map(group => combinable_with(group, among, groups, work))
  pivot = partners.find_max_by(each => each.size) else return []
  var ways = List<List<Block>>()

  // Groups that have the same partners, such as the parts of one cue, are taken together.
  for positions in positions_by(partners) {
    (cue, rest) = (positions.map(at => among[at]), partners[positions[0]])

    // A combination of only the pivot's partners could take the pivot too.
    if rest.has(among[pivot]) { continue }
    if rest.is_empty() {
      for group in cue { ways.push([[group]]) }
    } else {
      ways.push([cue] + blocks_among(rest, groups, work))
    }
  }

  ways
}

// Splits these groups into as many blocks as the walks allow.
fn blocks_among(among: [Int], groups: [PartGroup], work: Work) -> List<Block> {
  var clashing = graph.UnionFind.new()
  for b in 0..among.size {
    for a in 0..b {
      if not can_combine(groups, work, among[a], among[b]) { _ = clashing.union(a, b) }
    }
  }

  positions_by(clashing.labels(among.size)).map(positions => positions.map(at => among[at]))
}
