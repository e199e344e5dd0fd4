// Why the families can be solved apart: any hires that would do for the whole concert split into
// shares, each of which would do for its family.
part of hiring

spec fn is_linked(linked: graph.UnionFind, pool: Pool) -> Bool {
  every a in pool.crews {
    every b in pool.crews {
      if a.members is :extras(first) and b.members is :extras(second) {
        linked.smallest_in_set(first) == linked.smallest_in_set(second)
      }
    }
  }
}

spec fn is_in_family(pool: Pool, label: Int, family_of: [Size]) -> Bool {
  every crew in pool.crews {
    if crew.members is :extras(kind) and has_kinds_below(pool, family_of.size) {
      family_of[kind] == label
    }
  }
}

// The hires from one family, with none of any other kind.
spec fn share_of(label: Int, hires: [Int], family_of: [Size]) -> [Int] {
  claim result.size == hires.size
  claim every kind in 0..hires.size {
    result[kind] == if family_of.get(kind) == label { hires[kind] } else { 0 }
  }

  last = hires.last() else return []
  share_of(label, hires[..hires.size - 1], family_of)
    + [if family_of.get(hires.size - 1) == label { last } else { 0 }]
}

// The number of hires from the families with lower labels.
spec fn total_before(label: Int, hires: [Int], family_of: [Size]) -> Int {
  claim if label == 0 { result == 0 }

  last = hires.last() else return 0
  is_before = family_of.get(hires.size - 1) is some(family) and family < label
  total_before(label, hires[..hires.size - 1], family_of) + if is_before { last } else { 0 }
}

proof fn share_is_enough(pool: Pool, label: Int, hires: [Int], family_of: [Size]) {
  require hires.size == family_of.size, has_kinds_below(pool, hires.size)
  require is_in_family(pool, label, family_of), is_enough(pool, hires)
  claim is_enough(pool, share_of(label, hires, family_of))
}
