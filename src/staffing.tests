import ./helpers { concert_of, two_trios }

fn only_pool(text: Str) -> Pool {
  found = pools.pools_of(concert_of(text), 0)
  expect found.size == 1
  found[0]
}

test "a shortage names just the parts that lack players, and the kinds that could help" {
  pool = only_pool("""
    musician A: fl, picc
    musician B: fl
    musician C: fl
    extra Flute: fl
    extra Piccolo: picc
    work W: 4[3-4=picc].0.0.0
    """)

  expect not can_staff(pool, [5, 0]) and can_staff(pool, [0, 1])
  expect find_shortage(pool, [0, 1]) is none
  expect find_shortage(pool, [5, 0]) == Shortage {
    groups: [1],
    requirement: Row { terms: [Term { variable: 1, coefficient: 1 }], least: 1 },
  }
}

test "a walk is only used if it's needed" {
  pool = only_pool("""
    musician A: hn
    extra Horn: hn
    work W: 0 - 2[2 off].0.0.0
    walk hn 2 with hn 1
    """)

  expect share_out(pool, [0]) is some([[[_, _]], []])
  expect share_out(pool, [1]) is some([[[_]], [[_]]])
}

test "a pool may be impossible with no shortage to show for it" {
  pool = only_pool(two_trios)
  expect not can_staff(pool, [0]) and can_staff(pool, [1])
  expect find_shortage(pool, [0]) is none
}
