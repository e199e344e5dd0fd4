import ./concert { ExtraKind, Musician }

fn flute(chair: Int) -> Part { Part { section: "flute", chair, instruments: ["flute"] } }

// Flute 1 is a principal chair, flute 2 doubles piccolo, and flute 3 is offstage.
fn flute_trio(walks: [(Int, Int)]) -> Concert {
  parts: List<Part> = [
    Part { ..flute(1), is_principal: true },
    Part { ..flute(2), instruments: ["flute", "piccolo"] },
    Part { ..flute(3), is_offstage: true },
  ]

  doubler = Skills { plays: ["flute", "piccolo"] }
  Concert {
    regulars: [
      Musician { name: "Ana", skills: Skills { ..doubler, leads: ["flute"] } },
      Musician { name: "Ben", skills: Skills { ..doubler, leads: ["oboe"] } },
      Musician { name: "Cy", skills: Skills { plays: ["flute"] } },
    ],
    kinds: [ExtraKind { name: "Doubler", skills: doubler, limit: 1 }],
    works: [Work { title: "Trio", parts, walks: Set.of(walks) }],
  }
}

const ana = Player.regular(0)
const ben = Player.regular(1)
const cy = Player.regular(2)

fn allows(assignment: List<Player>, hires: List<Size> = [], walks: List<(Int, Int)> = []) -> Bool {
  accepts(flute_trio(walks), Plan { hires, assignments: [assignment] })
}

test "every part needs someone who plays all of its instruments" {
  expect allows([ana, ben, cy])
  expect not allows([ana, cy, ben])
  expect not allows([ana, ben])
}

test "approval to lead another section isn't enough" { expect not allows([ben, ana, cy]) }

test "two parts need a walk between those two, and one must be offstage" {
  expect allows([ana, ben, ben], walks: each([(1, 2)], [(2, 1)]))
  expect not allows([ana, ben, ben])
  expect not allows([ana, ben, ben], walks: [(0, 2)])
  expect not allows([ana, ana, cy], walks: [(0, 1)])
  expect not allows([ana, ana, ana], walks: [(0, 2), (1, 2)])
}

test "an extra has to be hired, and available" {
  expect allows([ana, :extra(0), cy], hires: [0])
  expect not allows([ana, :extra(0), cy])
  expect not allows([ana, :extra(0), :extra(1)], hires: [0, 0])
}
