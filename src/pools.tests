import ./choices { listing }
import ./helpers { concert_of }

test "sections are apart unless a player links them, and what's alike is grouped" {
  concert = concert_of("""
    musician A: fl; leads fl
    musician B: fl
    musician C: fl, picc
    musician D: tuba
    extra Reeds: ob, cl
    work W: 3p.1.1.1
    """)

  expect pools_of(concert, 0) == [
    Pool {
      work: 0,
      groups: [[0], [1, 2]],
      crews: [
        Crew { members: :regulars([0]), choices: [listing([0, 1], [])] },
        Crew { members: :regulars([1, 2]), choices: [listing([1], [])] },
      ],
    },
    Pool {
      work: 0,
      groups: [[3], [4]],
      crews: [Crew { members: :extras(0), choices: [listing([0, 1], [])] }],
    },
    Pool { work: 0, groups: [[5]], crews: [] },
  ]
}

test "the violin sections are only kept apart for someone who could play in just one" {
  (line, expected) = each(
    ("vn; sits first-violin", 2),
    ("vn; sits first-violin, second-violin", 1),
    ("vn; sits first-violin\naway B", 1),
    ("va; sits first-violin", 1),
  )

  concert = concert_of("musician A: vn\nmusician B: {line}\nwork W: 0 - 0 - 2.2.0.0.0")
  expect pools_of(concert, 0)[0].groups.size == expected
}
