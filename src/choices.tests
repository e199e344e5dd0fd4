import random
import ./drawn { Scale, drawn_text }
import ./forms { form_of }
import ./helpers { concert_of }
import ./pools { pools_of }

fn horn_duties(walks: Str) -> List<Combination> {
  concert = concert_of("musician A: hn\nwork W: 0 - 3[2-3 off].0.0.0\n{walks}")
  pools_of(concert, 0)[0].crews[0].choices[0].duties.map(duty => duty.groups.sorted()).sorted()
}

test "a duty has three parts only if there's a walk between every two" {
  chain = "walk hn 1 with hn 2\nwalk hn 2 with hn 3"
  expect horn_duties("") == [[0]]
  expect horn_duties(chain) == [[0], [0, 1], [1]]  // Horns 1 and 3 are one group.
  expect horn_duties("{chain}\nwalk hn 1 with hn 3") == [[0], [0, 1, 2], [1], [2]]
}

test "cues with time between them are factored into a choice for each" {
  concert = concert_of("""
    musician A: tpt, crt
    work W: 0 - 0.5[1 off, 2=crt off, 3 off, 4=crt off, 5 off].0.0
    walk tpt 3-4 with tpt 1-2
    walk tpt 5 with tpt 1-4
    """)

  expect pools_of(concert, 0, :always)[0].crews[0].choices == [
    Choice { groups: [0, 1], duties: [Duty { groups: [0] }, Duty { groups: [1] }] },
    Choice { groups: [2, 3], duties: [Duty { groups: [2] }, Duty { groups: [3] }] },
    Choice { groups: [0, 1, 2, 3, 4], duties: [Duty { groups: [4], offers: [0, 1] }] },
  ]

  // There are only four combinations, so a list will do.
  expect form_of(pools_of(concert, 0)[0]) is :listed
}

test "the drawn concerts with cues often have a factored crew" {
  scale = each(Scale.cued, Scale.cued_managed)
  var with_choices = 0
  for seed in 0..200 {
    concert = concert_of(drawn_text(u32(seed), scale))
    with_choices += Int(pools_of(concert, 0, :always).any(pool => form_of(pool) is :factored))
  }

  expect with_choices > 60
}

test "combinations are still listed where the walks have no pattern" {
  var rng = random.new(1), text = "musician A: hn\nwork W: 0 - 30[1-30 off].0.0.0"
  for b in 1..=30 {
    for a in 1..b {
      if rng.below(4) > 0 { text += "\nwalk hn {a} with hn {b}" }
    }
  }

  pool = pools_of(concert_of(text), 0)[0]
  expect form_of(pool) is :listed and pool.crews[0].choices[0].duties.size > 30 + few_combinations
}
