import ./helpers { concert_of, two_trios }

fn hires_for(text: Str, available: [Int]) -> List<Int> {
  concert = concert_of(text)
  by_work = List.filled_by(concert.works.size, at => pools.pools_of(concert, at))
  fewest_hires(by_work.join([]), available)
}

const reeds = """
  extra Flute: fl
  extra Oboe: ob
  extra Both: fl, ob
  work One: 2.0.0.0
  work Two: 0.3.0.0
  """

test "one extra serves several works" {
  expect hires_for(reeds, [9, 9, 9]).sum() == 3
  expect hires_for(reeds, [9, 9, 1]) == [1, 2, 1]
}

test "the extra who covers the most works isn't always worth hiring" {
  concert = """
    extra Widest: fl, ob, hn, tpt
    extra Woodwind: fl, ob, cl
    extra Brass: hn, tpt, tbn
    work A: 1.0.0.0
    work B: 0.1.0.0
    work C: 0.0.1.0
    work D: 0 - 1.0.0.0
    work E: 0 - 0.1.0.0
    work F: 0 - 0.0.1.0
    """

  expect hires_for(concert, [9, 9, 9]) == [0, 1, 1]
}

test "half an extra can't be hired" {
  concert = """
    extra A: fl, ob
    extra B: ob, cl
    extra C: cl, fl
    work A: 5.0.0.0
    work B: 0.5.0.0
    work C: 0.0.5.0
    """

  expect hires_for(concert, [9, 9, 9]).sum() == 8
}

expect hires_for(two_trios, [9]) == [1]

test "a plainer kind is hired wherever it would do and is available" {
  concert = concert_of("""
    extra Star: fl, picc; leads fl
    extra Doubler: fl, picc
    extra Plain: fl
    work W: 4p[4/picc].0.0.0
    """)

  (plain_available, expected) = each((9, [1, 1, 2]), (1, [1, 2, 1]))
  var hires: List<Int> = [4, 0, 0]
  prefer_plainer(edit hires, concert.kinds, pools.pools_of(concert, 0), [9, 9, plain_available])
  expect hires == expected
}

test "a pool that shows no shortage still shares its extra with other works" {
  others = "extra Tuba: tuba\nextra Both: tuba, ob\nwork Solo: 0 - 0.0.0.1"
  expect hires_for("{two_trios}\n{others}", [9, 9, 9]) == [0, 0, 1]
}
