import ./helpers { concert_of, two_trios }
import ./leaders { pool_led_by }

fn hires_for(text: Str, available: [Int]) -> List<Int> {
  concert = concert_of(text)
  by_work = List.filled_by(concert.works.size, at => pools.pools_of(concert, at))
  fewest_hires(by_work.join([]), available)
}

const reeds = """
  extra Flute: fl
  extra Oboe: ob
  extra Both: fl, ob
  work One: 2.0.0.0
  work Two: 0.3.0.0
  """

test "one extra serves several works" {
  expect hires_for(reeds, [9, 9, 9]).sum() == 3
  expect hires_for(reeds, [9, 9, 1]) == [1, 2, 1]
}

test "the extra who covers the most works isn't always worth hiring" {
  concert = """
    extra Widest: fl, ob, hn, tpt
    extra Woodwind: fl, ob, cl
    extra Brass: hn, tpt, tbn
    work A: 1.0.0.0
    work B: 0.1.0.0
    work C: 0.0.1.0
    work D: 0 - 1.0.0.0
    work E: 0 - 0.1.0.0
    work F: 0 - 0.0.1.0
    """

  expect hires_for(concert, [9, 9, 9]) == [0, 1, 1]
}

test "half an extra can't be hired" {
  concert = """
    extra A: fl, ob
    extra B: ob, cl
    extra C: cl, fl
    work A: 5.0.0.0
    work B: 0.5.0.0
    work C: 0.0.5.0
    """

  expect hires_for(concert, [9, 9, 9]).sum() == 8
}

expect hires_for(two_trios, [9]) == [1]

test "a plainer kind is hired wherever it would do and is available" {
  concert = concert_of("""
    extra Star: fl, picc; leads fl
    extra Doubler: fl, picc
    extra Plain: fl
    work W: 4p[4/picc].0.0.0
    """)

  (plain_available, expected) = each((9, [1, 1, 2]), (1, [1, 2, 1]))
  var hires: List<Int> = [4, 0, 0]
  prefer_plainer(edit hires, concert.kinds, pools.pools_of(concert, 0), [9, 9, plain_available])
  expect hires == expected
}

test "a pool that shows no shortage still shares its extra with other works" {
  others = "extra Tuba: tuba\nextra Both: tuba, ob\nwork Solo: 0 - 0.0.0.1"
  expect hires_for("{two_trios}\n{others}", [9, 9, 9]) == [0, 0, 1]
}

test "hires are exchanged to suit a leader, but never for more, or for any that aren't available" {
  concert = concert_of("""
    musician Ana: fl, picc; leads fl
    musician Ben: fl; leads fl
    extra Flute: fl
    extra Piccolo: picc
    extra Doubler: fl, picc
    extra Oboe: ob
    work Encore: 2p[2=picc].0.0.0
    work Symphony: 3.2.0.0
    """)

  all_pools = pools.pools_of(concert, 0) + pools.pools_of(concert, 1)
  led = pool_led_by(all_pools[0], pools.Leader { regular: 0, part: 0 }, concert.works[0])
  doublers = each(0, 1)
  var lessons: Lessons = Map()
  others = exchange([1, 0, 0, 2], led, all_pools, [9, 9, doublers, 9], edit lessons)
  if doublers == 0 { expect others is none } else { expect others is some([0, 0, 1, 2]) }
}
