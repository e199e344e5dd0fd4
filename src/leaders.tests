import random { Rng }
import ./choices { listing }
import ./drawn { Scale, draw_concert }
import ./helpers { concert_of }
import ./model { all_chairs, fewest_by_model, has_walk, may_take }
import ./preferences { broken_rule }
import ./printed { printed_plan }
import ./records { Chair, DrawnConcert, Kind, Marks, Person, Piece, Walk }

// The line for the first part of the first work.
fn first_line(text: Str) -> Text {
  concert = concert_of(text)
  work = concert.works[0]
  line = line_for(concert, work, 0, seats_in(concert, work))
  line.map(who => concert.regulars[who].name).join(" ")
}

test "only those who may take the part are in line" {
  expect first_line("""
    musician Away: fl, picc; leads fl
    musician Resting: fl, picc; leads fl
    musician Plain: fl; leads fl
    musician Ana: fl, picc; leads fl
    musician Oboist: fl, picc, ob; leads ob
    musician Ben: fl, picc; leads fl; sits fl
    away Away
    work W: 1p[1/picc].0.0.0
    rest Resting
    """)
    == "Ana Ben"
}

test "someone with seats comes last, and only if they may walk from all of them" {
  (walks, expected) = each(("2", "Cy"), ("2-3", "Cy Al"), ("3-4", "Cy Bo"), ("2-4", "Cy Al Bo"))
  expect first_line("""
    musician Al: hn; leads hn
    musician Bo: hn; leads hn
    musician Cy: hn; leads hn
    work W: 0 - 4p[2-4 off].0.0.0
    seat hn 2: Al
    seat hn 3: Al
    seat hn 4: Bo
    walk hn 2 with hn 3
    walk hn 1 with hn {walks}
    """)
    == expected
}

test "a leader takes their chair out of the pool, and stays only for parts that they may walk to" {
  concert = concert_of("""
    musician A: hn; leads hn
    musician B: hn; leads hn
    musician C: hn; leads hn
    work W: 0 - 5[1-3p, 4-5 off].0.0.0
    walk hn 1-2 with hn 4-5
    walk hn 4 with hn 5
    """)

  leaders = List.filled_by(3, at => Leader { regular: at, part: at })
  var pool = pools.pools_of(concert, 0)[0]
  expect pool.groups == [[0, 1], [2], [3], [4]]
  for leader in leaders { pool = pool_led_by(pool, leader, concert.works[0]) }

  walkers = Crew {
    members: :regulars([0, 1]),
    choices: [listing([2, 3], [[2, 3]])],
    is_leading: true,
  }

  expect pool == Pool { work: 0, groups: [[], [], [3], [4]], crews: [walkers], leaders }
}

// The line as README.md gives it, where those in the earlier principal chairs have been seated.
fn line_by_model(regulars: [Person], piece: Piece, at: Int) -> List<Text> {
  var first = List<Text>(), second = List<Text>()
  for person in regulars.filter(each => may_take(each, piece, at)) {
    own = all_chairs(piece).filter(other => piece.chairs[other].seated == person.name)
    if own.is_empty() { first.push(person.name) }
    if own.size > 0 and own.all(other => has_walk(piece, other, at)) { second.push(person.name) }
  }

  first + second
}

// Rule 11. The model tries seating each of those in line, until that takes no more hires. Returns
// how many were passed over.
fn expect_first_in_line(take drawn: DrawnConcert, seed: u32) -> Int {
  plan = printed_plan(drawn, seed) else return 0
  fewest = fewest_by_model(drawn)
  expect (seed, fewest) == (seed, some(plan.hires.size))

  var passed_over = 0
  for work, assignment in plan.assignments {
    for at, who in assignment {
      piece = copy drawn.pieces[work]
      if not piece.chairs[at].marks.is_principal or piece.chairs[at].seated is not none { continue }
      for name in line_by_model(drawn.regulars, piece, at) {
        drawn.pieces[work].chairs[at].seated = name
        if fewest_by_model(drawn) == fewest { break }
        drawn.pieces[work].chairs[at].seated = none
        passed_over += 1
      }

      leader = drawn.regulars.get(who).map(person => person.name)
      expect (seed, work, at, leader) == (seed, work, at, drawn.pieces[work].chairs[at].seated)
    }
  }

  passed_over
}

test "each principal chair goes to the first in line who could have it" (seed: u32, scale: Scale) {
  _ = expect_first_in_line(draw_concert(seed, scale), seed)
}

test "so it does in a run of concerts, where some have to be passed over" {
  set_time_limit(120s)
  var passed_over = 0
  for scale in Scale.all {
    for seed in 0..1500 {
      passed_over += expect_first_in_line(draw_concert(u32(seed), scale), u32(seed))
    }
  }

  expect passed_over > 50
}

const flutes: List<Text> = ["flute", "piccolo", "alto-flute", "bass-flute"]

fn draw_flutist(edit rng: Rng, name: Str) -> Person {
  plays = flutes.filter(each => each == "flute" or rng.below(3) == 0)
  Person { name, plays, leads: if rng.below(3) > 0 { ["flute"] } else { [] } }
}

// Those who may lead are often wanted on another flute, so who leads turns on the kinds that are
// hired, and the works pull those different ways.
fn draw_flute_choir(seed: u32) -> DrawnConcert {
  var rng = random.new(seed), pieces = List<Piece>()
  for _ in 0..4 {
    chairs = List.filled_by(2 + rng.below(4), at => {
      is_principal = rng.below(2) == 0
      instrument = flutes[if is_principal { 0 } else { rng.below(flutes.size) }]
      marks = Marks { instruments: [instrument], is_principal, is_offstage: at > 2 }
      Chair { section: "flute", number: at + 1, marks }
    })

    var walks = List<Walk>()
    for b in 3..chairs.size {
      for a in 0..b {
        if rng.below(3) == 0 { walks.push(Walk { left: [a], right: [b] }) }
      }
    }

    pieces.push(Piece { chairs, walks })
  }

  regulars = List.filled_by(2 + rng.below(2), at => draw_flutist(edit rng, "Regular {at}"))
  kinds = List.filled_by(5, at => Kind {
    person: draw_flutist(edit rng, "Kind {at}"),
    limit: 1 + rng.below(2),
  })

  DrawnConcert { regulars, kinds, pieces }
}

test "so it does where the leaders decide which kinds are hired" {
  set_time_limit(120s)
  var passed_over = 0
  for seed in 0..1500 {
    drawn = draw_flute_choir(u32(seed))
    passed_over += expect_first_in_line(drawn, u32(seed))
    expect (seed, broken_rule(drawn, u32(seed))) == (seed, none)
  }

  expect passed_over > 200
}
