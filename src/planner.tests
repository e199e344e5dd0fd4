import ./helpers { concert_of, two_trios }

// Who plays each part, with a slash between works.
fn players_for(text: Str) -> Text {
  concert = concert_of(text)
  plan = plan_concert(concert)
  plan.assignments
    .map(
      assignment => assignment
        .map(player => match player {
          :regular(at) => concert.regulars[at].name
          :extra(at) => "{concert.kinds[plan.hires[at]].name}{at + 1}"
        })
        .join(" ")
    )
    .join(" / ")
}

test "regulars sit in the order of the roster, ahead of extras" {
  expect players_for("""
    musician Ana: fl; leads fl
    musician Ben: fl
    musician Cy: fl
    extra X: fl; leads fl
    work Large: 5p.0.0.0
    work Small: 2p.0.0.0
    """)
    == "Ana Ben Cy X1 X2 / Ana Ben"
}

test "the only piccolo player is kept for the piccolo" {
  expect players_for("musician Ana: fl, picc\nmusician Ben: fl\nwork W: 2[2/picc].0.0.0")
    == "Ben Ana"
}

test "a principal chair can take a hire while a regular sits out" {
  expect players_for("musician Ana: fl\nextra X: fl; leads fl\nwork W: 1p.0.0.0") == "X1"
}

test "a walk saves a hire, but only between the parts that it names" {
  work = "musician Al: tpt; leads tpt\nmusician Bo: tpt\nextra X: tpt\nwork W: 0 - 0.3p[3 off].0.0"
  expect players_for(work) == "Al Bo X1"
  expect players_for(work + "\nwalk tpt 3 with tpt 2") == "Al Bo Bo"
  expect players_for(work + "\nwalk tpt 3 with tpt 1") == "Al Bo Al"
}

test "nobody walks while a player who could take over sits out" {
  horns = "musician A: hn\nmusician B: hn\nmusician C: hn\nwork W: 0 - 4[1-4 off].0.0.0"
  walks = "walk hn 1 with hn 2-4\nwalk hn 2 with hn 3-4\nwalk hn 3 with hn 4"
  expect players_for("{horns}\n{walks}") == "B C A A"
}

test "a gap names the parts that are short of players, and not their neighbors" {
  concert = concert_of("""
    musician Ana: fl, picc
    musician Ben: fl
    extra Flute: fl
    extra Piccolo: picc; up to 1
    work Fine: 2.0.0.0
    work Short: 4[2-4=picc].1.0.0
    """)

  piccolos = Gap { work: 1, parts: [1, 2, 3], players: [:regulars([0]), :extras(1)] }
  oboe = Gap { work: 1, parts: [4], players: [] }
  expect plan_concert(concert) fails Unstaffable { gaps: [piccolos, oboe] }
}

test "a gap with no shortage to show names its whole pool" {
  _ = plan_concert(concert_of(two_trios.replace("extra Horn: hn", ""))) catch e {
    expect e.gaps.map(gap => gap.parts) == [[0, 1, 2, 3, 4, 5]]
    return
  }

  expect false
}

test "a principal isn't hired for a section chair, whichever kind is listed first" {
  kinds = each("extra Star: fl; leads fl\nextra X: fl", "extra X: fl\nextra Star: fl; leads fl")
  expect players_for("{kinds}\nwork W: 2.0.0.0") == "X1 X2"
}

test "nobody sits out while someone further down the roster plays in their place" {
  horns = "musician A: hn; leads hn\nmusician B: hn\nmusician C: hn; leads hn\nmusician D: hn"
  expect players_for("{horns}\nwork Two: 0 - 2p.0.0.0\nwork Three: 0 - 3.0.0.0") == "A B / A B C"
}

test "of two who may lead, the first on the roster does" {
  (first, second) = each(("fl", "fl, picc"), ("fl, picc", "fl"))
  flutes = "musician A: {first}; leads fl\nmusician B: {second}; leads fl\nmusician C: picc"
  expect players_for("{flutes}\nwork W: 3p[3=picc].0.0.0") == "A B C"
}

test "those who may sit anywhere still fill the first violins before the seconds" {
  roster = """
    musician A: vn
    musician B: vn; sits second-violin
    musician C: vn
    musician D: vn; sits first-violin
    musician E: vn
    extra X: vn
    """

  works = ["1.1", "2.2", "3.3", "1.4", "5.1"].map(counts => "\nwork W: 0 - 0 - {counts}.0.0.0")
  expect players_for(roster + works.join(""))
    == "A B / A D B C / A C D B E X1 / D A B C E / A C D E X1 B"
}

test "someone moves to the seconds so that a first violin needn't sit out for a junior" {
  roster = "musician A: vn\nmusician B: vn; sits first-violin\nmusician C: vn"
  expect players_for("{roster}\nwork W: 0 - 0 - 1.1.0.0.0") == "B A"
}

const two_leaders = "musician Ana: fl, picc; leads fl\nmusician Ben: fl; leads fl"

test "the first in line is passed over if leading would take a hire, or leave a part unplayed" {
  kinds = each("extra Piccolo: picc", "")
  expect players_for("{two_leaders}\n{kinds}\nwork W: 2p[2=picc].0.0.0") == "Ben Ana"
}

test "who leads comes before hiring a plainer kind, but not before a kind's limit" {
  (limit, expected) = each((1, "Ana Ben Both1 / Ana Both1"), (0, "Ana Ben Plain1 / Ben Ana"))
  kinds = "extra Plain: fl\nextra Both: fl, picc; up to {limit}"
  expect players_for("{two_leaders}\n{kinds}\nwork A: 3.0.0.0\nwork B: 2p[2=picc].0.0.0")
    == expected
}

test "where one hire could free either of two leaders, the chair that's printed first wins" {
  (flutes, oboes) = ("work F: 2p[2=picc].0.0.0", "work O: 0.2p[2=eh].0.0")
  (first, second, expected) = each(
    (flutes, oboes, "Ana Piccolo1 / Dev Cy / Piccolo1"),
    (oboes, flutes, "Cy Cor1 / Ben Ana / Cor1"),
  )

  expect players_for("""
    {two_leaders}
    musician Cy: ob, eh; leads ob
    musician Dev: ob; leads ob
    extra Piccolo: cl, picc
    extra Cor: cl, eh
    {first}
    {second}
    work Solo: 0.0.1.0
    """)
    == expected
}

test "the other chairs aren't reshuffled where the first in line would lead anyway" {
  expect players_for("""
    musician A: fl, afl; leads fl
    musician B: fl, afl
    musician C: fl, picc; leads fl
    musician D: fl, picc
    musician E: fl, afl
    musician F: fl, picc, afl; leads fl
    extra X: fl, picc, afl; leads fl
    extra Y: fl, afl; leads fl
    extra Z: fl
    work W: 4[1p=afl, 2/afl, 3p].0.0.0
    """)
    == "A B C D"
}

test "nobody gets a higher chair for having the same skills as a leader" {
  expect players_for("""
    musician A: fl; leads fl
    musician B: fl; leads fl
    musician C: fl, ob; leads fl, ob
    musician D: fl, ob; leads fl
    musician E: fl, ob; leads fl, ob
    musician F: ob; leads ob
    work W: 4p[4 off].2p.0.0
    walk fl 4 with fl 1
    """)
    == "A B D E C F"
}
