import ./helpers { concert_of }

// The line for the first part of the first work.
fn first_line(text: Str) -> Text {
  concert = concert_of(text)
  work = concert.works[0]
  line = line_for(concert, work, 0, seats_in(concert, work))
  line.map(who => concert.regulars[who].name).join(" ")
}

test "only those who may take the part are in line" {
  expect first_line("""
    musician Away: fl, picc; leads fl
    musician Resting: fl, picc; leads fl
    musician Plain: fl; leads fl
    musician Ana: fl, picc; leads fl
    musician Oboist: fl, picc, ob; leads ob
    musician Ben: fl, picc; leads fl; sits fl
    away Away
    work W: 1p[1/picc].0.0.0
    rest Resting
    """)
    == "Ana Ben"
}

test "someone with seats comes last, and only if they may walk from all of them" {
  (walks, expected) = each(("2", "Cy"), ("2-3", "Cy Al"), ("3-4", "Cy Bo"), ("2-4", "Cy Al Bo"))
  expect first_line("""
    musician Al: hn; leads hn
    musician Bo: hn; leads hn
    musician Cy: hn; leads hn
    work W: 0 - 4p[2-4 off].0.0.0
    seat hn 2: Al
    seat hn 3: Al
    seat hn 4: Bo
    walk hn 2 with hn 3
    walk hn 1 with hn {walks}
    """)
    == expected
}
