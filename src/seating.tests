import ./helpers { concert_of }

test "a regular moves over to let another relieve a walker or an extra" {
  concert = concert_of("""
    musician Ana: fl, picc
    musician Ben: fl
    musician Cy: picc, afl
    extra Piccolo: picc
    work W: 3[2=picc, 3=afl off].0.0.0
    walk fl 3 with fl 2
    """)

  (ana, ben, cy) = (Player.regular(0), Player.regular(1), Player.regular(2))
  var players: List<List<Player>> = [[ana], [each(cy, Player.extra(0))], [cy]]
  bring_in_idle(playable_in(pools.pools_of(concert, 0)[0], [1]), edit players)
  expect players == [[ben], [ana], [cy]]
}
