import ./helpers { concert_of }
import ./leaders { pool_led_by }

test "a regular moves over to let another relieve a walker or an extra" {
  concert = concert_of("""
    musician Ana: fl, picc
    musician Ben: fl
    musician Cy: picc, afl
    extra Piccolo: picc
    work W: 3[2=picc, 3=afl off].0.0.0
    walk fl 3 with fl 2
    """)

  (ana, ben, cy) = (Player.regular(0), Player.regular(1), Player.regular(2))
  var players: List<List<Player>> = [[ana], [each(cy, Player.extra(0))], [cy]]
  bring_in_idle(playable_in(pools.pools_of(concert, 0)[0], [1]), [], edit players)
  expect players == [[ben], [ana], [cy]]
}

test "a leader keeps their chair, and only walks if nobody else could take the part" {
  (others, hired, offstage) = each(
    ("", 0, Player.regular(0)),
    ("", 1, Player.extra(0)),
    ("musician Nina: tpt", 1, Player.regular(1)),
  )

  concert = concert_of("""
    musician Max: tpt; leads tpt
    {others}
    extra Trumpet: tpt
    work W: 0 - 0.2p[2 off].0.0
    walk tpt 2 with tpt 1
    """)

  var chairs = List<Player?>.filled(2, none)
  leader = pools.Leader { regular: 0, part: 0 }
  pool = pool_led_by(pools.pools_of(concert, 0)[0], leader, concert.works[0])
  assign_pool(pool, [hired], edit chairs)
  expect chairs[0] == Player.regular(0) and chairs[1] == offstage
}
