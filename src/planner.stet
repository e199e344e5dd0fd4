// Turns a concert into a plan, or says which parts can't be covered.
import ./concert { Concert, Plan, Player }
import ./hiring
import ./pools { Members, Pool }
import ./rules
import ./staffing
import ./seating

// Parts of a work, by position, that are too many for the only players who could take any of them.
pub data Gap { work: Int, parts: List<Int>, players: List<Members> }

pub data Unstaffable { gaps: List<Gap> }

pub fn plan_concert(concert: Concert) -> Plan {
  claim if succeeds { rules.is_valid(concert, result) }

  plan = propose_plan(concert)
  if not rules.accepts(concert, plan) { panic("the proposed plan keeps the rules") }
  plan
}

fn propose_plan(concert: Concert) -> Plan {
  all_pools = List.filled_by(concert.works.size, at => pools.pools_of(concert, at)).join([])
  available = most_of_each_kind(concert)
  gaps = all_pools.filter_map(pool => gap_in(pool, available))
  if not gaps.is_empty() { fail Unstaffable { gaps } }

  var counts = hiring.fewest_hires(all_pools, available)
  hiring.prefer_plainer(edit counts, concert.kinds, all_pools, available)
  var hires = List<Size>()
  for kind, count in counts { hires.grow_by(count, kind) }

  var seats = concert.works.map(work => List<Player?>.filled(work.parts.size, none))
  for pool in all_pools { seating.seat_pool(pool, counts, edit seats[pool.work]) }
  seatings = seats.map(work => work.map(seat => seat else panic("every part is in a pool")))
  Plan { hires, seatings }
}

// Without a limit, one extra for each part of the largest work is as many as could ever play.
fn most_of_each_kind(concert: Concert) -> List<Int> {
  most_parts = concert.works.map(work => work.parts.size).max() else 0
  concert.kinds.map(kind => if kind.limit is some(limit) {
    min(limit, most_parts)
  } else {
    most_parts
  })
}

fn gap_in(pool: Pool, available: [Int]) -> Gap? {
  if staffing.can_staff(pool, available) { return none }
  groups = match staffing.find_shortage(pool, available) {
    some(shortage) => shortage.groups
    none => List.filled_by(pool.groups.size, at => at)
  }

  crews = pool.crews.filter(crew => crew.playable_groups().any(group => groups.has(group)))
  Gap {
    work: pool.work,
    parts: groups.flat_map(group => pool.groups[group]).sorted(),
    players: crews.map(crew => crew.members),
  }
}
