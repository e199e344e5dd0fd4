// Turns a concert into a plan, or says which parts can't be covered.
part proofs/plans

import ./assigning
import ./castings
import ./choices { Factoring }
import ./concert { Concert, Plan, Player, Work }
import ./hiring
import ./leaders
import ./pools { Members, Pool }
import ./rules
import ./staffing

// Parts of a work, by position, that are too many for the only players who could take any of them.
pub data Gap { work: Int, parts: List<Int>, players: List<Members> }

pub data Unstaffable { gaps: List<Gap> }

pub fn plan_concert(concert: Concert, factoring: Factoring = :if_shorter) -> Plan {
  // The plan keeps the rules. That's checked on every call.
  claim if succeeds { rules.is_valid(concert, result) }

  // Nobody plays while they're away or resting.
  claim if succeeds {
    every at, work in concert.works {
      every player in result.assignments[at] {
        if player is :regular(who) {
          not concert.regulars[who].is_away and not work.resting.has(who)
        }
      }
    }
  }

  // A seated part goes to the person who was named.
  claim if succeeds {
    every at, work in concert.works {
      every chair, part in work.parts {
        if part.seated is some(who) { result.assignments[at][chair] == :regular(who) }
      }
    }
  }

  // Nobody plays outside their sections, except in a part where they were seated.
  claim if succeeds {
    every at, work in concert.works {
      every chair, player in result.assignments[at] {
        if player is :regular(who) and concert.regulars[who].sits is some(sections) {
          sections.has(work.parts[chair].section) or work.parts[chair].seated == who
        }
      }
    }
  }

  // No plan that keeps the rules hires fewer extras.
  claim if succeeds {
    every other: Plan {
      if rules.is_valid(concert, other) { result.hires.size <= other.hires.size }
    }
  }

  // A concert is only refused if no plan keeps the rules.
  claim if fails {
    every plan: Plan { not rules.is_valid(concert, plan) }
  }

  all_pools = pools_in(concert, factoring)
  available = available_of_each_kind(concert)
  prove every other: Plan {
    if rules.is_valid(concert, other) {
      hiring.would_do(counts_in(other.hires, available), all_pools, available)
        and counts_in(other.hires, available).sum() <= other.hires.size
    }
  } by {
    plan_would_do(concert, other, all_pools, available)
  }

  gaps = gaps_in(concert, all_pools, available)
  if not gaps.is_empty() { fail Unstaffable { gaps } }

  var counts = hiring.fewest_hires(all_pools, available)
  hiring.prefer_plainer(edit counts, concert.kinds, all_pools, available)

  // The hires only change if a leader needs others, which may then be made plainer in their turn.
  var led_pools = copy all_pools
  leaders.appoint(concert, edit led_pools, edit counts, available)
  hiring.prefer_plainer(edit counts, concert.kinds, led_pools, available)

  assignments = assignments_for(concert, all_pools, led_pools, counts)
  plan = Plan { hires: hires_from(counts), assignments }
  if not rules.accepts(concert, plan) { panic("the proposed plan keeps the rules") }
  plan
}

fn pools_in(concert: Concert, factoring: Factoring) -> List<Pool> {
  claim every pool in result {
    any work in concert.works { pools.is_faithful(pool, concert, work) }
  }

  var all_pools = List<Pool>()
  for at in 0..concert.works.size { all_pools += pools.pools_of(concert, at, factoring) }

  all_pools
}

// Without a limit, one extra for each part of the largest work is as many as could ever play.
fn available_of_each_kind(concert: Concert) -> List<Int> {
  claim has_all_who_could_play(result, concert)

  most_parts = concert.works.map(work => work.parts.size).max() else 0
  concert.kinds.map(kind => if kind.limit is some(limit) {
    min(limit, most_parts)
  } else {
    most_parts
  })
}

fn hires_from(counts: [Int]) -> List<Size> {
  claim result.size == counts.sum()

  var hires = List<Size>()
  for kind, count in counts { hires.grow_by(Size(count), kind) }
  hires
}

// Nobody is moved for the leaders' sake in a pool whose usual assignment has them in their chairs.
fn assignments_for(
  concert: Concert,
  all_pools: [Pool],
  led_pools: [Pool],
  counts: [Int],
) -> List<List<Player>> {
  var by_work = concert.works.map(work => List<Player?>.filled(work.parts.size, none))
  for at, led in led_pools {
    edit chairs = by_work[led.work]
    assigning.assign_pool(all_pools[at], counts, edit chairs)
    if led.leaders.any(leader => chairs[leader.part] != Player.regular(leader.regular)) {
      assigning.assign_pool(led, counts, edit chairs)
    }
  }

  by_work.map(chairs => chairs.map(player => player else panic("every part is in a pool")))
}

fn gaps_in(concert: Concert, all_pools: [Pool], available: [Int]) -> List<Gap> {
  claim if hiring.would_do(available, all_pools, available) { result.is_empty() }

  var gaps = List<Gap>()
  for pool in all_pools {
    if not staffing.can_staff(pool, available) {
      gaps.push(gap_in(pool, concert.works[pool.work], available))
    }
  }

  gaps
}

fn gap_in(pool: Pool, work: Work, available: [Int]) -> Gap {
  groups = match staffing.find_shortage(pool, available) {
    some(shortage) => shortage.groups
    none => List.filled_by(pool.groups.size, at => at)
  }

  crews = pool.crews.filter(crew => crew.playable_groups().any(group => groups.has(group)))

  // These players' own seats are named too, since a seat may be what keeps them from the rest.
  seats = crews
    .flat_map(crew => crew.playable_groups())
    .filter(group => work.parts[pool.groups[group][0]].seated is not none and not groups.has(group))
  Gap {
    work: pool.work,
    parts: (groups + seats).flat_map(group => pool.groups[group]).sorted(),
    players: crews.map(crew => crew.members),
  }
}
