// Decides which regulars have the principal chairs.
import ./concert { Concert, Work }
import ./forms
import ./hiring
import ./pools { Crew, Leader, Pool }
import ./rules

// Gives each principal chair in turn to the first regular in line who can have it without another
// hire, though the kinds may change. If none can, it stays in its pool, and so falls to an extra.
pub fn appoint(
  concert: Concert,
  edit all_pools: List<Pool>,
  edit hires: List<Int>,
  available: [Int],
) {
  claim hires.sum() <= old hires.sum()

  var held = concert.works.map(work => seats_in(concert, work))
  var lessons: hiring.Lessons = Map()

  // Each is a pool, a group and a regular. If someone can't have a chair, then nobody in their crew
  // can have any that's left in its group.
  var passed_over = Set<(Int, Int, Int)>()
  for chair in open_chairs(concert, all_pools) {
    Chair { work, part, pool, group } = chair
    for regular in line_for(concert, concert.works[work], part, held[work]) {
      if passed_over.has((pool, group, regular)) { continue }
      led = pool_led_by(all_pools[pool], Leader { regular, part }, concert.works[work])
      if hiring.exchange(hires, led, all_pools, available, edit lessons) is some(enough) {
        hires = enough
        all_pools[pool] = led
        held[work][regular].push(part)
        break
      }

      if all_pools[pool].crews[all_pools[pool].crew_of(regular)].members is :regulars(crew) {
        for member in crew { passed_over.add((pool, group, member)) }
      }
    }
  }
}

// What's left to staff once a chair is given away. Its leader stays only for parts that they may
// walk to. Unlike a seat, this adds no group, so many leaders don't slow the search.
pub fn pool_led_by(pool: Pool, leader: Leader, work: Work) -> Pool {
  (group, crew) = (pool.group_of(leader.part), pool.crew_of(leader.regular))
  var rest = copy pool
  rest.leaders.push(leader)
  rest.groups[group].retain(part => part != leader.part)
  if edit rest.crews[crew].members is :regulars(regulars) {
    regulars.retain(regular => regular != leader.regular)
  }

  // Parts are assigned by the order of the crews, and this one may have lost its senior member.
  rest.crews.retain(each => each.members != :regulars([]))
  rest.crews.sort_by(each => match each.members {
    :regulars(regulars) => (0, regulars[0])
    :extras(kind) => (1, kind)
  })

  choices = forms.choices_beside(pool, group, pool.crews[crew], work)
  walker = Crew { members: :regulars([leader.regular]), choices, is_leading: true }
  if walker.playable_groups().is_empty() { return rest }
  if rest.crews.find_where(each => each.is_leading and each.choices == walker.choices) is some(at) {
    if edit rest.crews[at].members is :regulars(regulars) { regulars.push(leader.regular) }
  } else {
    rest.crews.push(walker)
  }

  rest
}

// All by position: a part of a work, and where it is among the pools.
type Chair { work: Size, part: Size, pool: Size, group: Size }

// The principal chairs that have no seat, in the order that they're printed.
fn open_chairs(concert: Concert, all_pools: [Pool]) -> List<Chair> {
  var chairs = List<Chair>()
  for at, pool in all_pools {
    parts = concert.works[pool.work].parts
    for group, positions in pool.groups {
      for part in positions {
        if parts[part].is_principal and parts[part].seated is none {
          chairs.push(Chair { work: pool.work, part, pool: at, group })
        }
      }
    }
  }

  chairs.sorted_by(chair => (chair.work, chair.part))
}

// For each regular, the positions of the parts in one work that are already theirs.
type Held = List<List<Size>>

fn seats_in(concert: Concert, work: Work) -> Held {
  var held = List.filled(concert.regulars.size, List<Size>())
  for at, part in work.parts {
    if part.seated is some(who) { held[who].push(at) }
  }

  held
}

// The regulars who are in line for the part at this position. Extras come after them all.
fn line_for(concert: Concert, work: Work, part: Size, held: Held) -> List<Size> {
  require part < work.parts.size, held.size == concert.regulars.size

  // It has just those who may take the part, and may walk to it from any that they have.
  claim every who: Size {
    result.has(who)
      == (rules.is_eligible(concert, work, :regular(who), work.parts[part])
        and every other in held[who] { rules.is_allowed_pair(work, other, part) })
  }

  // Those with no part come before those who would walk, and each are in the order of the roster.
  claim every b in 0..result.size {
    every a in 0..b {
      if held[result[a]].is_empty() == held[result[b]].is_empty() {
        result[a] < result[b]
      } else {
        held[result[a]].is_empty()
      }
    }
  }

  var free = List<Size>(), walkers = List<Size>()
  for who, parts in held {
    if not rules.can_take(concert, work, :regular(who), work.parts[part]) { continue }
    if parts.is_empty() {
      free.push(who)
    } else if parts.all(other => rules.can_share(work, other, part)) {
      walkers.push(who)
    }
  }

  free + walkers
}
