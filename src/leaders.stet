// Decides which regulars have the principal chairs.
import ./concert { Concert, Work }
import ./rules

// For each regular, the positions of the parts in one work that are already theirs.
type Held = List<List<Size>>

fn seats_in(concert: Concert, work: Work) -> Held {
  var held = List.filled(concert.regulars.size, List<Size>())
  for at, part in work.parts {
    if part.seated is some(who) { held[who].push(at) }
  }

  held
}

// The regulars who are in line for the part at this position. Extras come after them all.
fn line_for(concert: Concert, work: Work, part: Size, held: Held) -> List<Size> {
  require part < work.parts.size, held.size == concert.regulars.size

  // It has just those who may take the part, and may walk to it from any that they have.
  claim every who: Size {
    result.has(who)
      == (rules.is_eligible(concert, work, :regular(who), work.parts[part])
        and every other in held[who] { rules.is_allowed_pair(work, other, part) })
  }

  // Those with no part come before those who would walk, and each are in the order of the roster.
  claim every b in 0..result.size {
    every a in 0..b {
      if held[result[a]].is_empty() == held[result[b]].is_empty() {
        result[a] < result[b]
      } else {
        held[result[a]].is_empty()
      }
    }
  }

  var free = List<Size>(), walkers = List<Size>()
  for who, parts in held {
    if not rules.can_take(concert, work, :regular(who), work.parts[part]) { continue }
    if parts.is_empty() {
      free.push(who)
    } else if parts.all(other => rules.can_share(work, other, part)) {
      walkers.push(who)
    }
  }

  free + walkers
}
