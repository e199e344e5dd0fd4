// Finds the seats that no hires could make possible. It takes the whole concert, since a walk, a
// rest or an absence counts whether it comes before or after the seat.
import ./concert { Concert }
import ./rules

// All by position: a regular is to play this part of this work.
pub data Seat { work: Size, part: Size, regular: Size }

// Returns each seat that can't be kept, with the reason. Of two that clash, the later is blamed.
// No seat may be listed twice.
pub fn problems_in(concert: Concert, seats: [Seat]) -> List<(Seat, Text)> {
  var problems = List<(Seat, Text)>()
  for _, in_work in seats.group_by(seat => seat.work) {
    for at, seat in in_work {
      reason = own_problem(concert, seat) else clash(concert, seat, in_work[..at])
      if reason is some(text) { problems.push((seat, text)) }
    }
  }

  problems
}

fn own_problem(concert: Concert, seat: Seat) -> Text? {
  regular = concert.regulars[seat.regular]
  work = concert.works[seat.work]
  part = work.parts[seat.part]
  if not rules.can_play(regular.skills, part) {
    missing = part.instruments.first_where(instrument => not regular.skills.plays.has(instrument))
    reason = missing.map(each => "doesn't play {each}") else "isn't approved to lead {part.section}"
    return "{regular.name} isn't qualified for {part.name()}: {reason}"
  }

  match try rules.absence_of(concert, work, seat.regular) {
    :away => "{regular.name} is away"
    :resting => "{regular.name} rests in this work"
  }
}

// `earlier` has other seats in the same work.
fn clash(concert: Concert, seat: Seat, earlier: [Seat]) -> Text? {
  work = concert.works[seat.work]
  part = work.parts[seat.part].name()
  if earlier.first_where(other => other.part == seat.part) is some(rival) {
    return "{concert.regulars[rival.regular].name} is already seated in {part}"
  }

  first = try earlier.first_where(other => {
    other.regular == seat.regular and not rules.can_share(work, other.part, seat.part)
  })

  name = concert.regulars[seat.regular].name
  "{name} is seated in {work.parts[first.part].name()} too, with no walk between that and {part}"
}
