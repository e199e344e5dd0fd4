// Puts the players of a pool in their chairs, once the hires are settled.
import ./concert { Player }
import ./pools { Members, Pool }
import ./staffing

// Within a group of like parts, the first chairs go to regulars, in the order of the roster.
pub fn seat_pool(pool: Pool, counts: [Int], edit seats: List<Player?>) {
  shares = staffing.share_out(pool, counts) else panic("the hires are enough for every pool")
  var players = List.filled(pool.groups.size, List<Player>())
  for crew_at, crew in pool.crews {
    members = players_among(crew.members, counts)
    for nth, duty in shares[crew_at] {
      for group in duty { players[group].push(members[nth]) }
    }
  }

  // Duties may cover a group more than enough, and then its last players leave that part out.
  for at, group in pool.groups {
    players[at].sort_by(seniority)
    players[at].truncate(group.size)
  }

  bring_in_idle(pool, counts, edit players)
  bring_in_seniors(pool, edit players)
  for at, group in pool.groups {
    for nth, part in group { seats[part] = players[at][nth] }
  }
}

fn players_among(members: Members, counts: [Int]) -> List<Player> {
  match members {
    :regulars(regulars) => regulars.map(at => Player.regular(at))
    :extras(kind) => {
      first = counts[..kind].sum()
      List.filled_by(counts[kind], nth => Player.extra(first + nth))
    }
  }
}

// Whose parts may be handed to someone who sits out.
type Relieved = walkers | extras

// The search may give one player a duty of many parts while others sit out. This brings those in
// until as many are playing as possible, which leaves the fewest walks, and then as many regulars.
// It's a maximum matching, so someone who can't be brought in at their turn couldn't be later.
fn bring_in_idle(pool: Pool, counts: [Int], edit players: List<List<Player>>) {
  // There's nothing to gain if every part has a regular of its own.
  seated = players.flat_map(group => group)
  if seated.all(player => player is :regular(_)) and Set.of(seated).size == seated.size { return }

  var playable = Map<Player, List<Int>>()
  for crew in pool.crews {
    groups = crew.playable_groups()
    for player in players_among(crew.members, counts) { playable[player] = groups }
  }

  for relieved in Relieved.all {
    // How many parts each of those who are playing may give up.
    var spare = Map<Player, Int>()
    for player in players.flat_map(group => group) {
      keeps_one = relieved is :walkers or player is :regular(_)
      spare.get_or_insert(player, -Int(keeps_one)) += 1
    }

    // After a failed attempt, its groups are still no use to anyone.
    var tried = Set<Int>()
    for player in playable.keys().filter(each => not spare.has(each)).sorted_by(seniority) {
      if relieved is :extras and player is :extra(_) { break }
      if find_part(player, playable, edit players, edit spare, edit tried) {
        spare[player] = 0
        tried.clear()
      }
    }
  }

  for edit group in players { group.sort_by(seniority) }
}

// Gives `player` a part from someone who can spare it, or who can be given another in the same way.
// Returns false, with the seats as they were, if there's none outside the groups already `tried`.
fn find_part(
  player: Player,
  playable: Map<Player, List<Int>>,
  edit players: List<List<Player>>,
  edit spare: Map<Player, Int>,
  edit tried: Set<Int>,
) -> Bool {
  untried = playable[player].filter(group => not tried.has(group))
  tried.extend(untried)
  for group in untried {
    if players[group].find_last_where(sitter => spare[sitter] > 0) is some(at) {
      spare[players[group][at]] -= 1
      players[group][at] = player
      return true
    }
  }

  for group in untried {
    for at in reverse 0..players[group].size {
      sitter = players[group][at]
      if find_part(sitter, playable, edit players, edit spare, edit tried) {
        players[group][at] = player
        return true
      }
    }
  }

  false
}

// A regular who would sit out takes a part from an extra, or from someone further down the roster.
// Each group's players are in order of seniority, and stay so.
fn bring_in_seniors(pool: Pool, edit players: List<List<Player>>) {
  var roster = List<(Int, Int)>()
  for crew_at, crew in pool.crews {
    if crew.members is :regulars(regulars) { roster += regulars.map(at => (at, crew_at)) }
  }

  for (at, crew_at) in roster.sorted() {
    regular = Player.regular(at)
    playable = pool.crews[crew_at].playable_groups()
    if playable.any(group => players[group].has(regular)) { continue }
    group = playable.max_by(each => seniority(players[each][players[each].size - 1]))
      else panic("a crew can play something")
    edit last = players[group][players[group].size - 1]
    if seniority(regular) < seniority(last) {
      last = regular
      players[group].sort_by(seniority)
    }
  }
}

fn seniority(player: Player) -> (Int, Int) {
  match player {
    :regular(at) => (0, at)
    :extra(at) => (1, at)
  }
}
