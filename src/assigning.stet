// Puts the players of a pool in their chairs, once the hires are settled.
import ./concert { Player }
import ./pools { Members, Pool }
import ./staffing

// Among parts that are alike, the first chairs go to regulars, in the order of the roster.
pub fn assign_pool(pool: Pool, counts: [Int], edit chairs: List<Player?>) {
  shares = staffing.share_out(pool, counts) else panic("the hires are enough for every pool")
  var players = List.filled(pool.groups.size, List<Player>())
  for crew_at, crew in pool.crews {
    members = players_among(crew.members, counts)
    for nth, duty in shares[crew_at] {
      for group in duty { players[group].push(members[nth]) }
    }
  }

  // Duties may cover a group more than enough, and then its last players leave that part out.
  for at, group in pool.groups {
    players[at].sort_by(seniority)
    players[at].truncate(group.size)
  }

  playable = playable_in(pool, counts)
  leaders = pool.leaders.map(leader => Player.regular(leader.regular))
  bring_in_idle(playable, leaders, edit players)
  bring_in_seniors(pool, playable, leaders, edit players)
  fill_chairs(pool, playable, players, edit chairs)
  for leader in pool.leaders { chairs[leader.part] = Player.regular(leader.regular) }
}

// The positions of the groups that each player may take a part in.
type Playable = Map<Player, List<Int>>

fn playable_in(pool: Pool, counts: [Int]) -> Playable {
  var playable = Map<Player, List<Int>>()
  for crew in pool.crews {
    groups = crew.playable_groups()
    for player in players_among(crew.members, counts) { playable[player] = groups }
  }

  playable
}

fn players_among(members: Members, counts: [Int]) -> List<Player> {
  match members {
    :regulars(regulars) => regulars.map(at => Player.regular(at))
    :extras(kind) => {
      first = counts[..kind].sum()
      List.filled_by(counts[kind], nth => Player.extra(first + nth))
    }
  }
}

// Whose parts may be handed to someone who sits out.
type Relieved = walkers | extras

// The search may give one player a duty of many parts while others sit out. This brings those in
// until as many are playing as possible, which leaves the fewest walks, and then as many regulars.
// It's a maximum matching, so someone who can't be brought in at their turn couldn't be later.
fn bring_in_idle(playable: Playable, leaders: [Player], edit players: List<List<Player>>) {
  // There's nothing to gain if every part has a regular of its own.
  playing = players.flat_map(group => group) + leaders
  if playing.all(player => player is :regular(_)) and Set.of(playing).size == playing.size {
    return
  }

  for relieved in Relieved.all {
    // How many parts each of those who are playing may give up.
    var spare = Map<Player, Int>()
    for player in players.flat_map(group => group) + leaders {
      keeps_one = relieved is :walkers or player is :regular(_)
      spare.get_or_insert(player, -Int(keeps_one)) += 1
    }

    // After a failed attempt, its groups are still no use to anyone.
    var tried = Set<Int>()
    for player in playable.keys().filter(each => not spare.has(each)).sorted_by(seniority) {
      if relieved is :extras and player is :extra(_) { break }
      if find_part(player, playable, edit players, edit spare, edit tried) {
        spare[player] = 0
        tried.clear()
      }
    }
  }

  for edit group in players { group.sort_by(seniority) }
}

// Gives `player` a part from someone who can spare it, or who can be given another in the same way.
// Returns false, with the players as they were, if there's none outside the groups already `tried`.
fn find_part(
  player: Player,
  playable: Playable,
  edit players: List<List<Player>>,
  edit spare: Map<Player, Int>,
  edit tried: Set<Int>,
) -> Bool {
  untried = playable[player].filter(group => not tried.has(group))
  tried.extend(untried)
  for group in untried {
    if players[group].find_last_where(holder => spare[holder] > 0) is some(at) {
      spare[players[group][at]] -= 1
      players[group][at] = player
      return true
    }
  }

  for group in untried {
    for at in reverse 0..players[group].size {
      holder = players[group][at]
      if find_part(holder, playable, edit players, edit spare, edit tried) {
        players[group][at] = player
        return true
      }
    }
  }

  false
}

// A regular who would sit out takes the place of an extra, or of someone further down the roster.
// Each group's players are in order of seniority, and stay so.
fn bring_in_seniors(
  pool: Pool,
  playable: Playable,
  leaders: [Player],
  edit players: List<List<Player>>,
) {
  for regular in playable.keys().filter(player => player is :regular(_)).sorted_by(seniority) {
    if leaders.has(regular) { continue }
    if playable[regular].any(group => players[group].has(regular)) { continue }

    // Leaders may have taken all of a group's parts.
    chains = chains_from(playable[regular], pool, playable, players)
      .filter(each => not players[each.end].is_empty())
    chain =
      chains.max_by(each => seniority(players[each.end][players[each.end].size - 1])) else continue
    last = players[chain.end][players[chain.end].size - 1]
    if seniority(regular) < seniority(last) {
      _ = players[chain.end].pop()
      make_moves(chain.moves, edit players)
      join_group(regular, edit players[chain.start])
    }
  }
}

// Gives each chair in turn to the most senior player who can be spared for it, from its own group
// or from one that's alike.
fn fill_chairs(
  pool: Pool,
  playable: Playable,
  take players: List<List<Player>>,
  edit chairs: List<Player?>,
) {
  var to_fill = List<(Int, Int)>()
  for group, parts in pool.groups { to_fill += parts.map(part => (part, group)) }
  for (part, group) in to_fill.sorted() {
    contenders = chains_from([group], pool, playable, players).filter_map(chain => {
      (try players[chain.end].first_where(player => playable[player].has(group)), chain)
    })

    (chosen, chain) =
      contenders.min_by(each => seniority(each.0)) else panic("every part has a player")
    players[chain.end].retain(player => player != chosen)
    make_moves(chain.moves, edit players)
    chairs[part] = chosen
  }
}

// A chain of moves that makes room in the group at `start`, if someone leaves the one at `end`.
type Chain { start: Int, end: Int, moves: List<Move> = [] }
type Move { player: Player, from: Int, to: Int }

// Finds one chain to each group that can be reached. Players only move between groups that are
// alike, since those have the same walks.
fn chains_from(
  starts: [Int],
  pool: Pool,
  playable: Playable,
  players: [List<Player>],
) -> List<Chain> {
  var chains = starts.map(start => Chain { start, end: start }), done = 0
  while done < chains.size {
    Chain { start, end: from, moves } = copy chains[done]
    done += 1
    alike = pool.alike.first_where(set => set.has(from)) else continue
    for to in alike {
      if chains.any(chain => chain.end == to) { continue }
      player = players[from].last_where(holder => playable[holder].has(to)) else continue
      chains.push(Chain { start, end: to, moves: moves + [Move { player, from, to }] })
    }
  }

  chains
}

fn make_moves(moves: [Move], edit players: List<List<Player>>) {
  for move in moves {
    players[move.from].retain(player => player != move.player)
    join_group(move.player, edit players[move.to])
  }
}

fn join_group(player: Player, edit group: List<Player>) {
  group.insert(group.partition_point(other => seniority(other) < seniority(player)), player)
}

fn seniority(player: Player) -> (Int, Int) {
  match player {
    :regular(at) => (0, at)
    :extra(at) => (1, at)
  }
}
