// Gathers the positions in a list that have equal keys, in order.
pub fn positions_by<K: Key + Copy>(keys: [K]) -> List<List<Int>> {
  claim every at in 0..keys.size {
    any positions in result { positions.has(at) }
  }

  claim every positions in result {
    positions.size > 0 and positions.all_distinct(at => at) and every at in positions {
      0 <= at < keys.size and keys.get(at) == keys.get(positions[0])
    }
  }

  claim every b in 0..result.size {
    every a in 0..b {
      every at in result[a] { not result[b].has(at) }
    }
  }

  List.filled_by(keys.size, at => at).group_by(at => keys[at]).values()
}
