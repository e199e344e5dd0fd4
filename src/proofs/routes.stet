// Why factoring loses no combination: whatever one player may cover, they can take a route through
// their crew's choices that covers it.
part of castings

// A route has the roles that one member of the crew at this position could take.
spec fn is_route(route: [Role], pool: Pool, crew: Int) -> Bool {
  (every role in route { role.crew == crew and has_role(pool, role) })
    and (every choice in 0..pool.crews[crew].choices.size {
      route.count(role => role.is_from(crew, choice)) <= 1
    })
    and every role in route {
      role.choice == pool.crews[crew].start()
        or any other in route { other.offers(crew, role.choice) }
    }
}

// The first duty of the choice at this position that reaches all of its groups that are in `set`.
spec fn duty_within(set: SpecSet<Int>, choices: [Choice], at: Int) -> Duty? {
  choice = try choices.get(at)
  wanted = set.filter(group => choice.groups.has(group))
  choice.duties[try choice.duties.find_where(duty => reaches_all(duty, wanted, choices[..at]))]
}

// What a member takes from the choices from `first` on, in order to cover `set`.
spec fn route_for(set: SpecSet<Int>, pool: Pool, crew: Int, first: Int) -> [Role] {
  require 0 <= crew < pool.crews.size, first >= 0
  decreases pool.crews[crew].choices.size - first
  claim is_route(result, pool, crew) and every role in result { role.choice >= first }

  choices = pool.crews[crew].choices
  if first >= choices.size { return [] }
  later = route_for(set, pool, crew, first + 1)
  is_open = first == choices.size - 1 or any role in later { role.offers(crew, first) }
  if is_open and duty_within(set, choices, first) is some(duty) {
    later + [Role { crew, choice: first, duty }]
  } else {
    later
  }
}

// Each group is covered, or is left to a choice before `first`.
proof fn route_reaches(
  group: Int,
  set: SpecSet<Int>,
  pool: Pool,
  work: Work,
  crew: Int,
  first: Int,
) {
  require 0 <= crew < pool.crews.size, 0 <= first < pool.crews[crew].choices.size
  require are_complete(pool.crews[crew].choices, pool.groups, work)
  require is_combination(set, pool.groups, work), set.has(group)
  require pool.crews[crew].playable_groups().has(group)
  decreases pool.crews[crew].choices.size - first
  claim any role in route_for(set, pool, crew, first) {
    reaches(role.duty, group, pool.crews[crew].choices[..first])
  }

  spec choices = pool.crews[crew].choices
  if first < choices.size - 1 { route_reaches(group, set, pool, work, crew, first + 1) }

  // Part of a combination is a combination too, so the choice at `first` has a duty for it.
  spec choice = choices[first]
  prove is_combination(set.filter(each => choice.groups.has(each)), pool.groups, work)
}
