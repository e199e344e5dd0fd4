// Says what it takes to staff a pool: a casting, which has the roles that its players take.
part proofs/casting, proofs/routes

import ./choices {
  Choice, Duty, are_combinable, are_complete, is_combination, is_part_of, reaches, reaches_all,
}
import ./concert { Candidate, Concert, Player, Work }
import ./part_groups { PartGroup, are_alike, are_groups_of, are_partners }
import ./pools { Crew, Members, Pool, can_play_group, is_faithful, serves }
import ./rules

// A member of a crew takes this duty from one of its choices. Both of those go by position.
pub data Role { crew: Size, choice: Size, duty: Duty }

pub fn Role.is_from(self, crew: Int, choice: Int) -> Bool { @crew == crew and @choice == choice }

pub fn Role.offers(self, crew: Int, choice: Int) -> Bool {
  @crew == crew and @duty.offers.has(choice)
}

pub spec fn has_role(pool: Pool, role: Role) -> Bool {
  role.crew < pool.crews.size
    and role.choice < pool.crews[role.crew].choices.size
    and pool.crews[role.crew].choices[role.choice].duties.has(role.duty)
}

pub fn roles_in(pool: Pool) -> List<Role> {
  claim every role: Role { result.has(role) == has_role(pool, role) }

  var all_roles = List<Role>()
  for at, crew in pool.crews {
    for nth, choice in crew.choices {
      for duty in choice.duties { all_roles.push(Role { crew: at, choice: nth, duty }) }
    }
  }

  all_roles
}

// `hires` has a count for each kind.
pub spec fn headcount(members: Members, hires: [Int]) -> Int {
  match members {
    :regulars(regulars) => regulars.size
    :extras(kind) => hires.get(kind) else 0
  }
}

// A casting has a role for each choice that each player takes. It's a record, since a proof
// couldn't range over bare lists of any length.
pub spec data Casting { roles: List<Role> }

// No choice is taken by more players than its crew has, or, unless they start with it, than it's
// offered to.
pub spec fn has_players_for(pool: Pool, hires: [Int], casting: Casting) -> Bool {
  every at in 0..pool.crews.size, choice in 0..pool.crews[at].choices.size {
    taken = casting.roles.count(role => role.is_from(at, choice))
    taken <= headcount(pool.crews[at].members, hires)
      and (choice == pool.crews[at].start()
        or taken <= casting.roles.count(role => role.offers(at, choice)))
  }
}

// The roles are the pool's and have players, and every group has a player for each of its parts.
pub spec fn is_casting(pool: Pool, hires: [Int], casting: Casting) -> Bool {
  (every role in casting.roles { has_role(pool, role) })
    and has_players_for(pool, hires, casting)
    and every at in 0..pool.groups.size {
      casting.roles.count(role => role.duty.groups.has(at)) >= pool.groups[at].size
    }
}

pub spec fn is_enough(pool: Pool, hires: [Int]) -> Bool {
  any casting: Casting { is_casting(pool, hires, casting) }
}
