// The repair search as it was first written. It settles which cast is chosen when several move
// equally few people, so the faster search in casting.stet has to find the very same one.
import ./company { Cast, Company, Performer, Performers, Role, Roles }
import ./masks { capacity, has, members, only, without }

type Casting { cast: Cast, role_of: [Role; capacity], idle: Performers }

// Returns none if the show can't go on.
pub fn cast(company: Company, absent: Performers) -> Cast? {
  var role_of = [Role(0); capacity], idle = company.performers.all()
  for role in members(company.roles.all()) {
    role_of[company.usual_cast[role]] = role
    idle = without(idle, company.usual_cast[role])
  }

  var casting = Casting { cast: company.usual_cast, role_of, idle }
  for performer in members(absent) { casting = try casting.dropping(company, performer) }
  casting.cast
}

fn Casting.dropping(self, company: Company, performer: Performer) -> Casting? {
  (spare, successor) = @repairs(company)
  if not has(spare, performer) { return none }

  var next = self, last = performer
  while not has(@idle, last) {
    role = @role_of[last]
    last = successor[role]
    next.cast[role] = last
    next.role_of[last] = role
  }

  next.idle = without(@idle, last)
  next
}

// Returns who can drop out, and who steps into each of their roles.
fn Casting.repairs(self, company: Company) -> (Performers, Cast) {
  var usual_role = [Roles(0); capacity]  // by performer, as a set of one role or of none
  for role in members(company.roles.all()) { usual_role[company.usual_cast[role]] = only(role) }

  var spare = @idle, successor = @cast
  var cost_to_free = [u8(0); capacity]
  var offered_within = [Roles(0); capacity + 1]  // the roles on offer at each cost or less
  var wave = @idle
  while wave != 0 {
    var next_wave: Performers = 0
    for performer in members(wave) {
      base = cost_to_free[performer]
      offers = [(usual_role[performer], base), (company.learned[performer], base + 1)]
      for (roles, cost) in offers {
        cheaper = roles & ~offered_within[cost]
        if cheaper == 0 { continue }

        for edit offered in offered_within[cost..] { offered |= cheaper }
        for role in members(cheaper) {
          holder = @cast[role]
          successor[role] = performer
          cost_to_free[holder] = cost - u8(holder != company.usual_cast[role])
          next_wave |= only(holder)
        }
      }
    }

    spare |= next_wave
    wave = next_wave
  }

  (spare, successor)
}
