// Why no cast moves fewer people than the one that the search finds. This is only for the proofs.
//
// Give each performer a price, which is 0 if they're idle. Say that a role costs its performer's
// price, and 1 more if they aren't its usual one. If every role has its cheapest performer, then no
// other cast costs less in all. Nor does one pay more in prices, so it can't make fewer moves.
import ./company { Cast, Company, Performer, Performers, Role, Roles }
import ./masks { has, only }
import ./verdict { can_play, is_cover, moves }

pub spec data Prices { by_performer: List<Int> }

pub spec fn Prices.of(self, performer: Int) -> Int { @by_performer.get(performer) else 0 }

pub spec fn Prices.given_by(price: fn(Int) -> Int) -> Prices {
  opaque

  claim every performer in 0..64 { result.of(performer) == price(performer) }

  Prices { by_performer: range_list(0, 64).map(price) }
}

pub spec fn Prices.cost(self, company: Company, role: Role, performer: Int) -> Int {
  @of(performer) + Int(performer != company.usual_cast[role])
}

pub spec fn Prices.is_cheapest(
  self,
  company: Company,
  absent: Performers,
  role: Role,
  performer: Int,
) -> Bool {
  every other in 0..64 {
    if can_play(company, absent, other, role) {
      @cost(company, role, performer) <= @cost(company, role, other)
    }
  }
}

// Each role that isn't vacant has its cheapest performer.
pub spec fn Prices.support(
  self,
  company: Company,
  absent: Performers,
  idle: Performers,
  cast: Cast,
  vacant: Roles,
) -> Bool {
  (every performer in 0..64 {
    if has(idle, performer) { @of(performer) == 0 } else { @of(performer) >= 0 }
  })
    and every role in 0..company.roles.count() {
      has(vacant, role) or @is_cheapest(company, absent, Role(role), cast[role])
    }
}

pub proof fn Prices.rule_out_fewer_moves(
  self,
  company: Company,
  absent: Performers,
  idle: Performers,
  cast: Cast,
  other: Cast,
) {
  spec count = company.roles.count()

  require is_cover(company, absent, cast), is_cover(company, absent, other)
  require @support(company, absent, idle, cast, 0)
  require every role in 0..count {
    has(idle, other[role]) or has(people_in(cast, count), other[role])
  }

  claim moves(company, cast) <= moves(company, other)

  role_by_role(self, company, absent, cast, other, count)
  prove every performer in 0..64 {
    @share(people_in(other, count), performer) <= @share(people_in(cast, count), performer)
  }

  prove @total(people_in(other, count)) <= @total(people_in(cast, count))
}

// Who plays the first `count` roles.
pub spec fn people_in(cast: Cast, count: Int) -> Performers {
  opaque

  require 0 <= count <= 64
  claim every performer in 0..64 {
    has(result, performer) == any role in 0..count { cast[role] == performer }
  }

  if count == 0 { 0 } else { people_in(cast, count - 1) | only(cast[count - 1]) }
}

spec fn Prices.share(self, people: Performers, performer: Int) -> Int {
  if has(people, performer) { @of(performer) } else { 0 }
}

spec fn Prices.total(self, people: Performers) -> Int {
  range_list(0, 64).sum(performer => @share(people, performer))
}

proof fn adding_a_person(prices: Prices, people: Performers, person: Performer, count: Int) {
  require not has(people, person), 0 <= count <= 64
  claim range_list(0, count).sum(performer => prices.share(people | only(person), performer))
    == range_list(0, count).sum(performer => prices.share(people, performer))
      + if person < count { prices.of(person) } else { 0 }

  if count > 0 { adding_a_person(prices, people, person, count - 1) }
}

proof fn role_by_role(
  prices: Prices,
  company: Company,
  absent: Performers,
  cast: Cast,
  other: Cast,
  count: Int,
) {
  require 0 <= count <= company.roles.count()
  require is_cover(company, absent, cast), is_cover(company, absent, other)
  require every role in 0..count { prices.is_cheapest(company, absent, Role(role), cast[role]) }
  claim verdict.moves_among(company, cast, count) + prices.total(people_in(cast, count))
    <= verdict.moves_among(company, other, count) + prices.total(people_in(other, count))

  unfold people_in(cast, count)
  unfold people_in(other, count)
  if count > 0 {
    last = Role(count - 1)
    role_by_role(prices, company, absent, cast, other, last)
    adding_a_person(prices, people_in(cast, last), cast[last], 64)
    adding_a_person(prices, people_in(other, last), other[last], 64)
    prove prices.cost(company, last, cast[last]) <= prices.cost(company, last, other[last])
  }
}
