// Pins a performer to a role. This is only for turns.stet, which searches the pinned company to
// find a turn. It's part of company because no other module may change who knows a role.
part of company

// Returns a company in which the performer knows only this role, and nobody else knows it. So every
// cover has them in it. They trade places in the usual cast with the role's usual performer, who is
// taken to know whatever role they leave, so that the usual cast is still a cover.
pub fn Company.pinning(self, performer: Performer, role: Role) -> Company {
  proved require role < @roles.count()
  proved require every a in 0..@roles.count() {
    every b in 0..a { @usual_cast[a] != @usual_cast[b] }
  }

  claim result.is_pinned_from(self, performer, role)

  var learned = @learned, knowers = @knowers
  for other in 0..capacity {
    invariant every at in 0..64 {
      knowers[at] == if at < other { masks.without(@knowers[at], performer) } else { @knowers[at] }
    }

    learned[other] = masks.without(learned[other], role)
    knowers[other] = masks.without(knowers[other], performer)
  }

  learned[performer] = masks.only(role)
  knowers[role] = masks.only(performer)
  var next = Company { ..self, learned, knowers }
  if @usual_cast[..@roles.count()].find(performer) is some(left) {
    next.add_learned_role(@usual_cast[role], Role(left))
    next.set_usual_role(@usual_cast[role], Role(left))
  }

  next.set_usual_role(performer, role)
  next
}

pub spec fn Company.is_pinned_from(self, real: Company, performer: Performer, role: Role) -> Bool {
  replaced = real.usual_cast[role]
  @performers.count() == real.performers.count()
    and @roles.count() == real.roles.count()
    and (every part in 0..@roles.count() {
      usual = real.usual_cast[part]
      @usual_cast[part]
        == if part == role { performer } else if usual == performer { replaced } else { usual }
    })
    and every person in 0..64 {
      every part in 0..64 {
        has(@learned[person], part)
          == if person == performer or part == role {
            person == performer and part == role
          } else {
            has(real.learned[person], part)
              or (person == replaced
                and part < @roles.count()
                and real.usual_cast[part] == performer)
          }
      }
    }
}
