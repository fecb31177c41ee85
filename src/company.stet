// Who is in the company, which roles they know or could learn, and which scenes those roles are in.
import ./masks { Index, Mask, capacity, has }
import ./names { Names }

pub type Performer = Index
pub type Role = Index

pub type Performers = Mask
pub type Roles = Mask
pub type Scenes = Mask

// Who plays each role. Entries past the last role mean nothing.
pub type Cast = [Performer; capacity]

// What the file's learner lines say.
pub data Learners {
  listed: Performers = 0,                           // those who have a line, even an empty one
  by_role: [Performers; capacity] = [0; capacity],  // who could be taught it
}

// Who knows a role is stored both ways, so that a search can go either way.
pub type Company {
  pub performers: Names = Names.new(),
  pub roles: Names = Names.new(),
  pub scenes: Names = Names.new(),
  pub readonly learned: [Roles; capacity] = [0; capacity],       // by performer
  pub readonly knowers: [Performers; capacity] = [0; capacity],  // by role
  pub appearances: [Scenes; capacity] = [0; capacity],           // by role
  pub readonly usual_cast: Cast = [0; capacity],
  pub learners: Learners = Learners {},
}
  claim every performer in 0..64 {
    every role in 0..64 {
      has(@learned[performer], role) == has(@knowers[role], performer)
    }
  }

pub fn Company.new() -> Company { Company {} }

// Records that the performer knows the role, whether from the file or from a lesson.
pub fn Company.add_learned_role(edit self, performer: Performer, role: Role) {
  claim every person in 0..64 {
    every part in 0..64 {
      has(@learned[person], part)
        == (has(old @learned[person], part) or (person == performer and part == role))
    }
  }

  @learned[performer] |= masks.only(role)
  @knowers[role] |= masks.only(performer)
}

// The company after one lesson.
pub spec fn Company.taught(self, pupil: Performer, role: Role) -> Company {
  opaque

  claim result.performers.count() == @performers.count() and result.roles.count() == @roles.count()
  claim every person in 0..64 {
    every part in 0..64 {
      has(result.learned[person], part)
        == (has(@learned[person], part) or (person == pupil and part == role))
    }
  }

  var next = self
  next.add_learned_role(pupil, role)
  next
}

pub fn Company.set_usual_role(edit self, performer: Performer, role: Role) {
  @usual_cast[role] = performer
}

// Returns a company in which the performer knows only this role, and nobody else knows it. So every
// cover has them in it. They trade places in the usual cast with the role's usual performer, who is
// taken to know whatever role they leave, so that the usual cast is still a cover.
pub fn Company.pinning(self, performer: Performer, role: Role) -> Company {
  proved require role < @roles.count()
  proved require every a in 0..@roles.count() {
    every b in 0..a { @usual_cast[a] != @usual_cast[b] }
  }

  claim result.is_pinned_from(self, performer, role)

  var learned = @learned, knowers = @knowers
  for other in 0..capacity {
    invariant every at in 0..64 {
      knowers[at] == if at < other { masks.without(@knowers[at], performer) } else { @knowers[at] }
    }

    learned[other] = masks.without(learned[other], role)
    knowers[other] = masks.without(knowers[other], performer)
  }

  learned[performer] = masks.only(role)
  knowers[role] = masks.only(performer)
  var next = Company { ..self, learned, knowers }
  if @usual_cast[..@roles.count()].find(performer) is some(left) {
    next.add_learned_role(@usual_cast[role], Role(left))
    next.set_usual_role(@usual_cast[role], Role(left))
  }

  next.set_usual_role(performer, role)
  next
}

pub spec fn Company.is_pinned_from(self, real: Company, performer: Performer, role: Role) -> Bool {
  replaced = real.usual_cast[role]
  @performers.count() == real.performers.count()
    and @roles.count() == real.roles.count()
    and (every part in 0..@roles.count() {
      usual = real.usual_cast[part]
      @usual_cast[part]
        == if part == role { performer } else if usual == performer { replaced } else { usual }
    })
    and every person in 0..64 {
      every part in 0..64 {
        has(@learned[person], part)
          == if person == performer or part == role {
            person == performer and part == role
          } else {
            has(real.learned[person], part)
              or (person == replaced
                and part < @roles.count()
                and real.usual_cast[part] == performer)
          }
      }
    }
}

// Returns the roles that the cast takes from their usual performers.
pub fn Company.changed_roles(self, cast: Cast) -> Roles {
  claim every role in 0..64 {
    has(result, role) == (role < @roles.count() and cast[role] != @usual_cast[role])
  }

  var changed: Roles = 0
  for role in 0..@roles.count() { changed |= u64(cast[role] != @usual_cast[role]) << role }

  changed
}

pub fn Company.has_learner_lines(self) -> Bool { @learners.listed != 0 }

// Once a file has any learner line, the only allowed lessons are those that such lines list.
pub spec fn Company.allows(self, pupil: Performer, role: Role) -> Bool {
  pupil < @performers.count() and (@learners.listed == 0 or has(@learners.by_role[role], pupil))
}

pub fn Company.allowed_pupils(self, role: Role) -> Performers {
  claim every pupil: Performer { has(result, pupil) == @allows(pupil, role) }

  if @has_learner_lines() { @performers.all() & @learners.by_role[role] } else { @performers.all() }
}

// Returns everyone who knows at least one of the roles.
pub fn Company.knowers_of(self, roles: Roles) -> Performers {
  claim every performer in 0..64 {
    has(result, performer)
      == any role in 0..64 { has(roles, role) and has(@learned[performer], role) }
  }

  masks.union_of(@knowers, roles)
}

// Returns the scenes that have at least one of the roles.
pub fn Company.scenes_with(self, roles: Roles) -> Scenes { masks.union_of(@appearances, roles) }
