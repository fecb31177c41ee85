// Who is in the company, which roles they know or could learn, and which scenes those roles are in.
import ./masks { Index, Mask, capacity, has }
import ./names { Names }

part pinning

pub type Performer = Index
pub type Role = Index

pub type Performers = Mask
pub type Roles = Mask
pub type Scenes = Mask

// Who plays each role. Entries past the last role mean nothing.
pub type Cast = [Performer; capacity]

// What the file's learner lines say.
pub data Learners {
  listed: Performers = 0,                           // those who have a line, even an empty one
  by_role: [Performers; capacity] = [0; capacity],  // who could be taught it
}

// Who knows a role is stored both ways, so that a search can go either way.
pub type Company {
  pub performers: Names = Names.new(),
  pub roles: Names = Names.new(),
  pub scenes: Names = Names.new(),
  pub readonly learned: [Roles; capacity] = [0; capacity],       // by performer
  pub readonly knowers: [Performers; capacity] = [0; capacity],  // by role
  pub appearances: [Scenes; capacity] = [0; capacity],           // by role
  pub readonly usual_cast: Cast = [0; capacity],
  pub learners: Learners = Learners {},
}
  claim every performer in 0..64 {
    every role in 0..64 {
      has(@learned[performer], role) == has(@knowers[role], performer)
    }
  }

pub fn Company.new() -> Company { Company {} }

// Records that the performer knows the role, whether from the file or from a lesson.
pub fn Company.add_learned_role(edit self, performer: Performer, role: Role) {
  claim every person in 0..64 {
    every part in 0..64 {
      has(@learned[person], part)
        == (has(old @learned[person], part) or (person == performer and part == role))
    }
  }

  @learned[performer] |= masks.only(role)
  @knowers[role] |= masks.only(performer)
}

// The company after one lesson.
pub spec fn Company.taught(self, pupil: Performer, role: Role) -> Company {
  opaque

  claim result.performers.count() == @performers.count() and result.roles.count() == @roles.count()
  claim every person in 0..64 {
    every part in 0..64 {
      has(result.learned[person], part)
        == (has(@learned[person], part) or (person == pupil and part == role))
    }
  }

  var next = self
  next.add_learned_role(pupil, role)
  next
}

pub fn Company.set_usual_role(edit self, performer: Performer, role: Role) {
  @usual_cast[role] = performer
}

// Returns the roles that the cast takes from their usual performers.
pub fn Company.changed_roles(self, cast: Cast) -> Roles {
  claim every role in 0..64 {
    has(result, role) == (role < @roles.count() and cast[role] != @usual_cast[role])
  }

  var changed: Roles = 0
  for role in 0..@roles.count() { changed |= u64(cast[role] != @usual_cast[role]) << role }

  changed
}

pub fn Company.has_learner_lines(self) -> Bool { @learners.listed != 0 }

// Once a file has any learner line, the only allowed lessons are those that such lines list.
pub spec fn Company.allows(self, pupil: Performer, role: Role) -> Bool {
  pupil < @performers.count() and (@learners.listed == 0 or has(@learners.by_role[role], pupil))
}

pub fn Company.allowed_pupils(self, role: Role) -> Performers {
  claim every pupil: Performer { has(result, pupil) == @allows(pupil, role) }

  if @has_learner_lines() { @performers.all() & @learners.by_role[role] } else { @performers.all() }
}

// Returns everyone who knows at least one of the roles.
pub fn Company.knowers_of(self, roles: Roles) -> Performers {
  claim every performer in 0..64 {
    has(result, performer)
      == any role in 0..64 { has(roles, role) and has(@learned[performer], role) }
  }

  masks.union_of(@knowers, roles)
}

// Returns the scenes that have at least one of the roles.
pub fn Company.scenes_with(self, roles: Roles) -> Scenes { masks.union_of(@appearances, roles) }
