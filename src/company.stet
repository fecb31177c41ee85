// Who is in the company, which roles they know, and which scenes those roles are in.
import ./masks { Index, Mask, capacity }
import ./names { Names }

pub type Performer = Index
pub type Role = Index

pub type Performers = Mask
pub type Roles = Mask
pub type Scenes = Mask

// Who plays each role. Entries past the last role mean nothing.
pub type Cast = [Performer; capacity]

// `learned` and `knowers` are one relation, stored both ways so that a search can go either way.
pub type Company {
  pub performers: Names = Names.new(),
  pub roles: Names = Names.new(),
  pub scenes: Names = Names.new(),
  pub readonly learned: [Roles; capacity] = [0; capacity],       // by performer
  pub readonly knowers: [Performers; capacity] = [0; capacity],  // by role
  pub appearances: [Scenes; capacity] = [0; capacity],           // by role
  pub usual_cast: Cast = [0; capacity],
}

pub fn Company.new() -> Company { Company {} }

pub fn Company.teach(edit self, performer: Performer, role: Role) {
  @learned[performer] |= masks.only(role)
  @knowers[role] |= masks.only(performer)
}

// Returns everyone who knows at least one of the roles.
pub fn Company.knowers_of(self, roles: Roles) -> Performers { masks.union_of(@knowers, roles) }

// Returns the scenes that have at least one of the roles.
pub fn Company.scenes_with(self, roles: Roles) -> Scenes { masks.union_of(@appearances, roles) }
