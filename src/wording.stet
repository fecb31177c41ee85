// What a short sheet says, byte for byte. The code that writes one is proved against this.
import ./company { Cast, Company, Performers, Roles, Scenes }
import ./masks { Mask, has }
import ./names { Names }
import ./picking { picked, text_at }
import ./verdict { Shortage, Verdict }

pub spec fn short_sheet(company: Company, absent: Performers, verdict: Verdict) -> [u8] {
  "Absent: " + company.performers.listed(absent) + "\n" + body(company, verdict)
}

pub spec fn body(company: Company, verdict: Verdict) -> [u8] {
  match verdict {
    :goes_on(cast) => changes(company, cast)
    :canceled(shortage) => failure(company, shortage)
  }
}

pub spec fn changes(company: Company, cast: Cast) -> [u8] {
  opaque

  roles = changed_roles(company, cast)
  goes_on(roles.count_ones())
    + picked(cast_lines(company, cast), roles)
    + if roles == 0 { [] } else { "  Scenes to rehearse: " + scenes_line(company, roles) }
}

pub spec fn goes_on(count: Int) -> [u8] {
  opaque

  number = if count == 0 { "no changes" } else { counted(count, "change") }
  "The show goes on, with " + number + ".\n"
}

pub spec fn changed_roles(company: Company, cast: Cast) -> Roles {
  opaque

  claim every role in 0..64 {
    has(result, role) == (role < company.roles.count() and cast[role] != company.usual_cast[role])
  }

  masks.set_of(role => 0 <= role < company.roles.count() and cast[role] != company.usual_cast[role])
}

// Each role's line, whether or not it's printed.
pub spec fn cast_lines(company: Company, cast: Cast) -> [List<u8>] {
  opaque

  claim every role in 0..64 {
    text_at(result, role) == cast_line(company, role, cast[role])
  }

  range_list(0, 64).map(role => cast_line(company, role, cast.get(role) else 0))
}

pub spec fn cast_line(company: Company, role: Int, performer: Int) -> [u8] {
  opaque

  "  " + company.roles.spelling(role) + ": " + company.performers.spelling(performer) + "\n"
}

pub spec fn failure(company: Company, shortage: Shortage) -> [u8] {
  opaque

  cant_go_on(shortage.available.count_ones())
    + role_count(shortage.roles.count_ones())
    + company.roles.listed(shortage.roles)
    + "\n  Available: "
    + names_line(company.performers, shortage.available, "nobody")
    + "  Scenes at risk: "
    + scenes_line(company, shortage.roles)
}

pub spec fn cant_go_on(performers: Int) -> [u8] {
  opaque

  "The show can't go on: " + counted(performers, "performer") + " for "
}

pub spec fn role_count(roles: Int) -> [u8] {
  opaque

  counted(roles, "role") + ".\n  Roles: "
}

pub spec fn scenes_line(company: Company, roles: Roles) -> [u8] {
  names_line(company.scenes, scenes_of(company, roles), "none")
}

pub spec fn scenes_of(company: Company, roles: Roles) -> Scenes {
  opaque

  claim every scene in 0..64 {
    has(result, scene) == (scene < company.scenes.count() and appears(company, roles, scene))
  }

  masks.set_of(scene => scene < company.scenes.count() and appears(company, roles, scene))
}

pub spec fn appears(company: Company, roles: Roles, scene: Int) -> Bool {
  any role in 0..64 { has(roles, role) and has(company.appearances[role], scene) }
}

pub spec fn names_line(names: Names, chosen: Mask, if_empty: [u8]) -> [u8] {
  (if chosen == 0 { if_empty } else { names.listed(chosen) }) + "\n"
}

spec fn counted(count: Int, noun: [u8]) -> [u8] {
  decimal_with_commas(count) + " " + if count == 1 { noun } else { noun + "s" }
}
