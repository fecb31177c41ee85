// Words a verdict for the stage manager.
import unicode
import ./company { Cast, Company, Performers, Role, Roles }
import ./masks { members }
import ./names { Names }
import ./verdict { Shortage, Verdict, is_right }

// Returns a sheet that lists every role, or else the reason that the show can't go on.
pub fn full_sheet(company: Company, absent: Performers, verdict: Verdict) -> Text {
  proved require is_right(company, absent, verdict)

  var text = "Absent: {listed(company.performers, absent, "nobody")}\n"
  match verdict {
    :goes_on(cast) => {
      rows = members(company.roles.all()).map(role => role_row(company, cast, role))
      text.add("The show goes on.\n\n{unicode.format_table(rows, [])}")
      changed = changed_roles(company, cast)
      if changed != 0 {
        text.add("\nScenes to rehearse: {scenes_with(company, changed)}\n")
      }
    }
    :canceled(shortage) => text.add(shortage_lines(company, shortage))
  }

  text
}

// Adds a sheet that lists only the roles that change hands.
pub fn add_short_sheet(edit text: Text, company: Company, absent: Performers, verdict: Verdict) {
  proved require is_right(company, absent, verdict)

  text.add("Absent: {company.performers.list(absent)}\n")
  match verdict {
    :goes_on(cast) => add_changes(edit text, company, cast)
    :canceled(shortage) => text.add(shortage_lines(company, shortage))
  }
}

fn add_changes(edit text: Text, company: Company, cast: Cast) {
  changed = changed_roles(company, cast)
  if changed == 0 {
    text.add("The show goes on, with no changes.\n")
    return
  }

  text.add("The show goes on, with {changed.count_ones().with_noun("change", "changes")}.\n")
  for role in members(changed) {
    text.add("  {company.roles.name(role)}: {company.performers.name(cast[role])}\n")
  }

  text.add("  Scenes to rehearse: {scenes_with(company, changed)}\n")
}

fn role_row(company: Company, cast: Cast, role: Role) -> List<Text> {
  var row: List<Text> = [company.roles.name(role), company.performers.name(cast[role])]
  usual = company.usual_cast[role]
  if cast[role] != usual { row.push("in place of {company.performers.name(usual)}") }
  row
}

fn shortage_lines(company: Company, shortage: Shortage) -> Text {
  """
    The show can't go on: {headcount(shortage.available.count_ones(), shortage.roles.count_ones())}.
      Roles: {company.roles.list(shortage.roles)}
      Available: {listed(company.performers, shortage.available, "nobody")}
      Scenes at risk: {scenes_with(company, shortage.roles)}

    """
}

pub fn headcount(performers: Int, roles: Int) -> Text {
  "{performers.with_noun("performer", "performers")} for {roles.with_noun("role", "roles")}"
}

fn changed_roles(company: Company, cast: Cast) -> Roles {
  var changed: Roles = 0
  for role in 0..company.roles.count() {
    changed |= u64(cast[role] != company.usual_cast[role]) << role
  }

  changed
}

pub fn scenes_with(company: Company, roles: Roles) -> Text {
  listed(company.scenes, company.scenes_with(roles), "none")
}

fn listed(names: Names, chosen: masks.Mask, if_empty: Str) -> Text {
  if chosen == 0 { if_empty } else { names.list(chosen) }
}
