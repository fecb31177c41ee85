// Words a verdict for the stage manager.
import unicode
import ./company { Cast, Company, Performers, Role, Roles }
import ./masks { has, is_within, members, only }
import ./names { Names }
import ./picking { picked }
import ./verdict { Shortage, Verdict, is_right }
import ./wording

// Returns a sheet that lists every role, or else the reason that the show can't go on.
pub fn full_sheet(company: Company, absent: Performers, verdict: Verdict) -> Text {
  proved require is_right(company, absent, verdict)

  var text = "Absent: {listed(company.performers, absent, "nobody")}\n"
  match verdict {
    :goes_on(cast) => {
      rows = members(company.roles.all()).map(role => role_row(company, cast, role))
      text.add("The show goes on.\n\n{unicode.format_table(rows, [])}")
      changed = company.changed_roles(cast)
      if changed != 0 {
        text.add("\nScenes to rehearse: {scene_list(company, changed)}\n")
      }
    }
    :canceled(shortage) => text.add(shortage_lines(company, shortage))
  }

  text
}

// Adds a sheet that lists only the roles that change hands.
pub fn add_short_sheet(edit text: Text, company: Company, absent: Performers, verdict: Verdict) {
  proved require is_right(company, absent, verdict)
  claim text.bytes == (old text).bytes + wording.short_sheet(company, absent, verdict)

  text.add("Absent: {company.performers.list(absent)}\n")
  match verdict {
    :goes_on(cast) => add_changes(edit text, company, cast)
    :canceled(shortage) => text.add(shortage_lines(company, shortage))
  }
}

fn add_changes(edit text: Text, company: Company, cast: Cast) {
  claim text.bytes == (old text).bytes + wording.changes(company, cast)

  changed = company.changed_roles(cast)
  proof masks.same_members(changed, wording.changed_roles(company, cast))
  proof masks.empty_has_none(changed)
  if changed == 0 {
    text.add("The show goes on, with no changes.\n")
    return
  }

  text.add("The show goes on, with {changed.count_ones().with_noun("change", "changes")}.\n")
  prove text.bytes == (old text).bytes + wording.goes_on(changed.count_ones())
  spec start = text.bytes
  spec lines = wording.cast_lines(company, cast)
  spec var done: Roles = 0
  for role in members(changed) {
    invariant masks.is_partway(changed, done, _rest.remaining)
    invariant text.bytes == start + picked(lines, done)

    proof picking.one_more(lines, done, role)
    text.add("  {company.roles.name(role)}: {company.performers.name(cast[role])}\n")
    spec done = done | only(role)
  }

  proof masks.same_members(done, changed)
  text.add("  Scenes to rehearse: {scene_list(company, changed)}\n")
}

fn role_row(company: Company, cast: Cast, role: Role) -> List<Text> {
  var row: List<Text> = [company.roles.name(role), company.performers.name(cast[role])]
  usual = company.usual_cast[role]
  if cast[role] != usual { row.push("in place of {company.performers.name(usual)}") }
  row
}

fn shortage_lines(company: Company, shortage: Shortage) -> Text {
  claim result.bytes == wording.failure(company, shortage)

  """
    The show can't go on: {headcount(shortage.available.count_ones(), shortage.roles.count_ones())}.
      Roles: {company.roles.list(shortage.roles)}
      Available: {listed(company.performers, shortage.available, "nobody")}
      Scenes at risk: {scene_list(company, shortage.roles)}

    """
}

pub fn headcount(performers: Int, roles: Int) -> Text {
  "{performers.with_noun("performer", "performers")} for {roles.with_noun("role", "roles")}"
}

// Returns the names of the roles' scenes, as a sheet lists them.
pub fn scene_list(company: Company, roles: Roles) -> Text {
  claim result.bytes + "\n" == wording.scenes_line(company, roles)

  scenes = company.scenes_with(roles)
  text = listed(company.scenes, scenes, "none")
  proof masks.same_members(scenes, wording.scenes_of(company, roles))
  text
}

fn listed(names: Names, chosen: masks.Mask, if_empty: Str) -> Text {
  claim result.bytes + "\n" == wording.names_line(names, chosen, if_empty)
  claim is_within(chosen, names.all())

  if chosen == 0 { if_empty } else { names.list(chosen) }
}
