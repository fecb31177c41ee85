// What a writer needs to know of a phrasebook, and why its phrases stay as they were added.
part of phrasebook

pub proof fn Phrasebook.has_its_parts(self, company: Company) {
  require @is_for(company)
  claim @has_labels() and @selects(company, @no_scenes, 0)
  claim @phrases.has_listing(@scenes) and identical(@scenes.names, company.scenes)
  claim are_names(@phrases, @listed_roles, company.roles, ", ")
  claim are_names(@phrases, @listed_performers, company.performers, ", ")
}

pub proof fn Phrasebook.has_the_count(self, company: Company, count: Int) {
  require @is_for(company), 0 <= count <= company.roles.count()
  claim @phrases.text(@goes_on[count]) == wording.goes_on(count)
  claim @phrases.text(@cant_go_on[count]) == wording.cant_go_on(count)
  claim @phrases.text(@role_counts[count]) == wording.role_count(count)
}

pub proof fn Phrasebook.has_the_line(self, company: Company, role: Role, performer: Performer) {
  require @is_for(company), role < company.roles.count(), has(company.learned[performer], role)
  claim @phrases.text(@changes[role][performer]) == wording.cast_line(company, role, performer)

  unfold @is_for(company)
}

pub proof fn Phrasebook.selects_one_more(
  self,
  company: Company,
  before: Selection,
  roles: Roles,
  role: Role,
  after: Selection,
) {
  require @is_for(company), @selects(company, before, roles)
  require after.is_union(before, @appearances[role])
  claim @selects(company, after, roles | masks.only(role))

  unfold @is_for(company)
  unfold @selects(company, before, roles)
  unfold after.is_union(before, @appearances[role])
  @scenes.has_union(before, @appearances[role], after)
  masks.same_members(
    after.names & company.scenes.all(),
    wording.scenes_of(company, roles | masks.only(role)),
  )
}

proof fn names_are_kept(
  before: Phrases,
  after: Phrases,
  added: ByName,
  names: Names,
  ending: [u8],
) {
  require after.keeps(before), are_names(before, added, names, ending)
  claim are_names(after, added, names, ending)
}

proof fn changes_are_kept(
  before: Phrases,
  after: Phrases,
  added: [ByName; capacity],
  company: Company,
) {
  require after.keeps(before), are_changes(before, added, company, company.roles.all())
  claim are_changes(after, added, company, company.roles.all())
}
