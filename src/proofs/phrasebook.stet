// What a writer needs to know of a phrasebook, one phrase at a time.
part of phrasebook

pub proof fn Phrasebook.has_its_parts(self, company: Company) {
  require @is_for(company)
  claim @has_labels() and @selects(company, @no_scenes, 0)
  claim @phrases.has_listing(@scenes) and identical(@scenes.names, company.scenes)
  claim are_names(@phrases, @listed_roles, company.roles, ", ")
  claim are_names(@phrases, @listed_performers, company.performers, ", ")

  unfold @is_for(company)
  unfold @has_names(company)
  masks.same_members(wording.scenes_of(company, 0), 0)
}

pub proof fn Phrasebook.has_the_count(self, company: Company, count: Int) {
  require @is_for(company), 0 <= count <= company.roles.count()
  claim @phrases.text(@goes_on[count]) == wording.goes_on(count)
  claim @phrases.text(@cant_go_on[count]) == wording.cant_go_on(count)
  claim @phrases.text(@role_counts[count]) == wording.role_count(count)

  unfold @is_for(company)
  unfold @has_counts(company)
}

pub proof fn Phrasebook.has_the_line(self, company: Company, role: Role, performer: Performer) {
  require @is_for(company), role < company.roles.count(), has(company.learned[performer], role)
  claim @phrases.text(@changes[role][performer]) == wording.cast_line(company, role, performer)

  unfold @is_for(company)
  unfold @has_changes(company)
}

pub proof fn Phrasebook.selects_one_more(
  self,
  company: Company,
  before: Selection,
  roles: Roles,
  role: Role,
  after: Selection,
) {
  require @is_for(company), @selects(company, before, roles)
  require after.is_union(before, @appearances[role])
  claim @selects(company, after, roles | masks.only(role))

  unfold @is_for(company)
  unfold @selects(company, before, roles)
  unfold after.is_union(before, @appearances[role])
  @scenes.has_union(before, @appearances[role], after)
  masks.same_members(
    after.names & company.scenes.all(),
    wording.scenes_of(company, roles | masks.only(role)),
  )
}
