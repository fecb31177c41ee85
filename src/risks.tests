import ./company_file
import ./model { Troupe, mask_of, numbers_in }

fn model_survey(troupe: Troupe, up_to: Int) -> Risks {
  var risks = Risks { tallies: [], dangers: Map() }
  for size in 1..=up_to {
    sets = troupe.absences(size)
    canceling = sets.filter(absent => not troupe.goes_on(absent))
    dangerous = canceling.filter(absent => {
      absent.all(back => troupe.goes_on(absent.filter(other => other != back)))
    })

    risks.tallies.push(Tally {
      sets: sets.size,
      canceling: canceling.size,
      dangerous: dangerous.size,
    })

    for absent in dangerous {
      risks.dangers.get_or_insert(mask_of(troupe.short_roles(absent)), []).push(mask_of(absent))
    }
  }

  risks
}

test "the counts and the dangerous combinations are the model's" (seed: u64, up_to: AbsenceSize) {
  troupe = Troupe.random(seed, 1, 10)
  expect survey(company_file.parse(troupe.file()), up_to) == model_survey(troupe, up_to)
}

test "in a full company, the counts and the dangers of one absence are the model's" {
  troupe = Troupe.random(each(1, 2, 3), 64, 64)
  expect survey(company_file.parse(troupe.file()), 1) == model_survey(troupe, 1)
}

// The model is too slow for all of a full company's sets. So this repairs the casting for each of
// them, and looks the smaller sets up.
fn survey_by_repairing(company: Company, up_to: AbsenceSize) -> Risks {
  var risks = Risks { tallies: [], dangers: Map() }, canceling = Set<Performers>()
  for size in 1..=up_to {
    var tally = Tally {}
    absences.each_absence(company, size, repaired => {
      tally.sets += 1
      :canceled(shortage) = repaired.verdict() else return
      absent = repaired.absent
      canceling.add(absent)
      tally.canceling += 1
      if masks.members(absent).any(back => canceling.has(without(absent, back))) { return }

      tally.dangerous += 1
      risks.dangers.get_or_insert(shortage.roles, []).push(absent)
    })

    risks.tallies.push(tally)
  }

  risks
}

test "a full company's dangers are the smallest of the sets that can't be repaired" {
  set_time_limit(120s)
  company = company_file.parse(each(Troupe.musical(1), Troupe.sparse(2)).file())
  found = survey(company, 4)
  expect found == survey_by_repairing(company, 4)
  expect found.tallies[2].dangerous > 0 and found.tallies[3].dangerous > 0
}

test "every danger is printed, under the roles that it leaves short" {
  company = company_file.parse(each(Troupe.musical(1), Troupe.sparse(2)).file())
  found = survey(company, 4)
  var text = List<u8>(), printed: Dangers = Map(), roles: Roles = 0
  found.write(company, piece => text.extend(piece))
  for line in text.utf8_lossy().lines() {
    if line.starts_with("Roles: ") { roles = mask_of(numbers_in(line)) }
    if line.starts_with("  p") {
      printed.get_or_insert(roles, []).push(mask_of(numbers_in(line)))
    }
  }

  expect printed.size > 1 and printed == found.dangers
}
