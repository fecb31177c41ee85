import ./company_file
import ./model { Troupe, mask_of }

fn model_survey(troupe: Troupe, up_to: Int) -> Risks {
  var risks = Risks { tallies: [], dangers: Map() }
  for size in 1..=up_to {
    sets = troupe.absences(size)
    canceling = sets.filter(absent => not troupe.goes_on(absent))
    dangerous = canceling.filter(absent => {
      absent.all(back => troupe.goes_on(absent.filter(other => other != back)))
    })

    risks.tallies.push(Tally {
      sets: sets.size,
      canceling: canceling.size,
      dangerous: dangerous.size,
    })

    for absent in dangerous {
      risks.dangers.get_or_insert(mask_of(troupe.short_roles(absent)), []).push(mask_of(absent))
    }
  }

  risks
}

test "the counts and the dangerous combinations are the model's" (seed: u64, up_to: AbsenceSize) {
  troupe = Troupe.random(seed, 1, 10)
  expect survey(company_file.parse(troupe.file()), up_to) == model_survey(troupe, up_to)
}

test "so are the single absences of a full company" {
  troupe = Troupe.random(each(1, 2, 3), 64, 64)
  expect survey(company_file.parse(troupe.file()), 1) == model_survey(troupe, 1)
}
