import ./company_file
import ./model { Troupe }
import ./risks

// Follows "Planning lessons" in README.md, and tries every lesson on every set at each step.
fn model_plan(today: Troupe, up_to: Int, limits: Limits) -> Plan {
  everyone = model.numbers(today.learned.size)
  var troupe = today, chosen = List<Lesson>()
  var canceling: List<List<Int>> = [model_counts(troupe, up_to)]
  for _ in 0..limits.in_all {
    pupils = everyone.filter(pupil => {
      limits.per_pupil != troupe.learned[pupil].size - today.learned[pupil].size
    })

    advice = lessons.model_advice(troupe, pupils, up_to)
    best = advice.lessons.first() else break
    troupe.learned[best.pupil].push(Int(best.role))
    chosen.push(best)
    canceling.push(model_counts(troupe, up_to))
  }

  outlook: Outlook = if model_counts(troupe, up_to).sum() == 0 {
    :all_saved
  } else if lessons.model_advice(troupe, everyone, up_to).lessons.size > 0 {
    :more_would_help
  } else {
    :none_would_help
  }

  Plan { lessons: chosen, canceling, outlook }
}

fn model_counts(troupe: Troupe, up_to: Int) -> List<Int> {
  List.filled_by(up_to, at => troupe.absences(at + 1).count(absent => not troupe.goes_on(absent)))
}

test "the plan is the model's" (seed: u64, up_to: AbsenceSize, in_all: LessonCount) {
  set_time_limit(120s)
  plain = Troupe.random(seed, 1, 7)
  troupe = each(plain, plain.with_learners(seed))
  per_pupil: LessonCount? = each(none, 1, 2)
  limits = Limits { in_all, per_pupil }
  expect plan(company_file.parse(troupe.file()), up_to, limits) == model_plan(troupe, up_to, limits)
}

test "in a full company, each row is what risks counts once the file has the lessons so far" {
  set_time_limit(120s)
  var troupe = each(Troupe.musical(1), Troupe.musical(1).with_learners(1), Troupe.sparse(2))
  found = plan(company_file.parse(troupe.file()), 3, Limits { in_all: 20, per_pupil: 2 })
  expect found.lessons.size >= 10 and found.canceling.size == found.lessons.size + 1
  for at, counts in found.canceling {
    tallies = risks.survey(company_file.parse(troupe.file()), 3).tallies
    expect counts == tallies.map(tally => tally.canceling)

    lesson = found.lessons.get(at) else break
    expect troupe.allows(lesson.pupil, lesson.role)
    expect found.lessons.count(other => other.pupil == lesson.pupil) <= 2
    expect found.canceling[at + 1].sum() < counts.sum()
    troupe.learned[lesson.pupil].push(Int(lesson.role))
  }
}
