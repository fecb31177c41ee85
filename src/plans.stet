// Plans a schedule of lessons, by taking the best one at each step.
import ./absences { AbsenceSize }
import ./company { Company, Performers }
import ./lessons { Lesson, Row, advise, are_canceling_counts, can_be_helped }
import ./masks { has }
import ./verdict { is_complete }

pub type LessonCount = Int where 1 <= it <= 20

// The most lessons that a plan may have.
pub data Limits { in_all: LessonCount, per_pupil: LessonCount? }

pub data Plan {
  lessons: List<Lesson>,
  canceling: List<List<Int>>,  // the counts by size for today, and then after each lesson
  outlook: Outlook,
}

pub table Outlook | message: Str {
  all_saved       | "Nothing is left to save."
  more_would_help | "More lessons would help."
  none_would_help | "No further lesson would help."
}

// The company once the lessons have been learned.
spec fn after(company: Company, given: [Lesson]) -> Company {
  last = given.last() else return company
  after(company, given[..given.size - 1]).taught(last.pupil, last.role)
}

// The pupils who may have another lesson after these.
spec fn with_room(given: [Lesson], limits: Limits) -> Performers {
  opaque

  claim every pupil in 0..64 { has(result, pupil) == has_room(given, limits, pupil) }

  masks.set_of(pupil => has_room(given, limits, pupil))
}

spec fn has_room(given: [Lesson], limits: Limits, pupil: Int) -> Bool {
  limits.per_pupil is not some(most) or given.count(lesson => lesson.pupil == pupil) < most
}

// Each lesson is allowed and saves something, its pupil has room for it, and no other such lesson
// would do better at that step.
spec fn are_best(company: Company, up_to: Int, limits: Limits, given: [Lesson]) -> Bool {
  every at in 0..given.size {
    given[at].is_best(after(company, given[..at]), with_room(given[..at], limits), up_to)
  }
}

// Each row counts the sets that would cancel the show, had the lessons before it been learned.
spec fn are_true_rows(company: Company, up_to: Int, given: [Lesson], rows: [List<Int>]) -> Bool {
  rows.size <= given.size + 1 and every at in 0..rows.size {
    are_canceling_counts(after(company, given[..at]), up_to, rows[at])
  }
}

// The harm that must never happen: more lessons than I said that there was time for.
spec fn keeps_to(given: [Lesson], limits: Limits) -> Bool {
  given.size <= limits.in_all and every pupil in 0..64 {
    limits.per_pupil is not some(most) or given.count(lesson => lesson.pupil == pupil) <= most
  }
}

pub fn plan(company: Company, up_to: AbsenceSize, limits: Limits) -> Plan {
  proved require is_complete(company)
  claim are_best(company, up_to, limits, result.lessons) and keeps_to(result.lessons, limits)
  claim result.canceling.size == result.lessons.size + 1
    and are_true_rows(company, up_to, result.lessons, result.canceling)

  // It stops early only if no lesson that it may pick would save a set.
  claim result.lessons.size == limits.in_all
    or not can_be_helped(after(company, result.lessons), with_room(result.lessons, limits), up_to)

  // The outlook is true, whatever the limits were.
  claim (result.outlook is :all_saved)
    == every count in result.canceling[result.lessons.size] { count == 0 }
  claim result.outlook is :all_saved
    or (result.outlook is :more_would_help)
      == can_be_helped(after(company, result.lessons), company.performers.all(), up_to)

  var taught = company, chosen = List<Lesson>(), canceling = List<List<Int>>()
  while chosen.size < limits.in_all {
    invariant identical(taught, after(company, chosen)) and is_complete(taught)

    // A row comes from the pass that picks the next lesson, so the last one is still to come.
    invariant canceling.size == chosen.size and are_true_rows(company, up_to, chosen, canceling)

    advice = advise(taught, pupils_with_room(chosen, limits), up_to)
    best = advice.lessons.first() else break
    canceling.push(advice.canceling)
    taught.add_learned_role(best.pupil, best.role)
    chosen.push(best)
  }

  // The outlook is for the whole company, including the pupils who have no room left.
  last = advise(taught, taught.performers.all(), up_to)
  canceling.push(last.canceling)
  outlook: Outlook = if not last.is_ever_canceled() {
    :all_saved
  } else if last.lessons.is_empty() {
    :none_would_help
  } else {
    :more_would_help
  }

  Plan { lessons: chosen, canceling, outlook }
}

fn pupils_with_room(chosen: [Lesson], limits: Limits) -> Performers {
  claim result == with_room(chosen, limits)

  var pupils: Performers = 0
  for pupil in 0..masks.capacity {
    invariant every other in 0..64 {
      has(pupils, other) == (other < pupil and has_room(chosen, limits, other))
    }

    count = chosen.count(lesson => lesson.pupil == pupil)
    if limits.per_pupil is not some(most) or count < most {
      pupils |= masks.only(masks.Index(pupil))
    }
  }

  pupils
}

pub fn Plan.describe(self, company: Company) -> Text {
  var rows: List<Row> = [Row { labels: ["Today"], lesson: none, counts: @canceling[0] }]
  for at, lesson in @lessons {
    rows.push(Row { labels: ["{at + 1}"], lesson, counts: @canceling[at + 1] })
  }

  """
    The sets of absences that would still cancel the show:
    {lessons.format_table(company, ["Lesson"], rows)}
    {@outlook.message}

    """
}
