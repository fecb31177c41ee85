import ./company_file
import ./model { Troupe }

// Teaches the role, and tries each absence that used to cancel the show again.
fn model_lesson(
  troupe: Troupe,
  canceling: [List<Int>],
  up_to: Int,
  role: Int,
  pupil: Int,
) -> Lesson {
  var taught = troupe, saves = List.filled(up_to, 0)
  taught.learned[pupil].push(role)
  for absent in canceling {
    if taught.goes_on(absent) { saves[absent.size - 1] += 1 }
  }

  Lesson { role: Role(role), pupil: Performer(pupil), saves }
}

fn model_is_better(troupe: Troupe, a: Lesson, b: Lesson) -> Bool {
  if a.saves != b.saves { return a.saves > b.saves }
  (troupe.appearances[a.role].size, troupe.learned[a.pupil].size, a.role, a.pupil)
    < (troupe.appearances[b.role].size, troupe.learned[b.pupil].size, b.role, b.pupil)
}

pub fn model_advice(troupe: Troupe, among: [Int], up_to: Int) -> Advice {
  canceling = model.numbers(up_to)
    .flat_map(at => troupe.absences(at + 1))
    .filter(absent => not troupe.goes_on(absent))
  all = troupe.roles().flat_map(role => {
    among.map(pupil => model_lesson(troupe, canceling, up_to, role, pupil))
  })

  counts = List.filled_by(up_to, at => canceling.count(absent => absent.size == at + 1))
  Advice { lessons: best_by_role(troupe, all), canceling: counts }
}

fn best_by_role(troupe: Troupe, take all: List<Lesson>) -> List<Lesson> {
  all.retain(lesson => troupe.allows(lesson.pupil, lesson.role))
  all.sort_with((a, b) => model_is_better(troupe, a, b))

  var lessons = List<Lesson>()
  for lesson in all {
    is_first_for_role = lessons.all(better => better.role != lesson.role)
    if is_first_for_role and lesson.saves.any(count => count > 0) { lessons.push(lesson) }
  }

  lessons
}

test "the advice is what trying every lesson finds" (seed: u64, up_to: AbsenceSize) {
  troupe = each(Troupe.random(seed, 1, 8), Troupe.random(seed, 1, 8).with_learners(seed))
  company = company_file.parse(troupe.file())
  advice = advise(company, company.performers.all(), up_to)
  expect advice == model_advice(troupe, model.numbers(troupe.learned.size), up_to)

  // The reason that `describe` gives when no lesson helps is true.
  if advice.lessons.is_empty() and troupe.learners.is_empty() {
    for size in 1..=up_to {
      for absent in troupe.absences(size) {
        expect troupe.goes_on(absent) or troupe.learned.size - size < troupe.usual.size
      }
    }
  }
}

test "a pupil who is left out makes way for the next best" (seed: u64, among: u8) {
  troupe = each(Troupe.random(seed, 1, 8), Troupe.random(seed, 1, 8).with_learners(seed))
  pupils = model.numbers(troupe.learned.size).filter(pupil => has(among, pupil))
  expect advise(company_file.parse(troupe.file()), among, 3) == model_advice(troupe, pupils, 3)
}

// The model is too slow for a full company. So this gives each lesson, and asks `cover` again about
// each set that left the lesson's role short. Any other set still has its shortage.
fn every_lesson(company: Company, up_to: AbsenceSize) -> List<Lesson> {
  var sets_by_role = List.filled(capacity, List<Performers>())
  for size in 1..=up_to {
    absences.each_absence(company, size, repaired => {
      :canceled(shortage) = repaired.verdict() else return
      for role in members(shortage.roles) { sets_by_role[role].push(repaired.absent) }
    })
  }

  var lessons = List<Lesson>()
  for role in members(company.roles.all()) {
    for pupil in members(company.performers.all()) {
      var taught = company, saves = List.filled(up_to, 0)
      taught.add_learned_role(pupil, role)
      for absent in sets_by_role[role] {
        if casting.cover(taught, absent) is :goes_on(_) { saves[absent.count_ones() - 1] += 1 }
      }

      lessons.push(Lesson { role, pupil, saves })
    }
  }

  lessons
}

test "in a full company, no lesson does better than those that are advised" {
  set_time_limit(120s)
  (troupe, up_to) =
    each((Troupe.musical(1), 4), (Troupe.sparse(2), 3), (Troupe.random(3, 64, 64), 1))
  all = every_lesson(company_file.parse(troupe.file()), up_to)
  with_learners = troupe.with_learners(1)
  expect with_learners.learners.size > 0
  for variant in [troupe, with_learners] {
    lessons = advise(company_file.parse(variant.file()), masks.first(64), up_to).lessons
    expect lessons.size > 0 and lessons == best_by_role(variant, all)
  }
}

test "a tie goes to the shorter role, and to the pupil who knows less" {
  company = company_file.parse("""
    scene Harbor
    scene Storm
    role Captain: Harbor, Storm
    role Mate: Storm
    role Cook: Storm
    performer Ada: *Captain
    performer Bo: *Mate
    performer Cy: *Cook
    performer Di: Cook
    performer Ed:
    """)
  expect advise(company, company.performers.all(), 1).lessons
    == [Lesson { role: 1, pupil: 4, saves: [1] }, Lesson { role: 0, pupil: 4, saves: [1] }]
}
