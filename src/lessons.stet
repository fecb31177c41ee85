// Finds the most useful role to teach next, and who should learn it.
//
// A lesson lets a casting fill at most one more role, so it can only save an absence that leaves
// one vacant. It does so exactly when the role is one of those that are short, and the pupil is
// someone whom the other roles can spare. So one pass over the absences scores every lesson.
import unicode
import ./absences { AbsenceSize, Tracker, canceling }
import ./casting { Casting, Chains }
import ./company { Company, Performer, Performers, Role }
import ./counters { Counters }
import ./masks { capacity, members }
import ./verdict { is_complete }

// `saves` counts the sets of absences that would no longer cancel the show: those of one person,
// those of two, and so on.
pub data Lesson { role: Role, pupil: Performer, saves: List<Int> }

// There's one lesson for each role that's worth teaching, with its best pupil. The best is first.
pub data Advice { lessons: List<Lesson>, is_ever_canceled: Bool }

pub fn advise(company: Company, up_to: AbsenceSize) -> Advice {
  proved require is_complete(company)

  // Each size of absence narrows down a role's best pupils, so those that are left tie on `saves`.
  var best_pupils = [company.performers.all(); capacity], saves = List.filled(capacity, List<Int>())
  var is_ever_canceled = false
  for size in 1..=up_to {
    var scores = Scores { by_role: [Counters.new(); capacity], company: proof_only(company) }
    absences.find_canceling(company, size, edit scores)
    if scores.is_ever_canceled { is_ever_canceled = true }

    for role in members(company.roles.all()) {
      (most, pupils) = scores.by_role[role].highest(best_pupils[role])
      saves[role].push(most)
      best_pupils[role] = pupils
    }
  }

  var lessons = List<Lesson>()
  for role in members(company.roles.all()) {
    pupils = members(best_pupils[role]).list()
    if saves[role].sum() > 0
        and pupils.min_by(pupil => company.learned[pupil].count_ones()) is some(pupil) {
      lessons.push(Lesson { role, pupil, saves: saves[role] })
    }
  }

  lessons.sort_by(lesson => rank(company, lesson))
  Advice { lessons, is_ever_canceled }
}

// What each lesson saves, of the sets of one size.
type Scores {
  by_role: [Counters; capacity],
  is_ever_canceled: Bool = false,
  company: ProofOnly<Company>,
  sets: ProofOnly<List<Performers>> = proof_only([]),
}

Scores is Tracker {
  spec fn company(self) -> Company { @company }
  spec fn sets(self) -> [Performers] { @sets }

  inline fn add_group(edit self, casting: Casting, spare: Performers, lasts: Performers) {
    if spare != 0 { score(edit @by_role, casting, spare, lasts) }
    @is_ever_canceled = true
    @sets = proof_only(@sets + canceling(casting.company, casting.absent, lasts, 1))
  }
}

// Credits the lessons that would save the show when any one of `lasts` drops out of the casting.
simd fn score(
  edit by_role: [Counters; capacity],
  casting: Casting,
  spare: Performers,
  lasts: Performers,
) {
  proved require casting.is_canceled_by(lasts)

  if casting.vacant == 0 {
    for last in members(lasts) {
      invariant masks.is_within(_rest.remaining, lasts)

      short_roles = casting.vacating(last).shortage().roles
      for role in members(short_roles) { by_role[role].increment(spare) }
    }
  } else if casting.vacant.count_ones() == 1 {
    short_roles = casting.shortage().roles
    var chains = Chains.new()
    for last in members(lasts & spare) {
      invariant masks.is_within(_rest.remaining, lasts) and casting.can_use(chains)

      pupils = casting.dropping(last, edit chains).spare()
      for role in members(short_roles) { by_role[role].increment(pupils) }
    }
  }
}

// Lower is better. Small absences are the likeliest, so they count first. A tie goes to the role
// with fewer scenes to learn, and then to the pupil who knows fewer roles.
fn rank(company: Company, lesson: Lesson) -> (List<Int>, Int, Int) {
  (
    lesson.saves.map(count => -count),
    company.appearances[lesson.role].count_ones(),
    company.learned[lesson.pupil].count_ones(),
  )
}

pub fn Advice.describe(self, company: Company) -> Text {
  if not @is_ever_canceled {
    return "No lesson is needed: the show goes on in every case.\n"
  }

  best = @lessons.first()
    else return "No lesson would help: the show is only canceled when there are more roles than people.\n"

  var heading: List<Text> = ["Role", "Pupil", "Scenes"]
  for size in 1..=best.saves.size { heading.push("{size} out") }
  var rows: List<List<Text>> = [heading]
  for lesson in @lessons {
    var row: List<Text> = [
      company.roles.name(lesson.role),
      company.performers.name(lesson.pupil),
      "{company.appearances[lesson.role].count_ones()}",
    ]
    rows.push(row + lesson.saves.map(count => count.with_commas()))
  }

  """
    Teach {company.roles.name(best.role)} to {company.performers.name(best.pupil)}.

    The sets of absences that each lesson would save, if it were the only one:
    {unicode.format_table(rows, [:left, :left, :right, :right, :right, :right, :right])}
    """
}
