// Finds the most useful role to teach next, and who should learn it.
//
// A lesson lets a casting fill at most one more role, so it can only save an absence that leaves
// one vacant. It does so exactly when the role is one of those that are short, and the pupil is
// someone whom the other roles can spare. So one pass over the absences scores every lesson.
import unicode
import ./absences { AbsenceSize, Tracker, canceling, canceling_sets }
import ./casting { Casting, Chains }
import ./company { Company, Performer, Performers, Role, Roles }
import ./counters { Counters }
import ./masks { capacity, has, is_within, members, only, without }
import ./verdict { can_go_on, is_complete }

part proofs/lessons

// `saves` counts the sets of absences that would no longer cancel the show: those of one person,
// those of two, and so on.
pub data Lesson { role: Role, pupil: Performer, saves: List<Int> }

// There's one lesson for each role that's worth teaching, with its best allowed pupil. The best is
// first.
pub data Advice {
  lessons: List<Lesson>,
  canceling: List<Int>,  // how many sets of each size cancel the show before any of them
}

pub fn Advice.is_ever_canceled(self) -> Bool { @canceling.any(count => count > 0) }

// These are the counts of canceling sets that `risks` gives, for the sizes from 1 to `up_to`.
pub spec fn are_canceling_counts(company: Company, up_to: Int, counts: [Int]) -> Bool {
  counts.size == up_to
    and every at in 0..counts.size { counts[at] == canceling_sets(company, at + 1).size }
}

// The file allows the lesson, and its pupil is among those who are being considered.
spec fn is_eligible(company: Company, among: Performers, role: Role, pupil: Performer) -> Bool {
  company.allows(pupil, role) and has(among, pupil)
}

// How many sets of one size cancel the show, and wouldn't after the lesson.
spec fn saved(company: Company, size: Int, role: Role, pupil: Performer) -> Int {
  saved_of(company, canceling_sets(company, size), role, pupil)
}

spec fn saved_of(company: Company, sets: [Performers], role: Role, pupil: Performer) -> Int {
  opaque

  claim result >= 0

  sets.count(set => can_go_on(company.taught(pupil, role), set))
}

// The lesson is eligible, and it saves what it says.
spec fn Lesson.is_true(self, company: Company, among: Performers, up_to: Int) -> Bool {
  @role < company.roles.count()
    and is_eligible(company, among, @role, @pupil)
    and @saves.size == up_to
    and ties(company, @role, @pupil, @saves, up_to)
}

// Teaching the role to the pupil saves just these numbers of sets, for the first `count` sizes.
spec fn ties(company: Company, role: Role, pupil: Performer, saves: [Int], count: Int) -> Bool {
  every at in 0..min(count, saves.size) { saved(company, at + 1, role, pupil) == saves[at] }
}

// It saves more sets of some size, and as many of each smaller size.
spec fn beats(company: Company, role: Role, pupil: Performer, saves: [Int]) -> Bool {
  opaque

  any at in 0..saves.size {
    saved(company, at + 1, role, pupil) > saves[at] and ties(company, role, pupil, saves, at)
  }
}

spec fn no_pupil_beats(company: Company, among: Performers, role: Role, saves: [Int]) -> Bool {
  every pupil: Performer {
    if is_eligible(company, among, role, pupil) { not beats(company, role, pupil, saves) }
  }
}

spec fn is_worth_teaching(company: Company, among: Performers, up_to: Int, role: Role) -> Bool {
  opaque

  any pupil: Performer {
    is_eligible(company, among, role, pupil)
      and any at in 0..up_to { saved(company, at + 1, role, pupil) > 0 }
  }
}

// The lesson is eligible and saves something, and no eligible lesson does better.
pub spec fn Lesson.is_best(self, company: Company, among: Performers, up_to: Int) -> Bool {
  @is_true(company, among, up_to)
    and (any count in @saves { count > 0 })
    and every role in 0..company.roles.count() {
      no_pupil_beats(company, among, Role(role), @saves)
    }
}

// Some eligible lesson would save a set.
pub spec fn can_be_helped(company: Company, among: Performers, up_to: Int) -> Bool {
  any role in 0..company.roles.count() { is_worth_teaching(company, among, up_to, Role(role)) }
}

// Considers the lessons that the file allows, for the pupils in `among`.
pub fn advise(company: Company, among: Performers, up_to: AbsenceSize) -> Advice {
  proved require is_complete(company)
  claim are_canceling_counts(company, up_to, result.canceling)

  // Each lesson saves as many sets as it says, and has its role's best pupil of those considered.
  claim every lesson in result.lessons {
    lesson.is_true(company, among, up_to)
      and no_pupil_beats(company, among, lesson.role, lesson.saves)
  }

  // The roles that are listed are those that are worth teaching.
  claim every role in 0..company.roles.count() {
    is_worth_teaching(company, among, up_to, Role(role))
      == any lesson in result.lessons { lesson.role == role }
  }

  // No eligible lesson, listed or not, does better than the first.
  claim if result.lessons.first() is some(best) { best.is_best(company, among, up_to) }
  claim can_be_helped(company, among, up_to) == (result.lessons.size > 0)

  var contests = List.filled_by(company.roles.count(), role => {
    Contest { leaders: company.allowed_pupils(Role(role)) & among }
  })

  var counts = List<Int>()
  for size in 1..up_to + 1 {
    // Each role's leaders are its best pupils, going by the smaller sizes.
    invariant are_fair(company, among, contests, size - 1)

    scores = Scores.of(company, size)
    counts.push(scores.canceling)
    scores.narrow(edit contests, proof_only(among), proof_only(size))
  }

  var lessons = winners(company, proof_only(among), contests, proof_only(up_to))
  put_best_first(company, edit lessons)
  proof the_first_is_unbeaten(company, among, up_to, lessons)
  Advice { lessons, canceling: counts }
}

fn put_best_first(company: Company, edit lessons: List<Lesson>) {
  claim is_permutation(lessons, old lessons)
  claim every lesson in lessons { not lessons[0].saves < lesson.saves }

  lessons.sort_by(lesson => merit(company, lesson))
  prove every at in 0..lessons.size {
    not merit(company, lessons[lessons.size - 1]) < merit(company, lessons[at])
  }

  lessons.reverse()
}

// Small absences are the likeliest, so they count first. A tie goes to the role with fewer scenes
// to learn, then to the pupil who knows fewer roles, and then to the earlier role.
fn merit(company: Company, lesson: Lesson) -> (List<Int>, Int, Int, Int) {
  (
    lesson.saves,
    -company.appearances[lesson.role].count_ones(),
    -company.learned[lesson.pupil].count_ones(),
    -Int(lesson.role),
  )
}

// A role's best pupils so far. Each size of absence narrows them down, so they tie on `saves`.
type Contest { leaders: Performers, saves: List<Int> = [] }

// Returns a lesson for each role that's worth teaching.
fn winners(
  company: Company,
  among: ProofOnly<Performers>,
  contests: [Contest],
  up_to: ProofOnly<Int>,
) -> List<Lesson> {
  proved require are_fair(company, among, contests, up_to)
  claim are_winners(company, among, up_to, result, company.roles.count())

  var lessons = List<Lesson>()
  for role, contest in contests {
    proof a_contest_shows_the_worth(company, among, Role(role), contest)
    if contest.saves.any(count => count > 0) {
      pupil = least_learned(company, contest.leaders)
      lessons.push(Lesson { role: Role(role), pupil, saves: contest.saves })
    }
  }

  lessons
}

// Returns the first of the pupils who know the fewest roles.
fn least_learned(company: Company, pupils: Performers) -> Performer {
  require pupils != 0
  claim has(pupils, result)

  var others = pupils, least = masks.pop(edit others)
  for pupil in members(others) {
    invariant is_within(_rest.remaining, pupils) and has(pupils, least)

    if company.learned[pupil].count_ones() < company.learned[least].count_ones() { least = pupil }
  }

  least
}

type ByRole = [Counters; capacity]  // with a counter for each pupil

// What each lesson saves, of the sets of one size.
type Scores {
  by_role: ByRole,
  canceling: Int = 0,
  company: ProofOnly<Company>,
  sets: ProofOnly<List<Performers>> = proof_only([]),
}
  claim has_counted(@by_role, @company, @sets) and @canceling == @sets.size

inline fn Scores.of(company: Company, size: AbsenceSize) -> Scores {
  proved require is_complete(company)
  claim identical(result.company, company) and result.sets == canceling_sets(company, size)

  by_role = [Counters.new(); capacity]
  var scores = Scores { by_role, company: proof_only(company) }
  absences.find_canceling(company, size, edit scores)
  scores
}

// Keeps the leaders of each contest who save the most of these sets.
fn Scores.narrow(
  self,
  edit contests: [Contest],
  among: ProofOnly<Performers>,
  size: ProofOnly<Int>,
) {
  proved require are_fair(@company, among, contests, size - 1)
    and @sets == canceling_sets(@company, size)
  claim are_fair(@company, among, contests, size)

  for role in 0..contests.size {
    // The earlier roles have been narrowed by this size, and the others haven't yet.
    invariant every other in 0..contests.size {
      contests[other].is_fair(@company, among, Role(other))
        and contests[other].saves.size == if other < role { size } else { size - 1 }
    }

    spec before = contests[role]
    (most, leaders) = @by_role[role].highest(contests[role].leaders)
    contests[role].saves.push(most)
    contests[role].leaders = leaders
    proof narrowing_is_fair(self, among, Role(role), before, contests[role], most)
  }
}

Scores is Tracker {
  spec fn company(self) -> Company { @company }
  spec fn sets(self) -> [Performers] { @sets }

  inline fn add_group(edit self, casting: Casting, spare: Performers, lasts: Performers) {
    proof absences.each_last_makes_a_set(casting, lasts)
    proof if spare == 0 { skipping_them_all(@by_role, @sets, casting, lasts) }
    if spare != 0 { score(edit @by_role, @sets, casting, spare, lasts) }
    @canceling += lasts.count_ones()
    @sets = proof_only(@sets + canceling(casting.company, casting.absent, lasts, 1))
  }
}

// Credits the lessons that would save the show when any one of `lasts` drops out of the casting.
simd fn score(
  edit by_role: ByRole,
  counted: ProofOnly<List<Performers>>,
  casting: Casting,
  spare: Performers,
  lasts: Performers,
) {
  spec company = casting.company
  proved require casting.has_spare(spare) and casting.is_canceled_by(lasts)
  proved require has_counted(by_role, company, counted)
  claim has_counted(by_role, company, counted + group(casting, lasts))

  spec var done: [Performers] = counted
  if casting.vacant == 0 {
    spec var left = lasts
    for last in members(lasts) {
      invariant _rest.remaining == left and is_within(left, lasts)
      invariant done + group(casting, left) == counted + group(casting, lasts)

      next = casting.vacating(last)
      short_roles = next.shortage().roles
      proof the_same_pupils_save_it(casting, last, next, short_roles, spare)
      spec before = by_role
      credit(edit by_role, short_roles, spare)
      proof counting_one_more(before, by_role, company, done, next.absent, short_roles, spare)
      proof taking_one_from_a_group(casting, left)
      spec left = without(left, last)
      spec done = done + [next.absent]
    }

    proof taking_one_from_a_group(casting, 0)
  } else if casting.vacant.count_ones() == 1 {
    short_roles = casting.shortage().roles
    var chains = Chains.new()
    spec var left = lasts & spare
    for last in members(lasts & spare) {
      invariant _rest.remaining == left and is_within(left, lasts & spare)
      invariant done + group(casting, left) == counted + group(casting, lasts & spare)

      next = casting.dropping(last, edit chains)
      pupils = next.spare()
      proof the_same_roles_save_it(casting, last, next, short_roles, pupils)
      spec before = by_role
      credit(edit by_role, short_roles, pupils)
      proof counting_one_more(before, by_role, company, done, next.absent, short_roles, pupils)
      proof taking_one_from_a_group(casting, left)
      spec left = without(left, last)
      spec done = done + [next.absent]
    }

    proof taking_one_from_a_group(casting, 0)
    proof skipping_the_hopeless(by_role, counted, casting, lasts, lasts & spare)
  } else {
    proof masks.empty_has_none(casting.vacant)
    proof skipping_them_all(by_role, counted, casting, lasts)
  }
}

// Adds one to the count for teaching any of the roles to any of the pupils.
inline fn credit(edit by_role: ByRole, roles: Roles, pupils: Performers) {
  claim is_credited(old by_role, by_role, roles, pupils)

  for role in members(roles) {
    invariant is_within(_rest.remaining, roles)
    invariant is_credited(old by_role, by_role, roles & ~_rest.remaining, pupils)

    by_role[role].increment(pupils)
  }
}

pub fn Advice.describe(self, company: Company) -> Text {
  if not @is_ever_canceled() {
    return "No lesson is needed: the show goes on in every case.\n"
  }

  best = @lessons.first() else {
    reason = if company.has_learner_lines() {
      "none that the file allows would save a set of absences"
    } else {
      "the show is only canceled when there are more roles than people"
    }

    return "No lesson would help: {reason}.\n"
  }

  rows = @lessons.map(lesson => Row { lesson, counts: lesson.saves })
  """
    Teach {company.roles.name(best.role)} to {company.performers.name(best.pupil)}.

    The sets of absences that each lesson would save, if it were the only one:
    {format_table(company, [], rows)}
    """
}

// A row in the table of `teach` or of `plan`, with a count for each size of absence.
pub data Row { labels: List<Text> = [], lesson: Lesson?, counts: List<Int> }

// Lays out the rows' labels under `label_headings`, and then their lessons and counts.
pub fn format_table(company: Company, label_headings: [Text], rows: [Row]) -> Text {
  var columns = List<(Text, unicode.Align)>()
  for heading in label_headings { columns.push((heading, :left)) }
  columns.append([("Role", :left), ("Pupil", :left), ("Scenes", :right)])
  for size in 1..=rows[0].counts.size { columns.push(("{size} out", :right)) }

  var cells: List<List<Text>> = [columns.map(((heading, _)) => copy heading)]
  for row in rows {
    lesson: List<Text> = if row.lesson is some(given) { given.cells(company) } else { ["", "", ""] }
    cells.push(row.labels + lesson + row.counts.map(count => count.with_commas()))
  }

  unicode.format_table(cells, columns.map(((_, alignment)) => alignment))
}

// Returns what a table shows under Role, Pupil and Scenes.
fn Lesson.cells(self, company: Company) -> List<Text> {
  [
    company.roles.name(@role),
    company.performers.name(@pupil),
    "{company.appearances[@role].count_ones()}",
  ]
}
