// Finds the dangerous combinations: sets of absences that cancel the show, and that wouldn't if any
// one of those people came in. Every other set that cancels the show contains one of them.
import unicode
import ./absences { AbsenceSize, Tracker, canceling, canceling_sets }
import ./casting { Casting }
import ./company { Company, Performers, Roles }
import ./masks
import ./sheets
import ./verdict { Shortage, is_complete }

pub data Risks {
  tallies: List<Tally>,  // for one absence, two absences, and so on
  dangers: Dangers,
}

type Dangers = Map<Roles, List<Performers>>  // by the roles that they leave short, smallest first

pub data Tally { sets: Int = 0, canceling: Int = 0, dangerous: Int = 0 }

pub fn survey(company: Company, up_to: AbsenceSize) -> Risks {
  proved require is_complete(company)
  claim result.tallies.size == up_to
  claim every at, tally in result.tallies {
    tally.canceling == canceling_sets(company, at + 1).size
  }

  var tallies = List<Tally>(), dangers: Dangers = Map()
  for size in 1..=up_to {
    invariant tallies.size == size - 1
    invariant every at, tally in tallies { tally.canceling == canceling_sets(company, at + 1).size }

    var found = Findings { dangers, company: proof_only(company) }
    absences.find_canceling(company, size, edit found)
    sets = absences.set_count(company.performers.count(), size)
    tallies.push(Tally { sets, canceling: found.canceling, dangerous: found.dangerous })
    dangers = take found.dangers
  }

  Risks { tallies, dangers }
}

// The counts for one size of absence, and the dangers of that size and less.
type Findings {
  dangers: Dangers,
  canceling: Int = 0,
  dangerous: Int = 0,
  company: ProofOnly<Company>,
  sets: ProofOnly<List<Performers>> = proof_only([]),
}
  claim @canceling == @sets.size

Findings is Tracker {
  spec fn company(self) -> Company { @company }
  spec fn sets(self) -> [Performers] { @sets }

  inline fn add_group(edit self, casting: Casting, _spare: Performers, lasts: Performers) {
    proof absences.each_last_makes_a_set(casting, lasts)
    if casting.vacant == 0 { @dangerous += add_dangers(edit @dangers, casting, lasts) }
    @canceling += lasts.count_ones()
    @sets = proof_only(@sets + canceling(casting.company, casting.absent, lasts, 1))
  }
}

// Each of `lasts` would cancel the show by dropping out of the casting. Returns how many of those
// sets are dangerous.
simd fn add_dangers(edit dangers: Dangers, casting: Casting, lasts: Performers) -> Int {
  proved require casting.vacant == 0 and casting.is_canceled_by(lasts)

  var count = 0
  for last in masks.members(lasts) {
    invariant masks.is_within(_rest.remaining, lasts)

    repaired = casting.vacating(last)
    if repaired.verdict() is :canceled(shortage)
        and is_dangerous(casting.company, repaired.absent, shortage) {
      dangers.get_or_insert(shortage.roles, []).push(repaired.absent)
      count += 1
    }
  }

  count
}

// One person's return saves the show exactly when the roles are one short, and that person knows
// any of them. So the smaller sets don't have to be looked up.
fn is_dangerous(company: Company, absent: Performers, shortage: Shortage) -> Bool {
  shortage.available.count_ones() + 1 == shortage.roles.count_ones()
    and absent & ~company.knowers_of(shortage.roles) == 0
}

pub fn Risks.write<E>(self, company: Company, add: fn([u8]) fails E) {
  var rows: List<List<Text>> = [["People out", "Sets", "Cancel the show", "Dangerous"]]
  for at, tally in @tallies {
    rows.push([at + 1, tally.sets, tally.canceling, tally.dangerous].map(n => n.with_commas()))
  }

  add(unicode.format_table(rows, [:right, :right, :right, :right]))
  if @dangers.is_empty() {
    add("\nThe show goes on in every case.\n")
    return
  }

  add("\nA set is dangerous if it cancels the show, and no smaller part of it would.\n")
  for roles, combinations in @dangers {
    count = roles.count_ones()
    add("""

      Roles: {company.roles.list(roles)}
      Known by: {company.performers.list(company.knowers_of(roles))}
      Scenes at risk: {sheets.scenes_with(company, roles)}
      Absences that leave {sheets.headcount(count - 1, count)}:

      """)
    for absent in combinations { add("  {company.performers.list(absent)}\n") }
  }
}
