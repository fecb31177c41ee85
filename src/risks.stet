// Finds the dangerous combinations: sets of absences that cancel the show, and that wouldn't if any
// one of those people came in. Every other set that cancels the show contains one of them.
import unicode
import ./absences { AbsenceSize }
import ./casting { Casting }
import ./company { Company, Performers, Roles }
import ./masks
import ./sheets
import ./verdict { Shortage, is_complete }

pub data Risks {
  tallies: List<Tally>,                   // for one absence, two absences, and so on
  dangers: Map<Roles, List<Performers>>,  // by the roles that they leave short, smallest first
}

pub data Tally { sets: Int = 0, canceling: Int = 0, dangerous: Int = 0 }

pub fn survey(company: Company, up_to: AbsenceSize) -> Risks {
  proved require is_complete(company)

  var risks = Risks { tallies: [], dangers: Map() }
  for size in 1..=up_to {
    var tally = Tally { sets: absences.set_count(company.performers.count(), size) }
    absences.each_canceling(company, size, (casting, _, lasts) => {
      tally.canceling += lasts.count_ones()
      if casting.vacant == 0 { tally.dangerous += risks.add_dangers(casting, lasts) }
    })

    risks.tallies.push(tally)
  }

  risks
}

// Each of `lasts` would cancel the show by dropping out of the casting. Returns how many of those
// sets are dangerous.
simd fn Risks.add_dangers(edit self, casting: Casting, lasts: Performers) -> Int {
  proved require casting.vacant == 0 and casting.is_canceled_by(lasts)

  var count = 0
  for last in masks.members(lasts) {
    invariant masks.is_within(_rest.remaining, lasts)

    repaired = casting.vacating(last)
    if repaired.verdict() is :canceled(shortage)
        and is_dangerous(casting.company, repaired.absent, shortage) {
      @dangers.get_or_insert(shortage.roles, []).push(repaired.absent)
      count += 1
    }
  }

  count
}

// One person's return saves the show exactly when the roles are one short, and that person knows
// any of them. So the smaller sets don't have to be looked up.
fn is_dangerous(company: Company, absent: Performers, shortage: Shortage) -> Bool {
  shortage.available.count_ones() + 1 == shortage.roles.count_ones()
    and absent & ~company.knowers_of(shortage.roles) == 0
}

pub fn Risks.write<E>(self, company: Company, add: fn([u8]) fails E) {
  var rows: List<List<Text>> = [["People out", "Sets", "Cancel the show", "Dangerous"]]
  for at, tally in @tallies {
    rows.push([at + 1, tally.sets, tally.canceling, tally.dangerous].map(n => n.with_commas()))
  }

  add(unicode.format_table(rows, [:right, :right, :right, :right]))
  if @dangers.is_empty() {
    add("\nThe show goes on in every case.\n")
    return
  }

  add("\nA set is dangerous if it cancels the show, and no smaller part of it would.\n")
  for roles, combinations in @dangers {
    count = roles.count_ones()
    add("""

      Roles: {company.roles.list(roles)}
      Known by: {company.performers.list(company.knowers_of(roles))}
      Scenes at risk: {sheets.scenes_with(company, roles)}
      Absences that leave {sheets.headcount(count - 1, count)}:

      """)
    for absent in combinations { add("  {company.performers.list(absent)}\n") }
  }
}
