// Finds the dangerous combinations: sets of absences that cancel the show, and that wouldn't if any
// one of those people came in. Every other set that cancels the show contains one of them.
import unicode
import ./absences { AbsenceSize, Tracker, canceling, canceling_sets }
import ./casting { Casting }
import ./company { Company, Performer, Performers, Roles }
import ./hall { are_roles, deficit }
import ./masks { has, is_within, only, without }
import ./sheets
import ./verdict { Shortage, can_go_on, is_complete }

part proofs/risks

pub data Risks {
  tallies: List<Tally>,  // for one absence, two absences, and so on
  dangers: Dangers,
}

type Dangers = Map<Roles, List<Performers>>  // by the roles that they leave short, smallest first

pub data Tally { sets: Int = 0, canceling: Int = 0, dangerous: Int = 0 }

spec fn is_a_danger(company: Company, set: Performers) -> Bool {
  opaque

  not can_go_on(company, set) and every part: Performers {
    if is_within(part, set) and part != set { can_go_on(company, part) }
  }
}

spec fn is_listed(dangers: Dangers, set: Performers) -> Bool {
  any _, sets in dangers { sets.has(set) }
}

// Each set is under a heading whose roles it leaves one performer short.
spec fn has_true_headings(company: Company, dangers: Dangers) -> Bool {
  every roles, sets in dangers {
    are_roles(company, roles)
      and sets.size > 0
      and every set in sets { deficit(company, set, roles) == 1 }
  }
}

spec fn is_tally(company: Company, size: Int, tally: Tally) -> Bool {
  sets = canceling_sets(company, size)
  tally.canceling == sets.size and tally.dangerous == sets.count(set => is_a_danger(company, set))
}

spec fn is_up_to(company: Company, up_to: Int, set: Performers) -> Bool {
  is_within(set, company.performers.all()) and 1 <= set.count_ones() <= up_to
}

pub fn survey(company: Company, up_to: AbsenceSize) -> Risks {
  proved require is_complete(company)
  claim result.tallies.size == up_to
  claim every at, tally in result.tallies { is_tally(company, at + 1, tally) }
  claim has_true_headings(company, result.dangers)

  // No dangerous combination is left off the list, and nothing else is on it.
  claim every set: Performers {
    is_listed(result.dangers, set) == (is_up_to(company, up_to, set) and is_a_danger(company, set))
  }

  // The harm that must never happen: a canceled show that nothing on the list warned of.
  claim every set: Performers {
    if is_up_to(company, up_to, set) and not can_go_on(company, set) {
      any part: Performers { is_within(part, set) and is_listed(result.dangers, part) }
    }
  }

  var tallies = List<Tally>(), found = Findings { dangers: Map(), company: proof_only(company) }
  for size in 1..up_to + 1 {
    invariant every set: Performers {
      found.sets.has(set) == (is_up_to(company, size - 1, set) and not can_go_on(company, set))
    }

    (canceling_before, dangerous_before) = (found.canceling, found.dangerous)
    absences.find_canceling(company, size, edit found)
    tallies.push(Tally {
      sets: absences.set_count(company.performers.count(), size),
      canceling: found.canceling - canceling_before,
      dangerous: found.dangerous - dangerous_before,
    })
  }

  prove every set: Performers {
    if is_up_to(company, up_to, set) and not can_go_on(company, set) {
      is_listed(found.dangers, danger_in(company, set))
    }
  } by {
    masks.a_part_is_no_larger(danger_in(company, set), set)
  }

  Risks { tallies, dangers: take found.dangers }
}

// The dangers so far, and the counts for all sizes together.
type Findings {
  dangers: Dangers,
  canceling: Int = 0,
  dangerous: Int = 0,
  company: ProofOnly<Company>,
  sets: ProofOnly<List<Performers>> = proof_only([]),
}
  claim @canceling == @sets.size and @dangerous == @sets.count(set => is_a_danger(@company, set))
  claim has_true_headings(@company, @dangers)
  claim every set: Performers {
    is_listed(@dangers, set) == (@sets.has(set) and is_a_danger(@company, set))
  }

Findings is Tracker {
  spec fn company(self) -> Company { @company }
  spec fn sets(self) -> [Performers] { @sets }

  inline fn add_group(edit self, casting: Casting, _spare: Performers, lasts: Performers) {
    proof absences.each_last_makes_a_set(casting, lasts)
    proof if casting.vacant != 0 { none_is_a_danger(casting, lasts) }
    if casting.vacant == 0 { @dangerous += add_dangers(edit @dangers, casting, lasts) }
    @canceling += lasts.count_ones()
    @sets = proof_only(@sets + canceling(casting.company, casting.absent, lasts, 1))
  }
}

// Each of `lasts` would cancel the show by dropping out of the casting. Returns how many of those
// sets are dangerous.
simd fn add_dangers(edit dangers: Dangers, casting: Casting, lasts: Performers) -> Int {
  spec company = casting.company
  spec sets = canceling(company, casting.absent, lasts, 1)
  proved require casting.vacant == 0 and casting.is_canceled_by(lasts)
  proved require has_true_headings(company, dangers)
  claim has_true_headings(company, dangers)
  claim result == sets.count(set => is_a_danger(company, set))
  claim every set: Performers {
    is_listed(dangers, set)
      == (is_listed(old dangers, set) or (sets.has(set) and is_a_danger(company, set)))
  }

  var count = 0
  spec var left = lasts
  spec var done: [Performers] = []
  for last in masks.members(lasts) {
    invariant _rest.remaining == left and is_within(left, lasts)
    invariant done + canceling(company, casting.absent, left, 1) == sets
    invariant has_true_headings(company, dangers)
      and count == done.count(set => is_a_danger(company, set))
    invariant every set: Performers {
      is_listed(dangers, set)
        == (is_listed(old dangers, set) or (done.has(set) and is_a_danger(company, set)))
    }

    proof casting.one_more_goes_on_if_spare(last)
    proof absences.taking_the_first_last(company, casting.absent, left)
    repaired = casting.vacating(last)
    if repaired.verdict() is :canceled(shortage) and is_dangerous(repaired, shortage) {
      add_danger(edit dangers, proof_only(company), shortage.roles, repaired.absent)
      count += 1
    }

    spec left = without(left, last)
    spec done = done + [repaired.absent]
  }

  proof absences.taking_the_first_last(company, casting.absent, 0)
  count
}

inline fn add_danger(
  edit dangers: Dangers,
  company: ProofOnly<Company>,
  roles: Roles,
  absent: Performers,
) {
  proved require has_true_headings(company, dangers)
  proved require are_roles(company, roles) and deficit(company, absent, roles) == 1
  claim has_true_headings(company, dangers)
  claim every set: Performers {
    is_listed(dangers, set) == (is_listed(old dangers, set) or set == absent)
  }

  dangers.get_or_insert(roles, []).push(absent)
}

// One person's return saves the show exactly when the roles are one short, and that person knows
// any of them. So the smaller sets don't have to be looked up.
fn is_dangerous(casting: Casting, shortage: Shortage) -> Bool {
  proved require casting.vacant.count_ones() == 1 and casting.has_shortage(shortage)
  claim result == is_a_danger(casting.company, casting.absent)

  proof a_danger_needs_everyone(casting, shortage)
  shortage.available.count_ones() + 1 == shortage.roles.count_ones()
    and casting.absent & ~casting.company.knowers_of(shortage.roles) == 0
}

pub fn Risks.write<E>(self, company: Company, add: fn([u8]) fails E) {
  var rows: List<List<Text>> = [["People out", "Sets", "Cancel the show", "Dangerous"]]
  for at, tally in @tallies {
    rows.push([at + 1, tally.sets, tally.canceling, tally.dangerous].map(n => n.with_commas()))
  }

  add(unicode.format_table(rows, [:right, :right, :right, :right]))
  if @dangers.is_empty() {
    add("\nThe show goes on in every case.\n")
    return
  }

  add("\nA set is dangerous if it cancels the show, and no smaller part of it would.\n")
  for roles, combinations in @dangers {
    count = roles.count_ones()
    add("""

      Roles: {company.roles.list(roles)}
      Known by: {company.performers.list(company.knowers_of(roles))}
      Scenes at risk: {sheets.scene_list(company, roles)}
      Absences that leave {sheets.headcount(count - 1, count)}:

      """)
    for absent in combinations { add("  {company.performers.list(absent)}\n") }
  }
}
