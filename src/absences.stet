// Goes through every set of absences of one size.
import ./casting { Casting, Chains }
import ./company { Company, Performers }
import ./masks

pub const max_size = 4

pub type AbsenceSize = Int where 1 <= it <= max_size

// Visits the sets in dictionary order, each with the casting that `casting.cover` finds for it.
pub fn each_absence<E>(company: Company, size: AbsenceSize, visit: fn(Casting) fails E) {
  each_extension(company, Casting.usual(company), company.performers.all(), size, visit)
}

// Drops each choice of `count` more candidates. One search serves every choice of the next of them,
// so a set at the last level costs only the walk along its chain.
fn each_extension<E>(
  company: Company,
  casting: Casting,
  candidates: Performers,
  count: AbsenceSize,
  visit: fn(Casting) fails E,
) {
  var chains = Chains.new(), later = candidates
  for performer in masks.members(candidates) {
    later = masks.without(later, performer)
    next = casting.dropping(company, performer, edit chains)
    if count == 1 { visit(next) } else { each_extension(company, next, later, count - 1, visit) }
  }
}
