// Goes through every set of absences of one size.
import ./casting { Casting, Chains }
import ./company { Company, Performers }
import ./masks
import ./verdict { is_complete }

pub const max_size = 4

pub type AbsenceSize = Int where 1 <= it <= max_size

// Visits the sets in dictionary order, each with the casting that `casting.cover` finds for it.
pub fn each_absence<E>(company: Company, size: AbsenceSize, visit: fn(Casting) fails E) {
  proved require is_complete(company)

  each_group(company, size, (casting, lasts) => each_last(casting, lasts, visit))
}

fn each_last<E>(casting: Casting, lasts: Performers, visit: fn(Casting) fails E) {
  proved require casting.has_all_present(lasts)

  var chains = Chains.new()
  for last in masks.members(lasts) {
    invariant casting.has_all_present(_rest.remaining) and casting.can_use(chains)

    visit(casting.dropping(last, edit chains))
  }
}

// Visits together the sets that differ only in their last person, with the casting for the others
// and the choices of a last person.
pub fn each_group<E>(company: Company, size: AbsenceSize, visit: fn(Casting, Performers) fails E) {
  proved require is_complete(company)

  each_extension(Casting.usual(company), company.performers.all(), size, visit)
}

simd fn each_extension<E>(
  casting: Casting,
  candidates: Performers,
  count: AbsenceSize,
  visit: fn(Casting, Performers) fails E,
) {
  proved require casting.has_all_present(candidates)

  if count == 1 { return visit(casting, candidates) }
  var chains = Chains.new()
  for performer in masks.members(candidates) {
    invariant casting.has_all_present(_rest.remaining) and casting.can_use(chains)

    later = candidates & masks.after(performer)
    if later.count_ones() < count - 1 { break }
    next = casting.dropping(performer, edit chains)
    each_extension(next, later, count - 1, visit)
  }
}

// Returns how many ways there are to choose `size` of `count` people.
pub fn set_count(count: masks.Count, size: Int) -> Int {
  var sets = 1
  for chosen in 0..size { sets = sets * (count - chosen) / (chosen + 1) }
  sets
}

// Finds the sets that cancel the show, in dictionary order. It visits together those that differ
// only in their last person, with the casting for the others, who that can spare, and the choices
// of a last person.
pub fn each_canceling<E>(
  company: Company,
  size: AbsenceSize,
  visit: fn(Casting, Performers, Performers) fails E,
) {
  proved require is_complete(company)

  each_canceling_extension(Casting.usual(company), company.performers.all(), size, visit)
}

// One mask answers for every last person, and another for nearly every last two. So most sets of
// four are passed over with only two people dropped.
simd fn each_canceling_extension<E>(
  casting: Casting,
  candidates: Performers,
  count: AbsenceSize,
  visit: fn(Casting, Performers, Performers) fails E,
) {
  proved require casting.has_all_present(candidates)

  if count == 1 {
    spare = casting.spare()
    lasts = if casting.vacant == 0 { candidates & ~spare } else { candidates }
    if lasts != 0 { visit(casting, spare, lasts) }
    return
  }

  suspects = if count == 2 { candidates & casting.exposed() } else { candidates }
  var chains = Chains.new()
  for performer in masks.members(suspects) {
    invariant casting.has_all_present(_rest.remaining) and casting.can_use(chains)

    later = suspects & masks.after(performer)
    if later.count_ones() < count - 1 { break }
    next = casting.dropping(performer, edit chains)
    each_canceling_extension(next, later, count - 1, visit)
  }
}
