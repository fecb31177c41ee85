// Goes through every set of absences of one size.
import ./casting { Casting, Chains }
import ./company { Company, Performer, Performers }
import ./masks { has, is_within, only, without }
import ./verdict { can_go_on, is_complete }

part proofs/absences

const max_size = 4

pub type AbsenceSize = Int where 1 <= it <= max_size

// Visits the sets in dictionary order, each with the casting that `casting.cover` finds for it.
pub fn each_absence<E>(company: Company, size: AbsenceSize, visit: fn(Casting) fails E) {
  proved require is_complete(company)

  each_extension(Casting.usual(company), company.performers.all(), size, visit)
}

fn each_extension<E>(
  casting: Casting,
  candidates: Performers,
  count: Size,
  visit: fn(Casting) fails E,
) {
  proved require casting.has_all_present(candidates)

  if count == 0 { return visit(casting) }
  var chains = Chains.new()
  for performer in masks.members(candidates) {
    invariant casting.has_all_present(_rest.remaining) and casting.can_use(chains)

    later = candidates & masks.after(performer)
    if later.count_ones() < count - 1 { break }
    each_extension(casting.dropping(performer, edit chains), later, count - 1, visit)
  }
}

// Returns how many ways there are to choose `size` of `count` people.
pub fn set_count(count: masks.Count, size: Int) -> Int {
  var sets = 1
  for chosen in 0..size { sets = sets * (count - chosen) / (chosen + 1) }
  sets
}

// Returns every set of `size` of the company's people that cancels the show, in dictionary order.
pub spec fn canceling_sets(company: Company, size: Int) -> [Performers] {
  opaque

  claim every set: Performers {
    result.count_of(set) == Int(is_set_of(company, size, set) and not can_go_on(company, set))
  } by {
    each_extension_is_listed_once(company, 0, company.performers.all(), size, set)
  }

  canceling(company, 0, company.performers.all(), size)
}

pub spec fn is_set_of(company: Company, size: Int, set: Performers) -> Bool {
  is_within(set, company.performers.all()) and set.count_ones() == size
}

// The sets that cancel the show, of those that add `count` of the candidates to the absent.
pub spec fn canceling(
  company: Company,
  absent: Performers,
  candidates: Performers,
  count: Int,
) -> [Performers] {
  opaque

  decreases candidates.count_ones()

  if count == 0 {
    return if can_go_on(company, absent) { [] } else { [absent] }
  }

  if candidates == 0 { return [] }
  first = masks.lowest(candidates)
  later = without(candidates, first)
  proof masks.removing_leaves_one_fewer(candidates, first)
  canceling(company, absent | only(first), later, count - 1)
    + canceling(company, absent, later, count)
}

// Something that's told of the sets that cancel the show. It's a trait and not a closure so that a
// proof can follow it through the recursion below.
pub trait Tracker {
  spec company(self) -> Company

  // The sets that it has been told of, in order.
  spec sets(self) -> [Performers]

  // Takes together the sets that differ only in their last person, with the casting for the others,
  // who that can spare, and the choices of a last person.
  add_group(edit self, casting: Casting, spare: Performers, lasts: Performers)
    proved require identical(casting.company, @company())
    proved require casting.has_spare(spare) and lasts != 0 and casting.is_canceled_by(lasts)
    claim identical(@company(), (old self).company())
    claim @sets() == (old self).sets() + canceling(casting.company, casting.absent, lasts, 1)
}

// Tells the tracker of every set of one size that cancels the show.
pub fn find_canceling<T: Tracker>(company: Company, size: AbsenceSize, edit tracker: T) {
  proved require is_complete(company) and identical(tracker.company(), company)
  claim identical(tracker.company(), company)
  claim tracker.sets() == (old tracker).sets() + canceling_sets(company, size)

  find_canceling_extensions(Casting.usual(company), company.performers.all(), size, edit tracker)
}

// One mask answers for every last person, and another for nearly every last two. So most sets of
// four are passed over with only two people dropped.
simd fn find_canceling_extensions<T: Tracker>(
  casting: Casting,
  candidates: Performers,
  count: AbsenceSize,
  edit tracker: T,
) {
  spec all_sets =
    (old tracker).sets() + canceling(casting.company, casting.absent, candidates, count)
  proved require casting.has_all_present(candidates)
    and identical(tracker.company(), casting.company)
  claim identical(tracker.company(), casting.company) and tracker.sets() == all_sets

  if count == 1 {
    spare = casting.spare()
    lasts = if casting.vacant == 0 { candidates & ~spare } else { candidates }
    proof only_lasts_cancel(casting, candidates, lasts)
    if lasts != 0 { tracker.add_group(casting, spare, lasts) }
    return
  }

  suspects = if count == 2 { candidates & casting.exposed() } else { candidates }
  proof if count == 2 { only_suspects_cancel(casting, candidates, suspects) }
  var chains = Chains.new()
  spec var left = suspects
  for performer in masks.members(suspects) {
    invariant _rest.remaining == left and masks.is_tail(left, suspects) and casting.can_use(chains)
    invariant identical(tracker.company(), casting.company)
    invariant tracker.sets() + canceling(casting.company, casting.absent, left, count) == all_sets

    later = suspects & masks.after(performer)
    proof {
      masks.same_members(later, without(left, performer))
      masks.removing_leaves_one_fewer(left, performer)
      too_few_make_no_set(casting.company, casting.absent, left, count)
      taking_the_first(casting.company, casting.absent, left, count)
    }

    if later.count_ones() < count - 1 { break }
    next = casting.dropping(performer, edit chains)
    find_canceling_extensions(next, later, count - 1, edit tracker)
    spec left = later
  }
}
