import random
import ./company_file
import ./helpers { as_list, draw_absent }
import ./model { Troupe, mask_of }
import ./reference_search

fn model_shortage(troupe: Troupe, absent: [Int]) -> Shortage {
  roles = troupe.short_roles(absent)
  Shortage { roles: mask_of(roles), available: mask_of(troupe.available(roles, absent)) }
}

test "in a small company, any absence gets the model's fewest moves or its shortage" (seed: u64) {
  troupe = Troupe.random(seed, 1, 8)
  company = company_file.parse(troupe.file())
  for size in 0..=troupe.learned.size {
    for absent in troupe.absences(size) {
      match cover(company, mask_of(absent)) {
        :goes_on(cast) =>
          expect troupe.fewest_moves(absent) == troupe.changed_roles(as_list(troupe, cast)).size
        :canceled(shortage) => {
          expect troupe.fewest_moves(absent) is none
          expect shortage == model_shortage(troupe, absent)
        }
      }
    }
  }
}

test "in a full company, the verdict is the model's, and no cast moves fewer people" (seed: u64) {
  troupe = Troupe.random(seed, 64, 64)
  var rng = random.new(seed)
  absent = draw_absent(troupe, 4, edit rng)
  match cover(company_file.parse(troupe.file()), mask_of(absent)) {
    :goes_on(cast) => {
      expect troupe.goes_on(absent)
      expect not troupe.has_better_cast(as_list(troupe, cast), absent)
    }
    :canceled(shortage) => expect shortage == model_shortage(troupe, absent)
  }
}

fn expect_reference_cast(company: Company, absent: Performers) {
  match cover(company, absent) {
    :goes_on(cast) => expect reference_search.cast(company, absent) == cast
    :canceled(_) => expect reference_search.cast(company, absent) is none
  }
}

test "in a small company, ties go the way that they do in the reference search" (seed: u64) {
  company = company_file.parse(Troupe.random(seed, 1, 10).file())
  for absent in 0..=company.performers.all() { expect_reference_cast(company, absent) }
}

test "in a full company, ties go the way that they do in the reference search" (
  seed: u64,
  is_musical: Bool,
) {
  troupe = if is_musical { Troupe.musical(seed) } else { Troupe.random(seed, 64, 64) }
  company = company_file.parse(troupe.file())
  var rng = random.new(seed)
  for _ in 0..50 {
    expect_reference_cast(company, mask_of(draw_absent(troupe, 12, edit rng)))
  }
}

test "the model notices a needless move" {
  troupe = Troupe { learned: [[0, 1], [0, 1], [0]], usual: [0, 1], appearances: [[], []] }
  expect troupe.has_better_cast([1, 0], []) and troupe.has_better_cast([2, 1], [])
  expect not troupe.has_better_cast([2, 1], [0])
}

// Bo steps up for Ada, and Cy for Bo. Once Cy is out too, it's best to send Bo back.
test "a later absence can undo an earlier move" {
  company = company_file.parse("""
    role Captain
    role Mate
    role Cook
    performer Ada: *Captain
    performer Cy: Mate
    performer Bo: *Mate, Captain
    performer Di: *Cook, Captain, Mate
    performer Ed: Cook
    """)
  expect cover(company, 0b01) is :goes_on(cast) and cast[..3] == [2, 1, 3]
  expect cover(company, 0b11) is :goes_on(cast) and cast[..3] == [3, 2, 4]
}

test "a chain can run through all 64 performers" {
  company = company_file.parse(helpers.longest_chain())
  expect cover(company, only(0)) is :goes_on(cast)
    and model.numbers(63).all(role => cast[role] == role + 1)
  expect cover(company, only(0) | only(63))
    == :canceled(Shortage { roles: masks.first(63), available: masks.first(63) - 1 })
  expect cover(company, masks.first(64))
    == :canceled(Shortage { roles: masks.first(63), available: 0 })
}
