import random
import ./company_file
import ./helpers { as_list, draw_absent }
import ./model { Troupe, mask_of }

fn expect_model_turn(troupe: Troupe, company: Company, absent: [Int], performer: Int) {
  ordinary = casting.cover(company, mask_of(absent))
  found = cover(company, mask_of(absent), Performer(performer))
  if ordinary is :goes_on(cast)
      and not troupe.changed_roles(as_list(troupe, cast)).any(role => cast[role] == performer)
      and troupe.role_for_turn(as_list(troupe, cast), absent, performer) is some(role) {
    :goes_on(turned) = found else panic("the turn canceled the show")
    expect turned[role] == performer
    expect troupe.fewest_moves(absent) == troupe.changed_roles(as_list(troupe, turned)).size
  } else {
    expect found == ordinary
  }
}

test "in a small company, anyone's turn is the model's, whoever is absent" (seed: u64) {
  troupe = Troupe.random(seed, 1, 8)
  company = company_file.parse(troupe.file())
  for size in 0..=3 {
    for absent in troupe.absences(size) {
      for performer in 0..troupe.learned.size {
        if not absent.has(performer) { expect_model_turn(troupe, company, absent, performer) }
      }
    }
  }
}

test "in a full company, a turn moves no more people, and a swing always gets one" (seed: u64) {
  troupe = if seed % 2 == 0 { Troupe.musical(seed) } else { Troupe.sparse(seed) }
  company = company_file.parse(troupe.file())
  var rng = random.new(seed)
  absent = mask_of(draw_absent(troupe, 4, edit rng))
  :goes_on(cast) = casting.cover(company, absent) else return
  changed = troupe.changed_roles(as_list(troupe, cast))
  for performer in members(company.performers.all() & ~absent) {
    :goes_on(turned) = cover(company, absent, performer) else panic("the turn canceled the show")
    expect troupe.changed_roles(as_list(troupe, turned)).size == changed.size
    known = changed.filter(role => troupe.learned[performer].has(role))
    if not as_list(troupe, cast).has(Int(performer)) and known.first() is some(role) {
      expect turned[role] == performer
    } else {
      expect turned == cast or known.any(role => turned[role] == performer)
    }
  }
}

test "nobody leaves their own role if it can't be refilled, or if that's an extra move" {
  company = company_file.parse("""
    role Captain
    role Cook
    performer Ada: *Captain
    performer Bo: *Cook, Captain
    performer Cy: Captain
    {each("", "performer Di: Cook")}
    """)
  expect cover(company, 1, 1) is :goes_on(cast) and cast[..2] == [2, 1]
}

// Cy can move up to Mate in place of Di. As the Captain, he'd leave too few people, or with Gil
// he'd make an extra move.
test "a role that won't do is passed over for a later one" {
  company = company_file.parse("""
    role Captain
    role Mate
    role Cook
    role Bosun
    performer Ada: *Captain
    performer Bo: *Mate
    performer Di: *Bosun, Mate
    performer Cy: *Cook, Captain, Mate
    performer Ed: Bosun, Cook
    performer Flo: Captain
    {each("", "performer Gil: Cook")}
    """)
  expect casting.cover(company, 0b11) is :goes_on(ordinary) and ordinary[..4] == [5, 2, 3, 4]
  expect cover(company, 0b11, 3) is :goes_on(cast) and cast[..4] == [5, 3, 4, 2]
}

// Bo moves up for Ada, and Cy for Bo, whose role is the one that changes hands first in the file.
test "a turn can be in place of someone who has moved up" {
  company = company_file.parse("""
    role Mate
    role Captain
    role Cook
    role Bosun
    performer Ada: *Captain
    performer Bo: *Mate, Captain
    performer Cy: *Cook, Mate
    performer Di: *Bosun, Mate
    performer Ed: Cook, Bosun
    """)
  expect casting.cover(company, 1) is :goes_on(ordinary) and ordinary[..4] == [2, 1, 4, 3]
  expect cover(company, 1, 3) is :goes_on(cast) and cast[..4] == [3, 1, 2, 4]
}

// If Cy took the Mate, the Captain would have nobody. Bo doesn't know the Cook.
test "a turn never has someone play the role that it leaves unless they know it" {
  company = company_file.parse("""
    role Mate
    role Captain
    role Cook
    performer Ada: *Captain
    performer Bo: *Mate, Captain
    performer Cy: *Cook, Mate
    performer Di: Mate
    performer Ed: Cook
    """)
  expect cover(company, 1, 2) is :goes_on(cast) and cast[..3] == [3, 1, 2]
}
