import random
import ./company_file
import ./helpers
import ./model { Troupe, numbers_in }

// Returns the pieces that were printed.
fn expect_plain_text(company: Company, up_to: AbsenceSize, block_size: Size) -> List<List<u8>> {
  var pieces = List<List<u8>>(), expected = List<u8>()
  write(company, up_to, piece => pieces.push(copy piece), block_size)
  write_plainly(company, up_to, piece => expected.extend(piece))
  expect pieces.flatten().utf8_lossy() == expected.utf8_lossy()
  pieces
}

// Gives the names different lengths, by padding each of some digits in them.
fn with_padded_names(file: Str, seed: u64, max_padding: Int) -> Company {
  var rng = random.new(seed), padded = copy file
  for digit in 0..10 {
    padded = padded.replace("{digit}", "{digit}{"x".repeat(rng.below(max_padding + 1))}")
  }

  company_file.parse(padded)
}

test "a small company gets the plain sheets, whatever the size of its names and blocks" (
  seed: u64,
  up_to: AbsenceSize,
  block_bits: u8,
) {
  company = with_padded_names(Troupe.random(seed, 1, 10).file(), seed, Int(seed % 36))
  _ = expect_plain_text(company, up_to, 1 << (block_bits % 16))
}

test "a full company gets the plain sheets, in whole blocks" {
  set_time_limit(120s)
  troupe = each(Troupe.musical(1), Troupe.musical(2), Troupe.random(3, 64, 64))
  pieces = expect_plain_text(with_padded_names(troupe.file(), 4, 12), 2, 4096)
  expect pieces[..pieces.size - 1].all(piece => piece.size % 4096 == 0)
}

// Follows a sheet as a stage manager would, starting from the usual cast.
fn expect_true_sheet(troupe: Troupe, absent: [Int], sheet: Str) {
  lines = sheet.lines()
  expect lines[0] == "Absent: {model.named("p", absent)}"
  if lines[1].starts_with("The show can't go on") {
    return helpers.expect_true_shortage(troupe, absent, lines)
  }

  var cast = copy troupe.usual
  for line in lines[2..] {
    if numbers_in(line) is [role, performer] { cast[role] = performer }
  }

  expect Set.of(cast).size == cast.size
  for role, performer in cast {
    expect troupe.learned[performer].has(role) and not absent.has(performer)
  }
}

// This shares nothing with the proofs, so it covers the wording and the reading of the file too.
fn expect_true_sheets(troupe: Troupe, up_to: AbsenceSize) {
  var printed = List<u8>()
  write(company_file.parse(troupe.file()), up_to, piece => printed.extend(piece))
  text = printed.utf8_lossy()
  parts = text.split_text("\n\n").list()
  expect numbers_in(parts[1]) == troupe.roles().flat_map(role => [role, troupe.usual[role]])

  sets = model.numbers(up_to).flat_map(at => troupe.absences(at + 1))
  expect parts.size == 2 + sets.size
  for at, absent in sets { expect_true_sheet(troupe, absent, parts[2 + at]) }
}

test "each set has a sheet that reads as a cover, or a true shortage" (
  seed: u64,
  up_to: AbsenceSize,
) {
  expect_true_sheets(Troupe.random(seed, 1, 10), up_to)
}

test "in a full company, each set has a sheet that reads as a cover, or a true shortage" {
  expect_true_sheets(each(Troupe.musical(1), Troupe.sparse(2), Troupe.random(3, 64, 64)), 2)
}

// Each of `size` performers knows every role, and each role is in every scene.
fn crowded(roles: Int, size: Int, name_size: Int, scene_name_size: Int) -> Company {
  scenes = List.filled_by(64, n => "{n}".pad_end(scene_name_size, 's'))
  role_names = List.filled_by(roles, n => "{n}".pad_end(name_size, 'r'))
  var text = scenes.map(scene => "scene {scene}\n").join("")
  for role in role_names { text.add("role {role}: {scenes.join(", ")}\n") }
  for n in 0..size {
    usual = if n < roles { "*{role_names[n]}, " } else { "" }
    text.add("performer {"{n}".pad_end(name_size, 'p')}: {usual}{role_names.join(", ")}\n")
  }

  company_file.parse(text)
}

test "the most phrases and the longest lists fit, and longer names are printed too" {
  set_time_limit(120s)
  (name_size, scene_name_size, has_book) =
    each((29, 62, true), (2, 2, true), (30, 2, false), (2, 63, false))
  company = crowded(each(63, 64), 64, name_size, scene_name_size)
  expect has_book
    == ({
      _ = Phrasebook.of(company)
      true
    } catch _ {
      false
    })

  _ = expect_plain_text(company, 1, 4096)
}

test "a sheet can change 63 roles" {
  _ = expect_plain_text(company_file.parse(helpers.longest_chain()), 2, 4096)
}
