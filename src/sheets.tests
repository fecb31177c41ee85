import random
import ./casting
import ./company_file
import ./helpers { draw_absent, expect_true_shortage, scenes_of }
import ./model { Troupe, mask_of, named, numbers_in }

// The proofs end at the verdict, so this reads the words as a stage manager would.
test "a full sheet reads as a cover, or a true shortage" (seed: u64, is_full: Bool) {
  troupe = Troupe.random(seed, if is_full { 64 } else { 1 }, if is_full { 64 } else { 10 })
  company = company_file.parse(troupe.file())
  var rng = random.new(seed)
  absent = draw_absent(troupe, 4, edit rng)
  sheet = full_sheet(company, mask_of(absent), casting.cover(company, mask_of(absent)))
  lines = sheet.lines()
  expect lines[0] == "Absent: {named("p", absent)}"
  if not troupe.goes_on(absent) { return expect_true_shortage(troupe, absent, lines) }

  expect lines[1] == "The show goes on."
  rows = lines[3..][..troupe.usual.size].map(line => numbers_in(line))
  expect Set.of(rows.map(row => row[1])).size == rows.size
  for role, row in rows {
    (performer, usual) = (row[1], troupe.usual[role])
    expect troupe.learned[performer].has(role) and not absent.has(performer)
    expect row[0] == role and row[2..] == [usual].filter(replaced => replaced != performer)
  }

  changed = troupe.changed_roles(rows.map(row => row[1]))
  ending = if changed.is_empty() {
    ""
  } else {
    "\nScenes to rehearse: {scenes_of(troupe, changed)}"
  }

  expect lines[3 + rows.size..].join("\n") == ending
}
