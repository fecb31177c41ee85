// What the tests of several modules share. Like the model, it calls none of the program.
import random
import ./company { Cast }
import ./model { Troupe, named, numbers_in }

// Returns from 1 to `most` of the performers, in order.
pub fn draw_absent(troupe: Troupe, most: Int, edit rng: random.Rng) -> List<Int> {
  var order = model.numbers(troupe.learned.size)
  rng.shuffle(edit order)
  order.first_items(1 + rng.below(most)).sorted()
}

// Returns a file with 63 roles, each covered only by the next role's performer. A swing covers the
// last. So when p0 is out, everyone moves.
pub fn longest_chain() -> Text {
  var text = "performer p0: *r0\n"
  for n in 1..63 { text.add("performer p{n}: *r{n}, r{n - 1}\n") }
  for n in 0..63 { text.add("role r{n}\n") }
  text + "performer swing: r62"
}

// Returns the cast as the model takes one.
pub fn as_list(troupe: Troupe, cast: Cast) -> List<Int> {
  troupe.roles().map(role => Int(cast[role]))
}

// Returns the roles' scenes as a sheet lists them.
pub fn scenes_of(troupe: Troupe, roles: [Int]) -> Text {
  scenes = Set.of(roles.flat_map(role => troupe.appearances[role])).keys().sorted()
  if scenes.is_empty() { "none" } else { named("s", scenes) }
}

// Reads back the lines of a sheet that calls the show off.
pub fn expect_true_shortage(troupe: Troupe, absent: [Int], lines: [Str]) {
  (roles, available) = (numbers_in(lines[2]), numbers_in(lines[3]))
  expect lines[1].starts_with("The show can't go on")
  expect available == troupe.available(roles, absent) and available.size < roles.size
  expect lines[4] == "  Scenes at risk: {scenes_of(troupe, roles)}"
}
