// A slow and plain version of the spec, with lists in place of masks. It calls none of the program.
import random

// Performers, roles and scenes are numbers, and their names are p0, r0, s0 and so on.
pub data Troupe {
  learned: List<List<Int>>,               // by performer
  usual: List<Int>,                       // by role
  appearances: List<List<Int>>,           // by role
  learners: Map<Int, List<Int>> = Map(),  // each learner line's performer and roles
}

const scene_count = 40

pub fn numbers(count: Int) -> List<Int> { List.filled_by(count, number => number) }

// Each performer knows a few roles besides their own, and up to five have no usual role.
pub fn Troupe.random(seed: u64, min_size: Int, max_size: Int) -> Troupe {
  var rng = random.new(seed)
  size = max_size - min(rng.below(max_size - min_size + 1), rng.below(max_size - min_size + 1))
  role_count = size - rng.below(min(size, 6))
  var order = numbers(size)
  rng.shuffle(edit order)
  usual = copy order[..role_count]

  density = 1 + rng.below(4)
  var learned = List<List<Int>>(), appearances = List<List<Int>>()
  for performer in 0..size {
    learned.push(numbers(role_count).filter(role => {
      usual[role] == performer or rng.below(role_count + 2) < density
    }))
  }

  for _ in 0..role_count { appearances.push(numbers(4).filter(_ => rng.below(2) == 0)) }

  Troupe { learned, usual, appearances }
}

// A full-size company of 12 leads, 36 in the ensemble, 4 standbys and 12 swings, in any order.
pub fn Troupe.musical(seed: u64) -> Troupe {
  var rng = random.new(seed), order = numbers(64)
  if rng.below(2) == 0 { rng.shuffle(edit order) }
  (ensemble, standbys, swings) = (order[12..48], order[48..52], order[52..])

  var learned = List.filled(64, List<Int>()), appearances = List<List<Int>>()
  for role in 0..48 {
    count = if role < 12 { 2 } else { 2 + rng.below(3) }
    covers = some_of(if role < 12 { ensemble } else { swings }, count, edit rng)
    for performer in covers + [order[role]] { learned[performer].push(role) }
    scenes = 6 + rng.below(15)
    appearances.push(some_of(numbers(scene_count), scenes, edit rng))
  }

  for standby in standbys { learned[standby] = some_of(numbers(12), 2, edit rng) }
  Troupe { learned, usual: copy order[..48], appearances }
}

// A full-size company with six people to spare, in which anyone may cover any role. Most roles have
// three covers and some have one or two, so there are dangers of two, three and four people.
pub fn Troupe.sparse(seed: u64) -> Troupe {
  var rng = random.new(seed), order = numbers(64), learned = List.filled(64, List<Int>())
  rng.shuffle(edit order)
  for role in 0..58 {
    others = numbers(64).filter(performer => performer != order[role])
    covers = some_of(others, min(1 + rng.below(12), 3), edit rng)
    for performer in covers + [order[role]] { learned[performer].push(role) }
  }

  Troupe { learned, usual: copy order[..58], appearances: List.filled_by(58, role => [role % 4]) }
}

// Gives some performers a learner line, which may be empty or list roles that they know. Now and
// then nobody gets one.
pub fn Troupe.with_learners(self, seed: u64) -> Troupe {
  var rng = random.new(~seed), troupe = self
  (line_odds, role_odds) = (rng.below(5), 1 + rng.below(3))
  for performer in 0..@learned.size {
    if rng.below(4) >= line_odds { continue }
    troupe.learners[performer] = @roles().filter(_ => rng.below(4) < role_odds)
  }

  troupe
}

fn some_of(items: [Int], count: Int, edit rng: random.Rng) -> List<Int> {
  var shuffled = copy items
  rng.shuffle(edit shuffled)
  shuffled[..count].sorted()
}

pub fn Troupe.file(self) -> Text {
  var text = ""
  for performer, roles in @learners { text.add("learner p{performer}: {named("r", roles)}\n") }
  for scene in 0..scene_count { text.add("scene s{scene}\n") }
  for role, scenes in @appearances { text.add("role r{role}: {named("s", scenes)}\n") }
  for performer, roles in @learned {
    items = roles.map(role => if @usual[role] == performer { "*r{role}" } else { "r{role}" })
    text.add("performer p{performer}: {items.join(", ")}\n")
  }

  text
}

pub fn named(prefix: Str, items: [Int]) -> Text { items.map(item => "{prefix}{item}").join(", ") }

// Returns the numbers in a line's names, such as 3 and 12 for "Absent: p3, p12".
pub fn numbers_in(line: Str) -> List<Int> {
  line.words().filter_map(word => word.trim_chars(ascii_set("pr:,")).to_int())
}

pub fn Troupe.roles(self) -> List<Int> { numbers(@usual.size) }

pub fn Troupe.allows(self, pupil: Int, role: Int) -> Bool {
  is_listed = @learners.get(pupil) is some(roles) and roles.has(role)
  (is_listed or @learners.is_empty()) and not @learned[pupil].has(role)
}

pub fn Troupe.available(self, roles: [Int], absent: [Int]) -> List<Int> {
  numbers(@learned.size).filter(performer => {
    not absent.has(performer) and roles.any(role => @learned[performer].has(role))
  })
}

// Returns the roles that the cast takes from their usual performers.
pub fn Troupe.changed_roles(self, cast: [Int]) -> List<Int> {
  @roles().filter(role => cast[role] != @usual[role])
}

// Tries every cast for the roles from `role` on. Returns none if there isn't one.
pub fn Troupe.fewest_moves(self, taken: [Int], role: Int = 0) -> Int? {
  if role == @usual.size { return 0 }
  @available([role], taken)
    .filter_map(performer => {
      rest = try @fewest_moves(taken + [performer], role + 1)
      rest + Int(performer != @usual[role])
    })
    .min()
}

// Returns the role that a performer takes for their turn, given the cast without it. That's the
// first that changes hands which they can play in a cast that moves no more people.
pub fn Troupe.role_for_turn(self, cast: [Int], absent: [Int], performer: Int) -> Int? {
  changed = @changed_roles(cast)
  changed.first_where(role => {
    var pinned = self
    for other, edit roles in pinned.learned {
      roles.retain(known => (known == role) == (other == performer))
    }

    pinned.fewest_moves(absent) == changed.size
  })
}

// For a company that's too large to try every cast. A cast moves the fewest people unless some ring
// of performers would move fewer by each taking the next one's place, where a place may be idle.
pub fn Troupe.has_better_cast(self, cast: [Int], absent: [Int]) -> Bool {
  present = numbers(@learned.size).filter(performer => not absent.has(performer))
  var swaps = List<(Int, Int, Int)>()  // who comes, whose place they take, and the change in moves
  for comer in present {
    for leaver in present {
      match cast.find(leaver) {
        none => swaps.push((comer, leaver, 0))
        some(role) => if @learned[comer].has(role) {
          swaps.push((comer, leaver, Int(comer != @usual[role]) - Int(leaver != @usual[role])))
        }
      }
    }
  }

  // The totals along paths stop falling, unless there's such a ring.
  var totals = List.filled(@learned.size, 0)
  for _ in 0..=present.size {
    before = copy totals
    for (comer, leaver, change) in swaps {
      totals[leaver] = min(totals[leaver], totals[comer] + change)
    }

    if totals == before { return false }
  }

  true
}

// Counts how many of the roles can be filled at once, by the textbook's search from scratch.
fn Troupe.most_filled(self, roles: [Int], absent: [Int]) -> Int {
  var playing = Map<Int, Int>()
  for role in roles {
    var tried = copy absent
    _ = @fill(role, edit playing, edit tried)
  }

  playing.size
}

fn Troupe.fill(self, role: Int, edit playing: Map<Int, Int>, edit tried: List<Int>) -> Bool {
  for performer, roles in @learned {
    if not roles.has(role) or tried.has(performer) { continue }
    tried.push(performer)
    if playing.get(performer) is some(other) and not @fill(other, edit playing, edit tried) {
      continue
    }

    playing[performer] = role
    return true
  }

  false
}

pub fn Troupe.goes_on(self, absent: [Int]) -> Bool { @most_filled(@roles(), absent) == @usual.size }

// Returns the roles that a fullest casting could leave vacant.
pub fn Troupe.short_roles(self, absent: [Int]) -> List<Int> {
  most = @most_filled(@roles(), absent)
  @roles().filter(role => @most_filled(@roles().filter(other => other != role), absent) == most)
}

// Returns every set of `size` performers, in dictionary order.
pub fn Troupe.absences(self, size: Int) -> List<List<Int>> {
  if size == 0 { return [[]] }
  @absences(size - 1).flat_map(start => {
    numbers(@learned.size)
      .filter(next => start.all(each => each < next))
      .map(next => start + [next])
  })
}

pub fn mask_of(items: [Int]) -> u64 { items.sum(item => u64(1) << item) }
