// Reads the file that describes a company. Its lines can come in any order:
//
//     # A comment
//     scene Storm
//     role Captain: Harbor, Storm
//     performer Ada: *Captain, Mate
//     learner Ada: Cook
//
// A star marks the role that a performer usually plays. A learner could be taught the roles listed.
//
// A file is refused for the first mistake that these steps find:
// 1. Line by line: an unusual line break, a leading # and digit, an unknown keyword, and then a
//    name that's badly written, missing, taken or one too many. Learner lines are put aside.
// 2. Having no roles.
// 3. List by list: two stars, and then an undeclared name or a role that already has a star.
// 4. A role with no star.
// 5. Learner line by learner line: a badly written name, a star, an undeclared performer, a second
//    line for them, and then an undeclared role.
import unicode
import ./company { Company, Learners, Roles }
import ./masks { Index, has }
import ./names { Names }
import ./verdict { can_play, has_no_strangers, is_complete }

pub data Mistake { line_number: Int?, message: Text }

type Kind = scene | role | performer

// A line's list is kept as text until every name has been declared.
type Entry { line_number: Int, kind: Kind, index: Index, list: Str }

// This declares nothing, so all that follows its keyword is kept as text.
type LearnerLine { line_number: Int, rest: Str }

pub fn parse(text: Str) -> Company {
  // Every file that's accepted has a whole usual cast, in which nobody has two roles.
  claim if succeeds { is_complete(result) }

  // No note is read as part of a performer's name, unless it begins with a digit.
  claim if succeeds { are_free_of_notes(result.performers) }

  // Every performer's line has a colon, so a list is never read as part of a name for want of one.
  claim if succeeds {
    every line in lines_of(text) { has_its_colon(unicode.trim(line).bytes) }
  }

  // No line that begins with # and a digit, such as a wrapped "#2 Storm", is skipped as a comment.
  claim if succeeds {
    every line in lines_of(text) { not begins_with_hash_and_digit(unicode.trim(line).bytes) }
  }

  // The order of these steps, and of the checks within each, decides which mistake is reported.
  var company = Company.new()
  (entries, learner_lines) = declare_names(edit company, lines_of(text))
  refuse_no_roles(company)
  cast_roles = read_lists(edit company, entries)
  refuse_role_with_no_star(company, entries, cast_roles)
  company.learners = read_learners(company, learner_lines)
  company
}

fn lines_of(text: Str) -> List<Str> { text.trim_prefix("\u{feff}").lines() }

// The first pass, which declares the names.

fn declare_names(edit company: Company, lines: [Str]) -> (List<Entry>, List<LearnerLine>) {
  claim company.learned == old company.learned
  claim if are_free_of_notes(old company.performers) { are_free_of_notes(company.performers) }
  claim if succeeds and (old company).roles.count() == 0 { declares_each_name(result.0, company) }
  claim if succeeds {
    every line in lines {
      has_its_colon(unicode.trim(line).bytes)
        and not begins_with_hash_and_digit(unicode.trim(line).bytes)
    }
  }

  var entries = List<Entry>(), learner_lines = List<LearnerLine>()
  for at, raw_line in lines {
    (line, line_number) = (unicode.trim(raw_line), at + 1)
    refuse_unusual_line_break(line, line_number)
    refuse_leading_hash_and_digit(line, line_number)
    if line.is_empty() or line.starts_with("#") { continue }
    keyword = line[..line.find_in(blanks) else line.size]
    rest = line[keyword.size..]
    if keyword == "learner" {
      learner_lines.push(LearnerLine { line_number, rest })
    } else {
      entries.push(declare(edit company, keyword, rest, line_number))
    }
  }

  (entries, learner_lines)
}

const blanks = ascii_set(" \t")

// What an editor shows as the next line would otherwise be lost in a comment.
fn refuse_unusual_line_break(line: Str, line_number: Int) {
  if line.chars.any(char => char is '\r' | '\u{b}' | '\u{c}' | '\u{85}' | '\u{2028}' | '\u{2029}') {
    fail mistake(line_number, "this has an unusual line break: end each line with LF or CR LF")
  }
}

// Otherwise the rest of a wrapped list, such as "#2 Storm, #3 Finale", would be a comment.
fn refuse_leading_hash_and_digit(line: Str, line_number: Int) {
  claim fails == begins_with_hash_and_digit(line.bytes)

  if line.starts_with("#") and line.get(1) is some('0'..='9') {
    advice = "a list has to be on one line, and a comment can begin with # and a space"
    fail mistake(line_number, "a line can't begin with # and a digit: {advice}")
  }
}

fn declare(edit company: Company, keyword: Str, rest: Str, line_number: Int) -> Entry {
  claim company.learned == old company.learned
  claim if succeeds {
    keyword == "scene" or keyword == "role" or (keyword == "performer" and rest.has(':'))
  }

  claim if are_free_of_notes(old company.performers) { are_free_of_notes(company.performers) }
  claim if succeeds {
    result.index == count_of(old company, result.kind) and every kind: Kind {
      count_of(company, kind) == count_of(old company, kind) + Int(kind == result.kind)
    }
  }

  kind = Kind.from_name(keyword)
    else fail mistake(line_number, "a line has to begin with scene, role, performer or learner")

  (name, list) = match kind {
    // A scene has no list, so its name can have a colon, as in "Act 1: Storm".
    :scene => (read_name(rest, line_number), "")
    :role => {
      (padded_name, scenes) = rest.cut(':')
      (read_name(padded_name, line_number), scenes else "")
    }
    :performer => read_person(:performer, rest, line_number)
  }

  index = match kind {
    :scene => company.scenes.add(name)
    :role => company.roles.add(name)
    :performer => company.performers.add(name)
  } catch error {
    fail mistake(line_number, match error {
      :blank => "the name is missing"
      :taken => "there is already a {kind.name} called {name}"
      :full => "there can be at most {masks.capacity} {kind.name}s"
    })
  }

  Entry { line_number, kind, index, list }
}

fn refuse_no_roles(company: Company) {
  claim succeeds == (company.roles.count() > 0)

  if company.roles.count() == 0 {
    fail Mistake { line_number: none, message: "there are no roles" }
  }
}

// Names.

// Reads the name of a scene or a role.
fn read_name(padded_name: Str, line_number: Int) -> Str {
  name = unicode.trim(padded_name)
  refuse_comma_star_or_control(name, line_number)
  name
}

type Person = performer | learner

// Returns the name and the list in a person's line. It needs a colon, or else "performer Bo (Mate)"
// would be someone of that name, who knows no roles.
fn read_person(person: Person, rest: Str, line_number: Int) -> (Str, Str) {
  claim if succeeds { rest.has(':') and is_free_of_notes(result.0.bytes) }

  (padded_name, after_colon) = rest.cut(':')
  name = unicode.trim(padded_name)
  refuse_note(name, line_number)

  // The order differs, so that "learner Bo *Mate" is refused for its star, and "performer Bo *Mate"
  // for its missing colon.
  if person is :learner { refuse_comma_star_or_control(name, line_number) }
  list = after_colon else fail mistake(line_number, colon_is_needed(person))
  if person is :performer { refuse_comma_star_or_control(name, line_number) }
  (name, list)
}

table colon_is_needed(person: Person) -> Text {
  :learner   => "a learner's name needs a colon after it"
  :performer => "a performer's name needs a colon after it, "
    + "and someone who knows no roles is written like \"performer Cy:\""
}

// Otherwise "performer Bo # learning: Mate" would be someone who knows Mate. "Swing #2" is a name.
fn refuse_note(name: Str, line_number: Int) {
  claim succeeds == is_free_of_notes(name.bytes)

  for at, byte in name.bytes {
    if byte == '#' and name.get(at + 1) is not some('0'..='9') {
      rule = "a # in a performer's name needs a digit straight after it"
      fail mistake(line_number, "a comment has to be a whole line, and {rule}")
    }
  }
}

fn refuse_comma_star_or_control(name: Str, line_number: Int) {
  if name.has(',') or name.has('*') {
    fail mistake(line_number, "a name can't have a comma or a star, and a list follows a colon")
  }

  if name.chars.any(char => char.is_unsafe_to_print()) {
    fail mistake(line_number, "a name can't have a tab or another control character")
  }
}

// The second pass, which reads the lists.

// Returns the roles that have a star.
fn read_lists(edit company: Company, entries: [Entry]) -> Roles {
  proved require has_no_strangers(company) and declares_each_name(entries, company)
  claim if succeeds {
    has_no_strangers(company) and is_cast_so_far(company, result)
  }

  var cast_roles: Roles = 0
  for at, entry in entries {
    invariant every later in at..entries.size {
      if entries[later].kind is :performer {
        has_no_role_yet(company, cast_roles, entries[later].index)
      }
    }

    match entry.kind {
      :scene => {}
      :role => read_appearances(edit company, entry)
      :performer => read_learned_roles(edit company, edit cast_roles, entry)
    }
  }

  cast_roles
}

fn read_appearances(edit company: Company, entry: Entry) {
  for item in items_in(entry.list) {
    scene = look_up(company.scenes, :scene, item, entry.line_number)
    company.appearances[entry.index] |= masks.only(scene)
  }
}

fn read_learned_roles(edit company: Company, edit cast_roles: Roles, entry: Entry) {
  proved require entry.index < company.performers.count() and has_no_strangers(company)
  proved require is_cast_so_far(company, cast_roles)
  proved require has_no_role_yet(company, cast_roles, entry.index)
  claim if succeeds {
    has_no_strangers(company) and is_cast_so_far(company, cast_roles)
  }

  claim every other in 0..64 {
    if other != entry.index and has_no_role_yet(old company, old cast_roles, other) {
      has_no_role_yet(company, cast_roles, other)
    }
  }

  items = items_in(entry.list)
  if items.count(item => item.starts_with("*")) > 1 {
    fail mistake(entry.line_number, "a performer can have only one usual role")
  }

  for at, item in items {
    invariant has_no_role_yet(company, cast_roles, entry.index)
      or items[..at].count(each => each.starts_with("*")) > 0

    role = look_up(company.roles, :role, unicode.trim(item.trim_prefix("*")), entry.line_number)
    company.add_learned_role(entry.index, role)
    if not item.starts_with("*") { continue }

    if has(cast_roles, role) {
      rival = company.performers.name(company.usual_cast[role])
      fail mistake(entry.line_number, "{rival} already plays {company.roles.name(role)}")
    }

    prove items[..at + 1].count(each => each.starts_with("*")) <= 1
    company.set_usual_role(entry.index, role)
    cast_roles |= masks.only(role)
  }
}

fn refuse_role_with_no_star(company: Company, entries: [Entry], cast_roles: Roles) {
  claim if succeeds {
    every entry in entries {
      if entry.kind is :role { has(cast_roles, entry.index) }
    }
  }

  for entry in entries {
    if entry.kind is :role and not has(cast_roles, entry.index) {
      name = company.roles.name(entry.index)
      fail mistake(entry.line_number, "nobody usually plays {name}: mark someone with *{name}")
    }
  }
}

// Learner lines.

// This can't change the company, so a learner line never counts as cover.
fn read_learners(company: Company, lines: [LearnerLine]) -> Learners {
  var learners = Learners {}
  for line in lines {
    (name, list) = read_person(:learner, line.rest, line.line_number)
    if list.has('*') {
      fail mistake(line.line_number, "a learner line can't have a star")
    }

    pupil = look_up(company.performers, :performer, name, line.line_number)
    if has(learners.listed, pupil) {
      fail mistake(line.line_number, "there is already a learner line for {name}")
    }

    learners.listed |= masks.only(pupil)
    for item in items_in(list) {
      role = look_up(company.roles, :role, item, line.line_number)
      learners.by_role[role] |= masks.only(pupil)
    }
  }

  learners
}

// What the steps share.

fn items_in(list: Str) -> List<Str> {
  list.split(',').map(item => unicode.trim(item)).into_filtered(item => not item.is_empty())
}

fn look_up(names: Names, kind: Kind, name: Str, line_number: Int) -> Index {
  names.find(name) else fail mistake(line_number, "there is no {kind.name} called \"{name}\"")
}

fn mistake(line_number: Int, take message: Text) -> Mistake { Mistake { line_number, message } }

// Words for the proofs.

spec fn are_free_of_notes(names: Names) -> Bool {
  every index in 0..names.count() { is_free_of_notes(names.spelling(index)) }
}

// Every # has a digit straight after it.
spec fn is_free_of_notes(name: [u8]) -> Bool {
  every at in 0..name.size {
    if name[at] == '#' { at + 1 < name.size and '0' <= name[at + 1] <= '9' }
  }
}

spec fn has_its_colon(line: [u8]) -> Bool {
  if line.starts_with("performer") { line.has(':') }
}

spec fn begins_with_hash_and_digit(line: [u8]) -> Bool {
  line.size >= 2 and line[0] == '#' and '0' <= line[1] <= '9'
}

spec fn count_of(company: Company, kind: Kind) -> Int {
  match kind {
    :scene => company.scenes.count()
    :role => company.roles.count()
    :performer => company.performers.count()
  }
}

// Each entry is for a different one of the company's names, and every role has one.
spec fn declares_each_name(entries: [Entry], company: Company) -> Bool {
  (every entry in entries { entry.index < count_of(company, entry.kind) })
    and (every a in 0..entries.size {
      every b in 0..a {
        entries[a].kind != entries[b].kind or entries[a].index != entries[b].index
      }
    })
    and every role in 0..company.roles.count() { declares_role(entries, role) }
}

spec fn declares_role(entries: [Entry], role: Int) -> Bool {
  any entry in entries { entry.kind is :role and entry.index == role }
}

spec fn is_cast_so_far(company: Company, cast_roles: Roles) -> Bool {
  every role in 0..64 {
    if has(cast_roles, role) {
      can_play(company, 0, company.usual_cast[role], role) and every other in 0..role {
        if has(cast_roles, other) { company.usual_cast[other] != company.usual_cast[role] }
      }
    }
  }
}

spec fn has_no_role_yet(company: Company, cast_roles: Roles, performer: Int) -> Bool {
  every role in 0..64 {
    if has(cast_roles, role) { company.usual_cast[role] != performer }
  }
}
