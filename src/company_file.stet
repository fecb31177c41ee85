// Reads the file that describes a company. Its lines can come in any order:
//
//     # A comment
//     scene Storm
//     role Captain: Harbor, Storm
//     performer Ada: *Captain, Mate
//
// A star marks the role that a performer usually plays.
import unicode
import ./company { Company, Roles }
import ./masks { Index }
import ./names { Names }

pub data Mistake { line_number: Int?, message: Text }

type Kind = scene | role | performer

// A line's list is kept as text until every name has been declared.
type Entry { line_number: Int, kind: Kind, index: Index, list: Str }

// The company that's returned has a complete usual cast, in which nobody has two roles.
pub fn parse(text: Str) -> Company {
  var company = Company.new(), entries = List<Entry>()
  for at, raw_line in text.trim_prefix("\u{feff}").lines() {
    line = unicode.trim(raw_line)
    if line.is_empty() or line.starts_with("#") { continue }
    entries.push(declare(edit company, line, at + 1))
  }

  if company.roles.count() == 0 {
    fail Mistake { line_number: none, message: "there are no roles" }
  }

  var cast_roles: Roles = 0
  for entry in entries {
    match entry.kind {
      :scene => {}
      :role => read_appearances(edit company, entry)
      :performer => read_learned_roles(edit company, edit cast_roles, entry)
    }
  }

  for entry in entries {
    if entry.kind is :role and not masks.has(cast_roles, entry.index) {
      name = company.roles.name(entry.index)
      fail mistake(entry.line_number, "nobody usually plays {name}: mark someone with *{name}")
    }
  }

  company
}

fn declare(edit company: Company, line: Str, line_number: Int) -> Entry {
  keyword = line[..line.find_in(blanks) else line.size]
  kind = Kind.from_name(keyword)
    else fail mistake(line_number, "a line has to begin with scene, role or performer")

  // A scene has no list, so its name can have a colon, as in "Act 1: Storm".
  rest = line[keyword.size..]
  (padded_name, list) = if kind is :scene { (rest, none) } else { rest.cut(':') }
  name = unicode.trim(padded_name)
  check_name(name, line_number)

  index = match kind {
    :scene => company.scenes.add(name)
    :role => company.roles.add(name)
    :performer => company.performers.add(name)
  } catch error {
    fail mistake(line_number, match error {
      :taken => "there is already a {kind.name} called {name}"
      :full => "there can be at most {masks.capacity} {kind.name}s"
    })
  }

  Entry { line_number, kind, index, list: list else "" }
}

const blanks = ascii_set(" \t")

fn check_name(name: Str, line_number: Int) {
  if name.is_empty() { fail mistake(line_number, "the name is missing") }
  if name.has(',') or name.has('*') {
    fail mistake(line_number, "a name can't have a comma or a star, and a list follows a colon")
  }

  if name.chars.any(char => char.is_unsafe_to_print()) {
    fail mistake(line_number, "a name can't have a tab or another control character")
  }
}

fn read_appearances(edit company: Company, entry: Entry) {
  for item in entry.items() {
    scene = look_up(company.scenes, :scene, item, entry.line_number)
    company.appearances[entry.index] |= masks.only(scene)
  }
}

fn read_learned_roles(edit company: Company, edit cast_roles: Roles, entry: Entry) {
  items = entry.items()
  if items.count(item => item.starts_with("*")) > 1 {
    fail mistake(entry.line_number, "a performer can have only one usual role")
  }

  for item in items {
    role = look_up(company.roles, :role, unicode.trim(item.trim_prefix("*")), entry.line_number)
    company.teach(entry.index, role)
    if not item.starts_with("*") { continue }

    if masks.has(cast_roles, role) {
      rival = company.performers.name(company.usual_cast[role])
      fail mistake(entry.line_number, "{rival} already plays {company.roles.name(role)}")
    }

    company.set_usual_role(entry.index, role)
    cast_roles |= masks.only(role)
  }
}

fn Entry.items(self) -> List<Str> {
  @list.split(',').map(item => unicode.trim(item)).into_filtered(item => not item.is_empty())
}

fn look_up(names: Names, kind: Kind, name: Str, line_number: Int) -> Index {
  names.find(name) else fail mistake(line_number, "there is no {kind.name} called \"{name}\"")
}

fn mistake(line_number: Int, take message: Text) -> Mistake { Mistake { line_number, message } }
